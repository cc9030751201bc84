// All of the translator's tables.
import ./exceptions { Exceptions }
import ./glossary { Glossary }
import ./lexicon { Lexicon }
import ./mutations { Mutations }
import ./nouns { Nouns }
import ./numbers { Numbers }
import ./protected_names { ProtectedNames }
import ./triggers { Triggers }

pub data Grammar {
  mutations: Mutations,
  triggers: Triggers,
  exceptions: Exceptions,
  protected: ProtectedNames,
  places: Glossary,
  phrases: Glossary,
  numbers: Numbers,
  nouns: Nouns,
  adjectives: Lexicon = Lexicon.new(),  // each Welsh form in adjectives.csv
  mutated_adjectives: Lexicon = Lexicon.new(),
}

// `read` returns the text of the file with that name.
pub fn Grammar.load<E>(read: fn(Str) -> Text fails E) -> Grammar {
  protected = ProtectedNames.parse(read("protected.csv"))
  var grammar = Grammar {
    mutations: Mutations.parse(read("mutations.csv")),
    triggers: Triggers.parse(read("triggers.csv")),
    exceptions: Exceptions.parse(read("exceptions.csv")),
    protected,
    places: Glossary.parse("places.csv", read("places.csv")),
    phrases: Glossary.parse("phrases.csv", read("phrases.csv")),
    numbers: Numbers.parse(read("numbers.csv")),
    nouns: Nouns.parse(read("nouns.csv"), read("adjectives.csv")),
  }

  for form in grammar.nouns.adjective_forms() {
    grammar.adjectives.add(form)
    for mutated in grammar.mutations.known_forms(form) {
      if mutated != form { grammar.mutated_adjectives.add(mutated) }
    }
  }

  grammar
}
