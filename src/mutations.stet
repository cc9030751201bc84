// The translator's table of what each mutation does to each letter.
import unicode
import ./letters
import ./problems { Problem }
import ./tables

// Every table has this mutation, which changes nothing.
pub const unmutated = "none"

type Change = keep | drop | swap(Text) | prefix(Text)

// The key is the name of a mutation, and then a letter.
pub type Mutations { changes: Map<(Text, Text), Change>, names: Set<Text> }

pub fn Mutations.parse(text: Str) -> Mutations {
  var changes = Map<(Text, Text), Change>(), seen = Set<Text>()
  for row in tables.read("mutations.csv", text, ["letters"]) {
    for letter in tables.key(row.required("letters")).words() {
      if letters.initial(letter) != letter { fail row.fault("\"{letter}\" isn't one plain letter") }
      if not seen.add(letter) { fail row.fault("\"{letter}\" is listed twice") }
      for mutation, cell in row.cells {
        if mutation is "letters" | "notes" or cell.is_empty() { continue }
        changes[(mutation, letter)] = parse_change(tables.key(cell))
          else fail row.fault("expected letters, = or -, but found \"{cell}\"")
      }
    }
  }

  Mutations { changes, names: Set.of(changes.keys().map(key => key.0)) }
}

fn parse_change(cell: Str) -> Change? {
  if cell == "=" { return :keep }
  if cell == "-" { return :drop }
  added = cell.trim_suffix("=")
  if not added.char_list().all(c => unicode.is_letter(c)) { return none }
  if added == cell { :swap(added) } else { :prefix(added) }
}

pub fn Mutations.apply(self, mutation: Str, word: Str) -> Text {
  // Nothing is assumed about a letter that the table leaves out.
  claim if mutation != unmutated and not @changes.has((mutation, letters.initial(word))) { fails }

  // What follows the first letter is kept, unless it takes over that letter's capital.
  claim if succeeds and @changes.get((mutation, letters.initial(word))) != :drop {
    result.ends_with(letters.split_first(word).1)
  }

  // A pair follows its own row, whatever its first half does: Chwilog never becomes Ghwilog.
  claim if succeeds and letters.starts_with_pair(word) and result != word {
    any key, change in @changes {
      key.0 == mutation
        and key.1.bytes == [word[0].lower_ascii(), word[1].lower_ascii()]
        and change is not :keep
    }
  }

  if mutation == unmutated { return word }
  letter = letters.initial(word)
  change = @changes.get((mutation, letter)) else fail Problem.query(word, :letter(mutation, letter))
  if change is :keep { return word }

  (first, rest) = letters.split_first(word)
  if letters.is_all_capitals(word) or rest.is_empty() { fail Problem.query(word, :abbreviation) }
  start = new_start(change, unicode.lower(first))
  if not letters.has_capital(word) { return start + rest }

  // The capital stays at the front, even if its letter goes: Gwynedd becomes Wynedd.
  if change is :drop { letters.capitalize(rest) } else { letters.capitalize(start) + rest }
}

// Returns the word, and each mutated form of it that the table can give.
pub fn Mutations.known_forms(self, word: Str) -> List<Text> {
  var forms: List<Text> = [word]
  for mutation in @names {
    forms.push_unique(@apply(mutation, word) catch _ { continue })
  }

  forms
}

fn new_start(change: Change, letter: Str) -> Text {
  match change {
    :keep => letter
    :drop => ""
    :swap(other) => other
    :prefix(added) => added + letter
  }
}

pub type Gender = masculine | feminine

// What a word does to the next one: a mutation, which may be only for singular nouns of one gender.
pub data Effect { mutation: Text, only_if: Gender? = none }

// Reads a cell such as "soft" or "limited if feminine".
pub fn read_effect(row: tables.Row) -> Effect? {
  cell = tables.key(try row.optional("mutation"))
  (mutation, some(condition)) = cell.cut_text(" if ") else return Effect { mutation: cell }
  gender = Gender.from_name(condition)
    else fail row.fault("expected masculine or feminine, but found \"{condition}\"")
  Effect { mutation, only_if: gender }
}

// `gender` is none for any word but a singular noun.
pub fn Effect.mutation_for(self, gender: Gender?) -> Text {
  if @only_if is none or @only_if == gender { @mutation } else { unmutated }
}
