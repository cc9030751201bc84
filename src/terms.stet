// Checks that the fixed wording of a template names the same places, days, months and numbers in
// both languages. It can only know those that are in the translator's tables.
import time
import ./glossary { Entry }
import ./grammar { Grammar }
import ./lexicon { Lexicon, Mention }
import ./phrases
import ./problems { Problem }
import ./protected_names { ProtectedNames }
import ./tokens { Token }
import ./wording { Paragraph, fixed_words }

// A place only has to be in both languages, but anything else has to be named equally often.
data Meaning { english: Text, is_place: Bool }

// The terms of one language. A spelling may have several meanings.
type Index { spellings: Lexicon = Lexicon.new(), meanings: Map<Text, List<Meaning>> = Map() }

// A term that some wording states, where it starts, and each thing that it may mean.
data Stated { spelling: Text, start: Int, meanings: List<Meaning> }

pub type Terms { welsh: Index = Index {}, english: Index = Index {} }

pub fn Terms.of(grammar: Grammar) -> Terms {
  var terms = Terms {}
  for entry in grammar.places.entries() { terms.add(entry, grammar, is_place: true) }
  for entry in grammar.numbers.words() { terms.add(entry, grammar) }
  for name in phrases.weekdays + time.month_names.map(month => "{month}") {
    for entry in grammar.phrases.spelled(name) { terms.add(entry, grammar) }
  }

  terms
}

// The article is left off, since it changes with the word before.
fn Terms.add(edit self, entry: Entry, grammar: Grammar, is_place: Bool = false) {
  meaning = Meaning { english: entry.english, is_place }
  @english.add(without_article(entry.english, ["the"]), meaning)
  welsh = without_article(entry.welsh, ["y", "yr"])
  for form in grammar.mutations.known_forms(welsh) { @welsh.add(form, meaning) }
}

fn without_article(name: Str, articles: [Str]) -> Str {
  if name.cut(' ') is (first, some(rest)) and articles.has(first.lower_ascii()) {
    rest
  } else {
    name
  }
}

fn Index.add(edit self, spelling: Str, meaning: Meaning) {
  @spellings.add(spelling)
  @meanings.get_or_insert(spelling, []).push_unique(meaning)
}

fn Index.stated_in(self, line: [Token]) -> List<Stated> {
  mentions = unmarked(@spellings, line)
  mentions
    .filter(mention => not mentions.any(longer => is_inside(mention, longer)))
    .map(mention => Stated {
      spelling: mention.spelling,
      start: mention.start,
      meanings: @meanings.get(mention.spelling) else panic("each spelling has a meaning"),
    })
}

pub fn Terms.unmatched(self, paragraph: Paragraph, protected: ProtectedNames) -> List<Problem> {
  (welsh, english) = (fixed_words(paragraph.welsh), fixed_words(paragraph.english))
  (ours, theirs) = (@welsh.stated_in(welsh), @english.stated_in(english))
  one_sided(ours, theirs)
    + one_sided(theirs, ours)
    + too_often(ours, theirs)
    + too_often(theirs, ours)
    + lost_names(unmarked(protected.listed, welsh), unmarked(protected.listed, english))
}

// Returns a problem for each term that the other language doesn't state.
fn one_sided(terms: [Stated], others: [Stated]) -> List<Problem> {
  meant = others.flat_map(other => other.meanings)
  terms
    .filter(term => not term.meanings.any(meaning => meant.has(meaning)))
    .map(term => Problem.query(term.spelling, :counterpart))
}

// Returns a problem for each day, month or number that the other language states less often. If one
// word may have several meanings, they're counted together too, so that it can't stand for them
// all.
fn too_often(terms: [Stated], others: [Stated]) -> List<Problem> {
  meant = others.flat_map(other => other.meanings)
  counted = terms
    .map(term => Stated { ..term, meanings: term.meanings.filter(meaning => meant.has(meaning)) })
    .filter(term => not term.meanings.is_empty() and not term.meanings.any(each => each.is_place))
  var found = List<Problem>()
  for group in Set.of((counted + others).map(term => term.meanings)) {
    ours = counted.filter(term => term.meanings.all(meaning => group.has(meaning)))
    theirs = others.filter(other => other.meanings.any(meaning => group.has(meaning)))
    if times_stated(ours) > times_stated(theirs) {
      for term in ours { found.push_unique(:query(term.spelling, :count)) }
    }
  }

  found
}

// Two spellings that differ only in case are both found in the same words.
fn times_stated(terms: [Stated]) -> Int { Set.of(terms.map(term => term.start)).size }

// Returns a problem for each protected name that the Welsh has less often than the English.
fn lost_names(welsh: [Mention], english: [Mention]) -> List<Problem> {
  var found = List<Problem>()
  for name, mentions in english.group_by(mention => mention.spelling) {
    kept = welsh.count(mention => mention.spelling == name)
    if kept < mentions.size {
      found.push(:query(name, if kept == 0 { :counterpart } else { :count }))
    }
  }

  found
}

// Mawrth is March, but not where it's part of dydd Mawrth, which is Tuesday.
fn is_inside(inner: Mention, outer: Mention) -> Bool {
  outer.start <= inner.start
    and inner.end <= outer.end
    and outer.end - outer.start > inner.end - inner.start
}

// Finds these spellings in the line, except where a word is marked [plain].
fn unmarked(lexicon: Lexicon, line: [Token]) -> List<Mention> {
  lexicon.mentions(line).filter(mention => not mention.is_tagged_plain(line))
}
