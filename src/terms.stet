// Checks that the fixed wording of a template names the same places, days, months and numbers in
// both languages. It can only know those that are in the translator's tables.
import time
import ./glossary { Entry }
import ./grammar { Grammar }
import ./names { Mention, Names }
import ./phrases
import ./problems { Problem }
import ./tokens { Token }
import ./wording { Paragraph, fixed_words }

// The terms of one language. `meanings` gives the English for each spelling, which may be several.
type Index { spellings: Names = Names.new(), meanings: Map<Text, List<Text>> = Map() }

// A term that some wording states, and the English for each thing that it may mean.
data Stated { spelling: Text, meanings: List<Text> }

pub type Terms { welsh: Index = Index {}, english: Index = Index {} }

pub fn Terms.of(grammar: Grammar) -> Terms {
  var terms = Terms {}
  for entry in grammar.places.entries() + grammar.numbers.words() { terms.add(entry, grammar) }
  for name in phrases.weekdays + time.month_names.map(month => "{month}") {
    for entry in grammar.phrases.spelled(name) { terms.add(entry, grammar) }
  }

  terms
}

// The article is left off, since it changes with the word before.
fn Terms.add(edit self, entry: Entry, grammar: Grammar) {
  @english.add(without_article(entry.english, ["the"]), entry.english)
  welsh = without_article(entry.welsh, ["y", "yr"])
  for form in grammar.mutations.known_forms(welsh) { @welsh.add(form, entry.english) }
}

fn without_article(name: Str, articles: [Str]) -> Str {
  if name.cut(' ') is (first, some(rest)) and articles.has(first.lower_ascii()) {
    rest
  } else {
    name
  }
}

fn Index.add(edit self, spelling: Str, meaning: Str) {
  @spellings.add(spelling)
  @meanings.get_or_insert(spelling, []).push_unique(meaning)
}

fn Index.stated_in(self, line: [Token]) -> List<Stated> {
  mentions = @spellings.mentions(line).filter(mention => not is_plain(line, mention))
  mentions
    .filter(mention => not mentions.any(longer => is_inside(mention, longer)))
    .map(mention => Stated {
      spelling: mention.name,
      meanings: @meanings.get(mention.name) else panic("each spelling has a meaning"),
    })
}

pub fn Terms.unmatched(self, paragraph: Paragraph, protected: Names) -> List<Problem> {
  (welsh, english) = (fixed_words(paragraph.welsh), fixed_words(paragraph.english))
  (ours, theirs) = (@welsh.stated_in(welsh), @english.stated_in(english))
  var found = one_sided(ours, theirs) + one_sided(theirs, ours)
  for mention in protected.missing_from(welsh, english) {
    if not is_plain(english, mention) { found.push(:query(mention.name, :counterpart)) }
  }

  found
}

// Returns a problem for each term that the other language doesn't state.
fn one_sided(terms: [Stated], others: [Stated]) -> List<Problem> {
  meant = others.flat_map(other => other.meanings)
  terms
    .filter(term => not term.meanings.any(meaning => meant.has(meaning)))
    .map(term => Problem.query(term.spelling, :counterpart))
}

// Mawrth is March, but not where it's part of dydd Mawrth, which is Tuesday.
fn is_inside(inner: Mention, outer: Mention) -> Bool {
  outer.start <= inner.start
    and inner.end <= outer.end
    and outer.end - outer.start > inner.end - inner.start
}

fn is_plain(line: [Token], mention: Mention) -> Bool {
  line[mention.start..mention.end].any(token => token.label == "plain")
}
