// Makes a template's own adjectives agree with the noun that's inserted before them.
import ./grammar { Grammar }
import ./joints { Joint }
import ./lexicon { Mention }
import ./nouns { Adjective, Thing }
import ./phrases
import ./problems { Need, Problem }
import ./tables
import ./tokens { Token }

// The thing's phrase ends at `end`. This gives the adjectives that follow it their forms, and adds
// the joints that will mutate them.
pub fn describe(
  edit line: List<Token>,
  end: Int,
  thing: Thing,
  grammar: Grammar,
  edit to_fit: List<Joint>,
) {
  claim tokens.keeps_protected(old line, line)

  var at = end + 1, unlisted: Text? = none
  while at < line.size and line[at - 1].text == " " and may_be_adjective(line[at]) {
    if begins_field(at, to_fit) { return }
    word = line[at].text
    if grammar.nouns.welsh_adjective(word) is some(adjective) {
      if unlisted is some(earlier) {
        // This describes the thing only if the earlier word is an adjective too.
        if would_change(line[at], adjective, thing, grammar) {
          fail Problem.query(earlier, :part_of_speech)
        }
      } else {
        joints.rewrite(edit line[at], thing.agreeing(adjective))
        to_fit.push(joints.adjective_joint(at, phrases.role_of(thing)))
      }
    } else if joints.is_label(line, at) {
      if unlisted is none { unlisted = word }
    } else if grammar.triggers.has(line[at].key()) {
      return
    } else if mutated_adjective(line, at, grammar) is some(mention) {
      return require_plain(line, mention, :mutated_adjective)
    } else if unlisted is none {
      if would_mutate(line[at], thing, grammar) { fail Problem.query(word, :part_of_speech) }
      unlisted = word
    }

    require_none_joined(line, at, grammar, to_fit)
    at += 2
  }
}

// Each of the adjectives in "gwyrdd, du neu gwyn" needs a mutation of its own, so those after the
// first can't be made to agree. `first` is its place in the line.
fn require_none_joined(line: [Token], first: Int, grammar: Grammar, to_fit: [Joint]) {
  var at = first
  loop {
    at = joined_to(line, at) else return
    if begins_field(at, to_fit) { return }
    if not may_be_adjective(line[at]) { continue }
    mention = grammar.adjectives.mentions_from(line, at).last()
      else mutated_adjective(line, at, grammar)
      else continue
    require_plain(line, mention, :joined_adjective)
  }
}

// Returns the place of what's joined to this word by a comma, "a", "ac" or "neu".
fn joined_to(line: [Token], word: Int) -> Int? {
  var is_joined = false
  for at in word + 1..line.size {
    match line[at].text.trim().lower_ascii() {
      "," | "a" | "ac" | "neu" => is_joined = true
      "" | "/" => {}  // as in "a/neu"
      else => return if is_joined { at } else { none }
    }
  }

  none
}

// A trigger isn't taken for one, though "gan" is also the soft form of "can".
fn mutated_adjective(line: [Token], at: Int, grammar: Grammar) -> Mention? {
  if grammar.triggers.has(line[at].key()) { return none }
  try grammar.mutated_adjectives.mentions_from(line, at).last()
}

fn require_plain(line: [Token], mention: Mention, need: Need) {
  if mention.is_tagged_plain(line) { return }
  fail Problem.query(tokens.join(line[mention.start..mention.end]), need)
}

fn begins_field(at: Int, to_fit: [Joint]) -> Bool { to_fit.any(joint => joint.at == at) }

fn may_be_adjective(token: Token) -> Bool {
  token.is_word and not token.is_protected and token.tag is :untagged
}

// These two say whether a word might be written differently if it described the thing.
fn would_change(token: Token, adjective: Adjective, thing: Thing, grammar: Grammar) -> Bool {
  form = thing.agreeing(adjective) catch _ { return true }
  tables.key(form) != token.key() or would_mutate(token, thing, grammar)
}

fn would_mutate(token: Token, thing: Thing, grammar: Grammar) -> Bool {
  if thing.is_plural or thing.noun.gender == :masculine { return false }
  joints.mutated(token, "soft", grammar) != token.text
}
