// Makes a template's own adjectives agree with the noun that's inserted before them.
import ./grammar { Grammar }
import ./joints { Joint }
import ./nouns { Adjective, Thing }
import ./phrases
import ./problems { Problem }
import ./tables
import ./tokens { Token }

// The thing's phrase ends at `end`. This gives the adjectives that follow it their forms, and adds
// the joints that will mutate them.
pub fn describe(
  edit line: List<Token>,
  end: Int,
  thing: Thing,
  grammar: Grammar,
  edit to_fit: List<Joint>,
) {
  claim tokens.keeps_protected(old line, line)

  var at = end + 1, unlisted: Text? = none
  while at < line.size and line[at - 1].text == " " and may_be_adjective(line[at]) {
    if to_fit.any(joint => joint.at == at) { return }  // Another field begins here.
    word = line[at].text
    if grammar.nouns.welsh_adjective(word) is some(adjective) {
      if unlisted is some(earlier) {
        // This describes the thing only if the earlier word is an adjective too.
        if would_change(line[at], adjective, thing, grammar) {
          fail Problem.query(earlier, :part_of_speech)
        }
      } else {
        joints.rewrite(edit line[at], thing.agreeing(adjective))
        to_fit.push(joints.adjective_joint(at, phrases.role_of(thing)))
      }
    } else if grammar.triggers.has(line[at].key()) {
      return
    } else if unlisted is none {
      if would_mutate(line[at], thing, grammar) { fail Problem.query(word, :part_of_speech) }
      unlisted = word
    }

    at += 2
  }
}

fn may_be_adjective(token: Token) -> Bool {
  token.is_word and not token.is_protected and token.label.is_empty()
}

// These two say whether a word might be written differently if it described the thing.
fn would_change(token: Token, adjective: Adjective, thing: Thing, grammar: Grammar) -> Bool {
  form = thing.agreeing(adjective) catch _ { return true }
  tables.key(form) != token.key() or would_mutate(token, thing, grammar)
}

fn would_mutate(token: Token, thing: Thing, grammar: Grammar) -> Bool {
  if thing.is_plural or thing.noun.gender == :masculine { return false }
  joints.mutated(token, "soft", grammar) != token.text
}
