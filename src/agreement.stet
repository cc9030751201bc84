// Makes a template's own adjectives agree with the noun that's inserted before them.
import ./grammar { Grammar }
import ./joints { Joint }
import ./nouns { Thing }
import ./phrases
import ./problems { Problem }
import ./tokens { Token }

// The thing's phrase ends at `end`. This gives the adjectives that follow it their forms, and adds
// the joints that will mutate them.
pub fn describe(
  edit line: List<Token>,
  end: Int,
  thing: Thing,
  grammar: Grammar,
  edit to_fit: List<Joint>,
) {
  claim tokens.keeps_protected(old line, line)

  var at = end + 1
  while at < line.size and line[at - 1].text == " " and may_be_adjective(line[at]) {
    if to_fit.any(joint => joint.at == at) { return }  // Another field begins here.
    word = line[at].text
    adjective = grammar.nouns.welsh_adjective(word) else {
      if needs_asking(line[at], thing, grammar) { fail Problem.query(word, :part_of_speech) }
      return
    }

    joints.rewrite(edit line[at], thing.agreeing(adjective))
    to_fit.push(joints.adjective_joint(at, phrases.role_of(thing)))
    at += 2
  }
}

fn may_be_adjective(token: Token) -> Bool {
  token.is_word and not token.is_protected and token.label.is_empty()
}

// A word that no table lists matters only if it would mutate as an adjective.
fn needs_asking(token: Token, thing: Thing, grammar: Grammar) -> Bool {
  if thing.is_plural or thing.noun.gender == :masculine { return false }
  not grammar.triggers.has(token.key()) and joints.mutated(token, "soft", grammar) != token.text
}
