// What happens where two Welsh words meet. The second may mutate, and the first may change its form
// to suit it, as when yn and Caerdydd become yng Nghaerdydd.
import unicode
import ./exceptions { Pair }
import ./figures
import ./grammar { Grammar }
import ./letters
import ./mutations { Effect, Gender, unmutated }
import ./problems { Need, Problem }
import ./tables
import ./tokens { Token }
import ./triggers { Trigger }

// The word at this place in a line has to be fitted to the one before it.
pub data Joint { at: Int, cause: Cause, role: Role }

pub type Cause =
  | trigger(chosen: Text?)  // The word before decides, unless the template chose a mutation.
  | known(Effect)           // Another rule has decided, such as that of a noun and its adjective.

// What's known of the gender that a mutation may depend on. An adjective has its noun's role.
pub type Role =
  | singular_noun(Gender)
  | ungendered_noun(Text)  // The translator hasn't given this singular noun's gender.
  | name                   // A name may begin with a feminine noun, but no table says so.
  | other

fn Role.gender(self) -> Gender? {
  if self is :singular_noun(gender) { gender } else { none }
}

// What settles a joint that has a word before it. Only a trigger has forms of its own.
type Rule = by_trigger(Trigger) | by_effect(Effect)

// Fit a line's joints from right to left, so that a word has taken its own form before it mutates,
// as in "am ddeng munud".
pub fn fit(edit line: List<Token>, joint: Joint, grammar: Grammar) {
  require 0 <= joint.at < line.size
  claim tokens.keeps_protected(old line, line)

  at = joint.at
  if amount_of_money(line, at) is some(amount) {
    return line[at - 2].respell(word_before_money(line, joint, amount, grammar))
  }

  if not line[at].is_word { return }
  if at < 2 or line[at - 1].text != " " or not line[at - 2].is_word {
    return fit_alone(edit line, joint, grammar)
  }

  // If the space is protected too, the name runs on into the field.
  follows_name = ends_name(line, at - 2) and not line[at - 1].is_protected
  match rule_for(line, joint, follows_name, grammar) {
    :by_trigger(trigger) => fit_to_trigger(edit line, joint, trigger, grammar)
    :by_effect(effect) => fit_by_effect(edit line, joint, effect, grammar)
  }
}

// A label or the end of a name is no trigger, so the template has to choose the mutation after it.
fn rule_for(line: [Token], joint: Joint, follows_name: Bool, grammar: Grammar) -> Rule {
  before = line[joint.at - 2]
  match joint.cause {
    :known(effect) => :by_effect(effect)
    :trigger(chosen) if follows_name or is_label(line, joint.at - 2) => {
      need: Need = if follows_name { :after_name } else { :after_label }
      :by_effect(Effect { mutation: chosen else fail Problem.query(before.given, need) })
    }
    :trigger(chosen) => :by_trigger(grammar.triggers.find(table_name(before), before.tag, chosen))
  }
}

// Returns true for a later word of a protected name, such as the A of Bloc A, unless it's tagged.
fn ends_name(line: [Token], at: Int) -> Bool {
  line[..at + 1] is [.., inside, last]
    and inside.is_protected
    and last.is_protected
    and last.tag is :untagged
}

// Returns true for a lone capital such as the A of Llwybr A, unless it has been given a sense. The
// I of TAITH I is a word, since the one before it has no small letters.
pub fn is_label(line: [Token], at: Int) -> Bool {
  line[..at + 1] is [.., before, gap, letter]
    and letters.is_lone_capital(letter.given)
    and letter.tag is :untagged | :plain
    and gap.given == " "
    and letters.has_small_letter(before.given)
}

fn fit_by_effect(edit line: List<Token>, joint: Joint, effect: Effect, grammar: Grammar) {
  at = joint.at
  if joint.role is :name and is_article(line[at]) {
    // The A of "Uned A" isn't a word that the article could join.
    may_join = not letters.is_all_capitals(line[at - 2].text)
    if fit_article(edit line, at, may_join) { return }
  }

  if not is_label(line, at - 2) and apply_exception(edit line, at, grammar) { return }
  mutate(edit line[at], mutation_at(line, joint, effect, grammar), grammar)
}

// At the start of a line or after punctuation, only the template's own choice mutates a word.
fn fit_alone(edit line: List<Token>, joint: Joint, grammar: Grammar) {
  at = joint.at
  is_after_comma = at > 0 and line[at - 1].text == ", "
  if is_after_comma and is_article(line[at]) { line[at].respell(line[at].key()) }
  mutation = match joint.cause {
    :trigger(chosen) => chosen else unmutated
    :known(effect) => mutation_at(line, joint, effect, grammar)
  }

  mutate(edit line[at], mutation, grammar)
}

fn fit_to_trigger(edit line: List<Token>, joint: Joint, trigger: Trigger, grammar: Grammar) {
  at = joint.at
  rewrite(edit line[at - 2], trigger.word)
  if is_article(line[at]) {
    if table_name(line[at - 2]) == "y" { fail Problem.query(line[at].given, :second_article) }
    if fit_article(edit line, at, may_join: true) { return }
  }

  if apply_exception(edit line, at, grammar) { return }

  mutation = mutation_at(line, joint, trigger.known_effect(), grammar)
  mutate(edit line[at], mutation, grammar)
  if may_change_form(line[at - 2], trigger) {
    rewrite(edit line[at - 2], form_before(trigger, line[at], mutation, grammar))
  }
}

fn may_change_form(word: Token, trigger: Trigger) -> Bool {
  not trigger.forms.is_empty() and word.key() != "'r"
}

fn form_before(trigger: Trigger, next: Token, mutation: Str, grammar: Grammar) -> Text {
  if next.text[0].is_digit() {
    return form_before_figure(trigger, next.text, mutation, grammar)
  }

  unsettled = Problem.query(next.given, :pair(trigger.word))
  if letters.is_all_capitals(next.text) { fail unsettled }
  trigger.form_before(next.text) else fail unsettled
}

// A figure counts as the word that's said for it, so "a" is "ac" before 11, which is un ar ddeg.
fn form_before_figure(trigger: Trigger, figure: Str, mutation: Str, grammar: Grammar) -> Text {
  aloud =
    grammar.numbers.first_word_aloud(figure) else fail Problem.query(figure, :reading(trigger.word))
  trigger.form_before(grammar.mutations.apply(mutation, aloud))
    else fail Problem.query(figure, :pair(trigger.word))
}

// Returns the 2 of "tua £2m". The joint is at the sign if that came from the data, and otherwise at
// the figure.
fn amount_of_money(line: [Token], at: Int) -> Text? {
  [.., word, gap] = line[..at] else return none
  (sign, figure) = match line[at..] {
    [first, next, ..] if not first.is_word => (first.text[..], next.text[..])
    else => ("", line[at].text[..])
  }

  if not word.is_word or not (figure.get(0) is some(byte) and byte.is_digit()) { return none }
  if not figures.is_space_and_currency(gap.text + sign) { return none }
  unicode.split_suffix_where(figure, c => unicode.is_letter(c)).0
}

// Money is never respelled, so only the word before it changes. This returns the form that the word
// would have before the bare amount.
fn word_before_money(line: [Token], joint: Joint, amount: Str, grammar: Grammar) -> Text {
  at = joint.at - 2
  var word = line[at]
  rule = rule_for(line, joint, ends_name(line, at), grammar)
  if rule is :by_trigger(trigger) { rewrite(edit word, trigger.word) }
  if not is_label(line, at)
      and exception_for(word, amount, grammar, is_protected: true) is some(pair) {
    rewrite(edit word, pair.first)
  } else if rule is :by_trigger(trigger) {
    mutation = trigger.known_effect().mutation_for(joint.role.gender())
    if may_change_form(word, trigger) {
      rewrite(edit word, form_before_figure(trigger, amount, mutation, grammar))
    }
  }

  word.text
}

// Returns the mutation that an effect causes here. A gender is asked for only if it would show.
fn mutation_at(line: [Token], joint: Joint, effect: Effect, grammar: Grammar) -> Text {
  // If the mutation depends on a gender that's unknown, it has to leave the word as it is.
  claim if succeeds and effect.only_if is not none and joint.role is :ungendered_noun(_) | :name {
    mutated(line[joint.at], effect.mutation, grammar) == line[joint.at].text
  }

  token = line[joint.at]
  is_unknown = joint.role is :ungendered_noun(_) | :name
  would_show = is_unknown
    and effect.only_if is not none
    and mutated(token, effect.mutation, grammar) != token.text
  match joint.role {
    :ungendered_noun(noun) if would_show => fail Problem.query(noun, :gender)
    :name if would_show => fail Problem.query(token.given, :pair(table_name(line[joint.at - 2])))
    else => effect.mutation_for(joint.role.gender())
  }
}

pub fn mutated(token: Token, mutation: Str, grammar: Grammar) -> Text {
  if token.is_protected or grammar.exceptions.never_mutates(token.text) { return token.text }
  grammar.mutations.apply(mutation, token.text)
}

fn mutate(edit token: Token, mutation: Str, grammar: Grammar) {
  token.respell(mutated(token, mutation, grammar))
}

// Returns false if there's no exception for the word at this place and the one before.
fn apply_exception(edit line: List<Token>, at: Int, grammar: Grammar) -> Bool {
  pair =
    exception_for(line[at - 2], line[at].text, grammar, line[at].is_protected) else return false
  rewrite(edit line[at - 2], pair.first)
  line[at - 1].respell(pair.gap)
  rewrite(edit line[at], pair.second)
  true
}

// Finds a figure's exception by its digits, or else by how it's read aloud. One that would alter a
// protected name doesn't count, and `is_protected` says whether the next word is part of one.
fn exception_for(word: Token, next: Str, grammar: Grammar, is_protected: Bool) -> Pair? {
  first = table_name(word)
  var second = tables.key(next)
  if grammar.exceptions.pair(first, second) is none {
    second = try grammar.numbers.first_word_aloud(second)
  }

  pair = try grammar.exceptions.pair(first, second)
  if is_protected and tables.key(pair.second) != tables.key(second) { return none }
  if pair.gap != " " and (word.is_protected or is_protected) { return none }
  pair
}

// The tables know the article as y, however it's written.
fn table_name(token: Token) -> Text {
  if token.key() == "'r" { "y" } else { token.key() }
}

fn is_article(token: Token) -> Bool { not token.is_protected and token.key() is "y" | "yr" }

// A name's article loses its capital after another word, and joins on to one that ends in a vowel:
// yn y Bala, but i'r Bala. Returns true if it was joined on.
fn fit_article(edit line: List<Token>, at: Int, may_join: Bool) -> Bool {
  before = line[at - 2]
  if not may_join or before.is_protected or not letters.ends_in_vowel(before.text) {
    line[at].respell(line[at].key())
    return false
  }

  line[at - 1].respell("")
  line[at].respell("'r")
  true
}

// Puts another form in a word's place, and keeps its capitals. The article 'r has no other form.
pub fn rewrite(edit token: Token, form: Str) {
  if token.key() == tables.key(form) or token.key() == "'r" { return }
  if token.given.char_count() > 1 and letters.is_all_capitals(token.given) {
    token.respell(unicode.upper(form))
  } else {
    token.respell(if letters.has_capital(token.given) { letters.capitalize(form) } else { form })
  }
}

// An adjective takes the soft mutation after a feminine singular noun.
pub fn adjective_joint(at: Int, noun: Role) -> Joint {
  Joint { at, cause: :known(Effect { mutation: "soft", only_if: :feminine }), role: noun }
}
