// One paragraph of a template, in both languages.
import ./figures { Figure }
import ./letters
import ./problems { Problem }
import ./tables
import ./tokens { Tag, Token }

// `{town}` is a slot. `{Town}` asks for a capital, and `{town:soft}` for that mutation.
pub data Slot { field: Text, has_capital: Bool, mutation: Text? }

pub type Part = fixed(List<Token>) | slot(Slot)

pub data Mistake { message: Text }

const punctuation = ascii_set("().,:;")

pub type Paragraph {
  pub readonly welsh: List<Part>,
  pub readonly english: List<Part>,
  pub readonly uneven_fields: List<Text>,  // those to which the languages join different things
  pub readonly is_headline: Bool,
}
  // Neither language has a field that the other lacks.
  claim every part in @welsh {
    if part is :slot(slot) { has_field(@english, slot.field) }
  }
  claim every part in @english {
    if part is :slot(slot) { has_field(@welsh, slot.field) }
  }

pub fn has_field(parts: [Part], field: Str) -> Bool {
  claim result == any part in parts { part is :slot(slot) and slot.field == field }

  parts.any(part => part is :slot(slot) and slot.field == field)
}

pub fn Paragraph.parse(welsh_text: Str, english_text: Str, is_headline: Bool = false) -> Paragraph {
  welsh = parse_parts(welsh_text)
  english = parse_parts(english_text)
  require_fields(welsh, english, "English")
  require_fields(english, welsh, "Welsh")
  require_same_figures(welsh, english)
  if slots(english).any(slot => slot.mutation is not none) {
    fail Mistake { message: "only Welsh has mutations" }
  }

  for at in 2..welsh.size {
    if welsh[at] is :slot(slot) and slot.mutation is none and follows_slot(welsh, at) {
      fail Mistake {
        message: "\{{slot.field}} follows another field, so it needs a mutation or :none",
      }
    }
  }

  (ours, theirs) = (words_with_slots(welsh), words_with_slots(english))
  uneven_fields = Set.of(slots(welsh).map(slot => slot.field)).keys().filter(field => {
    mark = slot_mark(field)
    Set.of(ours.filter(word => word.contains(mark)))
      != Set.of(theirs.filter(word => word.contains(mark)))
  })

  Paragraph { welsh, english, uneven_fields, is_headline }
}

// Returns each slot with all that's joined to it, such as -£{fee}m, apart from outer punctuation.
fn words_with_slots(parts: [Part]) -> List<Text> {
  var text = ""
  for part in parts {
    match part {
      :fixed(words) => for token in words {
        text.add(token.text)
        if token.tag is :plain { text.add("[plain]") }
      }
      :slot(slot) => text.add(slot_mark(slot.field))
    }
  }

  text.words().list().filter(word => word.has('{')).map(word => "{word.trim_chars(punctuation)}")
}

fn slot_mark(field: Str) -> Text { "\{{field.percent_encode()}}" }

// Holds the notice back if this field would be a different figure in each language, as 50 would in
// £{fee} and {fee}p.
pub fn Paragraph.require_same_units(self, field: Str, value_of: fn(Str) -> List<Token>?) {
  (ours, theirs) = (figures_in(@welsh, field, value_of), figures_in(@english, field, value_of))
  if figures.distinct(ours) != figures.distinct(theirs) {
    fail Problem.query(shown(ours), :figures(shown(theirs)))
  }
}

fn shown(found: [Figure]) -> Text { found.map(figure => figure.text()).join(" ") }

// Returns the figures that a field makes in its slots, with whatever touches it.
fn figures_in(parts: [Part], field: Str, value_of: fn(Str) -> List<Token>?) -> List<Figure> {
  var line = List<Token>(), is_value = List<Bool>()
  for part in parts {
    line.append(words_in(part, value_of))
    is_value.grow_to(line.size, part is :slot(slot) and slot.field == field)
  }

  figures.touching(line, is_value)
}

fn words_in(part: Part, value_of: fn(Str) -> List<Token>?) -> List<Token> {
  match part {
    :fixed(words) => words
    :slot(slot) => value_of(slot.field) else tokens.split(figures.unknown_value)
  }
}

pub fn slots(parts: [Part]) -> List<Slot> {
  parts.filter_map(part => if part is :slot(slot) { slot } else { none })
}

pub fn fixed_words(parts: [Part]) -> List<Token> {
  parts.flat_map(part => if part is :fixed(words) { words } else { [] })
}

// Returns true if there's only a space, and any currency sign, between this part and an earlier
// slot.
pub fn follows_slot(parts: [Part], at: Int) -> Bool {
  parts.get(at - 2) is some(:slot(_))
    and parts[at - 1] is :fixed([gap])
    and (gap.text == " " or figures.is_space_and_currency(gap.text))
}

fn require_fields(parts: [Part], other: [Part], other_language: Str) {
  claim succeeds == every part in parts {
    if part is :slot(slot) { has_field(other, slot.field) }
  }

  for part in parts {
    if part is :slot(slot) and not has_field(other, slot.field) {
      fail Mistake { message: "the {other_language} leaves out \{{slot.field}}" }
    }
  }
}

fn require_same_figures(welsh: [Part], english: [Part]) {
  welsh_line = welsh.flat_map(part => words_in(part, _ => none))
  english_line = english.flat_map(part => words_in(part, _ => none))
  if figures.may_be_same(welsh_line, english_line) { return }
  (ours, theirs) = (figures.listed(welsh_line), figures.listed(english_line))
  fail Mistake { message: "the figures differ: \"{ours}\" in Welsh, and \"{theirs}\" in English" }
}

fn parse_parts(text: Str) -> List<Part> {
  var parts = List<Part>(), rest = text
  loop {
    (fixed, opened) = rest.cut('{')
    if not fixed.is_empty() {
      parts.push(:fixed(parse_fixed(fixed, follows_field: not parts.is_empty())))
    }

    inside = opened else return parts
    (slot, some(after)) = inside.cut('}') else fail Mistake { message: "a \{ isn't closed" }
    (field, mutation) = slot.cut(':')
    parts.push(:slot(Slot {
      field: tables.key(field),
      has_capital: letters.has_capital(field),
      mutation: mutation.map(name => tables.key(name)),
    }))

    rest = after
  }
}

// A tag in square brackets belongs to the word that it follows, or to the figure of 9%. It may
// also end a figure such as 10m² or {x}€.
fn parse_fixed(text: Str, follows_field: Bool) -> List<Token> {
  var line = List<Token>(), rest = text
  loop {
    (words, opened) = rest.cut('[')
    if words.has('}') or words.has(']') { fail Mistake { message: "a } or ] was never opened" } }
    line.append(tokens.split(words))
    inside = opened else return line
    (tag, some(after)) = inside.cut(']') else fail Mistake { message: "a [ isn't closed" }
    is_percentage =
      line is [.., figure, sign] and figures.has_digit(figure.text) and sign.text == "%"
    at = line.size - if is_percentage { 2 } else { 1 }
    figure_before = if follows_field { "1" } else { "" }
    if words.is_empty()
        or not (line[at].is_word or figures.is_at_end(figure_before + tokens.join(line))) {
      fail Mistake { message: "[{tag}] has to come straight after a word" }
    }

    line[at].tag = Tag.parse(tag)
    rest = after
  }
}
