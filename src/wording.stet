// One paragraph of a template, in both languages.
import ./figures
import ./letters
import ./same_figures
import ./tables
import ./tokens { Tag, Token }

// `{town}` is a slot. `{Town}` asks for a capital, and `{town:soft}` for that mutation.
pub data Slot { field: Text, has_capital: Bool, mutation: Text? }

pub type Part = fixed(List<Token>) | slot(Slot)

pub data Mistake { message: Text }

pub type Paragraph {
  pub readonly welsh: List<Part>,
  pub readonly english: List<Part>,
  pub readonly uneven_fields: List<Text>,  // the only ones whose figures a row has to compare
  pub readonly is_headline: Bool,
}
  // Neither language has a field that the other lacks.
  claim every part in @welsh {
    if part is :slot(slot) { has_field(@english, slot.field) }
  }
  claim every part in @english {
    if part is :slot(slot) { has_field(@welsh, slot.field) }
  }

pub fn has_field(parts: [Part], field: Str) -> Bool {
  claim result == any part in parts { part is :slot(slot) and slot.field == field }

  parts.any(part => part is :slot(slot) and slot.field == field)
}

pub fn Paragraph.parse(welsh_text: Str, english_text: Str, is_headline: Bool = false) -> Paragraph {
  welsh = parse_parts(welsh_text)
  english = parse_parts(english_text)
  require_fields(welsh, english, "English")
  require_fields(english, welsh, "Welsh")
  same_figures.require_in_wording(welsh, english)
  if slots(english).any(slot => slot.mutation is not none) {
    fail Mistake { message: "only Welsh has mutations" }
  }

  for at in 2..welsh.size {
    if welsh[at] is :slot(slot) and slot.mutation is none and follows_slot(welsh, at) {
      fail Mistake {
        message: "\{{slot.field}} follows another field, so it needs a mutation or :none",
      }
    }
  }

  uneven_fields = same_figures.uneven_fields(welsh, english)
  Paragraph { welsh, english, uneven_fields, is_headline }
}

pub fn slots(parts: [Part]) -> List<Slot> {
  parts.filter_map(part => if part is :slot(slot) { slot } else { none })
}

pub fn fixed_words(parts: [Part]) -> List<Token> {
  parts.flat_map(part => if part is :fixed(words) { words } else { [] })
}

// Returns true if there's only a space, and any currency sign, between this part and an earlier
// slot.
pub fn follows_slot(parts: [Part], at: Int) -> Bool {
  parts.get(at - 2) is some(:slot(_))
    and parts[at - 1] is :fixed([gap])
    and (gap.text == " " or figures.is_space_and_currency(gap.text))
}

fn require_fields(parts: [Part], other: [Part], other_language: Str) {
  claim succeeds == every part in parts {
    if part is :slot(slot) { has_field(other, slot.field) }
  }

  for part in parts {
    if part is :slot(slot) and not has_field(other, slot.field) {
      fail Mistake { message: "the {other_language} leaves out \{{slot.field}}" }
    }
  }
}

fn parse_parts(text: Str) -> List<Part> {
  var parts = List<Part>(), rest = text
  loop {
    (fixed, opened) = rest.cut('{')
    if not fixed.is_empty() {
      parts.push(:fixed(parse_fixed(fixed, follows_field: not parts.is_empty())))
    }

    inside = opened else return parts
    (slot, some(after)) = inside.cut('}') else fail Mistake { message: "a \{ isn't closed" }
    (field, mutation) = slot.cut(':')
    parts.push(:slot(Slot {
      field: tables.key(field),
      has_capital: letters.has_capital(field),
      mutation: mutation.map(name => tables.key(name)),
    }))

    rest = after
  }
}

// A tag in square brackets belongs to the word that it follows, or to the figure of 9%. It may also
// end a figure such as 10m² or {x}€.
fn parse_fixed(text: Str, follows_field: Bool) -> List<Token> {
  var line = List<Token>(), rest = text
  loop {
    (words, opened) = rest.cut('[')
    if words.has('}') or words.has(']') { fail Mistake { message: "a } or ] was never opened" } }
    line.append(tokens.split(words))
    inside = opened else return line
    (tag, some(after)) = inside.cut(']') else fail Mistake { message: "a [ isn't closed" }
    is_percentage =
      line is [.., figure, sign] and figures.has_digit(figure.text) and sign.text == "%"
    at = line.size - if is_percentage { 2 } else { 1 }
    if words.is_empty() or not (line[at].is_word or may_end_figure(line, follows_field)) {
      fail Mistake { message: "[{tag}] has to come straight after a word" }
    }

    line[at].tag = Tag.parse(tag)
    rest = after
  }
}

// A field's value isn't known yet, but it may be a figure, which the € of {x}€ would end. Any digit
// will do to stand in for it.
fn may_end_figure(line: [Token], follows_field: Bool) -> Bool {
  value = if follows_field { "1" } else { "" }
  figures.is_at_end(value + tokens.join(line))
}
