// Checks that the Welsh and the English have the same figures. figures.stet says what a figure is.
//
// There's one check for each place that a figure can come from:
// - `require_in_entry` is for a table's Welsh and English, when a notice uses them.
// - `require_in_wording` is for a paragraph's fixed wording, before any value is known.
// - `require_around_field` is for the signs and units that the wording joins to a row's value.
// - `require_in_hyphenated` is for values and wording that hyphens join into one figure.
//
// The first two count each figure. The last two don't, since one language may print a field more
// often than the other. None minds their order.
import ./figures { Figure }
import ./problems { Problem }
import ./tokens { Token }
import ./wording { Mistake, Paragraph, Part }

const outer_punctuation = ascii_set("().,:;")

// Compares two texts that have no fields.
pub fn are_same(welsh: Str, english: Str) -> Bool {
  if not figures.has_figure(welsh) and not figures.has_figure(english) { return true }
  tally(figures.in_line(tokens.split(welsh))) == tally(figures.in_line(tokens.split(english)))
}

// Holds back the notice that would have used this translation.
pub fn require_in_entry(welsh: Str, english: Str) {
  claim succeeds == are_same(welsh, english)

  if not are_same(welsh, english) { fail Problem.query(welsh, :figures(english)) }
}

// A fraction that's joined to a slot may be part of the row's figure, so a difference there is left
// for `require_around_field`.
pub fn require_in_wording(welsh: [Part], english: [Part]) {
  ours = welsh.flat_map(part => words_in(part, _ => none))
  theirs = english.flat_map(part => words_in(part, _ => none))
  if tally(figures.in_line(ours)) == tally(figures.in_line(theirs)) { return }
  if tally(figures.apart_from_values(ours)) == tally(figures.apart_from_values(theirs)) { return }
  fail Mistake {
    message: "the figures differ: \"{all_in(ours)}\" in Welsh, and \"{all_in(theirs)}\" in English",
  }
}

// Holds the notice back if this field would be a different figure in each language, as 50 would in
// £{fee} and {fee}p.
pub fn require_around_field(paragraph: Paragraph, field: Str, value_of: fn(Str) -> List<Token>?) {
  ours = around_field(paragraph.welsh, field, value_of)
  theirs = around_field(paragraph.english, field, value_of)
  if distinct(ours) != distinct(theirs) {
    fail Problem.query(texts(ours).join(" "), :figures(texts(theirs).join(" ")))
  }
}

// Holds the notice back if its finished lines have different hyphenated figures, as they would from
// 1-3-{year} and 3-1-{year}.
pub fn require_in_hyphenated(welsh: [Token], english: [Token]) {
  if distinct(figures.hyphenated(welsh)) != distinct(figures.hyphenated(english)) {
    fail Problem.query(all_in(welsh), :figures(all_in(english)))
  }
}

fn tally(found: [Figure]) -> Map<Figure, Int> {
  var counts = Map<Figure, Int>()
  for figure in found { counts.increment(figure.in_english()) }
  counts
}

fn distinct(found: [Figure]) -> Set<Figure> {
  var seen = Set<Figure>()
  for figure in found { seen.add(figure.in_english()) }
  seen
}

fn texts(found: [Figure]) -> List<Text> { found.map(figure => figure.text()) }

// Lists a line's figures for a message.
fn all_in(line: [Token]) -> Text { texts(figures.in_line(line)).sorted().join(" ") }

// Returns the figures that a field makes in its slots, with whatever touches it.
fn around_field(parts: [Part], field: Str, value_of: fn(Str) -> List<Token>?) -> List<Figure> {
  var line = List<Token>(), is_value = List<Bool>()
  for part in parts {
    line.append(words_in(part, value_of))
    is_value.grow_to(line.size, part is :slot(slot) and slot.field == field)
  }

  figures.touching(line, is_value)
}

fn words_in(part: Part, value_of: fn(Str) -> List<Token>?) -> List<Token> {
  match part {
    :fixed(words) => words
    :slot(slot) => value_of(slot.field) else tokens.split(figures.unknown_value)
  }
}

// Returns the fields to which the two languages join different things. This is only to save time:
// `require_around_field` reads the whole paragraph again for each field of each row, and there's no
// need for that where a field is spelled alike in both, as £{fee} usually is.
pub fn uneven_fields(welsh: [Part], english: [Part]) -> List<Text> {
  (ours, theirs) = (spelled_slots(welsh), spelled_slots(english))
  Set.of(wording.slots(welsh).map(slot => slot.field)).keys().filter(field => {
    slot = spelled_slot(field)
    Set.of(ours.filter(word => word.contains(slot)))
      != Set.of(theirs.filter(word => word.contains(slot)))
  })
}

// Returns each slot with all that's joined to it, such as -£{fee}m, apart from outer punctuation.
// The template's own text won't do, since it has mutations, capitals and senses that don't matter.
fn spelled_slots(parts: [Part]) -> List<Text> {
  var text = ""
  for part in parts {
    match part {
      :fixed(words) => for token in words {
        text.add(token.text)
        if token.tag is :plain { text.add("[plain]") }
      }
      :slot(slot) => text.add(spelled_slot(slot.field))
    }
  }

  with_slots = text.words().list().filter(word => word.has('{'))
  with_slots.map(word => "{word.trim_chars(outer_punctuation)}")
}

// The name is encoded so that a space in it, as in {old day}, doesn't end the word.
fn spelled_slot(field: Str) -> Text { "\{{field.percent_encode()}}" }
