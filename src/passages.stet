// Passages and choices, which let a paragraph's wording follow its row. This only picks and joins
// text. That's then read like any other paragraph, so no grammar or check can see their edges.
import scan
import ./faithful { Language }
import ./phrases { Phrase }
import ./tables
import ./templates { Kind }
import ./wording { Mistake }

// `{x? a|b}` is a passage, a text, an otherwise, a text and an end.
pub type Piece =
  | text(Text)
  | slot(field: Text, written: Text)
  | choice(field: Text, forms: List<Text>)
  | passage(field: Text)
  | otherwise
  | end

const braces = ascii_set(`{}`)
const braces_and_bar = ascii_set(`{}|`)
const marks = ascii_set(`{}|?`)

// Reads one language of a paragraph.
pub fn parse(text: Str, fields: Map<Text, Kind>) -> List<Piece> {
  var input = scan.new(text), pieces = List<Piece>()
  var has_bar = List<Bool>()  // for each passage that's open
  while not input.is_at_end() {
    if input.eat(`{`) {
      piece = parse_opening(edit input, fields)
      if piece is :passage(_) { has_bar.push(false) }
      pieces.push(piece)
    } else if input.eat("}") {
      if has_bar.pop() is none { fail Mistake { message: "a } or ] was never opened" } }
      pieces.push(:end)
    } else if not has_bar.is_empty() and input.eat("|") {
      if has_bar[has_bar.size - 1] { fail Mistake { message: "a passage has a second |" } }
      has_bar[has_bar.size - 1] = true
      pieces.push(:otherwise)
    } else {
      ends_text = if has_bar.is_empty() { braces } else { braces_and_bar }
      pieces.push(:text(input.eat_until_one_of(ends_text)))
    }
  }

  if not has_bar.is_empty() { fail Mistake { message: `a { isn't closed` } }
  pieces
}

// Reads what follows a {. A field's own name may have a ? or | in it, as a column's may.
fn parse_opening(edit input: scan.Scanner, fields: Map<Text, Kind>) -> Piece {
  whole = tables.key(input.rest.cut_in(braces).0.cut(':').0)
  is_marked_name = whole.find_in(marks) is not none and fields.has(whole)
  head = input.eat_until_one_of(if is_marked_name { braces } else { marks })
  if input.eat("?") { return :passage(tables.key(head)) }
  var forms = List<Text>()
  while input.eat("|") { forms.push(input.eat_until_one_of(braces_and_bar)) }
  if not forms.is_empty() and input.eat(`{`) {
    fail Mistake { message: "a choice can't have braces inside it" }
  }

  if not input.eat("}") { fail Mistake { message: `a { isn't closed` } }
  if not forms.is_empty() { return :choice(tables.key(head), forms) }
  :slot(tables.key(head.cut(':').0), "\{{head}}")
}

// Returns true if there's a passage or a choice.
pub fn varies(pieces: [Piece]) -> Bool { pieces.any(piece => piece is not :text(_) | :slot(_, _)) }

pub fn printed_fields(pieces: [Piece]) -> List<Text> {
  pieces.filter_map(piece => if piece is :slot(field, _) { field } else { none })
}

// Fails for the mistakes that stop the run, whichever wording a row would choose.
pub fn check(welsh: [Piece], english: [Piece], fields: Map<Text, Kind>) {
  check_fields(welsh, fields, :welsh)
  check_fields(english, fields, :english)
  for piece in welsh + english {
    if piece is :passage(field) and not (welsh.has(piece) and english.has(piece)) {
      fail Mistake { message: "{field} has a passage in only one language" }
    }
  }
}

fn check_fields(pieces: [Piece], fields: Map<Text, Kind>, language: Language) {
  for piece in pieces {
    (:slot(field, _) | :choice(field, _) | :passage(field)) = piece else continue
    kind = fields.get(field) else fail Mistake { message: "there's no field named {field} above" }
    :choice(_, forms) = piece else continue
    has_gender = match kind {
      :item | :quantity | :number_of(_) => language is :welsh
      :place | :date | :time => false
      :phrase | :name => fail Mistake {
        message: "{field} can't have a choice, since its number isn't known",
      }
    }

    if forms.size != 2 and not (has_gender and forms.size == 3) {
      allowed = if has_gender { "two or three" } else { "two" }
      fail Mistake { message: "the choice on {field} has to have {allowed} forms" }
    }
  }
}

// A column that's missing from the data isn't blank.
pub fn is_blank(field: Str, cells: Map<Text, Text>) -> Bool { cells.get(field) == "" }

// Returns the wording that this row chooses. Of the passages themselves, only their ends are left.
pub fn choose(pieces: [Piece], cells: Map<Text, Text>) -> List<Piece> {
  var kept = List<Piece>()
  var skipping = 0  // counts the open passages from the first whose wording isn't chosen
  for piece in pieces {
    match piece {
      :passage(field) => if skipping > 0 or is_blank(field, cells) { skipping += 1 }
      :otherwise => if skipping <= 1 { skipping = 1 - skipping }
      :end => {
        if skipping > 0 { skipping -= 1 }
        if skipping == 0 { kept.push(piece) }
      }
      :text(_) | :slot(_, _) | :choice(_, _) => if skipping == 0 { kept.push(piece) }
    }
  }

  kept
}

// Returns the form of a choice that agrees with its field's value.
pub fn form_for(forms: [Text], value: Phrase) -> Text {
  match forms {
    [.., plural] if value.is_plural => plural
    [masculine, feminine, _] => {
      thing = value.last_thing else panic("only a noun has a choice of three forms")
      thing.noun.choose(masculine, feminine) else panic("both forms were given")
    }
    else => forms[0]
  }
}

// Joins chosen pieces into the line that the translator would have written by hand. Each choice has
// to have been replaced by its form.
pub fn write_out(chosen: [Piece]) -> Text {
  var line = "", follows_passage = false
  for piece in chosen {
    match piece {
      :text(text) | :slot(_, text) => {
        if follows_passage and (text.starts_with(".") or text.starts_with(",")) {
          line.truncate(line.trim_end().size)
        }

        line.add(text)
        if not text.is_empty() { follows_passage = false }
      }
      :end => follows_passage = true
      :choice(_, _) | :passage(_) | :otherwise => panic("the wording has been chosen")
    }
  }

  tables.tidy(line)
}
