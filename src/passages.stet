// Passages, which let a paragraph's wording follow its row. This only picks and joins text. What it
// writes out is then read like any other paragraph, so no grammar or check can see its edges.
import scan
import ./tables
import ./templates { Kind }
import ./wording { Mistake }

// `{x? a|b}` is a passage, a text, an otherwise, a text and an end.
pub type Piece =
  | text(Text)
  | slot(field: Text, written: Text)
  | passage(field: Text)
  | otherwise
  | end

const braces = ascii_set(`{}`)
const braces_and_bar = ascii_set(`{}|`)
const marks = ascii_set(`{}|?`)

// Reads one language of a paragraph.
pub fn parse(text: Str, fields: Map<Text, Kind>) -> List<Piece> {
  var input = scan.new(text), pieces = List<Piece>()
  var has_bar = List<Bool>()  // for each passage that's open
  while not input.is_at_end() {
    if input.eat(`{`) {
      piece = parse_opening(edit input, fields)
      if piece is :passage(_) { has_bar.push(false) }
      pieces.push(piece)
    } else if input.eat("}") {
      if has_bar.pop() is none { fail Mistake { message: "a } or ] was never opened" } }
      pieces.push(:end)
    } else if not has_bar.is_empty() and input.eat("|") {
      if has_bar[has_bar.size - 1] { fail Mistake { message: "a passage has a second |" } }
      has_bar[has_bar.size - 1] = true
      pieces.push(:otherwise)
    } else {
      ends_text = if has_bar.is_empty() { braces } else { braces_and_bar }
      pieces.push(:text(input.eat_until_one_of(ends_text)))
    }
  }

  if not has_bar.is_empty() { fail Mistake { message: `a { isn't closed` } }
  pieces
}

// Reads what follows a {. A field's own name may have a ? or | in it, as a column's may.
fn parse_opening(edit input: scan.Scanner, fields: Map<Text, Kind>) -> Piece {
  whole = tables.key(input.rest.cut_in(braces).0.cut(':').0)
  is_marked_name = whole.find_in(marks) is not none and fields.has(whole)
  head = input.eat_until_one_of(if is_marked_name { braces } else { marks })
  if input.eat("?") { return :passage(tables.key(head)) }
  if not input.eat("}") { fail Mistake { message: `a { isn't closed` } }
  :slot(tables.key(head.cut(':').0), "\{{head}}")
}

pub fn is_plain(pieces: [Piece]) -> Bool { pieces.all(piece => piece is :text(_) | :slot(_, _)) }

pub fn prints(pieces: [Piece], field: Str) -> Bool {
  pieces.any(piece => piece is :slot(printed, _) and printed == field)
}

// Fails for the mistakes that stop the run, whichever wording a row would choose.
pub fn check(welsh: [Piece], english: [Piece], fields: Map<Text, Kind>) {
  both = welsh + english
  for piece in both {
    if piece is :slot(field, _) | :passage(field) and not fields.has(field) {
      fail Mistake { message: "there's no field named {field} above" }
    }
  }

  for piece in both {
    if piece is :passage(field) and not (welsh.has(piece) and english.has(piece)) {
      fail Mistake { message: "{field} has a passage in only one language" }
    }
  }
}

// A column that's missing from the data isn't blank.
pub fn is_blank(field: Str, cells: Map<Text, Text>) -> Bool { cells.get(field) == "" }

// Returns the wording that this row chooses. Of the passages themselves, only their ends are left.
pub fn choose(pieces: [Piece], cells: Map<Text, Text>) -> List<Piece> {
  var kept = List<Piece>()
  var skipping = 0  // counts the open passages from the first whose wording isn't chosen
  for piece in pieces {
    match piece {
      :passage(field) => if skipping > 0 or is_blank(field, cells) { skipping += 1 }
      :otherwise => if skipping <= 1 { skipping = 1 - skipping }
      :end => {
        if skipping > 0 { skipping -= 1 }
        if skipping == 0 { kept.push(piece) }
      }
      :text(_) | :slot(_, _) => if skipping == 0 { kept.push(piece) }
    }
  }

  kept
}

// Joins chosen pieces into the line that the translator would have written by hand.
pub fn write_out(chosen: [Piece]) -> Text {
  var line = "", follows_passage = false
  for piece in chosen {
    match piece {
      :text(text) | :slot(_, text) => {
        if follows_passage and (text.starts_with(".") or text.starts_with(",")) {
          line.truncate(line.trim_end().size)
        }

        line.add(text)
        follows_passage = false
      }
      :end => follows_passage = true
      :passage(_) | :otherwise => panic("the wording has been chosen")
    }
  }

  tables.tidy(line)
}
