// Reads the translator's CSV tables.
import csv
import unicode

// A mistake in one of the translator's files, which stops the run. A fact that's merely missing
// isn't one, since it only holds back the notices that need it.
pub data Fault { file: Text, line: Int, message: Text }

pub type Row { file: Text, line: Int, pub readonly cells: Map<Text, Text> }

// The column has to be one that `read` was asked for.
pub fn Row.cell(self, column: Str) -> Str {
  require @cells.has(column)

  @cells.get(column) else panic("the table was checked for this column")
}

// A blank cell is a fact that wasn't supplied.
pub fn Row.optional(self, column: Str) -> Text? {
  require @cells.has(column)

  if @cell(column).is_empty() { none } else { @cell(column) }
}

pub fn Row.required(self, column: Str) -> Text {
  require @cells.has(column)

  @optional(column) else fail @fault("the column \"{column}\" is blank")
}

pub fn Row.fault(self, message: Str) -> Fault { Fault { file: @file, line: @line, message } }

// Trims the text, drops what can't be seen, and leaves one space between its words.
pub fn tidy(text: Str) -> Text { unicode.words(visible(text)).join(" ") }

// Drops the invisible characters that come with pasted text, such as a zero-width space. Those that
// shape an emoji or a letter of another script are kept.
pub fn visible(text: Str) -> Text {
  if text.is_ascii() { return text }
  var kept = ""
  for grapheme in unicode.graphemes(text) {
    chars = grapheme.char_list()
    is_shaped = chars.any(c => may_be_shaped(c))
    for c in chars {
      if is_shaped or not unicode.is_default_ignorable(c) { kept.push_char(c) }
    }
  }

  kept
}

fn may_be_shaped(c: Char) -> Bool {
  Int(c) > 127
    and not c.is_space()
    and not unicode.is_default_ignorable(c)
    and unicode.script(c) is not :latin | :inherited
}

// Returns the form in which words are looked up, so that case, spacing and the way that an accent
// or an apostrophe was typed don't matter.
pub fn key(text: Str) -> Text { unicode.name_key(tidy(text)).replace("’", "'") }

// Returns the rows that aren't blank. The table may have other columns too, such as one for notes.
pub fn read(file: Str, text: Str, columns: [Str]) -> List<Row> {
  read_rows(file, text, columns) catch csv.ParseError(e) {
    fail Fault { file, line: e.line, message: "{e.kind.message()}" }
  }
}

fn read_rows(file: Str, text: Str, columns: [Str]) -> List<Row> {
  var reader = csv.named_reader(text, ','), rows = List<Row>()
  reader.rename_columns(name => key(name))
  for column in columns {
    if not reader.names.has(column) {
      fail Fault { file, line: 1, message: "there's no column named \"{column}\"" }
    }
  }

  while reader.next() {
    var row = Row { file, line: reader.line, cells: Map() }
    for at, name in reader.names {
      row.cells[name] = tidy(reader.row[at])
      if row.cell(name).has_controls() { fail row.fault("a cell has a control character in it") }
    }

    if row.cells.any((_, cell) => not cell.is_empty()) { rows.push(row) }
  }

  rows
}
