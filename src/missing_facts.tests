// Takes facts out of the tables one at a time. A notice may then be held, but never changes.
import ./batch { Sheet }
import ./example
import ./grammar { Grammar }
import ./notices { Outcome }
import ./templates

// These need both genders, the article, an adjective in the wording, and a figure read aloud. The
// wording's adjective follows a feminine noun, since after any other an unlisted word isn't
// queried.
const wordings = """
  [item]
  x = item
  cy: y \{x}
  en: the \{x}
  [white]
  x = item
  cy: y \{x} gwyn
  en: the white \{x}
  [quantity]
  x = quantity
  cy: tua \{x}
  en: about \{x}
  [time]
  x = time
  cy: a \{x}
  en: and \{x}
  [place]
  x = place
  cy: yn[in] \{x}
  en: in \{x}
  [date]
  x = date
  cy: o \{x}
  en: from \{x}
  """

const rows = """
  notice,x
  item,green cart
  item,large food bin
  item,white boxes
  white,cart
  quantity,1 mile; 2 green bins; 3 boxes; 3 grey bags
  quantity,12 white boxes
  quantity,1.5 miles
  time,08:30
  time,11:00
  place,Cardiff; Mold
  place,Trefdraeth; Barmouth
  date,2027-03-09
  """

fn outcomes(data: Str, tables: Grammar) -> List<Outcome> {
  batch.merge(Sheet.parse("d.csv", data), templates.parse(wordings), tables)
    .map(notice => notice.outcome)
}

// A row that's missing from exceptions.csv or protected.csv can't be noticed.
pub const tables_of_facts: List<Text> = [
  "mutations.csv", "places.csv", "phrases.csv", "nouns.csv", "adjectives.csv", "numbers.csv",
  "triggers.csv",
]

// A table's rows, with its heading first.
pub type Cells = List<List<Text>>

// Each version is the named table with something taken out. `notices_from` gives the `expected`
// notices if the tables are whole.
pub fn expect_held_or_unchanged<E>(
  name: Str,
  versions: [Cells],
  expected: [Outcome],
  notices_from: fn(Grammar) -> List<Outcome> fails E,
) {
  expect expected.all(outcome => outcome is :written(_))

  var held_count = 0
  for version in versions {
    table = version.map(cells => cells.join(",")).join("\n")
    for at, outcome in notices_from(example.edited(name, example.file(name), table)) {
      if outcome is :held(_) { held_count += 1 } else { expect outcome == expected[at] }
    }
  }

  expect held_count > 0
}

fn cells_of(name: Str) -> Cells {
  example.file(name).lines().map(line => line.split(',').map(cell => "{cell}"))
}

fn without_each_row(name: Str) -> List<Cells> {
  table = cells_of(name)
  List.filled_by(table.size - 1, at => table[..at + 1] + table[at + 2..])
}

pub fn with_each_cell_blank(name: Str) -> List<Cells> {
  table = cells_of(name)
  var versions = List<Cells>()
  for row in 1..table.size {
    for column in 1..table[row].size {
      // A blank there is a fact too: that the word has only one form.
      if table[row][column].is_empty() or table[0][column] == "forms" { continue }
      var blanked = copy table
      blanked[row][column] = ""
      versions.push(blanked)
    }
  }

  versions
}

test "a row that's left out of a table changes no notice" {
  set_time_limit(120s)
  name = each(tables_of_facts)
  expected = outcomes(rows, example.tables())
  expect_held_or_unchanged(name, without_each_row(name), expected, tables => outcomes(rows, tables))
}

test "a cell that's left blank changes no notice" {
  set_time_limit(120s)
  name = each(tables_of_facts)
  expected = outcomes(rows, example.tables())
  expect_held_or_unchanged(
    name,
    with_each_cell_blank(name),
    expected,
    tables => outcomes(rows, tables),
  )
}

// Each of these could also be read as an adjective and a shorter noun.
const compound_nouns: List<Text> = [
  "black box,black boxes,blwch ailgylchu,blychau ailgylchu,masculine",
  "large black box,large black boxes,cist ailgylchu,cistiau ailgylchu,feminine",
]

fn compound_outcomes(nouns: [Text]) -> List<Outcome> {
  var data = "notice,x\n"
  for name in ["black box", "large black box", "full black box", "full large black box"] {
    data.add("item,{name}\nitem,{name}es\nquantity,2 {name}es\nquantity,12 {name}\n")
  }

  outcomes(data, example.with_rows("nouns.csv", nouns.join("\n")))
}

test "blanks in a noun whose words are listed too change no notice" {
  expected = compound_outcomes(compound_nouns)
  expect expected.all(outcome => outcome is :written(_))

  row = each(0..compound_nouns.size)
  var cells = compound_nouns[row].split(',').map(cell => "{cell}"), nouns = copy compound_nouns
  for column in 1..cells.size {
    if each(false, true) { cells[column] = "" }
  }

  nouns[row] = cells.join(",")
  for at, outcome in compound_outcomes(nouns) {
    if outcome is :written(_) { expect outcome == expected[at] }
  }
}

test "leaving out the adjectives that stand before a listed one changes no notice" {
  before = each("newydd", "ychwanegol newydd", "newydd sbon", "sbon ychwanegol newydd")
  last = each("gwyn", "gwen", "ychwanegol llawn")
  by_name = templates.parse("[t]\nx = quantity\ncy: \{x} {before} {last}\nen: \{x}")
  sheet = Sheet.parse("d.csv", "notice,x\nt,2 carts\nt,2 bins\nt,12 boxes\nt,5 caddies")
  added = "new,newydd,newydd,newydd\nbrand-new,sbon,sbon,sbon"
  expected = batch.merge(sheet, by_name, example.with_rows("adjectives.csv", added))
  expect expected[..3].all(notice => notice.outcome is :written(_))

  for at, notice in batch.merge(sheet, by_name, example.tables()) {
    if notice.outcome is :written(_) { expect notice == expected[at] }
  }
}
