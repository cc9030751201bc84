// Makes a notice from each row of the council's data.
import csv
import ./chosen { Chosen }
import ./grammar { Grammar }
import ./notices { Outcome }
import ./problems { Problem }
import ./tables { Fault }
import ./templates { Template }
import ./terms { Terms }

// The column that names each row's template.
const template_column = "notice"

// `line` is where the row starts in the data.
pub data Notice { line: Int, outcome: Outcome }

pub data Row { line: Int, cells: List<Text> }
pub data Sheet { columns: List<Text>, rows: List<Row> }

// `unmatched` has the problems in its unvarying paragraphs, which hold back all of its notices.
data CheckedTemplate { template: Template, unmatched: List<Problem> }

// Keeps a row that has the wrong number of cells, so that it holds back only its own notice.
pub fn Sheet.parse(file: Str, text: Str) -> Sheet {
  // The first row that isn't blank is the heading, and each later one is kept, in order.
  claim if succeeds {
    result.rows
      == read_rows(file, text).map(row => row.tidied()).filter(row => has_content(row))[1..]
  }

  var rows = read_rows(file, text).map(row => row.tidied()).filter(row => not row.is_blank())
  if rows.is_empty() { fail Fault { file, line: 1, message: "the file is empty" } }
  header = rows.remove(0)
  columns = header.cells.map(name => tables.key(name))
  var seen = Set<Text>()
  for name in columns {
    if not name.is_empty() and not seen.add(name) {
      fail Fault { file, line: header.line, message: "two columns are named \"{name}\"" }
    }
  }

  if not seen.has(template_column) {
    fail Fault { file, line: header.line, message: "there's no column named \"{template_column}\"" }
  }

  Sheet { columns, rows }
}

fn read_rows(file: Str, text: Str) -> List<Row> {
  // These are all of the file's rows, as the CSV library defines them.
  claim if succeeds {
    csv.has_same_cells(result.map(row => row.cells), csv.table_of(csv.without_bom(text, true), ','))
  }

  var reader = csv.reader(text, ','), rows = List<Row>()
  spec table = csv.table_of(csv.without_bom(text, true), ',')
  while (reader.next() catch e {
    fail Fault { file, line: e.line, message: "{e.kind.message()}" }
  }) {
    invariant rows.size <= table.size
      and table[rows.size..] == csv.table_of(reader.remaining(), ',')
    invariant csv.has_same_cells(rows.map(row => row.cells), table[..rows.size])

    rows.push(Row { line: reader.line, cells: reader.row })
  }

  rows
}

fn Row.tidied(self) -> Row {
  claim result.line == @line and result.cells == @cells.map(cell => tables.tidy(cell))

  Row { line: @line, cells: @cells.map(cell => tables.tidy(cell)) }
}

fn Row.is_blank(self) -> Bool { @cells.all(cell => cell.is_empty()) }

spec fn has_content(row: Row) -> Bool {
  any cell in row.cells { cell != "" }
}

pub fn merge(sheet: Sheet, by_name: Map<Text, Template>, grammar: Grammar) -> List<Notice> {
  // Each row has its own notice, whether that's written or held, and they stay in order.
  claim result.size == sheet.rows.size
  claim every at in 0..result.size { result[at].line == sheet.rows[at].line }

  claim every notice in result {
    if notice.outcome is :held(reasons) { not reasons.is_empty() }
  }

  // A notice that's written has all of its own row's values, in the wording that the row chooses
  // from the template that it names.
  claim every at in 0..result.size {
    if result[at].outcome is :written(all) {
      cells = by_column(sheet.columns, sheet.rows[at])
      cells.get(template_column) is some(name)
        and by_name.get(tables.key(name)) is some(template)
        and Chosen.of(template, cells, grammar).prints_every_value(template, cells)
        and notices.is_notice_of(all, Chosen.of(template, cells, grammar), cells, grammar)
    }
  }

  known_terms = Terms.of(grammar)
  var checked = Map<Text, CheckedTemplate>()
  for name, template in by_name {
    invariant every done, entry in checked { identical(by_name.get(done), some(entry.template)) }

    unmatched = template.paragraphs.flat_map(source => match source {
      :unvarying(paragraph) => known_terms.unmatched(paragraph, grammar.protected)
      :varying(_) => []
    })

    checked[name] = CheckedTemplate { template, unmatched }
  }

  sheet.rows.map(row => Notice {
    line: row.line,
    outcome: merge_row(sheet.columns, row, checked, known_terms, grammar),
  })
}

fn merge_row(
  columns: [Text],
  row: Row,
  by_name: Map<Text, CheckedTemplate>,
  known_terms: Terms,
  grammar: Grammar,
) -> Outcome {
  claim if result is :written(all) {
    row.cells.size == columns.size
      and by_column(columns, row).get(template_column) is some(name)
      and by_name.get(tables.key(name)) is some(checked)
      and checked.unmatched.is_empty()
      and Chosen.of(checked.template, by_column(columns, row), grammar)
        .prints_every_value(checked.template, by_column(columns, row))
      and notices.is_notice_of(
        all,
        Chosen.of(checked.template, by_column(columns, row), grammar),
        by_column(columns, row),
        grammar,
      )
  }

  claim if result is :held(reasons) { not reasons.is_empty() }

  if row.cells.size != columns.size {
    cell_count = row.cells.size.with_noun("cell", "cells")
    return :held([:bad_data("the row has {cell_count}, and the heading has {columns.size}")])
  }

  cells = by_column(columns, row)
  name = cells.get(template_column) else panic("the sheet was checked for this column")
  checked = by_name.get(tables.key(name))
    else return :held([:bad_data("there's no template named \"{name}\"")])
  chosen = Chosen.of(checked.template, cells, grammar)
  unmatched = checked.unmatched
    + chosen.reworded.flat_map(paragraph => known_terms.unmatched(paragraph, grammar.protected))
  outcome = notices.fill(chosen, cells, grammar)
  if unmatched.is_empty() { return outcome }
  :held(if outcome is :held(others) { unmatched + others } else { unmatched })
}

fn by_column(columns: [Text], row: Row) -> Map<Text, Text> {
  require row.cells.size == columns.size
  claim every column, cell in result {
    any at in 0..columns.size { columns[at] == column and row.cells[at] == cell }
  }

  var cells = Map<Text, Text>()
  for at, column in columns { cells[column] = row.cells[at] }
  cells
}
