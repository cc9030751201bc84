// The example's tables, for the tests of other modules.
import ./grammar { Grammar }

pub const files = embed "../example/grammar/"

pub fn file(name: Str) -> Text {
  (_, bytes) = files.first_where(((listed, _)) => listed == name) else panic("the example has it")
  bytes.utf8_lossy()
}

pub fn tables() -> Grammar { Grammar.load(name => file(name)) }

// Each of `added` is the name of a table, and rows for the end of it.
pub fn file_with_rows(name: Str, added: [(Str, Str)]) -> Text {
  var text = file(name)
  for (table, rows) in added {
    if table == name { text.add("{rows}\n") }
  }

  text
}

// The example's tables, with rows added to several of them.
pub fn with_all_rows(added: [(Str, Str)]) -> Grammar {
  Grammar.load(name => file_with_rows(name, added))
}

// The example's tables, with rows added to one of them.
pub fn with_rows(name: Str, rows: Str) -> Grammar { with_all_rows([(name, rows)]) }

// The example's tables, with part of one file replaced.
pub fn edited(edited_file: Str, part: Str, replacement: Str) -> Grammar {
  if not file(edited_file).contains(part) { panic("the file has no such part") }
  Grammar.load(name => {
    if name == edited_file { file(name).replace_first(part, replacement) } else { file(name) }
  })
}
