// A table of English names or phrases and their Welsh.
import ./figures
import ./problems { Problem }
import ./tables

pub data Entry { english: Text, welsh: Text }

pub type Glossary {
  file: Text,
  by_english: Map<Text, List<Entry>>,
  by_welsh: Map<Text, List<Entry>>,
  untranslated: Set<Text> = Set(),  // so that one isn't taken for another of the same name
}

pub fn Glossary.parse(file: Str, text: Str) -> Glossary {
  var glossary = Glossary { file, by_english: Map(), by_welsh: Map() }
  for row in tables.read(file, text, ["english", "welsh"]) {
    english = row.required("english")
    welsh = row.optional("welsh") else {
      glossary.untranslated.add(english_key(english))
      continue
    }

    entry = Entry { english, welsh }
    glossary.by_english.get_or_insert(english_key(english), []).push_unique(entry)
    glossary.by_welsh.get_or_insert(tables.key(entry.welsh), []).push_unique(entry)
  }

  glossary
}

fn english_key(english: Str) -> Text { tables.key(english).trim_prefix("the ") }

// Two places may share an English name, as the two Newports do. The data then has to give the
// Welsh.
pub fn Glossary.find(self, name: Str) -> Entry {
  // It's the table's one entry for that name. A blank, a gap or a choice is never guessed at.
  claim if @untranslated.has(english_key(name)) { fails }
  claim if succeeds {
    (@by_english.get(english_key(name)) else @by_welsh.get(tables.key(name))) is some([only])
      and only == result
  }

  // No other entry has that name, in either language.
  claim if succeeds and @by_english.get(english_key(name)) is some(entries) {
    every entry in entries { entry == result }
  }

  claim if succeeds and @by_welsh.get(tables.key(name)) is some(entries) {
    every entry in entries { entry == result }
  }

  claim if succeeds { figures.are_same(result.welsh, result.english) }

  unknown = Problem.query(name, :translation(@file))
  if @untranslated.has(english_key(name)) { fail unknown }
  entries =
    @by_english.get(english_key(name)) else @by_welsh.get(tables.key(name)) else fail unknown
  only_entry(name, entries)
}

// Finds a word of the program's own, such as March, which isn't "the march".
pub fn Glossary.find_spelled(self, english: Str) -> Entry {
  claim if succeeds {
    @spelled(english) == [result] and tables.key(result.english) == tables.key(english)
  }

  claim if succeeds { figures.are_same(result.welsh, result.english) }

  entries = @spelled(english)
  if entries.is_empty() { fail Problem.query(english, :translation(@file)) }
  only_entry(english, entries)
}

// Returns the entries that have just this English. If there are none, its case doesn't matter.
pub fn Glossary.spelled(self, english: Str) -> List<Entry> {
  entries = @by_english.get(english_key(english)) else return []
  exact = entries.filter(entry => entry.english == english)
  if not exact.is_empty() or @untranslated.has(english_key(english)) { return exact }
  entries.filter(entry => tables.key(entry.english) == tables.key(english))
}

fn only_entry(name: Str, entries: [Entry]) -> Entry {
  if entries is [only] {
    figures.require_same(only.welsh, only.english)
    return only
  }

  choices = entries.map(entry => "{entry.welsh} ({entry.english})")
  fail Problem.query(name, :choice(choices))
}

pub fn Glossary.entries(self) -> List<Entry> { @by_english.values().flat_map(entries => entries) }
