// A table of English names or phrases and their Welsh.
import ./problems { Problem }
import ./same_figures
import ./tables

pub data Entry { english: Text, welsh: Text }

// How the advice shows an entry that shares its name, and how the data may then give it.
fn Entry.as_choice(self) -> Text { "{@welsh} ({@english})" }

// A reader would take the name for this entry. It may leave out a "the", but can't add one.
spec fn Entry.is_called(self, name: Str) -> Bool {
  tables.key(@english) == tables.key(name)
    or tables.key(@english) == "the " + tables.key(name)
    or tables.key(@welsh) == tables.key(name)
    or tables.key(@as_choice()) == tables.key(name)
}

pub type Glossary {
  file: Text,
  by_english: Map<Text, List<Entry>>,
  by_welsh: Map<Text, List<Entry>>,
  by_choice: Map<Text, List<Entry>>,
  untranslated: Set<Text> = Set(),  // so that one isn't taken for another of the same name
}
  // Each entry is filed under its own words.
  claim every key, entries in @by_english {
    every entry in entries { tables.key(entry.english) == key }
  }
  claim every key, entries in @by_welsh {
    every entry in entries { tables.key(entry.welsh) == key }
  }
  claim every key, entries in @by_choice {
    every entry in entries { tables.key(entry.as_choice()) == key }
  }

pub fn Glossary.parse(file: Str, text: Str) -> Glossary {
  var glossary = Glossary { file, by_english: Map(), by_welsh: Map(), by_choice: Map() }
  for row in tables.read(file, text, ["english", "welsh"]) {
    english = row.required("english")
    welsh = row.optional("welsh") else {
      glossary.untranslated.add(tables.key(english))
      continue
    }

    entry = Entry { english, welsh }
    glossary.by_english.get_or_insert(tables.key(english), []).push_unique(entry)
    glossary.by_welsh.get_or_insert(tables.key(entry.welsh), []).push_unique(entry)
    glossary.by_choice.get_or_insert(tables.key(entry.as_choice()), []).push_unique(entry)
  }

  glossary
}

// The data may leave out an entry's "the", so A487 finds "the A487".
fn Glossary.in_english(self, name: Str) -> List<Entry> {
  key = tables.key(name)
  filed(@by_english, key) + filed(@by_english, "the " + key)
}

fn Glossary.lacks_welsh(self, name: Str) -> Bool {
  key = tables.key(name)
  @untranslated.has(key) or @untranslated.has("the " + key)
}

// Two entries may share a name, as the two Newports do, or one's English may be the other's Welsh.
// The data then has to say which is meant.
pub fn Glossary.find(self, name: Str) -> Entry {
  // It's the table's one entry for that name. A blank, a gap or a choice is never guessed at.
  claim if @lacks_welsh(name) { fails }
  claim if succeeds {
    @in_english(name).has(result)
      or filed(@by_welsh, tables.key(name)).has(result)
      or filed(@by_choice, tables.key(name)).has(result)
  }

  claim if succeeds { result.is_called(name) }

  // No other entry has that name, in either language, or is shown just so as a choice.
  claim if succeeds {
    every entry in @in_english(name) { entry == result }
  }

  claim if succeeds {
    every entry in filed(@by_welsh, tables.key(name)) { entry == result }
  }

  claim if succeeds {
    every entry in filed(@by_choice, tables.key(name)) {
      if entry.as_choice() == name { entry == result }
    }
  }

  claim if succeeds { same_figures.are_same(result.welsh, result.english) }

  entries = @named(name)
  if entries.is_empty() or @lacks_welsh(name) { fail Problem.query(name, :translation(@file)) }

  only_entry(name, entries)
}

// Returns true if several rows have this name, even if one has no Welsh yet.
pub fn Glossary.is_shared(self, name: Str) -> Bool {
  @named(name).size > if @lacks_welsh(name) { 0 } else { 1 }
}

// Two choices may differ only in case, so one that's given exactly comes before the others.
fn Glossary.named(self, name: Str) -> List<Entry> {
  key = tables.key(name)
  var chosen: List<Entry> = filed(@by_choice, key)
  if chosen.any(entry => entry.as_choice() == name) {
    chosen.retain(entry => entry.as_choice() == name)
  }

  Set.of(@in_english(name) + filed(@by_welsh, key) + chosen).keys()
}

fn filed(index: Map<Text, List<Entry>>, key: Str) -> [Entry] { index.get(key) else [] }

// Finds a word of the program's own, such as March, which isn't "the march".
pub fn Glossary.find_spelled(self, english: Str) -> Entry {
  claim if succeeds {
    @spelled(english) == [result] and tables.key(result.english) == tables.key(english)
  }

  claim if succeeds { same_figures.are_same(result.welsh, result.english) }

  entries = @spelled(english)
  if entries.is_empty() { fail Problem.query(english, :translation(@file)) }
  only_entry(english, entries)
}

// Returns the entries that have just this English. If there are none, its case doesn't matter.
pub fn Glossary.spelled(self, english: Str) -> List<Entry> {
  entries = @by_english.get(tables.key(english)) else return []
  exact = entries.filter(entry => entry.english == english)
  if not exact.is_empty() or @lacks_welsh(english) { return exact }
  entries
}

fn only_entry(name: Str, entries: [Entry]) -> Entry {
  if entries is [only] {
    same_figures.require_in_entry(only.welsh, only.english)
    return only
  }

  fail Problem.query(name, :choice(entries.map(entry => entry.as_choice())))
}

pub fn Glossary.entries(self) -> List<Entry> { @by_english.values().flat_map(entries => entries) }
