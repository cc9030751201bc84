import ./example
import ./glossary
import ./protected_names { ProtectedNames }

test "a bad row holds back only its own notice" {
  by_name = templates.parse("[trip]\ntown = place\ncy: i \{town}\nen: to \{town}")
  sheet = Sheet.parse("d.csv", "Town,Notice\nBangor\n,\nBangor,tour\n Bangor ,TRIP\n")
  expect merge(sheet, by_name, example.tables()) == [
    Notice { line: 2, outcome: :held([:bad_data("the row has 1 cell, and the heading has 2")]) },
    Notice { line: 4, outcome: :held([:bad_data("there's no template named \"tour\"")]) },
    Notice {
      line: 5,
      outcome: :written([notices.Bilingual { welsh: "i Fangor", english: "to Bangor" }]),
    },
  ]
}

test "a row is kept if any one of its cells is filled in" {
  row = each("x,,", ",x,", ",,x", " ,\"\",x", ",,,x")
  sheet = Sheet.parse("d.csv", "\n,,\nnotes,notice,town\n , ,\n{row}")
  expect sheet.rows is [only] and only.line == 5 and only.cells.join("") == "x"
}

test "data that can't be read as a table is a fault" {
  expect Sheet.parse("d.csv", each("", "town\n", "notice,a,A\n", "notice\n\"a\n")) fails Fault {
    ..,
  }
}

test "a template whose languages disagree holds back its own notices" {
  by_name = templates.parse("[a]\ncy: dydd Iau\nen: today\n[b]\ncy: dydd Iau\nen: Thursday")
  merged = merge(Sheet.parse("d.csv", "notice\na\nb\n"), by_name, example.tables())
  expect merged[0].outcome == :held([:query("dydd Iau", :counterpart)])
  expect merged[1].outcome is :written(_)
}

test "a later paragraph that disagrees holds the row, whose own problems are listed too" {
  by_name = templates.parse("[a]\nx = place\ncy: \{x}\nen: \{x}\ncy: dydd Iau\nen: today")
  merged = merge(Sheet.parse("d.csv", "notice,x\na,Nefyn\n"), by_name, example.tables())
  expect merged[0].outcome
    == :held([:query("dydd Iau", :counterpart), :query("Nefyn", :translation("places.csv"))])
}

test "a phrase that's spelled like a day or a month never stands in for it" {
  (row, namesake) = each(("March,Mawrth", "march"), ("Monday,dydd Llun", "monday"))
  article = each("", "the ")
  other = "{article}{namesake},{each("gorymdaith", "")}"
  by_name = templates.parse("[t]\nx = date\ncy: \{x} (Mawrth, dydd Llun)\nen: \{x} (March, Monday)")
  sheet = Sheet.parse("d.csv", "notice,x\nt,2027-03-01\n")
  expected = merge(sheet, by_name, example.tables())
  expect expected[0].outcome is :written(_)
  expect merge(sheet, by_name, example.edited("phrases.csv", row, "{other}\n{row}")) == expected

  // With no article and no other row, it would be the day or month itself, in lower case.
  blanked = "{row.cut(',').0},"
  without = "{other}\n{if article.is_empty() { blanked } else { each(blanked, ",") }}"
  dated = templates.parse("[t]\nx = date\ncy: \{x}\nen: \{x}")
  expect merge(sheet, dated, example.edited("phrases.csv", row, without))[0].outcome is :held(_)
}

const pasted_files: List<Text> = [
  "# note\n[t]\nx = place\nby = name\ncy: yn[in] \{x}\n  a \{by}\nen: \{x}, \{by}",
  "notice,x,by\nt,Tywyn; Tŷ Pawb,Eryri",
  "english,welsh\nTywyn,Tywyn",
  "name\nTŷ Pawb",
]

test "an invisible character changes nothing, wherever it's pasted" {
  set_time_limit(120s)
  mark = each("\u{200b}", "\u{200d}", "\u{200e}", "\u{202e}", "\u{ad}", "\u{feff}")
  file = each(0..pasted_files.size)
  (usual, original) = (example.tables(), pasted_files[file])
  for at in 0..=original.char_count() {
    var files = copy pasted_files
    files[file].insert(original.first_chars(at).size, mark)
    grammar = Grammar {
      ..usual,
      places: glossary.Glossary.parse("places.csv", files[2]),
      protected: ProtectedNames.parse(files[3]),
    }

    [notice] = merge(Sheet.parse("d.csv", files[1]), templates.parse(files[0]), grammar)
      else panic("there's one row")
    expect notice.outcome == :written([
      notices.Bilingual {
        welsh: "yn Nhywyn a Tŷ Pawb ac Eryri",
        english: "Tywyn and Tŷ Pawb, Eryri",
      },
    ])
  }
}
