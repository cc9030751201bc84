import server/scenarios
import ./command { printed, run_on, template }
import ./example

// Returns both languages, with the Welsh not yet mutated.
fn worded(kind: Kind, cell: Str) -> Text {
  var problems = List<Problem>()
  phrase = of_cell(kind, cell, example.tables(), edit problems) else panic("{problems}")
  "{tokens.join(phrase.welsh)} / {tokens.join(phrase.english)}"
}

fn problems_of(kind: Kind, cell: Str, grammar: Grammar = example.tables()) -> List<Problem> {
  var problems = List<Problem>()
  expect of_cell(kind, cell, grammar, edit problems) is none
  problems
}

test worded {
  :place, "CARDIFF"            => "Caerdydd / Cardiff"
  :place, "Trefdraeth"         => "Trefdraeth / Newport"
  :place, "A487"               => "yr A487 / the A487"
  :place, "PONTIO"             => "Pontio / Pontio"
  :place, "Mold; Bangor;Tywyn" => "Yr Wyddgrug, Bangor a Tywyn / Mold, Bangor and Tywyn"
  :phrase, "monday"            => "dydd Llun / Monday"
  :name, "Jones; Jones"        => "Jones; Jones / Jones; Jones"
  :date, "2028-02-29"          => "dydd Mawrth 29 Chwefror 2028 / Tuesday 29 February 2028"
  :time, "7:05"                => "07:05 / 07:05"
}

test "each place that's unknown or ambiguous is asked about" {
  expect problems_of(:place, "Nefyn; Bangor; Newport; Pontio Road") == [
    :query("Nefyn", :translation("places.csv")),
    :query("Newport", :choice(["Casnewydd (Newport)", "Trefdraeth (Newport)"])),
    :query("Pontio Road", :translation("places.csv")),
  ]
}

test "a place isn't looked up by its English first" {
  grammar = example.with_rows("places.csv", "Abermaw,Aber Mawr")
  expect problems_of(:place, "Abermaw", grammar)
    == [:query("Abermaw", :choice(["Aber Mawr (Abermaw)", "Abermaw (Barmouth)"]))]
  expect tokens.join(place("Aber Mawr (Abermaw)", grammar).welsh) == "Aber Mawr"
}

test "a name that's one place's English and another's Welsh is held" with scenarios {
  closed = template("t", "place", `Ar gau yn[in] {x}.`, `Closed in {x}.`)
  data = """
    notice,x
    t,Trefdraeth
    t,Trefdraeth (Newport)
    t,Trefdraeth (Trefdraeth)
    t,Casnewydd (Newport)
    t,Casnewydd
    t,Bangor
    """
  run_on(closed, data, added: [("places.csv", "Trefdraeth,Trefdraeth")], check: ran => {
    expect printed(ran) == [
      "Ar gau yn Nhrefdraeth. | Closed in Newport.",
      "Ar gau yn Nhrefdraeth. | Closed in Trefdraeth.",
      "Ar gau yng Nghasnewydd. | Closed in Newport.",
      "Ar gau yng Nghasnewydd. | Closed in Newport.",
      "Ar gau ym Mangor. | Closed in Bangor.",
    ]
    expect ran.exit_code == 1
    expect ran.stderr.contains("could be Trefdraeth (Trefdraeth) or Trefdraeth (Newport)")
  })
}

test "a march isn't taken for March" {
  grammar = example.with_rows("phrases.csv", "the march,yr orymdaith")
  expect tokens.join(date("2027-03-01", grammar).welsh) == "dydd Llun 1 Mawrth 2027"
}

test "\"the march\" isn't March, and The Valley isn't Valley" with scenarios {
  templates = template("why", "phrase", `Ar gau oherwydd {x}.`, `Closed because of {x}.`)
    + template("near", "place", `Ar gau ger {x}.`, `Closed near {x}.`)
  data =
    "notice,x\nwhy,the march\nnear,The Valley\nnear,Valley\nnear,A487\nnear,the Bridge\nnear,Bridge"
  places = "Valley,Y Fali\nBridge,Pont\nthe Bridge,y Bont"
  run_on(templates, data, added: [("places.csv", places)], check: ran => {
    expect printed(ran) == [
      "Ar gau ger y Fali. | Closed near Valley.",
      "Ar gau ger yr A487. | Closed near the A487.",
      "Ar gau ger y Bont. | Closed near the Bridge.",
    ]
    expect ran.exit_code == 1 and ran.stderr.contains("(lines 2, 3, 7)")
    expect ran.stderr.contains("the march: give its Welsh in phrases.csv")
  })
}

test "a blank translation is one that wasn't supplied" {
  expect problems_of(:date, "2027-03-01", example.edited("phrases.csv", "March,Mawrth", "March,"))
    == [:query("March", :translation("phrases.csv"))]
}

test "a place with no translation isn't taken for its namesake" {
  expect problems_of(:place, "Newport", example.edited("places.csv", "Trefdraeth", ""))
    == [:query("Newport", :translation("places.csv"))]
}

test "a translation can't alter a protected name" {
  grammar = example.edited("places.csv", "parcio Tesco", "parcio Tesgo")
  expect problems_of(:place, "Tesco car park", grammar)
    == [:query("maes parcio Tesgo", :protected_name("Tesco"))]
}

test "a noun's Welsh can't alter a protected name" {
  grammar = example.edited(
    "nouns.csv",
    "bag,bags,sach,sachau",
    "Tesco bag,Tesco bags,sach Tesgo,sachau Tesco",
  )
  (kind, cell) = each((Kind.item, "Tesco bag"), (Kind.quantity, "2 Tesco bags"))
  expect problems_of(kind, cell, grammar) == [:query("sach Tesgo", :protected_name("Tesco"))]
  expect of_value(:item, "Tesco bags", grammar) succeeds
}

test "a value that can't be read is a mistake in the data" {
  expect problems_of(:date, each("03/04/2027", "2027-02-29", "2027-03-01;")) is [:bad_data(_)]
  expect problems_of(:time, each("25:00", "8", ":30", "08:30:15", "7pm")) is [:bad_data(_)]
}

// With so few names, entries often share one. The last is spelled like a choice.
table Name | text: Str {
  aber     | "Aber"
  capitals | "ABER"
  bryn     | "Bryn"
  cwm      | "Cwm"
  choice   | "Aber (Bryn)"
}

data Listed { english: Name, welsh: Name }

fn Listed.as_choice(self) -> Text { "{@welsh.text} ({@english.text})" }

// The entries that a reader could take this value for.
fn meanings(rows: [Listed], value: Str) -> Set<Listed> {
  is_exact = rows.any(row => row.as_choice() == value)
  Set.of(rows.filter(row => {
    [row.english.text, row.welsh.text].any(name => name.equals_no_case_ascii(value))
      or row.as_choice() == value
      or (not is_exact and row.as_choice().equals_no_case_ascii(value))
  }))
}

test "a value gives the one entry that it could mean, or lists them all" (
  rows: List<Listed>,
  is_place: Bool,
) {
  (kind, file) = if is_place { (Kind.place, "places.csv") } else { (Kind.phrase, "phrases.csv") }
  table = rows.map(row => "{row.english.text},{row.welsh.text}\n").join("")
  grammar = example.with_rows(file, table)
  choices = rows.flat_map(row => copy [row.as_choice(), row.as_choice().lower_ascii()][..])
  for value in Name.all.map(name => "{name.text}") + choices {
    match meanings(rows, value).keys() {
      [] => expect of_value(kind, value, grammar) fails :query(_, :translation(_))
      [only] => {
        phrase = of_value(kind, value, grammar)
        expect (tokens.join(phrase.welsh), tokens.join(phrase.english))
          == ("{only.welsh.text}", "{only.english.text}")
      }
      several => expect problems_of(kind, value, grammar) is [:query(_, :choice(listed))]
        and listed.sorted() == several.map(row => row.as_choice()).sorted()
    }
  }
}

test "a value may leave out its entry's \"the\", but can't add one" {
  (kind, file) = each((Kind.place, "places.csv"), (Kind.phrase, "phrases.csv"))

  // Each row is missing, has no Welsh, or is whole.
  (bare, with_the) = (each("", "Hill,", "Hill,Bryn"), each("", "The Hill,", "The Hill,Yr Allt"))
  grammar = example.with_rows(file, "{bare}\n{with_the}")
  for value in ["Hill", "hill", "the Hill", "THE HILL", "the the Hill", "the Bryn"] {
    meant: List<Text> = match value.lower_ascii() {
      "hill" => [bare, with_the]
      "the hill" => [with_the]
      else => []
    }

    if meant.filter(row => row != "") is [only] and not only.ends_with(",") {
      phrase = of_value(kind, value, grammar)
      expect "{tokens.join(phrase.english)},{tokens.join(phrase.welsh)}" == only
    } else {
      expect of_value(kind, value, grammar) fails :query(_, _)
    }
  }
}

test "protecting a name doesn't choose between the places that have it" {
  (row, other) = each(("Galeri,Galeri", "Gallery,Galeri"), ("Galeri,", "Gallery,Galeri"))
  both = example.with_rows("places.csv", "{row}\n{other}")
  expect problems_of(:place, "Galeri", both) is [:query("Galeri", _)]
  expect tokens.join(place("Galeri (Gallery)", both).english) == "Gallery"

  one = example.with_rows("places.csv", each(row, other))
  expect tokens.join(place("Galeri", one).english) == "Galeri"
}

test "an item that's one noun's singular and another's plural is held" {
  nouns = "glass,glasses,gwydr,gwydrau,masculine\nglasses,,sbectol,,feminine"
  expect problems_of(:item, "glasses", example.with_rows("nouns.csv", nouns))
    is [:query("glasses", _)]
}

test "an item gives the one noun that it could mean, or is held" {
  (first, second) = (each(0..3), each(0..3))
  (first_plural, second_plural) = (each(0..3), each(0..3))
  if first == second or first_plural == second_plural { return }  // That stops the run.
  names = ["pot", "pots", "jar"]
  rows = """
    {names[first]},{names[first_plural]},cyntaf,cyntaf,masculine
    {names[second]},{names[second_plural]},ail,ail,masculine
    """
  grammar = example.with_rows("nouns.csv", rows)
  for at, name in names {
    (is_first, is_second) = (at == first or at == first_plural, at == second or at == second_plural)
    for (kind, value) in [
      (Kind.item, "{name}"),
      (Kind.item, "black {name}"),
      (Kind.quantity, "2 {name}"),
    ] {
      if is_first == is_second {
        expect of_value(kind, value, grammar) fails :query(_, _)
      } else {
        expect tokens.join(of_value(kind, value, grammar).welsh)
          .contains(if is_first { "cyntaf" } else { "ail" })
      }
    }
  }
}
