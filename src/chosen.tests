import ./batch { Sheet }
import ./example
import ./notices { Outcome }

// Merges one row into a template whose fields are `fields`. Its paragraphs start on line 3 if
// there's one field.
fn outcome(fields: Str, paragraphs: [(Str, Str)], heading: Str, row: Str) -> Outcome {
  body = paragraphs.map(((welsh, english)) => "cy: {welsh}\nen: {english}").join("\n")
  sheet = Sheet.parse("d.csv", "notice,{heading}\nt,{row}")
  batch.merge(sheet, templates.parse("[t]\n{fields}\n{body}"), example.tables())[0].outcome
}

const hours: (Text, Text) =
  (`Ar gau {from? rhwng {from} a {until}}.`, `Closed {from? between {from} and {until}}.`)

fn hours_problems(heading: Str, row: Str) -> List<Problem> {
  merged = outcome("from = time\nuntil = time", [(hours.0, hours.1)], heading, row)
  if merged is :held(problems) { Set.of(problems).keys() } else { [] }
}

test hours_problems {
  "from,until", "07:00,11:00" => []
  "from,until", ","           => []
  "from,until", "07:00,"      => [:bad_data("no until is given")]
  "from,until", ",11:00"      => [:bad_data("the until is given, but the chosen wording doesn't print it")]
  "from", ""                  => [:bad_data("no until is given")]
  "until", "11:00"            => [:bad_data("no from is given")]
}

test "a paragraph that's left empty is dropped, and a row with none is held" {
  optional: (Str, Str) = (`{x? i {x}}`, `{x? to {x}}`)
  expect outcome("x = place", [optional, ("un", "one"), optional], "x", "")
    == :written([notices.Bilingual { welsh: "un", english: "one" }])
  expect outcome("x = place", [optional, optional], "x", "")
    == :held([:bad_data("the row leaves every paragraph of its template empty")])
}

test "faulty wording holds just the rows that choose it" {
  (welsh, english, problem) = each(
    (
      `{x} 7yh`,
      `{x} 7am`,
      Problem.bad_wording(3, `the figures differ: "7yh" in Welsh, and "7am" in English`),
    ),
    (`{x}`, "", Problem.bad_wording(3, "one language is blank")),
    (`{x}`, `there`, Problem.bad_wording(3, `the English leaves out {x}`)),
    (`{x}`, `{x:soft}`, Problem.bad_wording(3, "only Welsh has mutations")),
    (`yn[in {x}`, `{x}`, Problem.bad_wording(3, "a [ isn't closed")),
    (`{x} heddiw`, `{x} on Monday`, Problem.query("Monday", :counterpart)),
    (`trwy {x}`, `{x}`, Problem.query("trwy", :trigger)),
  )
  paragraph: (Str, Str) = ("\{x? {welsh}|un}", "\{x? {english}|one}")
  expect outcome("x = place", [paragraph], "x", "Bangor") == :held([problem])
  expect outcome("x = place", [paragraph], "x", "") is :written(_)
}

test "a row that chooses faulty wording has its other problems listed too" {
  paragraph: (Str, Str) = (`{x? {x} 1, {y}|{z}}`, `{x? {x} 2, {y}|{z}}`)
  merged = outcome("x = place\ny = date\nz = name", [paragraph], "x,y,z", "Nefyn,,Capita")
  expect merged is :held([:bad_wording(5, _), unprinted, untranslated, blank])
    and unprinted == :bad_data("the z is given, but the chosen wording doesn't print it")
    and untranslated == :query("Nefyn", :translation("places.csv"))
    and blank == :bad_data("no y is given")
}

// The forms that are chosen for this value, in Welsh and in English.
fn forms(kind: Str, cell: Str) -> Text {
  welsh = if kind is "place" | "date" | "time" { `{x}: {x|s|p}` } else { `{x}: {x|m|f|p}` }
  :written([only]) = outcome("x = {kind}", [(welsh, `{x}: {x|s|p}`)], "x", cell) else return "held"
  only.welsh.last_bytes(1) + only.english.last_bytes(1)
}

test forms {
  "item", "green bin"              => "ms"
  "item", "cart"                   => "fs"
  "item", "carts"                  => "pp"
  "item", "bin; cart"              => "pp"
  "item", "caddy"                  => "held"
  "item", "caddies"                => "pp"
  "item", "bin; caddy"             => "pp"
  "item", "sofa"                   => "held"
  "quantity", "1 bag"              => "fs"
  "quantity", "01 bins"            => "ms"
  "quantity", "2 bag"              => "pp"
  "quantity", "0 bags"             => "pp"
  "quantity", "1.0 miles"          => "pp"
  "quantity", "1 bag; 1 bin"       => "pp"
  "number of weeks", "1"           => "fs"
  "number of weeks", "3"           => "pp"
  "place", "Bala"                  => "ss"
  "place", "Tesco"                 => "ss"
  "place", "Bala; Bangor"          => "pp"
  "date", "2027-03-01"             => "ss"
  "date", "2027-03-01; 2027-03-02" => "pp"
  "time", "07:00"                  => "ss"
  "time", "07:00; 11:00"           => "pp"
}

test "a gender is asked for just where a chosen choice's forms differ" {
  asked = outcome("x = item", [(`{x} {x|m|f|p}`, `{x}`)], "x", "caddy")
  expect asked == :held([:query("cadi", :gender)])
  welsh = each(`{x}: {x|s|s|p}`, `{x}: {x|s|p}`, `{x}: {x? s|{x|m|f|p}}`)
  english = if welsh.has('?') { `{x}{x?}` } else { `{x}` }
  expect outcome("x = item", [(welsh, english)], "x", "caddy")
    == :written([notices.Bilingual { welsh: "Cadi: s", english: "Caddy" }])
}

test "a blank cell holds the row if the chosen wording has a choice on it" {
  optional: (Str, Str) = (`{x? {x} {x|m|f|p}}`, `{x? {x}}`)
  expect outcome("x = item", [optional, ("un", "one")], "x", "") is :written(_)
  expect outcome("x = item", [optional, ("un", `one{x||}`)], "x", "")
    == :held([:bad_data("no x is given")])
}

test "a choice doesn't count as printing a value" {
  paragraph: (Str, Str) = (`{x|un|un} {y? {x}, {y}}`, `one {y? {x}, {y}}`)
  expect outcome("x = item\ny = name", [paragraph], "x,y", "bin,")
    == :held([:bad_data("the x is given, but the chosen wording doesn't print it")])
}

test "a choice's form is checked as fixed wording is" {
  expect outcome("x = item", [(`{x}`, `{x} {x|today|on Monday}`)], "x", "bins")
    == :held([:query("Monday", :counterpart)])
  expect outcome("x = item", [(`{x}: {x|1|2}`, `{x}: {x|1|3}`)], "x", "bins")
    is :held([:bad_wording(3, _)])
}

test "an empty form leaves a passage's end just before the full stop, but drops no space itself" {
  expect outcome("x = item", [(`{x? {x} }{x||!}.`, `{x?{x}} {x||!}.`)], "x", "bin")
    == :written([notices.Bilingual { welsh: "Bin.", english: "Bin ." }])
}
