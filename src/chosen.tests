import server/scenarios { CommandResult }
import ./batch { Sheet }
import ./command { printed, run_on, template }
import ./example
import ./notices { Outcome }

// Merges one row into a template whose fields are `fields`. Its paragraphs start on line 3 if
// there's one field.
fn outcome(fields: Str, paragraphs: [(Str, Str)], heading: Str, row: Str) -> Outcome {
  body = paragraphs.map(((welsh, english)) => "cy: {welsh}\nen: {english}").join("\n")
  sheet = Sheet.parse("d.csv", "notice,{heading}\nt,{row}")
  batch.merge(sheet, templates.parse("[t]\n{fields}\n{body}"), example.tables())[0].outcome
}

const hours: (Text, Text) =
  (`Ar gau {from? rhwng {from} a {until}}.`, `Closed {from? between {from} and {until}}.`)

fn hours_problems(heading: Str, row: Str) -> List<Problem> {
  merged = outcome("from = time\nuntil = time", [(hours.0, hours.1)], heading, row)
  if merged is :held(problems) { Set.of(problems).keys() } else { [] }
}

test hours_problems {
  "from,until", "07:00,11:00" => []
  "from,until", ","           => []
  "from,until", "07:00,"      => [:bad_data("no until is given")]
  "from,until", ",11:00"      => [:bad_data("the until is given, but the chosen wording doesn't print it")]
  "from", ""                  => [:bad_data("no until is given")]
  "until", "11:00"            => [:bad_data("no from is given")]
}

test "a paragraph that's left empty is dropped, and a row with none is held" {
  optional: (Str, Str) = (`{x? i {x}}`, `{x? to {x}}`)
  expect outcome("x = place", [optional, ("un", "one"), optional], "x", "")
    == :written([notices.Bilingual { welsh: "un", english: "one" }])
  expect outcome("x = place", [optional, optional], "x", "")
    == :held([:bad_data("the row leaves every paragraph of its template empty")])
}

test "faulty wording holds just the rows that choose it" {
  (welsh, english, problem) = each(
    (
      `{x} 7yh`,
      `{x} 7am`,
      Problem.bad_wording(3, `the figures differ: "7yh" in Welsh, and "7am" in English`),
    ),
    (`{x}`, "", Problem.bad_wording(3, "one language is blank")),
    (`{x}`, `there`, Problem.bad_wording(3, `the English leaves out {x}`)),
    (`{x}`, `{x:soft}`, Problem.bad_wording(3, "only Welsh has mutations")),
    (`yn[in {x}`, `{x}`, Problem.bad_wording(3, "a [ isn't closed")),
    (`{x} heddiw`, `{x} on Monday`, Problem.query("Monday", :counterpart)),
    (`trwy {x}`, `{x}`, Problem.query("trwy", :trigger)),
  )
  paragraph: (Str, Str) = ("\{x? {welsh}|un}", "\{x? {english}|one}")
  expect outcome("x = place", [paragraph], "x", "Bangor") == :held([problem])
  expect outcome("x = place", [paragraph], "x", "") is :written(_)
}

test "a row that chooses faulty wording has its other problems listed too" {
  paragraph: (Str, Str) = (`{x? {x} 1, {y}|{z}}`, `{x? {x} 2, {y}|{z}}`)
  merged = outcome("x = place\ny = date\nz = name", [paragraph], "x,y,z", "Nefyn,,Capita")
  expect merged is :held([:bad_wording(5, _), unprinted, untranslated, blank])
    and unprinted == :bad_data("the z is given, but the chosen wording doesn't print it")
    and untranslated == :query("Nefyn", :translation("places.csv"))
    and blank == :bad_data("no y is given")
}

// The forms that are chosen for this value, in Welsh and in English.
fn forms(kind: Str, cell: Str) -> Text {
  welsh = if kind is "place" | "date" | "time" { `{x}: {x|s|p}` } else { `{x}: {x|m|f|p}` }
  :written([only]) = outcome("x = {kind}", [(welsh, `{x}: {x|s|p}`)], "x", cell) else return "held"
  only.welsh.last_bytes(1) + only.english.last_bytes(1)
}

test forms {
  "item", "green bin"              => "ms"
  "item", "cart"                   => "fs"
  "item", "carts"                  => "pp"
  "item", "bin; cart"              => "pp"
  "item", "caddy"                  => "held"
  "item", "caddies"                => "pp"
  "item", "bin; caddy"             => "pp"
  "item", "sofa"                   => "held"
  "quantity", "1 bag"              => "fs"
  "quantity", "01 bins"            => "ms"
  "quantity", "2 bag"              => "pp"
  "quantity", "0 bags"             => "pp"
  "quantity", "1.0 miles"          => "pp"
  "quantity", "1 bag; 1 bin"       => "pp"
  "number of weeks", "1"           => "fs"
  "number of weeks", "3"           => "pp"
  "place", "Bala"                  => "ss"
  "place", "Tesco"                 => "ss"
  "place", "Bala; Bangor"          => "pp"
  "date", "2027-03-01"             => "ss"
  "date", "2027-03-01; 2027-03-02" => "pp"
  "time", "07:00"                  => "ss"
  "time", "07:00; 11:00"           => "pp"
}

test "a gender is asked for just where a chosen choice's forms differ" {
  asked = outcome("x = item", [(`{x} {x|m|f|p}`, `{x}`)], "x", "caddy")
  expect asked == :held([:query("cadi", :gender)])
  welsh = each(`{x}: {x|s|s|p}`, `{x}: {x|s|p}`, `{x}: {x? s|{x|m|f|p}}`)
  english = if welsh.has('?') { `{x}{x?}` } else { `{x}` }
  expect outcome("x = item", [(welsh, english)], "x", "caddy")
    == :written([notices.Bilingual { welsh: "Cadi: s", english: "Caddy" }])
}

test "a blank cell holds the row if the chosen wording has a choice on it" {
  optional: (Str, Str) = (`{x? {x} {x|m|f|p}}`, `{x? {x}}`)
  expect outcome("x = item", [optional, ("un", "one")], "x", "") is :written(_)
  expect outcome("x = item", [optional, ("un", `one{x||}`)], "x", "")
    == :held([:bad_data("no x is given")])
}

test "a choice doesn't count as printing a value" {
  paragraph: (Str, Str) = (`{x|un|un} {y? {x}, {y}}`, `one {y? {x}, {y}}`)
  expect outcome("x = item\ny = name", [paragraph], "x,y", "bin,")
    == :held([:bad_data("the x is given, but the chosen wording doesn't print it")])
}

test "a choice's form is checked as fixed wording is" {
  expect outcome("x = item", [(`{x}`, `{x} {x|today|on Monday}`)], "x", "bins")
    == :held([:query("Monday", :counterpart)])
  expect outcome("x = item", [(`{x}: {x|1|2}`, `{x}: {x|1|3}`)], "x", "bins")
    is :held([:bad_wording(3, _)])
}

test "an empty form leaves a passage's end just before the full stop, but drops no space itself" {
  expect outcome("x = item", [(`{x? {x} }{x||!}.`, `{x?{x}} {x||!}.`)], "x", "bin")
    == :written([notices.Bilingual { welsh: "Bin.", english: "Bin ." }])
}

test "a passage follows whether its cell is blank" with scenarios {
  templates = """
    [closure]
    town = place
    until = phrase
    contractor = name
    cy: Ar gau yn[in] \{town} \{until? tan \{until}|am y tro}.
    en: Closed in \{town} \{until? until \{until}|for now}.
    cy: Gwaith ffordd \{contractor? gan \{contractor}}.
    en: Roadworks \{contractor? by \{contractor}}.
    """
  data = """
    notice,town,until,contractor
    closure,Bangor,Monday,Capita
    closure,Caernarfon,,
    closure,Abersoch,Tuesday,{" "}
    """
  run_on(templates, data, ran => {
    expect ran.exit_code == 0
      and printed(ran) == [
        "Ar gau ym Mangor tan ddydd Llun. | Closed in Bangor until Monday.",
        "Gwaith ffordd gan Capita. | Roadworks by Capita.",
        "Ar gau yng Nghaernarfon am y tro. | Closed in Caernarfon for now.",
        "Gwaith ffordd. | Roadworks.",
        "Ar gau yn Abersoch tan ddydd Mawrth. | Closed in Abersoch until Tuesday.",
        "Gwaith ffordd. | Roadworks.",
      ]
  })
}

test "mutations and capitals work across a passage's edges" with scenarios {
  templates = """
    [closure]
    start = place
    town = place
    day = phrase
    contractor = name
    cy: Ffordd ar gau \{start? rhwng \{start} a|yn[in]} \{town}.
    en: Road closed \{start? between \{start} and|in} \{town}.
    cy: \{day? \{day} yn unig\{contractor?, gan \{contractor}}.}
    en: \{day? \{day} only\{contractor?, by \{contractor}}.}
    """
  data = """
    notice,start,town,day,contractor
    closure,Bangor,Caernarfon,Monday,Capita
    closure,Bangor,Abersoch,Tuesday,
    closure,,Caernarfon,,
    closure,,Bangor,,Capita
    """
  run_on(templates, data, ran => {
    expect printed(ran) == [
      "Ffordd ar gau rhwng Bangor a Chaernarfon. | Road closed between Bangor and Caernarfon.",
      "Dydd Llun yn unig, gan Capita. | Monday only, by Capita.",
      "Ffordd ar gau rhwng Bangor ac Abersoch. | Road closed between Bangor and Abersoch.",
      "Dydd Mawrth yn unig. | Tuesday only.",
      "Ffordd ar gau yng Nghaernarfon. | Road closed in Caernarfon.",
    ]
    expect ran.exit_code == 1 and ran.stderr.contains("line 5: the contractor is given")
  })
}

test "half a pair of times, a missing column and an empty notice are held" with scenarios {
  templates = """
    [hours]
    from = time
    until = time
    cy: Ar gau \{from? rhwng \{from} a \{until}|drwy'r dydd}.
    en: Closed \{from? between \{from} and \{until}|all day}.
    [detour]
    via = place
    cy: Ar gau.\{via? Ewch drwy \{via}.}
    en: Closed.\{via? Go through \{via}.}
    [opening]
    from = time
    cy: \{from? Ar agor: \{from}}
    en: \{from? Open: \{from}}
    """
  data = """
    notice,from,until
    hours,07:00,11:00
    hours,,
    hours,,11:00
    hours,07:00,
    detour,,
    opening,,
    """
  run_on(templates, data, ran => {
    expect printed(ran) == [
      "Ar gau rhwng 07:00 ac 11:00. | Closed between 07:00 and 11:00.",
      "Ar gau drwy'r dydd. | Closed all day.",
    ]
    expect ran.exit_code == 1 and ran.stderr.contains("(lines 4, 5, 6, 7)")
  })
}

test "a choice agrees with an item" with scenarios {
  templates = template(
    "t",
    "item",
    `Caiff y {x} {x|ei gasglu|ei chasglu|eu casglu}.`,
    `The {x} {x|is|are} due for collection.`,
  )
  data = "notice,x\nt,bin\nt,green cart\nt,white carts\nt,cart; bin\nt,sofa\nt,sofas"
  run_on(templates, data, added: [("nouns.csv", "sofa,sofas,soffa,soffas,")], check: ran => {
    expect printed(ran) == [
      "Caiff y bin ei gasglu. | The bin is due for collection.",
      "Caiff y gert werdd ei chasglu. | The green cart is due for collection.",
      "Caiff y certi gwynion eu casglu. | The white carts are due for collection.",
      "Caiff y gert a bin eu casglu. | The cart and bin are due for collection.",
      "Caiff y soffas eu casglu. | The sofas are due for collection.",
    ]
    expect ran.exit_code == 1
      and ran.stderr.contains("soffa: give its gender in nouns.csv (line 6)")
  })
}

test "a choice agrees with a list of places, or a quantity" with scenarios {
  templates = """
    [bulky]
    town = place
    load = quantity
    cy: \{town|Casgliad|Casgliadau} yn[in] \{town}
    en: Collection\{town||s} in \{town}
    cy: \{load? \{load}: byddwn yn \{load|ei gasglu|ei chasglu|eu casglu}.}
    en: \{load? \{load}: we will collect \{load|it|them}.}
    """
  data = """
    notice,town,load
    bulky,Bangor,1 cart
    bulky,Bangor; Caernarfon,2 carts
    bulky,Abersoch,1 bin
    bulky,Caernarfon,
    """
  run_on(templates, data, ran => {
    expect ran.exit_code == 0
      and printed(ran) == [
        "Casgliad ym Mangor | Collection in Bangor",
        "Un gert: byddwn yn ei chasglu. | One cart: we will collect it.",
        "Casgliadau ym Mangor a Chaernarfon | Collections in Bangor and Caernarfon",
        "Dwy gert: byddwn yn eu casglu. | Two carts: we will collect them.",
        "Casgliad yn Abersoch | Collection in Abersoch",
        "Un bin: byddwn yn ei gasglu. | One bin: we will collect it.",
        "Casgliad yng Nghaernarfon | Collection in Caernarfon",
      ]
  })
}

test "wording whose languages disagree holds just the rows that choose it" with scenarios {
  templates = """
    [closure]
    town = place
    via = place
    contractor = name
    cy: Ar gau yn[in] \{town}.\{via? Ewch drwy \{via} tan 7yh.}
    en: Closed in \{town}.\{via? Go through \{via} until 7am.}
    cy: \{contractor? Gan \{contractor} tan ddydd Llun.|Gan y cyngor.}
    en: \{contractor? By \{contractor} until Tuesday.|By the council.}
    """
  data = """
    notice,town,via,contractor
    closure,Bangor,Caernarfon,
    closure,Caernarfon,,
    closure,Abersoch,,Capita
    """
  run_on(templates, data, ran => {
    expect printed(ran)
      == ["Ar gau yng Nghaernarfon. | Closed in Caernarfon.", "Gan y cyngor. | By the council."]
    expect ran.exit_code == 1 and ran.stderr.contains("(lines 2, 4)")
    expect ran.stderr.contains("templates.txt, line 5: the figures differ")
  })
}

test "a passage in only one language stops the run, though no row chooses it" with scenarios {
  templates = """
    [closure]
    town = place
    via = place
    cy: Ar gau yn[in] \{town}.\{via? Mae gwyriad.}
    en: Closed in \{town}.
    cy: \{via? Ewch drwy \{via}.}
    en: \{via? Go through \{via}.}
    """
  run_on(templates, "notice,town,via\nclosure,Bangor,", ran => {
    expect ran == CommandResult {
      exit_code: 2,
      stderr: "notices: templates.txt, line 4: via has a passage in only one language\n",
    }
  })
}
