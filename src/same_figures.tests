// Wherever the two languages' figures stand side by side, they pass just when they're the same.
import server/scenarios
import ./command { printed, run_on, template }
import ./example
import ./figures { signs, units }
import ./filling { outcome, paragraph, written }
import ./grammar { Grammar }
import ./notices { Outcome }
import ./tables
import ./wording { mistake }

// In the tables

test "a translation can't state other figures than its English" {
  roads = example.edited("places.csv", "the A487,yr A487", "the A55,yr A5")
  expect outcome("place", `{x}`, each("A55", "yr A5", "Bangor; A55"), roads)
    == :held([:query("yr A5", :figures("the A55"))])

  events = example.with_rows("phrases.csv", "3 day event,digwyddiad 4 diwrnod")
  expect outcome("phrase", `{x}`, "3 day event", events)
    == :held([:query("digwyddiad 4 diwrnod", :figures("3 day event"))])

  months = example.edited("phrases.csv", "March,Mawrth", "March,Mawrth 2")
  expect outcome("date", `{x}`, "2027-03-01", months)
    == :held([:query("Mawrth 2", :figures("March"))])
}

test "an item can't state other figures than its English" {
  (row, cell, slip, english) = each(
    (
      "240 litre bin,240 litre bins,bin 140 litr,biniau 240 litr",
      "240 litre bin",
      "bin 140 litr",
      "240 litre bin",
    ),
    (
      "240 litre bin,240 litre bins,bin 240 litr,biniau 24 litr",
      "240 litre bins",
      "biniau 24 litr",
      "240 litre bin",
    ),
    (
      "240 litre bin,140 litre bins,bin 240 litr,biniau 240 litr",
      "140 litre bins",
      "140 litre bins",
      "240 litre bin",
    ),
  )
  grammar = example.edited("nouns.csv", "bin,bins,bin,biniau", row)
  held = Outcome.held([:query(slip, :figures(english))])
  expect outcome("item", `{x}`, cell, grammar) == held
  expect outcome(
    "quantity",
    `{x}`,
    if cell.ends_with("s") { "12 {cell}" } else { "1 {cell}" },
    grammar,
  ) == held
}

test "an adjective can't state other figures than its English, in the form that's used" {
  grammar =
    example.edited("adjectives.csv", "small,bach,bach,bach", "70-litre,70-litr,7-litr,70-litr")
  expect outcome("item", `{x}`, "70-litre bag", grammar)
    == :held([:query("7-litr", :figures("70-litre"))])
  expect outcome("item", `{x}`, "70-litre bin", grammar) == written("Bin 70-litr", "70-litre bin")
}

test "a number word, an exception or a trigger's form can't bring in a fraction" {
  (file, part, slip) = each(
    ("numbers.csv", "two,dau,dwy", "two,dau ½,dwy"),
    ("exceptions.csv", "nos da,nos da", "nos da,nos ½ da"),
    ("triggers.csv", "tuag before", "tuag ½ before"),
  )
  expect example.edited(file, part, slip) fails tables.Fault { .. }
}

test "a figure with another unit in a table holds back the notices that use it" with scenarios {
  templates = """
    [hours]
    x = place
    cy: Ar gau yn[in] \{x} o 7yb tan 6yh.
    en: Closed in \{x} from 7am until 6PM.
    cy: Parcio: 50c, neu £2 tan 9 y nos.
    en: Parking: 50p, or £2 until 9pm[plain].
    cy: Ewch i'r 3ydd llawr.
    en: Go to the 3rd floor.
    [near]
    x = place
    cy: Ar gau ger \{x}.
    en: Closed near \{x}.
    """
  places = """
    Junction 3a,Cyffordd 3b
    Junction 4a,Cyffordd 4a
    the 10m track,y trac 10km
    the 50p car park,y maes parcio £50
    """
  data = "notice,x\nhours,Bangor\nnear,Junction 3a\nnear,Junction 4a\nnear,the 10m track\nnear,the 50p car park"
  run_on(templates, data, added: [("places.csv", places)], check: ran => {
    expect printed(ran) == [
      "Ar gau ym Mangor o 7yb tan 6yh. | Closed in Bangor from 7am until 6PM.",
      "Parcio: 50c, neu £2 tan 9 y nos. | Parking: 50p, or £2 until 9pm.",
      "Ewch i'r 3ydd llawr. | Go to the 3rd floor.",
      "Ar gau ger Cyffordd 4a. | Closed near Junction 4a.",
    ]
    expect ran.exit_code == 1 and ran.stderr.contains("3 held back (lines 3, 5, 6)")
  })
}

// In the fixed wording

test "the figures in the fixed wording have to match" {
  expect mistake("y 1af, am 7yb, ar yr A5", "the A5 at 7am on the 1st") == ""
  expect mistake("1.5", "5.1") == `the figures differ: "1.5" in Welsh, and "5.1" in English`
  expect mistake(`1 {a} 2`, each(`1 {a} 3`, `3 {a} 2`, `1 {a}`)).starts_with("the figures differ")
  expect mistake("A5, 2", each("B5, 2", "A5", "A5, 2, 2", "A5, 20")) != ""
}

// Each way of writing a figure, in which # is its number, and what a reader takes it to mean.
const ways_to_write: List<(Text, Text)> = [
  "#", "#st", "#nd", "#rd", "#th", "#af", "#il", "#ydd", "#edd", "#ed", "#fed", "#eg", "#ain",
  "#AF",
].map(way => ("{way}", "a number"))
  + ["#yb", "#am", "#YB", "#Am"].map(way => ("{way}", "morning"))
  + ["#yh", "#yp", "#pm", "#Yh", "#PM"].map(way => ("{way}", "after noon"))
  + ["#c", "#p"].map(way => ("{way}", "pence"))
  + ["#km", "#KM"].map(way => ("{way}", "kilometres"))
  + ["#m", "#a", "#b", "#â", "#cm", "#%", "£#", "€#", "$#", "£#m", "#A", "#C", "#P"].map(
    way => ("{way}", "{way}")
  )

test "two ways of writing a figure match just when they mean the same" {
  number = each("7", "1,200.50")
  (before, after) = each(("", ""), ("x (", "), y"))
  for (ours, our_meaning) in ways_to_write {
    for (theirs, their_meaning) in ways_to_write {
      welsh = before + ours.replace("#", number) + after
      english = theirs.replace("#", number)
      is_same = our_meaning == their_meaning
      expect (welsh, english, are_same(welsh, english)) == (welsh, english, is_same)
      expect (welsh, english, mistake(welsh, english) == "") == (welsh, english, is_same)
    }
  }
}

test "a figure that's marked plain is just its number" {
  marked = "{each("9pm", "9YH", "9a", "9th", "£9", "9%")}[plain]"
  expect mistake("9 y nos", marked) == "" and mistake(marked, "9") == ""
  expect mistake(each("8 y nos", "y nos", "9yh", "£9"), marked).starts_with("the figures differ")
}

test "[plain] covers all of a hyphenated figure, whose order still counts" {
  expect mistake("1-2-3", "£1-2pm-3pm[plain]") == ""
  expect mistake("2-1-3", "1-2-3[plain]").starts_with("the figures differ")
}

test "a code that's marked plain is still compared" {
  expect mistake("Uned 12", "Unit 12A[plain]").starts_with("the figures differ")
}

test "a figure with another unit stops the run" with scenarios {
  (welsh, english) = each(("7yh", "7am"), ("£50", "50p"), ("10km", "10m"), ("3b", "3a"))
  templates = template("t", "place", "\{x}: {welsh}.", "\{x}: {english}.")
  run_on(templates, "notice,x\nt,Bangor", ran => {
    expect (ran.exit_code, ran.stdout) == (2, "")
    expect ran.stderr
      == "notices: templates.txt, line 3: the figures differ: \"{welsh}\" in Welsh, and \"{english}\" in English\n"
  })
}

test "figures that differ in a fraction, a sign or a unit stop the run" with scenarios {
  (welsh, english) =
    each(("1½", "1¼"), ("½", "¾"), ("5°C", "5°F"), ("-5C", "5C"), ("10m²", "10m³"), ("50€", "50$"))
  templates = template("t", "place", "Am {welsh} ger \{x}.", "For {english} near \{x}.")
  run_on(templates, "notice,x\nt,Bangor", ran => {
    expect (ran.exit_code, ran.stdout) == (2, "") and ran.stderr.contains("the figures differ")
  })
}

test "a date whose day and month are swapped stops the run" with scenarios {
  (welsh, english) = each(("1/3/2027", "3/1/2027"), ("1-3-2027", "3-1-2027"))
  templates =
    template("t", "place", "Ar gau yn[in] \{x} tan {welsh}.", "Closed in \{x} until {english}.")
  run_on(templates, "notice,x\nt,Bangor", ran => {
    expect (ran.exit_code, ran.stdout) == (2, "") and ran.stderr.contains("the figures differ")
  })
}

// Around a field

type Verdict = written | held | stopped

// The fields x and y are names, and are printed again at the end.
fn verdict(
  welsh: Str,
  english: Str,
  x: Str,
  y: Str,
  grammar: Grammar = example.tables(),
) -> Verdict {
  paragraphs = paragraph(": {welsh}", ": {english}") + paragraph(`{x}, {y}`, `{x}, {y}`)
  notice = filling.fill([("x", "name", x), ("y", "name", y)], paragraphs, grammar) catch _ {
    return :stopped
  }

  if notice is :written(_) { :written } else { :held }
}

test verdict {
  // A hyphen after a field isn't a minus sign.
  `{x}-{y}`, `{x} to {y}`, "7", "9"       => :written
  `{x}-9`, `{x} to 9`, "7", "y"           => :written
  `7-{x}`, `7 to {x}`, "9", "y"           => :written
  `{x}°C-9°C`, `{x}°C to 9°C`, "7", "y"   => :written
  `{x}%-{y}%`, `{x}% to {y}%`, "7", "9"   => :written
  `{x}€-9€`, `{x}€ to 9€`, "7", "y"       => :written
  `{x}, -{y}`, `{x} to {y}`, "7", "9"     => :held
  // The data may give any part of the figure.
  `{x}C`, `{x}F`, "5°", "y"               => :held
  `{x}²`, `{x}³`, "10m", "y"              => :held
  `{x}m`, `{x}km`, "½", "y"               => :held
  `-{x}`, `{x}`, "£5", "y"                => :held
  `£{x}`, `€{x}`, "-5", "y"               => :held
  `1{x}`, `1, {x}`, "½", "y"              => :held
  `{x}°{y}`, `{x}°, {y}`, "5", "C"        => :held
  `{x}{y}`, `{y}{x}`, "-", "5"            => :held
  `-{x}°C`, `{x}`, "Jones", "y"           => :written
  // A fraction after a field is compared, whatever the field holds.
  `{x}½`, `{x} ½`, "1", "y"               => :held
  `{x}½`, `{x}¼`, "Jones", "y"            => :held
  `{x} ½`, `{x} ¼`, "1", "y"              => :stopped
  // The mark sets a unit aside, but not a fraction or a minus sign.
  `5 gradd`, `5°C[plain]`, "x", "y"       => :written
  `5 gradd`, `5°[plain]`, "x", "y"        => :written
  `10 metr`, `10m²[plain]`, "x", "y"      => :written
  `1½ ewro`, `1½€[plain]`, "x", "y"       => :written
  `{x} gradd`, `{x}°C[plain]`, "5", "y"   => :written
  `{x} ewro`, `{x}€[plain]`, "5", "y"     => :written
  `£{x} miliwn`, `£{x}m[plain]`, "5", "y" => :written
  `5 gradd`, `-5°C[plain]`, "x", "y"      => :stopped
  `1 metr`, `1½m[plain]`, "x", "y"        => :stopped
  `{x} metr`, `{x}½m[plain]`, "1", "y"    => :held
}

test "a slip in one part stops the run, or holds the notice if it's around a field" {
  set_time_limit(120s)
  grammar = example.tables()
  parts: List<List<Text>> = [signs, ["", "½", "¼"], units]
  slipped = each(0..parts.size)
  var ours: List<Text> = each([["", "", ""], ["-", "½", "m²"], ["£", "", "°C"]])
  for ours_part in parts[slipped] {
    ours[slipped] = ours_part
    for their_part in parts[slipped] {
      var theirs = copy ours
      theirs[slipped] = their_part
      for (number, if_different) in [("5", Verdict.stopped), (`{x}`, Verdict.held)] {
        welsh = ours[0] + number + ours[1] + ours[2]
        english = theirs[0] + number + theirs[1] + theirs[2]
        expect (welsh, english, verdict(welsh, english, "5", "y", grammar))
          == (welsh, english, if ours == theirs { :written } else { if_different })
      }
    }
  }
}

test "a figure from the data is held just when it couldn't have been typed into the template" {
  (kind, cell) = each(("name", "50"), ("time", "07:00"), ("name", "Jones"))
  ways: [Str] = [
    "#", "(#)", "#yb", "#am", "#pm", "#pm[plain]", "#af", "#'s", "#%", "£#", "€#", "A#",
  ]
  grammar = example.tables()
  for welsh in ways {
    for english in ways {
      var could_be_typed = true
      _ = Paragraph.parse(welsh.replace("#", cell), english.replace("#", cell)) catch _ {
        could_be_typed = false
      }

      with_field = paragraph(welsh, english).replace("#", `{x}`)
      is_written = filling.fill([("x", kind, cell)], with_field, grammar) is :written(_)
      expect (welsh, english, is_written) == (welsh, english, could_be_typed)
    }
  }
}

test "a value that's hyphenated to other figures is held just when it couldn't have been typed" {
  ways: [Str] = [
    `1-3-{x} ({y})`,
    `{y}: 1-3-{x}`,
    `3-1-{x} ({y})`,
    `1-{x}-3 ({y})`,
    `{x}-{y}-1 3`,
    `{y}-{x}-1 3`,
    `{x}-{y} 1-3`,
    `{y}, {x}, 3, 1`,
  ]
  (welsh, english) = (each(ways), each(ways))
  notice = filling.fill([("x", "name", "27"), ("y", "name", "8")], paragraph(welsh, english))
  typed = [welsh, english].map(way => way.replace(`{x}`, "27").replace(`{y}`, "8"))
  expect (notice is :written(_)) == are_same(typed[0], typed[1])
}

test "different units that a template joins to a value hold the notice" with scenarios {
  run_on(template("t", "name", `Parcio: £{x}.`, `Parking: {x}p.`), "notice,x\nt,50\nt,5", ran => {
    expect (ran.exit_code, ran.stdout) == (1, "")
    expect ran.stderr.contains("£50: has to have the same figures as \"50p\" (line 2)")
  })
}

test "a slip in a fraction, a sign or a unit holds the notice if it's in a table or around a field"
    with scenarios {
  templates = template("near", "place", `Ar gau ger {x}.`, `Closed near {x}.`)
    + template("same", "name", `Tymheredd: {x}°C`, `Temperature: {x}°C`)
    + template("slip", "name", `Tymheredd: {x}°C`, `Temperature: {x}°F`)
  places = """
    the 2½ mile trail,llwybr 2½ milltir
    the ½ mile loop,cylch ¾ milltir
    the 10m² plot,llain 10m³
    the -5°C store,storfa 5°C
    the 50€ stall,stondin 50$
    the 7-9 club,clwb 7 i 9
    """
  near = places.lines().map(row => "near,{row.cut(',').0}\n").join("")
  data = "notice,x\n{near}same,-5\nslip,5"
  run_on(templates, data, added: [("places.csv", places)], check: ran => {
    expect printed(ran) == [
      "Ar gau ger llwybr 2½ milltir. | Closed near the 2½ mile trail.",
      "Ar gau ger clwb 7 i 9. | Closed near the 7-9 club.",
      "Tymheredd: -5°C | Temperature: -5°C",
    ]
    expect ran.exit_code == 1 and ran.stderr.contains("(lines 3, 4, 5, 6, 9)")
  })
}

test "a row is held just when its values make up different figures" with scenarios {
  templates = [
    ("range", `Oed: {a}-{b}`, `Age: {a} to {b}`),
    ("date", `Tan: {a}-{b}-2027`, `Until: {b}-{a}-2027`),
    ("half", `Hyd: {a}½, {b}`, `Length: {a}¼, {b}`),
    ("fee", `Pris: £{a}, {b}`, `Price: {a}p, {b}`),
    ("heat", `Gwres: {a} gradd, {b}`, `Heat: {a}°C[plain], {b}`),
  ].map(((name, welsh, english)) => "[{name}]\na = name\nb = name\n{paragraph(welsh, english)}")
  data = "notice,a,b\nrange,7,9\ndate,1,3\ndate,3,3\nhalf,1,9\nfee,50,9\nheat,5,9"
  run_on(templates.join(""), data, ran => {
    expect printed(ran) == [
      "Oed: 7-9 | Age: 7 to 9",
      "Tan: 3-3-2027 | Until: 3-3-2027",
      "Gwres: 5 gradd, 9 | Heat: 5°C, 9",
    ]
    expect ran.exit_code == 1 and ran.stderr.contains("(lines 3, 5, 6)")
    expect ran.stderr.contains("1-3-2027: has to have the same figures as \"3-1-2027\" (line 3)")
  })
}
