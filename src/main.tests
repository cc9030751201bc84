// These tests run the real main on a simulated machine.
import server/scenarios { CommandResult, run_command, start_command, write_file }
import ./command { printed, run_on, template, with_files }

const trip = "[trip]\ntown = place\ncy: Taith i \{town}\nen: A trip to \{town}\n"

const bangor = """
  ===================================
  Taith i Fangor   | A trip to Bangor
  ===================================


  """

test "finished notices are printed" with scenarios {
  with_files(trip, "notice,town\ntrip,Bangor\n", () => {
    expect run_command("g d.csv --width 35")
      == CommandResult { stdout: bangor, stderr: "1 notice written.\n" }
  })
}

test "a held notice is printed in neither language" with scenarios {
  with_files(trip, "notice,town\ntrip,Nefyn\ntrip,Bangor\n", () => {
    expect run_command("g d.csv -w 35") == CommandResult {
      exit_code: 1,
      stdout: bangor,
      stderr: """
        1 notice written, and 1 held back (line 2).

        Words for the translator:
          Nefyn: give its Welsh in places.csv (line 2)

        """,
    }
  })
}

// Rows under the heading notes,notice,town.
table Row     | text: Str              | line_count: Int {
  written     | "x,trip,Bangor"        | 1
  no_note     | ",trip,Bangor"         | 1
  long_note   | "\"a\nb\",trip,Bangor" | 2
  unknown     | ",trip,Nefyn"          | 1
  no_town     | ",trip,"               | 1
  no_template | ",,Bangor"             | 1
  only_a_note | "x,,"                  | 1
  short       | ",trip"                | 1
  long        | ",trip,Bangor,Bala"    | 1
  blank       | ", ,"                  | 1
  empty       | ""                     | 1
}

fn expect_all_accounted_for(rows: [Row]) {
  var line = 2, written_count = 0, held = List<Text>()
  for row in rows {
    match row {
      :written | :no_note | :long_note => written_count += 1
      :blank | :empty => {}
      else => held.push("{line}")
    }

    line += row.line_count
  }

  with_files(trip, "notes,notice,town\n{rows.map(row => row.text).join("\n")}", () => {
    ran = run_command("g d.csv -w 35")
    expect ran.stdout == bangor.repeat(written_count)
    expect ran.exit_code == if held.is_empty() { 0 } else { 1 }

    summary = ran.stderr.lines()[0]
    expect summary.starts_with("{written_count} notice")
    expect summary.ends_with(match held {
      [] => " written."
      [only] => " 1 held back (line {only})."
      else => " {held.size} held back (lines {held.join(", ")})."
    })
  })
}

test "each row is printed, or listed as held back" (rows: List<Row>) with scenarios {
  expect_all_accounted_for(rows)
}

test "one row of every kind is printed, or listed as held back" with scenarios {
  expect_all_accounted_for(Row.all)
}

test "a file that's missing or can't be understood stops the run" with scenarios {
  with_files(trip, "notice,town\ntrip,Bangor\n", () => {
    expect run_command("g x.csv")
      == CommandResult { exit_code: 2, stderr: "notices: \"x.csv\": no such file or folder\n" }
    expect run_command("g d.csv --width 4").exit_code == 2

    write_file("g/templates.txt", trip.replace("to \{town}", "to Bangor"))
    expect run_command("g d.csv") == CommandResult {
      exit_code: 2,
      stderr: "notices: templates.txt, line 3: the English leaves out \{town}\n",
    }
  })
}

test "a reader that goes away ends the tool with 141" with scenarios {
  with_files(trip, "notice,town\ntrip,Bangor\n", () => {
    process = start_command("g d.csv")
    process.close_output()
    expect process.wait_for_exit(1m) == 141
  })
}

test "wording that names something more often in one language is held" with scenarios {
  bags = `Dwy sach, dau fin a thri blwch yn[in] {x}.`
  templates = [
    template("slip", "place", bags, `Two bags, three bins and three boxes in {x}.`),
    template("right", "place", bags, `Two bags, two bins and three boxes in {x}.`),
    template(
      "days",
      "place",
      `{x}: ar gau ddydd Llun a dydd Mawrth. Agor ddydd Llun.`,
      `{x}: closed Monday and Tuesday. Opens Tuesday.`,
    ),
    template("shop", "place", `Tesco yn[in] {x}: ewch i Desco.`, `Tesco in {x}: go to Tesco.`),
    template(
      "there",
      "place",
      `{x}: ewch i Fangor, a pharciwch yno.`,
      `{x}: go to Bangor, and park in Bangor.`,
    ),
  ]
  data = "notice,x\nslip,Bangor\nright,Bangor\ndays,Bangor\nshop,Bangor\nthere,Abersoch"
  run_on(templates.join(""), data, ran => {
    expect printed(ran) == [
      "Dwy sach, dau fin a thri blwch ym Mangor. | Two bags, two bins and three boxes in Bangor.",
      "Abersoch: ewch i Fangor, a pharciwch yno. | Abersoch: go to Bangor, and park in Bangor.",
    ]
    expect ran.exit_code == 1 and ran.stderr.contains("3 held back (lines 2, 4, 5)")
  })
}

test "a name that's one place's English and another's Welsh is held" with scenarios {
  closed = template("t", "place", `Ar gau yn[in] {x}.`, `Closed in {x}.`)
  data = """
    notice,x
    t,Trefdraeth
    t,Trefdraeth (Newport)
    t,Trefdraeth (Trefdraeth)
    t,Casnewydd (Newport)
    t,Casnewydd
    t,Bangor
    """
  run_on(closed, data, added: [("places.csv", "Trefdraeth,Trefdraeth")], check: ran => {
    expect printed(ran) == [
      "Ar gau yn Nhrefdraeth. | Closed in Newport.",
      "Ar gau yn Nhrefdraeth. | Closed in Trefdraeth.",
      "Ar gau yng Nghasnewydd. | Closed in Newport.",
      "Ar gau yng Nghasnewydd. | Closed in Newport.",
      "Ar gau ym Mangor. | Closed in Bangor.",
    ]
    expect ran.exit_code == 1
    expect ran.stderr.contains("could be Trefdraeth (Trefdraeth) or Trefdraeth (Newport)")
  })
}

test "an indented comment stops the run" with scenarios {
  templates = template("t", "place", "Ar gau yn[in] \{x}.\n  # check with legal", `Closed in {x}.`)
  run_on(templates, "notice,x\nt,Bangor", ran => {
    expect (ran.exit_code, ran.stdout) == (2, "")
    expect ran.stderr.starts_with("notices: templates.txt, line 4: ")
  })
}

test "a passage follows whether its cell is blank" with scenarios {
  templates = """
    [closure]
    town = place
    until = phrase
    contractor = name
    cy: Ar gau yn[in] \{town} \{until? tan \{until}|am y tro}.
    en: Closed in \{town} \{until? until \{until}|for now}.
    cy: Gwaith ffordd \{contractor? gan \{contractor}}.
    en: Roadworks \{contractor? by \{contractor}}.
    """
  data = """
    notice,town,until,contractor
    closure,Bangor,Monday,Capita
    closure,Caernarfon,,
    closure,Abersoch,Tuesday,{" "}
    """
  run_on(templates, data, ran => {
    expect ran.exit_code == 0
      and printed(ran) == [
        "Ar gau ym Mangor tan ddydd Llun. | Closed in Bangor until Monday.",
        "Gwaith ffordd gan Capita. | Roadworks by Capita.",
        "Ar gau yng Nghaernarfon am y tro. | Closed in Caernarfon for now.",
        "Gwaith ffordd. | Roadworks.",
        "Ar gau yn Abersoch tan ddydd Mawrth. | Closed in Abersoch until Tuesday.",
        "Gwaith ffordd. | Roadworks.",
      ]
  })
}

test "mutations and capitals work across a passage's edges" with scenarios {
  templates = """
    [closure]
    start = place
    town = place
    day = phrase
    contractor = name
    cy: Ffordd ar gau \{start? rhwng \{start} a|yn[in]} \{town}.
    en: Road closed \{start? between \{start} and|in} \{town}.
    cy: \{day? \{day} yn unig\{contractor?, gan \{contractor}}.}
    en: \{day? \{day} only\{contractor?, by \{contractor}}.}
    """
  data = """
    notice,start,town,day,contractor
    closure,Bangor,Caernarfon,Monday,Capita
    closure,Bangor,Abersoch,Tuesday,
    closure,,Caernarfon,,
    closure,,Bangor,,Capita
    """
  run_on(templates, data, ran => {
    expect printed(ran) == [
      "Ffordd ar gau rhwng Bangor a Chaernarfon. | Road closed between Bangor and Caernarfon.",
      "Dydd Llun yn unig, gan Capita. | Monday only, by Capita.",
      "Ffordd ar gau rhwng Bangor ac Abersoch. | Road closed between Bangor and Abersoch.",
      "Dydd Mawrth yn unig. | Tuesday only.",
      "Ffordd ar gau yng Nghaernarfon. | Road closed in Caernarfon.",
    ]
    expect ran.exit_code == 1 and ran.stderr.contains("line 5: the contractor is given")
  })
}

test "half a pair of times, a missing column and an empty notice are held" with scenarios {
  templates = """
    [hours]
    from = time
    until = time
    cy: Ar gau \{from? rhwng \{from} a \{until}|drwy'r dydd}.
    en: Closed \{from? between \{from} and \{until}|all day}.
    [detour]
    via = place
    cy: Ar gau.\{via? Ewch drwy \{via}.}
    en: Closed.\{via? Go through \{via}.}
    [opening]
    from = time
    cy: \{from? Ar agor: \{from}}
    en: \{from? Open: \{from}}
    """
  data = """
    notice,from,until
    hours,07:00,11:00
    hours,,
    hours,,11:00
    hours,07:00,
    detour,,
    opening,,
    """
  run_on(templates, data, ran => {
    expect printed(ran) == [
      "Ar gau rhwng 07:00 ac 11:00. | Closed between 07:00 and 11:00.",
      "Ar gau drwy'r dydd. | Closed all day.",
    ]
    expect ran.exit_code == 1 and ran.stderr.contains("(lines 4, 5, 6, 7)")
  })
}

test "a choice agrees with an item" with scenarios {
  templates = template(
    "t",
    "item",
    `Caiff y {x} {x|ei gasglu|ei chasglu|eu casglu}.`,
    `The {x} {x|is|are} due for collection.`,
  )
  data = "notice,x\nt,bin\nt,green cart\nt,white carts\nt,cart; bin\nt,sofa\nt,sofas"
  run_on(templates, data, added: [("nouns.csv", "sofa,sofas,soffa,soffas,")], check: ran => {
    expect printed(ran) == [
      "Caiff y bin ei gasglu. | The bin is due for collection.",
      "Caiff y gert werdd ei chasglu. | The green cart is due for collection.",
      "Caiff y certi gwynion eu casglu. | The white carts are due for collection.",
      "Caiff y gert a bin eu casglu. | The cart and bin are due for collection.",
      "Caiff y soffas eu casglu. | The sofas are due for collection.",
    ]
    expect ran.exit_code == 1
      and ran.stderr.contains("soffa: give its gender in nouns.csv (line 6)")
  })
}

test "a choice agrees with a list of places, or a quantity" with scenarios {
  templates = """
    [bulky]
    town = place
    load = quantity
    cy: \{town|Casgliad|Casgliadau} yn[in] \{town}
    en: Collection\{town||s} in \{town}
    cy: \{load? \{load}: byddwn yn \{load|ei gasglu|ei chasglu|eu casglu}.}
    en: \{load? \{load}: we will collect \{load|it|them}.}
    """
  data = """
    notice,town,load
    bulky,Bangor,1 cart
    bulky,Bangor; Caernarfon,2 carts
    bulky,Abersoch,1 bin
    bulky,Caernarfon,
    """
  run_on(templates, data, ran => {
    expect ran.exit_code == 0
      and printed(ran) == [
        "Casgliad ym Mangor | Collection in Bangor",
        "Un gert: byddwn yn ei chasglu. | One cart: we will collect it.",
        "Casgliadau ym Mangor a Chaernarfon | Collections in Bangor and Caernarfon",
        "Dwy gert: byddwn yn eu casglu. | Two carts: we will collect them.",
        "Casgliad yn Abersoch | Collection in Abersoch",
        "Un bin: byddwn yn ei gasglu. | One bin: we will collect it.",
        "Casgliad yng Nghaernarfon | Collection in Caernarfon",
      ]
  })
}

test "wording whose languages disagree holds just the rows that choose it" with scenarios {
  templates = """
    [closure]
    town = place
    via = place
    contractor = name
    cy: Ar gau yn[in] \{town}.\{via? Ewch drwy \{via} tan 7yh.}
    en: Closed in \{town}.\{via? Go through \{via} until 7am.}
    cy: \{contractor? Gan \{contractor} tan ddydd Llun.|Gan y cyngor.}
    en: \{contractor? By \{contractor} until Tuesday.|By the council.}
    """
  data = """
    notice,town,via,contractor
    closure,Bangor,Caernarfon,
    closure,Caernarfon,,
    closure,Abersoch,,Capita
    """
  run_on(templates, data, ran => {
    expect printed(ran)
      == ["Ar gau yng Nghaernarfon. | Closed in Caernarfon.", "Gan y cyngor. | By the council."]
    expect ran.exit_code == 1 and ran.stderr.contains("(lines 2, 4)")
    expect ran.stderr.contains("templates.txt, line 5: the figures differ")
  })
}

test "a passage in only one language stops the run, though no row chooses it" with scenarios {
  templates = """
    [closure]
    town = place
    via = place
    cy: Ar gau yn[in] \{town}.\{via? Mae gwyriad.}
    en: Closed in \{town}.
    cy: \{via? Ewch drwy \{via}.}
    en: \{via? Go through \{via}.}
    """
  run_on(templates, "notice,town,via\nclosure,Bangor,", ran => {
    expect ran == CommandResult {
      exit_code: 2,
      stderr: "notices: templates.txt, line 4: via has a passage in only one language\n",
    }
  })
}

test "an indented line after a comment or a blank line stops the run" with scenarios {
  start = "[t]\nx = place\n\ncy: Cau ffordd\n  yn[in] \{x}.\nen: Road closure in \{x}.\n"
  rest = each(
    "# cy: Bydd y bysiau yn rhedeg\n  fel arfer.\n# en: Buses will run\n  as usual.\n",
    "\n  headline\ncy: Diolch\nen: Thank you\n",
  )
  run_on(start + rest, "notice,x\nt,Bangor", ran => {
    expect ran == CommandResult {
      exit_code: 2,
      stderr: "notices: templates.txt, line 8: an indented line can't follow a comment or a blank line\n",
    }
  })
}

test "\"the march\" isn't March, and The Valley isn't Valley" with scenarios {
  templates = template("why", "phrase", `Ar gau oherwydd {x}.`, `Closed because of {x}.`)
    + template("near", "place", `Ar gau ger {x}.`, `Closed near {x}.`)
  data =
    "notice,x\nwhy,the march\nnear,The Valley\nnear,Valley\nnear,A487\nnear,the Bridge\nnear,Bridge"
  places = "Valley,Y Fali\nBridge,Pont\nthe Bridge,y Bont"
  run_on(templates, data, added: [("places.csv", places)], check: ran => {
    expect printed(ran) == [
      "Ar gau ger y Fali. | Closed near Valley.",
      "Ar gau ger yr A487. | Closed near the A487.",
      "Ar gau ger y Bont. | Closed near the Bridge.",
    ]
    expect ran.exit_code == 1 and ran.stderr.contains("(lines 2, 3, 7)")
    expect ran.stderr.contains("the march: give its Welsh in phrases.csv")
  })
}
