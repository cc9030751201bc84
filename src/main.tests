// The command's output and exit codes. Each rule of grammar is tested beside its own module.
import server/scenarios { CommandResult, run_command, start_command, write_file }
import ./command { printed, run_on, template, with_files }

const trip = "[trip]\ntown = place\ncy: Taith i \{town}\nen: A trip to \{town}\n"

const bangor = """
  ===================================
  Taith i Fangor   | A trip to Bangor
  ===================================


  """

test "finished notices are printed" with scenarios {
  with_files(trip, "notice,town\ntrip,Bangor\n", () => {
    expect run_command("g d.csv --width 35")
      == CommandResult { stdout: bangor, stderr: "1 notice written.\n" }
  })
}

test "the example in README.md prints what it shows" with scenarios {
  templates = """
    [closure]
    town = place
    date = date

    cy: Ffordd ar gau yn[in] \{town} \{date:soft}.
    en: Road closed in \{town} on \{date}.
    """
  data = "notice,town,date\nclosure,Caernarfon,2027-03-01\nclosure,Nefyn,2027-03-02\n"
  with_files(templates, data, () => {
    ran = run_command("g d.csv --width 63")
    expect ran.stdout + ran.stderr == """
      ===============================================================
      Ffordd ar gau yng Nghaernarfon | Road closed in Caernarfon on
      ddydd Llun 1 Mawrth 2027.      | Monday 1 March 2027.
      ===============================================================

      1 notice written, and 1 held back (line 3).

      Words for the translator:
        Nefyn: give its Welsh in places.csv (line 3)

      """
  })
}

test "a held notice is printed in neither language" with scenarios {
  with_files(trip, "notice,town\ntrip,Nefyn\ntrip,Bangor\n", () => {
    expect run_command("g d.csv -w 35") == CommandResult {
      exit_code: 1,
      stdout: bangor,
      stderr: """
        1 notice written, and 1 held back (line 2).

        Words for the translator:
          Nefyn: give its Welsh in places.csv (line 2)

        """,
    }
  })
}

// Rows under the heading notes,notice,town.
table Row     | text: Str              | line_count: Int {
  written     | "x,trip,Bangor"        | 1
  no_note     | ",trip,Bangor"         | 1
  long_note   | "\"a\nb\",trip,Bangor" | 2
  unknown     | ",trip,Nefyn"          | 1
  no_town     | ",trip,"               | 1
  no_template | ",,Bangor"             | 1
  only_a_note | "x,,"                  | 1
  short       | ",trip"                | 1
  long        | ",trip,Bangor,Bala"    | 1
  blank       | ", ,"                  | 1
  empty       | ""                     | 1
}

fn expect_all_accounted_for(rows: [Row]) {
  var line = 2, written_count = 0, held = List<Text>()
  for row in rows {
    match row {
      :written | :no_note | :long_note => written_count += 1
      :blank | :empty => {}
      else => held.push("{line}")
    }

    line += row.line_count
  }

  with_files(trip, "notes,notice,town\n{rows.map(row => row.text).join("\n")}", () => {
    ran = run_command("g d.csv -w 35")
    expect ran.stdout == bangor.repeat(written_count)
    expect ran.exit_code == if held.is_empty() { 0 } else { 1 }

    summary = ran.stderr.lines()[0]
    expect summary.starts_with("{written_count} notice")
    expect summary.ends_with(match held {
      [] => " written."
      [only] => " 1 held back (line {only})."
      else => " {held.size} held back (lines {held.join(", ")})."
    })
  })
}

test "each row is printed, or listed as held back" (rows: List<Row>) with scenarios {
  expect_all_accounted_for(rows)
}

test "one row of every kind is printed, or listed as held back" with scenarios {
  expect_all_accounted_for(Row.all)
}

test "a file that's missing or can't be understood stops the run" with scenarios {
  with_files(trip, "notice,town\ntrip,Bangor\n", () => {
    expect run_command("g x.csv")
      == CommandResult { exit_code: 2, stderr: "notices: \"x.csv\": no such file or folder\n" }
    expect run_command("g d.csv --width 4").exit_code == 2

    write_file("g/templates.txt", trip.replace("to \{town}", "to Bangor"))
    expect run_command("g d.csv") == CommandResult {
      exit_code: 2,
      stderr: "notices: templates.txt, line 3: the English leaves out \{town}\n",
    }
  })
}

test "a reader that goes away ends the tool with 141" with scenarios {
  with_files(trip, "notice,town\ntrip,Bangor\n", () => {
    process = start_command("g d.csv")
    process.close_output()
    expect process.wait_for_exit(1m) == 141
  })
}

test "a spreadsheet's export is read, and each bad row is held by itself" with scenarios {
  rows = [
    "\u{feff}Notes,Notice,X",
    "\"two\r\nlines\",t,2027-03-01",
    ",,",
    ",t",
    ",other,2027-03-01",
    ",t,2027-02-29",
    ", T ,2027-03-02",
  ]
  templates = template("t", "date", `Ar gau {x:soft}.`, `Closed on {x}.`)
  run_on(templates, rows.join("\r\n") + "\r\n", ran => {
    expect printed(ran) == [
      "Ar gau ddydd Llun 1 Mawrth 2027. | Closed on Monday 1 March 2027.",
      "Ar gau ddydd Mawrth 2 Mawrth 2027. | Closed on Tuesday 2 March 2027.",
    ]
    expect ran.exit_code == 1 and ran.stderr.contains("(lines 5, 6, 7)")
    expect ran.stderr.contains("line 7: \"2027-02-29\" isn't a date")
  })
}

test "a long word widens just its own notice" with scenarios {
  templates = template("t", "place", `Ar gau yn[in] {x}.`, `Closed in {x}.`)
  with_files(templates, "notice,x\nt,Caernarfon\nt,Bangor", () => {
    expect run_command("g d.csv --width 21") == CommandResult {
      stdout: """
        =============================
        Ar gau yng    | Closed in
        Nghaernarfon. | Caernarfon.
        =============================

        =====================
        Ar gau ym | Closed in
        Mangor.   | Bangor.
        =====================


        """,
      stderr: "2 notices written.\n",
    }
  })
}
