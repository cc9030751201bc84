// The word before an amount of money, as in "tuag £11".
import server/scenarios
import ./command { printed, run_on, template }
import ./example
import ./filling { filled, outcome, paragraph, written }
import ./notices { Bilingual }
import ./tables

test "the word before money suits its amount" with scenarios {
  templates = template("cell", "name", `Y gost: tua {x}.`, `The cost: about {x}.`)
    + template("sign", "name", `Y gost: tuag £{x}.`, `The cost: about £{x}.`)
    + template("range", "name", `Rhwng £5 a {x}.`, `Between £5 and {x}.`)
  data = "notice,x\ncell,£11\ncell,£5\ncell,£80\ncell,€11m\nsign,5\nsign,11.50\nsign,80\nrange,£20\nrange,£8"
  run_on(templates, data, ran => {
    expect printed(ran) == [
      "Y gost: tuag £11. | The cost: about £11.",
      "Y gost: tua £5. | The cost: about £5.",
      "Y gost: tuag €11m. | The cost: about €11m.",
      "Y gost: tua £5. | The cost: about £5.",
      "Y gost: tuag £11.50. | The cost: about £11.50.",
      "Rhwng £5 ac £20. | Between £5 and £20.",
      "Rhwng £5 ac £8. | Between £5 and £8.",
    ]
    expect ran.exit_code == 1 and ran.stderr.contains("(lines 4, 8)")
    expect ran.stderr.contains("80: say in numbers.csv how it's read aloud")
  })
}

test "the word before money is treated just as it is before the bare figure" {
  grammar = example.with_all_rows([("protected.csv", "Bloc A"), ("exceptions.csv", "a 90,ac 90,")])

  (sign, ending) = each(("£", ""), ("€", "m"), ("$", "bn"))
  slot = each(`{x}`, `{x:soft}`)
  for before in [
    "tua", "Tuag", "A", "am a", "y", "i'r", "yn[in]", "yn", "i", "trwy", "Llwybr A", "Bloc A",
    "tua:",
  ] {
    for figure in ["2", "8", "11.50", "15", "80", "90", "1,200"] {
      var expected = outcome("name", "{before} {slot}", figure, grammar)
      money = sign + figure + ending
      if edit expected is :written([only]) {
        only = Bilingual { welsh: only.welsh.replace(figure, money), english: money }
      }

      expect outcome("name", "{before} {slot}", money, grammar) == expected

      signed = "{before} {sign}{slot}"
      expect outcome("name", signed, figure + ending, grammar, english: "{sign}\{x}") == expected
    }
  }
}

test "a list's \"a\" suits money, and another field's last word isn't taken for a trigger before it" {
  grammar = example.with_rows("places.csv", "£11 zone,£11 y dydd\nAbout,Tua")
  expect outcome("place", `{x}`, "Bangor; £11 zone", grammar)
    == written("Bangor ac £11 y dydd", "Bangor and £11 zone")

  fields: [(Str, Str, Str)] = [("x", "name", "11"), ("town", "place", "About")]
  english = `{town} £{x}`
  expect filling.fill(fields, paragraph(english, english)) fails tables.Fault { line: 4, .. }
  expect filling.fill(fields, paragraph(`{town} £{x:none}`, english), grammar)
    == written("Tua £11", "About £11")
}

test "money needs both a sign and a figure" {
  expect filled("name", `tuag {x}`, "£TBC") == "tuag £TBC / £TBC"
  expect outcome("name", `tua {x}`, "2m") == :held([:query("2m", :reading("tua"))])
}

test "money is read through its sign and its letters, unlike any other figure" with scenarios {
  templates = template("about", "name", `Maint: tuag {x}.`, `Size: about {x}.`)
    + template("label", "name", `Parth A £{x}.`, `Zone A £{x}.`)
    + template("chosen", "name", `Parth A £{x:none}.`, `Zone A £{x}.`)
  data = "notice,x\nabout,½\nabout,-2\nabout,2½\nabout,£2m\nabout,2m\nlabel,11\nchosen,11"
  run_on(templates, data, ran => {
    expect printed(ran) == [
      "Maint: tuag ½. | Size: about ½.",
      "Maint: tuag -2. | Size: about -2.",
      "Maint: tua 2½. | Size: about 2½.",
      "Maint: tua £2m. | Size: about £2m.",
      "Parth A £11. | Zone A £11.",
    ]
    expect ran.exit_code == 1 and ran.stderr.contains("(lines 6, 7)")
    expect ran.stderr.contains("A: looks like a label")
  })
}
