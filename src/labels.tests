// A lone capital, such as the A of Llwybr A, which isn't the word that it looks like.
import server/scenarios
import ./command { printed, run_on, template }
import ./example
import ./filling { filled, outcome, with_town, written }

test "the A of Llwybr A isn't taken for \"and\"" with scenarios {
  templates = [
    template("path", "place", `Llwybr A {x} ar gau.`, `{x} path A closed.`),
    template("chosen", "place", `Llwybr A {x:none} ar gau.`, `{x} path A closed.`),
    template("trip", "place", `TAITH I {x}`, `TRIP TO {x}`),
  ]
  run_on(templates.join(""), "notice,x\npath,Caernarfon\nchosen,Abersoch\ntrip,Caernarfon", ran => {
    expect printed(ran) == [
      "Llwybr A Abersoch ar gau. | Abersoch path A closed.",
      "TAITH I Gaernarfon | TRIP TO Caernarfon",
    ]
    expect ran.exit_code == 1 and ran.stderr.contains("1 held back (line 2)")
  })
}

test "a label is left as it's written, and does nothing to the field after it" {
  grammar = example.tables()
  label = each("A", "Â", "A\u{302}", "B", "Ch", "E", "I", "O", "Y", "A[plain]")
  path = "Llwybr {label.trim_suffix("[plain]")}"
  for (kind, cell, unmutated, soft) in [
    ("place", "Abersoch", "Abersoch", "Abersoch"),
    ("place", "Caernarfon", "Caernarfon", "Gaernarfon"),
    ("place", "Waunfawr", "Waunfawr", "Waunfawr"),
    ("place", "Bala", "y Bala", "y Bala"),
    ("item", "cart", "cert", "gert"),
    ("quantity", "2 bins", "dau fin", "ddau fin"),
    ("quantity", "8 bins", "wyth bin", "wyth bin"),
    ("time", "8:00", "08:00", "08:00"),
  ] {
    expect outcome(kind, "Llwybr {label} \{x}", cell, grammar) is :held([:query(word, _)])
      and path == "Llwybr {word}"
    for (mutation, welsh) in [("none", unmutated), ("soft", soft)] {
      expect outcome(kind, "Llwybr {label} \{x:{mutation}}", cell, grammar) is :written([only])
        and only.welsh == "{path} {welsh}"
    }
  }
}

test "a label is still one if it, or the word before it, is another field's" {
  grammar = example.with_rows("places.csv", "Uned A,Uned A")
  expect with_town("quantity", `{town} {x:none}`, "8 bins", "Uned A", grammar) == "Uned A wyth bin"
  expect with_town("place", `{town} A {x:none}`, "Abersoch", "Bangor") == "Bangor A Abersoch"
  expect with_town("place", `{town} A {x}`, "Abersoch", "Bangor") == "held"
}

test "a label doesn't end a noun's adjectives, and isn't one" {
  label = each("A", "B")
  expect filled("item", "y \{x} {label}", "cart") == "y gert {label} / Cart"
  expect outcome("item", "y \{x} {label} gwyn", "cart") == :held([:query(label, :part_of_speech)])
}

test "a lone letter that isn't a label is a word" {
  (before, welsh) = each(
    ("I", "I Gaernarfon"),
    ("TAITH I", "TAITH I Gaernarfon"),
    ("Taith i", "Taith i Gaernarfon"),
    ("Ar gau. I", "Ar gau. I Gaernarfon"),
    ("Bangor A[and]", "Bangor A Chaernarfon"),
    ("Llwybr A,", "Llwybr A, Caernarfon"),
  )
  expect filled("place", "{before} \{x}", "Caernarfon") == "{welsh} / Caernarfon"
}

test "a lone capital that's given a sense is a word, if triggers.csv has that sense" {
  grammar = example.edited("triggers.csv", "i,,soft", "i,to,soft")
  expect outcome("place", `Taith I[to] {x}`, "Caernarfon", grammar)
    == written("Taith I Gaernarfon", "Caernarfon")
  expect outcome("place", `Taith I[to] {x}`, "Caernarfon")
    == :held([:query("i", :unlisted_sense("to"))])
}
