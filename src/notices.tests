import ./example
import ./filling { filled, outcome, paragraph, with_town, written }
import ./tables

test "grammar is applied all along a list" {
  expect filled("place", `yn[in] {x}`, "Bangor; Bala; Criccieth")
    == "ym Mangor, y Bala a Chricieth / Bangor, Bala and Criccieth"
  expect filled("place", `o {x}`, "Llanberis; Mold")
    == "o Lanberis a'r Wyddgrug / Llanberis and Mold"
  expect filled("place", `i {x}`, "Tesco; Abersoch") == "i Tesco ac Abersoch / Tesco and Abersoch"
}

test "a field takes a capital at the start, or where the template asks" {
  expect filled("place", `{x}. {X}, {x}`, "A487") == "Yr A487. Yr A487, yr A487 / The A487"
  expect filled("phrase", `{x:soft}`, "Monday") == "Ddydd Llun / Monday"
}

test "a name is neither mutated nor given a capital" {
  expect filled("name", `{x} gan {x}`, "blue y Cwm") == "blue y Cwm gan blue y Cwm / blue y Cwm"
  expect filled("name", `{x} {x:none}`, "Abc a") == "Abc a Abc a / Abc a"
}

test "a protected name in the fixed wording is left alone" {
  grammar = example.with_rows("protected.csv", "Bloc A")
  expect outcome("place", `Bloc A {x:none}`, "Abersoch", grammar)
    == written("Bloc A Abersoch", "Abersoch")
}

test "the last word of a protected name isn't taken for a trigger" {
  grammar = example.with_rows("protected.csv", "Bloc A")
  expect outcome("place", `Bloc A {x}`, "Caernarfon", grammar) == :held([:query("A", :after_name)])
}

test "a list's own \"a\" is a trigger, even where it spells the end of a protected name" {
  grammar = example.with_rows("protected.csv", "Bangor A")
  expect outcome("place", `{x}`, "Bangor; Cardiff", grammar)
    == written("Bangor a Chaerdydd", "Bangor and Cardiff")
}

test "a protected name acts alike on the next field, whichever word it ends in" {
  last = each(example.file("triggers.csv").lines()[1..].map(line => "{line.cut(',').0}") + ["Pawb"])
  name = "Caffi {letters.capitalize(last)}"
  grammar = example.with_rows("protected.csv", name)
  expect outcome("place", "{name} \{x}", "Caernarfon", grammar) is :held([_])
  for (slot, cell, welsh) in [
    (`{x:none}`, "Caernarfon", "Caernarfon"),
    (`{x:soft}`, "Caernarfon", "Gaernarfon"),
    (`{x:none}`, "Waunfawr", "Waunfawr"),
    (`{x:none}`, "Bala", "y Bala"),
  ] {
    expect outcome("place", "{name} {slot}", cell, grammar) == written("{name} {welsh}", cell)
  }
}

test "a name's article loses its capital after another field" {
  expect with_town("place", `{x} {town:none}`, "Castle Street", "Bala") == "Stryd y Castell y Bala"
}

test "an article suits the word before, wherever that came from" {
  grammar = example.with_rows("places.csv", "Swyddfa,Swyddfa\nUned A,Uned A")
  (before, with_bala, with_mold) = each(
    ("Bangor", "Bangor y Bala", "Bangor yr Wyddgrug"),
    ("Swyddfa", "Swyddfa'r Bala", "Swyddfa'r Wyddgrug"),
    ("Tesco", "Tesco y Bala", "Tesco yr Wyddgrug"),
  )
  (town, expected) = each(("Bala", with_bala), ("Mold", with_mold))
  slot = "\{town:{each("none", "soft")}}"
  expect with_town("place", "\{x} {slot}", before, town, grammar) == expected
  expect with_town("name", "{before} {slot} (\{x})", "a", town, grammar) == "{expected} (a)"
  expect with_town("place", "\{x} {slot}", "Uned A", "Bala", grammar) == "Uned A y Bala"
}

test "a protected name that begins a phrase takes no capital, in either language" {
  grammar = example.with_all_rows([
    ("protected.csv", "giffgaff"),
    ("places.csv", "giffgaff Arena,giffgaff Arena"),
    ("phrases.csv", "giffgaff Arena,giffgaff Arena"),
    ("nouns.csv", "giffgaff Arena,,giffgaff Arena,,feminine"),
  ])

  kind = each("place", "phrase", "item")
  both = "giffgaff Arena: giffgaff Arena"
  expect outcome(kind, `{x}: {X}`, "giffgaff Arena", grammar, english: `{x}: {X}`)
    == written(both, both)
}

test "a protected name's own Y isn't taken for the article" {
  expect filled("name", `i {x}`, "Y Lolfa") == "i Y Lolfa / Y Lolfa"
  grammar = example.with_rows("protected.csv", "Y Lolfa")
  expect outcome("place", `i {x}`, "Y Lolfa", grammar) == written("i Y Lolfa", "Y Lolfa")
}

test "an exception can't alter a protected name" {
  grammar = example.with_rows("exceptions.csv", each("i Tesco,o Desco,", "i Tesco,i-Tesco,"))
  expect outcome("place", `i {x}`, "Tesco", grammar) == written("i Tesco", "Tesco")
}

test "an exception may join its two words" {
  grammar = example.with_all_rows([
    ("phrases.csv", "your home,eich cartref"),
    ("exceptions.csv", "i eich,i'ch,"),
  ])

  expect outcome("phrase", `i {x}`, "your home", grammar) == written("i'ch cartref", "Your home")
}

test "an invisible character doesn't stop a mutation" {
  expected = written("ym Mangor", "Bangor")
  pasted = example.edited("places.csv", "Bangor,Bangor", "Bangor,\u{200b}Bangor")
  expect outcome("place", `yn[in] {x}`, "Bangor", pasted) == expected
  expect outcome("place", "yn[in] \u{200e}\{x}", "Bangor") == expected
}

test "a notice is held with all of its problems" {
  expect outcome("place", `trwy {x} a {x}`, "Waunfawr")
    == :held([:query("Waunfawr", :pair("a")), :query("trwy", :trigger)])
  expect outcome("name", `{x}`, each("", "a\u{1b}b")) is :held([:bad_data(_)])
}

test "a word that's listed in one sense isn't taken in another" {
  expect outcome("place", `a[who] {x}`, "Tywyn") == :held([:query("a", :sense(["and"]))])
}

test "a word that's marked with a sense mutates by that sense's row, or holds the notice" {
  rows: List<Text> = [
    each("", "ei,,nasal,"),
    each("", "ei,his,soft,"),
    each("", "ei,her,aspirate,"),
  ]
  grammar = example.with_rows("triggers.csv", rows.join("\n"))
  for (sense, row, cart) in [("his", rows[1], "gert"), ("her", rows[2], "chert"), ("and", "", "")] {
    found = outcome("item", "ei[{sense}] \{x}", "cart", grammar)
    if row.is_empty() {
      expect found is :held([:query("ei", need)])
        and (rows[0].is_empty() or need.advice().contains("triggers.csv"))
    } else {
      expect found == written("ei {cart}", "Cart")
    }
  }
}

test "a row with no sense still serves [plain], a list, and a field that chooses its mutation" {
  grammar = example.edited("triggers.csv", "a,and,", "a,,")
  for (welsh, cell, expected) in [
    (`a[plain] {x}`, "Tywyn", "a Thywyn"),
    (`{x}`, "Bangor; Tywyn", "Bangor a Thywyn"),
    (`{x}`, "Bangor; Abersoch", "Bangor ac Abersoch"),
    (`a[and] {x:none}`, "Abersoch", "ac Abersoch"),
  ] {
    expect outcome("place", welsh, cell, grammar) is :written([only]) and only.welsh == expected
  }

  expect outcome("place", `a[and] {x}`, "Tywyn", grammar) is :held([:query("a", _)])
}

test "a figure that's read with a w waits for its exception" {
  grammar = example.edited("exceptions.csv", "a wyth,ac wyth", "o wyth,o wyth")
  expect outcome("time", `a {x}`, "8:00", grammar) == :held([:query("08:00", :pair("a"))])
}

test "the word before money is treated just as it is before the bare figure" {
  grammar = example.with_all_rows([("protected.csv", "Bloc A"), ("exceptions.csv", "a 90,ac 90,")])

  (sign, ending) = each(("£", ""), ("€", "m"), ("$", "bn"))
  slot = each(`{x}`, `{x:soft}`)
  for before in [
    "tua", "Tuag", "A", "am a", "y", "i'r", "yn[in]", "yn", "i", "trwy", "Llwybr A", "Bloc A",
    "tua:",
  ] {
    for figure in ["2", "8", "11.50", "15", "80", "90", "1,200"] {
      var expected = outcome("name", "{before} {slot}", figure, grammar)
      money = sign + figure + ending
      if edit expected is :written([only]) {
        only = Bilingual { welsh: only.welsh.replace(figure, money), english: money }
      }

      expect outcome("name", "{before} {slot}", money, grammar) == expected

      signed = "{before} {sign}{slot}"
      expect outcome("name", signed, figure + ending, grammar, english: "{sign}\{x}") == expected
    }
  }
}

test "a list's \"a\" suits money, and another field's last word isn't taken for a trigger before it" {
  grammar = example.with_rows("places.csv", "£11 zone,£11 y dydd\nAbout,Tua")
  expect outcome("place", `{x}`, "Bangor; £11 zone", grammar)
    == written("Bangor ac £11 y dydd", "Bangor and £11 zone")

  fields: [(Str, Str, Str)] = [("x", "name", "11"), ("town", "place", "About")]
  english = `{town} £{x}`
  expect filling.fill(fields, paragraph(english, english)) fails tables.Fault { line: 4, .. }
  expect filling.fill(fields, paragraph(`{town} £{x:none}`, english), grammar)
    == written("Tua £11", "About £11")
}

test "money needs both a sign and a figure" {
  expect filled("name", `tuag {x}`, "£TBC") == "tuag £TBC / £TBC"
  expect outcome("name", `tua {x}`, "2m") == :held([:query("2m", :reading("tua"))])
}

test "a label is left as it's written, and does nothing to the field after it" {
  grammar = example.tables()
  label = each("A", "Â", "A\u{302}", "B", "Ch", "E", "I", "O", "Y", "A[plain]")
  path = "Llwybr {label.trim_suffix("[plain]")}"
  for (kind, cell, unmutated, soft) in [
    ("place", "Abersoch", "Abersoch", "Abersoch"),
    ("place", "Caernarfon", "Caernarfon", "Gaernarfon"),
    ("place", "Waunfawr", "Waunfawr", "Waunfawr"),
    ("place", "Bala", "y Bala", "y Bala"),
    ("item", "cart", "cert", "gert"),
    ("quantity", "2 bins", "dau fin", "ddau fin"),
    ("quantity", "8 bins", "wyth bin", "wyth bin"),
    ("time", "8:00", "08:00", "08:00"),
  ] {
    expect outcome(kind, "Llwybr {label} \{x}", cell, grammar) is :held([:query(word, _)])
      and path == "Llwybr {word}"
    for (mutation, welsh) in [("none", unmutated), ("soft", soft)] {
      expect outcome(kind, "Llwybr {label} \{x:{mutation}}", cell, grammar) is :written([only])
        and only.welsh == "{path} {welsh}"
    }
  }
}

test "a label is still one if it, or the word before it, is another field's" {
  grammar = example.with_rows("places.csv", "Uned A,Uned A")
  expect with_town("quantity", `{town} {x:none}`, "8 bins", "Uned A", grammar) == "Uned A wyth bin"
  expect with_town("place", `{town} A {x:none}`, "Abersoch", "Bangor") == "Bangor A Abersoch"
  expect with_town("place", `{town} A {x}`, "Abersoch", "Bangor") == "held"
}

test "a label doesn't end a noun's adjectives, and isn't one" {
  label = each("A", "B")
  expect filled("item", "y \{x} {label}", "cart") == "y gert {label} / Cart"
  expect outcome("item", "y \{x} {label} gwyn", "cart") == :held([:query(label, :part_of_speech)])
}

test "a lone letter that isn't a label is a word" {
  (before, welsh) = each(
    ("I", "I Gaernarfon"),
    ("TAITH I", "TAITH I Gaernarfon"),
    ("Taith i", "Taith i Gaernarfon"),
    ("Ar gau. I", "Ar gau. I Gaernarfon"),
    ("Bangor A[and]", "Bangor A Chaernarfon"),
    ("Llwybr A,", "Llwybr A, Caernarfon"),
  )
  expect filled("place", "{before} \{x}", "Caernarfon") == "{welsh} / Caernarfon"
}

test "a lone capital that's given a sense is a word, if triggers.csv has that sense" {
  grammar = example.edited("triggers.csv", "i,,soft", "i,to,soft")
  expect outcome("place", `Taith I[to] {x}`, "Caernarfon", grammar)
    == written("Taith I Gaernarfon", "Caernarfon")
  expect outcome("place", `Taith I[to] {x}`, "Caernarfon")
    == :held([:query("i", :unlisted_sense("to"))])
}
