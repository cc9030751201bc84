import ./example
import ./filling { filled, outcome, paragraph, with_town, written }

test "grammar is applied all along a list" {
  expect filled("place", `yn[in] {x}`, "Bangor; Bala; Criccieth")
    == "ym Mangor, y Bala a Chricieth / Bangor, Bala and Criccieth"
  expect filled("place", `o {x}`, "Llanberis; Mold")
    == "o Lanberis a'r Wyddgrug / Llanberis and Mold"
  expect filled("place", `i {x}`, "Tesco; Abersoch") == "i Tesco ac Abersoch / Tesco and Abersoch"
}

test "a field takes a capital at the start, or where the template asks" {
  expect filled("place", `{x}. {X}, {x}`, "A487") == "Yr A487. Yr A487, yr A487 / The A487"
  expect filled("phrase", `{x:soft}`, "Monday") == "Ddydd Llun / Monday"
}

test "a name is neither mutated nor given a capital" {
  expect filled("name", `{x} gan {x}`, "blue y Cwm") == "blue y Cwm gan blue y Cwm / blue y Cwm"
  expect filled("name", `{x} {x:none}`, "Abc a") == "Abc a Abc a / Abc a"
}

test "a protected name in the fixed wording is left alone" {
  grammar = example.with_rows("protected.csv", "Bloc A")
  expect outcome("place", `Bloc A {x:none}`, "Abersoch", grammar)
    == written("Bloc A Abersoch", "Abersoch")
}

test "the last word of a protected name isn't taken for a trigger" {
  grammar = example.with_rows("protected.csv", "Bloc A")
  expect outcome("place", `Bloc A {x}`, "Caernarfon", grammar) == :held([:query("A", :after_name)])
}

test "a list's own \"a\" is a trigger, even where it spells the end of a protected name" {
  grammar = example.with_rows("protected.csv", "Bangor A")
  expect outcome("place", `{x}`, "Bangor; Cardiff", grammar)
    == written("Bangor a Chaerdydd", "Bangor and Cardiff")
}

test "a protected name acts alike on the next field, whichever word it ends in" {
  last = each(example.file("triggers.csv").lines()[1..].map(line => "{line.cut(',').0}") + ["Pawb"])
  name = "Caffi {letters.capitalize(last)}"
  grammar = example.with_rows("protected.csv", name)
  expect outcome("place", "{name} \{x}", "Caernarfon", grammar) is :held([_])
  for (slot, cell, welsh) in [
    (`{x:none}`, "Caernarfon", "Caernarfon"),
    (`{x:soft}`, "Caernarfon", "Gaernarfon"),
    (`{x:none}`, "Waunfawr", "Waunfawr"),
    (`{x:none}`, "Bala", "y Bala"),
  ] {
    expect outcome("place", "{name} {slot}", cell, grammar) == written("{name} {welsh}", cell)
  }
}

test "a name's article loses its capital after another field" {
  expect with_town("place", `{x} {town:none}`, "Castle Street", "Bala") == "Stryd y Castell y Bala"
}

test "an article suits the word before, wherever that came from" {
  grammar = example.with_rows("places.csv", "Swyddfa,Swyddfa\nUned A,Uned A")
  (before, with_bala, with_mold) = each(
    ("Bangor", "Bangor y Bala", "Bangor yr Wyddgrug"),
    ("Swyddfa", "Swyddfa'r Bala", "Swyddfa'r Wyddgrug"),
    ("Tesco", "Tesco y Bala", "Tesco yr Wyddgrug"),
  )
  (town, expected) = each(("Bala", with_bala), ("Mold", with_mold))
  slot = "\{town:{each("none", "soft")}}"
  expect with_town("place", "\{x} {slot}", before, town, grammar) == expected
  expect with_town("name", "{before} {slot} (\{x})", "a", town, grammar) == "{expected} (a)"
  expect with_town("place", "\{x} {slot}", "Uned A", "Bala", grammar) == "Uned A y Bala"
}

test "a protected name that begins a phrase takes no capital, in either language" {
  grammar = example.with_all_rows([
    ("protected.csv", "giffgaff"),
    ("places.csv", "giffgaff Arena,giffgaff Arena"),
    ("phrases.csv", "giffgaff Arena,giffgaff Arena"),
    ("nouns.csv", "giffgaff Arena,,giffgaff Arena,,feminine"),
  ])

  kind = each("place", "phrase", "item")
  both = "giffgaff Arena: giffgaff Arena"
  expect outcome(kind, `{x}: {X}`, "giffgaff Arena", grammar, english: `{x}: {X}`)
    == written(both, both)
}

test "a protected name's own Y isn't taken for the article" {
  expect filled("name", `i {x}`, "Y Lolfa") == "i Y Lolfa / Y Lolfa"
  grammar = example.with_rows("protected.csv", "Y Lolfa")
  expect outcome("place", `i {x}`, "Y Lolfa", grammar) == written("i Y Lolfa", "Y Lolfa")
}

test "an exception can't alter a protected name" {
  grammar = example.with_rows("exceptions.csv", each("i Tesco,o Desco,", "i Tesco,i-Tesco,"))
  expect outcome("place", `i {x}`, "Tesco", grammar) == written("i Tesco", "Tesco")
}

test "an exception may join its two words" {
  grammar = example.with_all_rows([
    ("phrases.csv", "your home,eich cartref"),
    ("exceptions.csv", "i eich,i'ch,"),
  ])

  expect outcome("phrase", `i {x}`, "your home", grammar) == written("i'ch cartref", "Your home")
}

test "an invisible character doesn't stop a mutation" {
  expected = written("ym Mangor", "Bangor")
  pasted = example.edited("places.csv", "Bangor,Bangor", "Bangor,\u{200b}Bangor")
  expect outcome("place", `yn[in] {x}`, "Bangor", pasted) == expected
  expect outcome("place", "yn[in] \u{200e}\{x}", "Bangor") == expected
}

test "a notice is held with all of its problems" {
  expect outcome("place", `trwy {x} a {x}`, "Waunfawr")
    == :held([:query("Waunfawr", :pair("a")), :query("trwy", :trigger)])
  expect outcome("name", `{x}`, each("", "a\u{1b}b")) is :held([:bad_data(_)])
}

test "a figure that's read with a w waits for its exception" {
  grammar = example.edited("exceptions.csv", "a wyth,ac wyth", "o wyth,o wyth")
  expect outcome("time", `a {x}`, "8:00", grammar) == :held([:query("08:00", :pair("a"))])
}
