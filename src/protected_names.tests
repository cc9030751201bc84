import ./example
import ./filling { filled, outcome, written }
import ./letters

// Tries to respell every word, to show which are protected.
fn survivors(text: Str) -> Text {
  names = ProtectedNames.parse("name\nBoots\nTŷ Pawb\nMarks & Spencer\nMarks\neBay\n&")
  var line = tokens.split(text)
  names.protect_in(edit line)
  for edit token in line {
    if token.is_word { token.respell("x") }
  }

  tokens.join(line)
}

test survivors {
  "maes parcio Boots"     => "x x Boots"
  "BOOTS a boots"         => "BOOTS x x"
  "Boots's Bootstrap"     => "Bootsx x"
  "Tŷ Pawb, Tŷ Mawr, Tŷ"  => "Tŷ Pawb, x x, x"
  "Ty\u{302} Pawb"        => "Ty\u{302} Pawb"
  "Marks & Spencer, eBay" => "Marks & Spencer, eBay"
}

test "a name is neither mutated nor given a capital" {
  expect filled("name", `{x} gan {x}`, "blue y Cwm") == "blue y Cwm gan blue y Cwm / blue y Cwm"
  expect filled("name", `{x} {x:none}`, "Abc a") == "Abc a Abc a / Abc a"
}

test "a protected name in the fixed wording is left alone" {
  grammar = example.with_rows("protected.csv", "Bloc A")
  expect outcome("place", `Bloc A {x:none}`, "Abersoch", grammar)
    == written("Bloc A Abersoch", "Abersoch")
}

test "a protected name that begins a phrase takes no capital, in either language" {
  grammar = example.with_all_rows([
    ("protected.csv", "giffgaff"),
    ("places.csv", "giffgaff Arena,giffgaff Arena"),
    ("phrases.csv", "giffgaff Arena,giffgaff Arena"),
    ("nouns.csv", "giffgaff Arena,,giffgaff Arena,,feminine"),
  ])

  kind = each("place", "phrase", "item")
  both = "giffgaff Arena: giffgaff Arena"
  expect outcome(kind, `{x}: {X}`, "giffgaff Arena", grammar, english: `{x}: {X}`)
    == written(both, both)
}

test "a protected name's own Y isn't taken for the article" {
  expect filled("name", `i {x}`, "Y Lolfa") == "i Y Lolfa / Y Lolfa"
  grammar = example.with_rows("protected.csv", "Y Lolfa")
  expect outcome("place", `i {x}`, "Y Lolfa", grammar) == written("i Y Lolfa", "Y Lolfa")
}

test "an exception can't alter a protected name" {
  grammar = example.with_rows("exceptions.csv", each("i Tesco,o Desco,", "i Tesco,i-Tesco,"))
  expect outcome("place", `i {x}`, "Tesco", grammar) == written("i Tesco", "Tesco")
}

test "the last word of a protected name isn't taken for a trigger" {
  grammar = example.with_rows("protected.csv", "Bloc A")
  expect outcome("place", `Bloc A {x}`, "Caernarfon", grammar) == :held([:query("A", :after_name)])
}

test "a list's own \"a\" is a trigger, even where it spells the end of a protected name" {
  grammar = example.with_rows("protected.csv", "Bangor A")
  expect outcome("place", `{x}`, "Bangor; Cardiff", grammar)
    == written("Bangor a Chaerdydd", "Bangor and Cardiff")
}

test "a protected name acts alike on the next field, whichever word it ends in" {
  last = each(example.file("triggers.csv").lines()[1..].map(line => "{line.cut(',').0}") + ["Pawb"])
  name = "Caffi {letters.capitalize(last)}"
  grammar = example.with_rows("protected.csv", name)
  expect outcome("place", "{name} \{x}", "Caernarfon", grammar) is :held([_])
  for (slot, cell, welsh) in [
    (`{x:none}`, "Caernarfon", "Caernarfon"),
    (`{x:soft}`, "Caernarfon", "Gaernarfon"),
    (`{x:none}`, "Waunfawr", "Waunfawr"),
    (`{x:none}`, "Bala", "y Bala"),
  ] {
    expect outcome("place", "{name} {slot}", cell, grammar) == written("{name} {welsh}", cell)
  }
}
