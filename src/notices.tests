import ./example

// Fills in a paragraph whose one field is x.
fn outcome(kind: Str, welsh: Str, cell: Str, grammar: Grammar = example.tables()) -> Outcome {
  parsed = templates.parse("[t]\nx = {kind}\ncy: {welsh}\nen: \{x}")
  fill(parsed.values()[0], Map.of_pairs([("x", "{cell}")]), grammar)
}

fn filled(kind: Str, welsh: Str, cell: Str) -> Text {
  :written([only]) = outcome(kind, welsh, cell) else panic("{outcome(kind, welsh, cell)}")
  "{only.welsh} / {only.english}"
}

test "grammar is applied all along a list" {
  expect filled("place", `yn[in] {x}`, "Bangor; Bala; Criccieth")
    == "ym Mangor, y Bala a Chricieth / Bangor, Bala and Criccieth"
  expect filled("place", `o {x}`, "Llanberis; Mold")
    == "o Lanberis a'r Wyddgrug / Llanberis and Mold"
  expect filled("place", `i {x}`, "Tesco; Abersoch") == "i Tesco ac Abersoch / Tesco and Abersoch"
}

test "a field takes a capital at the start, or where the template asks" {
  expect filled("place", `{x}. {X}, {x}`, "A487") == "Yr A487. Yr A487, yr A487 / The A487"
  expect filled("phrase", `{x:soft}`, "Monday") == "Ddydd Llun / Monday"
}

test "a name is neither mutated nor given a capital" {
  expect filled("name", `{x} gan {x}`, "blue y Cwm") == "blue y Cwm gan blue y Cwm / blue y Cwm"
  expect filled("name", `{x} {x:none}`, "Abc a") == "Abc a Abc a / Abc a"
}

test "a protected name in the fixed wording is left alone too" {
  grammar = example.edited("protected.csv", "Pontio", "Bloc A")
  expect outcome("place", `Bloc A {x:none}`, "Abersoch", grammar)
    == :written([Bilingual { welsh: "Bloc A Abersoch", english: "Abersoch" }])
}

test "a notice is held with all of its problems" {
  expect outcome("place", `trwy {x} a {x}`, "Waunfawr")
    == :held([:query("Waunfawr", :pair("a")), :query("trwy", :trigger)])
  expect outcome("name", `{x}`, each("", "a\u{1b}b")) is :held([:bad_data(_)])
}

test "a noun's gender is applied across its phrase" {
  expect filled("item", `y {x}`, "green cart") == "y gert werdd / Green cart"
  expect filled("item", `y {x}`, "green bin") == "y bin gwyrdd / Green bin"
  expect filled("item", `y {x}`, "white carts") == "y certi gwynion / White carts"
  expect filled("item", `i {x}`, "extra grey large bag; box")
    == "i sach fawr lwyd ychwanegol a blwch / Extra grey large bag and box"
  expect filled("item", `eu {x}`, "items") == "eu heitemau / Items"
}

test "a missing gender holds a notice only where it would show" {
  expect outcome("item", `y {x}`, "caddy") == :held([:query("cadi", :gender)])
  expect outcome("item", `eich {x}`, "brown caddy") == :held([:query("cadi", :gender)])
  expect filled("item", `i {x}`, "extra caddy") == "i gadi ychwanegol / Extra caddy"
  expect filled("item", `y {x}`, "brown caddies") == "y cadis brown / Brown caddies"
}
