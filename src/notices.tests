import ./example
import ./filling { filled, outcome, written }

test "grammar is applied all along a list" {
  expect filled("place", `yn[in] {x}`, "Bangor; Bala; Criccieth")
    == "ym Mangor, y Bala a Chricieth / Bangor, Bala and Criccieth"
  expect filled("place", `o {x}`, "Llanberis; Mold")
    == "o Lanberis a'r Wyddgrug / Llanberis and Mold"
  expect filled("place", `i {x}`, "Tesco; Abersoch") == "i Tesco ac Abersoch / Tesco and Abersoch"
}

test "a field takes a capital at the start, or where the template asks" {
  expect filled("place", `{x}. {X}, {x}`, "A487") == "Yr A487. Yr A487, yr A487 / The A487"
  expect filled("phrase", `{x:soft}`, "Monday") == "Ddydd Llun / Monday"
}

test "an invisible character doesn't stop a mutation" {
  expected = written("ym Mangor", "Bangor")
  pasted = example.edited("places.csv", "Bangor,Bangor", "Bangor,\u{200b}Bangor")
  expect outcome("place", `yn[in] {x}`, "Bangor", pasted) == expected
  expect outcome("place", "yn[in] \u{200e}\{x}", "Bangor") == expected
}

test "a notice is held with all of its problems" {
  expect outcome("place", `trwy {x} a {x}`, "Waunfawr")
    == :held([:query("Waunfawr", :pair("a")), :query("trwy", :trigger)])
  expect outcome("name", `{x}`, each("", "a\u{1b}b")) is :held([:bad_data(_)])
}
