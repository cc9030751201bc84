import server/scenarios
import ./command { printed, run_on, template }
import ./example
import ./filling { filled, outcome, with_town }

test "the template's own adjectives agree with an inserted noun" {
  expect filled("item", `y {x} gwyn llawn`, "bag") == "y sach wen lawn / Bag"
  expect filled("item", `y {x} gwen llawn.`, "boxes") == "y blychau gwynion llawn. / Boxes"
  expect filled("quantity", `{x} mawr bob dydd`, "2 bags") == "Dwy sach fawr bob dydd / Two bags"
  expect filled("item", `{x} gwyn`, "bin; bag") == "Bin a sach wen / Bin and bag"
  expect filled("item", `{x}, gwyn`, "bag") == "Sach, gwyn / Bag"
  expect filled("item", `{x} Tesco`, "bag") == "Sach Tesco / Bag"
}

test "the template's adjective waits for its masculine form" {
  grammar = example.edited("adjectives.csv", "white,gwyn", "white,")
  word = each("gwen", "gwynion")
  expect outcome("item", "\{x} {word}", "bin", grammar)
    == :held([:query(word, :form("masculine", "adjectives.csv"))])
}

test "a word that may be an adjective is asked about, if it would change" {
  expect outcome("item", `{x} coch`, "bag") == :held([:query("coch", :part_of_speech)])
  expect filled("item", `{x} coch`, "bin") == "Bin coch / Bin"
  expect filled("item", `{x} newydd`, "bag") == "Sach newydd / Bag"
  expect filled("item", `{x} tra[plain] bo`, "bag") == "Sach tra bo / Bag"
}

test "an unlisted word between the noun and a listed adjective is asked about" {
  expect outcome("item", `y {x} newydd gwyrdd`, "cart")
    == :held([:query("newydd", :part_of_speech)])
  expect filled("item", `y {x} newydd gwyrdd`, "bin") == "y bin newydd gwyrdd / Bin"
  expect filled("item", `y {x} ger drws gwyn`, "cart") == "y gert ger drws gwyn / Cart"
  expect filled("item", `y {x} fel[plain] bin gwyn`, "cart") == "y gert fel bin gwyn / Cart"
}

// Some of the listed adjectives' forms, and what each mutation makes of them.
const unmutated_adjectives = ["du", "gwyn", "gwen", "gwynion", "MAWR", "ychwanegol", "di-blastig"]

const mutated_adjectives = [
  "ddu", "nu", "wyn", "wen", "ngwen", "wynion", "FAWR", "lawn", "hychwanegol", "ddi-blastig",
]

fn with_plastic_free() -> Grammar {
  example.with_rows("adjectives.csv", "plastic-free,di-blastig,di-blastig,di-blastig")
}

// The word is named, whatever the noun. Once it's marked, it's printed as it's written.
fn expect_held_until_marked(before: Str, adjective: Str, grammar: Grammar) {
  for (kind, cell) in [
    ("item", "bin"),
    ("item", "cart"),
    ("item", "boxes"),
    ("quantity", "2 bags"),
  ] {
    expect outcome(kind, "\{x}{before}{adjective} allan", cell, grammar) is :held([:query(word, _)])
      and word == adjective
    expect outcome(kind, "\{x}{before}{adjective}[plain] allan", cell, grammar) is :written([only])
      and only.welsh.ends_with("{before.last_bytes(1)}{adjective} allan")
  }
}

test "a listed adjective is never printed mutated, unless the noun or the translator says so" {
  grammar = with_plastic_free()
  before = each(" ", " bach ", " bach gwyrdd ", " newydd ")
  for adjective in mutated_adjectives { expect_held_until_marked(before, adjective, grammar) }
}

test "a listed adjective that's joined to the others holds the notice, mutated or not" {
  set_time_limit(120s)
  grammar = with_plastic_free()
  others = each(" gwyrdd", " bach gwyrdd", " newydd", " gwyrdd, coch", " gwyrdd, glas[plain]")
  link = each(", ", ",", " a ", " ac ", " neu ", " NEU ", ", neu ", " a/neu ")
  for adjective in unmutated_adjectives {
    expect_held_until_marked(others + link, adjective, grammar)
  }

  for adjective in mutated_adjectives {
    expect_held_until_marked(others + link, adjective, grammar)
  }
}

test "an adjective that isn't the inserted noun's is left as it's written" {
  rest =
    each(" a sach wen", " a sachau du neu wyn", " yn llawn", ". Du", " a'r du", ", Tesco", " neu")
  expect filled("item", "\{x} gwyrdd{rest}", "cart") == "Cert werdd{rest} / Cart"
}

test "another field, or a trigger, isn't taken for an adjective" {
  grammar = example.with_rows("places.csv", "Glas,Glas")
  expect with_town("item", `{x} gwyrdd a {town}`, "cart", "Glas", grammar) == "Cert werdd a Glas"

  with_can = example.with_rows("adjectives.csv", "bleached,can,can,can")
  expect outcome("item", each(`{x} gan`, `{x} du, gan`), "bin", with_can) is :written(_)
}

test "an adjective that can't be made to agree is held" with scenarios {
  templates = [
    template(
      "or",
      "item",
      `Rhowch y {x} gwyrdd neu gwyn allan.`,
      `Put the green or white {x} out.`,
    ),
    template("mutated", "item", `Rhowch y {x} werdd allan.`, `Put the green {x} out.`),
    template("comma", "item", `Rhowch y {x} bach, du allan.`, `Put the small, black {x} out.`),
    template(
      "marked",
      "item",
      `Rhowch y {x} bach neu fawr[plain] allan.`,
      `Put the small or large {x} out.`,
    ),
    template(
      "other",
      "item",
      `Rhowch y {x} gwyrdd a bagiau du allan.`,
      `Put the green {x} and black bags out.`,
    ),
  ]
  data = "notice,x\nor,cart\nmutated,bin\ncomma,cart\nmarked,cart\nother,cart"
  run_on(templates.join(""), data, ran => {
    expect printed(ran) == [
      "Rhowch y gert fach neu fawr allan. | Put the small or large cart out.",
      "Rhowch y gert werdd a bagiau du allan. | Put the green cart and black bags out.",
    ]
    expect ran.exit_code == 1
    expect ["du", "gwyn", "werdd"].all(word => ran.stderr.contains("\n  {word}: "))
  })
}
