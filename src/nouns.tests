import ./example

fn described(description: Str) -> Thing { example.tables().nouns.thing(description) }

test "a description is adjectives and then a noun" {
  thing = described("Large green Food Bins")
  expect thing.is_plural and thing.adjectives.size == 2
  expect (thing.english(), thing.welsh_noun()) == ("large green food bins", "biniau bwyd")
  expect described("green skip") fails :query("skip", :translation(_))
  expect described("purple bag") fails :query("purple bag", :translation(_))
}

test "a noun that's waiting for its Welsh isn't pieced together from other words" {
  nouns = example.with_rows("nouns.csv", "black box,black boxes,,,").nouns
  noun = each("black box", "Black Boxes")
  expect nouns.thing(each("", "large ") + noun) fails :query(_, :translation("nouns.csv"))
  expect nouns.thing("blue box").welsh_noun() == "blwch"
}

test "a noun that's waiting for its English plural isn't pieced together from other words" {
  nouns =
    example.with_rows("nouns.csv", "black box,,blwch ailgylchu,blychau ailgylchu,masculine").nouns
  expect nouns.thing(each("", "large ") + "black boxes") fails :query(
    "black box",
    :form("English plural", "nouns.csv"),
  )

  expect nouns.thing("blue boxes").welsh_noun() == "blychau"
}

fn first_adjective(description: Str) -> Text {
  thing = described(description)
  thing.agreeing(thing.adjectives[0])
}

test first_adjective {
  "white bin"     => "gwyn"
  "white bag"     => "gwen"
  "white bags"    => "gwynion"
  "white caddies" => "gwynion"
  "extra caddy"   => "ychwanegol"
}

test "a missing gender or form is asked for" {
  expect first_adjective("white caddy") fails :query("cadi", :gender)
  expect example.edited("nouns.csv", "sachau", "").nouns.thing("bags").welsh_noun() fails :query(
    "sach",
    :form("plural", _),
  )

  bag = example.edited("adjectives.csv", "gwerdd", "").nouns.thing("green bag")
  expect bag.agreeing(bag.adjectives[0]) fails :query("gwyrdd", :form("feminine", _))
}

test "a noun or an adjective that can't be understood is a fault" {
  expect example.edited("nouns.csv", "bin,bins", each("bag,bins", "bin,bags")) fails tables.Fault {
    line: 3,
    ..,
  }

  expect example.edited("nouns.csv", "feminine", "f") fails tables.Fault { line: 2, .. }
  expect example.edited("adjectives.csv", "small", "very small") fails tables.Fault { line: 2, .. }
}
