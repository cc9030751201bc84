// Items and quantities in a notice, whose words follow their noun's gender.
import server/scenarios { run_command, write_file }
import ./command { printed, run_on, template, with_files }
import ./example
import ./filling { filled, outcome }

test "a noun's gender is applied across its phrase" {
  expect filled("item", `y {x}`, "green cart") == "y gert werdd / Green cart"
  expect filled("item", `y {x}`, "green bin") == "y bin gwyrdd / Green bin"
  expect filled("item", `y {x}`, "white carts") == "y certi gwynion / White carts"
  expect filled("item", `i {x}`, "extra grey large bag; box")
    == "i sach fawr lwyd ychwanegol a blwch / Extra grey large bag and box"
  expect filled("item", `eu {x}`, "items") == "eu heitemau / Items"
}

test "both languages have each of an item's adjectives" {
  expect filled("item", `{x}`, "extra full white green black large bin")
    == "Bin mawr du gwyrdd gwyn llawn ychwanegol / Extra full white green black large bin"
}

test "a list's first noun is mutated by its own gender" with scenarios {
  templates = template("list", "item", `Rhowch y {x} allan.`, `Put the {x} out.`)
  run_on(templates, "notice,x\nlist,cart; bin\nlist,bin; cart", ran => {
    expect printed(ran) == [
      "Rhowch y gert a bin allan. | Put the cart and bin out.",
      "Rhowch y bin a chert allan. | Put the bin and cart out.",
    ]
  })
}

test "a missing gender holds a notice only where it would show" {
  expect outcome("item", `y {x}`, "caddy") == :held([:query("cadi", :gender)])
  expect outcome("item", `eich {x}`, "brown caddy") == :held([:query("cadi", :gender)])
  expect filled("item", `i {x}`, "extra caddy") == "i gadi ychwanegol / Extra caddy"
  expect filled("item", `y {x}`, "brown caddies") == "y cadis brown / Brown caddies"
}

test "no table gives the gender of a place or a phrase, so it's asked about" {
  expect outcome("place", `y {x}`, "Cardiff") == :held([:query("Caerdydd", :pair("y"))])
  expect outcome("phrase", `y {x}`, "resurfacing") == :held([:query("gwaith", :pair("y"))])
}

fn counted(before: Str, cell: Str) -> Text { filled("quantity", "{before} \{x}", cell) }

test counted {
  "am", "1 miles"            => "am un filltir / One mile"
  "am", "1 month"            => "am un mis / One month"
  "am", "2 days"             => "am ddau ddiwrnod / Two days"
  "at", "2 blue bags"        => "at ddwy sach las / Two blue bags"
  "a", "3 carts"             => "a thair cert / Three carts"
  "a", "6 carts"             => "a chwe chert / Six carts"
  "a", "8 bins"              => "ac wyth bin / Eight bins"
  "a", "11 white boxes"      => "ac 11 o flychau gwynion / 11 white boxes"
  "am", "10 minutes"         => "am ddeng munud / Ten minutes"
  "am", "5 years"            => "am bum mlynedd / Five years"
  "am", "1.5 miles"          => "am 1.5 milltir / 1.5 miles"
  "y", "2 carts"             => "y ddwy gert / Two carts"
  "i'r", "2 bins"            => "i'r ddau fin / Two bins"
  "y", "3 carts"             => "y tair cert / Three carts"
  "tua", "5 caddies; 0 bins" => "tua phum cadi a 0 o finiau / Five caddies and 0 bins"
}

test "a template may name what's counted" {
  expect filled("number of weeks", `am {x}`, "2") == "am ddwy wythnos / Two weeks"
  expect outcome("number of weeks", `{x}`, "2 days") is :held([:bad_data(_)])
  expect outcome("quantity", `{x}`, each("2", "two bags")) is :held([:bad_data(_)])
}

test "a quantity waits for its gender and its number words" {
  expect outcome("quantity", `{x}`, each("1 caddy", "2 caddies"))
    == :held([:query("cadi", :gender)])

  part = each("two", "dwy", "dwy,soft", "two,dau,dwy,soft,singular")
  grammar = example.edited("numbers.csv", part, ",".repeat(part.count(",")))
  expect outcome("quantity", `{x}`, "2 bags", grammar) is :held([:query("2", :form(_, _))])
}

test "an English plural is never made up" {
  grammar = example.edited("nouns.csv", "bag,bags", "bag,")
  expect outcome("quantity", `{x}`, "2 bag", grammar)
    == :held([:query("bag", :form("English plural", "nouns.csv"))])
}

test "a counted noun follows its number's row, and waits if there's none" with scenarios {
  templates = template("t", "number of years", `Ar gau am {x}.`, `Closed for {x}.`)
  with_files(templates, "notice,x\nt,5\nt,02\nt,12\nt,1.50\nt,4", () => {
    four = "4,pedwar,four,pedwar,pedair,none,singular\n"
    write_file("g/numbers.csv", example.file("numbers.csv").replace(four, ""))
    ran = run_command("g d.csv")
    expect printed(ran) == [
      "Ar gau am bum mlynedd. | Closed for five years.",
      "Ar gau am ddwy flynedd. | Closed for two years.",
      "Ar gau am 12 o flynyddoedd. | Closed for 12 years.",
      "Ar gau am 1.50 blwyddyn. | Closed for 1.50 years.",
    ]
    expect ran.exit_code == 1 and ran.stderr.contains("4: give its words in numbers.csv (line 6)")
  })
}
