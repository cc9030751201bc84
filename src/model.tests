// Checks whole notices on generated data, against Welsh that's written out by hand below. Nothing
// here uses the program's grammar.
import time
import ./batch { Sheet }
import ./example
import ./filling { written }
import ./grammar
import ./missing_facts
import ./notices { Bilingual, Outcome }
import ./templates

table Town  | english: Str | after_to: Str  | after_in: Str    | after_and: Str | after_comma: Str {
  bangor    | "Bangor"     | "i Fangor"     | "ym Mangor"      | "a Bangor"     | "Bangor"
  cardiff   | "Cardiff"    | "i Gaerdydd"   | "yng Nghaerdydd" | "a Chaerdydd"  | "Caerdydd"
  chwilog   | "Chwilog"    | "i Chwilog"    | "yn Chwilog"     | "a Chwilog"    | "Chwilog"
  dolgellau | "Dolgellau"  | "i Ddolgellau" | "yn Nolgellau"   | "a Dolgellau"  | "Dolgellau"
  gwynedd   | "Gwynedd"    | "i Wynedd"     | "yng Ngwynedd"   | "a Gwynedd"    | "Gwynedd"
  llanberis | "Llanberis"  | "i Lanberis"   | "yn Llanberis"   | "a Llanberis"  | "Llanberis"
  rhuthun   | "Rhuthun"    | "i Ruthun"     | "yn Rhuthun"     | "a Rhuthun"    | "Rhuthun"
  pwllheli  | "Pwllheli"   | "i Bwllheli"   | "ym Mhwllheli"   | "a Phwllheli"  | "Pwllheli"
  tywyn     | "Tywyn"      | "i Dywyn"      | "yn Nhywyn"      | "a Thywyn"     | "Tywyn"
  barmouth  | "Barmouth"   | "i Abermaw"    | "yn Abermaw"     | "ac Abermaw"   | "Abermaw"
  mold      | "Mold"       | "i'r Wyddgrug" | "yn yr Wyddgrug" | "a'r Wyddgrug" | "yr Wyddgrug"
  tesco     | "Tesco"      | "i Tesco"      | "yn Tesco"       | "a Tesco"      | "Tesco"
  pontio    | "Pontio"     | "i Pontio"     | "yn Pontio"      | "a Pontio"     | "Pontio"
}

// One to ten of each, after "at".
const white_carts = [
  "un gert wen", "ddwy gert wen", "dair cert wen", "bedair cert wen", "bum cert wen",
  "chwe chert wen", "saith cert wen", "wyth cert wen", "naw cert wen", "ddeg cert wen",
]

const english_numbers = [
  "one", "two", "three", "four", "five", "six", "seven", "eight", "nine", "ten",
]

// These begin with 1 January 2001, which was a Monday.
const days = [
  ("Llun", "Monday"),
  ("Mawrth", "Tuesday"),
  ("Mercher", "Wednesday"),
  ("Iau", "Thursday"),
  ("Gwener", "Friday"),
  ("Sadwrn", "Saturday"),
  ("Sul", "Sunday"),
]

const months = [
  ("Ionawr", "January"),
  ("Chwefror", "February"),
  ("Mawrth", "March"),
  ("Ebrill", "April"),
  ("Mai", "May"),
  ("Mehefin", "June"),
  ("Gorffennaf", "July"),
  ("Awst", "August"),
  ("Medi", "September"),
  ("Hydref", "October"),
  ("Tachwedd", "November"),
  ("Rhagfyr", "December"),
]

type DaysOn = Int where 0 <= it <= 2_900_000

data Delivery { from: Town, to: Town, also: Town, days_on: DaysOn, count: u64 }

const template = """
  [delivery]
  from = place
  to = place
  date = date
  load = quantity
  cy: Yn[in] \{from} ar \{date}: hyd at \{load} i \{to}.
  en: Up to \{load} to \{to}, on \{date} in \{from}.
  """

fn Delivery.date(self) -> time.Date {
  time.Date.of(2001, 1, 1)?.plus_days(@days_on) else panic("that's before the year 9999")
}

fn Delivery.row(self) -> Text {
  "delivery,{@from.english},{@to.english};{@also.english},{@date()},{@count} white carts\n"
}

fn Delivery.expected(self) -> Bilingual {
  date = @date()
  (day, month) = (days[@days_on % 7], months[date.month - 1])
  var welsh_load = "{@count} o gerti gwynion", english_load = "{@count} white carts"
  if 1 <= @count <= 10 {
    welsh_load = white_carts[Int(@count) - 1]
    english_load =
      "{english_numbers[Int(@count) - 1]} white cart{if @count == 1 { "" } else { "s" }}"
  }

  welsh_date = "ddydd {day.0} {date.day} {month.0} {date.year}"
  english_date = "{day.1} {date.day} {month.1} {date.year}"
  Bilingual {
    welsh: "Y{@from.after_in[1..]} ar {welsh_date}: hyd at {welsh_load} {@to.after_to} {@also.after_and}.",
    english: "Up to {english_load} to {@to.english} and {@also.english}, on {english_date} in {@from.english}.",
  }
}

fn outcomes(deliveries: [Delivery], tables: grammar.Grammar) -> List<Outcome> {
  rows = deliveries.map(delivery => delivery.row()).join("")
  sheet = Sheet.parse("d.csv", "notice,from,to,date,load\n{rows}")
  batch.merge(sheet, templates.parse(template), tables).map(notice => notice.outcome)
}

fn all_expected(deliveries: [Delivery]) -> List<Outcome> {
  deliveries.map(delivery => Outcome.written([delivery.expected()]))
}

// Between them, these have every town in every place, every day and month, and each count to 12.
fn tour() -> List<Delivery> {
  List.filled_by(13, at => Delivery {
    from: Town.all[at],
    to: Town.all[(at + 1) % 13],
    also: Town.all[(at + 2) % 13],
    days_on: 32 * at,
    count: u64(at),
  })
}

test "both languages state the data's dates, places and quantities" (deliveries: List<Delivery>) {
  expect outcomes(deliveries, example.tables()) == all_expected(deliveries)
}

expect outcomes(tour(), example.tables()) == all_expected(tour())

test "both languages state each time of the day" {
  tables = example.tables()
  for hour in 0..24 {
    for minute in 0..60 {
      clock = "{hour.zero_pad(2)}:{minute.zero_pad(2)}"
      cell = if minute % 2 == 0 { clock } else { "{hour}:{minute.zero_pad(2)}" }
      expect filling.outcome("time", `i {x}`, cell, tables, english: `to {x}`)
        == written("i {clock}", "to {clock}")
    }
  }
}

test "both languages state a fraction's digits" (whole: u64, zeros: Few, digits: u32) {
  figure = "{whole}.{"0".repeat(zeros)}{digits}"
  expect filling.outcome("number of miles", `i {x}`, figure, english: `to {x}`)
    == written("i {figure} milltir", "to {figure} miles")
}

type Few = Int where 0 <= it <= 3

fn expect_list(first: Town, middle: [Town], last: Town) {
  var welsh = "{first.after_to}", english = "to {first.english}", cell = "{first.english}"
  for town in middle {
    welsh.add(", {town.after_comma}")
    english.add(", {town.english}")
    cell.add("; {town.english}")
  }

  expect filling.outcome("place", `i {x}`, "{cell}; {last.english}", english: `to {x}`)
    == written("{welsh} {last.after_and}", "{english} and {last.english}")
}

test "both languages have all of a list" (first: Town, middle: List<Town>, last: Town) {
  expect_list(first, middle, last)
}

test "both languages have all of a list that has every town" {
  expect_list(:bangor, Town.all, :bangor)
}

table Load | english: Str  | after_the: Str    | after_and: Str     | after_comma: Str {
  cart     | "white cart"  | "y gert wen"      | "a chert wen"      | "cert wen"
  bag      | "large bag"   | "y sach fawr"     | "a sach fawr"      | "sach fawr"
  bin      | "white bin"   | "y bin gwyn"      | "a bin gwyn"       | "bin gwyn"
  carts    | "white carts" | "y certi gwynion" | "a cherti gwynion" | "certi gwynion"
}

test "each noun of a list follows its own gender" (first: Load, middle: List<Load>, last: Load) {
  names = [first.english] + middle.map(load => load.english)
  welsh = [first.after_the] + middle.map(load => load.after_comma)
  cell = "{names.join("; ")}; {last.english}"
  expect filling.outcome("item", `y {x}`, cell, english: `the {x}`)
    == written("{welsh.join(", ")} {last.after_and}", "the {names.join(", ")} and {last.english}")
}

test "blanking any one fact holds deliveries back, and never changes one" {
  set_time_limit(120s)
  name = each(missing_facts.tables_of_facts)
  missing_facts.expect_held_or_unchanged(
    name,
    missing_facts.with_each_cell_blank(name),
    all_expected(tour()),
    tables => outcomes(tour(), tables),
  )
}

table Snippet    | text: Str {
  field          | `{x}`
  softened       | `{X:soft}`
  name           | `{name:nasal}`
  to             | "i"
  inside         | "yn[in]"
  also           | "a"
  article        | "y"
  joined_article | "i'r"
  adjective      | "gwyn"
  comma          | ","
  figure         | "8"
}

table Value       | kind: Str  | cell: Str {
  place           | "place"    | "Bala; Tesco car park; Tŷ Pawb"
  protected_first | "place"    | "Tŷ Pawb; Mold"
  item            | "item"     | "large caddy"
  quantity        | "quantity" | "2 green carts; 8 bins"
  clock           | "time"     | "8:00"
  marks           | "name"     | "'…"
}

test "whatever the wording around it, a protected name comes through whole" (
  snippets: List<Snippet>,
  value: Value,
  name: Firm,
) {
  wording = (snippets.map(snippet => snippet.text) + [`; {x}; {name}`]).join(" ")
  paragraph = filling.paragraph(wording, wording.replace(":soft", "").replace(":nasal", ""))
  fields: [(Str, Str, Str)] = [("x", value.kind, value.cell), ("name", "name", name.text)]
  outcome = filling.fill(fields, paragraph) catch fault {
    expect fault.message.contains("follows another field")
    return
  }

  :written([notice]) = outcome else return
  for line in [notice.welsh, notice.english] {
    expect line.count(name.text) == 1 + snippets.count(snippet => snippet is :name)
    expect line.count("Tŷ Pawb") == value.cell.count("Tŷ Pawb") * wording.lower_ascii().count(`{x`)
  }
}

table Firm     | text: Str {
  mutable      | "Capita"
  lower_case   | "giffgaff"
  with_article | "Y Lolfa"
}
