// What counts as the same figure. same_figures.tests tries each place where figures are compared.
import ./same_figures { are_same }

test are_same {
  "Bangor", "Bangor"                        => true
  "yr A55", "the A55"                       => true
  "cyffordd 9 yr A55", "A55 junction 9"     => true
  "y 3ydd llawr", "the 3rd floor"           => true
  "Uned 12A", "Unit 12A"                    => true
  "yr A5", "the A55"                        => false
  "y B55", "the A55"                        => false
  "Uned 12B", "Unit 12A"                    => false
  "Uned 12", "Unit 12A"                     => false
  "digwyddiad 4 diwrnod", "3 day event"     => false
  "digwyddiad tridiau", "3 day event"       => false
  "digwyddiad 3 diwrnod", "three day event" => false
  "1.5 milltir", "15 miles"                 => false
  "5.1 milltir", "1.5 miles"                => false
  "2 fin", "2 bins and 2 bags"              => false
}

test "two numbers are the same figure only if they're equal" (welsh: u16, english: u16) {
  expect are_same("lôn {welsh}", "lane {english}") == (welsh == english)
  expect are_same("{welsh} a {english}", "{english} and {welsh}")
}

test "a postcode's last letters are compared, but not an ending that's only in capitals" {
  expect not are_same("Caernarfon LL55 1SH", "Caernarfon LL55 1SE")
  expect are_same("AR GAU AR Y 1AF AM 7YB", "CLOSED ON THE 1ST AT 7AM")
}

test "a slip in any character of a code is a different figure" {
  code = each("LL55 1SH", "LL551SH", "SY1 1AF", "SW1A 2AA", "A487", "A470T", "12B", "RC114AB")
  expect are_same("yn {code}, heddiw", "today, at {code}")
  for at, byte in code.bytes {
    if byte == ' ' { continue }
    slip = "{code[..at]}{if byte.is_digit() { "9" } else { "Z" }}{code[at + 1..]}"
    expect not are_same("yn {slip}", "at {code}")
  }
}

type Part = Int where 1 <= it <= 12

test "figures that are joined by a mark are compared in order" (first: Part, second: Part) {
  for mark in ["/", ".", ":", ","] {
    for rest in ["", "{mark}2027"] {
      date = "{first}{mark}{second}{rest}"
      expect are_same("tan {date}.", "until {date}, at least")
      expect are_same(date, "{second}{mark}{first}{rest}") == (first == second)
    }
  }
}

test "three or more figures that are joined by hyphens are compared in order, but not two" (
  first: Part,
  second: Part,
) {
  for mark in ["-", "\u{2010}", "\u{2011}"] {
    for rest in ["{mark}2027", "{mark}20{mark}27"] {
      date = "{first}{mark}{second}{rest}"
      expect are_same("tan {date}.", "until {date.replace(mark, "-")}, at least")
      expect are_same(date, "{second}{mark}{first}{rest}") == (first == second)
      expect not are_same(date, date.replace(mark, " "))
    }

    expect are_same("{first}{mark}{second}, 2027", "2027: {second} to {first}")
  }
}

test "each part of a hyphenated figure keeps its sign and its unit" {
  expect are_same("1af-3-2027 a 7yb-9yb-1yh", "7am-9am-1pm and 1st-3-2027")
  expect not are_same("7yb-9yb-1yh", each("7am-9pm-1pm", "9am-7am-1pm"))
  expect not are_same("£1-£2-£3", each("£2-£1-£3", "£1-2-£3"))
  expect not are_same("1%-2%-3%", "2%-1%-3%")
}

test "a word or a space ends a hyphenated figure" {
  expect are_same(each("1-3-Mai-2027", "1-3- 2027", "1-3, 2027-"), "2027 3 1")
  expect are_same("1-3 -2027", "-2027 3 1")
}

pub const signs: List<Text> = ["", "-", "£", "-£"]
const numbers: List<Text> = ["1", "2", "1½", "1¼", "2½", "½", "¾", "⅓", "1.5"]

pub const units: List<Text> = [
  "", "m", "m²", "m³", "²", "³", "km²", "C", "°", "°C", "°F", "£", "€", "$", "%",
]

// Each of these is a different figure.
fn all_figures() -> List<Text> {
  signs.flat_map(sign => numbers.flat_map(number => units.map(unit => sign + number + unit)))
}

test "no two figures are taken for each other, wherever they stand in a sentence" {
  (before, after) = each(("", ""), ("tua ", " heddiw"), ("x (", "), y"), ("\"", "\"."), ("x:", ";"))
  var seen = Set<List<Figure>>()
  for figure in all_figures() {
    expect are_same(before + figure + after, figure)
    expect not are_same(before + figure + after, "")
    expect seen.add(in_line(tokens.split(before + figure + after)).map(found => found.in_english()))
  }
}

test "a hyphen after a word or a figure isn't a minus sign" {
  for figure in all_figures() {
    expect are_same("{figure}-9", "{figure} to 9")
    expect are_same("{figure}–£9", "{figure} to £9")
    expect not are_same("{figure} -9", "{figure} to 9")
    expect not are_same("{figure}-8-9", "{figure}-9-8")
  }

  expect are_same(each("Covid-9", "a.m.-9", "(a)-9", "a - 9", "- 9", "9-"), "9")
}

test "a minus sign is the same however it's typed" {
  minus = each("-", "−", "–", "\u{2010}", "\u{2011}")
  expect are_same("{minus}5", "-5") and not are_same("{minus}5", "5")
  expect are_same("£{minus}5", "-£5") and not are_same("{minus}.5", ".5")
}

test "the letters after a degree sign are a unit of their own, in either case" {
  expect are_same("5°c", "5°C") and not are_same("5°c", "5°p")
}
