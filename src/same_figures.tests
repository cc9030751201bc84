// Builds figures from their parts. Wherever two stand side by side, they pass just when every part
// is the same.
import ./example
import ./figures
import ./filling { paragraph }
import ./grammar { Grammar }
import ./tables
import ./tokens

const signs: List<Text> = ["", "-", "£", "-£"]
const numbers: List<Text> = ["1", "2", "1½", "1¼", "2½", "½", "¾", "⅓", "1.5"]

const units: List<Text> = [
  "", "m", "m²", "m³", "²", "³", "km²", "C", "°", "°C", "°F", "£", "€", "$", "%",
]

// Each of these is a different figure.
fn all_figures() -> List<Text> {
  signs.flat_map(sign => numbers.flat_map(number => units.map(unit => sign + number + unit)))
}

test "no two figures are taken for each other, wherever they stand in a sentence" {
  (before, after) = each(("", ""), ("tua ", " heddiw"), ("x (", "), y"), ("\"", "\"."), ("x:", ";"))
  var seen = Set<List<Text>>()
  for figure in all_figures() {
    expect figures.are_same(before + figure + after, figure)
    expect not figures.are_same(before + figure + after, "")
    expect seen.add(figures.in_english(figures.in_line(tokens.split(before + figure + after))))
  }
}

test "a hyphen after a word or a figure isn't a minus sign" {
  for figure in all_figures() {
    expect figures.are_same("{figure}-9", "{figure} to 9")
    expect figures.are_same("{figure}–£9", "{figure} to £9")
    expect not figures.are_same("{figure} -9", "{figure} to 9")
    expect not figures.are_same("{figure}-8-9", "{figure}-9-8")
  }

  expect figures.are_same(each("Covid-9", "a.m.-9", "(a)-9", "a - 9", "- 9", "9-"), "9")
}

test "a minus sign is the same however it's typed" {
  minus = each("-", "−", "–", "\u{2010}", "\u{2011}")
  expect figures.are_same("{minus}5", "-5") and not figures.are_same("{minus}5", "5")
  expect figures.are_same("£{minus}5", "-£5") and not figures.are_same("{minus}.5", ".5")
}

test "the letters after a degree sign are a unit of their own, in either case" {
  expect figures.are_same("5°c", "5°C") and not figures.are_same("5°c", "5°p")
}

type Verdict = written | held | stopped

// The fields x and y are names, and are printed again at the end.
fn verdict(
  welsh: Str,
  english: Str,
  x: Str,
  y: Str,
  grammar: Grammar = example.tables(),
) -> Verdict {
  paragraphs = paragraph(": {welsh}", ": {english}") + paragraph(`{x}, {y}`, `{x}, {y}`)
  notice = filling.fill([("x", "name", x), ("y", "name", y)], paragraphs, grammar) catch _ {
    return :stopped
  }

  if notice is :written(_) { :written } else { :held }
}

test "a slip in one part stops the run, or holds the notice if it's around a field" {
  set_time_limit(120s)
  grammar = example.tables()
  parts: List<List<Text>> = [signs, ["", "½", "¼"], units]
  slipped = each(0..parts.size)
  var ours: List<Text> = each([["", "", ""], ["-", "½", "m²"], ["£", "", "°C"]])
  for ours_part in parts[slipped] {
    ours[slipped] = ours_part
    for their_part in parts[slipped] {
      var theirs = copy ours
      theirs[slipped] = their_part
      for (number, if_different) in [("5", Verdict.stopped), (`{x}`, Verdict.held)] {
        welsh = ours[0] + number + ours[1] + ours[2]
        english = theirs[0] + number + theirs[1] + theirs[2]
        expect (welsh, english, verdict(welsh, english, "5", "y", grammar))
          == (welsh, english, if ours == theirs { :written } else { if_different })
      }
    }
  }
}

test verdict {
  // A hyphen after a field isn't a minus sign.
  `{x}-{y}`, `{x} to {y}`, "7", "9"       => :written
  `{x}-9`, `{x} to 9`, "7", "y"           => :written
  `7-{x}`, `7 to {x}`, "9", "y"           => :written
  `{x}°C-9°C`, `{x}°C to 9°C`, "7", "y"   => :written
  `{x}%-{y}%`, `{x}% to {y}%`, "7", "9"   => :written
  `{x}€-9€`, `{x}€ to 9€`, "7", "y"       => :written
  `{x}, -{y}`, `{x} to {y}`, "7", "9"     => :held
  // The data may give any part of the figure.
  `{x}C`, `{x}F`, "5°", "y"               => :held
  `{x}²`, `{x}³`, "10m", "y"              => :held
  `{x}m`, `{x}km`, "½", "y"               => :held
  `-{x}`, `{x}`, "£5", "y"                => :held
  `£{x}`, `€{x}`, "-5", "y"               => :held
  `1{x}`, `1, {x}`, "½", "y"              => :held
  `{x}°{y}`, `{x}°, {y}`, "5", "C"        => :held
  `{x}{y}`, `{y}{x}`, "-", "5"            => :held
  `-{x}°C`, `{x}`, "Jones", "y"           => :written
  // A fraction after a field is compared, whatever the field holds.
  `{x}½`, `{x} ½`, "1", "y"               => :held
  `{x}½`, `{x}¼`, "Jones", "y"            => :held
  `{x} ½`, `{x} ¼`, "1", "y"              => :stopped
  // The mark sets a unit aside, but not a fraction or a minus sign.
  `5 gradd`, `5°C[plain]`, "x", "y"       => :written
  `5 gradd`, `5°[plain]`, "x", "y"        => :written
  `10 metr`, `10m²[plain]`, "x", "y"      => :written
  `1½ ewro`, `1½€[plain]`, "x", "y"       => :written
  `{x} gradd`, `{x}°C[plain]`, "5", "y"   => :written
  `{x} ewro`, `{x}€[plain]`, "5", "y"     => :written
  `£{x} miliwn`, `£{x}m[plain]`, "5", "y" => :written
  `5 gradd`, `-5°C[plain]`, "x", "y"      => :stopped
  `1 metr`, `1½m[plain]`, "x", "y"        => :stopped
  `{x} metr`, `{x}½m[plain]`, "1", "y"    => :held
}

test "a number word, an exception or a trigger's form can't bring in a fraction" {
  (file, part, slip) = each(
    ("numbers.csv", "two,dau,dwy", "two,dau ½,dwy"),
    ("exceptions.csv", "nos da,nos da", "nos da,nos ½ da"),
    ("triggers.csv", "tuag before", "tuag ½ before"),
  )
  expect example.edited(file, part, slip) fails tables.Fault { .. }
}
