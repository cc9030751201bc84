// Compares the figures, such as 08:30 or A487, in the translator's Welsh and English.
import ./letters
import ./problems { Problem }
import ./tables
import ./tokens { Token }

const currency_signs: List<Text> = ["£", "€", "$"]

// These differ between the languages, as in 1af and 1st, and add nothing to the figure.
const ordinal_endings: List<Text> = [
  "st", "nd", "rd", "th", "af", "il", "ydd", "edd", "ed", "fed", "eg", "ain",
]

// Any other unit has to be the same in both languages.
table english_unit(unit: Str) -> Str {
  "yb"         => "am"
  "yh" or "yp" => "pm"
  "c"          => "p"
  else         => unit
}

// Returns each figure with its sign and its unit.
pub fn in_line(line: [Token]) -> List<Text> {
  var found = List<Text>()
  for at in 0..line.size {
    if figure_at(line, at) is some(figure) { found.push(figure) }
  }

  found.sorted()
}

// A unit is put in lower case, unlike the capitals that end 12B or a code such as LL55 1SH.
fn figure_at(line: [Token], at: Size) -> Text? {
  word = line[at].text
  (number, ending) = try cut_ending(word)
  follows_code = at >= 2 and line[at - 1].text == " " and is_code(line[at - 2].text)
  ends_code =
    letters.is_all_capitals(ending) and (ending.size == 1 or is_code(word) or follows_code)
  var figure: Text = if ends_code { word } else { number }
  if line[at].label == "plain" { return figure }

  unit = tables.key(ending)
  if not ends_code and not ordinal_endings.has(unit) { figure.add(unit) }
  if line.get(at + 1) is some(after) and after.text.starts_with("%") { figure.add("%") }
  for sign in currency_signs {
    if line.get(at - 1) is some(before) and before.text.ends_with(sign) { figure.insert(0, sign) }
  }

  figure
}

// Cuts a word after its last digit, if it has one.
fn cut_ending(word: Str) -> (Str, Str)? {
  end = (try word.bytes.find_last_where(byte => byte.is_digit())) + 1
  (word[..end], word[end..])
}

fn is_code(word: Str) -> Bool { has_digit(word) and letters.has_capital(word) }

pub fn are_same(welsh: Str, english: Str) -> Bool {
  if not has_digit(welsh) and not has_digit(english) { return true }
  in_english(in_line(tokens.split(welsh))) == in_english(in_line(tokens.split(english)))
}

// Gives figures the form in which they're compared. They're sorted, since the languages may give
// them in different orders.
pub fn in_english(found: [Text]) -> List<Text> {
  found
    .map(figure => {
      (number, unit) = cut_ending(figure) else panic("a figure has a digit")
      number + english_unit(unit)
    })
    .sorted()
}

// Holds back the notice that would have used this translation.
pub fn require_same(welsh: Str, english: Str) {
  claim succeeds == are_same(welsh, english)

  if not are_same(welsh, english) { fail Problem.query(welsh, :figures(english)) }
}

pub fn has_digit(text: Str) -> Bool { text.bytes.any(byte => byte.is_digit()) }
