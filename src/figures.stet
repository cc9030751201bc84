// Compares the figures, such as 08:30 or A487, in the translator's Welsh and English.
import ./letters
import ./problems { Problem }
import ./tables
import ./tokens { Token }

const currency_signs: List<Text> = ["£", "€", "$"]

// These differ between the languages, as in 1af and 1st, and add nothing to the figure.
const ordinal_endings: List<Text> = [
  "st", "nd", "rd", "th", "af", "il", "ydd", "edd", "ed", "fed", "eg", "ain",
]

// Any other unit has to be the same in both languages.
table english_unit(unit: Str) -> Str {
  "yb"         => "am"
  "yh" or "yp" => "pm"
  "c"          => "p"
  else         => unit
}

// Returns each figure with its sign and its unit. Three or more that are joined by hyphens are one.
pub fn in_line(line: [Token]) -> List<Text> {
  var found = List<Text>(), at = 0
  while at < line.size {
    end = hyphenated_end(line, at) else (at + 1)
    if has_digit(line[at].text) { found.push(figure_in(line, at, end)) }
    at = end
  }

  found.sorted()
}

// Returns where a figure such as 1-3-2027 ends, if one starts here.
fn hyphenated_end(line: [Token], start: Int) -> Int? {
  if not has_digit(line[start].text) { return none }
  var end = start + 1
  while line[end..] is [gap, next, ..] and is_hyphen(gap.text) and has_digit(next.text) { end += 2 }
  if line[start..end].count(token => token.is_word) >= 3 { end } else { none }
}

// The signs beside it belong to the figures, as in 5%-10% or £5-£10.
fn is_hyphen(gap: Str) -> Bool {
  var bare = gap.trim_prefix("%")
  for sign in currency_signs { bare = bare.trim_suffix(sign) }
  bare is "-" | "\u{2010}" | "\u{2011}"
}

// A [plain] after the figure covers all of its parts.
fn figure_in(line: [Token], start: Int, end: Int) -> Text {
  var parts = List<Text>()
  for at in start..end by 2 {
    parts.push(part_at(line, at, line[at].label == "plain" or line[end - 1].label == "plain"))
  }

  parts.join("-")
}

// A unit is put in lower case, unlike the capitals that end 12B or a code such as LL55 1SH.
fn part_at(line: [Token], at: Size, is_plain: Bool) -> Text {
  word = line[at].text
  (number, ending) = cut_ending(word)
  follows_code = at >= 2 and line[at - 1].text == " " and is_code(line[at - 2].text)
  ends_code =
    letters.is_all_capitals(ending) and (ending.size == 1 or is_code(word) or follows_code)
  var figure: Text = if ends_code { word } else { number }
  if is_plain { return figure }

  unit = tables.key(ending)
  if not ends_code and not ordinal_endings.has(unit) { figure.add(unit) }
  if line.get(at + 1) is some(after) and after.text.starts_with("%") { figure.add("%") }
  for sign in currency_signs {
    if line.get(at - 1) is some(before) and before.text.ends_with(sign) { figure.insert(0, sign) }
  }

  figure
}

// Cuts a figure after its last digit.
fn cut_ending(word: Str) -> (Str, Str) {
  last = word.bytes.find_last_where(byte => byte.is_digit()) else panic("a figure has a digit")
  (word[..last + 1], word[last + 1..])
}

fn is_code(word: Str) -> Bool { has_digit(word) and letters.has_capital(word) }

pub fn are_same(welsh: Str, english: Str) -> Bool {
  if not has_digit(welsh) and not has_digit(english) { return true }
  in_english(in_line(tokens.split(welsh))) == in_english(in_line(tokens.split(english)))
}

// Gives figures the form in which they're compared. They're sorted, since the languages may give
// them in different orders.
pub fn in_english(found: [Text]) -> List<Text> {
  found.map(figure => figure.split('-').map(part => with_english_unit(part)).join("-")).sorted()
}

fn with_english_unit(part: Str) -> Text {
  (number, unit) = cut_ending(part)
  number + english_unit(unit)
}

// Holds back the notice that would have used this translation.
pub fn require_same(welsh: Str, english: Str) {
  claim succeeds == are_same(welsh, english)

  if not are_same(welsh, english) { fail Problem.query(welsh, :figures(english)) }
}

// Holds the notice back if its values and wording make up different hyphenated figures, as they
// would in 1-3-{year} and 3-1-{year}. One language may print a field more often than the other.
pub fn require_same_hyphenated(welsh: [Token], english: [Token]) {
  (ours, theirs) = (hyphenated(welsh), hyphenated(english))
  if Set.of(in_english(ours)) == Set.of(in_english(theirs)) { return }
  fail Problem.query(in_line(welsh).join(" "), :figures(in_line(english).join(" ")))
}

fn hyphenated(line: [Token]) -> List<Text> {
  if not line.any(token => not token.is_word and is_hyphen(token.text)) { return [] }
  in_line(line).filter(figure => figure.has('-'))
}

// Returns true for what stands between a word and an amount of money, as in "tua £5".
pub fn is_space_and_currency(gap: Str) -> Bool {
  gap.strip_prefix(" ") is some(sign) and currency_signs.has(sign)
}

pub fn has_digit(text: Str) -> Bool { text.bytes.any(byte => byte.is_digit()) }
