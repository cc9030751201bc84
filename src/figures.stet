// Compares the figures, such as 08:30 or A487, in the translator's Welsh and English.
import ./letters
import ./problems { Problem }
import ./tokens { Token }

// They're sorted, since the languages may give them in different orders.
pub fn in_line(line: [Token]) -> List<Text> {
  var found = List<Text>()
  for at, token in line {
    follows_code = at >= 2 and line[at - 1].text == " " and is_code(line[at - 2].text)
    if figure(token.text, follows_code) is some(text) { found.push(text) }
  }

  found.sorted()
}

// Leaves out the letters after a figure, which differ in 1af and 1st, but not the capitals that end
// 12B, or a code such as LL55 1SH.
fn figure(word: Str, follows_code: Bool) -> Text? {
  end = (try word.bytes.find_last_where(byte => byte.is_digit())) + 1
  ending = word[end..]
  is_kept = letters.is_all_capitals(ending) and (ending.size == 1 or is_code(word) or follows_code)
  if is_kept { word } else { word[..end] }
}

fn is_code(word: Str) -> Bool { has_digit(word) and letters.has_capital(word) }

pub fn are_same(welsh: Str, english: Str) -> Bool {
  if not has_digit(welsh) and not has_digit(english) { return true }
  in_line(tokens.split(welsh)) == in_line(tokens.split(english))
}

// Holds back the notice that would have used this translation.
pub fn require_same(welsh: Str, english: Str) {
  claim succeeds == are_same(welsh, english)

  if not are_same(welsh, english) { fail Problem.query(welsh, :figures(english)) }
}

pub fn has_digit(text: Str) -> Bool { text.bytes.any(byte => byte.is_digit()) }
