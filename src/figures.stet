// Compares the figures, such as 08:30 or A487, in the translator's Welsh and English.
import ./problems { Problem }
import ./tokens { Token }

// They're sorted, since the languages may give them in different orders.
pub fn in_line(line: [Token]) -> List<Text> {
  line.filter_map(token => figure(token.text)).sorted()
}

// Leaves out the letters after a figure, which differ in 1af and 1st, but not those in A487 or 12B.
fn figure(word: Str) -> Text? {
  end = (try word.bytes.find_last_where(byte => byte.is_digit())) + 1
  if word[end..].bytes is ['A'..='Z'] { word } else { word[..end] }
}

pub fn are_same(welsh: Str, english: Str) -> Bool {
  if not has_digit(welsh) and not has_digit(english) { return true }
  in_line(tokens.split(welsh)) == in_line(tokens.split(english))
}

// Holds back the notice that would have used this translation.
pub fn require_same(welsh: Str, english: Str) {
  claim succeeds == are_same(welsh, english)

  if not are_same(welsh, english) { fail Problem.query(welsh, :figures(english)) }
}

pub fn has_digit(text: Str) -> Bool { text.bytes.any(byte => byte.is_digit()) }
