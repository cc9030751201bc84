// The Welsh alphabet, in which eight of the letters are written as pairs.
import unicode

const alphabet: List<Text> = [
  "a", "b", "c", "ch", "d", "dd", "e", "f", "ff", "g", "ng", "h", "i", "j", "k", "l", "ll", "m",
  "n", "o", "p", "ph", "q", "r", "rh", "s", "t", "th", "u", "v", "w", "x", "y", "z",
]

const vowels = ascii_set("aeiouwy")

table is_pair(first: u8, second: u8) -> Bool {
  'c' or 'p' or 'r' or 't' | 'h' => true
  'd'                      | 'd' => true
  'f'                      | 'f' => true
  'l'                      | 'l' => true
  'n'                      | 'g' => true
  _                        | _   => false
}

pub spec fn starts_with_pair(word: Str) -> Bool {
  word.size >= 2
    and (word[0].lower_ascii(), word[1].lower_ascii()) is ('c', 'h')
      | ('d', 'd')
      | ('f', 'f')
      | ('n', 'g')
      | ('l', 'l')
      | ('p', 'h')
      | ('r', 'h')
      | ('t', 'h')
}

// Returns a word's first letter as it's written, with any accent, and the rest of the word.
pub fn split_first(word: Str) -> (Str, Str) {
  claim result.0.bytes + result.1.bytes == word.bytes
  claim if starts_with_pair(word) { result.0.size == 2 }

  size = if word.size >= 2 and is_pair(word[0].lower_ascii(), word[1].lower_ascii()) {
    2
  } else {
    unicode.first_graphemes(word, 1).size
  }

  (word[..size], word[size..])
}

// Returns the name that the tables use for a word's first letter. That's in lower case, and a vowel
// loses its accent.
pub fn initial(word: Str) -> Text {
  claim if starts_with_pair(word) {
    result.bytes == [word[0].lower_ascii(), word[1].lower_ascii()]
  }

  letter = unicode.lower(split_first(word).0)
  if letter.is_ascii() { return letter }
  bare = unicode.nfd(letter)
  if bare.get(0) is some(base) and vowels.has(base) { bare.first_bytes(1) } else { letter }
}

pub fn ends_in_vowel(word: Str) -> Bool {
  last = unicode.graphemes(word).last() else return false
  initial(last).get(0) is some(base) and vowels.has(base)
}

pub fn has_capital(word: Str) -> Bool {
  word.char_list().first() is some(first) and unicode.is_upper(first)
}

// Only the first half of a pair takes a capital, as in Llanelli.
pub fn capitalize(word: Str) -> Text {
  first = word.first_chars(1)
  unicode.upper(first) + word[first.size..]
}

// Accents stay. A letter whose capital is wider, as SS is for ß, is left as it is, since a longer
// word could widen the columns of its whole notice.
pub fn in_capitals(word: Str) -> Text {
  var capitals = ""
  for letter in unicode.graphemes(word) {
    upper = unicode.upper(letter)
    is_as_wide = unicode.display_width(upper) == unicode.display_width(letter)
    capitals.add(if is_as_wide { upper } else { letter })
  }

  capitals
}

// An initial or an abbreviation, such as DVLA, may be read out letter by letter, so its spelling
// doesn't show how it begins.
pub fn is_all_capitals(word: Str) -> Bool { has_capital(word) and not has_small_letter(word) }

pub fn has_small_letter(word: Str) -> Bool { word.char_list().any(c => unicode.is_lower(c)) }

pub fn is_lone_capital(word: Str) -> Bool { has_capital(word) and split_first(word).1.is_empty() }

// Returns a key that sorts text as a Welsh dictionary does, with Lydstep before Llanberis.
pub fn sort_key(text: Str) -> List<Int> {
  var key = List<Int>(), rest = text
  while not rest.is_empty() {
    letter = initial(rest)
    key.push(alphabet.find(letter) else -1)  // Spaces, figures and other marks come first.
    rest = split_first(rest).1
  }

  key
}
