// Finds names of one or more words in running text.
import ./letters
import ./tables
import ./tokens { Token }

// A name was found at tokens[start..end].
pub data Mention { name: Text, start: Int, end: Int }

// Names are filed under all of their words, since thousands may begin with one such as Ffordd.
// `most_words` gives the length of the longest name that begins with each word.
pub type Names { by_words: Map<List<Text>, List<Text>> = Map(), most_words: Map<Text, Int> = Map() }

pub fn Names.new() -> Names { Names {} }

pub fn Names.add(edit self, name: Str) {
  keys = tokens.split(name).filter(token => token.is_word).map(token => token.key())
  edit most = @most_words.get_or_insert(keys.first() else return, 0)
  most = max(most, keys.size)
  @by_words.get_or_insert(keys, []).push_unique(name)
}

// Punctuation and case don't matter, except that a word in lower case isn't taken for a name that
// has a capital. So Boots is found in "BOOTS", and not in "boots".
pub fn Names.mentions(self, line: [Token]) -> List<Mention> {
  var found = List<Mention>()
  for start, first in line {
    if not first.is_word { continue }
    most = @most_words.get(first.key()) else continue
    var keys = List<Text>(), is_capitalized = false
    for at in start..line.size {
      if keys.size == most { break }
      if not line[at].is_word { continue }
      keys.push(line[at].key())
      is_capitalized = is_capitalized or letters.has_capital(line[at].text)
      for name in @by_words.get(keys) else [] {
        if is_capitalized or not letters.has_capital(name) {
          found.push(Mention { name, start, end: at + 1 })
        }
      }
    }
  }

  found
}

// Protects each of these names wherever it stands in the line.
pub fn Names.protect_in(self, edit line: List<Token>) {
  for mention in @mentions(line) {
    for at in mention.start..mention.end { line[at].protect() }
  }
}

// Returns the listed spelling, if the whole text is one of these names.
pub fn Names.spelling_of(self, text: Str) -> Text? {
  mention = try @mentions(tokens.split(text))
    .first_where(found => { tables.key(found.name) == tables.key(text) })
  mention.name
}

// Returns the names in the English that the Welsh doesn't have.
pub fn Names.missing_from(self, welsh: [Token], english: [Token]) -> List<Mention> {
  kept = @mentions(welsh)
  @mentions(english).filter(mention => not kept.any(other => other.name == mention.name))
}
