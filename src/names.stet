// Finds names of one or more words in running text.
import ./letters
import ./tables
import ./tokens { Token }

// A name was found at tokens[start..end].
pub data Mention { name: Text, start: Int, end: Int }

type Name { text: Text, keys: List<Text> }

// The names are filed under their first word.
pub type Names { by_first_word: Map<Text, List<Name>> = Map() }

pub fn Names.new() -> Names { Names {} }

pub fn Names.add(edit self, name: Str) {
  keys = tokens.split(name).filter(token => token.is_word).map(token => token.key())
  first = keys.first() else return
  @by_first_word.get_or_insert(first, []).push_unique(Name { text: name, keys })
}

// Punctuation and case don't matter, except that a word in lower case isn't taken for a name that
// has a capital. So Boots is found in "BOOTS", and not in "boots".
pub fn Names.mentions(self, line: [Token]) -> List<Mention> {
  var found = List<Mention>()
  for start, token in line {
    if not token.is_word { continue }
    candidates = @by_first_word.get(token.key()) else continue
    for name in candidates {
      end = match_words(line, start, name.keys) else continue
      is_capitalized = line[start..end].any(word => letters.has_capital(word.text))
      if is_capitalized or not letters.has_capital(name.text) {
        found.push(Mention { name: name.text, start, end })
      }
    }
  }

  found
}

// Returns where these words end, if the line has them from `start` on.
fn match_words(line: [Token], start: Int, keys: [Text]) -> Int? {
  var at = start
  for key in keys {
    while not (try line.get(at)).is_word { at += 1 }
    if line[at].key() != key { return none }
    at += 1
  }

  at
}

// Protects each of these names wherever it stands in the line.
pub fn Names.protect_in(self, edit line: List<Token>) {
  for mention in @mentions(line) {
    for at in mention.start..mention.end { line[at].protect() }
  }
}

// Returns the listed spelling, if the whole text is one of these names.
pub fn Names.spelling_of(self, text: Str) -> Text? {
  mention = try @mentions(tokens.split(text))
    .first_where(found => { tables.key(found.name) == tables.key(text) })
  mention.name
}

// Returns the names in the English that the Welsh doesn't have.
pub fn Names.missing_from(self, welsh: [Token], english: [Token]) -> List<Mention> {
  kept = @mentions(welsh)
  @mentions(english).filter(mention => not kept.any(other => other.name == mention.name))
}
