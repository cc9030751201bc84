// Finds names of one or more words in running text.
import ./letters
import ./tables
import ./tokens { Token }

// A name was found at tokens[start..end].
pub data Mention { name: Text, start: Int, end: Int }

pub fn Mention.is_tagged_plain(self, line: [Token]) -> Bool {
  line[@start..@end].any(token => token.tag is :plain)
}

// Names are filed under all of their words, since thousands may begin with one such as Ffordd.
// `most_words` gives the length of the longest name that begins with each word.
pub type Names { by_words: Map<List<Text>, List<Text>> = Map(), most_words: Map<Text, Int> = Map() }
  claim every keys, _ in @by_words {
    keys.size > 0 and (@most_words.get(keys[0]) else 0) >= keys.size
  }

pub fn Names.new() -> Names { Names {} }

// Reads protected.csv.
pub fn Names.parse(text: Str) -> Names {
  claim if succeeds {
    every row in tables.read("protected.csv", text, ["name"]) {
      row.cells.get("name") is some(name) and result.has(name)
    }
  }

  var names = Names.new()
  for row in tables.read("protected.csv", text, ["name"]) { names.add(row.required("name")) }
  names
}

// The words of some text, in the form in which they're looked up.
pub spec fn word_keys(line: [Token]) -> [Text] {
  line.filter(token => token.is_word).map(token => token.key())
}

pub spec fn Names.lists(self, keys: [Text], name: Str) -> Bool {
  any listed, names in @by_words { listed == keys and names.has(name) }
}

// A name that has no words, such as "&", needn't be listed, since only words are respelled.
pub spec fn Names.has(self, name: Str) -> Bool {
  word_keys(tokens.split(name)).size == 0 or @lists(word_keys(tokens.split(name)), name)
}

pub fn Names.add(edit self, name: Str) {
  claim @has(name)
  claim every keys: List<Text> {
    every other: Text {
      if (old self).lists(keys, other) { @lists(keys, other) }
    }
  }

  keys = tokens.split(name).filter(token => token.is_word).map(token => token.key())
  edit most = @most_words.get_or_insert(keys.first() else return, 0)
  most = max(most, keys.size)
  @by_words.get_or_insert(keys, []).push_unique(name)
}

// Punctuation and case don't matter, except that a word in lower case isn't taken for a name that
// has a capital. So Boots is found in "BOOTS", and not in "boots".
pub spec fn Names.is_in(self, line: [Token], mention: Mention) -> Bool {
  0 <= mention.start < mention.end <= line.size
    and line[mention.start].is_word
    and line[mention.end - 1].is_word
    and @lists(word_keys(line[mention.start..mention.end]), mention.name)
    and (not letters.has_capital(mention.name) or any at in mention.start..mention.end {
      line[at].is_word and letters.has_capital(line[at].text)
    })
}

pub fn Names.mentions(self, line: [Token]) -> List<Mention> {
  claim every mention: Mention {
    if @is_in(line, mention) { result.has(mention) }
  }

  var found = List<Mention>()
  for start in 0..line.size {
    invariant every mention: Mention {
      if @is_in(line, mention) and mention.start < start { found.has(mention) }
    }

    found.append(@mentions_from(line, start))
  }

  found
}

pub fn Names.mentions_from(self, line: [Token], start: Int) -> List<Mention> {
  require 0 <= start < line.size
  claim every mention: Mention {
    if @is_in(line, mention) and mention.start == start { result.has(mention) }
  }

  if not line[start].is_word { return [] }
  prove every end in start + 1..=line.size {
    word_keys(line[start..end]).first() == line[start].key()
  }

  most = @most_words.get(line[start].key()) else return []
  var found = List<Mention>(), keys = List<Text>(), is_capitalized = false
  for at in start..line.size {
    invariant keys == word_keys(line[start..at])
    invariant is_capitalized == any before in start..at {
      line[before].is_word and letters.has_capital(line[before].text)
    }

    invariant every mention: Mention {
      if @is_in(line, mention) and mention.start == start and mention.end <= at {
        found.has(mention)
      }
    }

    prove every end in at + 1..=line.size {
      if line[end - 1].is_word { word_keys(line[start..end]).size > keys.size }
    }

    if keys.size == most { break }
    if not line[at].is_word { continue }
    keys.push(line[at].key())
    is_capitalized = is_capitalized or letters.has_capital(line[at].text)
    names = @by_words.get(keys) else continue
    spec earlier = found
    for index, name in names {
      invariant every mention in earlier { found.has(mention) }
      invariant every done in names[..index] {
        if is_capitalized or not letters.has_capital(done) {
          found.has(Mention { name: done, start, end: at + 1 })
        }
      }

      if is_capitalized or not letters.has_capital(name) {
        found.push(Mention { name, start, end: at + 1 })
      }
    }
  }

  found
}

// Wherever one of these names stood in `before`, it's protected in `after`.
pub spec fn Names.are_protected(self, before: [Token], after: [Token]) -> Bool {
  after.size == before.size and every mention: Mention {
    if @is_in(before, mention) {
      every at in mention.start..mention.end { after[at].is_protected }
    }
  }
}

// Protects each of these names wherever it stands in the line.
pub fn Names.protect_in(self, edit line: List<Token>) {
  claim tokens.keeps_protected(old line, line)
  claim @are_protected(old line, line)

  found = @mentions(line)
  for index, mention in found {
    invariant every done in found[..index] {
      every at in done.start..done.end { 0 <= at < line.size and line[at].is_protected }
    }

    protect_all(edit line, mention.start, mention.end)
  }
}

fn protect_all(edit line: List<Token>, start: Int, end: Int) {
  claim tokens.keeps_protected(old line, line)
  claim every at in start..end { 0 <= at < line.size and line[at].is_protected }

  for at in start..end { line[at].protect() }
}

// Returns the listed spelling, if the whole text is one of these names.
pub fn Names.spelling_of(self, text: Str) -> Text? {
  mention = try @mentions(tokens.split(text))
    .first_where(found => { tables.key(found.name) == tables.key(text) })
  mention.name
}

// Returns the names in the English that the Welsh doesn't have.
pub fn Names.missing_from(self, welsh: [Token], english: [Token]) -> List<Mention> {
  kept = @mentions(welsh)
  @mentions(english).filter(mention => not kept.any(other => other.name == mention.name))
}
