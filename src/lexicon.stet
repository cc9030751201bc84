// Finds listed spellings of one or more words in running text. They may be protected names, a
// template's terms or adjectives.
import ./letters
import ./tokens { Token }

// A spelling was found at tokens[start..end].
pub data Mention { spelling: Text, start: Int, end: Int }

pub fn Mention.is_tagged_plain(self, line: [Token]) -> Bool {
  line[@start..@end].any(token => token.tag is :plain)
}

// Spellings are filed under all of their words, since thousands may begin with one such as Ffordd.
// `most_words` gives the length of the longest spelling that begins with each word.
pub type Lexicon {
  by_words: Map<List<Text>, List<Text>> = Map(),
  most_words: Map<Text, Int> = Map(),
}
  claim every keys, _ in @by_words {
    keys.size > 0 and (@most_words.get(keys[0]) else 0) >= keys.size
  }

pub fn Lexicon.new() -> Lexicon { Lexicon {} }

// The words of some text, in the form in which they're looked up.
pub spec fn word_keys(line: [Token]) -> [Text] {
  line.filter(token => token.is_word).map(token => token.key())
}

pub spec fn Lexicon.lists(self, keys: [Text], spelling: Str) -> Bool {
  any listed, spellings in @by_words { listed == keys and spellings.has(spelling) }
}

// A spelling that has no words, such as "&", needn't be listed, since only words are respelled.
pub spec fn Lexicon.has(self, spelling: Str) -> Bool {
  word_keys(tokens.split(spelling)).size == 0 or @lists(word_keys(tokens.split(spelling)), spelling)
}

pub fn Lexicon.add(edit self, spelling: Str) {
  claim @has(spelling)
  claim every keys: List<Text> {
    every other: Text {
      if (old self).lists(keys, other) { @lists(keys, other) }
    }
  }

  keys = tokens.split(spelling).filter(token => token.is_word).map(token => token.key())
  edit most = @most_words.get_or_insert(keys.first() else return, 0)
  most = max(most, keys.size)
  @by_words.get_or_insert(keys, []).push_unique(spelling)
}

// Punctuation and case don't matter, except that a word in lower case isn't taken for a spelling
// that has a capital. So Boots is found in "BOOTS", and not in "boots".
pub spec fn Lexicon.is_in(self, line: [Token], mention: Mention) -> Bool {
  0 <= mention.start < mention.end <= line.size
    and line[mention.start].is_word
    and line[mention.end - 1].is_word
    and @lists(word_keys(line[mention.start..mention.end]), mention.spelling)
    and (not letters.has_capital(mention.spelling) or any at in mention.start..mention.end {
      line[at].is_word and letters.has_capital(line[at].text)
    })
}

pub fn Lexicon.mentions(self, line: [Token]) -> List<Mention> {
  claim every mention: Mention {
    if @is_in(line, mention) { result.has(mention) }
  }

  var found = List<Mention>()
  for start in 0..line.size {
    invariant every mention: Mention {
      if @is_in(line, mention) and mention.start < start { found.has(mention) }
    }

    found.append(@mentions_from(line, start))
  }

  found
}

pub fn Lexicon.mentions_from(self, line: [Token], start: Int) -> List<Mention> {
  require 0 <= start < line.size
  claim every mention: Mention {
    if @is_in(line, mention) and mention.start == start { result.has(mention) }
  }

  if not line[start].is_word { return [] }
  prove every end in start + 1..=line.size {
    word_keys(line[start..end]).first() == line[start].key()
  }

  most = @most_words.get(line[start].key()) else return []
  var found = List<Mention>(), keys = List<Text>(), is_capitalized = false
  for at in start..line.size {
    invariant keys == word_keys(line[start..at])
    invariant is_capitalized == any before in start..at {
      line[before].is_word and letters.has_capital(line[before].text)
    }

    invariant every mention: Mention {
      if @is_in(line, mention) and mention.start == start and mention.end <= at {
        found.has(mention)
      }
    }

    prove every end in at + 1..=line.size {
      if line[end - 1].is_word { word_keys(line[start..end]).size > keys.size }
    }

    if keys.size == most { break }
    if not line[at].is_word { continue }
    keys.push(line[at].key())
    is_capitalized = is_capitalized or letters.has_capital(line[at].text)
    spellings = @by_words.get(keys) else continue
    spec earlier = found
    for index, spelling in spellings {
      invariant every mention in earlier { found.has(mention) }
      invariant every done in spellings[..index] {
        if is_capitalized or not letters.has_capital(done) {
          found.has(Mention { spelling: done, start, end: at + 1 })
        }
      }

      if is_capitalized or not letters.has_capital(spelling) {
        found.push(Mention { spelling, start, end: at + 1 })
      }
    }
  }

  found
}
