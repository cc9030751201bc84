// Text as a list of words and the gaps between them. Grammar changes a notice only by respelling a
// token, so this is the one place that has to leave protected names alone.
import unicode
import ./tables

// What's said of a word, usually by a template, in square brackets after it.
pub type Tag =
  | untagged
  | plain         // [plain]: it isn't the month, place, number or adjective that it looks like.
  | sense(Sense)  // Anything else, such as the "in" of yn[in], picks a row of triggers.csv.
  | conjunction   // It's the "and" that the program puts in a list.

pub type Sense = Text where not it.is_empty()

// Reads what stands between the brackets.
pub fn Tag.parse(text: Str) -> Tag {
  match tables.key(text) {
    "" => :untagged
    "plain" => :plain
    sense => :sense(sense)
  }
}

// The sense that triggers.csv would have for a word with this tag.
pub fn Tag.as_sense(self) -> Str {
  match self {
    :untagged => ""
    :plain => "plain"
    :sense(sense) => sense
    :conjunction => "and"
  }
}

pub type Token {
  pub readonly given: Text,  // as it was supplied
  pub readonly text: Text,   // as it will be printed
  pub readonly is_word: Bool,
  pub readonly is_protected: Bool,
  pub readonly is_name: Bool = false,  // protected as part of a name, and not just for its digits
  pub tag: Tag = :untagged,
}
  claim if @is_protected { @text == @given }
  // A figure is never respelled.
  claim if @given.bytes.any(byte => byte.is_digit()) { @is_protected }

// Marks it as part of a name.
pub fn Token.protect(edit self) {
  claim @is_protected and @given == old @given

  @text = @given
  @is_protected = true
  @is_name = true
}

pub fn Token.respell(edit self, text: Str) {
  claim @is_protected == old @is_protected and @given == old @given
  claim @text == if @is_protected { @given } else { text }

  if not @is_protected { @text = text }
}

pub fn Token.key(self) -> Text { tables.key(@text) }

// An apostrophe inside a word starts a new one, so i'r is "i" and then "'r". A figure such as 08:30
// or 1,200 is one word, and any word with a digit in it is protected from the start.
pub fn split(text: Str) -> List<Token> {
  claim printed(result) == text
  claim every token in result { token.text == token.given }

  chars = text.char_list()
  var tokens = List<Token>(), start = 0, end = 0, is_word = false
  for at, c in chars {
    invariant 0 <= start <= end and start <= text.size and printed(tokens) == text.bytes[..start]

    in_word = is_in_word(chars, at)
    if start < end and (in_word != is_word or (in_word and is_apostrophe(c))) {
      tokens.push(new_token(text[start..end], is_word))
      start = end
    }

    end += c.utf8_size()
    is_word = in_word
  }

  if start < text.size { tokens.push(new_token(text[start..], is_word)) }
  tokens
}

pub fn join(tokens: [Token]) -> Text {
  claim result == printed(tokens)

  var text = ""
  for token in tokens { text.add(token.text) }
  text
}

pub spec fn printed(line: [Token]) -> [u8] { line.flat_map(token => token.text.bytes) }

fn new_token(text: Str, is_word: Bool) -> Token {
  Token { given: text, text, is_word, is_protected: text.bytes.any(byte => byte.is_digit()) }
}

fn is_in_word(chars: [Char], at: Size) -> Bool {
  c = chars[at]
  if is_word_char(c) { return true }
  before = chars.get(at - 1) else return false
  after = chars.get(at + 1) else return false
  if is_apostrophe(c) { return is_word_char(before) and unicode.is_letter(after) }
  c is '.' | ',' | ':' | '/' and before.is_digit() and after.is_digit()
}

// The range is the accents that are typed after their letter.
fn is_word_char(c: Char) -> Bool {
  unicode.is_letter(c) or c.is_digit() or c is '\u{300}'..='\u{36f}'
}

pub fn is_apostrophe(c: Char) -> Bool { c is '\'' | '’' }

// Every token is still in its place, and each protected one reads as it did.
pub spec fn keeps_protected(before: [Token], after: [Token]) -> Bool {
  after.size == before.size and every at in 0..before.size {
    after[at].given == before[at].given
      and (not before[at].is_protected
        or (after[at].is_protected and after[at].text == before[at].text))
  }
}
