// Reads the figures in a line, such as 08:30, A487 or -£1½m. same_figures.stet compares them.
import unicode
import ./letters
import ./tables
import ./tokens { Token }

const currency_signs: List<Text> = ["£", "€", "$"]
const hyphens: List<Text> = ["-", "\u{2010}", "\u{2011}"]

// These differ between the languages, as in 1af and 1st, and add nothing to the figure.
const ordinal_endings: List<Text> = [
  "st", "nd", "rd", "th", "af", "il", "ydd", "edd", "ed", "fed", "eg", "ain",
]

// Any other unit has to be the same in both languages.
table english_unit(unit: Str) -> Str {
  "yb"         => "am"
  "yh" or "yp" => "pm"
  "c"          => "p"
  else         => unit
}

// Stands in a line for a field whose value isn't known.
pub const unknown_value = "\u{fffc}"

// What a reader takes a figure to be. It has one component, or three or more that are joined by
// hyphens, as 1-3-2027 has.
pub type Figure { components: List<Component> }

// In -£1½m², the number is -£1½, with its signs, and the unit is m². The 3rd has no unit.
data Component { number: Text, unit: Text }

pub fn Figure.is_hyphenated(self) -> Bool { @components.size > 1 }

// How it's shown in a message.
pub fn Figure.text(self) -> Text { @components.map(each => each.number + each.unit).join("-") }

// The form in which figures are compared, where 7yh is 7pm.
pub fn Figure.in_english(self) -> Figure {
  Figure {
    components: @components.map(each => Component { ..each, unit: english_unit(each.unit) }),
  }
}

// A word, or one of the characters between words. `token` is its place in the line.
data Atom { text: Str, is_word: Bool, is_tagged_plain: Bool, token: Int }

// Where a figure's atoms are. In -£1½m², the signs are -£, the word is 1½m, and ² is its tail.
data Span { start: Int, word: Int, tail: Int, end: Int }

pub fn in_line(line: [Token]) -> List<Figure> {
  atoms = atoms_of(line)
  read_all(atoms, spans_in(atoms))
}

// Leaves out any fraction that's joined to the end of an `unknown_value`.
pub fn apart_from_values(line: [Token]) -> List<Figure> {
  atoms = atoms_of(line)
  apart = spans_in(atoms).filter(span => {
    atoms[span.word].is_word or atoms.get(span.word - 1)?.text != unknown_value
  })

  read_all(atoms, apart)
}

// Returns the figures that a field's value is part of, or is joined to. `is_value` says which of
// the tokens are that value's. A [plain] here sets aside only the ending that the wording adds.
pub fn touching(line: [Token], is_value: [Bool]) -> List<Figure> {
  atoms = atoms_of(line)
  var found = List<Figure>()
  for span in spans_in(atoms) {
    reach = atoms[max(span.start - 1, 0)..min(span.end + 1, atoms.size)]
    if not reach.any(atom => is_value[atom.token]) { continue }
    var end = span.end
    if has_plain_tag(atoms, span) {
      while not is_value[atoms[end - 1].token] and not has_figure(atoms[end - 1].text) { end -= 1 }
    }

    kept = Span { ..span, tail: min(span.tail, end), end }
    found.push(Figure { components: [read(atoms, kept, is_bare: false)] })
  }

  found
}

// Returns just the hyphenated figures. Most lines have none, and aren't read.
pub fn hyphenated(line: [Token]) -> List<Figure> {
  if not (any at in 0..line.size { may_join_figures(line[at..]) }) { return [] }
  in_line(line).filter(figure => figure.is_hyphenated())
}

// A quick test for a gap that has a hyphen, and a figure in or after it.
fn may_join_figures(line: [Token]) -> Bool {
  not line[0].is_word
    and line.first_items(2).any(token => has_figure(token.text))
    and hyphens.any(mark => line[0].text.contains(mark))
}

// Returns true if the text's last character is part of a figure, as in 10m² or ½.
pub fn is_at_end(text: Str) -> Bool {
  line = tokens.split(text)
  atoms = atoms_of(line)
  spans_in(atoms).last()?.end == atoms.size
}

fn atoms_of(line: [Token]) -> List<Atom> {
  var atoms = List<Atom>()
  for at, token in line {
    var rest = token.text[..]
    while not rest.is_empty() {
      text = if token.is_word { rest } else { rest.first_chars(1) }
      rest = rest[text.size..]
      is_tagged_plain = token.tag is :plain and rest.is_empty()
      atoms.push(Atom { text, is_word: token.is_word, is_tagged_plain, token: at })
    }
  }

  atoms
}

fn spans_in(atoms: [Atom]) -> List<Span> {
  var spans = List<Span>(), word = 0
  while word < atoms.size {
    tail = word_end(atoms, word)
    if atoms[word..tail].any(atom => has_figure(atom.text)) {
      spans.push(Span { start: signs_start(atoms, word), word, tail, end: tail_end(atoms, tail) })
    }

    word = tail
  }

  spans
}

// A word runs on through fractions, and across the edge of a field, but not past an apostrophe.
fn word_end(atoms: [Atom], start: Int) -> Int {
  var end = start + 1
  if not atoms[start].is_in_word() { return end }
  while atoms.get(end) is some(next)
      and next.is_in_word()
      and not is_quote(next.text.first_chars(1)) {
    end += 1
  }

  end
}

fn Atom.is_in_word(self) -> Bool { @is_word or has_figure(@text) }

fn tail_end(atoms: [Atom], start: Int) -> Int {
  var end = start
  while atoms.get(end) is some(sign) and is_unit_sign(sign.text) {
    end += 1
    if sign.text == "°"
        and atoms.get(end) is some(next)
        and next.is_word
        and not has_digit(next.text) {
      end += 1
    }
  }

  end
}

fn signs_start(atoms: [Atom], word: Int) -> Int {
  if is_minus(atoms, word - 2) and atoms[word - 1].text == "." { return word - 2 }  // as in -.5
  var start = word
  if is_minus(atoms, start - 1) { start -= 1 }
  if atoms.get(start - 1) is some(sign) and currency_signs.has(sign.text) { start -= 1 }
  if is_minus(atoms, start - 1) { start -= 1 }
  start
}

// One that follows a word or a figure only joins it to the next, as in 7-9, 5°-9° or 7 a.m.-9 p.m.
fn is_minus(atoms: [Atom], at: Int) -> Bool {
  mark = atoms.get(at) else return false
  if not hyphens.has(mark.text) and mark.text is not "\u{2212}" | "\u{2013}" { return false }
  before = atoms[..at].last_where(atom => not may_end_word(atom.text)) else return true
  not before.is_in_word() and before.text != unknown_value
}

fn may_end_word(mark: Str) -> Bool {
  is_unit_sign(mark) or is_quote(mark) or mark is "." | "!" | "?" | ")" | "+"
}

fn is_unit_sign(mark: Str) -> Bool { mark is "%" | "²" | "³" | "°" or currency_signs.has(mark) }
fn is_quote(mark: Str) -> Bool { mark is "'" | "’" | "\"" | "”" }

fn has_plain_tag(atoms: [Atom], span: Span) -> Bool {
  atoms[span.word..span.end].any(atom => atom.is_tagged_plain)
}

// A [plain] after a hyphenated figure covers all of its components.
fn read_all(atoms: [Atom], spans: [Span]) -> List<Figure> {
  var found = List<Figure>(), rest = spans
  while not rest.is_empty() {
    joined = rest[..hyphenated_count(atoms, rest) else 1]
    is_all_bare = has_plain_tag(atoms, joined[joined.size - 1])
    components = joined.map(span => read(atoms, span, is_all_bare or has_plain_tag(atoms, span)))
    found.push(Figure { components })
    rest = rest[joined.size..]
  }

  found
}

// Returns how many components a figure such as 1-3-2027 has, if these begin with one.
fn hyphenated_count(atoms: [Atom], spans: [Span]) -> Int? {
  var count = 1
  while spans[count - 1..] is [last, next, ..]
      and next.start == last.end + 1
      and hyphens.has(atoms[last.end].text) {
    count += 1
  }

  if count >= 3 { count } else { none }
}

// A unit is put in lower case, unlike the capitals that end 12B or a code such as LL55 1SH. A bare
// figure keeps those capitals, but has no currency and no other unit.
fn read(atoms: [Atom], span: Span, is_bare: Bool) -> Component {
  word = text_of(atoms[span.word..span.tail])
  (digits, ending) = unicode.split_suffix_where(word, c => not c.is_digit() and not is_fraction(c))
  follows_code = atoms[..span.word] is [.., code, gap] and gap.text == " " and is_code(code.text)
  ends_code =
    letters.is_all_capitals(ending) and (ending.size == 1 or is_code(word) or follows_code)
  minus = if any at in span.start..span.word { is_minus(atoms, at) } { "-" } else { "" }
  if is_bare {
    return Component { number: minus + digits, unit: if ends_code { ending } else { "" } }
  }

  currency = text_of(atoms[span.start..span.word].filter(sign => currency_signs.has(sign.text)))
  var unit: Text = if ends_code or ending.is_empty() { ending } else { unit_of(ending) }
  if span.tail < span.end { unit.add(tables.key(text_of(atoms[span.tail..span.end]))) }
  Component { number: "{minus}{currency}{digits}", unit }
}

fn unit_of(ending: Str) -> Text {
  unit = tables.key(ending)
  if ordinal_endings.has(unit) { "" } else { unit }
}

fn text_of(atoms: [Atom]) -> Text { atoms.map(atom => atom.text).join("") }

fn is_code(word: Str) -> Bool { has_digit(word) and letters.has_capital(word) }

// Returns true for what stands between a word and an amount of money, as in "tua £5".
pub fn is_space_and_currency(gap: Str) -> Bool {
  gap.strip_prefix(" ") is some(sign) and currency_signs.has(sign)
}

pub fn has_digit(text: Str) -> Bool { text.bytes.any(byte => byte.is_digit()) }

pub fn has_figure(text: Str) -> Bool {
  has_digit(text) or (not text.is_ascii() and text.chars.any(c => is_fraction(c)))
}

pub fn is_fraction(c: Char) -> Bool { c is '¼'..='¾' | '⅐'..='⅟' | '↉' }
