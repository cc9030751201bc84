// The translator's exceptions, which come before the rules.
import ./figures
import ./tables
import ./tokens

pub data Pair { first: Text, second: Text }

pub type Exceptions { pairs: Map<(Text, Text), Pair>, invariable: Set<Text> }

pub fn Exceptions.parse(text: Str) -> Exceptions {
  var exceptions = Exceptions { pairs: Map(), invariable: Set() }
  for row in tables.read("exceptions.csv", text, ["words", "written"]) {
    words = words_of(tables.key(row.required("words")))
    written = words_of(row.required("written"))
    if words is [word] and written is [same] and tables.key(same) == word {
      exceptions.invariable.add(word)
    } else if words is [first, second] and written is [new_first, new_second] {
      if exceptions.pairs.has((first, second)) { fail row.fault("this pair is listed twice") }
      if not (keeps_figure(first, new_first) and keeps_figure(second, new_second)) {
        fail row.fault("an exception can't add, drop or change a figure")
      }

      exceptions.pairs[(first, second)] = Pair { first: new_first, second: new_second }
    } else {
      fail row.fault("expected two words in each column, or the same single word in both")
    }
  }

  exceptions
}

fn keeps_figure(key: Str, written: Str) -> Bool { figures.are_same(tables.key(written), key) }

fn words_of(text: Str) -> List<Text> {
  tokens.split(text).filter(token => token.is_word).map(token => token.text)
}

// Returns how two words are written when they meet. Both are given unmutated.
pub fn Exceptions.pair(self, first: Str, second: Str) -> Pair? {
  @pairs.get((tables.key(first), tables.key(second)))
}

pub fn Exceptions.never_mutates(self, word: Str) -> Bool { @invariable.has(tables.key(word)) }

test "a table that can't be understood is a fault" {
  row = each("gêm,êm", "y dau,y ddau", "y dwy,ddwy", "a b c,a b c", "y dwy,")
  expect Exceptions.parse("words,written\ny dau,y ddau\n{row}") fails tables.Fault { line: 3, .. }
}

test "an exception leaves figures alone" {
  row = each("dau mis,3 mis", "am mis,am 2", "a 8,a wyth", "8 a,a 8")
  expect Exceptions.parse("words,written\n{row}") fails tables.Fault { line: 2, .. }
  expect Exceptions.parse("words,written\na M4,ac M4").pair("a", "M4")?.first == "ac"
}
