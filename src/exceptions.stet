// The translator's exceptions, which come before the rules.
import ./figures
import ./same_figures
import ./tables
import ./tokens

// `gap` is what stands between the words: usually a space, but nothing in i'ch.
pub data Pair { first: Text, gap: Text, second: Text }

pub type Exceptions { pairs: Map<(Text, Text), Pair>, invariable: Set<Text> }

pub fn Exceptions.parse(text: Str) -> Exceptions {
  var exceptions = Exceptions { pairs: Map(), invariable: Set() }
  for row in tables.read("exceptions.csv", text, ["words", "written"]) {
    (words, written) = (tables.key(row.required("words")), row.required("written"))
    if is_one_word(words) and tables.key(written) == words {
      exceptions.invariable.add(words)
    } else if Pair.parse(words) is some(given)
        and given.gap == " "
        and Pair.parse(written) is some(pair) {
      key = (given.first, given.second)
      if exceptions.pairs.has(key) { fail row.fault("this pair is listed twice") }
      if figures.has_figure(pair.gap)
          or not (keeps_figure(given.first, pair.first)
            and keeps_figure(given.second, pair.second)) {
        fail row.fault("an exception can't add, drop or change a figure")
      }

      exceptions.pairs[key] = pair
    } else {
      fail row.fault(
        "expected two plain words and how they're written together, or one plain word in both columns"
      )
    }
  }

  exceptions
}

fn keeps_figure(key: Str, written: Str) -> Bool { same_figures.are_same(tables.key(written), key) }

fn is_one_word(text: Str) -> Bool { tokens.split(text) is [only] and only.is_word }

fn Pair.parse(text: Str) -> Pair? {
  match tokens.split(text) {
    [first, second] if first.is_word and second.is_word => Pair {
      first: first.text,
      gap: "",
      second: second.text,
    }
    [first, gap, second] if first.is_word and not gap.is_word => Pair {
      first: first.text,
      gap: gap.text,
      second: second.text,
    }
    else => none
  }
}

// Returns how two words are written when they meet. Both are given unmutated.
pub fn Exceptions.pair(self, first: Str, second: Str) -> Pair? {
  @pairs.get((tables.key(first), tables.key(second)))
}

pub fn Exceptions.never_mutates(self, word: Str) -> Bool { @invariable.has(tables.key(word)) }

test "a row of exceptions.csv that can't be understood is a fault" {
  row = each("gêm,êm", "y dau,y ddau", "y dwy,ddwy", "a b c,a b c", "y dwy,")
  expect Exceptions.parse("words,written\ny dau,y ddau\n{row}") fails tables.Fault { line: 3, .. }
}

test "an exception leaves figures alone" {
  row = each("dau mis,3 mis", "am mis,am 2", "a 8,a wyth", "8 a,a 8")
  expect Exceptions.parse("words,written\n{row}") fails tables.Fault { line: 2, .. }
  expect Exceptions.parse("words,written\na M4,ac M4").pair("a", "M4")?.first == "ac"
}
