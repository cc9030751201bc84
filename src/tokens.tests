fn words(text: Str) -> List<Text> {
  split(text).filter(token => token.is_word).map(token => token.text)
}

test words {
  "i'r Bala, 'heno'."    => ["i", "'r", "Bala", "heno"]
  "Pen-y-bont"           => ["Pen", "y", "bont"]
  "08:30, 1,200 a 1.5."  => ["08:30", "1,200", "a", "1.5"]
  "dw\u{302}r a’i bibau" => ["dw\u{302}r", "a", "’i", "bibau"]
}

test "splitting loses nothing" (text: Text) { expect join(split(text)) == text }

test "a word with a digit in it can't be respelled" {
  var line = split("B4366 Bethel")
  for edit token in line {
    if token.is_word { token.respell("x") }
  }

  expect join(line) == "B4366 x"
}
