test "cells are found by their column, and tidied" {
  rows = read("t.csv", "\u{feff}Note, Welsh\r\nx,  Y  Bala \r\n,\r\ny,\r\n", ["welsh"])
  expect rows.map(row => row.optional("welsh")) == [some("Y Bala"), none]
  expect rows[1].required("welsh") fails Fault { line: 4, .. }
}

test "a broken table is a fault" {
  expect read("t.csv", "english\n", ["welsh"]) fails Fault { line: 1, .. }
  expect read("t.csv", "welsh\na\nb,c\n", ["welsh"]) fails Fault { line: 3, .. }
  expect read("t.csv", "welsh\na\u{1b}b\n", ["welsh"]) fails Fault { line: 2, .. }
}

expect key(" I’r  Dw\u{302}r") == "i'r dŵr"
expect key("tan") != key("tân")

test "a name keeps the invisible characters that shape it" {
  name = each("Caffi \u{2764}\u{fe0f}", "\u{645}\u{6cc}\u{200c}\u{631}", "Tw\u{302}r")
  expect tidy("\u{200e}{name}\u{200b}") == name
}
