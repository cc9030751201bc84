import ./example

fn aloud(figure: Str) -> Text? { example.tables().numbers.first_word_aloud(figure) }

test aloud {
  "08:30" => "wyth"
  "11"    => "un"
  "2.5"   => "dau"
  "1,200" => none
  "7am"   => none
}

test "a table that can't be understood is a fault" {
  table = example.file("numbers.csv")
  expect Numbers.parse(
    table.replace_first("\n2,", each("\n1,", "\ntwo,", "\n-2,"))
  ) fails tables.Fault { line: 4, .. }
}
