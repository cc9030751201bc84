import ./example

fn aloud(figure: Str) -> Text? { example.tables().numbers.first_word_aloud(figure) }

test aloud {
  "08:30" => "wyth"
  "11"    => "un"
  "2.5"   => "dau"
  "1,200" => none
  "7am"   => none
}

test "a row of numbers.csv that can't be understood is a fault" {
  table = example.file("numbers.csv")
  expect Numbers.parse(
    table.replace_first("\n2,", each("\n1,", "\ntwo,", "\n-2,"))
  ) fails tables.Fault { line: 4, .. }
}

test "a number's row can't state a figure of its own, or leave out the data's" {
  form = each("12", "many", "#0", "# #", "#-ish")
  expect example.edited("numbers.csv", "11+,,#", "11+,,{form}") fails tables.Fault { line: 13, .. }
}

test "the nearest row covers a number" {
  numbers = example.edited("numbers.csv", "decimal", "100+").numbers
  expect numbers.counting(Amount { whole: each(u64(11), 99) }).noun == :plural
  expect numbers.counting(Amount { whole: 100 }).noun == :singular
  expect numbers.counting(Amount { whole: 11, fraction: "5" }) fails :query("11.5", _)
}

test "only a plain number is an amount" {
  expect Amount.parse(each("", "-1", "+1", "1,5", "1.", ".5", "1.2.3", "two")) is none
  expect Amount.parse("02.50")?.figure() == "2.50"
}

test "a fraction keeps its zeros" {
  figure = each("1.05", "0.005", "1.50", "1.0", "10.00")
  expect Amount.parse(figure)?.figure() == figure
}
