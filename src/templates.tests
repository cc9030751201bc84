import ./example

test "the example is read" {
  closure = parse(example.file("templates.txt")).get("road-closure") else panic("it has one")
  expect closure.fields.get("town") == :place
  expect closure.paragraphs.size == 3
}

test "an indented line continues the one before" {
  expect parse("[a]\r\ncy: un\r\n# note\r\n  dau\r\nen: x") == parse("[A]\ncy: un dau\nen: x")
}

expect parse("\u{feff}# note\n[a]\ncy: un\nen: x") == parse("[a]\ncy: un\nen: x")

fn fault(text: Str) -> Text {
  _ = parse(text) catch e { return "{e.line}: {e.message}" }
  ""
}

test fault {
  "cy: a"                          => "1: expected a name, such as [road-closure]"
  "[a]"                            => "1: this template has no paragraphs"
  "[a]\ncy: a\nen: a\n[a]"         => "4: there are two templates named a"
  "[a]\ncy: a\n[b]\nen: a"         => "2: this Welsh has no en: line after it"
  "[a]\nen: a"                     => "2: this English has no cy: line before it"
  "[a]\ncy: a\nen:"                => "2: one language is blank"
  "[a]\nx = date\nx = time"        => "3: there are two fields named x"
  "[a]\nx = date\ncy: a\nen: a"    => "1: this template never uses its field x"
  "[a]\ncy: \{x}\nen: \{x}"        => "2: there's no field named x above"
  "[a]\nx = date\ncy: \{x}\nen: a" => "3: the English leaves out \{x}"
}

expect fault("[a]\nx = colour").starts_with("2: a field holds a place")

test "indenting a comment or a paragraph stops the run at that line, wherever it is" {
  var lines: List<Text> = [
    "# a",
    "[a]",
    "#b",
    "x = date",
    "cy: \{x}",
    "# c",
    "en: \{x}",
    "",
    "cy:un",
    "en:one",
    "#",
  ]
  expect fault(lines.join("\n")) == ""
  at = each(0, 2, 4, 5, 6, 8, 9, 10)
  lines[at].insert(0, each(" ", "    ", "\t", "\u{a0}", "\u{200b} "))
  expect fault(lines.join("\n"))
    == "{at + 1}: a line that begins with #, cy: or en: can't be indented"
}

test "a continued line may have those marks further on" {
  rest = each("rhif #1", "open: 9", "cyn: 9", "a cy: b")
  expect parse("[a]\ncy: un\n  {rest}\nen: {rest}") == parse("[a]\ncy: un {rest}\nen: {rest}")
}
