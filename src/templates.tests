import server/scenarios { CommandResult }
import ./command { run_on, template }
import ./example

test "the example is read" {
  closure = parse(example.file("templates.txt")).get("road-closure") else panic("it has one")
  expect closure.fields.get("town") == :place
  expect closure.paragraphs.size == 3
}

test "an indented line continues the one before" {
  expect parse("[a]\r\ncy: un\r\n  dau\r\n# note\r\nen: x") == parse("[A]\ncy: un dau\nen: x")
}

expect parse("\u{feff}# note\n[a]\ncy: un\nen: x") == parse("[a]\ncy: un\nen: x")

fn fault(text: Str) -> Text {
  _ = parse(text) catch e { return "{e.line}: {e.message}" }
  ""
}

test fault {
  "cy: a"                          => "1: expected a name, such as [road-closure]"
  "[a]"                            => "1: this template has no paragraphs"
  "[a]\ncy: a\nen: a\n[a]"         => "4: there are two templates named a"
  "[a]\ncy: a\n[b]\nen: a"         => "2: this Welsh has no en: line after it"
  "[a]\nen: a"                     => "2: this English has no cy: line before it"
  "[a]\ncy: a\nen:"                => "2: one language is blank"
  "[a]\nx = date\nx = time"        => "3: there are two fields named x"
  "[a]\nx = date\ncy: a\nen: a"    => "1: this template never uses its field x"
  "[a]\ncy: \{x}\nen: \{x}"        => "2: there's no field named x above"
  "[a]\nx = date\ncy: \{x}\nen: a" => "3: the English leaves out \{x}"
}

expect fault("[a]\nx = colour").starts_with("2: a field holds a place")

test "indenting a comment or a paragraph stops the run at that line, wherever it is" {
  var lines: List<Text> = [
    "# a",
    "[a]",
    "#b",
    "x = date",
    "cy: \{x}",
    "# c",
    "en: \{x}",
    "",
    "cy:un",
    "en:one",
    "#",
  ]
  expect fault(lines.join("\n")) == ""
  at = each(0, 2, 4, 5, 6, 8, 9, 10)
  lines[at].insert(0, each(" ", "    ", "\t", "\u{a0}", "\u{200b} "))
  expect fault(lines.join("\n"))
    == "{at + 1}: a line that begins with #, cy: or en: can't be indented"
}

test "an indented comment stops the run" with scenarios {
  templates = template("t", "place", "Ar gau yn[in] \{x}.\n  # check with legal", `Closed in {x}.`)
  run_on(templates, "notice,x\nt,Bangor", ran => {
    expect (ran.exit_code, ran.stdout) == (2, "")
    expect ran.stderr.starts_with("notices: templates.txt, line 4: ")
  })
}

type Filler = comment | blank | spaces | indented

test "a paragraph is its own line and the indented ones straight below, or the run stops" (
  welsh: List<Filler>,
  english: List<Filler>,
) {
  indent = each(" ", "\t")
  var lines: List<Text> = ["[a]"], typed = "[a]", stray: Int? = none
  for (start, fillers) in [("cy: un", welsh), ("en: one", english)] {
    lines.push(start)
    typed.add("\n{start}")
    for at, filler in fillers {
      lines.push(match filler {
        :comment => "# note"
        :blank => ""
        :spaces => indent
        :indented => "{indent}more"
      })

      if filler is not :indented { continue }
      typed.add(" more")
      if stray is none and fillers[..at].any(above => above != :indented) { stray = lines.size }
    }
  }

  if stray is some(line) {
    expect parse(lines.join("\n")) fails Fault { line: found, .. } and found == line
  } else {
    expect parse(lines.join("\n")) == parse(typed)
  }
}

test "any indented line after a comment or a blank line stops the run, however it's indented" {
  (before, gap) = (each("", "[a]\n", "[a]\ncy: un\n"), each("# note\n", "\n"))
  line = each(" ", "\u{a0}", "\u{200b} ") + each("[b]", "x = date", "more")
  expect fault("{before}{gap}{line}\nen: one")
    == "{before.count("\n") + 2}: an indented line can't follow a comment or a blank line"
}

test "an indented line after a comment or a blank line stops the run" with scenarios {
  start = "[t]\nx = place\n\ncy: Cau ffordd\n  yn[in] \{x}.\nen: Road closure in \{x}.\n"
  rest = each(
    "# cy: Bydd y bysiau yn rhedeg\n  fel arfer.\n# en: Buses will run\n  as usual.\n",
    "\n  headline\ncy: Diolch\nen: Thank you\n",
  )
  run_on(start + rest, "notice,x\nt,Bangor", ran => {
    expect ran == CommandResult {
      exit_code: 2,
      stderr: "notices: templates.txt, line 8: an indented line can't follow a comment or a blank line\n",
    }
  })
}

test "a continued line may have #, cy: or en: further on" {
  rest = each("rhif #1", "open: 9", "cyn: 9", "a cy: b")
  expect parse("[a]\ncy: un\n  {rest}\nen: {rest}") == parse("[a]\ncy: un {rest}\nen: {rest}")
}

// The mistake in a template whose fields are x and y, and whose second paragraph is this one.
fn second_fault(welsh: Str, english: Str) -> Text {
  fault("[a]\nx = place\ny = item\ncy: \{x}, \{y}\nen: \{x}, \{y}\ncy: {welsh}\nen: {english}")
}

test "a faulty passage or choice stops the run, in either language and however deep it is" {
  (faulty, message) = each(
    (`{x? a`, `a { isn't closed`),
    (`{x? {y:soft {x}}`, `a { isn't closed`),
    (`{x? a}}`, "a } or ] was never opened"),
    (`{x? {z}}`, "there's no field named z above"),
    (`{x?|{z? a}}`, "there's no field named z above"),
    (`{x:soft? a}`, "there's no field named x:soft above"),
    (`{x? a|b|c}`, "a passage has a second |"),
    (`{x? a|{x? b}|}`, "a passage has a second |"),
    (`{x? {y|a|b`, `a { isn't closed`),
    (`{x? {z|a|b}}`, "there's no field named z above"),
    (`{x? {y|a {y}|b}}`, "a choice can't have braces inside it"),
    (`{x? {y|a|{x? b}}}`, "a choice can't have braces inside it"),
    (`{x? {y? a}}`, "y has a passage in only one language"),
  )
  around = each("#", `{x? a|#}`)
  (ours, theirs) = (around.replace("#", faulty), around.replace("#", `{x? a}`))
  expect second_fault(ours, theirs) == "6: {message}"
  expect second_fault(theirs, ours) == "6: {message}"
}

test "a mistake that depends on the chosen wording doesn't stop the run" {
  wording = each(`{x? 7yh}`, `{x? {y}}`, `{x?}`, `{x? yn[in}`, `{x? {x:soft} {y}}`)
  expect second_fault(wording, `{x? a}`) == "" and second_fault(`{x? a}`, wording) == ""
}

test "a passage or a choice doesn't count as printing its field" {
  wording = each(`{x? a}`, `{x|a|b}`)
  expect fault("[a]\nx = date\ncy: {wording}\nen: {wording}")
    == "1: this template never uses its field x"
}

test "a choice has two forms, or three for a noun in Welsh, and its field's number is known" {
  kind = each("place", "date", "time", "item", "quantity", "number of bins", "phrase", "name")
  (count, is_welsh) = (each(1..=4), each(true, false))
  with_choice = "\{x} \{x{"|a".repeat(count)}}"
  (welsh, english) = if is_welsh { (with_choice, "\{x}") } else { ("\{x}", with_choice) }
  found = fault("[a]\nx = {kind}\ncy: {welsh}\nen: {english}")
  if kind is "phrase" | "name" {
    expect found == "3: x can't have a choice, since its number isn't known"
  } else if is_welsh and kind is "item" | "quantity" | "number of bins" {
    expect found
      == if count is 2 | 3 { "" } else { "3: the choice on x has to have two or three forms" }
  } else {
    expect found == if count == 2 { "" } else { "3: the choice on x has to have two forms" }
  }
}

// Says which of the template's paragraphs are headlines.
fn headlines(text: Str) -> List<Bool> {
  parse(text).values()[0].paragraphs.map(source => match source {
    :unvarying(paragraph) => paragraph.is_headline
    :varying(varying) => varying.is_headline
  })
}

test "a headline line marks just the paragraph after it" {
  marked: List<Bool> = [each(false, true), each(false, true), each(false, true)]
  mark = each("headline\n", "headline \r\n", "headline\n# note\n\n")
  wording = each(`{x}`, `{x? {x}}`)
  paragraphs =
    marked.map(is_marked => "{if is_marked { mark } else { "" }}cy: {wording}\nen: {wording}\n")
  expect headlines("[a]\nx = place\n{paragraphs.join("")}") == marked
}

test "a headline line with no paragraph after it stops the run at that line" {
  rest = each(
    "",
    "\n# note\n",
    "\n[b]\ncy: a\nen: a",
    "\nx = date\ncy: \{x}\nen: \{x}",
    "\nheadline\ncy: a\nen: a",
    "\nen: a",
  )
  before = each("\n\n", "cy: a\nen: a\n", "cy: a\n\n")
  expect fault("[a]\n{before}headline{rest}") == "4: this headline has no cy: line after it"
}

test "an indented headline continues the line before" {
  expect parse("[a]\ncy: un\nen: a\n{each(" ", "\t")}headline\ncy: b\nen: b")
    == parse("[a]\ncy: un\nen: a headline\ncy: b\nen: b")
}

test "only a line that says just headline is taken for a headline line" {
  expect headlines("[a]\nheadline = name\ncy: \{headline}\nen: \{headline}") == [false]
  expect fault("[a]\n{each("Headline", "headline:", "headline\n  news")}\ncy: a\nen: a")
    == "2: expected cy:, or a field such as \"town = place\""
  expect fault("headline\n[a]\ncy: a\nen: a") == "1: expected a name, such as [road-closure]"
  expect fault("[a]\ncy: a\nen: a\n\u{a0}headline\ncy: b\nen: b")
    == "4: a headline line can't be indented"
}
