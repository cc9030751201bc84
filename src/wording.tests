test "a paragraph is read as slots and labeled words" {
  paragraph = Paragraph.parse(`{Date:Soft} yn[in] {town}`, `In {town} on {date}`)
  expect paragraph.welsh is [:slot(date), :fixed([_, word, _]), :slot(_)]
    and date == Slot { field: "date", has_capital: true, mutation: "soft" }
    and (word.text, word.label) == ("yn", "in")
}

fn mistake(welsh: Str, english: Str) -> Text {
  _ = Paragraph.parse(welsh, english) catch e { return e.message }
  ""
}

test mistake {
  `o {a} i {b}`, `from {a}`  => `the English leaves out {b}`
  `o {a}`, `from {a} to {b}` => `the Welsh leaves out {b}`
  `{a} {b}`, `{a} {b}`       => `{b} follows another field, so it needs a mutation or :none`
  `{a} {b:none}`, `{b} {a}`  => ""
  `{a}`, `{a:soft}`          => "only Welsh has mutations"
  `{a`, `{a}`                => `a { isn't closed`
  `a}`, `a`                  => "a } or ] was never opened"
  "yn[in", "in"              => "a [ isn't closed"
  "yn [in]", "in"            => "[in] has to come straight after a word"
}

test "the figures in the fixed wording have to match" {
  expect mistake("y 1af, am 7yb, ar yr A5", "the A5 at 7am on the 1st") == ""
  expect mistake("1.5", "5.1") == `the figures differ: "1.5" in Welsh, and "5.1" in English`
  expect mistake(`1 {a} 2`, each(`1 {a} 3`, `3 {a} 2`, `1 {a}`)).starts_with("the figures differ")
  expect mistake("A5, 2", each("B5, 2", "A5", "A5, 2, 2", "A5, 20")) != ""
}

// Each way of writing a figure, in which # is its number, and what a reader takes it to mean.
const ways_to_write: List<(Text, Text)> = [
  "#", "#st", "#nd", "#rd", "#th", "#af", "#il", "#ydd", "#edd", "#ed", "#fed", "#eg", "#ain",
  "#AF",
].map(way => ("{way}", "a number"))
  + ["#yb", "#am", "#YB", "#Am"].map(way => ("{way}", "morning"))
  + ["#yh", "#yp", "#pm", "#Yh", "#PM"].map(way => ("{way}", "after noon"))
  + ["#c", "#p"].map(way => ("{way}", "pence"))
  + ["#km", "#KM"].map(way => ("{way}", "kilometres"))
  + ["#m", "#a", "#b", "#â", "#cm", "#%", "£#", "€#", "$#", "£#m", "#A", "#C", "#P"].map(
    way => ("{way}", "{way}")
  )

test "two ways of writing a figure match just when they mean the same" {
  number = each("7", "1,200.50")
  (before, after) = each(("", ""), ("x (", "), y"))
  for (ours, our_meaning) in ways_to_write {
    for (theirs, their_meaning) in ways_to_write {
      welsh = before + ours.replace("#", number) + after
      english = theirs.replace("#", number)
      is_same = our_meaning == their_meaning
      expect (welsh, english, figures.are_same(welsh, english)) == (welsh, english, is_same)
      expect (welsh, english, mistake(welsh, english) == "") == (welsh, english, is_same)
    }
  }
}

test "a figure that's marked plain is just its number" {
  marked = "{each("9pm", "9YH", "9a", "9th", "£9", "9%")}[plain]"
  expect mistake("9 y nos", marked) == "" and mistake(marked, "9") == ""
  expect mistake(each("8 y nos", "y nos", "9yh", "£9"), marked).starts_with("the figures differ")
}

test "[plain] covers all of a hyphenated figure, whose order still counts" {
  expect mistake("1-2-3", "£1-2pm-3pm[plain]") == ""
  expect mistake("2-1-3", "1-2-3[plain]").starts_with("the figures differ")
}

test "a code that's marked plain is still compared" {
  expect mistake("Uned 12", "Unit 12A[plain]").starts_with("the figures differ")
}
