test "a paragraph is read as slots and tagged words" {
  paragraph = Paragraph.parse(`{Date:Soft} yn[in] {town}`, `In {town} on {date}`)
  expect paragraph.welsh is [:slot(date), :fixed([_, word, _]), :slot(_)]
    and date == Slot { field: "date", has_capital: true, mutation: "soft" }
    and word.text == "yn"
    and word.tag == :sense("in")
}

// Returns what's wrong with a paragraph, if anything.
pub fn mistake(welsh: Str, english: Str) -> Text {
  _ = Paragraph.parse(welsh, english) catch e { return e.message }
  ""
}

test mistake {
  `o {a} i {b}`, `from {a}`  => `the English leaves out {b}`
  `o {a}`, `from {a} to {b}` => `the Welsh leaves out {b}`
  `{a} {b}`, `{a} {b}`       => `{b} follows another field, so it needs a mutation or :none`
  `{a} {b:none}`, `{b} {a}`  => ""
  `{a}`, `{a:soft}`          => "only Welsh has mutations"
  `{a`, `{a}`                => `a { isn't closed`
  `a}`, `a`                  => "a } or ] was never opened"
  "yn[in", "in"              => "a [ isn't closed"
  "yn [in]", "in"            => "[in] has to come straight after a word"
}
