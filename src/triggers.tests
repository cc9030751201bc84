const example: Str = embed "../example/grammar/triggers.csv"

fn listed(word: Str, sense: Str = "") -> Trigger {
  Triggers.parse(example).find(word, sense) else panic("the example lists it")
}

test "a word's form follows the next letter" {
  expect listed("yn", "in").form_before("Mangor") == "ym"
  expect listed("yn", "in").form_before("Nghaerdydd") == "yng"
  expect listed("yn", "in").form_before("Nolgellau") == "yn"
  expect listed("yn", "verb").form_before("mynd") == "yn"
  expect listed("a").form_before("Wrecsam") is none
}

test "any form of a word finds it" {
  expect listed(each("ym", "yng")) == listed("yn", "in")
  expect Triggers.parse(example).find("ystod", "") is none
}

test "a word with several senses is asked about" {
  expect listed("yn", each("", "inn")) fails :query("yn", :sense(_))
}

test "the article mutates only a feminine noun" {
  effect = listed("y").effect else panic("the example gives it")
  expect effect.mutation_for(:feminine) == "limited"
  expect effect.mutation_for(each(some(mutations.Gender.masculine), none)) == "none"
}

test "a row of triggers.csv that can't be understood is a fault" {
  row = each(
    "I,,nasal,",
    "y,,soft if plural,",
    "a,,none,ac",
    "a,,none,2 before e",
    "a,,none,ac before ae",
    "a,,none,ac before e; ag before e",
  )
  expect Triggers.parse("word,sense,mutation,forms\ni,,soft,\n{row}") fails tables.Fault {
    line: 3,
    ..,
  }
}
