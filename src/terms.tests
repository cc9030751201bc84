import ./example

fn unmatched_words(welsh: Str, english: Str, grammar: Grammar = example.tables()) -> List<Text> {
  found = Terms.of(grammar).unmatched(Paragraph.parse(welsh, english), grammar.protected)
  found.filter_map(problem => if problem is :query(word, :counterpart) { word } else { none })
}

test unmatched_words {
  "yng Nghaerdydd a'r Wyddgrug", "in Cardiff and Mold" => []
  "yn Nhrefdraeth", "in Newport"                       => []
  "ym Mangor", "in Cardiff"                            => ["Mangor", "Cardiff"]
  "ym Mangor", "here"                                  => ["Mangor"]
  "ddydd Mawrth", "on Tuesday"                         => []
  "ddydd Mawrth", "in March"                           => ["ddydd Mawrth", "March"]
  "am ddwy awr", "for two hours"                       => []
  "am dair awr", "for two hours"                       => ["dair", "two"]
  "yr un bin", "the same bin"                          => []
  "i Desco", "to Tesco"                                => ["Tesco"]
  "i Desco", "to Tesco[plain]"                         => []
  "i Pontio", "to Tesco"                               => ["Tesco"]
  "Ga i helpu?", "May I help?"                         => ["May"]
  "Ga i helpu?", "May[plain] I help?"                  => []
}

test "a day is compared however the table writes its English" {
  grammar = example.edited("phrases.csv", "Monday", each("monday", "MONDAY"))
  expect unmatched_words("ddydd Llun", "today", grammar) == ["ddydd Llun"]
  expect unmatched_words("ddydd Llun", "on Monday", grammar) == []
}

test "part of a longer name, or a word that's marked plain, is nothing's counterpart" {
  expect unmatched_words("bob dydd Mawrth", "every Tuesday in March") == ["March"]
  expect unmatched_words("ym mis Mai", "May[plain] I help?") == ["Mai"]
  expect unmatched_words("bob dydd[plain], Mawrth i Fai", "every day, March to May") == []
}

// Some of these have another inside them, and the last two state nothing.
table Term      | welsh: Str        | english: Str    | is_stated: Bool {
  tuesday       | "ddydd Mawrth"    | "Tuesday"       | true
  march         | "Mawrth"          | "March"         | true
  holyhead_road | "Ffordd Caergybi" | "Holyhead Road" | true
  holyhead      | "Gaergybi"        | "Holyhead"      | true
  two           | "dwy"             | "two"           | true
  not_march     | "Mawrth[plain]"   | "March[plain]"  | false
  not_two       | "dwy[plain]"      | "two[plain]"    | false
}

fn stated_by(terms: [Term]) -> Set<Term> { Set.of(terms.filter(term => term.is_stated)) }

test "wording passes just when both languages state the same terms" {
  grammar = example.edited("places.csv", "Mold,", "Holyhead,Caergybi\nMold,")
  known = Terms.of(grammar)
  pairs = Term.all.flat_map(first => Term.all.map(second => copy [first, second][..]))
  for welsh in pairs {
    for english in pairs {
      paragraph = Paragraph.parse(
        welsh.map(term => term.welsh).join(" a "),
        english.map(term => term.english).join(" and "),
      )
      is_passed = known.unmatched(paragraph, grammar.protected).is_empty()
      expect (welsh, english, is_passed) == (welsh, english, stated_by(welsh) == stated_by(english))
    }
  }
}
