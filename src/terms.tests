import server/scenarios
import ./command { printed, run_on, template }
import ./example

fn unmatched_words(welsh: Str, english: Str, grammar: Grammar = example.tables()) -> List<Text> {
  found = Terms.of(grammar).unmatched(Paragraph.parse(welsh, english), grammar.protected)
  found.filter_map(problem => if problem is :query(word, :counterpart) { word } else { none })
}

test unmatched_words {
  "yng Nghaerdydd a'r Wyddgrug", "in Cardiff and Mold" => []
  "yn Nhrefdraeth", "in Newport"                       => []
  "ym Mangor", "in Cardiff"                            => ["Mangor", "Cardiff"]
  "ym Mangor", "here"                                  => ["Mangor"]
  "ddydd Mawrth", "on Tuesday"                         => []
  "ddydd Mawrth", "in March"                           => ["ddydd Mawrth", "March"]
  "am ddwy awr", "for two hours"                       => []
  "am dair awr", "for two hours"                       => ["dair", "two"]
  "yr un bin", "the same bin"                          => []
  "i Desco", "to Tesco"                                => ["Tesco"]
  "i Desco", "to Tesco[plain]"                         => []
  "i Pontio", "to Tesco"                               => ["Tesco"]
  "Ga i helpu?", "May I help?"                         => ["May"]
  "Ga i helpu?", "May[plain] I help?"                  => []
}

test "a day is compared however the table writes its English" {
  grammar = example.edited("phrases.csv", "Monday", each("monday", "MONDAY"))
  expect unmatched_words("ddydd Llun", "today", grammar) == ["ddydd Llun"]
  expect unmatched_words("ddydd Llun", "on Monday", grammar) == []
}

test "part of a longer name, or a word that's marked plain, is nothing's counterpart" {
  expect unmatched_words("bob dydd Mawrth", "every Tuesday in March") == ["March"]
  expect unmatched_words("ym mis Mai", "May[plain] I help?") == ["Mai"]
  expect unmatched_words("bob dydd[plain], Mawrth i Fai", "every day, March to May") == []
}

// How often wording has to name something in each language.
type Rule = equally | in_both | no_less_in_welsh | any_number

// Some of these have another inside them, and the last three state nothing.
table Term      | welsh: Str        | english: Str    | rule: Rule {
  tuesday       | "ddydd Mawrth"    | "Tuesday"       | :equally
  march         | "Mawrth"          | "March"         | :equally
  holyhead_road | "Ffordd Caergybi" | "Holyhead Road" | :in_both
  holyhead      | "Gaergybi"        | "Holyhead"      | :in_both
  two           | "dwy"             | "two"           | :equally
  tesco         | "Tesco"           | "Tesco"         | :no_less_in_welsh
  not_march     | "Mawrth[plain]"   | "March[plain]"  | :any_number
  not_two       | "dwy[plain]"      | "two[plain]"    | :any_number
  not_tesco     | "Tesco[plain]"    | "Tesco[plain]"  | :any_number
}

fn state_the_same(welsh: [Term], english: [Term]) -> Bool {
  Term.all.all(term => {
    (ours, theirs) = (welsh.count(each => each == term), english.count(each => each == term))
    match term.rule {
      :equally => ours == theirs
      :in_both => (ours > 0) == (theirs > 0)
      :no_less_in_welsh => ours >= theirs
      :any_number => true
    }
  })
}

fn expect_judged_rightly(welsh: [Term], english: [Term], known: Terms, grammar: Grammar) {
  paragraph = Paragraph.parse(
    welsh.map(term => term.welsh).join(" a "),
    english.map(term => term.english).join(" and "),
  )
  is_passed = known.unmatched(paragraph, grammar.protected).is_empty()
  expect (welsh, english, is_passed) == (welsh, english, state_the_same(welsh, english))
}

fn with_holyhead() -> Grammar { example.with_rows("places.csv", "Holyhead,Caergybi") }

test "wording passes just when both languages state the same terms" {
  set_time_limit(120s)
  grammar = with_holyhead()
  known = Terms.of(grammar)
  pairs = Term.all.flat_map(first => Term.all.map(second => copy [first, second][..]))
  for welsh in pairs {
    for english in pairs { expect_judged_rightly(welsh, english, known, grammar) }
  }
}

test "longer wording with a slip or two passes just when it states the same terms" (
  both: List<Term>,
  welsh: Term?,
  english: Term?,
) {
  grammar = with_holyhead()
  (ours, theirs) = ([welsh].filter_map(term => term), [english].filter_map(term => term))
  expect_judged_rightly(both + ours, theirs + both.reversed(), Terms.of(grammar), grammar)
}

fn passes(welsh: Str, english: Str, grammar: Grammar) -> Bool {
  Terms.of(grammar).unmatched(Paragraph.parse(welsh, english), grammar.protected).is_empty()
}

test "a word that may be a day or a month counts once, as either" {
  grammar = example.edited("phrases.csv", "dydd Mawrth", "Mawrth")
  expect passes("dydd Mawrth ym mis Mawrth", "Tuesday in March", grammar)
  expect not passes("dydd Mawrth", "Tuesday in March", grammar)
  expect not passes("Mawrth, Mawrth, Mawrth", "Tuesday in March", grammar)
}

test "a word that's listed twice counts once" {
  grammar = example.edited("numbers.csv", "2,dau", "2,Dau")
  expect passes("Dau fin", "Two bins", grammar)
}

test "a place that's spelled like a month isn't counted" {
  grammar = example.with_rows("places.csv", "March,March")
  expect passes("i March, ac yno", "to March, and in March", grammar)
  expect passes("i March ym mis Mawrth", "to March in March", grammar)
  expect not passes("ym mis Mawrth", "in March, and in March", grammar)
}

test "the words that are named too often are listed" {
  grammar = example.tables()
  paragraph = Paragraph.parse("dwy, dau a thri: Tesco", "two, three and three: Tesco, Tesco")
  expect Terms.of(grammar).unmatched(paragraph, grammar.protected)
    == ["dwy", "dau", "three", "Tesco"].map(word => Problem.query(word, :count))
}

test "wording that names something more often in one language is held" with scenarios {
  bags = `Dwy sach, dau fin a thri blwch yn[in] {x}.`
  templates = [
    template("slip", "place", bags, `Two bags, three bins and three boxes in {x}.`),
    template("right", "place", bags, `Two bags, two bins and three boxes in {x}.`),
    template(
      "days",
      "place",
      `{x}: ar gau ddydd Llun a dydd Mawrth. Agor ddydd Llun.`,
      `{x}: closed Monday and Tuesday. Opens Tuesday.`,
    ),
    template("shop", "place", `Tesco yn[in] {x}: ewch i Desco.`, `Tesco in {x}: go to Tesco.`),
    template(
      "there",
      "place",
      `{x}: ewch i Fangor, a pharciwch yno.`,
      `{x}: go to Bangor, and park in Bangor.`,
    ),
  ]
  data = "notice,x\nslip,Bangor\nright,Bangor\ndays,Bangor\nshop,Bangor\nthere,Abersoch"
  run_on(templates.join(""), data, ran => {
    expect printed(ran) == [
      "Dwy sach, dau fin a thri blwch ym Mangor. | Two bags, two bins and three boxes in Bangor.",
      "Abersoch: ewch i Fangor, a pharciwch yno. | Abersoch: go to Bangor, and park in Bangor.",
    ]
    expect ran.exit_code == 1 and ran.stderr.contains("3 held back (lines 2, 4, 5)")
  })
}
