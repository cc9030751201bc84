// The translator's number words.
import ./figures
import ./glossary { Entry }
import ./mutations { Effect }
import ./problems { Problem }
import ./tables

// A number from the data. A fraction keeps its digits as they were written.
pub data Amount { whole: u64, fraction: Text = "" }

// How a number is written before a noun, in which # stands for its figure.
pub data Counting {
  english: Text?,
  masculine: Text?,
  feminine: Text?,
  effect: Effect?,
  noun: NounForm?,
}

pub type NounForm = singular | plural

// The numbers that a row is for: "3", "11+" or "decimal".
type Scope = exactly(u64) | from(u64) | decimal

pub type Numbers { aloud: Map<u64, Text>, countings: Map<Scope, Counting> }

const ends_whole_part = ascii_set(".:")

pub fn Amount.parse(text: Str) -> Amount? {
  // The figure is printed as it was given, apart from any zeros at its front.
  claim if result is some(amount) {
    text.cut('.').0.to_u64() == amount.whole and amount.fraction == (text.cut('.').1 else "")
  }

  claim if result is some(amount) and (text[0] != '0' or text.starts_with("0.")) {
    amount.figure() == text
  }

  (whole, fraction) = text.cut('.')
  proof one_decimal(whole.bytes)
  if fraction is some(digits) and digits.to_u64() is none { return none }
  Amount { whole: try whole.to_u64(), fraction: fraction else "" }
}

pub fn Amount.figure(self) -> Text {
  if @fraction.is_empty() { "{@whole}" } else { "{@whole}.{@fraction}" }
}

pub fn Numbers.parse(text: Str) -> Numbers {
  var numbers = Numbers { aloud: Map(), countings: Map() }, seen = Set<Scope>()
  columns: [Str] = ["number", "aloud", "english", "masculine", "feminine", "mutation", "noun"]
  for row in tables.read("numbers.csv", text, columns) {
    scope = parse_scope(tables.key(row.cell("number")))
      else fail row.fault("expected a number such as 3 or 11+, or the word decimal")
    if not seen.add(scope) { fail row.fault("this number is listed twice") }
    if scope is :exactly(number) and row.optional("aloud") is some(words) {
      numbers.aloud[number] = words
    }

    if columns[2..].any(column => row.optional(column) is not none) {
      numbers.countings[scope] = read_counting(row, scope)
    }
  }

  numbers
}

fn parse_scope(cell: Str) -> Scope? {
  if cell == "decimal" { return :decimal }
  if cell.strip_suffix("+") is some(lowest) {
    :from(try lowest.to_u64())
  } else {
    :exactly(try cell.to_u64())
  }
}

fn read_counting(row: tables.Row, scope: Scope) -> Counting {
  var noun: NounForm? = none
  if row.optional("noun") is some(cell) {
    noun = NounForm.from_name(tables.key(cell))
      else fail row.fault("expected singular or plural, but found \"{cell}\"")
  }

  Counting {
    english: read_form(row, "english", scope),
    masculine: read_form(row, "masculine", scope),
    feminine: read_form(row, "feminine", scope),
    effect: mutations.read_effect(row),
    noun,
  }
}

// A figure can only come from the data, so a slip here can't put another in one language.
fn read_form(row: tables.Row, column: Str, scope: Scope) -> Text? {
  form = try row.optional(column)
  needs_figure = scope is not :exactly(_) or form.has('#')
  if figures.has_figure(form)
      or (needs_figure and not (form.count("#") == 1 and form.words().has("#"))) {
    fail row.fault("in \"{form}\", write # by itself for the figure")
  }

  form
}

// A number's own row comes first, and then the nearest row such as 11+ that covers it.
pub fn Numbers.counting(self, amount: Amount) -> Counting {
  var scope = Scope.exactly(amount.whole)
  if not amount.fraction.is_empty() {
    scope = :decimal
  } else if not @countings.has(scope) {
    starts = @countings.filter_map((listed, _) => {
      if listed is :from(lowest) and lowest <= amount.whole { lowest } else { none }
    })

    if starts.max() is some(nearest) { scope = :from(nearest) }
  }

  @countings.get(scope) else fail Problem.query(amount.figure(), :form("words", "numbers.csv"))
}

// Returns the first word that's said when a figure is read out. For 08:30 or 8.5, that's 8's.
pub fn Numbers.first_word_aloud(self, figure: Str) -> Text? {
  number = try figure.cut_in(ends_whole_part).0.replace(",", "").to_u64()
  (try @aloud.get(number)).cut(' ').0
}

// Pairs each English number word with each of its Welsh forms. One is left out, since "un" and
// "one" often aren't quantities, as in "yr un", which is "the same".
pub fn Numbers.words(self) -> List<Entry> {
  var entries = List<Entry>()
  for scope, counting in @countings {
    (:exactly(number), some(english)) = (scope, counting.english) else continue
    if number == 1 or english.has('#') { continue }
    for form in [counting.masculine, counting.feminine, @aloud.get(number)] {
      if form is some(welsh) { entries.push_unique(Entry { english, welsh }) }
    }
  }

  entries
}
