// Turns a cell of the council's data into a phrase. Each value is read once, and both languages are
// worded from that reading by the same function, so that they can't drift apart.
import time
import ./glossary { Entry }
import ./grammar { Grammar }
import ./joints { Joint, Role }
import ./nouns { Thing }
import ./numbers { Amount }
import ./problems { Problem }
import ./templates { Kind }
import ./tokens { Token }

// The Welsh isn't mutated yet. `role` is that of its first word, and `joints` are those inside it.
pub data Phrase {
  welsh: List<Token> = [],
  english: List<Token> = [],
  role: Role = :other,
  joints: List<Joint> = [],
  last_thing: Thing? = none,  // what an adjective after the phrase would describe
  is_plural: Bool = false,    // for a choice, which goes by the English noun
}

pub spec fn Phrase.reads(self, welsh: [u8], english: [u8]) -> Bool {
  tokens.printed(@welsh) == welsh and tokens.printed(@english) == english
}

// Both languages have just this text, and all of it is protected.
pub spec fn Phrase.is_verbatim(self, name: [u8]) -> Bool {
  @reads(name, name)
    and (every token in @welsh { token.is_protected })
    and (every token in @english { token.is_protected })
}

// A name is copied. Any other cell is a list of one or more values, none of which is left out.
pub spec fn Phrase.is_worded_from(self, kind: Kind, cell: Str, grammar: Grammar) -> Bool {
  if kind is :name { return @is_verbatim(cell) }
  any parts: List<Phrase> {
    parts.size == values_in(cell).size
      and (every at, part in parts {
        of_value(kind, values_in(cell)[at], grammar) returns worded and worded == part
      })
      and list(parts, grammar) returns whole
      and whole == self
  }
}

pub const weekdays: List<Text> = [
  "Monday", "Tuesday", "Wednesday", "Thursday", "Friday", "Saturday", "Sunday",
]

// Reads a field from its column of a row. Returns none if it adds a problem.
pub fn of_field(
  field: Str,
  kind: Kind,
  cells: Map<Text, Text>,
  grammar: Grammar,
  edit problems: List<Problem>,
) -> Phrase? {
  cell = cells.get(field) else ""
  if cell.is_empty() {
    problems.push(:bad_data("no {field} is given"))
  } else if cell.has_controls() {
    problems.push(:bad_data("the {field} has a control character in it"))
  } else {
    return of_cell(kind, cell, grammar, edit problems)
  }

  none
}

// A cell may list several values, with semicolons between them. Returns none if it adds a problem.
pub fn of_cell(kind: Kind, cell: Str, grammar: Grammar, edit problems: List<Problem>) -> Phrase? {
  claim problems.size >= (old problems).size
  claim if result is none { not problems.is_empty() }
  claim if result is some(phrase) { phrase.is_worded_from(kind, cell, grammar) }
  claim if kind is :name { result is not none }

  if kind is :name { return verbatim(cell) }
  values = values_in(cell)
  var parts = List<Phrase>()
  for index, value in values {
    invariant if parts.size == index {
      every at, part in parts {
        of_value(kind, values[at], grammar) returns worded and worded == part
      }
    }

    parts.push(of_value(kind, value, grammar) catch problem {
      problems.push(problem)
      continue
    })
  }

  if parts.size < values.size { return none }
  list(parts, grammar) catch problem {
    problems.push(problem)
    none
  }
}

fn values_in(cell: Str) -> List<Str> { cell.split(';').map(value => value.trim()) }

fn of_value(kind: Kind, value: Str, grammar: Grammar) -> Phrase {
  if value.is_empty() { fail Problem.bad_data("a list has an empty entry") }
  match kind {
    :place => place(value, grammar)
    :phrase => translated(grammar.phrases.find(value), grammar)
    :name => verbatim(value)
    :date => date(value, grammar)
    :time => time_of_day(value)
    :item => {
      thing = grammar.nouns.thing(value)
      item(thing, thing.english(), grammar)
    }
    :quantity => {
      (number, some(description)) = value.cut(' ')
        else fail Problem.bad_data("\"{value}\" isn't a quantity such as 2 blue bags")
      quantity(number, description, grammar)
    }
    :number_of(description) => quantity(value, description, grammar)
  }
}

// Adds one phrase to the end of another, and returns where its Welsh starts.
fn Phrase.append(edit self, other: Phrase) -> Int {
  claim @welsh == old @welsh + other.welsh and @english == old @english + other.english

  start = @welsh.size
  @welsh.extend(other.welsh)
  @english.extend(other.english)
  @last_thing = other.last_thing
  for joint in other.joints { @joints.push(Joint { ..joint, at: start + joint.at }) }
  start
}

fn of_text(welsh: Str, english: Str, role: Role = :other) -> Phrase {
  claim result.reads(welsh, english)

  Phrase { welsh: tokens.split(welsh), english: tokens.split(english), role }
}

// As in "Bangor, y Bala a Chricieth". A word before the list mutates only its first entry.
fn list(parts: [Phrase], grammar: Grammar) -> Phrase {
  // Both languages have every entry, in order, with the same links between them.
  claim if succeeds {
    tokens.printed(result.english) == listed(parts.map(part => part.english), parts.size, "and")
  }

  claim if succeeds and parts.size == 1 { result.welsh == parts[0].welsh }
  claim if succeeds and parts.size > 1 {
    tokens.printed(result.welsh)
      == listed(parts.map(part => part.welsh), parts.size, grammar.phrases.find("and").welsh)
  }

  // The word before the list mutates its first entry by that entry's own gender.
  claim if succeeds { result.role == parts[0].role }

  if parts is [only] { return only }
  welsh_and = grammar.phrases.find("and").welsh
  var whole = Phrase { role: parts[0].role, is_plural: true }
  for index, part in parts {
    invariant whole.reads(
      listed(parts.map(each => each.welsh), index, welsh_and),
      listed(parts.map(each => each.english), index, "and"),
    )

    if index == parts.size - 1 {
      var conjunction = of_text(" {welsh_and} ", " and ")
      for edit token in conjunction.welsh { token.tag = :conjunction }
      _ = whole.append(conjunction)
    } else if index > 0 {
      _ = whole.append(of_text(", ", ", "))
    }

    at = whole.append(part)
    if index > 0 {
      whole.joints.push(Joint { at, cause: :trigger(none), role: part.role })
    }
  }

  whole
}

// The first `count` entries of a list such as "A, B and C".
spec fn listed(entries: [List<Token>], count: Int, conjunction: [u8]) -> [u8] {
  if count <= 0 or count > entries.size { return "" }
  link: [u8] = if count == 1 {
    ""
  } else if count < entries.size {
    ", "
  } else {
    " " + conjunction + " "
  }

  listed(entries, count - 1, conjunction) + link + tokens.printed(entries[count - 1])
}

fn verbatim(name: Str) -> Phrase {
  claim result.is_verbatim(name)

  var words = tokens.split(name)
  for edit token in words { token.protect() }
  Phrase { welsh: words, english: words, role: :name }
}

// A protected name is the same in both languages, so it needn't be in places.csv.
fn place(name: Str, grammar: Grammar) -> Phrase {
  if grammar.protected.spelling_of(name) is some(protected) and not grammar.places.is_shared(name) {
    return verbatim(protected)
  }

  translated(grammar.places.find(name), grammar)
}

fn translated(entry: Entry, grammar: Grammar) -> Phrase {
  phrase = of_text(entry.welsh, entry.english, :name)
  require_protected_names(phrase, grammar)
  phrase
}

fn require_protected_names(phrase: Phrase, grammar: Grammar) {
  if grammar.protected.missing_from(phrase.welsh, phrase.english) is [lost, ..] {
    fail Problem.query(tokens.join(phrase.welsh), :protected_name(lost.spelling))
  }
}

// Only the ISO form is read, since 03/04/2027 may be in March or April.
fn date(value: Str, grammar: Grammar) -> Phrase {
  // Both languages have the data's own day and year, and the table's words for its names.
  claim if succeeds {
    time.Date.parse(value) is some(given)
      and result.reads(
        "{grammar.phrases.find_spelled(weekdays[given.weekday() - 1]).welsh} {given.day} {grammar.phrases.find_spelled(time.month_names[given.month - 1]).welsh} {given.year}",
        "{weekdays[given.weekday() - 1]} {given.day} {time.month_names[given.month - 1]} {given.year}",
      )
  }

  day = time.Date.parse(value)
    else fail Problem.bad_data("\"{value}\" isn't a date such as 2027-03-01")
  weekday = weekdays[day.weekday() - 1]
  month = time.month_names[day.month - 1]
  (welsh_weekday, welsh_month) =
    (grammar.phrases.find_spelled(weekday), grammar.phrases.find_spelled(month))
  of_text(
    "{welsh_weekday.welsh} {day.day} {welsh_month.welsh} {day.year}",
    "{weekday} {day.day} {month} {day.year}",
  )
}

fn time_of_day(value: Str) -> Phrase {
  // Both languages have the data's own time, with a zero before a single hour.
  claim if succeeds and value.size == 5 { result.reads(value, value) }
  claim if succeeds and value.size != 5 { result.reads("0{value}", "0{value}") }

  written = value.pad_start(5, '0')
  if written.size != 5 or value.size < 4 or time.TimeOfDay.parse(written) is none {
    fail Problem.bad_data("\"{value}\" isn't a time such as 08:30")
  }

  of_text(written, written)
}

// In Welsh the adjectives follow the noun, and agree with it.
fn item(thing: Thing, english: Str, grammar: Grammar) -> Phrase {
  var phrase = of_text(thing.welsh_noun(), english, role_of(thing))
  phrase.last_thing = thing
  phrase.is_plural = thing.is_plural
  for adjective in thing.adjectives.sorted_by(adjective => adjective.rank) {
    phrase.welsh.append(tokens.split(" "))
    phrase.joints.push(joints.adjective_joint(phrase.welsh.size, phrase.role))
    phrase.welsh.append(tokens.split(thing.agreeing(adjective)))
  }

  require_protected_names(phrase, grammar)
  phrase
}

// The number takes the noun's gender and may mutate it. Welsh often has the singular where English
// has the plural, as in "dwy sach" for "two bags".
fn quantity(number: Str, description: Str, grammar: Grammar) -> Phrase {
  amount =
    Amount.parse(number) else fail Problem.bad_data("\"{number}\" isn't a number such as 2 or 1.5")
  thing = grammar.nouns.thing(description)
  counting = grammar.numbers.counting(amount)
  figure = amount.figure()
  (some(welsh), some(english), some(effect), some(form)) = (
    thing.noun.choose(counting.masculine, counting.feminine),
    counting.english,
    counting.effect,
    counting.noun,
  ) else fail Problem.query(figure, :form("words", "numbers.csv"))

  in_english = Thing { ..thing, is_plural: figure != "1" }
  counted = item(Thing { ..thing, is_plural: form is :plural }, in_english.english(), grammar)
  var phrase = of_text("{welsh} ".replace("#", figure), "{english} ".replace("#", figure))
  phrase.is_plural = in_english.is_plural
  at = phrase.append(counted)
  phrase.joints.push(Joint { at, cause: :known(effect), role: counted.role })
  phrase
}

pub fn role_of(thing: Thing) -> Role {
  if thing.is_plural { return :other }
  if thing.noun.gender is some(gender) {
    :singular_noun(gender)
  } else {
    :ungendered_noun(thing.noun.welsh)
  }
}
