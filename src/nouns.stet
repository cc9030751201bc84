// The translator's nouns and adjectives.
import ./mutations { Gender }
import ./problems { Problem }
import ./same_figures
import ./tables

pub data Noun {
  english: Text,
  english_plural: Text?,
  welsh: Text,
  welsh_plural: Text?,
  gender: Gender?,
}

// `rank` is its place in the table, which gives the order of adjectives in Welsh.
pub data Adjective { english: Text, masculine: Text, feminine: Text?, plural: Text?, rank: Int }

// A noun as the data describes it, such as "large green bins".
pub data Thing { noun: Noun, is_plural: Bool, adjectives: List<Adjective> }

pub type Nouns {
  singulars: Map<Text, Noun> = Map(),
  plurals: Map<Text, Noun> = Map(),
  adjectives: Map<Text, Adjective> = Map(),
  welsh_adjectives: Map<Text, Adjective> = Map(),
  without_masculine: Set<Text> = Set(),  // the other Welsh forms of such adjectives
  untranslated: Set<Text> = Set(),       // so that "black box" isn't taken for a box that's black
}

pub fn Nouns.parse(nouns_text: Str, adjectives_text: Str) -> Nouns {
  var nouns = Nouns {}
  columns: [Str] = ["english", "english plural", "welsh", "welsh plural", "gender"]
  for row in tables.read("nouns.csv", nouns_text, columns) { nouns.add_noun(row) }
  for row in tables.read("adjectives.csv", adjectives_text, [
    "english", "masculine", "feminine", "plural",
  ]) {
    nouns.add_adjective(row)
  }

  nouns
}

fn Nouns.add_noun(edit self, row: tables.Row) {
  var gender: Gender? = none
  if row.optional("gender") is some(cell) {
    gender = Gender.from_name(tables.key(cell))
      else fail row.fault("expected masculine or feminine, but found \"{cell}\"")
  }

  (english, english_plural) = (row.required("english"), row.optional("english plural"))
  welsh = row.optional("welsh") else {
    @untranslated.add(tables.key(english))
    if english_plural is some(plural) { @untranslated.add(tables.key(plural)) }
    return
  }

  noun = Noun { english, english_plural, welsh, welsh_plural: row.optional("welsh plural"), gender }

  add_once(edit @singulars, noun.english, noun, row)
  if noun.english_plural is some(plural) { add_once(edit @plurals, plural, noun, row) }
}

fn Nouns.add_adjective(edit self, row: tables.Row) {
  english = row.required("english")
  masculine = row.optional("masculine") else {
    for form in [row.optional("feminine"), row.optional("plural")] {
      if form is some(word) { @without_masculine.add(tables.key(word)) }
    }

    return
  }

  adjective = Adjective {
    english,
    masculine,
    feminine: row.optional("feminine"),
    plural: row.optional("plural"),
    rank: @adjectives.size,
  }

  if adjective.english.has(' ') { fail row.fault("an English adjective has to be one word") }
  add_once(edit @adjectives, adjective.english, adjective, row)
  for form in [some(adjective.masculine), adjective.feminine, adjective.plural] {
    if form is some(word) {
      _ = @welsh_adjectives.get_or_insert(tables.key(word), adjective)
    }
  }
}

fn add_once<T>(edit entries: Map<Text, T>, english: Str, take entry: T, row: tables.Row) {
  if entries.has(tables.key(english)) { fail row.fault("\"{english}\" is listed twice") }
  entries[tables.key(english)] = entry
}

// Reads English adjectives and then a noun, which may be of several words.
pub fn Nouns.thing(self, description: Str) -> Thing {
  var adjectives = List<Adjective>(), rest = description
  loop {
    key = tables.key(rest)
    if @untranslated.has(key) { fail Problem.query(rest, :translation("nouns.csv")) }
    if @singulars.get(key) is some(noun) {
      if @plurals.get(key) is some(other) and other != noun {
        fail Problem.query(rest, :plural_of(other.english))
      }

      return Thing { noun, is_plural: false, adjectives }
    }

    if @plurals.get(key) is some(noun) {
      @require_no_longer_noun(noun, adjectives)
      return Thing { noun, is_plural: true, adjectives }
    }

    (first, some(more)) = rest.cut(' ') else fail Problem.query(rest, :translation("nouns.csv"))
    adjectives.push(
      @adjectives.get(tables.key(first))
        else fail Problem.query(rest, :translation("nouns.csv or adjectives.csv"))
    )
    rest = more
  }
}

// If "black box" is listed with no English plural, "black boxes" aren't taken for boxes that are
// black.
fn Nouns.require_no_longer_noun(self, noun: Noun, adjectives: [Adjective]) {
  var singular = noun.english
  for adjective in reverse adjectives {
    singular = "{adjective.english} {singular}"
    key = tables.key(singular)
    if @untranslated.has(key) { fail Problem.query(singular, :translation("nouns.csv")) }
    if @singulars.get(key) is some(longer) and longer.english_plural is none {
      fail Problem.query(longer.english, :form("English plural", "nouns.csv"))
    }
  }
}

// Finds an adjective by any of its Welsh forms.
pub fn Nouns.welsh_adjective(self, word: Str) -> Adjective? {
  key = tables.key(word)
  if @without_masculine.has(key) {
    fail Problem.query(word, :form("masculine", "adjectives.csv"))
  }

  @welsh_adjectives.get(key)
}

pub fn Nouns.adjective_forms(self) -> List<Text> {
  @welsh_adjectives.keys() + @without_masculine.keys()
}

// Picks the form of a word that goes with this noun. If both are the same, its gender isn't needed.
pub fn Noun.choose(self, masculine: Text?, feminine: Text?) -> Text? {
  // A form is never picked on a guess, and a gender that makes no difference is never asked for.
  claim fails == (@gender is none and masculine != feminine)
  claim if succeeds and @gender != :feminine { result == masculine }
  claim if succeeds and @gender != :masculine { result == feminine }

  if @gender is none and masculine != feminine { fail Problem.query(@welsh, :gender) }
  if @gender == :feminine { feminine } else { masculine }
}

pub fn Thing.english(self) -> Text {
  noun = if not @is_plural {
    @noun.english
  } else {
    @noun.english_plural
      else fail Problem.query(@noun.english, :form("English plural", "nouns.csv"))
  }

  same_figures.require_in_entry(noun, @noun.english)
  (@adjectives.map(adjective => adjective.english) + [noun]).join(" ")
}

pub fn Thing.welsh_noun(self) -> Text {
  // It's the form that the translator gave, and never another in its place.
  claim if succeeds and not @is_plural { result == @noun.welsh }
  claim if succeeds and @is_plural { @noun.welsh_plural == some(result) }
  claim if succeeds { same_figures.are_same(result, @noun.english) }

  noun = if not @is_plural {
    @noun.welsh
  } else {
    @noun.welsh_plural else fail Problem.query(@noun.welsh, :form("plural", "nouns.csv"))
  }

  same_figures.require_in_entry(noun, @noun.english)
  noun
}

// Returns the adjective's form for this thing, before any mutation.
pub fn Thing.agreeing(self, adjective: Adjective) -> Text {
  claim if succeeds and @is_plural { adjective.plural == some(result) }
  claim if succeeds and not @is_plural {
    (@noun.gender == :feminine or result == adjective.masculine)
      and (@noun.gender == :masculine or adjective.feminine == some(result))
  }

  claim if succeeds { same_figures.are_same(result, adjective.english) }

  given = if @is_plural {
    adjective.plural
  } else {
    @noun.choose(adjective.masculine, adjective.feminine)
  }

  missing = if @is_plural { "plural" } else { "feminine" }
  form = given else fail Problem.query(adjective.masculine, :form(missing, "adjectives.csv"))
  same_figures.require_in_entry(form, adjective.english)
  form
}
