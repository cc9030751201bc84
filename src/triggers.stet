// The words that may stand before an inserted phrase, and what each does to it.
import ./figures
import ./letters
import ./mutations { Effect }
import ./problems { Problem }
import ./tables
import ./tokens { Tag }

// `forms` gives the word's spelling before certain letters, as yn is ym before m. It holds none
// where the letter doesn't settle it, as with w, which may be a vowel or a consonant.
pub data Trigger { word: Text, sense: Text, effect: Effect?, forms: Map<Text, Text?> }

// A trigger is filed under each of its spellings, so that a template may have any of them.
pub type Triggers { by_spelling: Map<Text, List<Trigger>> }

pub fn Triggers.parse(text: Str) -> Triggers {
  var by_spelling = Map<Text, List<Trigger>>(), seen = Set<(Text, Text)>()
  for row in tables.read("triggers.csv", text, ["word", "sense", "mutation", "forms"]) {
    trigger = Trigger {
      word: tables.key(row.required("word")),
      sense: tables.key(row.cell("sense")),
      effect: mutations.read_effect(row),
      forms: read_forms(row),
    }

    if not seen.add((trigger.word, trigger.sense)) {
      fail row.fault("\"{trigger.word}\" is listed twice in the same sense")
    }

    for spelling in [trigger.word] + trigger.forms.values().filter_map(form => form) {
      by_spelling.get_or_insert(spelling, []).push_unique(trigger)
    }
  }

  Triggers { by_spelling }
}

// Reads a cell such as "ac before a e i o u y; ? before w".
fn read_forms(row: tables.Row) -> Map<Text, Text?> {
  var forms = Map<Text, Text?>()
  for rule in tables.key(row.cell("forms")).split(';') {
    if rule.is_blank() { continue }
    (form, some(initials)) = rule.trim().cut_text(" before ")
      else fail row.fault("expected a form such as \"ym before m\", but found \"{rule.trim()}\"")
    if figures.has_figure(form) { fail row.fault("the form \"{form}\" has a figure in it") }
    for letter in initials.words() {
      if letters.initial(letter) != letter { fail row.fault("\"{letter}\" isn't one plain letter") }
      if forms.has(letter) { fail row.fault("there are two forms before \"{letter}\"") }
      forms[letter] = if form == "?" { none } else { form }
    }
  }

  forms
}

pub fn Triggers.has(self, word: Str) -> Bool { @by_spelling.has(word) }

// Returns what this word does to the next. If the template has `chosen` the mutation, that's its
// effect, and the word needn't be listed.
pub fn Triggers.find(self, word: Str, tag: Tag, chosen: Text?) -> Trigger {
  claim if chosen is none and not @has(word) { fails }

  // If the sense that a template gives decides the mutation, the row is for just that sense.
  claim if succeeds and chosen is none and tag is :sense(sense) { result.sense == sense }

  chosen_effect = chosen.map(mutation => Effect { mutation })
  listed = @by_spelling.get(word) else {
    if chosen is none { fail Problem.query(word, :trigger) }
    return Trigger { word, sense: "", effect: chosen_effect, forms: Map() }
  }

  row = row_for(word, listed, tag.as_sense(), is_exact: chosen is none and tag is :sense(_))
  Trigger { ..row, effect: chosen_effect else row.effect }
}

// Picks one of a word's rows. Its only row will do if that or the word has no sense, unless the
// sense has to be exact.
fn row_for(word: Str, listed: [Trigger], sense: Str, is_exact: Bool) -> Trigger {
  claim if succeeds and is_exact { result.sense == sense }

  if not is_exact and listed is [only] and (sense.is_empty() or only.sense.is_empty()) {
    return only
  }

  if listed.filter(row => row.sense == sense) is [found] { return found }
  senses = listed.map(row => row.sense)
  is_unlisted = is_exact and senses.has("") and not senses.has(sense)
  fail Problem.query(word, if is_unlisted { :unlisted_sense(sense) } else { :sense(senses) })
}

pub fn Trigger.known_effect(self) -> Effect { @effect else fail Problem.query(@word, :trigger) }

// Returns none if the table says that this letter doesn't settle it.
pub fn Trigger.form_before(self, next: Str) -> Text? {
  if @forms.get(letters.initial(next)) is some(form) { form } else { @word }
}
