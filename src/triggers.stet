// The words that may stand before an inserted phrase, and what each does to it.
import ./figures
import ./letters
import ./mutations { Effect }
import ./problems { Problem }
import ./tables

// `forms` gives the word's spelling before certain letters, as yn is ym before m. It holds none
// where the letter doesn't settle it, as with w, which may be a vowel or a consonant.
pub data Trigger { word: Text, sense: Text, effect: Effect?, forms: Map<Text, Text?> }

// A trigger is filed under each of its spellings, so that a template may have any of them.
pub type Triggers { by_spelling: Map<Text, List<Trigger>> }

pub fn Triggers.parse(text: Str) -> Triggers {
  var by_spelling = Map<Text, List<Trigger>>(), seen = Set<(Text, Text)>()
  for row in tables.read("triggers.csv", text, ["word", "sense", "mutation", "forms"]) {
    trigger = Trigger {
      word: tables.key(row.required("word")),
      sense: tables.key(row.cell("sense")),
      effect: mutations.read_effect(row),
      forms: read_forms(row),
    }

    if not seen.add((trigger.word, trigger.sense)) {
      fail row.fault("\"{trigger.word}\" is listed twice in the same sense")
    }

    for spelling in [trigger.word] + trigger.forms.values().filter_map(form => form) {
      by_spelling.get_or_insert(spelling, []).push_unique(trigger)
    }
  }

  Triggers { by_spelling }
}

// Reads a cell such as "ac before a e i o u y; ? before w".
fn read_forms(row: tables.Row) -> Map<Text, Text?> {
  var forms = Map<Text, Text?>()
  for rule in tables.key(row.cell("forms")).split(';') {
    if rule.is_blank() { continue }
    (form, some(initials)) = rule.trim().cut_text(" before ")
      else fail row.fault("expected a form such as \"ym before m\", but found \"{rule.trim()}\"")
    if figures.has_figure(form) { fail row.fault("the form \"{form}\" has a figure in it") }
    for letter in initials.words() {
      if letters.initial(letter) != letter { fail row.fault("\"{letter}\" isn't one plain letter") }
      if forms.has(letter) { fail row.fault("there are two forms before \"{letter}\"") }
      forms[letter] = if form == "?" { none } else { form }
    }
  }

  forms
}

pub fn Triggers.has(self, word: Str) -> Bool { @by_spelling.has(word) }

// Returns none for a word that isn't listed. `sense` is empty if the template doesn't give one.
pub fn Triggers.find(self, word: Str, sense: Str) -> Trigger? {
  listed = try @by_spelling.get(word)
  if listed is [only] and (sense.is_empty() or only.sense.is_empty()) { return only }
  [chosen] = listed.filter(trigger => trigger.sense == sense)
    else fail Problem.query(word, :sense(listed.map(trigger => trigger.sense)))

  chosen
}

// For a sense that decides the mutation, which a row with no sense doesn't give.
pub fn Triggers.find_in_sense(self, word: Str, sense: Str) -> Trigger? {
  require not sense.is_empty()

  senses = (try @by_spelling.get(word)).map(trigger => trigger.sense)
  if senses.has("") and not senses.has(sense) { fail Problem.query(word, :unlisted_sense(sense)) }
  @find(word, sense)
}

// Returns none if the table says that this letter doesn't settle it.
pub fn Trigger.form_before(self, next: Str) -> Text? {
  if @forms.get(letters.initial(next)) is some(form) { form } else { @word }
}
