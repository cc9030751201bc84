// The translator's number words.
import ./tables

pub type Numbers { aloud: Map<u64, Text> }

pub fn Numbers.parse(text: Str) -> Numbers {
  var numbers = Numbers { aloud: Map() }, seen = Set<u64>()
  for row in tables.read("numbers.csv", text, ["number", "aloud"]) {
    number = row.cell("number").to_u64() else fail row.fault("expected a number")
    if not seen.add(number) { fail row.fault("this number is listed twice") }
    if row.optional("aloud") is some(words) { numbers.aloud[number] = words }
  }

  numbers
}

// Returns the first word that's said when a figure is read out. For 08:30 or 8.5, that's 8's.
pub fn Numbers.first_word_aloud(self, figure: Str) -> Text? {
  ends_whole_part = ascii_set(".:")
  number = try figure.cut_in(ends_whole_part).0.replace(",", "").to_u64()
  (try @aloud.get(number)).cut(' ').0
}
