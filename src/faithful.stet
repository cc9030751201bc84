// What it means for a notice's text to state its template's wording and its fields' values.
import ./phrases { Phrase }
import ./protected_names { ProtectedNames }
import ./tokens { Token }
import ./wording { Part }

pub type Language = welsh | english

pub spec fn words_of(part: Part, values: Map<Text, Phrase>, language: Language) -> [Token] {
  match part {
    :fixed(words) => words
    :slot(slot) => {
      phrase = values.get(slot.field) else return []
      if language is :welsh { phrase.welsh } else { phrase.english }
    }
  }
}

// The wording with each value in its slots, before any grammar is applied.
pub spec fn merged(parts: [Part], values: Map<Text, Phrase>, language: Language) -> [Token] {
  parts.flat_map(part => words_of(part, values, language))
}

// The line has the source's words, in order. Figures and protected names are as they were given.
pub spec fn is_faithful(line: [Token], source: [Token], protected: ProtectedNames) -> Bool {
  tokens.keeps_protected(source, line) and protected.are_protected(source, line)
}

pub spec fn states(text: Str, source: [Token], protected: ProtectedNames) -> Bool {
  any line: List<Token> {
    text == tokens.printed(line) and is_faithful(line, source, protected)
  }
}
