part of notices

// What a reader would notice: a name field's cell is in both languages, letter for letter.
pub proof fn a_name_is_printed_whole(
  all: [Bilingual],
  template: Template,
  chosen: Chosen,
  cells: Map<Text, Text>,
  grammar: Grammar,
  field: Text,
) {
  require is_notice_of(all, chosen, cells, grammar) and chosen.prints_every_value(template, cells)
  require template.fields.get(field) == :name and cells.get(field) != ""
  claim cells.get(field) is some(name)
    and any both in all { both.welsh.contains(name) and both.english.contains(name) }

  at = chosen.paragraphs.find_where(paragraph => wording.has_field(paragraph.welsh, field))
    else return
  prove chosen.fields.get(field) == :name
  prove every values: Map<Text, Phrase> {
    if are_values_of(values, chosen, cells, grammar)
        and all[at].is_filled_from(chosen.paragraphs[at], values, grammar) {
      cells.get(field) is some(name)
        and all[at].welsh.contains(name)
        and all[at].english.contains(name)
    }
  } by {
    if values.get(field) is some(phrase) {
      slot_is_printed(
        all[at].welsh,
        chosen.paragraphs[at].welsh,
        values,
        :welsh,
        grammar,
        field,
        phrase.welsh,
      )
      slot_is_printed(
        all[at].english,
        chosen.paragraphs[at].english,
        values,
        :english,
        grammar,
        field,
        phrase.english,
      )
    }
  }
}

proof fn slot_is_printed(
  text: Str,
  parts: [Part],
  values: Map<Text, Phrase>,
  language: Language,
  grammar: Grammar,
  field: Text,
  words: [Token],
) {
  require states(text, merged(parts, values, language), grammar.protected)
    and wording.has_field(parts, field)
  require values.get(field) is some(phrase)
    and words == if language is :welsh { phrase.welsh } else { phrase.english }
  require every token in words { token.is_protected }
  claim text.contains(tokens.printed(words))

  index = parts.find_where(part => part is :slot(slot) and slot.field == field) else return
  protected_words_are_printed(text, parts, values, language, grammar, index, 0, words.size)
}

// A run of protected words in one part is printed just as it was given.
proof fn protected_words_are_printed(
  text: Str,
  parts: [Part],
  values: Map<Text, Phrase>,
  language: Language,
  grammar: Grammar,
  index: Int,
  start: Int,
  end: Int,
) {
  require states(text, merged(parts, values, language), grammar.protected)
  require 0 <= index < parts.size
    and 0 <= start <= end <= words_of(parts[index], values, language).size
  require every token in words_of(parts[index], values, language)[start..end] { token.is_protected }
  claim text.contains(tokens.printed(words_of(parts[index], values, language)[start..end]))

  source = merged(parts, values, language)
  words = words_of(parts[index], values, language)
  before = merged(parts[..index], values, language)
  prove parts == parts[..index] + [parts[index]] + parts[index + 1..]
  prove every line: List<Token> {
    if tokens.keeps_protected(source, line) {
      tokens.printed(line).contains(tokens.printed(words[start..end]))
    }
  } by {
    run_is_printed(source, line, before.size + start, before.size + end)
  }
}

proof fn run_is_printed(source: [Token], line: [Token], start: Int, end: Int) {
  require tokens.keeps_protected(source, line) and 0 <= start <= end <= source.size
  require every token in source[start..end] { token.is_protected }
  claim tokens.printed(line).contains(tokens.printed(source[start..end]))

  flat_map_same(
    source[start..end],
    token => token.text.bytes,
    line[start..end],
    token => token.text.bytes,
  )
  prove line == line[..start] + line[start..end] + line[end..]
}
