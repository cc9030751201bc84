// Fills in the wording that one row of data has chosen.
part proofs/notices

import ./agreement
import ./chosen { Chosen }
import ./faithful { Language, is_faithful, merged, states, words_of }
import ./grammar { Grammar }
import ./headlines
import ./joints { Cause, Joint }
import ./letters
import ./mutations { Effect }
import ./nouns { Thing }
import ./phrases { Phrase }
import ./problems { Problem }
import ./same_figures
import ./templates { Template }
import ./tokens { Token }
import ./wording { Paragraph, Part }

pub data Bilingual { welsh: Text, english: Text }

// A notice is written in both languages, or in neither.
pub type Outcome = written(paragraphs: List<Bilingual>) | held(problems: List<Problem>)

// `cells` has the row's cells by column.
pub fn fill(chosen: Chosen, cells: Map<Text, Text>, grammar: Grammar) -> Outcome {
  // A notice is never written with a paragraph or a field left out, or held without a reason.
  claim if result is :written(all) { is_notice_of(all, chosen, cells, grammar) }
  claim if result is :held(reasons) { not reasons.is_empty() }

  var problems = copy chosen.problems
  values = read_fields(chosen, cells, grammar, edit problems)
  var paragraphs = List<Bilingual>()
  for paragraph in chosen.paragraphs {
    paragraphs.push(fill_paragraph(paragraph, values, grammar, edit problems))
  }

  if problems.is_empty() { :written(paragraphs) } else { :held(problems) }
}

// Every field was read from its cell, and both languages of each paragraph state those same values.
pub spec fn is_notice_of(
  all: [Bilingual],
  chosen: Chosen,
  cells: Map<Text, Text>,
  grammar: Grammar,
) -> Bool {
  chosen.problems.is_empty()
    and all.size == chosen.paragraphs.size
    and any values: Map<Text, Phrase> {
      are_values_of(values, chosen, cells, grammar) and every at in 0..all.size {
        all[at].is_filled_from(chosen.paragraphs[at], values, grammar)
      }
    }
}

spec fn are_values_of(
  values: Map<Text, Phrase>,
  chosen: Chosen,
  cells: Map<Text, Text>,
  grammar: Grammar,
) -> Bool {
  every field, kind in chosen.fields {
    (values.get(field), cells.get(field)) is (some(phrase), some(cell))
      and phrase.is_worded_from(kind, cell, grammar)
  }
}

spec fn Bilingual.is_filled_from(
  self,
  paragraph: Paragraph,
  values: Map<Text, Phrase>,
  grammar: Grammar,
) -> Bool {
  states(@welsh, merged(paragraph.welsh, values, :welsh), grammar.protected)
    and states(@english, merged(paragraph.english, values, :english), grammar.protected)
}

// Leaves out each field that has a problem. The rest of the notice is still worked through, so that
// the translator hears of as much as possible at once.
fn read_fields(
  chosen: Chosen,
  cells: Map<Text, Text>,
  grammar: Grammar,
  edit problems: List<Problem>,
) -> Map<Text, Phrase> {
  claim problems.size >= (old problems).size
  claim if problems.is_empty() { are_values_of(result, chosen, cells, grammar) }

  var values = Map<Text, Phrase>()
  for field, kind in chosen.fields {
    if phrases.of_field(field, kind, cells, grammar, edit problems) is some(phrase) {
      values[field] = phrase
    }
  }

  values
}

// A slot that has no value is passed over, but `read_fields` has then held the notice back.
fn fill_paragraph(
  paragraph: Paragraph,
  values: Map<Text, Phrase>,
  grammar: Grammar,
  edit problems: List<Problem>,
) -> Bilingual {
  claim result.is_filled_from(paragraph, values, grammar)
  claim problems.size >= (old problems).size

  for field in paragraph.uneven_fields {
    if not values.has(field) { continue }
    same_figures.require_around_field(
      paragraph,
      field,
      name => values.get(name)?.english,
    ) catch problem {
      problems.push(problem)
    }
  }

  welsh = welsh_line(paragraph.welsh, values, grammar, edit problems)
  english = english_line(paragraph.english, values, grammar)
  same_figures.require_in_hyphenated(welsh, english) catch problem { problems.push(problem) }

  // This comes last, since grammar and the checks go by a word's case.
  if paragraph.is_headline {
    return Bilingual {
      welsh: tokens.join(headlines.in_capitals(welsh)),
      english: tokens.join(headlines.in_capitals(english)),
    }
  }

  Bilingual { welsh: tokens.join(welsh), english: tokens.join(english) }
}

fn welsh_line(
  parts: [Part],
  values: Map<Text, Phrase>,
  grammar: Grammar,
  edit problems: List<Problem>,
) -> List<Token> {
  claim is_faithful(result, merged(parts, values, :welsh), grammar.protected)
  claim problems.size >= (old problems).size

  var line = List<Token>(), to_fit = List<Joint>(), capitals = List<Int>()
  var things = List<(Thing, Int)>()  // each with the place where its phrase ends
  for index, part in parts {
    invariant line == merged(parts[..index], values, :welsh)

    match part {
      :fixed(words) => line.extend(words)
      :slot(slot) => {
        phrase = values.get(slot.field) else continue
        at = line.size
        line.extend(phrase.welsh)
        to_fit.push(Joint { at, cause: cause_of(parts, index, slot), role: phrase.role })
        for joint in phrase.joints { to_fit.push(Joint { ..joint, at: at + joint.at }) }
        if index == 0 or slot.has_capital { capitals.push(at) }
        if phrase.last_thing is some(thing) { things.push((thing, line.size)) }
      }
    }
  }

  grammar.protected.protect_in(edit line)
  for (thing, end) in things {
    agreement.describe(edit line, end, thing, grammar, edit to_fit) catch problem {
      problems.push(problem)
    }
  }

  for joint in reverse to_fit.sorted_by(joint => joint.at) {
    joints.fit(edit line, joint, grammar) catch problem { problems.push(problem) }
  }

  capitalize(edit line, capitals)
  line
}

// The last word of another field is never taken for a trigger, even if it's spelled like one.
fn cause_of(parts: [Part], index: Int, slot: wording.Slot) -> Cause {
  if slot.mutation is some(chosen) and wording.follows_slot(parts, index) {
    return :known(Effect { mutation: chosen })
  }

  :trigger(slot.mutation)
}

fn english_line(parts: [Part], values: Map<Text, Phrase>, grammar: Grammar) -> List<Token> {
  claim is_faithful(result, merged(parts, values, :english), grammar.protected)

  var line = List<Token>(), capitals = List<Int>()
  for index, part in parts {
    invariant line == merged(parts[..index], values, :english)

    match part {
      :fixed(words) => line.extend(words)
      :slot(slot) => {
        phrase = values.get(slot.field) else continue
        if index == 0 or slot.has_capital { capitals.push(line.size) }
        line.extend(phrase.english)
      }
    }
  }

  grammar.protected.protect_in(edit line)
  capitalize(edit line, capitals)
  line
}

fn capitalize(edit line: List<Token>, places: [Int]) {
  claim tokens.keeps_protected(old line, line)

  for at in places { line[at].respell(letters.capitalize(line[at].text)) }
}
