// Fills in one template from one row, for the tests of other modules. The terms in the template's
// fixed wording aren't compared, so its English can be as short as {x}.
import ./chosen { Chosen }
import ./example
import ./grammar { Grammar }
import ./notices { Outcome }
import ./templates

// A paragraph as templates.txt has it.
pub fn paragraph(welsh: Str, english: Str) -> Text { "cy: {welsh}\nen: {english}\n" }

// Each field has its name, its kind and its cell.
pub fn fill(
  fields: [(Str, Str, Str)],
  paragraphs: Str,
  grammar: Grammar = example.tables(),
) -> Outcome {
  declared = fields.map(((name, kind, _)) => "{name} = {kind}\n").join("")
  template = templates.parse("[t]\n{declared}{paragraphs}").values()[0]
  cells = Map.of(fields, ((name, _, cell)) => ("{name}", "{cell}"))
  notices.fill(Chosen.of(template, cells, grammar), cells, grammar)
}

// Fills in a paragraph whose one field is x.
pub fn outcome(
  kind: Str,
  welsh: Str,
  cell: Str,
  grammar: Grammar = example.tables(),
  english: Str = `{x}`,
) -> Outcome {
  fill([("x", kind, cell)], paragraph(welsh, english), grammar)
}

// Returns "Welsh / English" for a notice of one paragraph, which has to have been written.
pub fn side_by_side(notice: Outcome) -> Text {
  :written([only]) = notice else panic("{notice}")
  "{only.welsh} / {only.english}"
}

pub fn filled(kind: Str, welsh: Str, cell: Str) -> Text { side_by_side(outcome(kind, welsh, cell)) }

// Returns the Welsh of a paragraph that has the fields x and town, or "held".
pub fn with_town(
  kind: Str,
  welsh: Str,
  cell: Str,
  town: Str,
  grammar: Grammar = example.tables(),
) -> Text {
  notice =
    fill([("x", kind, cell), ("town", "place", town)], paragraph(welsh, `{x} {town}`), grammar)
  if notice is :written([only]) { only.welsh } else { "held" }
}

// A notice of one paragraph.
pub fn written(welsh: Str, english: Str) -> Outcome {
  :written([notices.Bilingual { welsh, english }])
}
