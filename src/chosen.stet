// The wording that one row of data chooses from its template.
import ./grammar { Grammar }
import ./passages { Piece }
import ./phrases
import ./problems { Problem }
import ./templates { Kind, Source, Template }
import ./wording { Paragraph }

// The wording is a template of its own, whose `fields` are those that it prints. If there are
// `problems`, the row is held, and the rest is as much as could be worked out.
pub type Chosen {
  pub readonly fields: Map<Text, Kind>,
  pub readonly paragraphs: List<Frozen<Paragraph>>,
  pub readonly reworded: List<Frozen<Paragraph>>,  // those that were written out for this row
  pub readonly problems: List<Problem>,
}
  // Each slot has a field to fill it, and each field has a slot. Paragraph says so of the English.
  claim every paragraph in @paragraphs { templates.is_fillable(paragraph, @fields) }
  claim if @problems.is_empty() {
    every field, _ in @fields {
      any paragraph in @paragraphs { wording.has_field(paragraph.welsh, field) }
    }
  }

// What becomes of one of the template's paragraphs. `needed` has the fields that it would print.
type Worded = kept(Frozen<Paragraph>) | dropped | held(problems: List<Problem>, needed: List<Text>)

spec fn Worded.paragraph(self) -> Frozen<Paragraph>? {
  if self is :kept(paragraph) { paragraph } else { none }
}

// Each of the template's fields is in both languages of some paragraph, unless its cell is blank.
pub spec fn Chosen.prints_every_value(self, template: Template, cells: Map<Text, Text>) -> Bool {
  every field, kind in template.fields {
    cells.get(field) == ""
      or (@fields.get(field) == kind and any paragraph in @paragraphs {
        wording.has_field(paragraph.welsh, field) and wording.has_field(paragraph.english, field)
      })
  }
}

// `cells` has the row's cells by column.
pub fn Chosen.of(template: Template, cells: Map<Text, Text>, grammar: Grammar) -> Chosen {
  claim if result.problems.is_empty() {
    result.prints_every_value(template, cells) and not result.paragraphs.is_empty()
  }

  // Each paragraph is in its place, unless it was dropped or the row is held.
  claim result.paragraphs == template.paragraphs.filter_map(
    source => word(source, template.fields, cells, grammar).paragraph()
  )
  claim if result.problems.is_empty() {
    every source in template.paragraphs {
      word(source, template.fields, cells, grammar) is not :held(_, _)
    }
  }

  var paragraphs = List<Frozen<Paragraph>>(), reworded = List<Frozen<Paragraph>>()
  var problems = List<Problem>(), unsettled = List<Text>()
  for source in template.paragraphs {
    invariant every paragraph in paragraphs { templates.is_fillable(paragraph, template.fields) }
    invariant if problems.is_empty() { unsettled.is_empty() }

    match word(source, template.fields, cells, grammar) {
      :kept(paragraph) => {
        if source is :varying(_) { reworded.push(paragraph) }
        paragraphs.push(paragraph)
      }
      :dropped => {}
      :held(reasons, needed) => {
        problems.extend(reasons)
        unsettled.extend(needed)
      }
    }
  }

  if paragraphs.is_empty() and problems.is_empty() {
    problems.push(:bad_data("the row leaves every paragraph of its template empty"))
  }

  fields = needed_fields(template, paragraphs, unsettled, cells, edit problems)
  Chosen { fields, paragraphs, reworded, problems }
}

// Returns the fields that these paragraphs print, and those that are `unsettled` because their
// paragraph was held. It adds a problem for any other field whose cell isn't blank.
fn needed_fields(
  template: Template,
  paragraphs: [Frozen<Paragraph>],
  unsettled: [Text],
  cells: Map<Text, Text>,
  edit problems: List<Problem>,
) -> Map<Text, Kind> {
  claim problems.size >= (old problems).size
  claim every field, _ in result { unsettled.has(field) or is_printed(field, paragraphs) }
  claim every field, _ in template.fields {
    if is_printed(field, paragraphs) { result.has(field) }
  }

  claim if problems.is_empty() {
    every field, kind in template.fields { cells.get(field) == "" or result.get(field) == kind }
  }

  var fields = Map<Text, Kind>()
  for field, kind in template.fields {
    if unsettled.has(field) or is_printed(field, paragraphs) {
      fields[field] = kind
    } else if not cells.has(field) {
      problems.push(:bad_data("no {field} is given"))
    } else if not passages.is_blank(field, cells) {
      problems.push(:bad_data("the {field} is given, but the chosen wording doesn't print it"))
    }
  }

  fields
}

fn is_printed(field: Str, paragraphs: [Frozen<Paragraph>]) -> Bool {
  claim result == any paragraph in paragraphs { wording.has_field(paragraph.welsh, field) }

  paragraphs.any(paragraph => wording.has_field(paragraph.welsh, field))
}

fn word(
  source: Source,
  fields: Map<Text, Kind>,
  cells: Map<Text, Text>,
  grammar: Grammar,
) -> Worded {
  // A paragraph with no passage or choice is kept as it is, whatever the row.
  claim if source is :unvarying(paragraph) { result == :kept(paragraph) }
  claim if source is :varying(_) and result is :kept(paragraph) {
    templates.is_fillable(paragraph, fields)
  }

  claim if result is :held(reasons, _) { not reasons.is_empty() }

  varying = match source {
    :unvarying(paragraph) => return :kept(paragraph)
    :varying(varying) => varying
  }

  var problems = List<Problem>()
  ours = choose(varying.welsh, fields, cells, grammar, edit problems)
  theirs = choose(varying.english, fields, cells, grammar, edit problems)
  if not problems.is_empty() {
    return :held(problems, passages.printed_fields(ours + theirs))
  }

  (welsh, english) = (passages.write_out(ours), passages.write_out(theirs))
  if welsh.is_empty() and english.is_empty() { return :dropped }
  paragraph = templates.read_paragraph(welsh, english, fields, varying.is_headline) catch mistake {
    return :held(
      [:bad_wording(varying.line, mistake.message)],
      passages.printed_fields(ours + theirs),
    )
  }

  :kept(Frozen.of(paragraph))
}

// Settles one language's passages, and then the choices that are left. It adds a problem for each
// choice that it can't settle.
fn choose(
  pieces: [Piece],
  fields: Map<Text, Kind>,
  cells: Map<Text, Text>,
  grammar: Grammar,
  edit problems: List<Problem>,
) -> List<Piece> {
  var kept = passages.choose(pieces, cells)
  for edit piece in kept {
    :choice(field, forms) = piece else continue
    kind = fields.get(field) else panic("the template was checked for this field")
    value = phrases.of_field(field, kind, cells, grammar, edit problems) else continue
    piece = :text(passages.form_for(forms, value) catch problem {
      problems.push(problem)
      continue
    })
  }

  kept
}
