// Reads templates.txt.
import unicode
import ./passages { Piece }
import ./tables { Fault }
import ./wording { Mistake, Paragraph }

// What a field holds.
pub type Kind = place | phrase | name | date | time | item | quantity | number_of(item: Text)

// A paragraph as the translator wrote it. One that varies is only read once a row has chosen its
// wording.
pub type Source = plain(Frozen<Paragraph>) | varying(Varying)

pub data Varying { line: Int, welsh: List<Piece>, english: List<Piece>, is_headline: Bool }

pub type Template { pub readonly fields: Map<Text, Kind>, pub readonly paragraphs: List<Source> }
  // Each slot has a field to fill it, and each field has a slot.
  claim every source in @paragraphs {
    if source is :plain(paragraph) { is_fillable(paragraph, @fields) }
  }
  claim every field, _ in @fields {
    any source in @paragraphs { source.prints(field) }
  }

fn Source.prints(self, field: Str) -> Bool {
  match self {
    :plain(paragraph) => wording.has_field(paragraph.welsh, field)
    :varying(both) => passages.printed_fields(both.welsh + both.english).has(field)
  }
}

pub spec fn is_fillable(paragraph: Paragraph, fields: Map<Text, Kind>) -> Bool {
  every part in paragraph.welsh {
    if part is :slot(slot) { fields.has(slot.field) }
  }
}

// A template that's still being read.
type Draft { fields: Map<Text, Kind> = Map(), paragraphs: List<Source> = [] }
  claim every source in @paragraphs {
    if source is :plain(paragraph) { is_fillable(paragraph, @fields) }
  }

data Line { number: Int, text: Text }

fn Line.marks_headline(self) -> Bool { @text == "headline" }

// Returns the templates by name.
pub fn parse(text: Str) -> Map<Text, Template> {
  var templates = Map<Text, Template>()
  lines = read_lines(text)
  var start = 0
  while start < lines.size {
    heading = lines[start]
    name = template_name(heading) else fail heading.fault("expected a name, such as [road-closure]")
    if templates.has(name) { fail heading.fault("there are two templates named {name}") }
    rest = lines[start + 1..]
    body = rest[..rest.find_where(line => template_name(line) is not none) else rest.size]
    templates[name] = parse_template(heading, body)
    start += 1 + body.size
  }

  templates
}

fn Line.fault(self, message: Str) -> Fault {
  Fault { file: "templates.txt", line: @number, message }
}

// Drops comments and blank lines, and joins an indented line to the one straight above it.
fn read_lines(text: Str) -> List<Line> {
  var lines = List<Line>(), last_dropped: Int? = none
  for index, written in tables.visible(text).lines() {
    line = Line { number: index + 1, text: tables.tidy(written) }
    if line.text.is_empty() or written.starts_with("#") {
      last_dropped = line.number
      continue
    }

    if line.text.has_controls() { fail line.fault("the line has a control character in it") }
    if ["#", "cy:", "en:"].any(
      mark => line.text.starts_with(mark) and not written.starts_with(mark)
    ) {
      fail line.fault("a line that begins with #, cy: or en: can't be indented")
    }

    if last_dropped == line.number - 1 and not written.starts_with(unicode.trim(written)) {
      fail line.fault("an indented line can't follow a comment or a blank line")
    }

    if written[0].is_space() and not lines.is_empty() {
      lines[lines.size - 1].text.add(" {line.text}")
    } else if line.marks_headline() and not written.starts_with(line.text) {
      fail line.fault("a headline line can't be indented")
    } else {
      lines.push(line)
    }
  }

  lines
}

fn template_name(line: Line) -> Text? {
  tables.key(try (try line.text.strip_prefix("[")).strip_suffix("]"))
}

fn parse_template(heading: Line, body: [Line]) -> Template {
  require_headline_paragraphs(body)
  var draft = Draft {}, at = 0
  while at < body.size {
    line = body[at]
    if line.text.strip_prefix("cy:") is some(welsh) {
      english = body.get(at + 1)?.text.strip_prefix("en:")
        else fail line.fault("this Welsh has no en: line after it")
      is_headline = at > 0 and body[at - 1].marks_headline()
      draft.add_paragraph(line, welsh.trim(), english.trim(), is_headline)
      at += 2
    } else {
      if not line.marks_headline() { draft.add_field(line) }
      at += 1
    }
  }

  if draft.paragraphs.is_empty() { fail heading.fault("this template has no paragraphs") }
  for field, _ in draft.fields {
    if not draft.paragraphs.any(source => source.prints(field)) {
      fail heading.fault("this template never uses its field {field}")
    }
  }

  Template { fields: draft.fields, paragraphs: draft.paragraphs }
}

fn require_headline_paragraphs(body: [Line]) {
  for at, line in body {
    has_paragraph = body.get(at + 1) is some(next) and next.text.starts_with("cy:")
    if line.marks_headline() and not has_paragraph {
      fail line.fault("this headline has no cy: line after it")
    }
  }
}

fn Draft.add_field(edit self, line: Line) {
  if line.text.starts_with("en:") { fail line.fault("this English has no cy: line before it") }
  (name, some(kind)) =
    line.text.cut('=') else fail line.fault("expected cy:, or a field such as \"town = place\"")
  field = tables.key(name)
  if @fields.has(field) { fail line.fault("there are two fields named {field}") }
  @fields[field] = parse_kind(tables.key(kind)) else fail line.fault(
    "a field holds a place, phrase, name, date, time, item, quantity or number of an item"
  )
}

fn parse_kind(text: Str) -> Kind? {
  match text {
    "place" => :place
    "phrase" => :phrase
    "name" => :name
    "date" => :date
    "time" => :time
    "item" => :item
    "quantity" => :quantity
    else => :number_of(try text.strip_prefix("number of "))
  }
}

fn Draft.add_paragraph(edit self, line: Line, welsh: Str, english: Str, is_headline: Bool) {
  source = read_source(line, welsh, english, @fields, is_headline) catch e {
    fail line.fault(e.message)
  }

  @paragraphs.push(source)
}

fn read_source(
  line: Line,
  welsh: Str,
  english: Str,
  fields: Map<Text, Kind>,
  is_headline: Bool,
) -> Source {
  (ours, theirs) = (passages.parse(welsh, fields), passages.parse(english, fields))
  if passages.is_plain(ours) and passages.is_plain(theirs) {
    return :plain(Frozen.of(read_paragraph(welsh, english, fields, is_headline)))
  }

  passages.check(ours, theirs, fields)
  :varying(Varying { line: line.number, welsh: ours, english: theirs, is_headline })
}

// Reads a paragraph that has no passage or choice, as it was written or as a row worded it.
pub fn read_paragraph(
  welsh: Str,
  english: Str,
  fields: Map<Text, Kind>,
  is_headline: Bool,
) -> Paragraph {
  claim if succeeds { is_fillable(result, fields) }

  if welsh.is_empty() or english.is_empty() { fail Mistake { message: "one language is blank" } }
  paragraph = Paragraph.parse(welsh, english, is_headline)
  for part in paragraph.welsh {
    if part is :slot(slot) and not fields.has(slot.field) {
      fail Mistake { message: "there's no field named {slot.field} above" }
    }
  }

  paragraph
}
