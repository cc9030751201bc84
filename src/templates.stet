// Reads templates.txt.
import unicode
import ./passages { Piece }
import ./tables { Fault }
import ./wording { Mistake, Paragraph }

// What a field holds.
pub type Kind = place | phrase | name | date | time | item | quantity | number_of(item: Text)

// A paragraph as the translator wrote it. One that varies is only read once a row has chosen its
// wording.
pub type Source = unvarying(Frozen<Paragraph>) | varying(Varying)

pub data Varying { line: Int, welsh: List<Piece>, english: List<Piece>, is_headline: Bool }

pub type Template { pub readonly fields: Map<Text, Kind>, pub readonly paragraphs: List<Source> }
  // Each slot has a field to fill it, and each field has a slot.
  claim every source in @paragraphs {
    if source is :unvarying(paragraph) { is_fillable(paragraph, @fields) }
  }
  claim every field, _ in @fields {
    any source in @paragraphs { source.prints(field) }
  }

fn Source.prints(self, field: Str) -> Bool {
  match self {
    :unvarying(paragraph) => wording.has_field(paragraph.welsh, field)
    :varying(both) => passages.printed_fields(both.welsh + both.english).has(field)
  }
}

pub spec fn is_fillable(paragraph: Paragraph, fields: Map<Text, Kind>) -> Bool {
  every part in paragraph.welsh {
    if part is :slot(slot) { fields.has(slot.field) }
  }
}

// A template that's still being read.
type Draft { fields: Map<Text, Kind> = Map(), paragraphs: List<Source> = [] }
  claim every source in @paragraphs {
    if source is :unvarying(paragraph) { is_fillable(paragraph, @fields) }
  }

// A line of the file, with any that continue it. `is_headline` is for the cy: line of a headline.
data Line { number: Int, text: Text, is_headline: Bool = false }

// A line that says just this makes the paragraph after it a headline.
const headline = "headline"

// Returns the templates by name.
pub fn parse(text: Str) -> Map<Text, Template> {
  var templates = Map<Text, Template>()
  lines = read_lines(text)
  var start = 0
  while start < lines.size {
    heading = lines[start]
    name = template_name(heading) else fail heading.fault("expected a name, such as [road-closure]")
    if templates.has(name) { fail heading.fault("there are two templates named {name}") }
    rest = lines[start + 1..]
    body = rest[..rest.find_where(line => template_name(line) is not none) else rest.size]
    templates[name] = parse_template(heading, fold_headlines(body))
    start += 1 + body.size
  }

  templates
}

fn Line.fault(self, message: Str) -> Fault {
  Fault { file: "templates.txt", line: @number, message }
}

// Drops comments and blank lines, and joins an indented line to the one straight above it.
//
// A line is indented if it begins with any kind of space, since they all look alike. But only an
// ordinary space or a tab continues a line, and a line with another, such as a no-break space,
// stands alone.
fn read_lines(text: Str) -> List<Line> {
  var lines = List<Line>(), follows_dropped = false
  for index, written in tables.visible(text).lines() {
    line = Line { number: index + 1, text: tables.tidy(written) }
    if line.text.is_empty() or written.starts_with("#") {
      follows_dropped = true
      continue
    }

    if line.text.has_controls() { fail line.fault("the line has a control character in it") }
    is_indented = unicode.trim(written.first_chars(1)).is_empty()
    is_continuation = written[0].is_space() and not lines.is_empty()
    if is_indented {
      line.require_may_be_indented(follows_dropped, is_continuation)
    }

    if is_continuation { lines[lines.size - 1].text.add(" {line.text}") } else { lines.push(line) }
    follows_dropped = false
  }

  lines
}

// Refuses an indent that was probably a slip. `follows_dropped` is true after a comment or a blank
// line. "headline" is an ordinary word where it continues a line.
fn Line.require_may_be_indented(self, follows_dropped: Bool, is_continuation: Bool) {
  if ["#", "cy:", "en:"].any(start => @text.starts_with(start)) {
    fail @fault("a line that begins with #, cy: or en: can't be indented")
  }

  if follows_dropped {
    fail @fault("an indented line can't follow a comment or a blank line")
  }

  if @text == headline and not is_continuation { fail @fault("a headline line can't be indented") }
}

// Takes out a template's headline lines, and marks the cy: line after each.
fn fold_headlines(body: [Line]) -> List<Line> {
  var lines = List<Line>(), is_headline = false
  for at, line in body {
    if line.text != headline {
      lines.push(Line { ..line, is_headline })
    } else if not (body.get(at + 1) is some(next) and next.text.starts_with("cy:")) {
      fail line.fault("this headline has no cy: line after it")
    }

    is_headline = line.text == headline
  }

  lines
}

fn template_name(line: Line) -> Text? {
  tables.key(try (try line.text.strip_prefix("[")).strip_suffix("]"))
}

fn parse_template(heading: Line, body: [Line]) -> Template {
  var draft = Draft {}, at = 0
  while at < body.size {
    line = body[at]
    if line.text.strip_prefix("cy:") is some(welsh) {
      english = body.get(at + 1)?.text.strip_prefix("en:")
        else fail line.fault("this Welsh has no en: line after it")
      draft.add_paragraph(line, welsh.trim(), english.trim())
      at += 2
    } else {
      draft.add_field(line)
      at += 1
    }
  }

  if draft.paragraphs.is_empty() { fail heading.fault("this template has no paragraphs") }
  for field, _ in draft.fields {
    if not draft.paragraphs.any(source => source.prints(field)) {
      fail heading.fault("this template never uses its field {field}")
    }
  }

  Template { fields: draft.fields, paragraphs: draft.paragraphs }
}

fn Draft.add_field(edit self, line: Line) {
  if line.text.starts_with("en:") { fail line.fault("this English has no cy: line before it") }
  (name, some(kind)) =
    line.text.cut('=') else fail line.fault("expected cy:, or a field such as \"town = place\"")
  field = tables.key(name)
  if @fields.has(field) { fail line.fault("there are two fields named {field}") }
  @fields[field] = parse_kind(tables.key(kind)) else fail line.fault(
    "a field holds a place, phrase, name, date, time, item, quantity or number of an item"
  )
}

fn parse_kind(text: Str) -> Kind? {
  match text {
    "place" => :place
    "phrase" => :phrase
    "name" => :name
    "date" => :date
    "time" => :time
    "item" => :item
    "quantity" => :quantity
    else => :number_of(try text.strip_prefix("number of "))
  }
}

fn Draft.add_paragraph(edit self, line: Line, welsh: Str, english: Str) {
  source = read_source(line, welsh, english, @fields) catch e { fail line.fault(e.message) }

  @paragraphs.push(source)
}

fn read_source(line: Line, welsh: Str, english: Str, fields: Map<Text, Kind>) -> Source {
  (ours, theirs) = (passages.parse(welsh, fields), passages.parse(english, fields))
  if not passages.varies(ours) and not passages.varies(theirs) {
    return :unvarying(Frozen.of(read_paragraph(welsh, english, fields, line.is_headline)))
  }

  passages.check(ours, theirs, fields)
  :varying(Varying {
    line: line.number,
    welsh: ours,
    english: theirs,
    is_headline: line.is_headline,
  })
}

// Reads a paragraph that has no passage or choice, as it was written or as a row worded it.
pub fn read_paragraph(
  welsh: Str,
  english: Str,
  fields: Map<Text, Kind>,
  is_headline: Bool,
) -> Paragraph {
  claim if succeeds { is_fillable(result, fields) }

  if welsh.is_empty() or english.is_empty() { fail Mistake { message: "one language is blank" } }
  paragraph = Paragraph.parse(welsh, english, is_headline)
  for part in paragraph.welsh {
    if part is :slot(slot) and not fields.has(slot.field) {
      fail Mistake { message: "there's no field named {slot.field} above" }
    }
  }

  paragraph
}
