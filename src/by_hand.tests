// Compares generated templates with their chosen wording, written out as the translator would.
import unicode
import ./batch { Sheet }
import ./example
import ./grammar { Grammar }
import ./notices { Outcome }
import ./templates

table Field | kind: Str {
  town      | "place"
  bin       | "item"
}

// The last two pairs disagree.
table Words | welsh: Str | english: Str {
  to        | " i "      | " to "
  inside    | " yn[in] " | " in "
  article   | " y "      | " the "
  adjective | " gwyn"    | " white"
  space     | " "        | " "
  stop      | "."        | "."
  comma     | ", "       | ", "
  day       | " heddiw " | " Monday "
  figure    | " 7yh "    | " 7am "
}

type Node =
  | words(Words)
  | slot(Field)
  | choice(singular: Words?, feminine: Words?, plural: Words?)  // on the bin
  | passage(Field, given: Nodes, blank: Nodes?)

type Nodes = List<Node> where it.size <= 4

// What a reader knows of each cell.
table Bin   | cell: Str {
  blank     | ""
  masculine | "bin"
  feminine  | "green cart"
  plural    | "boxes"
  list      | "cart; bin"
}

data Row { town: Text, bin: Bin }

fn Row.cell(self, field: Field) -> Str {
  if field is :town { @town } else { @bin.cell }
}

fn spelled(words: Words?, is_welsh: Bool) -> Str {
  given = words else return ""
  if is_welsh { given.welsh } else { given.english }
}

fn as_template(nodes: [Node], is_welsh: Bool) -> Text {
  var text = ""
  for node in nodes {
    text.add(match node {
      :words(words) => spelled(words, is_welsh)
      :slot(field) => "\{{field.name}}"
      :choice(singular, feminine, plural) => {
        forms: List<Words?> = if is_welsh {
          [singular, feminine, plural]
        } else {
          [singular, plural]
        }

        "\{bin|{forms.map(form => spelled(form, is_welsh)).join("|")}}"
      }
      :passage(field, given, blank) => {
        otherwise = if blank is some(others) { "|{as_template(others, is_welsh)}" } else { "" }
        "\{{field.name}?{as_template(given, is_welsh)}{otherwise}}"
      }
    })
  }

  text
}

// A ¶ marks where a passage ends, and a ! is a choice on a blank cell.
fn marked(nodes: [Node], row: Row, is_welsh: Bool) -> Text {
  var text = ""
  for node in nodes {
    text.add(match node {
      :words(words) => spelled(words, is_welsh)
      :slot(field) => "\{{field.name}}"
      :choice(singular, feminine, plural) => match row.bin {
        :blank => "!"
        :masculine => spelled(singular, is_welsh)
        :feminine => spelled(if is_welsh { feminine } else { singular }, is_welsh)
        :plural | :list => spelled(plural, is_welsh)
      }
      :passage(field, given, _) if row.cell(field) != "" => "{marked(given, row, is_welsh)}¶"
      :passage(_, _, some(blank)) => "{marked(blank, row, is_welsh)}¶"
      :passage(_, _, none) => "¶"
    })
  }

  text
}

fn by_hand(nodes: [Node], row: Row, is_welsh: Bool) -> Text {
  var text = marked(nodes, row, is_welsh)
  for _ in 0..text.size {
    for mark in [".", ","] {
      text = text.replace(" ¶{mark}", "¶{mark}").replace("¶¶{mark}", "¶{mark}")
    }
  }

  text.replace("¶", "").words().list().join(" ")
}

fn template(fields: [Field], paragraphs: [Text]) -> Text {
  "[t]\n" + fields.map(field => "{field.name} = {field.kind}\n").join("") + paragraphs.join("")
}

fn merged(text: Str, row: Row, grammar: Grammar) -> Outcome {
  sheet = Sheet.parse("d.csv", "notice,town,bin\nt,{row.town},{row.bin.cell}")
  batch.merge(sheet, templates.parse(text), grammar)[0].outcome
}

// Returns none if the row has to be held. A template of its own has a field for each value that's
// given, so it stops the run if one isn't printed, or if it prints one that's blank.
fn written_by_hand(paragraphs: [List<Node>], row: Row, grammar: Grammar) -> Outcome? {
  lines = paragraphs
    .map(nodes => "cy: {by_hand(nodes, row, true)}\nen: {by_hand(nodes, row, false)}\n")
    .filter(both => both != "cy: \nen: \n")
  if lines.any(both => both.has('!')) { return none }
  given = Field.all.filter(field => row.cell(field) != "")
  outcome = merged(template(given, lines), row, grammar) catch _ { return none }
  if outcome is :written(_) { outcome } else { none }
}

test "a row gets just what its wording would give by hand, or is held if that's nothing" (
  first: Nodes,
  second: Nodes,
) {
  set_time_limit(120s)

  // The empty passages make each paragraph one that varies. The last prints what the others may
  // not.
  nothing = Node.passage(:town, [], none)
  rest: List<Node> = [
    :passage(:town, [:words(:to), :slot(:town)], none),
    :passage(:bin, [:words(:comma), :slot(:bin)], none),
  ]
  last: List<Node> = each(rest, [:passage(:town, [], rest + [:slot(:town)])])
  paragraphs: List<List<Node>> = [[nothing] + first, [nothing] + second, last]
  lines =
    paragraphs.map(nodes => "cy: {as_template(nodes, true)}\nen: {as_template(nodes, false)}\n")
  grammar = example.tables()
  for town in ["", "Caernarfon", "Bala; Bangor"] {
    for bin in Bin.all {
      row = Row { town, bin }
      outcome = merged(template(Field.all, lines), row, grammar)
      if written_by_hand(paragraphs, row, grammar) is some(expected) {
        expect outcome == expected
      } else {
        expect outcome is :held(_)
      }
    }
  }
}

// A comment stands in for each headline line that's left out, so that no line's number changes.
fn with_headlines(paragraphs: [List<Node>], is_headline: [Bool]) -> Text {
  var lines = List<Text>()
  for at, nodes in paragraphs {
    lines.push(if is_headline[at] { "headline\n" } else { "#\n" })
    lines.push("cy: {as_template(nodes, true)}\nen: {as_template(nodes, false)}\n")
  }

  template(Field.all, lines)
}

// Tesco is the one protected name in these rows.
fn retyped(text: Str) -> Text { unicode.upper(text).replace("TESCO", "Tesco") }

test "a headline changes its own letters' case, and no other paragraph or held row" (
  nodes: Nodes,
  is_headline: [Bool; 3],
) {
  set_time_limit(120s)

  paragraphs: List<List<Node>> = [
    [:passage(:town, [], none)] + nodes,
    [:words(:inside), :slot(:town)],
    [:passage(:bin, [:words(:article), :slot(:bin), :words(:adjective)], none)],
  ]
  grammar = example.tables()
  for town in ["", "Nefyn", "Caernarfon", "Bala; Tesco; Bangor"] {
    for bin in Bin.all {
      row = Row { town, bin }
      var expected = merged(with_headlines(paragraphs, [false; 3]), row, grammar)
      if edit expected is :written(all) {
        kept = [0, 1, 2].filter(at => by_hand(paragraphs[at], row, true) != "")
        for at, edit both in all {
          if not is_headline[kept[at]] { continue }
          both.welsh = retyped(both.welsh)
          both.english = retyped(both.english)
        }
      }

      expect merged(with_headlines(paragraphs, is_headline), row, grammar) == expected
    }
  }
}
