test "paragraphs line up, whatever accents they have" {
  paragraphs = [
    Bilingual { welsh: "dŵr a thân yn Llŷn", english: "fire" },
    Bilingual { welsh: "tŷ", english: "a big house" },
  ]
  expect side_by_side(paragraphs, 24) == """
    =======================
    dŵr a thân | fire
    yn Llŷn    |
               |
    tŷ         | a big
               | house
    =======================

    """
}

test "a long word widens both columns" {
  expect side_by_side([Bilingual { welsh: "i Lanllechid", english: "to it" }], 5) == """
    =======================
    i          | to it
    Lanllechid |
    =======================

    """
}

table Word | text: Str {
  short    | "a"
  accented | "dw\u{302}r"
  figure   | "08:30"
  hyphens  | "Pen-y-bont,"
  long     | "Llanfairpwllgwyngyll"
}

type Words = List<Word> where it.size > 0
type Paragraphs = List<(Words, Words)> where it.size > 0

fn sentence(words: [Word]) -> Text { words.map(word => word.text).join(" ") }

// Reads each column downward. An empty row comes between paragraphs.
fn read_back(page: Str) -> List<Bilingual> {
  rows = page.lines()
  var paragraphs: List<Bilingual> = [Bilingual { welsh: "", english: "" }]
  for row in rows[1..rows.size - 1] {
    (left, some(right)) = row.cut('|') else panic("each row has a divider")
    if left.is_blank() and right.is_blank() {
      paragraphs.push(Bilingual { welsh: "", english: "" })
    }

    edit last = paragraphs[paragraphs.size - 1]
    last.welsh = "{last.welsh} {left.trim()}".trim()
    last.english = "{last.english} {right.trim()}".trim()
  }

  paragraphs
}

test "each column has all of its language's words, at any width" (words: Paragraphs, extra: u8) {
  paragraphs = words.map(((welsh, english)) => Bilingual {
    welsh: sentence(welsh),
    english: sentence(english),
  })

  expect read_back(side_by_side(paragraphs, 5 + u16(extra))) == paragraphs
}
