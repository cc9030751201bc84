// Sets a notice in two columns, with the Welsh on the left.
import unicode
import unicode/wrapping
import ./notices { Bilingual }

const divider = " | "

// The width of the page, which needs room for the divider and a letter on each side.
pub type Width = u16 where it >= 5

// Each pair of paragraphs starts on the same row. No word is ever split, so one that's too long for
// its column widens both.
pub fn side_by_side(paragraphs: [Bilingual], width: Width) -> Text {
  var column = (Int(width) - divider.size) / 2
  for paragraph in paragraphs {
    for word in "{paragraph.welsh} {paragraph.english}".words() {
      column = max(column, unicode.display_width(word))
    }
  }

  rule = "=".repeat(2 * column + divider.size)
  var page = "{rule}\n"
  for index, paragraph in paragraphs {
    if index > 0 { page.add(row("", "", column)) }
    (left, right) = (wrap(paragraph.welsh, column), wrap(paragraph.english, column))
    for at in 0..max(left.size, right.size) {
      page.add(row(left.get(at) else "", right.get(at) else "", column))
    }
  }

  page + "{rule}\n"
}

fn wrap(text: Str, column: Int) -> List<Text> {
  wrapping.at_spaces(text, F64(column), word => F64(unicode.display_width(word)))
}

fn row(left: Str, right: Str, column: Int) -> Text {
  padded = unicode.pad_end(left, column) + divider + right
  "{padded.trim_end()}\n"
}
