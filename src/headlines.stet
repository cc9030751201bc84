// Puts a finished line in capitals, and decides what keeps its case.
import unicode
import ./figures
import ./letters
import ./tokens { Token }

const closing_marks = ascii_set(".!?)+")

// Protected names and figures keep their own case, and so do their endings.
pub fn in_capitals(take line: List<Token>) -> List<Token> {
  claim tokens.keeps_protected(old line, result)
  claim every at, token in old line {
    keeps_case = token.is_protected or endings_in(old line).has(at)
    result[at].text == if keeps_case { token.text } else { letters.in_capitals(token.text) }
  }

  endings = endings_in(line)
  for at, edit token in line {
    if not endings.has(at) { token.respell(letters.in_capitals(token.text)) }
  }

  line
}

// Returns the places of words such as the 's of Tesco's and the m of 1½m.
fn endings_in(line: [Token]) -> Set<Int> {
  var endings = name_endings(line)
  for at in 1..line.size {
    if ends_in_fraction(line[at - 1].text) { endings.add(at) }
  }

  endings
}

// Returns the places of the letters that an apostrophe joins to the end of a name, as in Tesco's.
// The name may end in a mark of its own, as "Jones & Co." does.
fn name_endings(line: [Token]) -> Set<Int> {
  var endings = Set<Int>(), since_name: Text? = none
  for at, token in line {
    if token.is_name {
      since_name = ""
    } else if since_name is some(marks) and not token.is_word {
      since_name = marks + token.text
    } else if since_name is some(marks) and is_ending(marks + token.text) {
      endings.add(at)
      since_name = ""
    } else {
      since_name = none
    }
  }

  endings
}

fn is_ending(text: Str) -> Bool {
  text.trim_chars(closing_marks).char_list() is [mark, next, ..]
    and tokens.is_apostrophe(mark)
    and unicode.is_letter(next)
}

fn ends_in_fraction(text: Str) -> Bool {
  not unicode.split_suffix_where(text, c => figures.is_fraction(c)).1.is_empty()
}
