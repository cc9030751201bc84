// The list of what was held back, and why.
import ./batch { Notice }
import ./letters
import ./problems { Need }

// Lists each word once, in the order of the Welsh alphabet, with the lines that are waiting for it.
pub fn report(notices: [Notice]) -> Text {
  claim result.starts_with(summary(notices))

  var queries = Map<(Text, Need), List<Int>>(), mistakes = ""
  var wordings = Map<(Int, Text), List<Int>>()
  for notice in notices {
    :held(problems) = notice.outcome else continue
    for problem in Set.of(problems) {
      match problem {
        :query(word, need) => queries.get_or_insert((word, need), []).push(notice.line)
        :bad_data(message) => mistakes.add("  line {notice.line}: {message}\n")
        :bad_wording(line, message) => wordings.get_or_insert((line, message), []).push(notice.line)
      }
    }
  }

  var text = summary(notices)
  if not queries.is_empty() { text.add("\nWords for the translator:\n") }
  for entry in queries.entry_list().sorted_by(entry => letters.sort_key(entry.key.0)) {
    (word, need) = entry.key
    text.add("  {word}: {need.advice()} ({line_list(entry.value)})\n")
  }

  if not wordings.is_empty() { text.add("\nMistakes in the chosen wording:\n") }
  for (line, message), waiting in wordings {
    text.add("  templates.txt, line {line}: {message} ({line_list(waiting)})\n")
  }

  if not mistakes.is_empty() { text.add("\nMistakes in the data:\n{mistakes}") }
  text
}

fn summary(notices: [Notice]) -> Text {
  // The line of every notice that isn't written is given.
  claim if notices.any(notice => notice.outcome is not :written(_)) {
    result.ends_with("({line_list(held_lines(notices))}).\n")
  }

  held = held_lines(notices)
  written = "{(notices.size - held.size).with_noun("notice", "notices")} written"
  if held.is_empty() { return "{written}.\n" }
  "{written}, and {held.size} held back ({line_list(held)}).\n"
}

fn held_lines(notices: [Notice]) -> List<Int> {
  claim every notice in notices { notice.outcome is :written(_) or result.has(notice.line) }
  claim result.size == notices.count(notice => notice.outcome is not :written(_))

  notices.filter(notice => notice.outcome is :held(_)).map(notice => notice.line)
}

fn line_list(lines: [Int]) -> Text {
  "{if lines.size == 1 { "line" } else { "lines" }} {lines.map(line => "{line}").join(", ")}"
}
