// The names in protected.csv, which are never altered.
import ./lexicon { Lexicon, Mention }
import ./tables
import ./tokens { Token }

pub type ProtectedNames { pub readonly listed: Lexicon }

pub fn ProtectedNames.parse(text: Str) -> ProtectedNames {
  claim if succeeds {
    every row in tables.read("protected.csv", text, ["name"]) {
      row.cells.get("name") is some(name) and result.listed.has(name)
    }
  }

  var listed = Lexicon.new()
  for row in tables.read("protected.csv", text, ["name"]) { listed.add(row.required("name")) }
  ProtectedNames { listed }
}

// Wherever one of these names stood in `before`, it's protected in `after`.
pub spec fn ProtectedNames.are_protected(self, before: [Token], after: [Token]) -> Bool {
  after.size == before.size and every mention: Mention {
    if @listed.is_in(before, mention) {
      every at in mention.start..mention.end { after[at].is_protected }
    }
  }
}

// Protects each of these names wherever it stands in the line.
pub fn ProtectedNames.protect_in(self, edit line: List<Token>) {
  claim tokens.keeps_protected(old line, line)
  claim @are_protected(old line, line)

  found = @listed.mentions(line)
  for index, mention in found {
    invariant every done in found[..index] {
      every at in done.start..done.end { 0 <= at < line.size and line[at].is_protected }
    }

    protect_all(edit line, mention.start, mention.end)
  }
}

fn protect_all(edit line: List<Token>, start: Int, end: Int) {
  claim tokens.keeps_protected(old line, line)
  claim every at in start..end { 0 <= at < line.size and line[at].is_protected }

  for at in start..end { line[at].protect() }
}

// Returns the listed spelling, if the whole text is one of these names.
pub fn ProtectedNames.spelling_of(self, text: Str) -> Text? {
  mention = try @listed.mentions(tokens.split(text))
    .first_where(found => { tables.key(found.spelling) == tables.key(text) })
  mention.spelling
}

// Returns the names in the English that the Welsh doesn't have.
pub fn ProtectedNames.missing_from(self, welsh: [Token], english: [Token]) -> List<Mention> {
  kept = @listed.mentions(welsh)
  @listed.mentions(english)
    .filter(mention => not kept.any(other => other.spelling == mention.spelling))
}
