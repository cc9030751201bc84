import server/scenarios
import ./command { printed, run_on, template }
import ./example
import ./filling { outcome, with_town }

// Fits a phrase to the words before it. The last of those may have a tag, as in "yn[in] ".
fn fitted(before: Str, phrase: Str, role: Role = :name, chosen: Text? = none) -> Text {
  grammar = example.tables()
  (words, tag) = before.cut('[')
  var line = tokens.split(if tag is none { words } else { "{words} " })
  if tag is some(text) {
    line[line.size - 2].tag = tokens.Tag.parse(text.trim_suffix("] "))
  }

  joint = Joint { at: line.size, cause: :trigger(chosen), role }
  line.append(tokens.split(phrase))
  grammar.protected.protect_in(edit line)
  fit(edit line, joint, grammar)
  tokens.join(line)
}

test fitted {
  "i ", "Bangor"           => "i Fangor"
  "o ", "Llan Ffestiniog"  => "o Lan Ffestiniog"
  "i ", "Chwilog"          => "i Chwilog"
  "ger ", "Bangor"         => "ger Bangor"
  "yn[in] ", "Bangor"      => "ym Mangor"
  "Yn[in] ", "Caernarfon"  => "Yng Nghaernarfon"
  "YN[in] ", "Machynlleth" => "YM Machynlleth"
  "yng ", "Dolgellau"      => "yn Nolgellau"
  "a ", "Tywyn"            => "a Thywyn"
  "a ", "Abersoch"         => "ac Abersoch"
  "a ", "Wrecsam"          => "a Wrecsam"
  "i: ", "Bangor"          => "i: Bangor"
  "", "Bangor"             => "Bangor"
}

test "a name's article suits the word before" {
  expect fitted("i ", "Y Bala") == "i'r Bala"
  expect fitted("ac ", "Yr Wyddgrug") == "a'r Wyddgrug"
  expect fitted("ym ", "Y Felinheli") == "yn y Felinheli"
  expect fitted("Lle: ", "Y Bala") == "Lle: Y Bala"
  expect fitted(each("y ", "yr ", "i'r "), "Y Bala") fails :query(_, :second_article)
}

test "the article suits a noun's gender and its first letter" {
  feminine = Role.singular_noun(:feminine)
  expect fitted("y ", "pont", feminine) == "y bont"
  expect fitted("i’r ", "pont", feminine) == "i’r bont"
  expect fitted("y ", "gardd", feminine) == "yr ardd"
  expect fitted("y ", "llinell", feminine) == "y llinell"
  expect fitted("y ", "gêm", feminine) == "y gêm"
  expect fitted("Y ", "wythnos", feminine) == "Yr wythnos"
  expect fitted("i'r ", "wythnos", feminine) == "i'r wythnos"
  expect fitted("yr ", "bin", :singular_noun(:masculine)) == "y bin"
}

test "a protected name stays as it is, and the word before suits it" {
  expect fitted("i ", "Tesco Bangor") == "i Tesco Bangor"
  expect fitted("yn[in] ", "Galeri") == "yn Galeri"
  expect fitted("yn[in] ", "Morrisons") == "ym Morrisons"
  expect fitted("", "Dŵr Cymru", chosen: "soft") == "Dŵr Cymru"
  expect fitted("Tesco ", "Y Bala", chosen: "none") == "Tesco y Bala"
}

test "the word before a figure suits how it's read aloud" {
  expect fitted("a ", "08:30") == "ac 08:30"
  expect fitted("a ", "11") == "ac 11"
  expect fitted("a ", "18:00") == "a 18:00"
  expect fitted("yn[in] ", "15") == "ym 15"
  expect fitted("i ", "999") == "i 999"
}

test "a template may choose the mutation" {
  expect fitted("ar gau ", "dydd Llun", chosen: "soft") == "ar gau ddydd Llun"
  expect fitted("a ", "Abersoch", chosen: "none") == "ac Abersoch"
}

test "what the tables don't settle is asked about" {
  expect fitted("trwy ", "Bangor") fails :query("trwy", :trigger)
  expect fitted("yn ", "Bangor") fails :query("yn", :sense(_))
  expect fitted("a ", each("Waunfawr", "M4")) fails :query(_, :pair("a"))
  expect fitted("a ", "999") fails :query("999", :reading("a"))
  expect fitted("y ", "Pont Menai") fails :query("Pont", :pair("y"))
}

test "a name's article loses its capital after another field" {
  expect with_town("place", `{x} {town:none}`, "Castle Street", "Bala") == "Stryd y Castell y Bala"
}

test "an article suits the word before, wherever that came from" {
  grammar = example.with_rows("places.csv", "Swyddfa,Swyddfa\nUned A,Uned A")
  (before, with_bala, with_mold) = each(
    ("Bangor", "Bangor y Bala", "Bangor yr Wyddgrug"),
    ("Swyddfa", "Swyddfa'r Bala", "Swyddfa'r Wyddgrug"),
    ("Tesco", "Tesco y Bala", "Tesco yr Wyddgrug"),
  )
  (town, expected) = each(("Bala", with_bala), ("Mold", with_mold))
  slot = "\{town:{each("none", "soft")}}"
  expect with_town("place", "\{x} {slot}", before, town, grammar) == expected
  expect with_town("name", "{before} {slot} (\{x})", "a", town, grammar) == "{expected} (a)"
  expect with_town("place", "\{x} {slot}", "Uned A", "Bala", grammar) == "Uned A y Bala"
}

// Returns what becomes of "cyn maer" with this row in exceptions.csv, or none if that's refused.
fn with_exception(words: Str, written: Str) -> Text? {
  grammar = example.with_rows("exceptions.csv", "{words},{written},") catch _ { return none }

  var line = tokens.split("cyn maer")
  fit(edit line, Joint { at: 2, cause: :trigger(none), role: :other }, grammar)
  tokens.join(line)
}

test "an exception is printed just as it's written, or its table is refused" {
  (opening, closing) = each(("", ""), ("'", ""), ("", "."), ("(", ")"))
  written = opening + each("cyn", "cy") + each(" ", "-", "'", "’", " '", " - ") + "faer" + closing
  expect with_exception("cyn maer", written) == if opening + closing == "" { written } else { none }
}

test "marks in an exception's own words aren't passed over" {
  expect with_exception(each("cyn-maer", "'cyn maer", "cyn 'maer", "cyn maer."), "cyn faer") is none
}

test "an exception may join its two words" {
  grammar = example.with_all_rows([
    ("phrases.csv", "your home,eich cartref"),
    ("exceptions.csv", "i eich,i'ch,"),
  ])

  expect outcome("phrase", `i {x}`, "your home", grammar)
    == filling.written("i'ch cartref", "Your home")
}

test "a figure that's read with a w waits for its exception" {
  grammar = example.edited("exceptions.csv", "a wyth,ac wyth", "o wyth,o wyth")
  expect outcome("time", `a {x}`, "8:00", grammar) == :held([:query("08:00", :pair("a"))])
}

test "a word joins an article or an exception, but an abbreviation is held" with scenarios {
  templates = template("to", "place", `Ewch i {x}.`, `Go to {x}.`)
    + template("the", "place", `Ewch i'r {x}.`, `Go to {x}.`)
    + template("home", "phrase", `Ewch i {x}.`, `Go to {x}.`)
  data = "notice,x\nto,Mold\nto,Rhuthun\nto,Ddôl\nto,DVLA\nthe,Mold\nhome,your home"
  added: [(Str, Str)] = [
    ("places.csv", "Ddôl,Ddôl\nDVLA,DVLA"),
    ("phrases.csv", "your home,eich cartref"),
    ("exceptions.csv", "i eich,i'ch,"),
  ]
  run_on(templates, data, added: added, check: ran => {
    expect printed(ran) == [
      "Ewch i'r Wyddgrug. | Go to Mold.",
      "Ewch i Ruthun. | Go to Rhuthun.",
      "Ewch i Ddôl. | Go to Ddôl.",
      "Ewch i'ch cartref. | Go to your home.",
    ]
    expect ran.exit_code == 1 and ran.stderr.contains("(lines 5, 6)")
    expect ran.stderr.contains("DVLA: looks like an abbreviation")
  })
}
