import server/scenarios { run_command, write_file }
import ./command { printed, run_on, template, with_files }
import ./example
import ./filling { outcome, written }

fn listed(word: Str, sense: Str = "") -> Trigger {
  Triggers.parse(example.file("triggers.csv")).find(word, Tag.parse(sense), none)
}

test "a word's form follows the next letter" {
  expect listed("yn", "in").form_before("Mangor") == "ym"
  expect listed("yn", "in").form_before("Nghaerdydd") == "yng"
  expect listed("yn", "in").form_before("Nolgellau") == "yn"
  expect listed("yn", "verb").form_before("mynd") == "yn"
  expect listed("a").form_before("Wrecsam") is none
}

test "any form of a word finds it" {
  expect listed(each("ym", "yng")) == listed("yn", "in")
  expect listed("ystod") fails :query("ystod", :trigger)
}

test "a word with several senses is asked about" {
  expect listed("yn", each("", "inn")) fails :query("yn", :sense(_))
}

test "a word that's listed in one sense isn't taken in another" {
  expect outcome("place", `a[who] {x}`, "Tywyn") == :held([:query("a", :sense(["and"]))])
}

test "a word that's marked with a sense mutates by that sense's row, or holds the notice" {
  rows: List<Text> = [
    each("", "ei,,nasal,"),
    each("", "ei,his,soft,"),
    each("", "ei,her,aspirate,"),
  ]
  grammar = example.with_rows("triggers.csv", rows.join("\n"))
  for (sense, row, cart) in [("his", rows[1], "gert"), ("her", rows[2], "chert"), ("and", "", "")] {
    found = outcome("item", "ei[{sense}] \{x}", "cart", grammar)
    if row.is_empty() {
      expect found is :held([:query("ei", need)])
        and (rows[0].is_empty() or need.advice().contains("triggers.csv"))
    } else {
      expect found == written("ei {cart}", "Cart")
    }
  }
}

test "a row with no sense still serves [plain], a list, and a field that chooses its mutation" {
  grammar = example.edited("triggers.csv", "a,and,", "a,,")
  for (welsh, cell, expected) in [
    (`a[plain] {x}`, "Tywyn", "a Thywyn"),
    (`{x}`, "Bangor; Tywyn", "Bangor a Thywyn"),
    (`{x}`, "Bangor; Abersoch", "Bangor ac Abersoch"),
    (`a[and] {x:none}`, "Abersoch", "ac Abersoch"),
  ] {
    expect outcome("place", welsh, cell, grammar) is :written([only]) and only.welsh == expected
  }

  expect outcome("place", `a[and] {x}`, "Tywyn", grammar) is :held([:query("a", _)])
}

test "a sense that triggers.csv doesn't give is asked for" with scenarios {
  templates = template("his", "item", `Rhowch ei {x} allan.`, `Put his {x} out.`)
    + template("her", "item", `Rhowch ei[her] {x} allan.`, `Put her {x} out.`)
    + template("chosen", "item", `Rhowch ei[her] {x:aspirate} allan.`, `Put her {x} out.`)
    + template("plain", "place", `Ewch i[plain] {x}.`, `Go to {x}.`)
  data = "notice,x\nhis,cart\nher,cart\nchosen,cart\nplain,Bangor"
  run_on(templates, data, added: [("triggers.csv", "ei,,soft,")], check: ran => {
    expect printed(ran) == [
      "Rhowch ei gert allan. | Put his cart out.",
      "Rhowch ei chert allan. | Put her cart out.",
      "Ewch i Fangor. | Go to Bangor.",
    ]
    expect ran.exit_code == 1
    expect ran.stderr.contains("ei: give it a row with the sense \"her\" in triggers.csv (line 3)")
  })
}

test "a list takes an \"a\" with no sense, but a[and] waits for its own row" with scenarios {
  templates = template("list", "place", `Ger {x}.`, `Near {x}.`)
    + template("marked", "place", `Yma a[and] {x}.`, `Here and {x}.`)
    + template("chosen", "place", `Yma a[and] {x:none}.`, `Here and {x}.`)
  data =
    "notice,x\nlist,Bangor; Caernarfon\nlist,Bangor; Abersoch\nmarked,Caernarfon\nchosen,Abersoch"
  with_files(templates, data, () => {
    write_file("g/triggers.csv", example.file("triggers.csv").replace("a,and,", "a,,"))
    ran = run_command("g d.csv")
    expect printed(ran) == [
      "Ger Bangor a Chaernarfon. | Near Bangor and Caernarfon.",
      "Ger Bangor ac Abersoch. | Near Bangor and Abersoch.",
      "Yma ac Abersoch. | Here and Abersoch.",
    ]
    expect ran.exit_code == 1
    expect ran.stderr.contains("a: give it a row with the sense \"and\" in triggers.csv (line 4)")
  })
}

test "the article mutates only a feminine noun" {
  effect = listed("y").effect else panic("the example gives it")
  expect effect.mutation_for(:feminine) == "limited"
  expect effect.mutation_for(each(some(mutations.Gender.masculine), none)) == "none"
}

test "a row of triggers.csv that can't be understood is a fault" {
  row = each(
    "I,,nasal,",
    "y,,soft if plural,",
    "a,,none,ac",
    "a,,none,2 before e",
    "a,,none,ac before ae",
    "a,,none,ac before e; ag before e",
  )
  expect Triggers.parse("word,sense,mutation,forms\ni,,soft,\n{row}") fails tables.Fault {
    line: 3,
    ..,
  }
}
