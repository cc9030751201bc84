import server/scenarios { CommandResult, run_command }
import ./command { printed, run_on, with_files }
import ./filling { paragraph }

// Fills in a headline whose one field is x.
fn headline(kind: Str, welsh: Str, english: Str, cell: Str) -> Text {
  filling.side_by_side(filling.fill([("x", kind, cell)], "headline\n" + paragraph(welsh, english)))
}

test "a headline is mutated, and then put in capitals" {
  expect headline("place", `Cau ffordd yn[in] {x}`, `Road closure in {x}`, "Bangor; Bala")
    == "CAU FFORDD YM MANGOR A'R BALA / ROAD CLOSURE IN BANGOR AND BALA"
}

test "a protected name keeps its own case in a headline, wherever it comes from" {
  expect headline("place", `Ewch i {x}`, `Go to {x}`, "TESCO; Bangor")
    == "EWCH I Tesco A BANGOR / GO TO Tesco AND BANGOR"
  expect headline("place", `Tŷ Pawb, {x}`, `Tŷ Pawb, {x}`, "Bangor")
    == "Tŷ Pawb, BANGOR / Tŷ Pawb, BANGOR"
  expect headline("name", `Gwaith gan {x}`, `Works by {x}`, "McAlpine a'i fab")
    == "GWAITH GAN McAlpine a'i fab / WORKS BY McAlpine a'i fab"
}

test "a word with a digit in it keeps its own case in a headline" {
  expect headline("place", `{x}: rhif 12a, 50c tan 7yh`, `{x}: number 12a, 50p until 7pm`, "A487")
    == "YR A487: RHIF 12a, 50c TAN 7yh / THE A487: NUMBER 12a, 50p UNTIL 7pm"
}

test "a fraction's unit keeps its own case in a headline" {
  expect headline("place", `{x}: 1½m neu ½km o led`, `{x}: 1½m or ½km wide`, "Bangor")
    == "BANGOR: 1½m NEU ½km O LED / BANGOR: 1½m OR ½km WIDE"
}

test "a headline's letters keep their case just where an apostrophe joins them to a name" {
  (kind, wording, cell, shown, is_name) = each(
    ("name", `{x}`, "Griffiths", "Griffiths", true),
    ("name", `{x}`, "Jones & Co.", "Jones & Co.", true),
    ("name", `{x}`, "A55", "A55", true),
    ("place", `{x}`, "Tesco", "Tesco", true),
    ("name", `{x}: Tŷ Pawb`, "x", "x: Tŷ Pawb", true),
    ("name", `{x}: Tesco!`, "x", "x: Tesco!", true),
    ("name", `{x}: A55`, "x", "x: A55", false),
    ("name", `{x}: siop`, "x", "x: SIOP", false),
    ("place", `{x}`, "Bangor", "BANGOR", false),
  )
  mark = each("'", "’")
  for (ending, after_name) in [
    ("'s shop", "'s SHOP"),
    ("'S shop", "'S SHOP"),
    ("'n'i cau'r", "'n'i CAU'R"),
    ("'s-own", "'s-OWN"),
    ("' shop", "' SHOP"),
    (" 'shop'", " 'SHOP'"),
    ("/'shop'", "/'SHOP'"),
    ("-own's", "-OWN'S"),
  ] {
    typed = wording + ending.replace("'", mark)
    expected = shown + (if is_name { after_name } else { ending.upper_ascii() }).replace("'", mark)
    expect headline(kind, typed, typed, cell) == "{expected} / {expected}"
  }
}

test "what an apostrophe joins to a name keeps its case in a headline" with scenarios {
  templates = """
    [t]
    x = name
    headline
    cy: Mae Tesco'n cau
    en: Tesco's shop is closing
    headline
    cy: Gwaith gan \{x}
    en: \{x}'s works
    headline
    cy: Cau'r A55
    en: The A55's closure
    """
  run_on(templates, "notice,x\nt,Griffiths", ran => {
    expect ran.exit_code == 0
      and printed(ran) == [
        "MAE Tesco'n CAU | Tesco's SHOP IS CLOSING",
        "GWAITH GAN Griffiths | Griffiths's WORKS",
        "CAU'R A55 | THE A55'S CLOSURE",
      ]
  })
}

const closure_headline = """
  [t]
  x = place

  headline
  cy: Cau ffordd yn[in] \{x}
  en: Road closure in \{x}

  cy: Dim mynediad i \{x}.
  en: No access to \{x}.
  """

test "a headline is printed in capitals" with scenarios {
  run_on(closure_headline, "notice,x\nt,Caernarfon\nt,Bangor", ran => {
    expect ran.exit_code == 0
      and printed(ran) == [
        "CAU FFORDD YNG NGHAERNARFON | ROAD CLOSURE IN CAERNARFON",
        "Dim mynediad i Gaernarfon. | No access to Caernarfon.",
        "CAU FFORDD YM MANGOR | ROAD CLOSURE IN BANGOR",
        "Dim mynediad i Fangor. | No access to Bangor.",
      ]
  })
}

test "a headline's words for the translator aren't put in capitals" with scenarios {
  run_on(closure_headline, "notice,x\nt,Nefyn\nt,Abersoch", ran => {
    expect printed(ran) == [
      "CAU FFORDD YN ABERSOCH | ROAD CLOSURE IN ABERSOCH",
      "Dim mynediad i Abersoch. | No access to Abersoch.",
    ]
    expect ran.exit_code == 1 and ran.stderr.contains("\n  Nefyn: give its Welsh in places.csv")
  })
}

test "a headline keeps its accents and apostrophes" with scenarios {
  templates = "[t]\nx = place\nheadline\ncy: Dim dŵr i \{x}\nen: No water to \{x}"
  data = "notice,x\nt,Anglesey\nt,Bala\nt,Llanberis; Chwilog; Caernarfon"
  run_on(templates, data, added: [("places.csv", "Anglesey,Ynys Môn")], check: ran => {
    expect ran.exit_code == 0
      and printed(ran) == [
        "DIM DŴR I YNYS MÔN | NO WATER TO ANGLESEY",
        "DIM DŴR I'R BALA | NO WATER TO BALA",
        "DIM DŴR I LANBERIS, CHWILOG A CHAERNARFON | NO WATER TO LLANBERIS, CHWILOG AND CAERNARFON",
      ]
  })
}

test "a headline wraps like any other paragraph" with scenarios {
  with_files(closure_headline, "notice,x\nt,Caernarfon", () => {
    expect printed(run_command("g d.csv -w 35")) == [
      "CAU FFORDD YNG | ROAD CLOSURE IN",
      "NGHAERNARFON | CAERNARFON",
      "Dim mynediad i | No access to",
      "Gaernarfon. | Caernarfon.",
    ]
  })
}

test "a template may have several headlines, with adjectives, choices and numbers" with scenarios {
  templates = """
    [t]
    what = item
    limit = quantity
    headline
    cy: Y \{what} gwyrdd \{what|hwn|hon|hyn}
    en: \{what|This|These} green \{what}
    cy: Diolch.
    en: Thank you.
    headline
    cy: Hyd at \{limit:soft} yn unig
    en: Up to \{limit} only
    """
  run_on(templates, "notice,what,limit\nt,cart,2 white carts\nt,bins,3 carts", ran => {
    expect ran.exit_code == 0
      and printed(ran) == [
        "Y GERT WERDD HON | THIS GREEN CART",
        "Diolch. | Thank you.",
        "HYD AT DDWY GERT WEN YN UNIG | UP TO TWO WHITE CARTS ONLY",
        "Y BINIAU GWYRDD HYN | THESE GREEN BINS",
        "Diolch. | Thank you.",
        "HYD AT DAIR CERT YN UNIG | UP TO THREE CARTS ONLY",
      ]
  })
}

test "an empty headline is dropped, and the next paragraph doesn't become one" with scenarios {
  templates = """
    [t]
    town = place
    date = date
    headline
    cy: \{date? Ar gau \{date:soft}}
    en: \{date? Closed on \{date}}
    cy: Dim mynediad i \{town}.
    en: No access to \{town}.
    """
  run_on(templates, "notice,town,date\nt,Bangor,2027-03-01\nt,Bangor,", ran => {
    expect ran.exit_code == 0
      and printed(ran) == [
        "AR GAU DDYDD LLUN 1 MAWRTH 2027 | CLOSED ON MONDAY 1 MARCH 2027",
        "Dim mynediad i Fangor. | No access to Bangor.",
        "Dim mynediad i Fangor. | No access to Bangor.",
      ]
  })
}

test "a field or a continued line may still say headline" with scenarios {
  templates = """
    [t]
    headline = place
    headline
    # For the lamp post.

    cy: Ger \{headline}
    en: Near \{headline}
    cy: Darllenwch y pennawd
    en: Read the
      headline
    cy: Diolch.
    en: Thank you.
    """
  run_on(templates, "notice,headline\nt,Bangor", ran => {
    expect ran.exit_code == 0
      and printed(ran) == [
        "GER BANGOR | NEAR BANGOR",
        "Darllenwch y pennawd | Read the headline",
        "Diolch. | Thank you.",
      ]
  })
}

test "a headline line before a template's name or a field stops the run" with scenarios {
  (templates, line) = each(
    (
      "[t]\nx = place\ncy: Ger \{x}\nen: Near \{x}\nheadline\n\n[u]\ncy: Diolch.\nen: Thank you.",
      5,
    ),
    ("[t]\nheadline\nx = place\ncy: Ger \{x}\nen: Near \{x}", 2),
  )
  run_on(templates, "notice,x\nt,Bangor", ran => {
    expect ran == CommandResult {
      exit_code: 2,
      stderr: "notices: templates.txt, line {line}: this headline has no cy: line after it\n",
    }
  })
}

test "a name's ending and a fraction's unit keep their case, but not what a hyphen joins"
    with scenarios {
  templates = """
    [t]
    x = name
    headline
    cy: Siop \{x:none}: 1½m o led
    en: \{x}'s shop: 1½m wide
    headline
    cy: Eiddo Tesco
    en: Tesco-owned
    """
  run_on(templates, "notice,x\nt,Jones & Co.", ran => {
    expect ran.exit_code == 0
      and printed(ran) == [
        "SIOP Jones & Co.: 1½m O LED | Jones & Co.'s SHOP: 1½m WIDE",
        "EIDDO Tesco | Tesco-OWNED",
      ]
  })
}
