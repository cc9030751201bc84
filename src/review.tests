test "each word is listed once, in Welsh order" {
  chwith = problems.Problem.query("chwith", :trigger)
  notices = [
    Notice { line: 2, outcome: :held([chwith, :bad_data("no date is given"), chwith]) },
    Notice { line: 3, outcome: :written([]) },
    Notice { line: 4, outcome: :held([chwith, :query("Cwm", :translation("places.csv"))]) },
  ]
  expect report(notices) == """
    1 notice written, and 2 held back (lines 2, 4).

    Words for the translator:
      Cwm: give its Welsh in places.csv (line 4)
      chwith: say in triggers.csv which mutation it causes (lines 2, 4)

    Mistakes in the data:
      line 2: no date is given

    """
}

test "each problem of a notice is listed, with what to do about it" {
  needs: List<Need> = [
    :letter("soft", "ch"),
    :abbreviation,
    :after_label,
    :sense(["in", "verb"]),
    :pair("a"),
    :reading("a"),
    :second_article,
    :counterpart,
    :count,
    :gender,
    :part_of_speech,
    :mutated_adjective,
    :joined_adjective,
    :form("plural", "nouns.csv"),
    :choice(["A", "B"]),
    :plural_of("glass"),
    :protected_name("Tesco"),
    :figures("the A55"),
  ]
  expect report([
    Notice { line: 2, outcome: :held(needs.map(need => problems.Problem.query("x", need))) },
  ]) == """
    0 notices written, and 1 held back (line 2).

    Words for the translator:
      x: give the soft mutation of "ch" in mutations.csv (line 2)
      x: looks like an abbreviation: list it in protected.csv or exceptions.csv (line 2)
      x: looks like a label: in templates.txt, give the field after it a mutation or :none (line 2)
      x: say which sense is meant in templates.txt, by adding [in] or [verb] (line 2)
      x: say in exceptions.csv how it's written with "a" before it (line 2)
      x: say in numbers.csv how it's read aloud, for the "a" before it (line 2)
      x: begins a name that templates.txt has already put the article before (line 2)
      x: is in only one language in templates.txt: correct that, or mark it [plain] (line 2)
      x: is in one language more often in templates.txt: correct that, or mark it [plain] (line 2)
      x: give its gender in nouns.csv (line 2)
      x: add it to adjectives.csv, or if it isn't one, mark it [plain] in templates.txt (line 2)
      x: is a mutated adjective in templates.txt: write it unmutated, or mark it [plain] (line 2)
      x: is joined to another adjective in templates.txt, so it can't agree: reword that, or mark it [plain] (line 2)
      x: give its plural in nouns.csv (line 2)
      x: could be A or B: put the one that's meant in the data (line 2)
      x: is a noun, and also the plural of glass: reword one of them in nouns.csv (line 2)
      x: has to keep the protected name Tesco, which its English has (line 2)
      x: has to have the same figures as "the A55" (line 2)

    """
}

expect report([]) == "0 notices written.\n"

test "a mistake in chosen wording is listed once, with its own line and the rows that chose it" {
  blank = problems.Problem.bad_wording(7, "one language is blank")
  expect report([2, 4].map(line => Notice { line, outcome: :held([blank]) })) == """
    0 notices written, and 2 held back (lines 2, 4).

    Mistakes in the chosen wording:
      templates.txt, line 7: one language is blank (lines 2, 4)

    """
}
