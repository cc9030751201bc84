test "each word is listed once, in Welsh order" {
  chwith = problems.Problem.query("chwith", :trigger)
  notices = [
    Notice { line: 2, outcome: :held([chwith, :bad_data("no date is given"), chwith]) },
    Notice { line: 3, outcome: :written([]) },
    Notice { line: 4, outcome: :held([chwith, :query("Cwm", :translation("places.csv"))]) },
  ]
  expect report(notices) == """
    1 notice written, and 2 held back (lines 2, 4).

    Words for the translator:
      Cwm: give its Welsh in places.csv (line 4)
      chwith: say in triggers.csv which mutation it causes (lines 2, 4)

    Mistakes in the data:
      line 2: no date is given

    """
}

expect report([]) == "0 notices written.\n"
