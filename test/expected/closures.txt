0 notices written, and 2 held back (lines 2, 3).

Words for the translator:
  18:00: say in exceptions.csv how it's written with "a" before it (line 2)
  11:00: say in exceptions.csv how it's written with "a" before it (line 3)
