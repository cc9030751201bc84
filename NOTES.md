# Notes

## Open questions
- The spec gives no file formats. The translator's tables are CSV files, so that a spreadsheet can
  edit them, the templates are plain text, and the council's data is CSV with a row for each notice.

## Rules that must always hold
1. The Welsh and the English state the same dates, places and quantities.
2. A letter pair, such as ll or ch, is one letter: Chwilog never becomes Ghwilog.
3. A protected name is never altered.
4. A notice that needs a fact which the translator didn't supply is held back, in both languages.
   The program never guesses.
5. No notice goes missing: each row of the data is either written or listed as held back.
