# Notes

## Rules that must always hold
The limits in README.md list the cases in which the program is known to fall short of these.

1. The Welsh and the English state the same dates, places and quantities, whichever wording is chosen.
   That includes each figure's fraction, sign and unit.
2. A letter pair, such as ll or ch, is one letter: Chwilog never becomes Ghwilog.
3. A protected name is never altered, even in a headline.
4. A notice that needs a fact which the translator didn't supply, such as an entry, a sense or a
   reading, is held back, in both languages. The program never guesses.
5. No notice goes missing: each row of the data is either written or listed as held back.
6. A value that could mean two of the translator's entries is never guessed at.
7. Every value that a row gives for its template's fields is in both languages of its notice, or the
   row is held.
8. A written notice is exactly what its chosen wording would give if it were written out by hand.
9. A headline differs from the same paragraph without its `headline` line only in the case of its
   letters.
10. Making a paragraph a headline never changes another paragraph, or which rows are held.
11. An indented line is never joined to anything but the line straight above it.

## Other rules
These are the ones that neither SPEC.md nor README.md gives.

### Reading and printing
- Runs of spaces and line breaks become one space, even in a name. Invisible characters, such as a
  zero-width space, are dropped from every file, unless they shape an emoji or a letter of another
  script.
- A row whose cells are all blank isn't a notice, and one with a bad value is held back.
- A mistake in either language of a paragraph is reported at its cy: line.
- Only an ordinary space or a tab makes a line continue the one above. A line that begins with
  another kind, such as a no-break space, stands alone, but counts as indented where that's refused.
- A time is written as "08:30". No word is split between lines, so a very long one widens the columns.
- The review list is in Welsh alphabetical order, in which every "ng" counts as one letter.

### Looking values up
- Spacing is ignored, as case is, and the table's spelling is printed.
- A day or a month of a date is the entry that's spelled just like it. If there's none, its case
  doesn't matter.
- A place that's a protected name is the same in both languages, even if it's also one place's Welsh,
  unless several rows of places.csv have that name.
- A noun that's listed with no Welsh, or is used in an English plural that's left blank, is asked
  about even if its words are listed separately. So is one that's also another's plural, as "glasses"
  may be.

### Mutations and capitals
- Punctuation ends a word's effect on the next, apart from the sign of money from the data. Letters
  after money are passed over, but those after any other figure count, so `tua {x}` is held for 2m.
- A Welsh field has to choose its mutation if it comes straight after another field, a protected name
  of several words, or a label. A currency sign between them makes no difference, so write
  `{item} £{fee:none}`.
- A label is a lone capital, or a pair such as Ch, that has no sense and comes straight after a word
  with small letters. It's left as written. `[plain]` isn't a sense, and `TAITH I {town}` has no label.
- A sense that triggers.csv lacks holds the notice even if the field wouldn't mutate. A word's only
  row, if its sense is blank, still serves `[plain]` and a list's "a".
- A word before a list mutates only its first entry.
- A word in capitals is taken for an abbreviation, and is asked about if it would mutate or decide the
  form of the word before. A gender is asked for only where it would change the notice.
- A name's "Y" or "Yr" loses its capital after a word or a comma, and becomes 'r after a vowel.
  It isn't joined to a protected name, or to another field's last word if that's in capitals.
- A field takes a capital at the start of a paragraph. In later sentences the template has to ask.

### Protected names
- One is found whatever punctuation stands between its words, even a list's comma, and an exception
  never joins it to its neighbour.

### Adjectives in a template
- An inserted noun's adjectives run up to a trigger, a word with a [mark] or punctuation. Among them,
  the notice is held for:
  - a listed one that's written mutated, or whose masculine form is blank. A trigger isn't taken for a
    mutated adjective.
  - a listed one, mutated or not, that's joined on, even to an unlisted word, as in `{x} coch neu gwyn`.
    Each one that's joined on needs its own `[plain]`.
  - an unlisted word that would mutate as an adjective, which is only after a noun that may be
    feminine and singular.
  - an unlisted word or a label, if a listed adjective after it would change.
- A template's pronouns and verbs, and English "a" and "an", follow a value only through a choice.

### Comparing the languages
- A figure has its fraction and its minus sign, any £, € or $ at its start, and any letters, %, ², ³,
  £, €, $, or ° and its letters, at its end. That's so whether its parts come from the wording or from
  one or more fields.
  - Case doesn't matter, except that a single capital after a figure, or the capitals that end a code
    such as SY1 1AF, have to be just the same. So 12A isn't 12a, and 50P isn't 50c.
  - The only different units that match are yb and am; yh, yp and pm; and c and p. The ordinal endings
    st, nd, rd, th, af, il, ydd, edd, ed, fed, eg and ain aren't compared.
  - `[plain]` sets aside a figure's currency and unit, but not its fraction, its minus sign or those
    capitals.
  - Figures are compared as they're written, so 1½ is neither 1.5 nor 1 ½, 1-3-2027 isn't 1 3 2027,
    and a table can't give "digwyddiad tridiau" for "3 day event".
  - A minus sign may be typed as a hyphen, − or an en dash, on either side of a currency sign. It isn't
    one if it follows a word, a figure or a field, even with a full stop or a closing bracket between.
    So "7 a.m.-9 p.m." has none, but "7 -9" and "Ffôn:-999" do.
- A number's form that only an exception gives isn't known in the fixed wording. So "deng munud"
  beside "ten minutes" is held until "ten" is marked `[plain]`.

### Passages and choices
- "Just before a full stop or comma" is judged in the chosen wording, so the mark may come from the
  next passage or choice. A space that's written after the passage, as in `{x? a} .`, is kept. The end
  of a choice drops no space, even if its form is empty.
- A quantity or number is singular only if it's 1, so 0 and 1.0 are plural. So is "2 sheep".
- A choice's masculine and feminine forms are compared as they're written, spaces and all.
- A field whose own name has a ? or | in it is printed as usual, but can't have a passage or choice.

### Headlines
- The `headline` line is in small letters. One that's between a cy: and its en: is reported at its
  own line.
- A name's ending keeps its case even after a full stop, !, ?, ) or +, as in "Jones & Co.'s", but what
  a hyphen joins to a name doesn't. A fraction's unit keeps its case, as in 1½m, and so does a letter
  whose capital is wider, as ß's is, since a longer word could widen the columns.
