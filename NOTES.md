# Notes

## Open questions
- Should the word before a fraction or a minus sign from the data suit it, as it does before money?
  numbers.csv can't say how ½ or -5 is read aloud, so the word is left as written: `tuag {x}` gives
  "tuag ½". 1½ goes by 1.

## Rules that must always hold
1. The Welsh and the English state the same dates, places and quantities, whichever wording is chosen.
   That includes each figure's fraction, sign and unit.
2. A letter pair, such as ll or ch, is one letter: Chwilog never becomes Ghwilog.
3. A protected name is never altered, even in a headline.
4. A notice that needs a fact which the translator didn't supply, such as an entry, a sense or a
   reading, is held back, in both languages. The program never guesses.
5. No notice goes missing: each row of the data is either written or listed as held back.
6. A value that could mean two of the translator's entries is never guessed at.
7. Every value that a row gives for its template's fields is in both languages of its notice, or the
   row is held.
8. A written notice is exactly what its chosen wording would give if it were written out by hand.
9. A headline differs from the same paragraph without its `headline` line only in the case of its
   letters.
10. Making a paragraph a headline never changes another paragraph, or which rows are held.
11. An indented line is never joined to anything but the line straight above it.

## Other rules
- Dates and times are written as "dydd Llun 1 Mawrth 2027" and "08:30".
- One faulty paragraph stops every notice if its languages' fields or figures differ, and so does any
  file that can't be understood. If the paragraph has a passage or a choice, that holds back only the
  rows that choose the faulty wording, and a missing fact only the notices that need it.
- A mistake in either language of a paragraph is reported at its cy: line.
- The `headline` line is in small letters. One that's between a cy: and its en: is reported at its
  own line.
- In a headline, a letter whose capital is wider stays as it is, as ß does, since a longer word could
  widen the columns.
- An apostrophe still joins letters to a name after a full stop, !, ?, ) or +, so a headline has
  "Jones & Co.'s". What a hyphen joins to a name takes capitals.
- A unit that's joined to a fraction keeps its case in a headline, as in 1½m.
- A column that's missing from the data holds the row, even if the chosen wording doesn't use it.
- "Just before a full stop or comma" is judged in the chosen wording, so the mark may come from the
  next passage or choice. A space that's written after the passage, as in `{x? a} .`, is kept.
  So is one before a passage that begins with a comma: `gau {x?, ...}` gives "gau , ...".
- The end of a choice drops no space, even if its form is empty.
- A quantity or number is singular only if it's 1, so 0 and 1.0 are plural. So is "2 sheep".
- A choice's masculine and feminine forms are compared as they're written, spaces and all.
- A field whose own name has a ? or | in it is printed as usual, but can't have a passage or choice.
- Welsh is on the left. No word is split between lines, so a very long one widens the columns.
- The review list is in Welsh alphabetical order, in which every "ng" counts as one letter.
- Looking a value up ignores case and spacing, and the table's spelling is printed. Runs of spaces
  and line breaks become one space, even in a name. Invisible characters, such as a zero-width
  space, are dropped from every file, unless they shape an emoji or a letter of another script.
- A place or phrase that could be several entries, by the English or the Welsh of each, is held, and
  the choices are listed. The data may give any entry as the advice shows it: "Trefdraeth (Newport)".
- A place that's a protected name is the same in both languages, unless several rows of places.csv
  have that name. That's so even if it's also one place's Welsh.
- A day or a month is the entry that's spelled just like it, so March isn't "the march". If there's
  none, its case doesn't matter.
- A protected name doesn't mutate, which gives "gan Dŵr Cymru" and not "gan Ddŵr Cymru".
- The Welsh may have a protected name that the English lacks, as "Dŵr Cymru" beside "Welsh Water".
- A protected name that has a capital isn't found in lower-case text: Boots, but not boots. It's
  found whatever punctuation stands between its words, even a list's comma.
- Figures are compared in any order. Letters, %, ², ³, £, €, $, or ° and its letters, joined to a
  figure's end, and £, € or $ joined to its start, are part of it, whatever their case. The only
  different ones that match are yb and am; yh, yp and pm; and c and p. A figure that's marked `[plain]`
  is compared without them, but with its fraction and its minus sign.
- Fractions are compared as they're written, so 1½ is neither 1.5 nor 1 ½.
- A minus sign may be typed as a hyphen, − or an en dash, on either side of a currency sign. It isn't
  one if it follows a word, a figure or a field, even with a full stop or a closing bracket between.
  So "7 a.m.-9 p.m." has none, but "7 -9" and "Ffôn:-999" do.
- That goes for a figure from the data too: `£{fee}` beside `{fee}p` holds a notice whose fee is 50.
  So does `{n}½` beside `{n}¼`, and so do two fields that make up a figure in only one language.
- Three or more figures that are joined by hyphens are one, so 1-3-2027 isn't 3-1-2027 or 1 3 2027.
  That's so even if some of them come from the data. 7-9 is two figures. A dash doesn't join them,
  so 1–3–2027 is three.
- The ordinal endings st, nd, rd, th, af, il, ydd, edd, ed, fed, eg and ain aren't compared.
- A single capital after a figure, or the capitals that end a code such as SY1 1AF, have to be just
  the same in both languages, even if they're marked `[plain]`. So 12A isn't 12a, and 50P isn't 50c.
- A table can't put a figure into words: "digwyddiad tridiau" for "3 day event" holds its notices.
- A word with a digit in it, such as A487, is protected. A word in capitals is taken for an
  abbreviation, and is asked about if it would mutate or decide the form of the word before.
- Punctuation, even a quotation mark, ends a word's effect on the next. A £, € or $ that's joined to
  the start of a figure from the data doesn't. Letters after any other figure count, so `tua {x}`
  is held for 2m.
- An exception's own words can't have a hyphen or other mark, so one for Pen-bre is given for Pen.
  It never joins a protected name to its neighbour.
- A word that's marked with a sense which triggers.csv lacks holds its notice, even if the field after
  it wouldn't mutate. A word's only row, if its sense is blank, still serves `[plain]` and a list's "a".
- A word before a list mutates only its first entry.
- A Welsh field straight after another, or after a protected name of several words, has to choose
  its mutation. A currency sign between them makes no difference, so write `{item} £{fee:none}`.
- A lone capital with no [sense], straight after a word that has small letters, is a label, as in
  "Llwybr A". A pair such as Ch is one too, and `[plain]` isn't a sense. It's left as written, and a
  field after it has to choose its mutation, or the notice is held. `TAITH I {town}` mutates. After
  an inserted noun, a label is asked about only if a listed adjective after it would change.
- A field takes a capital at the start of a paragraph. In later sentences the template has to ask.
- A name's "Y" or "Yr" loses its capital after a word or a comma, and becomes 'r after a vowel.
  It isn't joined to a protected name, or to another field's last word if that's in capitals.
- A listed adjective that follows an inserted noun in a template agrees with it. An unlisted word
  there is asked about if it would mutate as an adjective, or if a listed adjective that comes after
  it would then change. A trigger, a word with a [mark] or punctuation ends the adjectives.
- So an unlisted word by itself is asked about only after a noun that may be feminine and singular.
  If adjectives.csv lacks "gwyn", `{x} gwyn` gives "blychau gwyn". A trigger that isn't in
  adjectives.csv is left as it is, as in "y gert casglu".
- A notice is held if one of those adjectives is a listed one that's written mutated, or if a listed
  one, mutated or not, is joined to them by a comma, "a", "ac" or "neu". That's so even if an unlisted
  word comes first, as in `{x} coch neu gwyn`. One that's marked `[plain]` is printed as written, but
  any others that are joined on need the mark too. A trigger isn't taken for a mutated adjective.
- An adjective whose masculine form is blank is asked about if a template uses another of its
  forms after an inserted noun.
- The rest of a template's wording is left as written, unless it's a choice. That includes pronouns,
  verbs, and English "a" and "an".
- A noun that's listed with no Welsh, or is used in an English plural that's left blank, is asked
  about even if its words are listed separately.
- An item that's the same in the singular and the plural, such as "sheep", is taken for one. One
  that's a listed noun and also another's plural, as "glasses" may be, is held.
- A gender is asked for only where it would change the notice.
- A paragraph's fixed wording has to name each day, month and number word equally often in both
  languages, and its Welsh has to have each protected name at least as often as its English. A place
  only has to be in both. Words that are marked `[plain]` don't count.
- In the fixed wording, "one" and "un" aren't compared, since they often aren't quantities.
- Nor is a place whose Welsh is blank, or a number's form that only an exception gives. So "deng
  munud" beside "ten minutes" is held until "ten" is marked `[plain]`.
- A row whose cells are all blank isn't a notice. A row with a bad value is held back, and so is one
  with a blank that its chosen wording prints or has a choice on.
