# Reviews

## 2027-01-08, at 6788b8e

Read all of the program, and ran it on variations of example/grammar. Tried headlines and misplaced
`headline` lines, nested passages, choices, exceptions that meet, lists, letter pairs, accents,
protected names, odd dates, times and quantities, and each gap that README.md or NOTES.md names.
Also tried CRLF, a BOM, cut, repeated and malformed rows, a pipe, a full disk, 200,000 rows with
200,000 places (3 s), and 45,000 dates against another calendar. Only what's below went wrong.

### Bugs, worst first
Each uses the example's tables. In each the notice is written, with no warning and exit code 0.

1. **A phrase that nobody translated is printed as a month.** Run the example on

       notice,road,town,reason,contractor,date,from,until,diversion
       road-closure,Castle Street,Caernarfon,the march,,2027-05-01,,,

   - Right: held, with "the march: give its Welsh in phrases.csv", as "the parade" is. The table has
     no such phrase (SPEC.md, and NOTES.md rule 4), and NOTES.md says that March isn't "the march".
   - Got: "…ar gau ddydd Sadwrn 1 Mai 2027 drwy'r dydd oherwydd Mawrth." beside "…closed on Saturday
     1 May 2027 all day because of March."
   - Places do the same: if only `Valley,Y Fali` is listed, "The Valley" is printed as that village.

2. **The second line of a comment is printed in the notice, in English only.** With a town of Bangor:

       [t]
       town = place

       cy: Cau ffordd yn[in] {town}.
       en: Road closure in {town}.

       # cy: Bydd y bysiau yn rhedeg
         fel arfer.
       # en: Buses will run
         as usual.

   - Right: just "Road closure in Bangor.", or a stop at line 8. README.md says that an indented line
     continues the one before, and here that's a comment.
   - Got: "Cau ffordd ym Mangor." beside "Road closure in Bangor. fel arfer. as usual."
   - A private note of two lines above a paragraph is published in the same way. One test does want a
     comment to be skipped in the middle of a paragraph, but these come after its end and a blank line.

3. **Figures that differ by a fraction or a sign pass.** A paragraph of `cy: 1½ milltir` and
   `en: 1¼ miles`.
   - Right: the run stops, as it does for 1.5 beside 1.25. Both languages have to state the same
     quantities (SPEC.md), and README.md says that a figure includes any unit or sign joined to it.
   - Got: "1½ milltir" beside "1¼ miles". These pass too: ½ and ¾, 5°C and 5°F, -5C and 5C, 10m² and
     10m³, 50€ and 50$, and the row `the 1½ mile trail,llwybr 1¼ milltir` in places.csv.

4. **A date that's put together from fields can differ between the languages.** Two `name` fields,
   d = 1 and m = 3, in `cy: {d}/{m}/2027` and `en: {m}/{d}/2027`.
   - Right: held (NOTES.md rule 1). The same text stops the run if it's typed out, and the same
     template is held if it has hyphens.
   - Got: "1/3/2027" beside "3/1/2027". Full stops do the same.

### Gaps for the owner to decide
Each of these was seen in a written notice. Most are named in README.md or NOTES.md.

The languages can disagree, if the translator slips:
- **Should number words above ten be compared?** "deuddeg wythnos" passes beside "twenty weeks", since
  numbers.csv has no English for them. So do "un wythnos" beside "twelve weeks", "yr ail" beside "the
  third", and "dyddiau Llun" beside "Tuesdays".
- **Should a unit after a space be compared?** "7 yh" passes beside "7 am", and "10 km" beside "10 miles".
- **Should order count?** `o {a} tan {b}` passes beside `from {b} until {a}`, and "£5 y dydd, £20 yr
  wythnos" beside "£20 a day, £5 a week". So does 7-9 beside 9-7.

The Welsh can be wrong, and isn't held:
- **Should every doubtful adjective be asked about?** For a cart, these miss a soft mutation: "y gert
  newydd coch" (both unlisted), "y gert newydd-sbon glas" and "y gert casglu".
- **Should a word mutate inside quotation marks?** `yn[in] "{town}"` gives `yn "Bangor"`.
- **Should "sheep" be held?** It's taken for one, so a flock is "y ddafad" and "the sheep is".

Headlines:
- **Should a protected name be in capitals?** This is already open in NOTES.md. It also gives
  "Tesco'S CAR PARK CLOSED", and "Pontio YM MANGOR" where pontio is just the word for bridging.
- **Should an indented `headline` after a blank line stop the run?** As the ticket asks, it continues
  the paragraph before, so one stray space prints "Road closure in Bangor. headline".
