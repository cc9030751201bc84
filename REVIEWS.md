# Reviews

## 2027-01-08, at 6788b8e

Read all of the program, and ran it on variations of example/grammar. Tried headlines and misplaced
`headline` lines, nested passages, choices, exceptions that meet, lists, letter pairs, accents,
protected names, odd dates, times and quantities, and each gap that README.md or NOTES.md names.
Also tried CRLF, a BOM, cut, repeated and malformed rows, a pipe, a full disk, 200,000 rows with
200,000 places (3 s), and 45,000 dates against another calendar. Only what's below went wrong.

### Bugs, worst first
Each uses the example's tables. In each the notice is written, with no warning and exit code 0.

1. **A phrase that nobody translated is printed as a month.** Run the example on

       notice,road,town,reason,contractor,date,from,until,diversion
       road-closure,Castle Street,Caernarfon,the march,,2027-05-01,,,

   - Right: held, with "the march: give its Welsh in phrases.csv", as "the parade" is. The table has
     no such phrase (SPEC.md, and NOTES.md rule 4), and NOTES.md says that March isn't "the march".
   - Got: "…ar gau ddydd Sadwrn 1 Mai 2027 drwy'r dydd oherwydd Mawrth." beside "…closed on Saturday
     1 May 2027 all day because of March."
   - Places do the same: if only `Valley,Y Fali` is listed, "The Valley" is printed as that village.

2. **The second line of a comment is printed in the notice, in English only.** With a town of Bangor:

       [t]
       town = place

       cy: Cau ffordd yn[in] {town}.
       en: Road closure in {town}.

       # cy: Bydd y bysiau yn rhedeg
         fel arfer.
       # en: Buses will run
         as usual.

   - Right: just "Road closure in Bangor.", or a stop at line 8. README.md says that an indented line
     continues the one before, and here that's a comment.
   - Got: "Cau ffordd ym Mangor." beside "Road closure in Bangor. fel arfer. as usual."
   - A private note of two lines above a paragraph is published in the same way. One test does want a
     comment to be skipped in the middle of a paragraph, but these come after its end and a blank line.

3. **Figures that differ by a fraction or a sign pass.** A paragraph of `cy: 1½ milltir` and
   `en: 1¼ miles`.
   - Right: the run stops, as it does for 1.5 beside 1.25. Both languages have to state the same
     quantities (SPEC.md), and README.md says that a figure includes any unit or sign joined to it.
   - Got: "1½ milltir" beside "1¼ miles". These pass too: ½ and ¾, 5°C and 5°F, -5C and 5C, 10m² and
     10m³, 50€ and 50$, and the row `the 1½ mile trail,llwybr 1¼ milltir` in places.csv.

4. **A date that's put together from fields can differ between the languages.** Two `name` fields,
   d = 1 and m = 3, in `cy: {d}/{m}/2027` and `en: {m}/{d}/2027`.
   - Right: held (NOTES.md rule 1). The same text stops the run if it's typed out, and the same
     template is held if it has hyphens.
   - Got: "1/3/2027" beside "3/1/2027". Full stops do the same.

### Gaps for the owner to decide
Each of these was seen in a written notice. Most are named in README.md or NOTES.md.

The languages can disagree, if the translator slips:
- **Should number words above ten be compared?** "deuddeg wythnos" passes beside "twenty weeks", since
  numbers.csv has no English for them. So do "un wythnos" beside "twelve weeks", "yr ail" beside "the
  third", and "dyddiau Llun" beside "Tuesdays".
- **Should a unit after a space be compared?** "7 yh" passes beside "7 am", and "10 km" beside "10 miles".
- **Should order count?** `o {a} tan {b}` passes beside `from {b} until {a}`, and "£5 y dydd, £20 yr
  wythnos" beside "£20 a day, £5 a week". So does 7-9 beside 9-7.

The Welsh can be wrong, and isn't held:
- **Should every doubtful adjective be asked about?** For a cart, these miss a soft mutation: "y gert
  newydd coch" (both unlisted), "y gert newydd-sbon glas" and "y gert casglu".
- **Should a word mutate inside quotation marks?** `yn[in] "{town}"` gives `yn "Bangor"`.
- **Should "sheep" be held?** It's taken for one, so a flock is "y ddafad" and "the sheep is".

Headlines:
- **Should a protected name be in capitals?** This is already open in NOTES.md. It also gives
  "Tesco'S CAR PARK CLOSED", and "Pontio YM MANGOR" where pontio is just the word for bridging.
- **Should an indented `headline` after a blank line stop the run?** As the ticket asks, it continues
  the paragraph before, so one stray space prints "Road closure in Bangor. headline".

## 2027-01-08, second review, at 5c0fedf

The code hasn't changed since the review above, so its bugs stand. Read all of the program again, and
tried senses, amounts of money, articles in names, adjectives of several words, and tables in which
two entries resemble each other. Also tried CR line ends, UTF-16, Windows-1252, repeated columns,
terminal escapes, 8,000 random templates (no panic), a list of 5,000 streets, and 100,000 held rows.
No run took over 2 s, and reading the files went right each time.

### Bugs, worst first
Each uses the example's tables, with any rows that are named added. In each the notice is written,
with no warning and exit code 0.

1. **A sense that triggers.csv doesn't give is guessed at.** Add `ei,,soft,` to triggers.csv. Use
   `cy: Rhowch ei[her] {x} allan` and `en: Put her {x} out`, with the item `cart`.
   - Right: held, since no row says what "ei" does in that sense (NOTES.md rule 4, and README.md's "A
     blank cell is a fact that wasn't supplied"). It is held if the row is `ei,his,soft,`.
   - Got: "Rhowch ei gert allan", which is *his* cart, beside "Put her cart out". Hers is "ei chert".

2. **The word before an amount of money doesn't suit it.** `cy: tua {fee}` and `en: about {fee}`,
   with the name `£11`.
   - Right: "tuag £11", as `11` gives "tuag 11". And `£80` is held, as `80` is, since numbers.csv
     doesn't say how it's read aloud. NOTES.md makes the £ part of the figure, and not punctuation.
   - Got: "tua £11" and "tua £80". Likewise "rhwng £5 a £8", for "ac £8". `tua £{fee}` does the same,
     and `tuag £{fee}` gives "tuag £5", so neither spelling is right for every row.

3. **Two different listed places pass as the same.** Add `Borth,Y Borth` and `Porth,Y Porth` to
   places.csv. Use `cy: Ar gau yn y Borth` and `en: Closed in Porth`.
   - Right: held. README.md says that fixed wording has to name the same listed places in both
     languages, and "y Borth" is Borth, just as it's listed. Porth would be "yn y Porth".
   - Got: "Ar gau yn y Borth" beside "Closed in Porth".

4. **An adjective that's joined to the data's own adjective neither agrees nor holds the notice.**
   `cy: y {x} neu gwyn` and `en: the white or {x}`, with the item `green cart`.
   - Right: held, as README.md says of one that's joined on by a comma, "a", "ac" or "neu".
     `y {x} gwyrdd neu gwyn` is held for `cart`. The Welsh would be "y gert werdd neu wen".
   - Got: "y gert werdd neu gwyn". `y {x}, gwyn neu du` gives "y gert werdd, gwyn neu du".

5. **A protected name's article is doubled.** Add `Y Lolfa` to protected.csv. Use `cy: Ewch i'r {x}`
   and `en: Go to {x}`, with that as the place.
   - Right: held, as it is if Y Lolfa is in places.csv instead: "begins a name that templates.txt has
     already put the article before".
   - Got: "Ewch i'r Y Lolfa". With the name `Yr Urdd`, `gan y {x}` gives "gan yr Yr Urdd".

6. **A listed adjective with a hyphen or a space doesn't agree in a template.** Add
   `off-white,llwyd-wyn,llwyd-wen,llwyd-wynion` to adjectives.csv. Use `cy: y {x} llwyd-wyn` and
   `en: the off-white {x}`, with the items `cart` and `boxes`.
   - Right: "y gert lwyd-wen" and "y blychau llwyd-wynion", as the items `off-white cart` and
     `off-white boxes` give. NOTES.md says that a listed adjective after an inserted noun agrees.
   - Got: "y gert lwyd-wyn" and "y blychau llwyd-wyn". "melyn golau" misses its listed plural too.

7. **An initial Y is taken for the article.** Add `Y.M.C.A.,Y.M.C.A.` to places.csv. Use
   `cy: Ewch i {x}` and `en: Go to {x}`, with that as the place.
   - Right: the name is printed whole, or asked about as an abbreviation.
   - Got: "Ewch i'r.M.C.A." beside "Go to Y.M.C.A.". After "ger" it's "ger y.M.C.A.".

8. **One protected name is printed as another.** Add `Spar` and then `SPAR` to protected.csv. Use
   `cy: Ar gau ger {x}` and `en: Closed near {x}`, with the place `SPAR`.
   - Right: "SPAR", or held as a value that could be two entries (NOTES.md rules 3 and 6).
   - Got: "Spar" in both languages. So adding TESCO after Tesco, to get it into a headline, still
     gives "AR GAU GER Tesco".

### Gaps for the owner to decide
Each of these was seen in a written notice, and isn't in the list above.

The languages can disagree, or mislead:
- **Should a name that's only in the Welsh be asked about?** "ger Tesco" passes beside "near Lidl".
  So does "yn Nefyn" beside "in Harlech", if they're unlisted or their Welsh is blank.
- **Should labels and short days be compared?** "Dilynwch Lwybr A" passes beside "Follow Route B", and
  "Llun–Gwener" beside "Mon–Sat".
- **Should a phrase of just "Mawrth" be held?** It's also short for Tuesday. As the example's
  `old day` it gives "on Wednesday instead of March", while "Llun" is held.
- **Should "extra large" be held?** In the example, `2 extra large bags` gives "dwy sach fawr
  ychwanegol", which is two more large bags, and not two very large ones.
- **Should an adjective after a list be held?** For `bin; cart`, `y {x} gwyn` gives "y bin a chert
  wen", where only the cart is white, beside "the white bin and cart".

The wording can be wrong, and isn't held:
- **Should a blank `forms` cell be a missing fact?** With yn's left blank, it's "yn Mangor". One test
  takes that blank for "only one form", but README.md says that any blank wasn't supplied.
- **Should an exception be able to name a whole place?** `Pen,Pen`, which is the way to stop Pen-bre
  mutating, also gives "yn Pen-y-groes".
- **Should a doubled English "the" be held?** `The {road}` gives "The the A487" in the example.
- **Should a protected name count inside a listed place?** If a pub called Y Castell is protected,
  a headline has "CAU STRYD y Castell".
