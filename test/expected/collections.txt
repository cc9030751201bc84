===================================================================================================
NEWID I GASGLIADAU YNG NGHAERNARFON              | CHANGE TO COLLECTIONS IN CAERNARFON
                                                 |
O ddydd Llun 5 Ebrill 2027 ymlaen, byddwn yn     | From Monday 5 April 2027, we will collect the
casglu'r gert werdd ar ddydd Mercher yn hytrach  | green cart on Wednesday instead of Monday.
nag ar ddydd Llun.                               |
                                                 |
Rhowch y gert werdd allan yn gynnar, i ni gael   | Put the green cart out early, so that we can
ei chasglu.                                      | collect it.
                                                 |
Am dair wythnos, cewch roi hyd at ddwy sach ddu  | For three weeks, you may put out up to two black
yn fwy nag arfer allan.                          | bags more than usual.
===================================================================================================

===================================================================================================
NEWID I GASGLIADAU YN Y BALA                     | CHANGE TO COLLECTIONS IN BALA
                                                 |
O ddydd Llun 12 Ebrill 2027 ymlaen, byddwn yn    | From Monday 12 April 2027, we will collect the
casglu'r blychau glas ar ddydd Iau yn hytrach    | blue boxes on Thursday instead of Friday.
nag ar ddydd Gwener.                             |
                                                 |
Rhowch y blychau glas allan yn gynnar, i ni gael | Put the blue boxes out early, so that we can
eu casglu.                                       | collect them.
                                                 |
Am un wythnos, cewch roi hyd at 12 o eitemau     | For one week, you may put out up to 12 small
bach yn fwy nag arfer allan.                     | items more than usual.
===================================================================================================

2 notices written, and 2 held back (lines 3, 4).

Words for the translator:
  cadi: give its gender in nouns.csv (line 3)
  Nefyn: give its Welsh in places.csv (line 3)

Mistakes in the data:
  line 4: "05/04/2027" isn't a date such as 2027-03-01
