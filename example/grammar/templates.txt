# Each template begins with its name, and then says what each of its fields holds.
# Each Welsh paragraph is followed by its English. A headline is printed in capitals.

[road-closure]
road = place
town = place
reason = phrase
contractor = name
date = date
from = time
until = time
diversion = place

headline
cy: Cau ffordd yn[in] {town}
en: Road closure in {town}

cy: Bydd {road} ar gau {date:soft} {from? rhwng {from} a {until}|drwy'r dydd}
  oherwydd {reason} {contractor? gan {contractor}}.
en: {road} will be closed on {date} {from? between {from} and {until}|all day}
  because of {reason} {contractor? by {contractor}}.

cy: {diversion? Dilynwch y gwyriad drwy {diversion}.}
  Ffoniwch 01632 960123 am ragor o wybodaeth.
en: {diversion? Follow the diversion through {diversion}.}
  Call 01632 960123 for more information.

[collection]
town = place
container = item
old day = phrase
new day = phrase
start = date
allowance = quantity
weeks = number of weeks

headline
cy: Newid i gasgliadau yn[in] {town}
en: Change to collections in {town}

cy: O {start} ymlaen, byddwn yn casglu'r {container} ar {new day} yn hytrach nag ar {old day}.
en: From {start}, we will collect the {container} on {new day} instead of {old day}.

cy: Rhowch y {container} allan yn gynnar, i ni gael {container|ei gasglu|ei chasglu|eu casglu}.
en: Put the {container} out early, so that we can collect {container|it|them}.

cy: Am {weeks}, cewch roi hyd at {allowance} yn fwy nag arfer allan.
en: For {weeks}, you may put out up to {allowance} more than usual.
