# Each template begins with its name, and then says what each of its fields holds.
# Each Welsh paragraph is followed by its English.

[road-closure]
road = place
town = place
reason = phrase
contractor = name
date = date
from = time
until = time
diversion = place

cy: Cau ffordd yn[in] {town}
en: Road closure in {town}

cy: Bydd {road} ar gau {date:soft} rhwng {from} a {until} oherwydd {reason} gan {contractor}.
en: {road} will be closed on {date} between {from} and {until} because of {reason} by {contractor}.

cy: Dilynwch y gwyriad drwy {diversion}. Ffoniwch 01632 960123 am ragor o wybodaeth.
en: Follow the diversion through {diversion}. Call 01632 960123 for more information.
