word,sense,mutation,forms
a,and,aspirate,ac before a e i o u y; ? before w
â,,aspirate,ag before a e i o u y; ? before w
am,,soft,
ar,,soft,
at,,soft,
bob,,none,
bydd,,none,
casglu,,none,
cyn,,none,
drwy,,soft,
eich,,none,
erbyn,,none,
eu,,h,
gan,,soft,
ger,,none,
gyda,,aspirate,gydag before a e i o u y; ? before w
gyfer,,none,
heb,,soft,
i,,soft,
mae,,none,
mewn,,none,
neu,,soft,
o,,soft,
oherwydd,,none,
rhwng,,none,
tan,,soft,
tua,,aspirate,tuag before a e i o u y; ? before w
wrth,,soft,
y,,limited if feminine,yr before a e i o u y h; ? before w
yn,in,nasal,ym before m; yng before ng
yn,predicate,limited,
yn,verb,none,
yw,,none,
