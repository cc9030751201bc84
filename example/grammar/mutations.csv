letters,soft,limited,nasal,aspirate,h
p,b,b,mh,ph,=
t,d,d,nh,th,=
c,g,g,ngh,ch,=
b,f,f,m,=,=
d,dd,dd,n,=,=
g,-,-,ng,=,=
m,f,f,=,=,=
ll,l,=,=,=,=
rh,r,=,=,=,=
a e i o u w y,=,=,=,=,h=
ch dd f ff ng h j k l n ph q r s th v x z,=,=,=,=,=
