words,written,notes
gêm,gêm,never mutates
braf,braf,never mutates
nos da,nos da,
a Wrecsam,a Wrecsam,this w is a consonant
y wythnos,yr wythnos,this w is a vowel
a wyth,ac wyth,this w is a vowel
y wyth,yr wyth,this w is a vowel
y dau,y ddau,
y dwy,y ddwy,
deg munud,deng munud,
deg milltir,deng milltir,
deg mis,deng mis,
dwy blwyddyn,dwy flynedd,
tair blwyddyn,tair blynedd,
pedair blwyddyn,pedair blynedd,
pum blwyddyn,pum mlynedd,
chwe blwyddyn,chwe blynedd,
saith blwyddyn,saith mlynedd,
wyth blwyddyn,wyth mlynedd,
naw blwyddyn,naw mlynedd,
deg blwyddyn,deng mlynedd,
