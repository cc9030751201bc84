words,written,notes
gêm,gêm,never mutates
braf,braf,never mutates
nos da,nos da,
a Wrecsam,a Wrecsam,this w is a consonant
y wythnos,yr wythnos,this w is a vowel
a wyth,ac wyth,this w is a vowel
y wyth,yr wyth,this w is a vowel
