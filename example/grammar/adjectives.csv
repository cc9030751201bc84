english,masculine,feminine,plural
small,bach,bach,bach
large,mawr,mawr,mawr
black,du,du,du
blue,glas,glas,glas
brown,brown,brown,brown
green,gwyrdd,gwerdd,gwyrdd
grey,llwyd,llwyd,llwyd
white,gwyn,gwen,gwynion
full,llawn,llawn,llawn
extra,ychwanegol,ychwanegol,ychwanegol
