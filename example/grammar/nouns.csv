english,english plural,welsh,welsh plural,gender
bag,bags,sach,sachau,feminine
bin,bins,bin,biniau,masculine
box,boxes,blwch,blychau,masculine
caddy,caddies,cadi,cadis,
cart,carts,cert,certi,feminine
day,days,diwrnod,diwrnodau,masculine
food bin,food bins,bin bwyd,biniau bwyd,masculine
hour,hours,awr,oriau,feminine
item,items,eitem,eitemau,feminine
mile,miles,milltir,milltiroedd,feminine
minute,minutes,munud,munudau,masculine
month,months,mis,misoedd,masculine
week,weeks,wythnos,wythnosau,feminine
year,years,blwyddyn,blynyddoedd,feminine
