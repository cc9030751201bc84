notice,town,container,old day,new day,start,allowance,weeks
collection,Caernarfon,green cart,Monday,Wednesday,2027-04-05,2 black bags,3
collection,Nefyn,brown caddy,Tuesday,Friday,2027-04-05,1 bag,2
collection,Felinheli,food bin,Friday,Thursday,05/04/2027,1 bag,2
collection,Bala,blue boxes,Friday,Thursday,2027-04-12,12 small items,1
