notice,road,town,reason,contractor,date,from,until,diversion
road-closure,Holyhead Road,Bangor,water main repairs,Dŵr Cymru,2027-03-01,07:00,18:00,Bethesda; Llanberis; Caernarfon
road-closure,A487,Porthmadog,resurfacing,Griffiths,2027-03-09,06:30,11:00,Chwilog; Bala
road-closure,Castle Street,Caernarfon,bridge repairs,,2027-03-14,,,
