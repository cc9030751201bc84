english,welsh
Abersoch,Abersoch
Bala,Y Bala
Bangor,Bangor
Barmouth,Abermaw
Bethesda,Bethesda
Caernarfon,Caernarfon
Cardiff,Caerdydd
Castle Street,Stryd y Castell
Chwilog,Chwilog
Criccieth,Cricieth
Dolgellau,Dolgellau
Felinheli,Y Felinheli
Ffestiniog,Ffestiniog
Gwynedd,Gwynedd
Holyhead Road,Ffordd Caergybi
Llanberis,Llanberis
Machynlleth,Machynlleth
Mold,Yr Wyddgrug
Newport,Casnewydd
Newport,Trefdraeth
Porthmadog,Porthmadog
Pwllheli,Pwllheli
Rhuthun,Rhuthun
the A487,yr A487
the Tesco car park,maes parcio Tesco
Tywyn,Tywyn
Waunfawr,Waunfawr
Wrexham,Wrecsam
