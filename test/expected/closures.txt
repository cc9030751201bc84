===================================================================================================
CAU FFORDD YM MANGOR                             | ROAD CLOSURE IN BANGOR
                                                 |
Bydd Ffordd Caergybi ar gau ddydd Llun 1 Mawrth  | Holyhead Road will be closed on Monday 1 March
2027 rhwng 07:00 a 18:00 oherwydd gwaith         | 2027 between 07:00 and 18:00 because of water
atgyweirio prif bibell ddŵr gan Dŵr Cymru.       | main repairs by Dŵr Cymru.
                                                 |
Dilynwch y gwyriad drwy Fethesda, Llanberis a    | Follow the diversion through Bethesda, Llanberis
Chaernarfon. Ffoniwch 01632 960123 am ragor o    | and Caernarfon. Call 01632 960123 for more
wybodaeth.                                       | information.
===================================================================================================

===================================================================================================
CAU FFORDD YM MHORTHMADOG                        | ROAD CLOSURE IN PORTHMADOG
                                                 |
Bydd yr A487 ar gau ddydd Mawrth 9 Mawrth 2027   | The A487 will be closed on Tuesday 9 March 2027
rhwng 06:30 ac 11:00 oherwydd gwaith ailwynebu   | between 06:30 and 11:00 because of resurfacing
gan Griffiths.                                   | by Griffiths.
                                                 |
Dilynwch y gwyriad drwy Chwilog a'r Bala.        | Follow the diversion through Chwilog and Bala.
Ffoniwch 01632 960123 am ragor o wybodaeth.      | Call 01632 960123 for more information.
===================================================================================================

===================================================================================================
CAU FFORDD YNG NGHAERNARFON                      | ROAD CLOSURE IN CAERNARFON
                                                 |
Bydd Stryd y Castell ar gau ddydd Sul 14 Mawrth  | Castle Street will be closed on Sunday 14 March
2027 drwy'r dydd oherwydd gwaith atgyweirio      | 2027 all day because of bridge repairs.
pont.                                            |
                                                 |
Ffoniwch 01632 960123 am ragor o wybodaeth.      | Call 01632 960123 for more information.
===================================================================================================

3 notices written.
