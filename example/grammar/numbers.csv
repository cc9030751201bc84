number,aloud,english,masculine,feminine,mutation,noun
0,dim,#,# o,# o,soft,plural
1,un,one,un,un,limited if feminine,singular
2,dau,two,dau,dwy,soft,singular
3,tri,three,tri,tair,aspirate if masculine,singular
4,pedwar,four,pedwar,pedair,none,singular
5,pump,five,pum,pum,none,singular
6,chwech,six,chwe,chwe,aspirate,singular
7,saith,seven,saith,saith,none,singular
8,wyth,eight,wyth,wyth,none,singular
9,naw,nine,naw,naw,none,singular
10,deg,ten,deg,deg,none,singular
11+,,#,# o,# o,soft,plural
decimal,,#,#,#,none,singular
11,un ar ddeg,,,,,
12,deuddeg,,,,,
13,tri ar ddeg,,,,,
14,pedwar ar ddeg,,,,,
15,pymtheg,,,,,
16,un ar bymtheg,,,,,
17,dau ar bymtheg,,,,,
18,deunaw,,,,,
19,pedwar ar bymtheg,,,,,
20,ugain,,,,,
21,un ar hugain,,,,,
22,dau ar hugain,,,,,
23,tri ar hugain,,,,,
