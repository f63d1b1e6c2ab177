year,cause,deaths
1996,TB,640
1996,SEP,1050
1996,HEP,395
1996,PNE,8120
1996,BRO,4390
1996,DEM,3610
1996,MAT,34
1997,TB,615
1997,SEP,1088
1997,HEP,402
1997,PNE,8304
1997,BRO,4421
1997,DEM,3795
1997,MAT,29
1998,TB,598
1998,SEP,1103
1998,HEP,411
1998,PNE,8251
1998,BRO,4475
1998,DEM,3980
1998,MAT,31
