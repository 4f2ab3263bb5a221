week,home,home_points,away,away_points,home_division,away_division
1,Otters,97,Ravens,127,West,East
1,Comets,79,Lynx,93,West,West
1,Badgers,114,Wolves,94,East,West
1,Hawks,88,Foxes,81,East,East
2,Ravens,102,Comets,101,,
2,Otters,108,Wolves,73,,
2,Hawks,102,Lynx,78,,
2,Badgers,92,Foxes,119,,
3,Wolves,89,Ravens,65,,
3,Hawks,111,Comets,126,,
3,Otters,106,Foxes,110,,
3,Badgers,93,Lynx,102,,
4,Ravens,77,Hawks,79,,
4,Wolves,104,Foxes,111,,
4,Badgers,106,Comets,85,,
4,Otters,117,Lynx,94,,
5,Foxes,110,Ravens,114,,
5,Badgers,108,Hawks,91,,
5,Wolves,124,Lynx,101,,
5,Otters,73,Comets,97,,
6,Ravens,104,Badgers,106,,
6,Foxes,87,Lynx,107,,
6,Otters,105,Hawks,82,,
6,Wolves,86,Comets,96,,
7,Lynx,109,Ravens,95,,
7,Otters,99,Badgers,111,,
7,Foxes,102,Comets,109,,
7,Wolves,111,Hawks,89,,
8,Ravens,88,Otters,109,,
8,Lynx,111,Comets,90,,
8,Wolves,85,Badgers,117,,
8,Foxes,100,Hawks,113,,
9,Comets,101,Ravens,100,,
9,Wolves,100,Otters,101,,
9,Lynx,93,Hawks,122,,
9,Foxes,112,Badgers,92,,
10,Ravens,97,Wolves,94,,
10,Comets,87,Hawks,111,,
10,Foxes,121,Otters,102,,
10,Lynx,89,Badgers,108,,
