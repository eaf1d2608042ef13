Pos  Team      P  W  D  L  Goals  Pts  Places
1    Albion    3  3  0  0  5-0    6    Champions League
2    City      2  1  0  1  3-1    3    Champions League
3    Dynamo    3  1  0  2  2-3    3    Europa League
4    Borough   2  1  0  1  2-4    3    Conference League
5=   Eastside  2  0  1  1  1-3    1    Relegation?
5=   Forest    2  0  1  1  1-3    1    Relegation?

Points deducted from Albion: 3.
Albion is above City on points: 6 to 3.
City is above Dynamo on head-to-head goal difference among Borough, City, Dynamo: 2 to 0.
Dynamo is above Borough on head-to-head goal difference among Borough, City, Dynamo: 0 to -2.
Borough is above Eastside on points: 3 to 1.
Eastside is tied with Forest: no rule separates them.
