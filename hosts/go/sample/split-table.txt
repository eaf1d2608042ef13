Pos  Team     P  W  D  L  Goals  Pts  Group  Places
1    Borough  3  2  0  1  2-1    3    Upper  Europe
2    Albion   3  2  1  0  3-0    3    Upper  -
3    City     4  2  0  2  2-3    5    Lower  -
4    Dynamo   4  0  1  3  0-3    1    Lower  Relegation

Points that halving took from Borough: 3.
Borough is above Albion on unrounded points: 3 to 2.5.
Points deducted from Albion: 1.
Points that halving took from Albion: 3.
Albion is above City after the split: Albion is in Upper, and City is in Lower.
Points that halving took from City: 1.
City is above Dynamo on points: 5 to 1.
