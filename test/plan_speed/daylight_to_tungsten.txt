Target 3,200 K, miss at most 10, sheets at most 3.
Lamp     Bare   Result  Miss  Passes  Stops  Stack
1     5,600 K  3,300 K   -10     61%    0.7  3/4 CTO
2     6,500 K  3,279 K    -8  57.51%    0.8  1/2 CTO, R 1/4 CTO
3     6,500 K  3,185 K    +1     57%    0.8  Full CTS
4     6,500 K  3,195 K     0     55%    0.9  Full CTO
5     5,600 K  3,300 K   -10     61%    0.7  3/4 CTO
6     6,500 K  3,300 K   -10  54.87%    0.9  1/2 CTO, 1/8 CTS, R 1/8 CTO
7     5,600 K  3,279 K    -8  53.75%    0.9  1/4 CTO, R 1/4 CTO, 1/8 CTS
8     6,500 K  3,300 K   -10  48.28%    1.1  1/2 CTS, 1/4 CTS, 1/8 CTO
9     6,500 K  3,279 K    -8   47.6%    1.1  G 3/4 CTO, 1/8 CTO
10    6,500 K  3,195 K     0  40.32%    1.3  G 1/2 CTO, 2 x G 1/4 CTO
11    6,500 K  3,115 K    +8   20.9%    2.3  1.5 CTO, 1/2 CTB
12    6,500 K  3,135 K    +6  10.25%    3.3  Double CTO, 3/4 CTB, 1/4 CTB

Gel         Sheets  Left
3/4 CTB          1     1
1/2 CTB          1     0
1/4 CTB          1     0
1/8 CTO          2     0
1/4 CTO          1     0
1/2 CTO          2     0
3/4 CTO          2     0
Full CTO         1     0
Full CTS         1     0
1/2 CTS          1     0
1/4 CTS          1     0
1/8 CTS          2     0
Double CTO       1     0
1.5 CTO          1     0
R 1/4 CTO        2     0
R 1/8 CTO        1     0
G 3/4 CTO        1     0
G 1/2 CTO        1     0
G 1/4 CTO        2     0
