Target 6,500 K, miss at most 5, sheets at most 3.
Lamp     Bare   Result  Miss  Passes  Stops  Stack
1     6,000 K  6,711 K    -5     81%    0.3  1/8 CTB
2     5,000 K  6,579 K    -2  59.94%    0.7  R Quarter Blue, 1/8 CTB
3     5,000 K  6,536 K    -1  55.89%    0.8  1/4 CTB, R Eighth Blue
4     5,000 K  6,579 K    -2  44.72%    1.2  R Half Blue, G 1/8 CTO
5     5,000 K  6,579 K    -2  44.72%    1.2  R Half Blue, G 1/8 CTO
6     5,000 K  6,623 K    -3   42.5%    1.2  G 1/2 CTB, 1/8 CTO
7     5,000 K  6,494 K     0  25.86%    2.0  G 3/4 CTB, R 1/4 CTO, 1/8 CTS
8     3,000 K  6,289 K    +5   22.1%    2.2  1.5 CTB, 1/8 CTO
9     5,000 K  6,623 K    -3  14.77%    2.8  1.5 CTB, 1/2 CTO, 1/4 CTS
10    5,000 K  6,289 K    +5  9.246%    3.4  Full CTO, 2 x R 3/4 Blue
11    3,000 K  6,452 K    +1  6.403%    4.0  Double CTB, R 3/4 CTO, 1/4 CTB
12    5,000 K  6,289 K    +5   6.93%    3.9  Double CTB, 3/4 CTO, 1/2 CTO

Gel             Sheets  Left
1/4 CTB              2     0
1/8 CTB              2     0
1/8 CTO              2     0
1/2 CTO              2     0
3/4 CTO              1     0
Full CTO             1     2
1/4 CTS              1     2
1/8 CTS              1     0
Double CTB           2     0
1.5 CTB              2     0
R 3/4 Blue           2     0
R Half Blue          2     0
R Quarter Blue       1     0
R Eighth Blue        1     0
R 3/4 CTO            1     1
R 1/4 CTO            1     0
G 3/4 CTB            1     0
G 1/2 CTB            1     0
G 1/8 CTO            2     0
