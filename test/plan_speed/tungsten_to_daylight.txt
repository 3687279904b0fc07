Target 5,600 K, miss at most 5, sheets at most 3.
Lamp     Bare   Result  Miss  Passes  Stops  Stack
1     2,900 K  5,618 K    -1  25.16%    2.0  Full CTB, R Quarter Blue
2     2,900 K  5,587 K     0  24.84%    2.0  R Full Blue, 1/4 CTB
3     2,900 K  5,464 K    +4  24.29%    2.0  1/2 CTB, R Third Blue, 1/4 CTB
4     2,900 K  5,464 K    +4  24.06%    2.1  3/4 CTB, G 1/4 CTB, R Eighth Blue
5     2,900 K  5,435 K    +5   23.4%    2.1  G Full CTB, G 1/8 CTB
6     2,900 K  5,525 K    +2  23.17%    2.1  1/2 CTB, R Half Blue, 1/8 CTB
7     2,900 K  5,747 K    -5   22.2%    2.2  G Full CTB, R Quarter Blue
8     2,900 K  5,650 K    -2  21.32%    2.2  R 3/4 Blue, R Half Blue
9     2,900 K  5,495 K    +3  17.48%    2.5  G 3/4 CTB, G 1/2 CTB, R 1/8 CTO
10    2,900 K  5,714 K    -4  17.06%    2.6  1.5 CTB, R 1/4 CTO, R Eighth Blue
11    2,900 K  5,556 K    +1  11.36%    3.1  Double CTB, 1/2 CTO
12    2,900 K        -     -       -      -  out of stock

Gel             Sheets  Left
Full CTB             1     0
3/4 CTB              1     0
1/2 CTB              2     0
1/4 CTB              2     0
1/8 CTB              1     0
1/2 CTO              1     1
Double CTB           1     0
1.5 CTB              1     0
R Full Blue          1     0
R 3/4 Blue           1     0
R Half Blue          2     0
R Third Blue         1     0
R Quarter Blue       2     0
R Eighth Blue        2     0
R 1/4 CTO            1     0
R 1/8 CTO            1     0
G Full CTB           2     0
G 3/4 CTB            1     0
G 1/2 CTB            1     0
G 1/4 CTB            1     0
G 1/8 CTB            1     0
