#!/bin/sh
# Plans twelve lamps from a real list of 39 gels, each time within two seconds.
set -eu

cat > unstocked.csv <<GELS
Full CTB,-137,0.34
3/4 CTB,-112,0.45
1/2 CTB,-78,0.55
1/4 CTB,-35,0.69
1/8 CTB,-18,0.81
1/8 CTO,+26,0.85
1/4 CTO,+64,0.79
1/2 CTO,+109,0.71
3/4 CTO,+124,0.61
Full CTO,+159,0.55
Full CTS,160,0.57
1/2 CTS,81,0.71
1/4 CTS,42,0.8
1/8 CTS,20,0.84
Double CTB,-274,0.16
1.5 CTB,-200,0.26
Double CTO,312,0.33
1.5 CTO,245,0.38
R Full Blue,-131,0.36
R 3/4 Blue,-100,0.41
R Half Blue,-68,0.52
R Third Blue,-49,0.64
R Quarter Blue,-30,0.74
R Eighth Blue,-12,0.81
R Full CTO,167,0.47
R 3/4 CTO,131,0.58
R 1/2 CTO,81,0.73
R 1/4 CTO,42,0.81
R 1/8 CTO,20,0.92
G Full CTB,-141,0.3
G 3/4 CTB,-108,0.38
G 1/2 CTB,-75,0.5
G 1/4 CTB,-38,0.66
G 1/8 CTB,-20,0.78
G Full CTO,146,0.5
G 3/4 CTO,125,0.56
G 1/2 CTO,79,0.68
G 1/4 CTO,40,0.77
G 1/8 CTO,20,0.86
GELS

# Takes each gel's stock and plan's arguments. Leaves the plan in out, and the exit code in $code.
plan_quickly() {
  awk -v stock="$1" 'BEGIN { split(stock, sheets, " "); print "name,shift,transmission,stock" }
    { print $0 "," sheets[NR] }' unstocked.csv > gels.csv

  # The limit is on processor time, so that a busy machine doesn't fail the test.
  code=0
  (ulimit -t 2; "$PROGRAM" plan $2 > out) || code=$?
  if [ "$code" != 0 ] && [ "$code" != 4 ]; then
    echo "plan $2 with a stock of $1 exited with $code"
    exit 1
  fi
}

# Prints stocks that each differ from this one by a sheet in some places. The numbers come from a
# generator of its own, so that every awk draws the same ones.
stocks_near() {
  awk -v stock="$1" -v changes="$2" -v count="$3" '
    function below(n) { seed = seed * 16807 % 2147483647; return seed % n }
    BEGIN {
      seed = 20270107
      while (count-- > 0) {
        gels = split(stock, sheets, " ")
        for (i = 0; i < changes; i++) {
          at = 1 + below(gels)
          sheets[at] += sheets[at] == 0 || below(2) ? 1 : -1
        }
        for (at = 1; at <= gels; at++) printf "%s%s", sheets[at], at < gels ? " " : "\n"
      }
    }'
}

# A plan is only hard if the stock is nearly enough, so most of the drawn stocks are near such a one.
plan_other_stocks() {
  { stocks_near "$1" 2 25; stocks_near "$1" 6 25; stocks_near "$1" 40 10; } > stocks
  while read -r stock; do plan_quickly "$stock" "$2"; done < stocks
}

# Also takes the exit code, and reads the plan that should be printed. Then it tries other stocks.
expect_plan() {
  plan_quickly "$1" "$2"
  diff - out
  [ "$code" = "$3" ]
  plan_other_stocks "$1" "$2"
}

expect_plan '1 1 2 2 1 1 1 2 1 2 1 2 1 2 1 1 2 1 1 1 2 1 2 2 2 1 1 1 1 2 1 1 1 1 1 2 2 2 2' \
  '5600 2900 2900 2900 2900 2900 2900 2900 2900 2900 2900 2900 2900' 4 <<PLAN
Target 5,600 K, miss at most 5, sheets at most 3.
Lamp     Bare   Result  Miss  Passes  Stops  Stack
1     2,900 K  5,618 K    -1  25.16%    2.0  Full CTB, R Quarter Blue
2     2,900 K  5,587 K     0  24.84%    2.0  R Full Blue, 1/4 CTB
3     2,900 K  5,464 K    +4  24.29%    2.0  1/2 CTB, R Third Blue, 1/4 CTB
4     2,900 K  5,464 K    +4  24.06%    2.1  3/4 CTB, G 1/4 CTB, R Eighth Blue
5     2,900 K  5,435 K    +5   23.4%    2.1  G Full CTB, G 1/8 CTB
6     2,900 K  5,525 K    +2  23.17%    2.1  1/2 CTB, R Half Blue, 1/8 CTB
7     2,900 K  5,747 K    -5   22.2%    2.2  G Full CTB, R Quarter Blue
8     2,900 K  5,650 K    -2  21.32%    2.2  R 3/4 Blue, R Half Blue
9     2,900 K  5,495 K    +3  17.48%    2.5  G 3/4 CTB, G 1/2 CTB, R 1/8 CTO
10    2,900 K  5,714 K    -4  17.06%    2.6  1.5 CTB, R 1/4 CTO, R Eighth Blue
11    2,900 K  5,556 K    +1  11.36%    3.1  Double CTB, 1/2 CTO
12    2,900 K        -     -       -      -  out of stock

Gel             Sheets  Left
Full CTB             1     0
3/4 CTB              1     0
1/2 CTB              2     0
1/4 CTB              2     0
1/8 CTB              1     0
1/2 CTO              1     1
Double CTB           1     0
1.5 CTB              1     0
R Full Blue          1     0
R 3/4 Blue           1     0
R Half Blue          2     0
R Third Blue         1     0
R Quarter Blue       2     0
R Eighth Blue        2     0
R 1/4 CTO            1     0
R 1/8 CTO            1     0
G Full CTB           2     0
G 3/4 CTB            1     0
G 1/2 CTB            1     0
G 1/4 CTB            1     0
G 1/8 CTB            1     0
PLAN

expect_plan '2 2 1 1 0 2 1 2 2 1 1 1 1 2 0 2 1 1 1 1 0 1 0 0 0 0 0 2 1 2 2 0 0 2 0 1 1 2 0' \
  '3200 5600 6500 6500 6500 5600 6500 5600 6500 6500 6500 6500 6500 --within 10' 0 <<PLAN
Target 3,200 K, miss at most 10, sheets at most 3.
Lamp     Bare   Result  Miss  Passes  Stops  Stack
1     5,600 K  3,300 K   -10     61%    0.7  3/4 CTO
2     6,500 K  3,279 K    -8  57.51%    0.8  1/2 CTO, R 1/4 CTO
3     6,500 K  3,185 K    +1     57%    0.8  Full CTS
4     6,500 K  3,195 K     0     55%    0.9  Full CTO
5     5,600 K  3,300 K   -10     61%    0.7  3/4 CTO
6     6,500 K  3,300 K   -10  54.87%    0.9  1/2 CTO, 1/8 CTS, R 1/8 CTO
7     5,600 K  3,279 K    -8  53.75%    0.9  1/4 CTO, R 1/4 CTO, 1/8 CTS
8     6,500 K  3,300 K   -10  48.28%    1.1  1/2 CTS, 1/4 CTS, 1/8 CTO
9     6,500 K  3,279 K    -8   47.6%    1.1  G 3/4 CTO, 1/8 CTO
10    6,500 K  3,195 K     0  40.32%    1.3  G 1/2 CTO, 2 x G 1/4 CTO
11    6,500 K  3,115 K    +8   20.9%    2.3  1.5 CTO, 1/2 CTB
12    6,500 K  3,135 K    +6  10.25%    3.3  Double CTO, 3/4 CTB, 1/4 CTB

Gel         Sheets  Left
3/4 CTB          1     1
1/2 CTB          1     0
1/4 CTB          1     0
1/8 CTO          2     0
1/4 CTO          1     0
1/2 CTO          2     0
3/4 CTO          2     0
Full CTO         1     0
Full CTS         1     0
1/2 CTS          1     0
1/4 CTS          1     0
1/8 CTS          2     0
Double CTO       1     0
1.5 CTO          1     0
R 1/4 CTO        2     0
R 1/8 CTO        1     0
G 3/4 CTO        1     0
G 1/2 CTO        1     0
G 1/4 CTO        2     0
PLAN

expect_plan '0 0 0 2 2 2 0 2 1 3 1 2 3 1 2 2 1 2 0 2 2 0 1 1 2 2 2 1 0 0 1 1 0 0 3 1 2 0 2' \
  '6500 6000 5000 5000 5000 5000 5000 5000 3000 5000 5000 3000 5000' 0 <<PLAN
Target 6,500 K, miss at most 5, sheets at most 3.
Lamp     Bare   Result  Miss  Passes  Stops  Stack
1     6,000 K  6,711 K    -5     81%    0.3  1/8 CTB
2     5,000 K  6,579 K    -2  59.94%    0.7  R Quarter Blue, 1/8 CTB
3     5,000 K  6,536 K    -1  55.89%    0.8  1/4 CTB, R Eighth Blue
4     5,000 K  6,579 K    -2  44.72%    1.2  R Half Blue, G 1/8 CTO
5     5,000 K  6,579 K    -2  44.72%    1.2  R Half Blue, G 1/8 CTO
6     5,000 K  6,623 K    -3   42.5%    1.2  G 1/2 CTB, 1/8 CTO
7     5,000 K  6,494 K     0  25.86%    2.0  G 3/4 CTB, R 1/4 CTO, 1/8 CTS
8     3,000 K  6,289 K    +5   22.1%    2.2  1.5 CTB, 1/8 CTO
9     5,000 K  6,623 K    -3  14.77%    2.8  1.5 CTB, 1/2 CTO, 1/4 CTS
10    5,000 K  6,289 K    +5  9.246%    3.4  Full CTO, 2 x R 3/4 Blue
11    3,000 K  6,452 K    +1  6.403%    4.0  Double CTB, R 3/4 CTO, 1/4 CTB
12    5,000 K  6,289 K    +5   6.93%    3.9  Double CTB, 3/4 CTO, 1/2 CTO

Gel             Sheets  Left
1/4 CTB              2     0
1/8 CTB              2     0
1/8 CTO              2     0
1/2 CTO              2     0
3/4 CTO              1     0
Full CTO             1     2
1/4 CTS              1     2
1/8 CTS              1     0
Double CTB           2     0
1.5 CTB              2     0
R 3/4 Blue           2     0
R Half Blue          2     0
R Quarter Blue       1     0
R Eighth Blue        1     0
R 3/4 CTO            1     1
R 1/4 CTO            1     0
G 3/4 CTB            1     0
G 1/2 CTB            1     0
G 1/8 CTO            2     0
PLAN

# A search over lamps and stocks found these, each of which is slow for some one way of choosing
# what to try next.
plan_quickly '0 2 0 2 2 2 0 1 0 0 1 1 1 2 0 0 2 2 1 2 0 1 1 1 2 2 0 2 0 1 2 1 2 1 0 0 1 0 2' \
  '4000 8696 8696 8696 8696 8696 11236 8696 8696 11236 11236 11236 8696'
plan_quickly '1 2 1 1 1 0 0 1 1 1 1 1 0 1 1 0 1 0 1 1 0 1 1 1 1 0 0 1 1 0 0 0 1 0 1 0 1 0 1' \
  '4000 4651 4902 2309 5714 4651 5650 4854 4902 2336 2309 5051 4608 --within 10'
plan_quickly '0 0 0 1 1 0 1 1 1 1 2 0 1 0 0 0 1 1 0 0 1 1 0 1 0 1 2 1 1 3 1 1 0 1 1 3 0 1 1' \
  '4000 5405 5780 5714 5525 5682 5682 5682 5682 5714 5714 5682 5525 --within 10'
plan_quickly '0 1 1 0 1 1 0 1 1 1 0 0 0 0 0 0 0 2 2 2 0 1 1 0 0 2 1 0 0 0 0 0 1 1 0 0 1 2 1' \
  '4000 5435 5435 5650 5102 5650 5435 5236 5208 5102 5208 5102 4950'
