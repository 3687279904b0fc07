#!/bin/sh
# Plans twelve lamps from the sample's gels in two seconds. These are among the slowest cases that a
# search over lamps and stocks found, with and without prices. Their stock is just enough, or just
# short.
set -eu

# Takes each gel's stock, the lamps, and the names of those that are out of stock.
expect_plan() {
  awk -v stock="$1" 'BEGIN { split(stock, sheets, " "); print "name,shift,transmission,stock" }
    { print $0 "," (sheets[NR] == "roll" ? "" : sheets[NR]) }' > gels.csv <<GELS
Full CTB,-137,0.34
3/4 CTB,-112,0.45
1/2 CTB,-78,0.55
1/4 CTB,-35,0.69
1/8 CTB,-18,0.81
1/8 CTO,+26,0.85
1/4 CTO,+64,0.79
1/2 CTO,+109,0.71
3/4 CTO,+124,0.61
Full CTO,+159,0.55
ND 0.3,0,0.5
ND 0.6,0,0.25
GELS

  # The limit is on processor time, so that a busy machine doesn't fail the test.
  code=0
  (ulimit -t 2; "$PROGRAM" plan 2000 $2 > out) || code=$?
  expected_code=$([ -z "$3" ] && echo 0 || echo 4)
  if [ "$code" != "$expected_code" ] || [ "$(awk '/out of stock/ { print $1 }' out)" != "$3" ]; then
    echo "plan 2000 $2 with a stock of $1 exited with $code, and printed: $(cat out)"
    exit 1
  fi
}

expect_plan '3 3 3 4 3 7 4 6 3 roll 3 3' '2053 2053 2053 2053 2033 2045 2033 2028 1639 2058 2075 2045' ''
expect_plan '2 2 5 4 3 5 4 5 3 9 3 3' '2070 2033 2358 2033 2033 3448 2049 1821 2033 2058 2049 2037' ''
expect_plan '3 6 1 4 4 5 2 3 roll 2 3 3' '1901 2227 2217 2222 1761 1761 2237 1770 2252 1761 1761 2370' 12
expect_plan '8 2 3 4 2 3 3 3 2 5 3 3' '2028 2045 2865 1536 2415 2110 2028 2415 2058 2415 2415 2028' 12
expect_plan '3 2 3 2 3 4 6 11 4 4 3 3' '2222 2370 2033 2053 2033 2364 2037 2045 2062 1815 2364 1815' 12
expect_plan '3 3 2 5 4 3 3 roll 11 7 3 3' '1706 1706 2141 1706 1706 1704 2857 3460 1761 1692 1704 2513' 12
expect_plan '2 2 3 5 3 8 4 10 3 9 3 3' '2033 2688 2049 2033 2049 2033 2049 2049 2066 2049 2028 2049' 12
