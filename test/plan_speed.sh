#!/bin/sh
# Checks that the built program, $PROGRAM, plans twelve lamps within two seconds. The gel lists and
# the expected plans are in plan_speed/. A stock is each gel's sheets, or "roll", in order.
set -eu

data="$(dirname "$0")/plan_speed"

fail() {
  echo "plan $arguments with a stock of $stock exited with $code, and printed: $(cat out)"
  exit 1
}

# Takes a gel list, a stock and plan's arguments. Sets $code, and leaves the plan in out.
plan_quickly() {
  stock=$2 arguments=$3 code=0
  awk -v stock="$stock" 'BEGIN { split("stock " stock, cells, " ") }
    { print $0 "," (cells[NR] == "roll" ? "" : cells[NR]) }' "$data/$1" > gels.csv

  # The limit is on processor time, so that a busy machine doesn't fail the test.
  (ulimit -t 2; "$PROGRAM" plan $arguments > out) || code=$?
  [ "$code" = 0 ] || [ "$code" = 4 ] || fail
}

# Prints stocks that each differ from this one by a sheet in some places. The numbers come from a
# generator of its own, so that every awk draws the same ones.
stocks_near() {
  awk -v stock="$1" -v changes="$2" -v count="$3" '
    function below(n) { seed = seed * 16807 % 2147483647; return seed % n }
    BEGIN {
      seed = 20270107
      while (count-- > 0) {
        gels = split(stock, sheets, " ")
        for (i = 0; i < changes; i++) {
          at = 1 + below(gels)
          sheets[at] += sheets[at] == 0 || below(2) ? 1 : -1
        }
        for (at = 1; at <= gels; at++) printf "%s%s", sheets[at], at < gels ? " " : "\n"
      }
    }'
}

# Takes the lamp that should be out of stock, if any, a stock of the sample and the arguments.
check_sample_set() {
  plan_quickly sample_gels.csv "$2" "$3"
  [ "$(awk '/out of stock/ { print $1 }' out)" = "$1" ] || fail
  [ "$code" = "$([ -z "$1" ] && echo 0 || echo 4)" ] || fail
}

# Takes the expected plan's file and exit code, a stock of the real gels and the arguments.
check_real_set() {
  plan_quickly real_gels.csv "$3" "$4"
  diff "$data/$1" out || fail
  [ "$code" = "$2" ] || fail

  # A plan is only hard if the stock is nearly enough, so most drawn stocks are near this one.
  { stocks_near "$3" 2 25; stocks_near "$3" 6 25; stocks_near "$3" 40 10; } > stocks
  while read -r drawn; do plan_quickly real_gels.csv "$drawn" "$4"; done < stocks
}

# The sample's 12 gels, with stocks that are just enough or just short.
check_sample_set '' '3 3 3 4 3 7 4 6 3 roll 3 3' \
  '2000 2053 2053 2053 2053 2033 2045 2033 2028 1639 2058 2075 2045'
check_sample_set '' '2 2 5 4 3 5 4 5 3 9 3 3' \
  '2000 2070 2033 2358 2033 2033 3448 2049 1821 2033 2058 2049 2037'
check_sample_set 12 '3 6 1 4 4 5 2 3 roll 2 3 3' \
  '2000 1901 2227 2217 2222 1761 1761 2237 1770 2252 1761 1761 2370'
check_sample_set 12 '8 2 3 4 2 3 3 3 2 5 3 3' \
  '2000 2028 2045 2865 1536 2415 2110 2028 2415 2058 2415 2415 2028'
check_sample_set 12 '3 2 3 2 3 4 6 11 4 4 3 3' \
  '2000 2222 2370 2033 2053 2033 2364 2037 2045 2062 1815 2364 1815'
check_sample_set 12 '3 3 2 5 4 3 3 roll 11 7 3 3' \
  '2000 1706 1706 2141 1706 1706 1704 2857 3460 1761 1692 1704 2513'
check_sample_set 12 '2 2 3 5 3 8 4 10 3 9 3 3' \
  '2000 2033 2688 2049 2033 2049 2033 2049 2049 2066 2049 2028 2049'

# A real list of 39 gels.
check_real_set tungsten_to_daylight.txt 4 \
  '1 1 2 2 1 1 1 2 1 2 1 2 1 2 1 1 2 1 1 1 2 1 2 2 2 1 1 1 1 2 1 1 1 1 1 2 2 2 2' \
  '5600 2900 2900 2900 2900 2900 2900 2900 2900 2900 2900 2900 2900'
check_real_set daylight_to_tungsten.txt 0 \
  '2 2 1 1 0 2 1 2 2 1 1 1 1 2 0 2 1 1 1 1 0 1 0 0 0 0 0 2 1 2 2 0 0 2 0 1 1 2 0' \
  '3200 5600 6500 6500 6500 5600 6500 5600 6500 6500 6500 6500 6500 --within 10'
check_real_set mixed_to_daylight.txt 0 \
  '0 0 0 2 2 2 0 2 1 3 1 2 3 1 2 2 1 2 0 2 2 0 1 1 2 2 2 1 0 0 1 1 0 0 3 1 2 0 2' \
  '6500 6000 5000 5000 5000 5000 5000 5000 3000 5000 5000 3000 5000'

# A search over lamps and stocks found these, each of which is slow for some one way of choosing
# what to try next.
plan_quickly real_gels.csv \
  '0 2 0 2 2 2 0 1 0 0 1 1 1 2 0 0 2 2 1 2 0 1 1 1 2 2 0 2 0 1 2 1 2 1 0 0 1 0 2' \
  '4000 8696 8696 8696 8696 8696 11236 8696 8696 11236 11236 11236 8696'
plan_quickly real_gels.csv \
  '1 2 1 1 1 0 0 1 1 1 1 1 0 1 1 0 1 0 1 1 0 1 1 1 1 0 0 1 1 0 0 0 1 0 1 0 1 0 1' \
  '4000 4651 4902 2309 5714 4651 5650 4854 4902 2336 2309 5051 4608 --within 10'
plan_quickly real_gels.csv \
  '0 0 0 1 1 0 1 1 1 1 2 0 1 0 0 0 1 1 0 0 1 1 0 1 0 1 2 1 1 3 1 1 0 1 1 3 0 1 1' \
  '4000 5405 5780 5714 5525 5682 5682 5682 5682 5714 5714 5682 5525 --within 10'
plan_quickly real_gels.csv \
  '0 1 1 0 1 1 0 1 1 1 0 0 0 0 0 0 0 2 2 2 0 1 1 0 0 2 1 0 0 0 0 0 1 1 0 0 1 2 1' \
  '4000 5435 5435 5650 5102 5650 5435 5236 5208 5102 5208 5102 4950'
