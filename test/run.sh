#!/bin/sh
# Runs each command of the built program, $PROGRAM, in an empty folder.
set -eu

# Runs the program, saves what it prints in the files out and err, and checks its exit code.
expect_exit() {
  expected_code=$1
  shift
  code=0
  "$PROGRAM" "$@" > out 2> err || code=$?
  if [ "$code" != "$expected_code" ]; then
    echo "$*: expected exit code $expected_code, but got $code: $(cat err)"
    exit 1
  fi
}

expect_text() {
  grep -qF -- "$2" "$1" || { echo "expected '$2' in $1, but got: $(cat "$1")"; exit 1; }
}

expect_exit 2 list
expect_text err 'no such file or folder'

printf 'name,shift,transmission\nFull CTB,-137,0.34\nFull CTO,159,0.55\n' > gels.csv
expect_exit 0 list
expect_text out 'Full CTO   +159     55%'

expect_exit 0 through 3200 'Full CTB'
expect_text out '5,682 K'
expect_exit 1 through 5600 'Full CTB'
expect_text err 'outside 1,000 K to 20,000 K'

expect_exit 0 nearest 3200 5600
tail -n 1 out | grep -qF '5,587 K   -134     0'
grep -q '5,682 K  *-137  *-3  *34%  Full CTB$' out

expect_exit 4 plan 5600 key=3200 sky=25000 --sheets 1
expect_text out '5,682 K    -3     34%    1.6  Full CTB'
expect_text out 'no match'

expect_exit 0 light 1000lux 'Full CTO'
expect_text out 'Foot-candles  92.9    51.1'

expect_exit 0 sheet '3200,Full CTB' '5600,Full CTO' --out sheet.ppm
[ "$(head -n 3 sheet.ppm | tr '\n' ' ')" = 'P6 768 472 255 ' ]
[ "$(wc -c < sheet.ppm)" -eq $((15 + 768 * 472 * 3)) ]

ln -s gels.csv link.ppm
expect_exit 2 sheet 3200 --out link.ppm
expect_text err 'would overwrite the gel list'

ln gels.csv hard.ppm
expect_exit 2 sheet 3200 --out hard.ppm
expect_text err 'would overwrite the gel list'

expect_exit 4 plan 5600 key=3200 candle=1200 -o set.ppm
expect_text out 'no match'
[ "$(wc -c < set.ppm)" -eq $((15 + 768 * (236 + 214) * 3)) ]

for list in link.ppm hard.ppm; do
  expect_exit 2 plan 5600 3200 --out "$list"
  expect_text err 'would overwrite the gel list'
done

if [ -c /dev/full ]; then
  code=0
  "$PROGRAM" list > /dev/full 2> err || code=$?
  [ "$code" = 3 ]
  expect_text err 'the output is incomplete'

  # The sheet is saved before the plan is printed.
  code=0
  "$PROGRAM" plan 5600 key=3200 candle=1200 -o kept.ppm > /dev/full 2> err || code=$?
  [ "$code" = 3 ]
  cmp set.ppm kept.ppm
fi

expect_exit 0 --help
expect_text out usage
