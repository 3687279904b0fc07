#!/bin/sh
# Gives each command of the built program, $PROGRAM, far more than a real gel list or stack holds.
set -eu

# Gel g200 has a shift of 0, and the others go from -200 to 200.
awk 'BEGIN {
  print "name,shift,transmission"
  for (i = 0; i < 5000; i++) printf "g%d,%d,0.999\n", i, i % 401 - 200
}' > gels.csv

repeat() { awk -v count="$1" -v word="$2" 'BEGIN { while (count-- > 0) print word }'; }

[ "$("$PROGRAM" list | wc -l)" -eq 5001 ]

"$PROGRAM" through 3200 $(repeat 2500 'g0 g400') g66 | tail -n 1 | grep -q '5,587 K  *179  *0.6714%'
"$PROGRAM" light 1000lux $(repeat 5000 g200) | grep -q '^Lux  *1000  *6.721$'
"$PROGRAM" nearest 1000 20000 | tail -n 1 | grep -q '^ *5  *20,000 K  *-950  *0 '

"$PROGRAM" sheet $(repeat 100 3200,g66) --out sheet.ppm
[ "$(wc -c < sheet.ppm)" -eq $((17 + 100 * 768 * 236 * 3)) ]

# Weak gels take a row for each mired, and every stack of a row ties with all the others.
awk 'BEGIN {
  print "name,shift,transmission"
  for (i = 1000; i < 6000; i++) printf "g%d,1,0.%d\n", i, i
}' > weak.csv
"$PROGRAM" nearest 20000 1000 --gels weak.csv | tail -n 1 | grep -q ' 950 x g5999$'

# Of 101 gels there's a sheet each, and twelve like lamps want the same ones.
awk 'BEGIN {
  print "name,shift,transmission,stock"
  for (i = -50; i <= 50; i++) printf "g%d,%d,0.9,1\n", i, 3 * i
}' > stock.csv
"$PROGRAM" plan 3200 $(repeat 12 5600) --gels stock.csv > plan.txt
[ "$(grep -c '^g-*[0-9]*  *1  *0$' plan.txt)" -eq 20 ]

# A name of 1,200 words takes 200 lines on a sheet, and twelve lamps have one each.
name=$(repeat 1200 lamp | tr '\n' ' ')
set --
for lamp in $(repeat 12 5600); do set -- "$@" "$name=$lamp"; done
"$PROGRAM" plan 3200 "$@" --gels stock.csv --out set.ppm > named.txt
[ "$(wc -c < set.ppm)" -eq $((17 + 12 * 768 * (192 + 200 * 22) * 3)) ]
