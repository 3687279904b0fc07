# mired

A calculator for color-correction gels. It adds their shifts in mireds, finds the stack that comes nearest a target, plans the gels for a whole set, converts between lumens, lux and foot-candles, and saves before-and-after swatches as PPM.

Build it with `stet build -o tmp/mired`. The examples run in this folder, with `tmp` on your PATH.

## Your gel list
Gels come from `gels.csv` in the current folder, or from `--gels FILE`. The one here is a sample with typical values, so put in your own, and check it with `mired list`. A shift is whole mireds, and is positive for a gel that warms. A transmission is from 0 to 1.

    name,shift,transmission
    Full CTB,-137,0.34
    1/8 CTO,+26,0.85

For `plan`, you may add a `stock` column with the whole sheets that you have. A blank cell, or no column, is an endless roll. No other heading will do, so if the list has no `stock` but has columns that `plan` ignores, it names them in a warning on standard error.

## Commands
A lamp is given by its color temperature in whole kelvin, not by its watts. One below 100 K, such as `2K`, is refused as a typing mistake.

What does a lamp become through these gels?

    $ mired through 3200 "Full CTB" "1/8 CTO"
                 Kelvin  Mireds  Passes
    Lamp        3,200 K     313
      Full CTB             -137     34%
      1/8 CTO               +26     85%
    Result      4,950 K     202   28.9%

Which stack comes nearest a target? Each row comes nearer than the one above, and takes more sheets, so stop at the first that's near enough. Miss is in whole mireds, and is positive if the result is too warm.

    $ mired nearest 5600 2700
    5,600 K to 2,700 K takes a shift of +191 mireds. The last stack is nearest.
    Sheets   Result  Shift  Miss  Passes  Stack
         0  5,600 K      0  -191    100%  no gels
         1  2,959 K   +159   -32     55%  Full CTO
         2  2,725 K   +188    -3  48.19%  3/4 CTO, 1/4 CTO
         3  2,695 K   +192    +1   49.3%  3 x 1/4 CTO
         5  2,703 K   +191     0  23.95%  2 x 1/2 CTO, 1/4 CTB, 1/8 CTO, 1/8 CTB

Which gels go on which lamp? Give a target and 1 to 12 lamps, most important first, each as `KELVIN` or `NAME=KELVIN`. Each lamp gets the brightest stack that's near enough, unless the stock then couldn't match a later lamp. A stack may miss by `--within` mireds (0 to 50, default 5) and have up to `--sheets` sheets (0 to 4, default 3). Stops are the light that's lost.

    $ mired plan 3200 window=5600 fill=4300 3200
    Target 3,200 K, miss at most 5, sheets at most 3.
    Lamp       Bare   Result  Miss  Passes  Stops  Stack
    window  5,600 K  3,185 K    +1  60.35%    0.7  1/2 CTO, 1/8 CTO
    fill    4,300 K  3,215 K    -2  61.41%    0.7  3 x 1/8 CTO
    3       3,200 K  3,200 K     0    100%    0.0  no gels

    Gel      Sheets  Left
    1/8 CTO       4  roll
    1/2 CTO       1  roll

A lamp that can't be matched along with those before it gets no gels. It's `out of stock` if more sheets would match it, and otherwise has `no match`.

`plan` never settles for a worse plan to save time. These are the worst times and memory that were measured for twelve lamps, with the default options unless others are given. The 39 gels are the real list in test/plan_speed/real_gels.csv.

| Gels | Lamps and stocks | Time | Memory |
|-|-|-:|-:|
| 39 | The three sets of lamps that are planned beside that file, on over 75,000 stocks | 0.1 s | under 25 MB |
| 39 | 10,000 random sets and stocks | 0.03 s | under 25 MB |
| 39 | The slowest that a search over both found | 2.1 s | 2 MB |
| 39 | The same, with `--sheets 4` | 8.4 s | 4 MB |
| 200 | Random gels and stocks | 1.2 s | 21 MB |
| 200 | The same, with `--sheets 4` | 60 s | 830 MB |
| 200 | The same, with `--sheets 4 --within 50` | 130 s | 3 GB |

Slower stocks may exist. The slow ones that were found are just enough or just short. On a long list, the time goes into looking at every stack.

How much light is left? Give an amount in `lm`, `lux` or `fc`, and a distance in `m` or `ft`. Without `--beam`, the lamp shines in all directions.

    $ mired light 5000lm "Full CTB" --distance 3m --beam 40
    At 3 m, in a beam of 40 degrees.
    The gels (Full CTB) pass 34% of the light.
                   Bare  Gelled
    Lumens         5000    1700
    Lux            1466   498.5
    Foot-candles  136.2   46.31

What will it look like? Each row of the sheet is a lamp and its gels, with commas between them. The swatches are at full brightness, and a bar below each shows the light that's left.

    $ mired sheet "3200,Full CTB" "5600,1/2 CTO,1/4 CTO" --out tmp/swatches.ppm

To show the crew a plan, give `plan` an `--out` (or `-o`) too. It prints the plan as usual, and saves a row for each lamp, with the lamp's name below its Before swatch. An unmatched lamp is drawn as it is, with `out of stock` or `no match`. A lamp outside 1,000 to 20,000 K gets its row too, but a swatch at such a temperature has no color. `sheet` refuses such a lamp. Both commands replace the file without asking, unless it's your gel list.

    $ mired plan 5600 key=3200 fill=4300 --out tmp/set.ppm

A sheet can draw A to Z, 0 to 9, spaces and `. , + - / % ( ) # & ' " : _ ! ?`. Letters are drawn as capitals without their accents, `½` as `1/2`, curly quotes and apostrophes as straight ones, and en and em dashes as hyphens. Invisible characters are left out, and any other, such as `ø` or `ф`, is drawn as `?`. If that happens to a lamp's name, its caption begins with its position, as in `2: ????`. Once the sheet is saved, the lamps and gels on it whose names lost characters are listed on standard error.

The exit code is 1 if a temperature is refused for being outside 1,000 to 20,000 K, 2 for a mistake in the command or the gel list, 3 if the output or the sheet couldn't be written, and 4 if a plan was printed but leaves a lamp unmatched. NOTES.md has the smaller rules.

## What's proved
The proofs are about the calculations. They start from the gels, stock and numbers that a calculation is given, and stop before its answer is laid out in a table or drawn. They don't rule out a crash or a long wait. Nearness is measured in whole mireds.

- A temperature's mireds are the whole number nearest a million divided by it, and shifted mireds go back to kelvin in the same way. Rounding never makes a warming stack cool a lamp, or a cooling one warm it.
- A stack's shift is the sum of its gels' shifts, and its transmission is their exact product, which is never above the least transparent gel's. The order of the gels changes neither.
- A stack's percentage, and what it leaves of the bare lumens, lux or foot-candles, are rounded just once from that exact product. The percentage is never above any of its gels', a gelled amount is never above the bare one, and neither is 0 if any light is left. A bar's lit length is the nearest whole number of pixels.
- The calculation gives a result exactly when it's from 1,000 to 20,000 K. Each row of a sheet, other than an unmatched lamp's, holds such a result, and it's the right one for that lamp and those gels. A color is worked out for a swatch exactly when its temperature is in that range.
- Of all stacks of your gels whose result is in range, none comes nearer the target than the one in the last row of `nearest`, and for each of them some row is as near with no more sheets. Each row is nearer and thicker than the one above, and no stack that's as near and as thick passes more light.
- Each row of `nearest` is a stack of your gels, and its sheets, result, shift, miss and percentage are that stack's. If the command answers, it prints the table that's made from those rows. The line above the table is only tested.
- A plan never uses more sheets of a gel than you have, and what it counts as left is the rest. Each stack in it matches its lamp: it's within both limits, its result is in range, and it passes some light.
- A lamp goes unmatched only if your stock can't match it together with the matched lamps before it. It's then out of stock if some stack of your gels matches it, and has no match if none does.
- No other plan for the same lamps has a better stack for the first lamp on which the two differ. Better means more light, then fewer sheets, then the smaller miss, then the gels that are listed first.
- The result and percentage for a lamp's planned stack come from the calculations that `through` uses.
- A plan's sheet has a row for each lamp, in order, with its name and its bare temperature. A matched lamp's stack, result and share of light are the same for the sheet as for the table. An unmatched one has no gels, and the same reason in both.
- The sheet and the table are made from one plan, and `--out` has no part in making it or in its exit code. Without `--out`, `plan` saves nothing. With it, the sheet is saved first, and then the plan is printed unless the save failed, but it's only tested that a failed save stops the printing.
- The only file that the program changes is the sheet. Before each save, it checks that the file isn't the gel list. It's only tested that this check is given the list that you're using.

## What's only tested
- Reading the gel list, its stock and the command line, and giving each calculation what was read. So are the refusal of a lamp below 100 K and the warning of a missing `stock` column.
- That a command answers whenever its calculation has a result, and that `through`, `light` and `plan` print what was calculated.
- That `plan` always finds its plan, which is compared with trying every plan on generated lists. Its stops, its exit code and its table of sheets are only tested too.
- That each line of a printed plan shows its own lamp's stack, or the right words for why it has none.
- That twelve lamps take two seconds at most, on some hard stocks of the sample's gels and about 190 stocks of the 39. Memory is only measured by hand.
- Writing numbers and the names of stacks as text, and putting them in their tables. The output of `through`, `nearest`, `light` and `plan` is read back and checked on generated gel lists.
- The conversions between lumens, lux and foot-candles of the bare lamp, which are done in floats.
- The swatches' red, green and blue, which are within 1 in 255 of Planck's law at 14 temperatures from 1,000 to 20,000 K.
- The drawing of a sheet. Its colors, titles, temperatures, names, stacks, percentages and bars are read back from its pixels. The spelling of names, and the list of those that lost characters, are checked on generated names. A plan's saved sheet is compared with its printed table on generated gel lists.
- That the sheet is saved in the file that you name, whole or not at all, and that a failed save is reported.
