# mired

mired helps gaffers and lighting students match lamps of different color temperatures with correction gels. It finds the stack of gels that brings a lamp nearest a target, shares your stock among the lamps of a set, works out how much light is left, and saves before-and-after swatches.

It adds gels up in mireds, which are a million divided by the kelvin, because a gel shifts every lamp by the same number of them.

## Match a lamp
Run these commands in this folder. The first builds the program, and the second matches a 3,400 K lamp to 3,200 K with the sample gels in gels.csv.

    $ stet build -o tmp/mired
    $ tmp/mired nearest 3400 3200
    3,400 K to 3,200 K takes a shift of +19 mireds. The last stack is nearest.
    Sheets   Result  Shift  Miss  Passes  Stack
         0  3,400 K      0   -19    100%  no gels
         1  3,125 K    +26    +7     85%  1/8 CTO
         2  3,165 K    +22    +3   18.7%  Full CTO, Full CTB
         3  3,215 K    +17    -2  49.85%  1/4 CTB, 2 x 1/8 CTO
         4  3,195 K    +19     0  20.04%  3/4 CTO, 3 x 1/4 CTB

Each row comes nearer than the one above, and takes more sheets. Miss is in whole mireds, and is positive if the result is too warm. Passes is the share of the light that gets through.

Compare Passes among the rows that are near enough, since a thicker stack can be the brighter one. Here two sheets pass 18.7%, while three come nearer and pass 49.85%.

`nearest` ignores your stock, so it may suggest a gel that you've run out of. Use `plan` to keep to what you have.

## Use your own gels
The gels come from `gels.csv` in the current folder, or from `--gels FILE`. The sample has typical values, so put in your own, and check them with `tmp/mired list`. The list has to be CSV in UTF-8, which a spreadsheet may call "CSV UTF-8".

    name,shift,transmission,stock
    Full CTB,-137,0.34,2
    1/8 CTO,+26,0.85,

A shift is whole mireds, and is positive for a gel that warms. A transmission is from 0 to 1.

The `stock` column is optional, and tells `plan` how many whole sheets you have. A blank cell, or no column, is an endless roll. No other heading will do, so if the list has no `stock` but has columns that `plan` ignores, it names them in a warning on standard error.

## The other commands

### Plan a whole set
Give `plan` a target and 1 to 12 lamps, with the most important first. A lamp is `KELVIN` or `NAME=KELVIN`.

    $ tmp/mired plan 3200 window=5600 fill=4300 3200
    Target 3,200 K, miss at most 5, sheets at most 3.
    Lamp       Bare   Result  Miss  Passes  Stops  Stack
    window  5,600 K  3,185 K    +1  60.35%    0.7  1/2 CTO, 1/8 CTO
    fill    4,300 K  3,215 K    -2  61.41%    0.7  3 x 1/8 CTO
    3       3,200 K  3,200 K     0    100%    0.0  no gels

    Gel      Sheets  Left
    1/8 CTO       4  roll
    1/2 CTO       1  roll

Each lamp gets the brightest stack that's near enough, unless the stock then couldn't match a later lamp. A stack may miss by `--within` mireds (0 to 50, default 5) and have up to `--sheets` sheets (0 to 4, default 3). Stops are the light that's lost.

A lamp that can't be matched along with those before it gets no gels. It's `out of stock` if more sheets would match it, and otherwise has `no match`.

### See what a lamp becomes through gels

    $ tmp/mired through 3200 "Full CTB" "1/8 CTO"
                 Kelvin  Mireds  Passes
    Lamp        3,200 K     313
      Full CTB             -137     34%
      1/8 CTO               +26     85%
    Result      4,950 K     202   28.9%

### Work out the light that's left
Give `light` an amount in `lm`, `lux` or `fc`, and a distance in `m` or `ft`. Without `--beam`, the lamp shines in all directions.

    $ tmp/mired light 5000lm "Full CTB" --distance 3m --beam 40
    At 3 m, in a beam of 40 degrees.
    The gels (Full CTB) pass 34% of the light.
                   Bare  Gelled
    Lumens         5000    1700
    Lux            1466   498.5
    Foot-candles  136.2   46.31

### Save a sheet of swatches
`sheet` saves a PPM picture with a row for each lamp and its gels, which you give with commas between them. The swatches are at full brightness, and a bar below each shows the light that's left.

    $ tmp/mired sheet "3200,Full CTB" "5600,1/2 CTO,1/4 CTO" --out tmp/swatches.ppm

To show the crew a plan, give `plan` an `--out` (or `-o`) too. It prints the plan as usual, and saves a row for each lamp, with the lamp's name below its Before swatch. An unmatched lamp is drawn as it is, with `out of stock` or `no match`.

    $ tmp/mired plan 5600 key=3200 fill=4300 --out tmp/set.ppm

Both commands replace the file without asking, unless it's your gel list.

## Limits
- A lamp is given by its color temperature in whole kelvin, not by its watts. One below 100 K, such as `2K`, is refused as a typing mistake.
- A result has to be from 1,000 to 20,000 K. `sheet` also refuses a lamp outside that range. `plan --out` gives such a lamp its row, but a swatch at such a temperature has no color.
- A sheet can draw A to Z, 0 to 9, spaces and `. , + - / % ( ) # & ' " : _ ! ?`. Letters are drawn as capitals without their accents, `½` as `1/2`, curly quotes and apostrophes as straight ones, and en and em dashes as hyphens. Invisible characters are left out.
- Any other character, such as `ø` or `ф`, is drawn as `?`. If that happens to a lamp's name, its caption begins with its position, as in `2: ????`. Once the sheet is saved, the lamps and gels on it whose names lost characters are listed on standard error.

The exit code is 1 if a temperature is refused for being outside 1,000 to 20,000 K, 2 for a mistake in the command or the gel list, 3 if the output or the sheet couldn't be written, and 4 if a plan was printed but leaves a lamp unmatched. NOTES.md has the smaller rules.

### How long a plan takes
`plan` never settles for a worse plan to save time. These are the worst times and memory that were measured for twelve lamps, with the default options unless others are given. The 39 gels are the real list in test/plan_speed/real_gels.csv.

| Gels | Lamps and stocks | Time | Memory |
|-|-|-:|-:|
| 39 | The three sets of lamps whose plans are beside that file, on over 75,000 stocks | 0.1 s | under 25 MB |
| 39 | 10,000 random sets and stocks | 0.03 s | under 25 MB |
| 39 | The slowest that a search over both found | 2.1 s | 2 MB |
| 39 | The same, with `--sheets 4` | 8.4 s | 4 MB |
| 200 | Random gels and stocks | 1.2 s | 21 MB |
| 200 | The same, with `--sheets 4` | 60 s | 830 MB |
| 200 | The same, with `--sheets 4 --within 50` | 130 s | 3 GB |

Slower stocks may exist. The slow ones that were found are just enough or just short. On a long list, the time goes into looking at every stack, and another random list of 200 gels took 1 GB with `--sheets 4`.

## What's proved
`stet prove` checks these for every input. The proofs start from the gels and numbers that have been read, and stop before an answer is laid out or drawn. They don't rule out a crash or a long wait.

- **Color.** Kelvin and mireds convert to the nearest whole number, and a stack's shift is the sum of its gels' in any order. The calculation gives a result exactly when it's in range.
- **Light.** A stack's transmission is the exact product of its gels' in any order, and its percentage is rounded just once. That percentage is never above any of its gels' own.
- **The nearest stack.** No stack of your gels with a result in range comes nearer, in whole mireds, than the last row of `nearest`. Each row's figures are its own stack's, and no stack that's as near and as thick passes more light.
- **A plan's stock.** A plan never uses more sheets than you have, and each stack in it matches its lamp. A lamp goes unmatched only if your stock can't match it together with the matched lamps before it.
- **The best plan.** No other plan for the same lamps has a better stack for the first lamp on which the two differ. NOTES.md says what "matches" and "better" mean.
- **A plan's sheet.** The rows that are handed over for drawing have the plan's lamps in order, with the stacks, results and percentages that are worked out for its table. Asking for a sheet doesn't change the plan.
- **Your files.** The only file that the program changes is the sheet, and it first checks that this isn't the gel list.

## What's only tested
`stet test --scripts` checks these on examples, and many of them on generated inputs too.

- The gel list and the command line are read correctly, and each calculation and check is given what was read. That includes the refusal of watts and the warning about `stock`.
- Each command answers when it should, with the right exit code, and its printed tables show what was calculated. Counting a plan's stops is only tested too.
- `plan` always finds its plan, and takes two seconds at most on about 190 chosen and drawn stocks. Its memory is only measured by hand.
- A bare lamp's output converts correctly between lumens, lux and foot-candles.
- A sheet's colors, labels and bars are drawn correctly, and the names that lose characters are listed. The colors are within 1 in 255 of Planck's law at 14 temperatures.
- A sheet is saved whole or not at all, in the file that you name. A failed save is reported, and stops a plan from being printed.

## Find your way in the code
Start at `run` in src/main.stet, which has a few lines for each command.

| Job | Files in src/ |
|-|-|
| Reading the input | arguments.stet, gel_list.stet |
| Color and light | temperature.stet, stack.stet, light.stet |
| `nearest` | nearest.stet |
| `plan` | plan.stet, which gets each lamp's stacks from matching.stet, and asks supply.stet whether the stock has enough |
| The printed tables | reports.stet |
| Sheets | sheet.stet for the rows, and drawing.stet for the pixels |

A module's tests are in the .tests file beside it, and its longer proofs are in src/proofs/. The tests in src/commands/ run each whole command, and the scripts in test/ run the built program.
