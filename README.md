# mired

A calculator for color-correction gels. It adds their shifts in mireds, finds the stack that comes nearest a target, converts between lumens, lux and foot-candles, and saves before-and-after swatches as PPM.

Build it with `stet build -o tmp/mired`. The examples run in this folder, with `tmp` on your PATH.

## Your gel list
Gels come from `gels.csv` in the current folder, or from `--gels FILE`. The one here is a sample with typical values, so put in your own, and check it with `mired list`. A shift is whole mireds, and is positive for a gel that warms. A transmission is from 0 to 1.

    name,shift,transmission
    Full CTB,-137,0.34
    1/8 CTO,+26,0.85

## Commands
What does a lamp become through these gels?

    $ mired through 3200 "Full CTB" "1/8 CTO"
                 Kelvin  Mireds  Passes
    Lamp        3,200 K     313
      Full CTB             -137     34%
      1/8 CTO               +26     85%
    Result      4,950 K     202   28.9%

Which stack comes nearest a target? Each row comes nearer than the one above, and takes more sheets, so stop at the first that's near enough. Miss is in mireds, and is positive if the result is too warm.

    $ mired nearest 5600 2700
    5,600 K to 2,700 K takes a shift of +191 mireds. The last stack is nearest.
    Sheets   Result  Shift  Miss  Passes  Stack
         0  5,600 K      0  -191    100%  no gels
         1  2,959 K   +159   -32     55%  Full CTO
         2  2,725 K   +188    -3  48.19%  3/4 CTO, 1/4 CTO
         3  2,695 K   +192    +1   49.3%  3 x 1/4 CTO
         5  2,703 K   +191     0  23.95%  2 x 1/2 CTO, 1/4 CTB, 1/8 CTO, 1/8 CTB

How much light is left? Give an amount in `lm`, `lux` or `fc`, and a distance in `m` or `ft`. Without `--beam`, the lamp shines in all directions.

    $ mired light 5000lm "Full CTB" --distance 3m --beam 40
    At 3 m, in a beam of 40 degrees.
    The gels (Full CTB) pass 34% of the light.
                   Bare  Gelled
    Lumens         5000    1700
    Lux            1466   498.5
    Foot-candles  136.2   46.31

What will it look like? Each row of the sheet is a lamp and its gels, with commas between them. The swatches are at full brightness, and a bar below each shows the light that's left.

    $ mired sheet "3200,Full CTB" "5600,1/2 CTO,1/4 CTO" --out tmp/swatches.ppm

The exit code is 1 if a temperature is refused for being outside 1,000 to 20,000 K, 2 for a mistake in the command or the gel list, and 3 if the output couldn't be written. NOTES.md has the smaller rules.

## What's proved
- A temperature's mireds are the whole number nearest a million divided by it, and shifted mireds go back to kelvin in the same way. Rounding never makes a warming stack cool a lamp, or a cooling one warm it.
- A stack's shift is the sum of its gels' shifts, and its transmission is their exact product, which is never above the least transparent gel's. The order of the gels changes neither.
- The calculation gives a result exactly when it's from 1,000 to 20,000 K. Each row of a sheet holds such a result, and it's the right one for that lamp and those gels.
- Each stack that the search finds is made of your gels, and gives the temperature that it's listed with. Of all stacks whose result is in range, none comes nearer the target than the nearest that it finds, and for each of them it finds one as near with no more sheets.

## What's only tested
- Reading the gel list and the command line, and printing the answers, which includes rounding a transmission to a percentage.
- That the search breaks a tie by the light that's passed, and lists no needless rows.
- The conversions between lumens, lux and foot-candles.
- The swatches' colors, against published values for a black body, and the sheet's pixels.
- That a sheet is saved whole or not at all. That it isn't saved over the gel list is checked on every run.
