# Notes

## Rules that must always hold
1. A stack's shift is the sum of its gels' whole mireds, so the same gels give the same result in any order.
2. A temperature's mireds are the whole number nearest a million divided by it.
3. A result is refused exactly when it's outside 1,000 to 20,000 K, and no color is ever drawn for a temperature outside that range.
4. A gel's transmission is from 0 to 1, and a stack's is the product of its gels'. So a stack never passes more light than its least transparent gel.
5. No stack of my gels comes nearer the target than the one that I'm told is nearest.
6. A sheet is saved whole or not at all, and never over my gel list.
7. A plan never uses more sheets than I have, and each stack in it matches its lamp.
8. Going in order, a lamp is matched if my stock can match it together with the matched lamps before it, even if they must take dimmer stacks. Of the plans that match those lamps, I get the one with the best stack for the first, then for the second, and so on. Neither is given up to save time.
9. In each row of a plan, the result and the percentage are what `through` gives for that lamp and stack. The plan's sheet has the same lamps in the same order, and each matched lamp with the same stack, result and percentage.
10. Asking for a sheet never changes which gels a lamp gets. Whenever its sheet can be saved, a plan is printed with the same text and exit code as without `--out`.

## Other rules

### Temperatures and figures
- Halves round up, so 3,200 K, which is 312.5 mireds, is 313. Mireds go back to kelvin in the same way, except that a shift of 0 leaves a lamp's kelvin as it is.
- The range of 1,000 to 20,000 K applies to targets too, but not to the steps on the way to a result. Except in `sheet`, a lamp may be outside it, so a 25,000 K sky can be corrected into range.
- A temperature is above 0, and may end in K. A lamp that's any number below 100, even 0 or `2.5K`, is reported as watts ahead of anything that's out of range. The message quotes the whole argument.
- Light and percentages are printed to four significant digits, or as a whole number from 1,000 up to 10^15, and a half rounds up. Below 0.0001 and from 10^15 up they have an exponent.

### The gel list and names
- Gel names and the list's headings match in any case, and two gels can't share a name. The columns may be in any order, and other columns and empty rows are ignored.
- One faulty line refuses the whole list. Each gel's row needs a name, a shift, a transmission and as many cells as the headings. A shift has to be within a million mireds of 0, and a transmission may be exactly 0 or 1 and have up to 18 decimals.
- A stock is from 0 up to what a 64-bit integer holds. Any other cell that isn't blank, or a second `stock` column, makes `plan` refuse the list and name the line. No other command reads that column.
- The warning of a missing `stock` column leaves out blank headings. It's given once the command and its target are accepted, before the plan is made.
- A stack may use a gel more than once. Its name puts no quotes around a gel's, so one sheet of a gel named "2 x CTB" reads like two of "CTB".
- A lamp's name is all before the last `=`, and can't be empty. Two lamps may share one.
- The name of a gel or a lamp may start with a dash. If it could be an option, as `-green`, `-overhead=3200` or `--sheet=2` could, it's refused unless it follows `--`. So `through`, `light` and `plan` need a space in `-d 3m`, `-o set.ppm` and the like.

### `nearest`
- It leaves out stacks whose result is out of range, and refuses if that's all of them. Of equally near stacks it takes the one with the fewest sheets, and then the one that passes the most light, even if that's none.
- A lamp that's within a mired of the target may get a stack that looks worse in kelvin. From 16,100 K (62) to 16,000 K (63), the nearest is four sheets that give 15,873 K (63).
- It has no limit on sheets. A stack of thousands takes seconds, and a far thicker one may never finish.

### `plan`
- A stack matches a lamp if it's within both limits, has a result in range and passes some light. It may be empty.
- The better stack passes more light, exactly. Ties go to fewer sheets, then the smaller miss either way, then more sheets of the earliest listed gel on which they differ.
- With the default options and the sample's gels, a plan for twelve lamps takes two seconds at most, whatever the stock. On the 39 gels of test/plan_speed/real_gels.csv, the three plans beside that file take two seconds and 100 MB at most, and other stocks should be about as quick.

### `light`
- It spreads the light evenly over the beam's cone. Without a distance it converts only between lux and foot-candles, and `--beam` is refused.
- It reads no gel list unless it's given gels.
- A conversion that's too large or too small for a float is refused.

### Sheets
- A row of `sheet` is a line of CSV, so a name that has a comma goes in double quotes.
- A run that exits 1 or 2 saves nothing. Naming the gel list that this run reads as `--out` exits 2, and no other gel list is protected.
- `plan --out` saves the sheet before it prints the plan, even if it then exits 4. If the sheet can't be saved, it prints no plan. If only the printing fails, the sheet stays.
- On a plan's sheet, a lamp's row is what `sheet` draws for it and its stack, with the gels in the order that the plan prints them, and the lamp's name or number in place of "Bare lamp". Both captions wrap, and the row fits the longer. An unmatched lamp has a full bar.
- A swatch with no color has its title and kelvin on the sheet's background, in the captions' ink, and its bar as usual. From a billion kelvin up, the lettering is smaller, so that it stays inside the swatch.
- A sheet's white is daylight of about 6,500 K.
- A fraction is set apart from a number beside it, so 1½ is drawn as 1 1/2.
- A name hasn't lost characters if it only loses case, accents or invisible characters, or has a ? of its own. Each name that has gets a line on standard error: first the lamps, and then each gel once.
