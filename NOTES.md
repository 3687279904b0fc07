# Notes

## Open questions
None.

## Rules that must always hold
1. A stack's shift is the sum of its gels' whole mireds, so the same gels give the same result in any order.
2. A temperature's mireds are the whole number nearest a million divided by it.
3. A result outside 1,000 to 20,000 K is refused, and never drawn. One inside is never refused.
4. A gel's transmission is from 0 to 1, and a stack's is the product of its gels'. So a stack never passes more light than its least transparent gel.
5. No stack of my gels comes nearer the target than the one that I'm told is nearest.
6. A sheet is saved whole or not at all, and never over my gel list.
7. A plan never uses more sheets than I have, and each stack in it matches its lamp.
8. A lamp goes unmatched only if my stock can't match it together with the matched lamps before it.
9. In each row of a plan, the result and the percentage are what `through` gives for that lamp and stack.
10. A plan's sheet and the printed plan agree: the same lamps in the same order, and each matched lamp with the same stack, result and percentage.
11. Asking for a sheet never changes which gels a lamp gets. Whenever its sheet can be saved, a plan is printed with the same text and exit code as without `--out`.
12. No color is ever drawn for a temperature outside 1,000 to 20,000 K.
13. No lamp gets a worse stack, or goes unmatched, to save time.

## Other rules
- Halves round up, so 3,200 K, which is 312.5 mireds, is 313. Mireds go back to kelvin in the same way.
- Through gels that shift it by 0, a lamp keeps its own kelvin. By way of whole mireds, 3,200 K would come back as 3,195 K.
- The range of 1,000 to 20,000 K applies to results, targets and the lamps of `sheet`. Any other lamp from 100 K up may be outside it, so a 25,000 K sky can be corrected into range.
- Nearness is measured in whole mireds, so a lamp that's within one of the target may get a stack that looks worse: from 16,100 K (62) to 16,000 K (63), the nearest is four sheets that give 15,873 K (63).
- A stack may use a gel more than once. Its name puts no quotes around a gel's, so one sheet of a gel named "2 x CTB" reads like two of "CTB".
- The gel list has to give each gel's name, shift and transmission. A transmission of exactly 0 or 1 is allowed.
- Gel names and the list's headings match in any case. Two gels can't share a name. The columns may be in any order, and other columns and empty rows are ignored.
- One faulty line refuses the whole gel list. Each gel's row has to have as many cells as the headings. A shift has to be within a million mireds of 0, which is the whole scale down to 1 K, and a transmission may have up to 18 decimals.
- A gel's name may start with a dash. If it could be an option, as `-green` could be `-g reen`, it's refused unless it follows `--`. So `through` and `light` need a space in `-d 3m` and the like.
- A temperature is whole kelvin above 0, and may end in K. A lamp that's any number below 100, even 0 or `2.5K`, is refused as watts with exit 2, ahead of anything that's out of range. The message quotes the whole argument. A target from 1 to 99 K is just out of range.
- Only a stack's final result has to be in range, and not the steps on the way.
- `nearest` leaves out stacks whose result is out of range, and refuses if that's all of them. Of equally near stacks it takes the one with the fewest sheets, and then the one that passes the most light.
- `nearest` has no limit on sheets. A stack of thousands takes seconds, and a far thicker one may never finish.
- Only `plan` reads the `stock` column. A cell is whole sheets from 0 up to what a 64-bit integer holds, which all the lamps share, and a blank cell or no column is an endless roll. Any other cell, or a second such column, makes `plan` refuse the list and name the line.
- The warning of a missing `stock` column leaves out blank headings. It's given once the command and its target are accepted, before the plan is made.
- In a plan, a stack matches a lamp if it has at most `--sheets` sheets, misses by at most `--within` mireds, has a result in range and passes some light. It may be empty. The better stack passes more light, exactly. Ties go to fewer sheets, then the smaller miss either way, then more sheets of the earliest listed gel on which they differ.
- Going in order, a lamp is matched if the stock can match it together with the matched lamps before it, even if they must take dimmer stacks. Of the plans that match those lamps, `plan` takes the one with the best stack for the first, then for the second, and so on.
- An unmatched lamp is `out of stock` if endless stock would match it, and otherwise has `no match`.
- A lamp's name is all before the last `=`, and can't be empty. Two lamps may share one. It may start with a dash, but has to follow `--` if it could be an option, as `-green=3200`, `-overhead=3200` or `--sheet=2` could. So `plan` needs a space in `-o set.ppm`.
- With the default options and the sample's gels, a plan for twelve lamps takes two seconds at most, whatever the stock. On the 39 gels of test/real_list.sh, its three plans take two seconds and 100 MB at most, and other stocks should be about as quick.
- `light` spreads the light evenly over a cone, which is the whole sphere unless an angle is given.
- `light` reads no gel list unless it's given gels. Without a distance it converts only between lux and foot-candles, and `--beam` is refused.
- Light and percentages are printed to four significant digits, or as a whole number from 1,000 up to 10^15. A half rounds up, as it does for mireds. Below 0.0001 and from 10^15 up they have an exponent, so only a stack that passes no light shows 0%. A conversion that's too large or too small for a float is refused.
- A row of `sheet` is a line of CSV, so a name that has a comma goes in double quotes. If any row is refused, nothing is saved.
- `sheet` and `plan --out` protect only the gel list that this run reads, and replace any other file without asking. Naming that list as `--out` exits 2.
- On a plan's sheet, a lamp's row is what `sheet` draws for it and its stack, with the gels in the order that the plan prints them, and the lamp's name or number in place of "Bare lamp". Both captions wrap, and the row fits the longer.
- A swatch with no color has its title and kelvin on the sheet's background, in the captions' ink, and its bar as usual. From a billion kelvin up, the type is smaller, so that it stays inside the swatch.
- An unmatched lamp's After swatch is the same as its Before swatch, with a full bar, and its caption is just `out of stock` or `no match`.
- `plan --out` saves the sheet before it prints the plan, even if it then exits 4. If the sheet can't be saved, it prints no plan and exits 3. If only the printing fails, the sheet stays. A run that exits 1 or 2 saves nothing.
- A sheet's white is daylight of about 6,500 K. A fraction is set apart from a number beside it, so 1½ is drawn as 1 1/2.
- A name hasn't lost characters if it only loses case, accents or invisible characters, or has a ? of its own. Each name that has gets a line on standard error: first the lamps, and then each gel once. A gel's name gets no number on the sheet.
