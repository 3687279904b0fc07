# Notes

## Open questions
- **Which way does a half round?** A million over 3,200 K is exactly 312.5, and the spec's "nearest" doesn't choose. Halves round up, so it's 313 mireds. Mireds go back to kelvin in the same way.
- **What does a lamp become through gels that shift it by 0?** By way of whole mireds, 3,200 K would come back as 3,195 K. It keeps its own kelvin instead.
- **Is "nearest a target" measured in mireds or in kelvin?** In mireds, since the eye sees equal steps in mireds as about equal. They're whole mireds, so a lamp that's within one of the target may get a stack that looks worse: from 16,100 K (62) to 16,000 K (63), the nearest is four sheets that give 15,873 K (63).
- **May a stack use a gel more than once?** Yes, as gel is cut from a roll.
- **Should `nearest` stop at some number of sheets?** It has no limit, so that its last stack is the nearest of all. Real lamps and gels take a moment, but a stack of thousands of sheets takes seconds, and a far thicker one may never finish. With only a +5,600 gel and a -1 gel, 5,600 K to 3,200 K takes about 10 s. A limit would end that, and rule 5 would then hold only up to it.
- **Should `sheet` refuse to replace a file that isn't a picture?** It only protects the gel list that this run reads. So `--gels other.csv --out gels.csv` replaces gels.csv without asking.
- **Should a stack's name put quotes around a gel's?** It doesn't, so one sheet of a gel named "2 x CTB" reads like two of "CTB", and "Straw, pale" reads like two gels. The figures beside it are right either way.
- **Does the gel list give transmissions?** The spec only names a name and a shift, but says that each gel has a transmission. The list has to give all three. A transmission of exactly 0 or 1 is allowed.
- **Does the range of 1,000 to 20,000 K apply to the lamp too?** Only to results, so a 25,000 K sky can be corrected into range. A target is a result that's asked for, and a "before" swatch is one that's drawn, so both have to be in range.
- **How do lumens become lux?** That takes a beam angle, which the spec doesn't mention. The light is spread evenly over a cone, which is the whole sphere unless an angle is given.

## Rules that must always hold
1. A stack's shift is the sum of its gels' whole mireds, so the same gels give the same result in any order.
2. A temperature's mireds are the whole number nearest a million divided by it.
3. A result outside 1,000 to 20,000 K is refused, and never drawn. One inside is never refused.
4. A gel's transmission is from 0 to 1, and a stack's is the product of its gels'. So a stack never passes more light than its least transparent gel.
5. No stack of my gels comes nearer the target than the one that I'm told is nearest.
6. A sheet is saved whole or not at all, and never over my gel list.

## Other rules
- Gel names and the list's headings match in any case. Two gels can't share a name. The columns may be in any order, and other columns and empty rows are ignored.
- One faulty line refuses the whole gel list. Each gel's row has to have as many cells as the headings. A shift has to be within a million mireds of 0, which is the whole scale down to 1 K, and a transmission may have up to 18 decimals.
- A gel's name may start with a dash. If it could be an option, as `-green` could be `-g reen`, it's refused unless it follows `--`. So `through` and `light` need a space in `-d 3m` and the like.
- A temperature is whole kelvin above 0, and may end in K.
- Only a stack's final result has to be in range, and not the steps on the way.
- `nearest` leaves out stacks whose result is out of range, and refuses if that's all of them. Of equally near stacks it takes the one with the fewest sheets, and then the one that passes the most light.
- `light` reads no gel list unless it's given gels. Without a distance it converts only between lux and foot-candles, and `--beam` is refused.
- Light and percentages are printed to four significant digits, or as a whole number from 1,000 up to 10^15. A half rounds up, as it does for mireds. Below 0.0001 and from 10^15 up they have an exponent, so only a stack that passes no light shows 0%. A conversion that's too large or too small for a float is refused.
- A row of `sheet` is a line of CSV, so a name that has a comma goes in double quotes. If any row is refused, nothing is saved.
- A sheet's white is daylight of about 6,500 K. Its labels are in capitals without accents, with ? for a character that the font lacks. A fraction is set apart from a number beside it, so 1½ is drawn as 1 1/2.
