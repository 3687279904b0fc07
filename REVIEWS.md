# Reviews

## 2027-01-07, at da8795e
One bug: `plan` can take over a minute on a real gel list. No wrong answer, panic or half-saved sheet was found.

### Bug: `plan` takes over a minute and 900 MB when like lamps just outrun the stock
**Input.** Twelve tungsten lamps to daylight, with the default options:

    mired plan 5600 2900 2900 2900 2900 2900 2900 2900 2900 2900 2900 2900 2900

gels.csv is the sample's CTB and CTO with other makers' grades beside them, at one or two sheets each:

    name,shift,transmission,stock
    Full CTB,-137,0.34,1
    3/4 CTB,-112,0.45,1
    1/2 CTB,-78,0.55,2
    1/4 CTB,-35,0.69,2
    1/8 CTB,-18,0.81,1
    1/8 CTO,+26,0.85,1
    1/4 CTO,+64,0.79,1
    1/2 CTO,+109,0.71,2
    3/4 CTO,+124,0.61,1
    Full CTO,+159,0.55,2
    Full CTS,160,0.57,1
    1/2 CTS,81,0.71,2
    1/4 CTS,42,0.8,1
    1/8 CTS,20,0.84,2
    Double CTB,-274,0.16,1
    1.5 CTB,-200,0.26,1
    Double CTO,312,0.33,2
    1.5 CTO,245,0.38,1
    R Full Blue,-131,0.36,1
    R 3/4 Blue,-100,0.41,1
    R Half Blue,-68,0.52,2
    R Third Blue,-49,0.64,1
    R Quarter Blue,-30,0.74,2
    R Eighth Blue,-12,0.81,2
    R Full CTO,167,0.47,2
    R 3/4 CTO,131,0.58,1
    R 1/2 CTO,81,0.73,1
    R 1/4 CTO,42,0.81,1
    R 1/8 CTO,20,0.92,1
    G Full CTB,-141,0.3,2
    G 3/4 CTB,-108,0.38,1
    G 1/2 CTB,-75,0.5,1
    G 1/4 CTB,-38,0.66,1
    G 1/8 CTB,-20,0.78,1
    G Full CTO,146,0.5,1
    G 3/4 CTO,125,0.56,2
    G 1/2 CTO,79,0.68,2
    G 1/4 CTO,40,0.77,2
    G 1/8 CTO,20,0.86,2

**The right answer** is the plan that it does print, with lamp 12 out of stock, but in a second or two. README.md says that even 200 gels take that long, and warns only of `--sheets 4`. The input is ordinary, and the work isn't needed: a short exact solver in Python, written for like lamps, gave the same eleven stacks in 0.1 s.

**What it did.** It printed nothing for 65 s, and used 935 MB. With eleven of the lamps it took 64 s, though all of those are matched.

It isn't the only such stock. With 4 sheets of each CTO and CTS above, it took 74 s and 1.2 GB. Of 1,532 runs on these gels, with twelve like lamps and random stocks of 0 to 2, seven took from 8 to 44 s. On 31 gels with `--sheets 4 --within 2`, two stocks took 62 s and 80 s, where that solver took 0.2 s.

### For the owner to decide
These follow README.md or NOTES.md, but could hurt a user.
- **Names that aren't in Latin letters are lost on a sheet, without warning.** `ключ=3200 фонъ=3200` gives two rows that are both captioned `????`, so the crew can't tell which lamp is which. `Søren` is drawn as `S?REN`, and `Nia’s` as `NIA?S`.
- **One lamp that's out of range costs the whole sheet, and the plan.** `plan 5600 sky=25000 key=3200` matches both lamps, but with `--out` it prints nothing and exits 1. The ticket says that every lamp gets a row. This is the open question in NOTES.md.
- **`plan --out` can destroy a gel list that it isn't reading.** `--gels truck.csv plan 5600 3200 -o gels.csv` replaces gels.csv with a picture, and exits 0. That was settled for `sheet`.
- **A stock column with another heading is ignored.** Under `in stock`, one sheet is planned for two lamps, with exit 0. The only sign is `roll` in the second table.
- **`--sheets 4` on a long list needs much memory as well as time.** Twelve lamps and 200 gels took 40 s and 1.7 GB. With the default of 3, they took 0.8 s.

### What was tried
- 2,807 random plans against a model in Python that tries every plan, with ties, short stocks, dark gels and both ends of the range. Each was run with and without `--out`. Its sheet's names, temperatures, captions and bars were read back from the pixels, and its matched rows' swatches were compared with `sheet`'s. All agreed.
- 1,000 random runs each of `through` and `light` against their formulas, and of `nearest` for an exact last row.
- 49,579 plans of twelve lamps on the sample's gels with the default options, which took 0.04 s at most, so the promise of two seconds held.
- `--out` as the gel list by another path, a link or a redirect, and as a folder, a dangling or looping link, a device and a pipe that closes early. A limit on file size, 60 signals during a save, and two saves at once each left the old file or a whole new one.
- Gel lists with a byte-order mark, CR LF, stray quotes, a repeated heading, the largest stock or no gels, and lists that were cut short or piped in. Lamp names that are long, blank, not UTF-8 or like options.
- Seven slips in a scratch copy, which all passed `stet prove`: ignoring a failed save, saving the rows backwards, guarding the wrong gel list, planning from the wrong stock, printing the first lamp's stack for every lamp, wording `out of stock` as `no match`, and captioning every row with 100%. They show where the proofs stop, and none is in the program.

## 2027-01-07, at 53beedf
No new bug. This review looked mostly at `nearest`, at mixed lamps and at how names and files are read.

### The slow `plan` above is still open, and the lamps needn't be alike
Whoever fixes it should try these too. Both use the 39 gels above, with these stocks in the same order, and both end with every lamp matched.

- 16 s, on a stock that was drawn at random:

      2 2 1 1 0 2 1 2 2 1 1 1 1 2 0 2 1 1 1 1 0 1 0 0 0 0 0 2 1 2 2 0 0 2 0 1 1 2 0
      mired plan 3200 5600 6500 6500 6500 5600 6500 5600 6500 6500 6500 6500 6500 --within 10

- 22 s and 275 MB with the default options, on a stock that a search for slow ones found:

      0 0 0 2 2 2 0 2 1 3 1 2 3 1 2 2 1 2 0 2 2 0 1 1 2 2 2 1 0 0 1 1 0 0 3 1 2 0 2
      mired plan 6500 6000 5000 5000 5000 5000 5000 5000 3000 5000 5000 3000 5000

Of 8,461 random sets of 8 to 12 lamps on those gels, 11 took over 3 s. So did 8 of 696 on lists of 60 to 200 gels with the default options, where the slowest took 10 s.

### For the owner to decide
These follow README.md or NOTES.md, or take an unlikely command, but could hurt a user.
- **README.md's advice to stop at the first row of `nearest` that's near enough can cost two stops of light.** On the sample's gels, `nearest 7500 3200` misses by +1 with three sheets that pass 10.29%. The next row is exact, and passes 45.09%.
- **`nearest` may recommend a stack that passes no light, and leave out one that works.** With `Blackwrap,+50,0` and `Half,+25,0.8`, `nearest 5000 4000` ends at Blackwrap, at 0%. It never shows two sheets of Half, which are as near and pass 64%. `plan` rules such stacks out.
- **`nearest` recommends gels whose stock is 0, and nothing says so.** `list` doesn't show the stock either.
- **A lamp that's typed as `2K`, which to a gaffer is 2,000 watts, is taken as 2 kelvin.** `nearest 2K 5600` exits 0 with a stack of 3,650 sheets, and `plan 5600 2K` says `no match`. A guess at a short option, as in `plan 5600 3200 -w=3`, becomes a lamp of 3 K, and the plan is made with the default `--within`.
- **One `½` refuses a gel list that's saved as Windows-1252**, as Excel's plain CSV often is. The message is "it isn't UTF-8 text", with no line.
- **The check that protects the gel list can miss one that's being replaced at that instant.** While another program replaced gels.csv in a tight loop, 4 of 1,000 runs of `sheet 3200 -o gels.csv` saved to it and exited 0. With one replacement to a run, none of 3,000 did.

### What was tried
- 3,189 runs of `nearest` against an exact model in Python, with every row and column checked. They had ties, clear and opaque gels, lamps out of range and stacks of up to 1,200 sheets. All agreed. Even a lamp of 1 K took under 5 s, on lists of 12, 39 and 200 gels.
- 89,042 plans on the sample's gels, with `--within` from 2 to 50 and `--sheets` of 3 or 4, which took 0.14 s at most. A search for slow stocks reached 0.67 s with the default options, so the promise of two seconds held. No plan in this review panicked.
- 926 planned stacks, shuffled and given to `through` and `light`. Their results and percentages agreed, and their stops were right.
- The swatch for each of the 951 whole mireds in range. None is redder or less blue than a warmer one. From 2,100 K up, each is within 2 in 255 of Planck's law. The model's color matching was too rough to judge those below.
- Gels named `help`, `list`, `-h`, `85` and `no gels`, or with fractions, commas, quotes and line breaks, in tables and on a sheet.
- Mistyped and repeated options, numbers with commas or other units, `inf`, `nan`, and the places where a figure gains a digit.
- Gel lists with semicolons, bare CRs, percentages, exponents and a name that's repeated with a no-break space, and one that was replaced while in use.
- `--out` as standard output, as a descriptor that's open on the gel list, as a private file, and with a name that's 255 bytes long or not UTF-8.
