# Reviews

## 2027-01-06, at 0b0c0c2
Two small bugs, both needless refusals. I found no wrong point and no panic.

Below, `WALL` stands for `--base-radius 1200 --top-radius 600 --height 2000 --at-height 800`.

### What I tried
- About 17,000 random signs against a model written for this review, on walls that narrow, widen, are nearly flat or are nearly upright, with `--level`, `--inside`, `--rotate` and every `--decimals`. Rejections, collisions, positions and the numbers' form all agreed, and sampled chord errors were within the tolerance. Positions and collisions behind the apex weren't compared.
- Outlines on, around and just clear of the apex, and at the base's limit.
- Halves, negative zeros, odd values for `--decimals`, odd names, CR LF, a file cut short, and the points piped back in.
- Writing to the drawing through links and standard output, to a full disk, and to a file that changes meanwhile. A run that's killed while saving keeps the earlier points, and leaves a hidden temporary file beside them.
- A million corners and 200,000 outlines each take about a second. 20,000 nested outlines take 8 s with `--level`.

### Bugs
**1. Raising the tolerance can get a sign refused for too few decimals.**

    wall-letters WALL --decimals 0 --tolerance 0.76 examples/hotel.txt
    wall-letters WALL --decimals 0 --tolerance 0.78 examples/hotel.txt

- Right answer: both write points. README.md allows this refusal "if the rounding leaves no room". There is room at 0.78, since the 233 rows written for 0.76 meet it too. I measured their error as 0.73.
- What it did: the first exits with 0. The second exits with 2 and says "--decimals 0 would round the points too far for --tolerance; raise one of them".
- With `--level --decimals 2` and `--at-height 500`, likewise, 0.0084 is written and 0.0085 is refused. I saw this only below the tolerances in README.md's table.

**2. An outline that's exactly 0.000001 past the base can be rejected.**

    printf 'outline a\n0 -350.000001\n0 10\n' |
        wall-letters --base-radius 300 --top-radius 0 --height 400 --at-height 280 --tolerance 1

- Right answer: points. The base is exactly 350 down the slope, and NOTES.md lets an outline pass an edge "by up to 0.000001". The same spot on the wall is accepted from nine other heights, such as `0 -400.000001` at 320.
- What it did: it exits with 1 and says `outline "a" runs 0.000001 past the base of the wall`.

### For the owner to decide
README.md or NOTES.md names each of these gaps. I tried them, and each could hurt a user.

- **A space behind the apex can shrink, with no warning.** Take two squares from y = 800 to 900, one from x = -110 to -10 and one from 10 to 110. With `--base-radius 1000 --top-radius 0 --height 120 --at-height 60`, corners that were drawn 20 apart land 6.7 apart. Should that get a warning?
- **Whole millimeters need a coarse tolerance.** HOTEL on `WALL` with `--decimals 0` is refused at 0.1, 0.5 and 0.7. The ticket asks for no such refusal. This is the open question in NOTES.md.
- **Fewer decimals can make the list far longer.** HOTEL at `--tolerance 1` has 77 rows, or 134 with `--decimals 0`. That becomes 593 at 0.87 and 5,124 at 0.8661, though 131 do at 0.866. Is that acceptable for a printed list?
- **Separate letters can be written as one.** With `--level --decimals 0 --tolerance 1`, two upright strokes 0.3 apart get the same numbers, with no warning.
- **A border undoes `--level`, with no warning.** With a rectangle around HOTEL, the H's first corner is at a height of 749, and not 799.
- **Work can still be lost in three ways.** `sign.txt > sign.txt` empties the drawing, which is the shell's doing. Notes added below earlier points are replaced with them by `-o`. And a drawing that I copied to the name after `-o`, 3 s into an 8 s run, was replaced.
- **A name such as `=1+1` is written unchanged,** and a spreadsheet may take it for a formula.
- **Hatching is slow with `--level`.** 5,000 separate slanting strokes take 4 s, and 20,000 take 57 s.
