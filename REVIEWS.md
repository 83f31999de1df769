# Reviews

## 2027-01-06, at 0b0c0c2
Two small bugs, both needless refusals. I found no wrong point and no panic.

Below, `WALL` stands for `--base-radius 1200 --top-radius 600 --height 2000 --at-height 800`.

### What I tried
- About 17,000 random signs against a model written for this review, on walls that narrow, widen, are nearly flat or are nearly upright, with `--level`, `--inside`, `--rotate` and every `--decimals`. Rejections, collisions, positions and the numbers' form all agreed, and sampled chord errors were within the tolerance. Positions and collisions behind the apex weren't compared.
- Outlines on, around and just clear of the apex, and at the base's limit.
- Halves, negative zeros, odd values for `--decimals`, odd names, CR LF, a file cut short, and the points piped back in.
- Writing to the drawing through links and standard output, to a full disk, and to a file that changes meanwhile. A run that's killed while saving keeps the earlier points, and leaves a hidden temporary file beside them.
- A million corners and 200,000 outlines each take about a second. 20,000 nested outlines take 8 s with `--level`.

### Bugs
**1. Raising the tolerance can get a sign refused for too few decimals.**

    wall-letters WALL --decimals 0 --tolerance 0.76 examples/hotel.txt
    wall-letters WALL --decimals 0 --tolerance 0.78 examples/hotel.txt

- Right answer: both write points. README.md allows this refusal "if the rounding leaves no room". There is room at 0.78, since the 233 rows written for 0.76 meet it too. I measured their error as 0.73.
- What it did: the first exits with 0. The second exits with 2 and says "--decimals 0 would round the points too far for --tolerance; raise one of them".
- With `--level --decimals 2` and `--at-height 500`, likewise, 0.0084 is written and 0.0085 is refused. I saw this only below the tolerances in README.md's table.

**2. An outline that's exactly 0.000001 past the base can be rejected.**

    printf 'outline a\n0 -350.000001\n0 10\n' |
        wall-letters --base-radius 300 --top-radius 0 --height 400 --at-height 280 --tolerance 1

- Right answer: points. The base is exactly 350 down the slope, and NOTES.md lets an outline pass an edge "by up to 0.000001". The same spot on the wall is accepted from nine other heights, such as `0 -400.000001` at 320.
- What it did: it exits with 1 and says `outline "a" runs 0.000001 past the base of the wall`.

### For the owner to decide
README.md or NOTES.md names each of these gaps. I tried them, and each could hurt a user.

- **A space behind the apex can shrink, with no warning.** Take two squares from y = 800 to 900, one from x = -110 to -10 and one from 10 to 110. With `--base-radius 1000 --top-radius 0 --height 120 --at-height 60`, corners that were drawn 20 apart land 6.7 apart. Should that get a warning?
- **Whole millimeters need a coarse tolerance.** HOTEL on `WALL` with `--decimals 0` is refused at 0.1, 0.5 and 0.7. The ticket asks for no such refusal. This is the open question in NOTES.md.
- **Fewer decimals can make the list far longer.** HOTEL at `--tolerance 1` has 77 rows, or 134 with `--decimals 0`. That becomes 593 at 0.87 and 5,124 at 0.8661, though 131 do at 0.866. Is that acceptable for a printed list?
- **Separate letters can be written as one.** With `--level --decimals 0 --tolerance 1`, two upright strokes 0.3 apart get the same numbers, with no warning.
- **A border undoes `--level`, with no warning.** With a rectangle around HOTEL, the H's first corner is at a height of 749, and not 799.
- **Work can still be lost in three ways.** `sign.txt > sign.txt` empties the drawing, which is the shell's doing. Notes added below earlier points are replaced with them by `-o`. And a drawing that I copied to the name after `-o`, 3 s into an 8 s run, was replaced.
- **A name such as `=1+1` is written unchanged,** and a spreadsheet may take it for a formula.
- **Hatching is slow with `--level`.** 5,000 separate slanting strokes take 4 s, and 20,000 take 57 s.

## 2027-01-07, at 7d416ae
Three small bugs, of which the first loses an outline without a word. I found no misplaced point and no panic. The code hasn't changed since the review above, so its two bugs are still open. `WALL` is as above.

### What I tried
- About 120,000 random signs near the apex, against a new model of README.md's and NOTES.md's rules. Some 68,000 were written with a part behind the apex, with and without `--level`, and 12,000 were refused for collisions. Positions, slits, refusals, the warning and sampled chord errors all agreed. In two collisions, that took sampling the model's curves more finely.
- 60,000 runs with extreme walls and coordinates. None panicked or took 10 s.
- Outlines and baselines at each edge and at the apex, a millionth at a time, on 2,500 walls. The earlier bug 2 happens at the top too, and in 1,805 of 4,009 tries.
- Names in several scripts, odd numbers and white space, and one drawing appended to another.
- Closed, slow and nonblocking streams, a terminal, named pipes, `..` after a link, long and non-UTF-8 file names, four runs saving to one file, signals, and a limit on file size.
- With `--level`: halftones of 90,000 dots, interleaved spirals, sunbursts and 200,000 loose segments each take under 2 s. 20,000 level scan lines take 6 s.

### Bugs
**1. A comment that ends with a bare CR swallows what follows, and part of the sign is lost.**

    printf '# second row\routline bar\r0 -100\r200 -100\r' > row.txt
    cat examples/hotel.txt row.txt | wall-letters WALL --tolerance 0.1

- Right answer: HOTEL and `bar`, or a refusal. Rule 5 is "the whole sign or nothing", and NOTES.md counts a file that ends its lines with CR as a file of outlines. By itself row.txt is refused with 2, and so is the pair if the comment is taken out.
- What it did: it exits with 0, says nothing, and writes HOTEL alone.
- A single such line end can also merge two outlines. `outline a\n0 0\n0 50\n# next\routline b\n100 0\n100 50\n` is written as one outline, `a`, with all four corners. Both cases need a file with mixed line ends.

**2. A baseline that's exactly 0.000001 past an edge can be rejected.**

    printf 'baseline 25.000001\noutline a\n0 0\n0 20\n' |
        wall-letters --base-radius 2048.2 --top-radius 2018.2 --height 40 --at-height 20 --tolerance 1 --level

- Right answer: points. The top is exactly 25 up the slope, and NOTES.md says that such a baseline "is allowed". It's written with radii of 1200.3 and 1170.3, which give the same slope.
- What it did: it exits with 1 and says `outline "a" is in a letter whose baseline is past the top of the wall`. That happened in 199 of 4,009 tries, at the base as well as the top. Unlike the earlier bug 2, the outline itself is well inside the wall.

**3. Two names that lead to earlier points don't count as that file.**

    wall-letters WALL --tolerance 1 examples/hotel.txt > p.csv
    wall-letters WALL --tolerance 1 examples/hotel.txt -o /dev/fd/3 3<> p.csv
    ln -s /dev/stdout link
    wall-letters WALL --tolerance 1 examples/hotel.txt -o link >> p.csv

- Right answer: both runs with `-o` replace the points. NOTES.md lists the names that count as standard output, and says that "any other name that leads to an ordinary file counts as that file".
- What it did: the first exits with 3 and says "access is denied". The second exits with 0 and appends, so p.csv has two headers and two signs. Nothing is lost, and it may be NOTES.md that should change.

### For the owner to decide
These follow from README.md or NOTES.md, and aren't in the list above. I tried them, and each could hurt a user.

- **A ring of lettering can be slit between its words, though its opening is wider.** That's because the origin divides the wedge that it's in. With `--base-radius 1000 --top-radius 0 --height 300 --at-height 150`, take two bands 500 to 600 from the apex, one from 15° to 120° around from the origin and one from 140° to 345°. The 30° opening is kept, and corners drawn 174 apart across the 20° space land 42 apart, with no warning. README.md says only "its widest empty wedge".
- **A misplaced `baseline` moves letters, with no warning.** With `--level` on `WALL`, a stroke at x = -600 lands 72 away if `baseline -400` is just after its `outline` line and not just before. And if HOTEL is appended to a file that has `baseline -400`, it inherits that, and the H's first corner moves by 53.
- **An underline that touches the letters undoes `--level`,** as a border does. The H's first corner is again at 749, and not 799. README.md warns only of borders.
- **Without `--level`, letters that overlap around the back are written, with exit code 0.** HOTEL on radii of 160 and 150 gets just the warning that it "may overlap". With `--level`, the same sign is refused, since H and L collide.
- **Rounding can put a point on the apex.** With `--base-radius 300 --top-radius 0 --height 400 --at-height 200 --decimals 0 --tolerance 1`, the corner `0 249.7` is written as `0,0,400`.
- **A refusal can itself spoil the drawing.** `sign.txt >> sign.txt 2>&1` is refused, but the message is added to the drawing, which can't be read until that line is removed.
