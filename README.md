# wall-letters

Lettering for a cone-shaped wall is drawn flat, and the sign maker needs to know where it will land. This command rolls the letters' outlines onto the wall, as if they were on a sheet of paper, and writes out their points in three dimensions as CSV. Lengths along the wall match the drawing. Most straight segments become curves, so each is split until the straight lines between its points, its chords, are within your tolerance of the curve.

This example builds the command and puts the word HOTEL on a tower, with every length in millimeters. The tower is 2000 high, and its radius narrows from 1200 to 600. The middle of the word's baseline lands 800 above the ground. Run it from the project's folder.

    stet build -o wall-letters
    ./wall-letters --base-radius 1200 --top-radius 600 --height 2000 \
        --at-height 800 --tolerance 0.1 examples/hotel.txt

```
outline,x,y,z,distance,flat_x,flat_y
H,794.724916,-565.452986,748.804031,0.000000,-600.000000,0.000000
H,807.721798,-544.504187,752.951234,25.000000,-575.000000,0.000000
…
```

Each row is one point of an outline. `./wall-letters --help` lists all the options.

## The wall and the placement
The wall stands on z = 0, around the z axis. Its apex is the cone's tip, even if the wall stops short of it, and its fan is the shape that it makes when it's unrolled. The wall may narrow or widen upward, and either radius may be 0. A cylinder has no apex and is refused, as is any wall whose radii differ by less than a millionth of its height. Use one unit for every length, such as millimeters. Lengths go up to 1000000, and the tolerance down to 0.00001.

The drawing's origin lands at `--at-height`, and `--azimuth` degrees around from the x axis toward the y axis. There the drawing's x is to the reader's right, and its y goes straight up the slope. `--rotate` turns the drawing counterclockwise, and `--inside` is for a reader inside the wall.

The drawing lies on the wall as a sheet of paper would. So a straight baseline doesn't stay level: its ends curve away from the apex. `--level`, below, keeps it level.

A drawing may go on around the back of the wall. If it spans more than a full turn, it's written with a warning that it may overlap itself.

If the drawing fits in one turn of the wall with every outline going the short way around the apex, every outline goes that way. So within the wall's fan, each lands where it does by itself. Any other drawing is slit in its widest empty wedge about the apex, which keeps neighbors together.

That has a limit. On a nearly flat roof, a space between letters that falls straight behind the apex is narrowed, by the angle that the fan lacks of a full circle. Putting the drawing's origin at the word avoids it.

## The outlines
They come from the named file, or from standard input.

```
# A line that starts with # is a comment.
outline L
0 0
200 0
200 50
50 50
50 300
0 300
```

Each outline has a name of its own and at least two corners, and is closed for you. A letter's hole is another outline. Coordinates are rounded to millionths. LF, CR LF and a bare CR each end one line, in any mixture, and messages number the lines that way.

## Level lettering
In the first example, HOTEL's ends are 51 mm below its middle. `--level` stands each letter upright on a level line instead, with its lengths true.

    ./wall-letters --base-radius 1200 --top-radius 600 --height 2000 \
        --at-height 800 --tolerance 0.1 --level examples/hotel.txt

```
outline,x,y,z,distance,flat_x,flat_y
H,778.890740,-561.920727,798.566835,0.000000,-600.000000,0.000000
H,793.093272,-541.357102,799.193766,25.000000,-575.000000,0.000000
…
```

**Letters.** Outlines are one letter if they touch or cross in the drawing, or one lies inside the other (even-odd, if it crosses itself). A line `join NAME` within an outline puts it in the letter of the earlier outline NAME. All these links chain. That has a limit: a border makes one letter of everything inside it, so those letters aren't set level one by one. So does an underline that touches the letters. Map the border or the underline separately.

**Rows.** A line `baseline Y` sets the baseline for the outlines that begin after it, and until then it's 0. It carries on into a drawing that's appended to the file, so begin that drawing with a `baseline` of its own. The line goes before `outline`, and one between an `outline` line and that outline's last corner is a mistake in the file. A letter takes the baseline of its first outline. Without `--level`, both kinds of line are checked and otherwise ignored.

```
baseline -400
outline i
0 -400
0 -200
outline i dot
join i
0 -160
0 -140
```

**Placing.** A letter's foot is the point (X, Y) on its baseline midway between its least and greatest x. It lands on the level circle that's Y up the slope from `--at-height`, and X around that circle to the reader's right of `--azimuth`. The letter then lies as if it were the whole drawing, with its origin at its foot. `--rotate` has to be 0.

**Refusals.** Nothing is written if any of these applies. The first that does is reported, for the whole sign.

1. An outline is rejected for the apex, the top or the base, where its letter now stands. Ahead of those, it's rejected if its letter's baseline is past the top or base, or within 0.000002 of the apex.
2. A letter by itself leaves no gap around the apex. Separate letters may ring the wall.
3. Letters collide: on the wall, an outline of one touches, crosses or lies inside an outline of another. Upright letters lean together toward the apex, and a long row can meet itself around the back. The true curves are judged, whatever the tolerance, and letters under 0.00001 apart may be refused too. Each is named by its first outline.

A traced sign with 200 letters of 5,000 corners each takes a few seconds. Letters that are scribbled or hatched with thousands of long, slanting strokes each can take minutes.

## The points
They go to standard output, or to the file after `-o`. Each outline's rows are in order, include every corner, and end at its first point again. `distance` is measured along the outline on the wall, and `flat_x` and `flat_y` are the same point in the drawing.

An outline that touches, crosses or encloses the apex, or runs past the wall's top or base, is rejected by name, and then nothing is written. Without `--level`, a drawing is also refused if its outlines together leave no empty wedge about the apex, since any slit would tear it. Map such a drawing in parts.

An outline or a baseline may be up to 0.000001 past the top or base, and is rejected at 0.000002 or more. Between those, it may go either way. That has a limit, far around a very low wall. The edge can be misjudged for a corner that's more than 60,000 times the square root of the slope's length to the side of its origin, such as 380 m along a wall that's 40 mm high. There it matters that a float can't hold a radius such as 2048.2 exactly.

`-o` replaces an existing file only if it's empty or holds earlier points, with any number of decimals. That is, its first line is exactly the header, which may have a UTF-8 byte-order mark before it, and every later line is empty, the header again, or a CSV row of a name and six numbers. Lines may end with LF or CR LF. Any other file, such as one with a note, an extra column or a missing one, is left as it was. The command also refuses to send standard output into a file of outlines.

The file is looked at when the command starts, and again once the points are ready, so work that you put there meanwhile is kept too. One brief moment can't be guarded. After that last look, the new points are flushed to the disk and take the file's place, and a change in between is lost. That's usually a small fraction of a second, but longer for a huge sign on a slow disk.

| Exit code | Meaning |
|-|-|
| 0 | The points were written. |
| 1 | Outlines were rejected, the drawing or a level letter leaves no gap around the apex, or level letters collide. |
| 2 | An option or the file of outlines is wrong, there are too few decimals for the tolerance, or the points would overwrite a file that has to be kept. |
| 3 | The points couldn't be written. |

## Fewer decimals
`--decimals N` writes all six numbers in each row with exactly N decimals, from 0 to 6. The default is 6, and with 0 there's no decimal point.

    ./wall-letters --base-radius 1200 --top-radius 600 --height 2000 \
        --at-height 800 --tolerance 0.1 --decimals 2 examples/hotel.txt

```
outline,x,y,z,distance,flat_x,flat_y
H,794.72,-565.45,748.80,0.00,-600.00,0.00
H,807.72,-544.50,752.95,25.00,-575.00,0.00
…
```

A number is rounded to millionths, and then to N decimals with a half going away from zero, so 1.005 is `1.01`. A zero has no minus sign. The drawing is still read and judged to millionths.

Your tolerance holds for the points as they're written. Rounding can move a point by 0.87 of its last place, so segments are split more finely to make room, and you may get more rows than with six decimals. Whatever the drawing, a sign is refused for too few decimals exactly when the tolerance is less than the figure in this table. Nothing is written then, and the command exits with 2 and gives the tolerance that's needed.

| Decimals | 0 | 1 | 2 | 3 | 4 | 5 | 6 |
|-|-|-|-|-|-|-|-|
| Tolerance | 1 | 0.1 | 0.01 | 0.001 | 0.0001 | 0.00002 | 0.00001 |

## How the error is bounded
A flat line that passes the apex at a distance d becomes a curve whose curvature is d² / (s³ tan α), where s is the distance from the apex and α is the angle between the wall and its axis. A piece of length L whose curvature is at most k stays within kL²/8 of its chord everywhere, and any piece stays within L/2. Pieces are shortened until one of those is under the tolerance, less 0.000002 that's kept back for rounding to millionths.

With fewer than six decimals, more is kept back first, since a chord moves as far as its ends may. That's 0.87 of a last place.

## What's proved, and what's tested
A proof covers every input, while a test covers only the inputs that were tried. `stet prove` checks the proofs, and `stet test --scripts` runs the tests.

All the proofs have two limits. Reading your options and outlines, handing them whole to the proved code, and printing its messages are only tested. And the proofs don't rule out a crash. They assume that no two corners in a row are the same, and that the wall's and each segment's measurements are in range, which is checked on every run.

### Where the points land
This is only tested. The tests compare generated outlines and whole signs with plain models, in front of, beside and behind the apex, both inside the program and from its printed points. They check that the points are on the wall where you placed them, with true lengths, and that the lettering isn't mirrored or torn apart. That includes where the drawing is slit, and so which way around each outline goes.

Refusing a wall that's too upright, the warning about a full turn and the exit codes are also only tested.

### Which drawings are accepted
It's proved that an outline is said to touch the apex exactly when some point of it, corner or not, is within 0.000002 of the apex in both x and y. Otherwise it's said to enclose the apex exactly when every straight way out from the apex meets it. Working out where the apex is in the drawing is only tested.

Without `--level`, it's proved that an outline is rejected exactly when it touches or encloses the apex, or is measured as more than 0.0000015 past the top or base. Each such outline is named, no other is, and the reason is the first that applies. The measuring itself is only tested, and so is the promise that 0.000001 is allowed and 0.000002 isn't.

It's also proved that such a drawing is accepted exactly when no outline is rejected and some straight way out from the apex misses them all. It may still be refused for too few decimals.

### Level lettering
It's proved that every outline is in a letter, along with each outline that it joins, and that two segments which are compared are said to meet exactly when they share a point. It's only tested that outlines which touch, cross or lie inside each other become one letter, and that unlinked ones stay apart.

It's proved that outlines are rejected and named as above, but where their letter stands, and also if its baseline is judged to be off the wall or at the apex. A sign is accepted only if no outline was rejected and the search for collisions found none. Every outline is then placed, unchanged, from its letter's foot.

It's only tested that the search finds just the letters that collide. Finding a letter's foot and where it lands, judging a baseline, and refusing a letter that leaves no gap are only tested too.

### The points and the tolerance
It's proved that no accepted outline is left out, and that they come in the file's order. An outline's points start at its first corner, go along it a piece at a time without cutting a corner, and end at the first corner again. A row is made for each point, in that order, and for nothing else. It's only tested that a row has the right name and numbers, that the rows reach the output, and that the sign is written just once.

It's proved that choosing where a piece ends always finishes and moves forward. For every piece, one of the two bounds above, L/2 or kL²/8, is at least 0.0000016 under the tolerance, however the floats round. It's only tested that those formulas bound the true curve's chord error, which the tests measure inside the program and from its printed points. Measuring what goes into the formulas is only tested too. That's each segment's length, its distance from the apex and the wall's angle.

### Decimals
It's proved that a number's text has exactly the decimals that you asked for, and is never a negative zero. Rounding from millionths is proved to give the nearest such number, with a half going away from zero. It's only tested that the number is rightly rounded to millionths first, that the text spells the rounded number, and that all six numbers in a row are written this way.

It's proved that segments are split for your tolerance, less an estimate of how far fewer decimals move a point, and that nothing is taken off with six decimals. It's only tested that the estimate is large enough, and so that the rounded points keep your tolerance.

It's proved that there are too few decimals exactly when the tolerance is less than the table's figure. It's only tested that the message gives that figure, and that nothing else refuses a sign for its tolerance, so that raising it never gets one refused.

### Keeping your files
It's proved that no points are written unless the drawing was accepted and their destination was looked at first, and that the command changes files in no other way. If the destination can't be looked at, nothing is written, except to a standard output that you aren't allowed to read.

It's also proved that an ordinary file after `-o` is looked at again after the last point is made. It's replaced only if, both times, it was empty, or had the header as its first line and every later line was judged to be points. Another program could still change the file after the last look.

Judging whether one line is empty, the header or a row is only tested, as is starting a look again if the file changes during it. It's also only tested that a file of outlines behind standard output is recognized, that names such as /dev/stdout don't replace a file, and that `-o` saves all or nothing. Standard output can't be taken back, so after a failure there, only the exit code tells you that the sign isn't whole.
