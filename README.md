# wall-letters

Rolls flat letter outlines onto a conical wall, and writes out their points in three dimensions. Lengths along the wall match the drawing, and each segment is split until its chords are within your tolerance.

    stet build -o wall-letters
    ./wall-letters --base-radius 1200 --top-radius 600 --height 2000 \
        --at-height 800 --tolerance 0.1 examples/hotel.txt

```
outline,x,y,z,distance,flat_x,flat_y
H,794.724916,-565.452986,748.804031,0.000000,-600.000000,0.000000
H,807.721798,-544.504187,752.951234,25.000000,-575.000000,0.000000
…
```

## The wall and the placement
The wall stands on z = 0, around the z axis. It may narrow or widen upward, and either radius may be 0. Use one unit for every length, such as millimeters. Lengths go up to 1000000, and the tolerance down to 0.00001.

The drawing's origin lands at `--at-height`, and `--azimuth` degrees around from the x axis toward the y axis. There the drawing's x is to the reader's right, and its y goes straight up the slope. `--rotate` turns the drawing counterclockwise, and `--inside` is for a reader inside the wall.

The drawing lies on the wall as a sheet of paper would. So a straight baseline doesn't stay level: its ends curve away from the apex.

## The outlines
They come from the named file, or from standard input.

```
# A line that starts with # is a comment.
outline L
0 0
200 0
200 50
50 50
50 300
0 300
```

Each outline has a name of its own and at least two corners, and is closed for you. A letter's hole is another outline. Coordinates are rounded to millionths.

## The points
They go to standard output, or to the file after `-o`. Each outline's rows are in order, include every corner, and end at its first point again. `distance` is measured along the outline on the wall, and `flat_x` and `flat_y` are the same point in the drawing.

An outline that touches, crosses or encloses the apex, or runs past the wall's top or base, is rejected by name, and then nothing is written.

| Exit code | Meaning |
|-|-|
| 0 | The points were written. |
| 1 | Outlines were rejected. |
| 2 | An option or the file of outlines is wrong. |
| 3 | The points couldn't be written. |

## How the error is bounded
A flat line that passes the apex at a distance d becomes a curve whose curvature is d² / (s³ tan α), where s is the distance from the apex and α is the angle between the wall and its axis. A piece of length L whose curvature is at most k stays within kL²/8 of its chord everywhere, and any piece stays within L/2. Pieces are shortened until one of those is under the tolerance, less 0.000002 that's kept back for rounding.

## What's proved, and what's tested
Proved:
- An outline is said to touch the apex exactly when some point of it, corner or not, is within 0.000002 of the apex in both x and y.
- Each outline is named as rejected unless there's a straight way out from the apex that meets none of its segments. That way out is checked exactly on every run. That one is found when it exists is only tested, as is working out where the apex is in the drawing.
- The points aren't written if any outline is rejected.
- Choosing where a piece ends always finishes and moves forward, and the piece's computed error bound is within the tolerance, unless the piece is only about a millionth long.

Only tested:
- That the computed bound holds for the true curve, and that the points written are the ends of those pieces. The tests measure chord errors on generated walls and close to the apex, both inside the program and from its printed points.
- That points are on the wall where they were placed, with true lengths, not mirrored and not torn apart, and that an outline past an edge is rejected.
- Reading the outlines, writing the CSV, that `-o` saves all or nothing, and that it won't overwrite the named file of outlines.
