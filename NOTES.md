# Notes

## Rules that must always hold
1. Every point is on the wall, and a length measured along the wall is the same as in my drawing, with or without `--level`.
2. The straight line between two neighboring points, as they're written, is nowhere further from the true curve than my tolerance.
3. An outline that touches, crosses or encloses the apex is rejected by name, even if its corners are well clear.
4. The lettering lands where I placed it, upright and not mirrored. With `--level`, each letter's foot is on its row's level line.
5. The lettering isn't torn apart. Outlines that meet in the drawing meet on the wall, or nothing is written, and with `--level` each letter lands whole, with its holes.
6. In a drawing that lies within the wall's fan, each outline lands where it does by itself. With `--level`, it's each letter, rather than each outline, that lands where it does by itself.
7. With `--level`, separate letters never meet on the wall, or nothing is written.
8. I lose no work. Every outline in my file is written, whatever its line ends, or nothing is. My drawing is never overwritten, and `-o` never replaces a file that holds anything but earlier points, on any of its lines. That's judged again once the points are ready, and README.md gives the brief moment after that.
9. With `--decimals N`, every number in the points has exactly N decimals, and none is a negative zero.
10. Raising the tolerance, within its limits, never gets a sign refused.

## Other rules
Neither SPEC.md nor README.md gives these.

### Options
- The limit on how upright a wall may be is exact for lengths given to millionths. With finer ones, rounding decides a wall that's right at the limit.
- `--decimals` may have a sign or leading zeros, as in `+3` or `03`, but `3.0` is refused.

### The file of outlines
- A comment goes on past a form feed or one of Unicode's line separators.
- A corner that repeats the one before it, or a last corner that repeats the first, is dropped.
- A name is the rest of its line, can't hold control characters, and is written to the CSV unchanged, apart from quoting. So a spreadsheet may take a name that begins with = for a formula.
- A `baseline` line is a mistake even if the only corner after it is a repeat that would be dropped. Of several in one outline, the first is reported. One after the last corner doesn't end the outline, so a `join` may still follow.
- An outline may have several `join` lines. One that names its own outline is a mistake, since that isn't an earlier one.

### Refusals
- A refusal to overwrite comes before any rejection of the drawing, so the command exits with 2 if both apply. A refusal for too few decimals comes after any other, and without the warning about a full turn.
- An outline gets one reason for its rejection: the apex first, then the top, then the base.
- A spiral of a full turn encloses the apex, as does a G whose bar hides its opening. A C doesn't, if there's a straight way out, however narrow.
- An outline's or a baseline's distance past an edge is measured along the slope, once its coordinates are rounded to millionths.
- A drawing with no empty wedge is refused even if its outlines don't meet, as with staggered rows all the way around. A wedge of any width is enough.

### Going around the apex
- An outline's short way around the apex is the side that its middle is on. Straight behind the apex both ways are short, and it goes to a side on which the drawing fits.
- In judging whether a drawing fits in one turn, each corner is allowed 0.000001 for rounding.
- In finding the widest empty wedge, the drawing's origin counts as lettering, so it divides a wedge in two. If every wedge is too narrow to measure, any one of them is slit.

### Level lettering
- A baseline that's exactly 0.000002 from the apex is rejected.
- Every letter that leaves no gap is named, by its first outline. Refusals come in the file's order.
- Letters collide if they come within 0.000004 of each other along the wall.
- A letter that laps itself doesn't collide with itself, and gets the warning about a full turn. Another letter collides with it by lying inside any lap of an outline.
- For that warning, a sign's span is counted from its leftmost point to its rightmost, in any rows, with every whole turn that a foot goes around.

### The points, and where they go
- Apart from the tolerance, the rules about where points land hold before the rounding to `--decimals`. So letters that are closer than a last place may be written with the same numbers.
- Standard output is kept out of any file of outlines, even one that isn't this run's drawing, since a piped drawing can't be traced to its file. That's any file whose first word, after comments, is `outline` or `baseline`, even if it has mistakes, ends its lines with CR, or is in Latin-1 or in UTF-16 with a byte-order mark. With `> FILE`, though, the shell empties the file before the command starts.
- After `-o`, /dev/stdout and /dev/stderr count as standard output, as do 1 and 2 in /dev/fd and /proc/self/fd. Any other name that leads to an ordinary file is refused as that file would be. But a link to a standard stream is written where it stands, and another descriptor, such as /dev/fd/3, is written only if its file is empty.
- A file that has only the header, with no line end, holds earlier points. One that has only a byte-order mark or a blank line isn't empty.
- In a row of earlier points, the name is UTF-8, isn't just spaces and has no control characters. A number may be written in any way that a coordinate may, such as `1E-06`, and any cell may be quoted. A bare CR, a line of spaces, or a byte-order mark before a later header keeps the file.
- A file that's emptied or removed while the command is looking through it is taken to be in the middle of a copy or a save, so the command exits with 2.
- A file after `-o` that the user may not read isn't replaced, since it could be a drawing. The command exits with 3.
