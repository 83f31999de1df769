# Notes

## Open questions about the spec
- The allowance at the wall's edges can still be misjudged for a corner that's more than 60,000 times the square root of the slope's length to the side of its origin, such as 380 m along a wall that's 40 mm high. There it matters that a float can't hold a radius such as 2048.2 exactly. Subtracting the radii exactly would mend that, but would now and then change the last digit of an ordinary sign's points, so rule 12 is kept instead. Would you rather have the exact edge?

## Rules that must always hold
1. Every point is on the wall, and a length measured along the wall is the same as in my drawing.
2. The straight line between two neighboring points is nowhere further from the true curve than my tolerance.
3. An outline that touches, crosses or encloses the apex is rejected by name, even if its corners are well clear.
4. The lettering lands where I placed it, upright and not mirrored, and isn't torn apart.
5. I get the whole sign or nothing, and my drawing is never overwritten.
6. `-o` never replaces a file that holds anything but earlier points, on any of its lines. That's judged again once the points are ready, and README.md gives the brief moment after that.
7. In a drawing that lies within the wall's fan, each outline lands where it does by itself. With `--level`, it's each letter, rather than each outline, that lands where it does by itself.
8. Outlines that meet in the drawing meet on the wall, or nothing is written.
9. With `--level`, each letter lands whole, with its holes and its true lengths, and its foot is on its row's level line.
10. With `--level`, separate letters never meet on the wall, or nothing is written.
11. With `--decimals N`, every number in the points has exactly N decimals, and none is a negative zero.
12. Without `--decimals`, I get the same points as before there was such an option.
13. Every outline in my file is written, or nothing is, whatever its line ends.
14. Raising the tolerance, within its limits, never gets a sign refused.

## Other rules
- Standard output never takes the points into a file of outlines, even one that isn't this run's drawing, since a piped drawing can't be traced to its file. That's any file whose first word, after comments, is `outline` or `baseline`, even if it has mistakes, ends its lines with CR, or is in Latin-1 or in UTF-16 with a byte-order mark. With `> FILE`, though, the shell empties the file before the command starts.
- After `-o`, /dev/stdout and /dev/stderr count as standard output, as do 1 and 2 in /dev/fd and /proc/self/fd. Any other name that leads to an ordinary file is refused as that file would be. But a link to a standard stream is written where it stands, and another descriptor, such as /dev/fd/3, is written only if its file is empty.
- A file that has only the header, with no line end, holds earlier points. One that has only a byte-order mark or a blank line isn't empty.
- In a row of earlier points, the name is UTF-8, isn't just spaces and has no control characters. A number may be written in any way that a coordinate may, such as `1E-06`, and any cell may be quoted. A bare CR, a line of spaces, or a byte-order mark before a later header keeps the file.
- A file that's emptied or removed while the command is looking through it is taken to be in the middle of a copy or a save, so the command exits with 2.
- A refusal to overwrite comes before any rejection of the drawing, so the command exits with 2 if both apply.
- A file after `-o` that the user may not read isn't replaced, since it could be a drawing. The command exits with 3.
- A cylinder has no apex and is refused, as is any wall whose radii differ by less than a millionth of its height. That's exact for lengths given to millionths. With finer ones, rounding decides a wall that's right at the limit.
- A spiral of a full turn encloses the apex, as does a G whose bar hides its opening. A C doesn't, if there's a straight way out, however narrow.
- An outline's or a baseline's distance past an edge is measured along the slope, once its coordinates are rounded to millionths.
- An outline gets one reason for its rejection: the apex first, then the top, then the base.
- A drawing may go on around the back of the wall. If it spans more than a full turn, it's written with a warning that it may overlap itself.
- An outline's short way around the apex is the side that its middle is on. Straight behind the apex both ways are short, and it goes to a side on which the drawing fits.
- In judging whether a drawing fits in one turn, each corner is allowed 0.000001 for rounding.
- In finding the widest empty wedge, the drawing's origin counts as lettering, so it divides a wedge in two. If every wedge is too narrow to measure, any one of them is slit.
- A drawing with no empty wedge is refused even if its outlines don't meet, as with staggered rows all the way around. A wedge of any width is enough.
- Only LF and CR end a line of a drawing. A comment goes on past a form feed or one of Unicode's line separators.
- A corner that repeats the one before it, or a last corner that repeats the first, is dropped.
- A name is the rest of its line, can't hold control characters, and is written to the CSV unchanged, apart from quoting. So a spreadsheet may take a name that begins with = for a formula.
- A `baseline` line is a mistake even if the only corner after it is a repeat that would be dropped. Of several in one outline, the first is reported. One after the last corner doesn't end the outline, so a `join` may still follow.
- An outline may have several `join` lines. One that names its own outline is a mistake, since that isn't an earlier one.
- A baseline that's exactly 0.000002 from the apex is rejected.
- With `--level`, every letter that leaves no gap is named, by its first outline. Refusals come in the file's order.
- Letters collide if they come within 0.000004 of each other along the wall.
- A letter that laps itself doesn't collide with itself, and gets the warning. Another letter collides with it by lying inside any lap of an outline.
- With `--level`, a sign's span is counted from its leftmost point to its rightmost, in any rows, with every whole turn that a foot goes around.
- Rule 2 is about the points as they're written. The other rules about where points land hold before the rounding to `--decimals`, so letters that are closer than a last place may be written with the same numbers.
- A refusal for too few decimals comes after any other refusal, and without the warning about a full turn.
- `--decimals` may have a sign or leading zeros, as in `+3` or `03`, but `3.0` is refused.
