# Notes

## Open questions about the spec
- **What if an outline runs over the wall's top or bottom edge?** The spec only names the apex. Such an outline is rejected by name too, since its points wouldn't be on the wall.
- **Are the other outlines written when one is rejected?** No: a sign with a letter missing could be made by mistake. Every rejected outline is named, and nothing is written.
- **What does "encloses" mean for an outline that crosses itself or spirals?** It encloses the apex if it's in the way in every direction from the apex. So a ring that's drawn as one outline is rejected, as is a spiral of a full turn, and a C around the apex isn't.

## Rules that must always hold
1. Every point is on the wall, and a length measured along the wall is the same as in my drawing.
2. The straight line between two neighboring points is nowhere further from the true curve than my tolerance.
3. An outline that touches, crosses or encloses the apex is rejected by name, even if its corners are well clear.
4. The lettering lands where I placed it, upright and not mirrored, and isn't torn apart.
5. I get the whole sign or nothing, and my drawing is never overwritten.
