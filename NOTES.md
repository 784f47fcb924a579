# Notes

## Rules that must always hold
1. On the recommended tether, at an anchor or a stake, my puppy can get to every need.
2. On that tether, my puppy can't touch any hazard, even at full stretch.
3. No path goes through a solid obstacle.
4. The true length of the shortest path is within the bracket that's printed for it.
5. A comparison that's too close to settle counts against the tether.
6. If the brackets show that a tether works at any anchor, or at any spot of any lawn, I'm offered
   one.
7. I'm only told that a hazard is closed off if it is, and a recommendation names every one that is.
   So I'm only told that my puppy can't get to any hazard if I listed some, and all are closed off.
8. A stake is only recommended at its lawn's pick, which is the first of that lawn's spots in
   README.md's order. The lawn's count of spots that work is exact.
9. When I list sizes, the recommended length is one of them, or else I'm told to have the tether
   cut. If a listed size is long enough all the same, I'm also told not to round up to it.
10. Listing sizes never changes where the tether is tied.
11. A building refuses the same hazards whether it's drawn whole or in pieces.

## Other rules
These are the ones that neither SPEC.md nor README.md gives.
- A tether is a whole number of units long, and at least 1.
- Just touching a hazard counts as reaching it. A need at exactly the tether's length is reached.
- The puppy's reach goes around obstacles as the tether does, and not through or over them.
- Hazards don't block a path.
- A hazard is its outline and all of the ground that the outline winds around.
- An outline runs into itself if two sides cross, or if one ends partway along another, unless all
  of its points are in line. It may come back to a point that it has already listed.
- A hazard may touch or surround an obstacle. It may run along an open face, past the end of a seam,
  or through a single point where obstacles touch.
- Warnings of one kind come in the file's order. A slanted line gets its warning whether or not it's
  closed off. When no tether works, there are no warnings, and nothing is said of sizes.
- The limit on the lawns' points is checked before any lawn's spots are sought. A point that's in
  two lawns counts twice.
- A line of the file ends at any of Unicode's line breaks, and so does a comment. They are LF, CR LF,
  CR, VT, FF, U+0085, U+2028 and U+2029.
- A name is any one word with no comma or control character, even a number such as `4.0`. Anchors,
  lawns, needs and hazards can't share one, but obstacles can.
