# Notes

## Rules that must always hold
1. On the recommended tether, my puppy can get to every required point.
2. On the recommended tether, my puppy can't touch any hazard, even at full stretch.
3. No path goes through a solid obstacle.
4. The true length of the shortest path is within the bracket that's printed for it.
5. A comparison that's too close to settle counts against the tether.
6. If the brackets show that some tether works, I'm offered one.
7. I'm told that my puppy can't get to any hazard only if I listed one, and all that I listed are
   closed off from that anchor or spot.
8. A recommendation names every hazard that's closed off from its anchor or stake as closed off, and
   no other.
9. A stake is only recommended at a spot of its lawn, and its tether keeps every promise that an
   anchor's does.
10. If any spot of any lawn works, I'm offered a tether.
11. No spot of a lawn comes before its pick in the order below, and its count of spots that work is
    exact.
12. When I list sizes, the recommended length is one of them, unless I'm told to have the tether cut.
13. Listing sizes never changes where the tether is tied.
14. If I'm told to have the tether cut though a listed size is long enough, I'm told not to round up
    to it.
15. A building refuses the same hazards whether it's drawn whole or in pieces.

## Other rules
- The tether alone has to reach each required point. The puppy's reach counts toward hazards only.
- Obstacles that touch are sealed, whether they share a side or just a corner, so a fence can be
  built from pieces. A real gap has to be drawn as a gap.
- The tether is tied at the anchor or lawn's pick whose shortest working length leaves the most room
  before a hazard, unrounded. That length is recommended, or the shortest listed size that fits.
- A size fits only if it works at that place. So one that's long enough, but would let the puppy
  touch a hazard, doesn't fit (rules 2 and 5). If none fits, the tether is to be cut, even if a
  listed size would work somewhere else.
- A lawn's spots are its whole-number points, edges included, at which an anchor would be accepted.
  Each is judged just as an anchor there would be. A lawn may overlap anything, and blocks nothing.
- A lawn's pick is one of the spots that can get to every need. A spot's room is the bottom of its
  nearest hazard's bracket, less the reach and the shortest tether that gets to every need. It may
  be negative, and is unlimited if no hazard can be reached. The order is the most room rounded up
  to a whole unit, the shorter tether, the most room unrounded, the least X, and the least Y.
- A yard needs an anchor or a lawn. A lawn with no spot is refused. So is the lawn that takes the
  total past 1,000,000 points, spots or not, and that's checked before any lawn's spots are sought.
  A point that's in two lawns counts twice.
- A yard with no hazard line is accepted. Where lengths work, the verdict says that no hazard is
  listed, and a recommendation ends by saying that it wasn't checked against any.
- A hazard that's closed off from the recommended anchor or stake is accepted. The report has a line
  for each, in the file's order and after any "At full stretch" line, that says to check where it's
  drawn.
- A hazard that's given by exactly two points is a line. If they differ in both X and Y, the report
  says so last of all, in the file's order, whether or not the hazard is closed off.
- When no tether works, none of those closing lines is printed.
- A tether is a whole number of units long, and at least 1.
- There's no margin: a tether works however little it stops short of a hazard.
- Just touching a hazard counts as reaching it. A need at exactly the tether's length is reached.
- The puppy's reach goes around obstacles as the tether does, and not through or over them.
- The puppy has no width, so any gap that's drawn is wide enough. Hazards don't block a path.
- An anchor or a pick with no way to any hazard is preferred to all others. Among equally good ones,
  the shorter tether wins, then an anchor over a lawn, and then the one that's listed first.
- An anchor or a need is refused if it's inside an obstacle, in a seam between two, or at a point
  where obstacles touch with open ground on two sides.
- A hazard may touch or surround an obstacle, but is refused if its outline goes inside one, since
  a mistyped hazard would otherwise look safely out of reach. So is one with any stretch along a
  seam, with solid ground on both sides. It may run along an open face, past the end of a seam, or
  through a single point where obstacles touch.
- A hazard is its outline and all of the ground that the outline winds around. It's refused if two
  sides cross, or if one ends partway along another, unless all of its points are in line. It may
  come back to a point that it has already listed. Its bays aren't filled in.
- A line of the file ends at any of Unicode's line breaks, and so does a comment. They are LF, CR LF,
  CR, VT, FF, U+0085, U+2028 and U+2029.
- A name is one word with no comma. Anchors, lawns, needs and hazards can't share one, but
  obstacles can.
