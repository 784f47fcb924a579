# Notes

## Rules that must always hold
1. On the recommended tether, my puppy can get to every required point.
2. On the recommended tether, my puppy can't touch any hazard, even at full stretch.
3. No path goes through a solid obstacle.
4. The true length of the shortest path is within the bracket that's printed for it.
5. A comparison that's too close to settle counts against the tether.
6. If the brackets show that some tether works, I'm offered one.
7. I'm told that my puppy can't get to any hazard only if I listed one, and all that I listed are
   closed off from that anchor.
8. A recommendation names every hazard that's closed off from its anchor as closed off, and no other.

## Other rules
- The tether alone has to reach each required point. The puppy's reach counts toward hazards only.
- Obstacles that touch are sealed, whether they share a side or just a corner, so a fence can be
  built from pieces. A real gap has to be drawn as a gap.
- The best tether is the shortest that works, at the anchor where it leaves the most room before a
  hazard.
- A yard with no hazard line is accepted. Where lengths work, the verdict says that no hazard is
  listed, and a recommendation ends by saying that it wasn't checked against any.
- A hazard that's closed off from the recommended anchor is accepted. The report ends with a line
  for each, in the file's order and after any "At full stretch" line, that says to check where it's
  drawn. When no tether works, neither kind of closing line is printed.
- A tether is a whole number of units long, and at least 1.
- Just touching a hazard counts as reaching it. A need at exactly the tether's length is reached.
- The puppy's reach goes around obstacles as the tether does, and not through or over them.
- The puppy has no width, so any gap that's drawn is wide enough. Hazards don't block a path.
- An anchor with no way to any hazard is preferred to all others. Among equally good anchors, the
  shorter tether wins, and then the one that's listed first.
- An anchor or a need is refused if it's inside an obstacle, in a seam between two, or at a point
  where obstacles touch with open ground on two sides.
- A hazard may touch or surround an obstacle, but is refused if its outline goes inside one, since
  a mistyped hazard would otherwise look safely out of reach.
- A hazard is its outline and all of the ground that the outline winds around. It's refused if two
  sides cross, or if one ends partway along another, unless all of its points are in line. It may
  come back to a point that it has already listed. Its bays aren't filled in.
- A line of the file ends at any of Unicode's line breaks, and so does a comment. They are LF, CR LF,
  CR, VT, FF, U+0085, U+2028 and U+2029.
- A name is one word with no comma. Anchors, needs and hazards can't share one, but obstacles can.
