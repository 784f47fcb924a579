# Notes

## Open questions
- **Does the puppy's own reach help it get to its water?** SPEC.md can be read either way. Here it
  doesn't: the tether alone has to reach each required point, and the reach only counts toward
  hazards. A length that works this way also works under the other reading.
- **Can a puppy pass where two obstacles only touch?** Here it can't, whether they share a side or
  just a corner, so a fence can be built from pieces. A real gap has to be drawn as a gap.
- **Which workable tether is best?** SPEC.md doesn't say. Here it's the shortest one, at the anchor
  where that leaves the most room before a hazard.
- **Should a hazard's outline be allowed to cross itself?** SPEC.md doesn't say. Here it's refused,
  since points that are out of order would leave out part of a pond. That can't catch every slip in
  a pond with bays, where a wrong order may draw another good outline. Filling in every bay would,
  but it would also rule out safe tethers.

## Rules that must always hold
1. On the recommended tether, my puppy can get to every required point.
2. On the recommended tether, my puppy can't touch any hazard, even at full stretch.
3. No path goes through a solid obstacle.
4. The true length of the shortest path is within the bracket that's printed for it.
5. A comparison that's too close to settle counts against the tether.
6. If the brackets show that some tether works, I'm offered one.

## Other rules
- A tether is a whole number of units long, and at least 1.
- Just touching a hazard counts as reaching it. A need at exactly the tether's length is reached.
- The puppy's reach goes around obstacles as the tether does, and not through or over them.
- The puppy has no width, so any gap that's drawn is wide enough. Hazards don't block a path.
- An anchor with no way to any hazard is preferred to all others. Among equally good anchors, the
  shorter tether wins, and then the one that's listed first.
- An anchor or a need is refused if it's inside an obstacle, in a seam between two, or at a point
  where obstacles touch with open ground on two sides.
- A hazard may touch or surround an obstacle, but is refused if its outline goes inside one, since
  a mistyped hazard would otherwise look safely out of reach.
- A hazard is its outline and all of the ground that the outline winds around. It's refused if two
  sides cross, or if one ends partway along another, unless all of its points are in line. It may
  come back to a point that it has already listed.
- A line of the file ends at any of Unicode's line breaks, and so does a comment. They are LF, CR LF,
  CR, VT, FF, U+0085, U+2028 and U+2029.
- A name is one word with no comma. Anchors, needs and hazards can't share one, but obstacles can.
