# Puppy Tether Reach

This command tells you where to tie a puppy's tether, and how long it should be, so that the puppy
can get to its water and shade but not to the gate or the pond. You describe your yard in a text
file, and it measures the ways around the corners. It's meant for supervised yard time.

## A first yard

In examples/small.yard, a shed stands between the post and the water. Each point is written as X,Y.

    # In feet. The puppy can stretch 2 past the end of its tether.
    reach 2
    box shed 4,-2 8,3
    anchor post 0,0
    need water 10,0
    hazard gate 0,18 4,18

Build the program and run it from the top of this project:

    stet build -o tmp/tether
    tmp/tether examples/small.yard

It prints:

    Anchor post at 0,0
      Lengths 12 to 15 work: water takes 12, and gate rules out 16 and up.
      need    water  11.300 to 11.302  by way of 4,-2 then 8,-2
      hazard  gate   exactly 18.000    straight

    Use anchor post with a tether of length 12.
    At full stretch, the puppy stops at least 4.000 short of gate.

The advice is in the last two lines. Before you rely on it for your own yard, read the next section.

## What can mislead you

The advice is only as good as your drawing. Of these traps, only the two-point pond gets a warning,
and only if it's slanted.

- **There's no margin for bad measuring.** A tether works however little it stops short of a hazard,
  and rounding up to a size can leave the puppy only a hair short. Check that the "stops at least"
  figure is more than your measurements could be off by.
- **A gate on the far face of a fence with open ends is measured the long way round.** The program
  can't know which face you meant. Draw a gate on the puppy's side, or across a gap in the fence.
- **A hairline gap is a way through,** since the puppy is taken to have no width. Run a fence into a
  slanted wall, and not just up to it.
- **A pond that's given by two points is only a line,** though a box is written the same way. List
  every corner.
- **A pond with bays can be misordered unnoticed.** A wrong order may draw another good outline that
  leaves out some of its water, and bays aren't filled in. List the points in order around the edge.
- **A pond that's traced one way and then back is hollow.** Only its shore counts, so the puppy
  could be tied in the middle. Go around it just once.
- **A lawn with one need gets a stake beside it and a tether of 1.** List more needs to give the
  puppy space to move.

## Describing a yard

This is examples/garden.yard:

    # A back garden, in feet.
    reach 2

    box house 0,0 30,10
    box shed 14,18 20,24

    anchor porch 8,10
    anchor tree 11,22
    anchor post 27,20

    need water 4,12
    need shade 17,25

    hazard gate 40,12 40,16
    hazard pond 28,28 34,26 37,31 31,34

| Line | Meaning |
|-|-|
| `reach LENGTH` | How far the puppy can stretch past the end of its tether. Give exactly one. |
| `box NAME X,Y X,Y` | A solid rectangle, by two opposite corners. |
| `polygon NAME X,Y X,Y X,Y ...` | A solid convex shape. Build other shapes from pieces that touch or overlap. |
| `anchor NAME X,Y` | Where a tether could be tied, which may be on a wall. Give at least one anchor or lawn. |
| `lawn NAME X,Y X,Y` | A rectangle where a stake could go, by two opposite corners. It may be a strip or a point. |
| `need NAME X,Y` | A point that the puppy has to reach. Give at least one. |
| `hazard NAME X,Y ...` | A single point, a line such as a gate (two points), or an area such as a pond (more). |
| `sizes LENGTH ...` | The lengths that tethers are sold in: one or more, from 1 to 1,000,000, in any order. Give at most one such line. |

Lines can come in any order, and `#` starts a comment. Numbers are whole, all in one unit, and at
most 1,000,000 either side of zero. Use a smaller unit, such as inches, for a finer answer. The yard
has no edge unless you draw its fence as obstacles.

Obstacles that touch are sealed, even if they only share a corner, so a real gap has to be drawn as
a gap. An anchor or a need is refused if it's inside an obstacle, in the seam between two, or at a
point where obstacles touch with open ground on two sides.

List an area's points in order around its edge. A hazard is refused if its outline runs into itself,
goes inside an obstacle, or runs along a seam.

## Reading the answer

`tmp/tether examples/garden.yard` prints:

    Anchor porch at 8,10
      Lengths 19 to 25 work: shade takes 19, and pond rules out 26 and up.
      need    water  4.472 to 4.473    straight
      need    shade  18.393 to 18.395  by way of 14,24
      hazard  gate   32.062 to 32.063  straight
      hazard  pond   27.228 to 27.230  by way of 20,18

    Anchor tree at 11,22
      Lengths 13 to 16 work: water takes 13, and pond rules out 17 and up.
      need    water  12.206 to 12.207  straight
      need    shade  6.767 to 6.769    by way of 14,24
      hazard  gate   31.076 to 31.077  by way of 14,18
      hazard  pond   18.165 to 18.167  by way of 14,24

    Anchor post at 27,20
      No length works: water takes 25, but pond rules out 6 and up.
      need    water  24.351 to 24.352  straight
      need    shade  11.224 to 11.226  by way of 20,24
      hazard  gate   13.601 to 13.602  straight
      hazard  pond   7.905 to 7.906    straight

    Use anchor porch with a tether of length 19.
    At full stretch, the puppy stops at least 6.228 short of pond.

Each distance is along the shortest path that a taut tether could take. It's given as a *bracket*,
a pair of numbers that the true length lies between. A need is judged by the top of its bracket and
a hazard by the bottom, so a close call counts against the tether. The tether alone has to get to
each need, and the puppy's reach counts toward hazards only.

*Room* is how far the puppy stops short of the nearest hazard, and is unlimited if no hazard can be
reached. The recommendation is the shortest length that works, at the anchor where that leaves the
most room. Ties go to the shorter tether, and then to the earlier anchor. A `sizes` line may then
round that length up, as described below.

`by way of` lists the points where a path changes direction, and not the corners that it only
brushes past.

A recommendation ends with a warning if the yard has no hazard line:

    No hazard is listed, so this tether wasn't checked against any.

Otherwise it ends with one for each hazard that's closed off from its anchor, such as a gate on the
outer face of a closed fence:

    Check where gate is drawn: it's closed off from post, so it doesn't limit this tether.

Last of all comes one for each hazard that's given by just two points that differ in both X and Y:

    Check pond: it's taken as a line, not an area. For an area, list every corner.

With no file, or `-`, the program reads standard input. It exits with 0 if a tether works, 1 if none
does, 2 if the yard can't be read, and 3 if the output can't be written, or 141 if that's because a
pipe was closed.

## Getting a length that the shop sells

List the sizes that you can buy, and the length is rounded up to the shortest one that's at least as
long. With `sizes 10 15 20 30`, the garden gets:

    Use anchor porch with a tether of length 20.
    At full stretch, the puppy stops at least 5.228 short of pond.

A size doesn't fit if it's too short, or if it would let the puppy touch a hazard. If none fits, the
length isn't rounded. With `sizes 10 15 30`, the garden gets:

    Use anchor porch with a tether of length 19.
    No listed size fits here, so have the tether cut to length.
    Don't round up to 30: the puppy could get to pond.
    At full stretch, the puppy stops at least 6.228 short of pond.

The third line names the shortest size that's long enough. It's left out if all are too short.

Sizes never change where the tether is tied, even if one would work elsewhere, as 15 would at the
tree. Nor do they change the sections above the recommendation, the warnings or the exit code.

## Finding where to put a stake

Give the ground as a lawn, and the program finds the place. This is examples/lawn.yard:

    # The same garden with only its post, and the grass where a stake could go.
    reach 2

    box house 0,0 30,10
    box shed 14,18 20,24

    anchor post 27,20
    lawn grass 0,10 40,35

    need water 4,12
    need shade 17,25

    hazard gate 40,12 40,16
    hazard pond 28,28 34,26 37,31 31,34

`tmp/tether examples/lawn.yard` prints:

    Anchor post at 27,20
      No length works: water takes 25, but pond rules out 6 and up.
      need    water  24.351 to 24.352  straight
      need    shade  11.224 to 11.226  by way of 20,24
      hazard  gate   13.601 to 13.602  straight
      hazard  pond   7.905 to 7.906    straight

    Lawn grass, best spot 8,21
      Spots that work: 337 of 1041.
      Lengths 10 to 19 work: shade takes 10, and pond rules out 20 and up.
      need    water  9.848 to 9.849    straight
      need    shade  9.870 to 9.872    by way of 14,24
      hazard  gate   32.784 to 32.786  by way of 14,18
      hazard  pond   21.268 to 21.270  by way of 14,24

    Put a stake in grass at 8,21, with a tether of length 10.
    At full stretch, the puppy stops at least 9.268 short of pond.

A lawn's *spots* are its whole-number points, edges included, at which an anchor would be accepted.
Each is judged just as an anchor there would be. Lawns block nothing, and may overlap obstacles,
hazards and each other. A lawn with no spot is refused, and so is one that takes the lawns past
1,000,000 points in all, counting those that aren't spots.

A spot's room is measured on the shortest tether that gets to every need, and may be negative. Of
the spots that can get to every need, the lawn's *pick* is the one with:
1. The most room, rounded up to a whole unit, since a hair's more isn't worth a far longer tether.
2. The shorter tether.
3. The most room, unrounded.
4. The least X, and then the least Y.

If no spot works, the pick is shown as the `nearest miss`, so that you can see what to move. If no
spot can get to every need, the heading says so, and only the count follows.

The recommendation is chosen among the anchors and the picks, with room unrounded. On a full tie an
anchor beats a lawn, and an earlier lawn beats a later one. A stake gets the same warnings as an
anchor.

## How long it takes

With anchors alone, time grows with the cube of the number of corners, and a few hundred obstacles
take a few seconds.

A large lawn takes longer. These times are for one core, and lawns in inches with two needs and a
gate. An 80-foot square has 923,521 points, which is near the limit.

| Lawn | With | Seconds |
|-|-|-:|
| 80 by 80 feet | 20 boxes | 1.5 |
| 80 by 80 feet | 20 boxes, and 100 shrubs as hazards | 2 |
| 80 by 80 feet | 20 boxes, and a pond of 200 points | 4 |
| 80 by 80 feet | 20 boxes, and 30 more needs | 7 |
| 80 by 80 feet | 100 trees | 6 |
| 80 by 80 feet | 100 trees, a house, the shrubs and the pond | 8 |
| 80 by 80 feet | 400 trees | 35 |
| 40 by 35 feet | 180 pickets | 1.5 |
| 60 by 50 feet | 280 pickets | 6 |

Most of the time goes on the lawns' points, so a unit that's twice as large takes about a quarter as
long. Each point's time grows with the number of needs times the number of obstacles' corners, and
faster than that where obstacles are crowded enough to block most straight lines. A hazard adds
about as much as a corner does, and the nearest ones add for each of their points. The 100 trees
take 25 MB, and the 280 pickets 65 MB.

## What's proved, and what's tested

A rule that's proved holds for every yard, while one that's tested has only been tried on some.

The proofs are about *taut paths* (src/taut.stet). Such a path is made of clear, straight legs, and
turns only at corners that it grazes. It meets a hazard square on, at one of the hazard's points, or
at an obstacle's corner. That no other way is shorter than the best taut path is a fact of geometry
which is **only tested, and staying clear of hazards depends on it.**

**These rules are proved** of the answers that the program works out. Reading the yard and printing
the answers are only tested, except where a rule speaks of the report. What's said of an anchor
holds for a lawn's pick too.
- **Paths.** Each is unbroken from its anchor, and ends at its required point or on its hazard. No
  point of it is inside an obstacle. Between its two ends it never slips between obstacles that
  touch, either along a leg or at a turn.
- **Brackets.** The path is no longer than the top of its bracket. No taut path to that place is
  shorter than the bottom, and the bottom is some taut path's length with each leg rounded down to a
  thousandth. A place is only called closed off if no taut path gets there.
- **The recommended tether** is long enough to walk a path to every required point. With the puppy's
  reach added, it's shorter than every taut path to every hazard, by at least the "stops at least"
  figure. That holds whether or not it was rounded up to a size.
- **An anchor's lengths.** Its shortest and longest are exactly those that its brackets allow, and
  are put down to the farthest need and the nearest hazard.
- **The choice of place.** If any of the places that are compared works, a tether is recommended.
  It's at the one that leaves the most room before a hazard, before any rounding up to a size. Ties
  go to the shorter tether, and then to the earlier place. That the places compared are all of the
  anchors and then all of the picks, each in the file's order, is only tested.
- **Sizes.** When sizes are listed, the length is the shortest of them that works at the recommended
  place. If none does, it's the shortest length that works there, and the report says to have the
  tether cut. If some size is long enough, the next line says not to round up to the shortest such,
  and names the nearest hazard. Sizes play no part in comparing the places.
- **Lawns.** A lawn's spots are just those of its points that pass an anchor's test for open ground,
  each once. Its count of spots that work is exact. If any spot can get to every need, the lawn has
  a pick, which is the first of those spots in the order above. A stake is only recommended at a
  spot of the lawn that's named, and if any spot of any lawn works, a tether is recommended.
- **Hazards that are closed off.** The report says "the puppy can't get to any hazard" of an anchor
  only if a hazard is listed, and no taut path leads from there to any of them. A report that
  recommends a tether ends with its warnings. Where hazards are listed, those call each hazard
  closed off that no taut path leads to from that anchor, and no other.

**These are checked on every run,** by checks that are proved to be enough. A yard that fails one is
refused.
- An obstacle is the convex shape that was given: none of the given points is left outside it, and
  each given side runs along one of its own. That its corners are all given points is proved.
- No side of a hazard goes inside an obstacle.

**These are only tested.**
- No way is shorter than the best taut path. Distances are compared with a separate, plain model on
  3,200 random yards. They have up to three anchors, polygons of up to eight corners, concave ponds,
  coordinates in the hundreds of thousands, and gaps of less than a unit.
- The command finishes without crashing, and src/main.stet passes the right values from one proved
  step to the next.
- The little arithmetic that the proofs share with the code is right. That's `side` and the vector
  operations in src/geometry.stet, and the thousand steps to a unit in src/lengths.stet.
- The test for open ground refuses an anchor or a need that's inside an obstacle or just where two
  touch. It also decides what's a spot. A fence of pieces relies on it, since a tether tied at such
  a joint could leave on either side. It's compared with the model on a small grid, and tried on
  very narrow angles. Whole fences are compared with a flood fill.
- Every convex obstacle is accepted. All outlines of up to six points on a 3 by 3 grid are tried.
- A hazard is refused if it runs along a seam. That's compared with the model, and 120 buildings in
  pieces are each compared with the whole on 300 hazards.
- A convex pond whose points are out of order is either refused or keeps all of its water.
- Sizes change nothing in the anchors' and lawns' sections.
- The file is read as it's written. That includes the sizes, making a box or a lawn from its two
  corners, and refusing a lawn that has no spot or too many points.
- The rest of the report is right, and so is the exit code. That includes every printed name and
  number, the wording and order of the lines, the warning when no hazard is listed, which hazards
  are said to be taken as lines, and leaving out the lines about cutting and rounding up when they
  aren't needed. For 2,700 random yards, each sentence of advice is worked out again from the
  printed tables. For 500 with lawns and 600 with sizes, the whole report is worked out again, with
  an anchor put at each spot.

## Changing the program

Start at src/main.stet. It reads the yard (src/yard.stet), measures from each anchor
(src/survey.stet), searches the lawns (src/stakes.stet), chooses a tether (src/advice.stet) and puts
it all into words (src/report.stet). The claims use the terms in src/taut.stet and src/ways.stet.

A module's tests are beside it, those of the whole command are in src/command/, and the scripts in
test/ try large yards. These two commands check everything. The scripts' time limits are for the
optimized build that `--thorough` gives them.

    stet prove --thorough
    stet test --thorough --scripts
