# Puppy Tether Reach

Works out what a tethered puppy can reach around the corners of a yard, and picks an anchor and a
length that get it to what it needs and keep hazards out of range. It's for supervised yard time,
and is only as good as your measurements.

    stet build -o tmp/tether
    tmp/tether examples/garden.yard

With no file, or `-`, it reads standard input. It exits with 0 if a tether works, 1 if none does,
2 if the yard can't be read, and 3 if the output can't be written.

## Describing a yard

This is examples/garden.yard:

    # A back garden, in feet.
    reach 2

    box house 0,0 30,10
    box shed 14,18 20,24

    anchor porch 8,10
    anchor tree 11,22
    anchor post 27,20

    need water 4,12
    need shade 17,25

    hazard gate 40,12 40,16
    hazard pond 28,28 34,26 37,31 31,34

| Line | Meaning |
|-|-|
| `reach LENGTH` | How far the puppy can stretch past the end of its tether. Give exactly one. |
| `box NAME X,Y X,Y` | A solid rectangle, by two opposite corners. |
| `polygon NAME X,Y X,Y X,Y ...` | A solid convex shape. Build other shapes from pieces that touch or overlap. |
| `anchor NAME X,Y` | Where a tether could be tied, which may be on a wall. Give at least one. |
| `need NAME X,Y` | A point that the puppy has to reach. Give at least one. |
| `hazard NAME X,Y ...` | A spot (one point), a line such as a gate (two), or an area such as a pond (more). |

Lines can come in any order, and `#` starts a comment. Numbers are whole, all in one unit, and at
most 1,000,000 either side of zero. Use a smaller unit, such as inches, for a finer answer. The yard
has no edge unless you draw its fence as obstacles.

## Reading the answer

    Anchor porch at 8,10
      Lengths 19 to 25 work: shade takes 19, and pond rules out 26 and up.
      need    water  4.472 to 4.473    straight
      need    shade  18.393 to 18.395  by way of 14,24
      hazard  gate   32.062 to 32.063  straight
      hazard  pond   27.228 to 27.230  by way of 20,18

    Anchor tree at 11,22
      Lengths 13 to 16 work: water takes 13, and pond rules out 17 and up.
      need    water  12.206 to 12.207  straight
      need    shade  6.767 to 6.769    by way of 14,24
      hazard  gate   31.076 to 31.077  by way of 14,18
      hazard  pond   18.165 to 18.167  by way of 14,24

    Anchor post at 27,20
      No length works: water takes 25, but pond rules out 6 and up.
      need    water  24.351 to 24.352  straight
      need    shade  11.224 to 11.226  by way of 20,24
      hazard  gate   13.601 to 13.602  straight
      hazard  pond   7.905 to 7.906    straight

    Use anchor porch with a tether of length 19.
    At full stretch, the puppy stops at least 6.228 short of pond.

Each distance is along the shortest taut path, and is a bracket that holds the true length. A need
is judged by the top of its bracket and a hazard by the bottom, so a close call counts against the
tether. The puppy's reach counts toward hazards only. The recommendation is the shortest length that
works, at the anchor where that leaves the most room before a hazard.

Time grows with the cube of the number of corners. A few hundred obstacles take a few seconds.

## What's proved, and what's tested

Proved, for the yard as it was read:
- Every path that's found is unbroken from its anchor, and no point of it is inside any one
  obstacle. A path to a required point ends there, and is no longer than the top of its bracket.
- The recommended length is at least the top of every required point's bracket. With the puppy's
  reach added, it's still below the bottom of every hazard's.
- It's the shortest such length at its anchor, and if any anchor has one, a tether is recommended.
- Each straight leg's true length is within its bracket, and no route over the legs that were found
  is shorter than the bottom of the bracket that the search gives it.

Only tested:
- That the legs that were found include the shortest way to each place, and to the nearest part of
  each hazard. **Staying clear of hazards depends on this.** It's compared with a separate, plain
  model on crowded random yards.
- That no path slips between obstacles that touch, which the same model checks.
- Reading the file, choosing among anchors that work, the room that's left, and the printed report.
