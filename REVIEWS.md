# Reviews

## 2027-01-08, at 825202d
One bug, which is slowness. I found no wrong answer and no panic.

### Bug: a lawn among a hundred obstacles takes minutes
This is an 80-foot orchard of 100 trees, in inches, as README.md suggests for a finer answer:

    awk 'BEGIN {
      print "reach 24\nlawn grass 0,0 960,960\nneed water 100,150\nneed shade 300,320"
      print "hazard gate 960,400 960,448"
      for (i = 0; i < 100; i++) {
        x = 48 + 96 * (i % 10); y = 48 + 96 * int(i / 10)
        print "box tree " x "," y, x + 6 "," y + 6
      }
    }' > orchard.yard

**The right answer** is a stake at 156,286 with a tether of 148, and 428013 of 921021 spots that
work, in seconds. The lawn is within the limit, and README.md says that "a few hundred obstacles
take a few seconds". Its time for the largest lawn, ten seconds, is among 20 boxes, with no hint of
minutes among more. A throwaway C++ program for this yard, which also tries every spot on one core,
got the same count, stake, length and clearance in 5 seconds.

**The program** gave that answer after **3 minutes 32 seconds** of silence. With an anchor in place
of the lawn, it takes 0.08 seconds. Smaller lawns suffer too. A 40 by 35 foot garden in inches, with
180 fence pickets drawn, took 96 seconds, and I stopped a 60 by 50 foot one with 280 after 9 minutes.

### For the owner to decide
Each of these follows README.md or NOTES.md, but could hurt a puppy. A `;` stands for a new line.
1. **The line about cutting doesn't say that the next size up is dangerous.** The garden with
   `sizes 10 15 30` gets 19 and "No listed size fits here", just as if every size were too short.
   But 30 gets to the pond, and the ticket says that families round up by themselves. Should it say
   so? Should it add that 15 works at the tree?
2. **Rounding up may use nearly all of the room.** `reach 2; anchor post 0,0; need water 3,4;
   hazard pond 32,1; sizes 30` gets 30, which stops 0.015 short of the pond, where 5 would do. The
   figure is printed, but it's far finer than whole-number measurements. Should there be a margin?
3. **A gate on the far face of an open-ended fence gets no warning.** `reach 2;
   box fence 10,-20 11,20; anchor post 7,0; need water 0,0; hazard gate 11,-2 11,2` gets 7, and
   "30.223 short of gate", though the gate is 4 from the post. On the near face, no tether works.
4. **A misordered pond loses water with no warning.** `reach 1; anchor post 10,-2;
   need water 10,-7; hazard pond 0,0 20,0 20,20 10,10 0,20` rightly gets no tether. With `10,10`
   listed second, it gets 5, and "2.485 short of pond", though the real shore is 2 away.
5. **A pond that's traced one way and then back is hollow.** `reach 1; anchor post 10,10;
   need water 10,12; hazard pond 0,0 20,0 20,20 0,20 0,0 0,20 20,20 20,0` ties the puppy in the
   middle of it, "7.000 short of pond". This one is unlikely to be typed.

### What I tried
- The 22 given cases, which all pass.
- About 35,000 small random yards, crowded with obstacles that touch and overlap, against a model of
  my own that grows the obstacles by a hair and samples the hazards. Two differed, and in both the
  model had missed a joint that lay on the hazard.
- About 11,000 of those with a lawn and sizes, against an anchor at each spot: the count, the place,
  the length, the line about cutting, the clearance and the exit code.
- Sizes at each edge (just long enough, the last safe one, just touching a hazard, 0 and 1,000,001),
  empty and second lines, odd digits and spaces, and sizes with each kind of warning.
- Odd names and line breaks, the garden cut at every byte, the garden twice, its report as input, a
  link, a pipe, a folder, UTF-16 and a full disk.
- The largest coordinates and reach, a million sizes, 10,000 anchors, 20,000 lawns, and a million
  lawn points among 20 boxes. Each took under 15 seconds.

## 2027-01-08, a second review, at 067f61c
One bug, which is slowness again, but with few obstacles. I found no wrong answer and no panic. The
code hasn't changed since the review above, so its bug and its questions are still open.

### Bug: a lawn with many hazards takes a minute or more, even among 20 boxes
This is an 80-foot garden in inches, with 20 boxes and 100 poisonous shrubs:

    awk 'BEGIN {
      print "reach 24\nlawn grass 0,0 960,960\nneed water 100,150\nneed shade 300,320"
      print "hazard gate 960,400 960,448"
      for (i = 0; i < 20; i++) {
        x = 48 + 180 * (i % 5); y = 48 + 120 * int(i / 5)
        print "box bed " x "," y, x + 12 "," y + 12
      }
      for (i = 0; i < 100; i++) {
        x = 20 + 46 * (i % 20); y = 700 + 50 * int(i / 20)
        print "hazard yew" i, x "," y, x + 12 "," y, x + 12 "," y + 12, x "," y + 12
      }
    }' > yews.yard

**The right answer** is a stake at 281,139 with a tether of 182, and 199383 of 921101 spots that
work, in seconds. README.md says that among 20 boxes the largest lawn "takes about ten seconds", and
doesn't say that hazards add to that. A throwaway C++ program for this yard, which also tries every
spot on one core, got the same count, stake, length and clearance in 2 seconds.

**The program** gave that answer after **1 minute 42 seconds** of silence. Without the shrubs it
takes 11 seconds. With 20 eight-sided shrubs in their place it takes 58, and with one pond of 200
points, 60. So time this yard too when the orchard above is fixed.

### For the owner to decide
None of these breaks a rule in README.md or NOTES.md, but each could hurt a puppy. A `;` stands for
a new line.
1. **A lawn with one need gets a tether too short to use.** `reach 24; lawn grass 0,0 240,240;
   need water 120,120; hazard gate 240,100 240,140`, in inches, gets a stake an inch from the bowl
   and a tether one inch long. With `sizes 120 180`, the family is told to have it cut to that inch,
   though 120 works from 60,120 on the same lawn. Should there be a least length?
2. **A pond that's given by two opposite corners, as a box or a lawn is, is only its diagonal.**
   `reach 2; anchor post 22,-2; need water 22,-10; hazard pond 0,0 20,20` gets 8, and "6.970 short
   of pond". With all four corners, the shore is 2.828 away and no tether works. Should the report
   say whether it took each hazard as a spot, a line or an area?
3. **A hairline gap counts as a way to the water.** A fence that's drawn up to a slanted wall often
   can't meet it at a whole-number point. `reach 2; polygon house 0,0 30,1 30,20 0,20;
   box fence 1,-30 2,0; anchor post -3,-2; need water 6,-2; hazard gate -20,0` gets 10, through a
   gap of 0.03. The way around takes 58. Should README.md say to run a fence into its wall, or
   should there be a warning?
4. **A hazard with no name loses its first point if that point's comma is mistyped.** `reach 2;
   anchor post 0,0; need water 0,8; hazard 4.0 20,0` gets 8, and "10.000 short of 4.0", though the
   line that was meant is 4 from the post. It takes both slips, and the name in the report is odd.
5. **A hazard can run through a building along the seam between its pieces.** `reach 2;
   box house 0,0 30,5; box porch 0,5 30,10; anchor post 15,0; need water 15,-8;
   hazard gate 0,5 30,5` is accepted, and measured to the gate's ends. It's refused as going inside
   an obstacle if the building is one box, or if `15,5` is listed too. So this typo goes unnoticed.

### What I tried
- About 12,000 random yards of touching and overlapping obstacles, each against itself redrawn:
  mirrored, shuffled and moved to the grid's edge; turned to a slant and enlarged; with obstacles
  cut into triangles; with anchors and needs swapped; with needs as hazards; and with a point added
  halfway along each side. The distances always agreed. The only difference was item 5, in 903.
  In the rest, I also checked that each "by way of" to a need has a length within its bracket.
- Other ways to be large, with no big lawn: 300 trees with up to 32 corners each, 300 trees with 300
  anchors, hazards or tiny lawns, 300 pickets, and a pond of 10,000 points. Each took under 10
  seconds. The lawn above with 30 more needs in place of its shrubs took 24.
- Names in several scripts, with joiners, emoji and direction marks; signs, zeros, overflow and
  other spellings of a point; a wrapped line; and a byte order mark or Ctrl-Z in the wrong place.
- Odd arguments, a file name that isn't UTF-8, closed input, and the report appended to its yard.
