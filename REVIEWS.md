# Reviews

## 2027-01-08, at 825202d
One bug, which is slowness. I found no wrong answer and no panic.

### Bug: a lawn among a hundred obstacles takes minutes
This is an 80-foot orchard of 100 trees, in inches, as README.md suggests for a finer answer:

    awk 'BEGIN {
      print "reach 24\nlawn grass 0,0 960,960\nneed water 100,150\nneed shade 300,320"
      print "hazard gate 960,400 960,448"
      for (i = 0; i < 100; i++) {
        x = 48 + 96 * (i % 10); y = 48 + 96 * int(i / 10)
        print "box tree " x "," y, x + 6 "," y + 6
      }
    }' > orchard.yard

**The right answer** is a stake at 156,286 with a tether of 148, and 428013 of 921021 spots that
work, in seconds. The lawn is within the limit, and README.md says that "a few hundred obstacles
take a few seconds". Its time for the largest lawn, ten seconds, is among 20 boxes, with no hint of
minutes among more. A throwaway C++ program for this yard, which also tries every spot on one core,
got the same count, stake, length and clearance in 5 seconds.

**The program** gave that answer after **3 minutes 32 seconds** of silence. With an anchor in place
of the lawn, it takes 0.08 seconds. Smaller lawns suffer too. A 40 by 35 foot garden in inches, with
180 fence pickets drawn, took 96 seconds, and I stopped a 60 by 50 foot one with 280 after 9 minutes.

### For the owner to decide
Each of these follows README.md or NOTES.md, but could hurt a puppy. A `;` stands for a new line.
1. **The line about cutting doesn't say that the next size up is dangerous.** The garden with
   `sizes 10 15 30` gets 19 and "No listed size fits here", just as if every size were too short.
   But 30 gets to the pond, and the ticket says that families round up by themselves. Should it say
   so? Should it add that 15 works at the tree?
2. **Rounding up may use nearly all of the room.** `reach 2; anchor post 0,0; need water 3,4;
   hazard pond 32,1; sizes 30` gets 30, which stops 0.015 short of the pond, where 5 would do. The
   figure is printed, but it's far finer than whole-number measurements. Should there be a margin?
3. **A gate on the far face of an open-ended fence gets no warning.** `reach 2;
   box fence 10,-20 11,20; anchor post 7,0; need water 0,0; hazard gate 11,-2 11,2` gets 7, and
   "30.223 short of gate", though the gate is 4 from the post. On the near face, no tether works.
4. **A misordered pond loses water with no warning.** `reach 1; anchor post 10,-2;
   need water 10,-7; hazard pond 0,0 20,0 20,20 10,10 0,20` rightly gets no tether. With `10,10`
   listed second, it gets 5, and "2.485 short of pond", though the real shore is 2 away.
5. **A pond that's traced one way and then back is hollow.** `reach 1; anchor post 10,10;
   need water 10,12; hazard pond 0,0 20,0 20,20 0,20 0,0 0,20 20,20 20,0` ties the puppy in the
   middle of it, "7.000 short of pond". This one is unlikely to be typed.

### What I tried
- The 22 given cases, which all pass.
- About 35,000 small random yards, crowded with obstacles that touch and overlap, against a model of
  my own that grows the obstacles by a hair and samples the hazards. Two differed, and in both the
  model had missed a joint that lay on the hazard.
- About 11,000 of those with a lawn and sizes, against an anchor at each spot: the count, the place,
  the length, the line about cutting, the clearance and the exit code.
- Sizes at each edge (just long enough, the last safe one, just touching a hazard, 0 and 1,000,001),
  empty and second lines, odd digits and spaces, and sizes with each kind of warning.
- Odd names and line breaks, the garden cut at every byte, the garden twice, its report as input, a
  link, a pipe, a folder, UTF-16 and a full disk.
- The largest coordinates and reach, a million sizes, 10,000 anchors, 20,000 lawns, and a million
  lawn points among 20 boxes. Each took under 15 seconds.
