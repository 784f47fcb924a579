#!/bin/sh
# Tries the built program, $PROGRAM, on each exit code and on large yards with anchors.
set -eu
. "$(dirname "$0")/helpers.sh"

printf 'reach 1\nanchor post 0,0\nneed water 3,4\nhazard gate 9,-2 9,2\n' > small
expect_exit 0 "$PROGRAM" small
expect_text out 'Use anchor post with a tether of length 5.'

{ cat small; echo 'hazard pond 0,-6'; } > unsafe
expect_exit 1 "$PROGRAM" - < unsafe
expect_text out 'No tether works at any anchor.'

expect_exit 2 "$PROGRAM" missing
expect_text err 'no such file or folder'

expect_exit 3 sh -c '"$PROGRAM" small >&-'
expect_text err 'the output is incomplete'

# Every size that can be listed, longest first, but for the 5 that the water takes.
{ cat small; printf 'sizes '; seq 1000000 -1 1 | grep -vx 5 | tr '\n' ' '; } > shop
expect_exit 0 "$PROGRAM" shop
expect_text out 'Use anchor post with a tether of length 6.'
expect_text out 'the puppy stops at least 2.000 short of gate.'

# A slalom of 500 walls. Each is 1 thick, and the way to the next is the long side of a 3-4-5
# triangle, so the water is 6 * 500 + 5 away.
awk 'BEGIN {
  print "reach 0\nanchor post -3,0\nneed water 2000,4\nhazard gate 2001,-9 2001,9"
  for (i = 0; i < 500; i++) {
    print "box wall " 4 * i "," (i % 2 ? 0 : 4), 4 * i + 1 "," (i % 2 ? 1000000 : -1000000)
  }
}' > slalom
expect_exit 1 "$PROGRAM" slalom
expect_text out 'No length works: water takes 3005, but gate rules out 3004 and up.'

# An orchard of 400 trees that spans the whole grid, in which most corners can see many others.
awk 'BEGIN {
  print "reach 1000\nneed water 0,0\nhazard road 1000000,-1000000 999999,1000000"
  for (i = 0; i < 20; i++) print "anchor post" i, 40000 * i ",0"
  for (i = 0; i < 400; i++) {
    x = -990000 + 99000 * (i % 20) + i * 7919 % 30000
    y = -985000 + 99000 * int(i / 20) + i * 104729 % 30000
    print "box tree " x "," y, x + 900 "," y + 700
  }
}' > orchard
expect_exit 0 "$PROGRAM" orchard
expect_text out 'Use anchor post0 with a tether of length 1.'

# 5,000 hazards outside a closed fence, each of which gets a closing line.
awk 'BEGIN {
  print "reach 2\nanchor post 26,10\nneed water 20,2"
  print "box s -1,-1 31,0\nbox n -1,20 31,21\nbox w -1,0 0,20\nbox e 30,0 31,20"
  for (i = 0; i < 5000; i++) print "hazard well" i, 40 + i ",10"
}' > wells
expect_exit 0 "$PROGRAM" wells
seq -f "Check where well%g is drawn: it's closed off from post, so it doesn't limit this tether." \
  0 4999 > warnings
tail -n 5000 out | cmp - warnings
