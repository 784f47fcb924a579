#!/bin/sh
# Tries the built program, $PROGRAM, on large lawns in inches. README.md gives their times.
set -eu

# Checks the count and the advice for the yard on standard input. The limit is on processor time,
# so that it doesn't matter what else the machine is running.
expect_in_time() {
  name=$1
  shift
  (ulimit -t 30 && exec "$PROGRAM") > out || { echo "$name: failed, or took over 30 s"; exit 1; }
  for line in "$@"; do
    grep -qF -- "$line" out || { echo "$name: expected '$line', but got: $(cat out)"; exit 1; }
  done
}

lawn() {
  printf 'reach 24\nlawn grass 0,0 960,960\nneed water 100,150\nneed shade 300,320\n'
  echo 'hazard gate 960,400 960,448'
}

trees() {
  awk 'BEGIN {
    for (i = 0; i < 100; i++) {
      x = 48 + 96 * (i % 10); y = 48 + 96 * int(i / 10)
      print "box tree " x "," y, x + 6 "," y + 6
    }
  }'
}

beds() {
  awk 'BEGIN {
    for (i = 0; i < 20; i++) {
      x = 48 + 180 * (i % 5); y = 48 + 120 * int(i / 5)
      print "box bed " x "," y, x + 12 "," y + 12
    }
  }'
}

# A hundred square shrubs in five rows, by the first one's X and Y and the steps between them.
yews() {
  awk -v left="$1" -v bottom="$2" -v across="$3" -v up="$4" 'BEGIN {
    for (i = 0; i < 100; i++) {
      x = left + across * (i % 20); y = bottom + up * int(i / 20)
      print "hazard yew" i, x "," y, x + 12 "," y, x + 12 "," y + 12, x "," y + 12
    }
  }'
}

{ lawn; trees; } | expect_in_time orchard \
  'Spots that work: 428013 of 921021.' \
  'Put a stake in grass at 156,286, with a tether of length 148.' \
  'the puppy stops at least 640.067 short of gate.'

{ lawn; beds; yews 20 700 46 50; } | expect_in_time yews \
  'Spots that work: 199383 of 921101.' \
  'Put a stake in grass at 281,139, with a tether of length 182.' \
  'the puppy stops at least 355.200 short of yew6.'
