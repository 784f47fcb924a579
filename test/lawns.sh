#!/bin/sh
# Tries the built program, $PROGRAM, on large lawns. README.md gives times for those in inches.
set -eu
. "$(dirname "$0")/helpers.sh"

# Checks the count and the advice for the yard on standard input. The limit is on processor time,
# so that it doesn't matter what else the machine is running.
expect_in_time() {
  name=$1
  shift
  (ulimit -t 30 && exec "$PROGRAM") > "$name" || { echo "$name: failed, or took over 30 s"; exit 1; }
  for line in "$@"; do expect_text "$name" "$line"; done
}

lawn() {
  printf 'reach 24\nlawn grass 0,0 960,960\nneed water 100,150\nneed shade 300,320\n'
  echo 'hazard gate 960,400 960,448'
}

trees() {
  awk 'BEGIN {
    for (i = 0; i < 100; i++) {
      x = 48 + 96 * (i % 10); y = 48 + 96 * int(i / 10)
      print "box tree " x "," y, x + 6 "," y + 6
    }
  }'
}

beds() {
  awk 'BEGIN {
    for (i = 0; i < 20; i++) {
      x = 48 + 180 * (i % 5); y = 48 + 120 * int(i / 5)
      print "box bed " x "," y, x + 12 "," y + 12
    }
  }'
}

# A hundred square shrubs in five rows, by the first one's X and Y and the steps between them.
yews() {
  awk -v left="$1" -v bottom="$2" -v across="$3" -v up="$4" 'BEGIN {
    for (i = 0; i < 100; i++) {
      x = left + across * (i % 20); y = bottom + up * int(i / 20)
      print "hazard yew" i, x "," y, x + 12 "," y, x + 12 "," y + 12, x "," y + 12
    }
  }'
}

# A round pond of 200 points, by its middle.
pond() {
  awk -v x="$1" -v y="$2" 'BEGIN {
    printf "hazard pond"
    for (i = 0; i < 200; i++) {
      angle = i * 6.2831853 / 200
      printf " %d,%d", x + 150 * cos(angle) + 0.5, y + 150 * sin(angle) + 0.5
    }
    print ""
  }'
}

# A garden of 60 by 50 feet, with 280 pickets around it.
picket_garden() {
  printf 'reach 24\nlawn grass 0,0 720,600\nneed water 100,150\nneed shade 200,220\n'
  echo 'hazard gate 720,200 720,248'
  awk 'BEGIN {
    for (x = 0; x < 720; x += 9) {
      print "box picket " x ",-1", x + 4 ",0\nbox picket " x ",600", x + 4 ",601"
    }
    for (y = 0; y < 600; y += 10) {
      print "box picket -1," y, "0," y + 4 "\nbox picket 720," y, "721," y + 4
    }
  }'
}

# It closes half of the lawn off from the needs.
pen() {
  printf 'box fence 500,-10 502,970\nbox fence -10,-10 -5,970\n'
  printf 'box fence -10,-10 500,-5\nbox fence -10,965 500,970\n'
}

house() { echo 'box house 150,400 800,420'; }

# A square lawn with this many points a side, among 20 boxes of 3 by 3 that each bury 4 of them.
# The gate is beyond the lawn's east edge, so the best spot is just west of the water.
field() {
  awk -v side="$1" 'BEGIN {
    print "reach 2\nlawn grass 0,0 " side - 1 "," side - 1
    print "need water 5,1\nhazard gate 5000,0 5000,9"
    for (i = 0; i < 20; i++) {
      x = 10 + int(side / 21) * i
      y = 10 + int(side / 21) * (i * 7 % 20)
      print "box bed " x "," y, x + 3 "," y + 3
    }
  }'
}

{ lawn; trees; } | expect_in_time orchard \
  'Spots that work: 428013 of 921021.' \
  'Put a stake in grass at 156,286, with a tether of length 148.' \
  'the puppy stops at least 640.067 short of gate.'

{ lawn; beds; yews 20 700 46 50; } | expect_in_time yews \
  'Spots that work: 199383 of 921101.' \
  'Put a stake in grass at 281,139, with a tether of length 182.' \
  'the puppy stops at least 355.200 short of yew6.'

{ lawn; beds; pond 700 750; } | expect_in_time pond \
  'Spots that work: 241755 of 921101.' \
  'Put a stake in grass at 208,224, with a tether of length 133.' \
  'the puppy stops at least 413.014 short of pond.'

picket_garden | expect_in_time pickets \
  'Spots that work: 226419 of 433320.' \
  'Put a stake in grass at 125,220, with a tether of length 75.' \
  'the puppy stops at least 496.000 short of gate.'

{ lawn; trees; pen; } | expect_in_time pen \
  'Spots that work: 480211 of 920060.' \
  'Put a stake in grass at 193,243, with a tether of length 132.'

{ lawn; trees; house; yews 20 550 48 96; pond 700 -160; } | expect_in_time 'all together' \
  'Spots that work: 122735 of 908690.' \
  'Put a stake in grass at 254,171, with a tether of length 156.' \
  'the puppy stops at least 222.260 short of yew3.'

field 200 | expect_in_time 'small field' 'Spots that work: 39920 of 39920.'

field 1000 | expect_in_time 'largest field' \
  'Spots that work: 999920 of 999920.' \
  'Put a stake in grass at 4,1, with a tether of length 1.'

{ field 1000; echo 'lawn tuft -1,-1 -1,-1'; } > too_large
expect_exit 2 "$PROGRAM" too_large
expect_text err 'line 25: tuft takes the lawns past 1,000,000 points'
