#!/bin/sh
# Checks that a poster of long, thin triangles isn't much slower when they run diagonally.
set -eu

awk 'BEGIN {
  print "frame 0 0 -100 2000 2000 0\nexaggerate 5\nmaterial bed #4080c0 20%"
  for (k = 1; k <= 10; k++) for (x = 0; x < 2000; x++) {
    a = 3 * sin(x / 100) - 9 * k; b = 3 * sin((x + 1) / 100) - 9 * k
    print "triangle bed", x, 0, a, x + 1, 0, b, x + 1, 2000, b
    print "triangle bed", x, 0, a, x, 2000, a, x + 1, 2000, b
  }
}' > beds.scene

# Prints the milliseconds of processor time, which other scripts disturb less than the clock's.
timed() {
  python3 -c '
import os, subprocess, sys
subprocess.run(sys.argv[1:], check=True)
print(round(1000 * os.times().children_user))' "$@"
}

draw_from() {
  timed "$PROGRAM" draw beds.scene --view view.png --map map.png \
    --width 14000 --height 10000 --elevation 45 --bearing "$1" 2> summary
}

# The files and the summary are those from when a tile was given triangles by their bounds alone.
upright=$(draw_from 180)
test "$(cat view.png map.png summary | cksum)" = '2063138753 16916269'
diagonal=$(draw_from 135)
test "$(cat view.png map.png summary | cksum)" = '2330012292 16966833'

echo "upright: $upright ms, diagonal: $diagonal ms"
test "$diagonal" -le $((3 * upright))
