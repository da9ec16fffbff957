#!/bin/sh
# Checks the spec's rules on an island of a million triangles, and then the limits on size.
set -eu
. "$(dirname "$0")/helpers.sh"

"$PROGRAM" sample --detail 150 > island.scene
draw first island.scene

# The defaults are those in README.md.
draw spelled island.scene --width 1600 --height 1200 --bearing 155 --elevation 15 \
  --tile 64 --pool 24576
cmp first.png spelled.png
cmp first-map.png spelled-map.png

# Reordering the triangles changes nothing. Sorting by a coordinate interleaves the surfaces.
LC_ALL=C sort -k 4 island.scene | draw reordered -
cmp first.png reordered.png
cmp first-map.png reordered-map.png

# The view is the same with no splits, and with the smallest pool that will do.
draw roomy island.scene --tile 1024 --pool 16777216
grep -q 'Tiles split: 0\.' roomy.log
cmp first.png roomy.png
needed=$(sed 's/.* has \([0-9]*\) layers.*/\1/' first.log)
draw tight island.scene --pool "$needed"
cmp first.png tight.png

# With one entry less, nothing is written.
code=0
draw starved island.scene --pool $((needed - 1)) || code=$?
test "$code" = 1
grep -q -- "needs --pool $needed or more" starved.log
test ! -e starved.png

# Surfaces that are buried in the basalt change nothing.
cat island.scene - <<END | draw buried -
triangle salty_intake  -600 -600 -96  600 -600 -96  0 600 -94
triangle clay  -600 600 -95  600 600 -95  0 -600 -93
END
cmp first.png buried.png
cmp first-map.png buried-map.png

draw largest island.scene --width 16384 --height 16384

# Someone else's decompressor finds all of its rows, and agrees with its checksum.
run_python <<END
from png_reader import pieces

assert sum(map(len, pieces("largest.png", 16384, 16384))) == 16384 * (1 + 3 * 16384)
END

# One pixel's list can fill the whole pool.
{
  echo 'frame -1 -1 -1 1 1 1'
  echo 'material silt #804000 1%'
  seq 100000 | sed 's/.*/triangle silt  -9 0.& -9  9 0 -9  0 0 9/'
} | draw deep - --width 4 --height 4 --bearing 180 --elevation 0 --pool 100000
grep -qF 'has 100,000 layers. Tiles split: 15.' deep.log
