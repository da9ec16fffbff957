#!/bin/sh
# Checks the spec's rules on an island of a million triangles, and then the limits on size.
set -eu

# draw NAME SCENE OPTION... writes NAME.png, NAME-map.png and NAME.log.
draw() {
  name=$1
  shift
  "$PROGRAM" draw "$@" --view "$name.png" --map "$name-map.png" 2> "$name.log"
}

"$PROGRAM" sample --detail 150 > island.scene
draw first island.scene

# Reordering the triangles changes nothing. Sorting by a coordinate interleaves the surfaces.
LC_ALL=C sort -k 4 island.scene | draw reordered -
cmp first.png reordered.png
cmp first-map.png reordered-map.png

# The view is the same with no splits, and with the smallest pool that will do.
draw roomy island.scene --tile 1024 --pool 16777216
grep -q 'Tiles split: 0\.' roomy.log
cmp first.png roomy.png
needed=$(sed 's/.* has \([0-9]*\) layers.*/\1/' first.log)
draw tight island.scene --pool "$needed"
cmp first.png tight.png

# With one entry less, nothing is written.
code=0
draw starved island.scene --pool $((needed - 1)) || code=$?
test "$code" = 1
grep -q -- "needs --pool $needed or more" starved.log
test ! -e starved.png

# Surfaces that are buried in the basalt change nothing.
cat island.scene - <<END | draw buried -
triangle salty_intake  -600 -600 -96  600 -600 -96  0 600 -94
triangle clay  -600 600 -95  600 600 -95  0 -600 -93
END
cmp first.png buried.png
cmp first-map.png buried-map.png

draw largest island.scene --width 16384 --height 16384

# One pixel's list can fill the whole pool.
{
  echo 'frame -1 -1 -1 1 1 1'
  echo 'material silt #804000 1%'
  seq 100000 | sed 's/.*/triangle silt  -9 0.& -9  9 0 -9  0 0 9/'
} | draw deep - --width 4 --height 4 --bearing 180 --elevation 0 --pool 100000
grep -qF 'has 100,000 layers. Tiles split: 15.' deep.log
