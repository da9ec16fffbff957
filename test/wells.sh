#!/bin/sh
# Checks the rules for wells and labels, with thousands of wells on a million triangles.
set -eu
. "$(dirname "$0")/helpers.sh"

# Without its wells, the sample gives the files that the program wrote before it knew of wells.
"$PROGRAM" sample | grep -v '^well' | draw dry -
test "$(cat dry.png dry-map.png | cksum)" = '1100301089 777692'

# Each new well is at a corner of the land's mesh, which the clay's mesh shares.
"$PROGRAM" sample --detail 150 > island.scene
awk '$1 == "triangle" && $2 == "land" && NR % 89 == 0 {
  print "well bore_" NR, "well", $3, $4, 50, -20, 2
}' island.scene > bores
cat bores >> island.scene
wells=$(grep -c '^well' island.scene)
test "$wells" -gt 2000

"$PROGRAM" log island.scene > logs
for material in land water_table base_of_fresh_water clay basalt; do
  awk -v wanted="$material" '$1 == "well" { name = $2 } $3 == wanted { print name }' logs > crossed
  test "$(wc -l < crossed)" -eq "$wells"
  test -z "$(uniq -d crossed)"
done

# Reordering the lines changes no log, pixel or message.
LC_ALL=C sort -k 4 island.scene > reordered.scene
"$PROGRAM" log reordered.scene | cmp - logs
draw first island.scene --labels
draw reordered reordered.scene --labels
cmp first.png reordered.png
cmp first-map.png reordered-map.png
cmp first.log reordered.log
grep -q '^No room for the name of well bore_' first.log

# Labels change neither the map nor the summary.
draw plain island.scene
cmp first-map.png plain-map.png
tail -n 1 first.log | cmp - plain.log

# The sample's labels all fit in the largest picture.
"$PROGRAM" sample --detail 2 | draw largest - --width 16384 --height 16384 --labels
test "$(wc -l < largest.log)" -eq 1

# The sample's wells are 12.6 pixels wide. Up to that, it gives the files and the summary that the
# program wrote before it had --well-width.
for option in '' '--well-width 12'; do
  "$PROGRAM" sample | draw stout - --labels $option
  test "$(cat stout.png stout-map.png stout.log | cksum)" = '2522214903 817306'
done

# Widened wells look the same whatever their real radius, and in any order.
awk '$1 == "well" { $8 = 0.1 } 1' island.scene | draw wide - --labels --well-width 13
draw wide-reordered reordered.scene --labels --well-width 13
cmp wide.png wide-reordered.png
cmp wide-map.png wide-reordered-map.png
cmp wide.log wide-reordered.log
test "$(cksum < wide-map.png)" != "$(cksum < first-map.png)"

# Wells that are buried in the basalt change nothing, at the greatest width.
grep -v '^well' island.scene > dry.scene
draw no-wells dry.scene
awk '{ $6 = -93; $7 = -99; $8 = 0.1 } 1' bores | cat dry.scene - | draw buried - --well-width 1000
cmp no-wells.png buried.png
cmp no-wells-map.png buried-map.png

# The widest wells are drawn and named in the largest picture.
"$PROGRAM" sample --detail 2 | draw widest - --width 16384 --height 16384 --labels --well-width 1000
test "$(wc -l < widest.log)" -eq 1
