#!/bin/sh
# Runs the built program, $PROGRAM, in an empty folder.
set -eu
. "$(dirname "$0")/helpers.sh"

cat > crossing.scene <<END
frame -1 -1 -1 1 1 1
background #000000
material red #ff0000 50%
material blue #0000ff 50%
triangle red  -9 -1 -9  9 1 -9  0 0 9
triangle blue  -9 1 -9  9 -1 -9  0 0 9
END
"$PROGRAM" draw crossing.scene --view view.png --map map.png \
  --width 200 --height 100 --bearing 180 --elevation 0

# Someone else's decompressor has to agree that red is in front on the left, and blue on the right.
run_python <<END
from png_reader import pieces

def rows(name):
    return b"".join(pieces(name, 200, 100))

view = rows("view.png")
left, right = view[1:4], view[-3:]
assert view == (b"\0" + left * 100 + right * 100) * 100
assert left[0] > left[2] > 0 and right[2] > right[0] > 0
assert rows("map.png") == (b"\0" + b"\x46\x10\x7a" * 200) * 100
END

# Pipes work at both ends, and the summary stays out of the picture.
cat crossing.scene | "$PROGRAM" draw /dev/fd/3 --view /dev/stdout --map /dev/null \
  --width 200 --height 100 --bearing 180 --elevation 0 3<&0 | cmp - view.png

# The map doesn't replace the view through a link to a file that isn't there yet.
ln -s new.png link.png
code=0
"$PROGRAM" draw crossing.scene --view link.png --map new.png 2> err || code=$?
test "$code" = 2
grep -q 'are the same file' err

# An output can be a named pipe, or a descriptor's pipe, as in --view >(viewer).
mkfifo view.pipe
timeout 20 cat view.pipe > piped-view.png &
"$PROGRAM" draw crossing.scene --view view.pipe --map /dev/fd/3 \
  --width 200 --height 100 --bearing 180 --elevation 0 3>&1 > /dev/null | cat > piped-map.png
wait
cmp piped-view.png view.png
cmp piped-map.png map.png

# A reader that leaves early is a failed write.
"$PROGRAM" sample > island.scene
for pipe in /dev/stdout /dev/fd/3; do
  {
    "$PROGRAM" draw island.scene --view "$pipe" --map map.png 3>&1 || echo $? >&4
  } 4> code | true
  test "$(cat code)" = 3
done

# So is a log that can't be printed, and names are printed as they're written.
printf 'frame 0 0 0 1 1 1\nmaterial m #000000 0%%\nwell caf\351 m 0 0 1 0 1\n' > well.scene
printf 'well caf\351\n  0.00 1.00 (top)\n  1.00 0.00 (bottom)\n' > expected
"$PROGRAM" log well.scene | cmp - expected
code=0
"$PROGRAM" log well.scene > /dev/full 2> err || code=$?
test "$code" = 3
