#!/bin/sh
# However the scene's file reaches the program, and whatever an output calls it, it's kept.
set -eu

printf '# A header\nframe 0 0 0 1 1 1\n' > original
cp original scene
mkdir folder
ln -s scene soft
ln scene hard

draw() { "$PROGRAM" draw "$@" --width 1 --height 1; }
by_name() { draw scene "$@"; }
by_link() { draw soft "$@"; }
by_descriptor() { draw /dev/fd/3 "$@" 3< scene; }
by_stdin() { draw - "$@" < scene; }
by_writable_stdin() { draw - "$@" <> scene; }
by_partly_read_stdin() { { read -r _; draw - "$@"; } < scene; }

for way in by_name by_link by_descriptor by_stdin by_writable_stdin by_partly_read_stdin; do
  "$way" --view view.png --map map.png 2> err

  for name in scene folder/../scene "$PWD/scene" soft hard; do
    for outputs in "--view --map" "--map --view"; do
      set -- $outputs
      code=0
      "$way" "$1" "$name" "$2" other.png 2> err || code=$?
      cmp -s scene original || { echo "$way $1 $name replaced the scene"; exit 1; }
      test "$code" = 2
      grep -q -- "$1 would overwrite the scene" err
      test ! -e other.png
    done
  done
done
