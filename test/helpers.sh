# Helpers for the scripts in this folder. With no #! line, it isn't run as a script itself.

# draw NAME SCENE OPTION... writes NAME.png, NAME-map.png and NAME.log.
draw() {
  name=$1
  shift
  "$PROGRAM" draw "$@" --view "$name.png" --map "$name-map.png" 2> "$name.log"
}

# Runs the Python on standard input, which may import png_reader.py.
run_python() {
  PYTHONPATH=$(dirname "$0") python3 -B -
}
