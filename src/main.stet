// The command line, and all use of files.
import cli
import io
import system
import ./camera { Bearing, Elevation, Viewpoint }
import ./crowding
import ./island
import ./labels { LeftOut }
import ./png
import ./pool { Capacity }
import ./rect { Rect }
import ./render { Canvas, Picture, Side }
import ./scene { Scene }
import ./well_log
import ./widening { WellWidth }

// Draws rock layers, water tables and wells that show through one another.
type Command =
  | draw(scene: cli.FileOrDash, Draw)  // draw a scene file, or standard input for -
  | log(scene: cli.FileOrDash)         // print what each of a scene's wells passes through
  | sample(Sample)                     // print the scene of a made-up island

data Draw {
  view: cli.File,             // the PNG to write the view to
  map: cli.File,              // the PNG to write the map of crowded spots to
  width: Side = 1600,         // in pixels
  height: Side = 1200,        // in pixels
  bearing: Bearing = 155,     // where the viewer stands, in degrees clockwise from north
  elevation: Elevation = 15,  // the viewer's degrees above the horizon
  tile: TileSide = 64,        // the side of a tile before any split, in pixels
  pool: Capacity = 24_576,    // how many translucent fragments a tile may hold
  labels: Bool,               // letter the view with a key and the wells' names
  well_width: WellWidth = 0,  // show thinner wells this many pixels wide
}

data Sample {
  detail: island.Detail = 48,  // how many rings of triangles make up each surface
}

type TileSide = Int where 1 <= it <= 1024

Command is cli.Cli
Draw is cli.Cli { well_width as "--well-width PIXELS" }
Sample is cli.Cli

// Each case holds the message for the user.
type Failure = bad_scene(Text) | bad_arguments(Text) | cannot_write(Text)

fn read_scene(source: Path?) -> Scene fails Failure {
  text = io.reader_or_stdin(source).read_all() catch e { fail :bad_arguments("{e}") }
  scene.parse(text) catch e { fail :bad_scene("{e}") }
}

fn Draw.viewpoint(self) -> Viewpoint {
  Viewpoint { bearing: F64(@bearing), elevation: F64(@elevation) }
}

fn render_scene(parsed: Scene, options: Draw) -> Picture fails Failure {
  claim before render.draw(_, used) {
    used.width == options.width
      and used.height == options.height
      and used.tile_side == options.tile
      and used.pool == options.pool
  }

  canvas = Canvas {
    width: options.width,
    height: options.height,
    background: parsed.background,
    tile_side: options.tile,
    pool: options.pool,
  }

  from = options.viewpoint()
  triangles = camera.project(parsed, from, canvas.bounds(), options.well_width) catch e {
    fail :bad_scene("{e}")
  }

  render.draw(triangles, canvas) catch worst {
    fail :bad_scene("{worst}, so this view needs --pool {worst.layers} or more")
  }
}

fn finished_view(parsed: Scene, options: Draw) -> (Picture, List<LeftOut>) fails Failure {
  var picture = render_scene(parsed, options)
  if not options.labels { return (picture, []) }

  bounds = Rect { left: 0, top: 0, right: picture.width, bottom: picture.height }
  wells = camera.tops_in_sight(parsed, options.viewpoint(), bounds, options.well_width) catch e {
    fail :bad_scene("{e}")
  }

  left_out = labels.add(edit picture, parsed.materials, wells)
  (picture, left_out)
}

fn is_scene(source: Path?, output: Path) -> Bool {
  if source is some(path) { return io.is_same_file(path, output) }

  // A terminal or a socket can be both read and written, with nothing lost.
  input = io.stat("/dev/stdin") else return false
  input.kind == :file and io.stat(output) is some(found) and found.is_same_file(input)
}

fn find_clash(source: Path?, view: Path, map: Path) -> Text? {
  if is_scene(source, view) { return "--view would overwrite the scene" }
  if is_scene(source, map) { return "--map would overwrite the scene" }

  // `is_within` also knows two spellings of a file that doesn't exist yet.
  are_same = if io.exists(view) or io.exists(map) {
    io.is_same_file(view, map)
  } else {
    io.is_within(view, map) and io.is_within(map, view)
  }

  if are_same { "--view and --map are the same file" } else { none }
}

fn refuse_clash(source: Path?, view: Path, map: Path) fails Failure {
  clash = find_clash(source, view, map) catch e { fail :bad_arguments("{e}") }
  if clash is some(message) { fail :bad_arguments(message) }
}

// `save_or_print` is only for pipes, since it would end the program with no message if standard
// output were closed.
fn write_output(path: Path, bytes: [u8]) {
  io.save(path, bytes) catch io.Error { reason: :not_file, .. } {
    io.save_or_print(path, add => add(bytes))
  }
}

fn draw(source: Path?, options: Draw) fails Failure {
  (view, map) = (options.view.path(), options.map.path())
  refuse_clash(source, view, map)

  (picture, left_out) = finished_view(read_scene(source), options)
  view_png = png.encode(picture.width, picture.height, at => picture.pixels[at].color)
  map_png = png.encode(picture.width, picture.height, at => crowding.map_color(picture.pixels[at]))

  write_output(view, view_png) catch e { fail :cannot_write("{e}") }

  // One output may be a link to the other, which didn't exist until now.
  refuse_clash(source, view, map)
  write_output(map, map_png) catch e {
    fail :cannot_write("the view was saved, but not the map: {e}")
  }

  for label in left_out { Log.line(system.unquoted_line("{label}")) }
  summary = "Most crowded: {picture.most_crowded()}. Tiles split: {picture.splits}."
  Log.line(system.unquoted_line(summary))
}

fn print_logs(source: Path?) fails Failure {
  parsed = read_scene(source)
  for log in well_log.of_scene(parsed) {
    io.write_stdout(log.text(parsed.materials)) catch e {
      fail :cannot_write("the log is incomplete: {e}")
    }
  }
}

fn print_sample(options: Sample) fails Failure {
  io.with_stdout(add => add(island.scene_text(options.detail))) catch e {
    fail :cannot_write("the scene is incomplete: {e}")
  }
}

fn run(command: Command) fails Failure {
  match command {
    :draw(source, options) => draw(source.path(), options)
    :log(source) => print_logs(source.path())
    :sample(options) => print_sample(options)
  }
}

fn report(exit_code: u8, message: Str) -> u8 {
  io.report(exit_code, "groundwater: {system.unquoted_line(message)}")
}

fn main() -> u8 {
  command = cli.read<Command>("groundwater") catch e { return cli.report(e) }
  run(command) catch failure {
    return match failure {
      :bad_scene(message) => report(1, message)
      :bad_arguments(message) => report(2, message)
      :cannot_write(message) => report(3, message)
    }
  }

  0
}
