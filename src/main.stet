// The command line, and all use of files.
import cli
import io
import system
import ./camera { Viewpoint }
import ./crowding
import ./island
import ./png
import ./pool { Capacity }
import ./render { Canvas, Picture, Side }
import ./scene

// Draws rock layers, water tables and wells that show through one another.
type Command =
  | draw(scene: cli.FileOrDash, Draw)  // draw a scene file, or standard input for -
  | sample(Sample)                     // print the scene of a made-up island

data Draw {
  view: cli.File,             // the PNG to write the view to
  map: cli.File,              // the PNG to write the map of crowded spots to
  width: Side = 1600,         // in pixels
  height: Side = 1200,        // in pixels
  bearing: Bearing = 155,     // where the viewer stands, in degrees clockwise from north
  elevation: Elevation = 15,  // the viewer's degrees above the horizon
  tile: TileSide = 64,        // the side of a tile before any split, in pixels
  pool: Capacity = 24_576,    // how many translucent fragments a tile may hold
}

data Sample {
  detail: island.Detail = 48,  // how many rings of triangles make up each surface
}

type Bearing = Int where 0 <= it <= 360
type Elevation = Int where -90 <= it <= 90
type TileSide = Int where 1 <= it <= 1024

Command is cli.Cli
Draw is cli.Cli
Sample is cli.Cli

// Each case holds the message for the user.
type Failure = cannot_draw(Text) | cannot_start(Text) | cannot_write(Text)

fn render_scene(text: [u8], options: Draw) -> Picture fails Failure {
  parsed = scene.parse(text) catch e { fail :cannot_draw("{e}") }
  canvas = Canvas {
    width: options.width,
    height: options.height,
    background: parsed.background,
    tile_side: options.tile,
    pool: options.pool,
  }

  from = Viewpoint { bearing: F64(options.bearing), elevation: F64(options.elevation) }
  triangles = camera.project(parsed, from, canvas.bounds()) catch e { fail :cannot_draw("{e}") }
  render.draw(triangles, canvas) catch worst {
    fail :cannot_draw("{worst}, so this view needs --pool {worst.layers} or more")
  }
}

// `is_within` also knows two spellings of a file that doesn't exist yet.
fn refuse_clash(a: Path, b: Path, message: Str) fails Failure {
  clashes = (io.is_same_file(a, b) or (io.is_within(a, b) and io.is_within(b, a))) catch e {
    fail :cannot_start("{e}")
  }

  if clashes { fail :cannot_start(message) }
}

fn draw(source: Path?, options: Draw) fails Failure {
  (view, map) = (options.view.path(), options.map.path())
  refuse_clash(view, map, "--view and --map are the same file")
  if source is some(path) {
    refuse_clash(path, view, "--view would overwrite the scene")
    refuse_clash(path, map, "--map would overwrite the scene")
  }

  text = io.reader_or_stdin(source).read_all() catch e { fail :cannot_start("{e}") }
  picture = render_scene(text, options)
  view_png = png.encode(picture.width, picture.height, at => picture.pixels[at].color)
  map_png = png.encode(picture.width, picture.height, at => crowding.map_color(picture.pixels[at]))

  io.save(view, view_png) catch e { fail :cannot_write("{e}") }
  io.save(map, map_png) catch e {
    fail :cannot_write("the view was saved, but not the map: {e}")
  }

  Console.print("Most crowded: {picture.most_crowded()}. Tiles split: {picture.splits}.")
}

fn print_sample(options: Sample) fails Failure {
  io.with_stdout(add => add(island.scene_text(options.detail))) catch e {
    fail :cannot_write("the scene is incomplete: {e}")
  }
}

fn run(command: Command) fails Failure {
  match command {
    :draw(source, options) => draw(source.path(), options)
    :sample(options) => print_sample(options)
  }
}

fn report(exit_code: u8, message: Str) -> u8 {
  io.report(exit_code, "groundwater: {system.unquoted_line(message)}")
}

fn main() -> u8 {
  command = cli.read<Command>("groundwater") catch e { return cli.report(e) }
  run(command) catch failure {
    return match failure {
      :cannot_draw(message) => report(1, message)
      :cannot_start(message) => report(2, message)
      :cannot_write(message) => report(3, message)
    }
  }

  0
}
