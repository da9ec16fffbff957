// These tests run the real main on a simulated machine.
import server/scenarios { CommandResult, read_file, read_file_bytes, run_command, write_file }
import ./end_to_end/scenes { school, two_wells }
import ./model
import ./png_reader
import ./survey { Survey }

// Seen from the south, seawater and clay fill the picture, with basalt between them on the left.
const layered = """
  frame -1 -1 -1 1 1 1
  background #000000
  material sea #0000ff 50%
  material clay #ff0000 50%
  material basalt #00ff00 100%
  triangle sea  -9 -1 -9  9 -1 -9  0 -1 9
  triangle basalt  0 0 -9  0 0 9  -9 0 0
  triangle clay  -9 1 -9  9 1 -9  0 1 9
  """

const from_south = "--width 2 --height 2 --bearing 180 --elevation 0"
pub const outputs = "--view view.png --map map.png"

pub fn with_tool(body: fn()) {
  scenarios.run(main, autostart: false, files: [("scene", layered), ("view.png", "old")], body)
}

pub fn expect_refusal(result: CommandResult, exit_code: u8, message: Str) {
  expect result == CommandResult { exit_code, stderr: "groundwater: {message}\n" }
  expect read_file("scene") == layered and read_file("view.png") == "old"
  expect read_file_bytes("map.png") is none
}

test "it writes the view and the map, from a file or from standard input" with scenarios {
  with_tool(() => {
    expect run_command("draw {each("scene", "-")} {outputs} {from_south}", input: layered)
      == CommandResult { stderr: "Most crowded: pixel (1, 0) has 2 layers. Tiles split: 0.\n" }

    // Shading dims 255 to 229. Half of that light is 168, and a quarter of it is 122.
    view: [[u8; 3]; 2] = [[0, 168, 168], [122, 0, 168]]
    map: [[u8; 3]; 2] = [[0x1b, 0x10, 0x50], [0x46, 0x10, 0x7a]]
    expect read_file_bytes("view.png") == png.encode(2, 2, at => view[at % 2])
    expect read_file_bytes("map.png") == png.encode(2, 2, at => map[at % 2])
  })
}

test "a pool that's too small for one pixel is refused, with a size that works" with scenarios {
  with_tool(() => {
    result = run_command("draw scene {outputs} {from_south} --pool 1")
    expect_refusal(result, 1, "pixel (1, 0) has 2 layers, so this view needs --pool 2 or more")
    expect run_command("draw scene {outputs} {from_south} --pool 2")
      == CommandResult { stderr: "Most crowded: pixel (1, 0) has 2 layers. Tiles split: 3.\n" }
  })
}

test "a scene that's missing or invalid changes no file" with scenarios {
  with_tool(() => {
    expect_refusal(run_command("draw x {outputs}"), 2, "\"x\": no such file or folder")
    expect_refusal(run_command("draw - {outputs}"), 1, "the scene has no frame line")

    unknown = run_command("draw - {outputs}", input: "{layered}\ntriangle x 0 0 0 1 1 1 2 2 2")
    expect_refusal(unknown, 1, "line 9: no material has that name")

    far = run_command("draw - {outputs}", input: "{layered}\ntriangle sea 0 0 0 1 1 1 2 2 1e9")
    expect_refusal(far, 1, "line 9: a corner is over 2000000 pixels from the picture")
  })
}

test "an output can't overwrite the scene or the other output" with scenarios {
  with_tool(() => {
    (files, message) = each(
      ("--view ./scene --map map.png", "--view would overwrite the scene"),
      ("--view view.png --map scene", "--map would overwrite the scene"),
      ("--view map.png --map ./map.png", "--view and --map are the same file"),
    )
    expect_refusal(run_command("draw scene {files}"), 2, message)
  })
}

test "a failed write says what was saved" with scenarios {
  with_tool(() => {
    neither = run_command("draw scene --view no/view.png --map map.png {from_south}")
    expect_refusal(neither, 3, "\"no/view.png\": no such file or folder")

    half = run_command("draw scene --view view.png --map no/map.png {from_south}")
    expect half.exit_code == 3 and half.stderr.contains("the view was saved, but not the map")
  })
}

test "an option out of range is refused" with scenarios {
  with_tool(() => {
    option = each("--pool 0", "--tile 0", "--width 16385", "--height 0", "--elevation -91")
    expect run_command("draw scene {outputs} {option}").exit_code == 2
  })
}

pub fn pixels_of(name: Str, width: Int) -> List<[u8; 3]> {
  rows = png_reader.rows_of(read_file_bytes(name) else panic("{name} was written"))
  rows.chunks(1 + 3 * width).list().flat_map(row => {
    row[1..].chunks(3).map(pixel => model.three(at => pixel[at]))
  })
}

type SmallSide = Int where 1 <= it <= 16
type Spare = Int where 0 <= it <= 40

test "a scene's text gives the view, the map and the summary that ray casting does" (
  seed: u32,
  tile: SmallSide,
  spare_entries: Spare,
) with scenarios {
  site = Survey.generate(seed)
  seen = site.look()
  layers = seen.map(pixel => pixel.layers)
  most = layers.max() else panic("there are pixels")
  most_at = layers.find(most) else panic("some pixel has the most")
  pool = max(most + spare_entries, 1)
  cuts = model.cuts(layers, site.width, tile, pool)

  with_tool(() => {
    command = "draw - {outputs} {site.options()} --tile {tile} --pool {pool}"
    worst =
      "({most_at % site.width}, {most_at / site.width}) has {most.with_noun("layer", "layers")}"
    expect run_command(command, input: site.scene_text())
      == CommandResult { stderr: "Most crowded: pixel {worst}. Tiles split: {cuts.count}.\n" }

    (view, map) = (pixels_of("view.png", site.width), pixels_of("map.png", site.width))
    expect view.size == seen.size and map.size == seen.size
    for at, pixel in seen {
      is_on_cut = cuts.marked.has((at % site.width, at / site.width))
      expect map[at] == crowding.map_color(render.Pixel { layers: u32(pixel.layers), is_on_cut })
      expect pixel.rounds_to(view[at])
    }
  })
}

test "--tile sets where the splits begin, at any size" with scenarios {
  with_tool(() => {
    // Each pixel has one layer, so the pool holds a row of 16.
    sea = "frame -1 -1 -1 1 1 1\nmaterial sea #0000ff 50%\ntriangle sea -9e3 0 -9  9e3 0 -9  0 0 9"
    options = "--width 1024 --height 1 --bearing 180 --elevation 0 --pool 16"
    (tile, splits) =
      each(("--tile 16", 0), ("--tile 32", 32), ("", 48), ("--tile 512", 62), ("--tile 1024", 63))
    expect run_command("draw - {outputs} {options} {tile}", input: sea) == CommandResult {
      stderr: "Most crowded: pixel (0, 0) has 1 layer. Tiles split: {splits}.\n",
    }
  })
}

test "sample prints the island, at the detail that's asked for" with scenarios {
  with_tool(() => {
    expect run_command("sample --detail 2") == CommandResult { stdout: island.scene_text(2) }
  })
}

test "a column takes entries in the pool, like any other surface" with scenarios {
  with_tool(() => {
    command = "draw - {outputs} --width 40 --height 40 --elevation 90 --pool 1"
    result = run_command(command, input: "{school} 5 5 0 -8 2\n")
    expect_refusal(result, 1, "pixel (19, 14) has 2 layers, so this view needs --pool 2 or more")
  })
}

const borehole = """
  frame 0 0 -100 1000 1000 0
  exaggerate 10
  material casing #202020 50%
  well school casing 500 500 -10 -90
  """

pub const draw_from_south = "draw - {outputs} --width 200 --height 200 --bearing 180"

test "--well-width widens a thin well and its collars, and not a stout one" with scenarios {
  land = "material land #90c838 24%\ntriangle land 0 0 -10  1000 0 -10  500 1000 -10"
  with_tool(() => {
    (options, rest, worst) = each(
      ("--elevation 0", "0.1", "(0, 0) has 0"),
      ("--elevation 0 --well-width 0", "0.1", "(0, 0) has 0"),
      ("--elevation 0 --well-width 6", "0.1", "(97, 24) has 2"),
      ("--elevation 0 --well-width 6", "40", "(92, 24) has 2"),
      ("--elevation 0 --well-width 8", "0.1\n{land}", "(96, 26) has 2"),
      ("--elevation 90 --well-width 10", "0.1", "(98, 95) has 2"),
      ("--elevation 0 --well-width 1000", "0.1", "(0, 24) has 2"),
    )
    expect run_command("{draw_from_south} {options}", input: "{borehole} {rest}\n")
      == CommandResult { stderr: "Most crowded: pixel {worst} layers. Tiles split: 0.\n" }
  })
}

test "a widened column takes two entries in the pool" with scenarios {
  with_tool(() => {
    command = "{draw_from_south} --elevation 0 --pool 1 --well-width 6"
    result = run_command(command, input: "{borehole} 0.1\n")
    expect_refusal(result, 1, "pixel (97, 24) has 2 layers, so this view needs --pool 2 or more")
  })
}

test "--well-width takes a whole number from 0 to 1000, and isn't for log" with scenarios {
  with_tool(() => {
    command = each(
      "draw - {outputs} --well-width {each("1001", "-1", "2.5", "wide", "")}",
      "log - --well-width 6",
    )
    result = run_command(command, input: "{borehole} 0.1\n")
    expect result.exit_code == 2 and result.stdout == "" and result.stderr.contains("--well-width")
    expect read_file("view.png") == "old"
  })
}

test "--well-width changes nothing where each drawn well is that wide, if only just" (
  bearing: Bearing,
) with scenarios {
  // The frame's height sets the scale, so the first well is 19 pixels wide. Floats make it less.
  text = """
    frame 0 0 -1.3 0.6 0.6 0
    material casing #202020 50%
    material clay #f07820 30%
    material air #000000 0%
    triangle clay 0 0 -0.4  1 0 -0.4  0 1 -0.5
    well just casing 0.1 0.1 -0.2 -0.8 0.13
    well stout casing 0.4 0.4 -0.3 -0.8 0.17
    well off air 0.3 0.1 -0.2 -0.8 0.001
    """

  with_tool(() => {
    command = "draw - {outputs} --width 100 --height 100 --bearing {bearing} --elevation 0 --labels"
    plain = run_command(command, input: text)
    (view, map) = (read_file_bytes("view.png"), read_file_bytes("map.png"))
    expect plain.exit_code == 0 and run_command("{command} --well-width 19", input: text) == plain
    expect read_file_bytes("view.png") == view and read_file_bytes("map.png") == map
  })
}

// A borehole that's 2 m behind the middle of a wall, which hangs down to `foot`.
fn behind_wall(west_y: Int, east_y: Int, foot: Int) -> Text {
  """
    frame 0 0 -1000 1000 1000 0
    material rock #48423e 100%
    material casing #ff0000 50%
    triangle rock 0 {west_y} 0  1000 {east_y} 0  1000 {east_y} {foot}
    triangle rock 0 {west_y} 0  1000 {east_y} {foot}  0 {west_y} {foot}
    well school casing 500 500 -400 -600 0.1
    """
}

test "a widened well shows only below the wall that it stands behind" with scenarios {
  (text, worst, rows) = each(
    (behind_wall(498, 498, -1000), "(0, 0) has 0", 0),
    (behind_wall(-2, 998, -1000), "(0, 0) has 0", 0),
    (behind_wall(498, 498, -500), "(95, 100) has 2", 19),
  )

  with_tool(() => {
    command = "{draw_from_south} --elevation 0 --well-width 10 --tile 200 --pool 380"
    expect run_command(command, input: text.replace("well", "#")).exit_code == 0
    bare = pixels_of("view.png", 200)
    expect run_command(command, input: text)
      == CommandResult { stderr: "Most crowded: pixel {worst} layers. Tiles split: 0.\n" }
    for at, pixel in pixels_of("view.png", 200) {
      expect (pixel != bare[at]) == (95 <= at % 200 < 105 and 100 <= at / 200 < 100 + rows)
    }
  })
}

pub const uncrowded = CommandResult {
  stderr: "Most crowded: pixel (0, 0) has 0 layers. Tiles split: 0.\n",
}

// The runs of color down one column of pixels, by their strongest channel. Grays are left out.
fn bands(view: [[u8; 3]], width: Int, x: Int) -> Text {
  var found = List<Str>()
  for at in x..view.size by width {
    [red, green, blue] = view[at]
    if red == green == blue { continue }
    found.push(if green == blue { "cyan" } else if green > blue { "green" } else { "blue" })
  }

  found.dedup()
  found.join(" ")
}

test "collars that overlap show as bands, in the order of the log" with scenarios {
  text = """
    frame -1000 -1000 -85 1000 1000 15
    material casing #202020 100%
    material land #00ff00 30%
    material water_table #00ffff 30%
    material seawater #0000ff 30%
    triangle land -1000 -1000 3  1000 -1000 3  0 1000 3
    triangle water_table -1000 -1000 0.05  1000 -1000 0.05  0 1000 0.05
    triangle seawater -1000 -1000 -2  1000 -1000 -2  0 1000 -2
    well school casing 0 0 12 -30 0.1
    """

  with_tool(() => {
    expect run_command("draw - {outputs} --well-width 8 --elevation 0", input: text) == uncrowded
    view = pixels_of("view.png", 1600)
    for x in 792..808 { expect bands(view, 1600, x) == "green cyan blue" }
  })
}

test "of two materials at one height, the first that's above 0% has the collar" with scenarios {
  (opacity, tint) = each((20, "green"), (0, "blue"))
  text = """
    frame 0 0 -20 100 100 20
    material a #80ff00 {opacity}%
    material b #8100ff 20%
    material casing #202020 100%
    triangle a 0 0 0  100 0 0  50 100 0
    triangle b 0 0 0  100 0 0  50 100 0
    well school casing 50 30 12 -5 1.5
    """

  with_tool(() => {
    expect run_command("draw - {outputs} --elevation 0", input: text) == uncrowded
    view = pixels_of("view.png", 1600)
    for x in 669..738 { expect bands(view, 1600, x) == tint }
  })
}
