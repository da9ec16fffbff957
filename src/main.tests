// These tests run the real main on a simulated machine.
import server/scenarios { CommandResult, read_file, read_file_bytes, run_command, write_file }
import ./model
import ./png_reader
import ./survey { Survey }

// Seen from the south, seawater and clay fill the picture, with basalt between them on the left.
const layered = """
  frame -1 -1 -1 1 1 1
  background #000000
  material sea #0000ff 50%
  material clay #ff0000 50%
  material basalt #00ff00 100%
  triangle sea  -9 -1 -9  9 -1 -9  0 -1 9
  triangle basalt  0 0 -9  0 0 9  -9 0 0
  triangle clay  -9 1 -9  9 1 -9  0 1 9
  """

const from_south = "--width 2 --height 2 --bearing 180 --elevation 0"
pub const outputs = "--view view.png --map map.png"

pub fn with_tool(body: fn()) {
  scenarios.run(main, autostart: false, files: [("scene", layered), ("view.png", "old")], body)
}

pub fn expect_refusal(result: CommandResult, exit_code: u8, message: Str) {
  expect result == CommandResult { exit_code, stderr: "groundwater: {message}\n" }
  expect read_file("scene") == layered and read_file("view.png") == "old"
  expect read_file_bytes("map.png") is none
}

test "it writes the view and the map, from a file or from standard input" with scenarios {
  with_tool(() => {
    expect run_command("draw {each("scene", "-")} {outputs} {from_south}", input: layered)
      == CommandResult { stderr: "Most crowded: pixel (1, 0) has 2 layers. Tiles split: 0.\n" }

    // Shading dims 255 to 229. Half of that light is 168, and a quarter of it is 122.
    view: [[u8; 3]; 2] = [[0, 168, 168], [122, 0, 168]]
    map: [[u8; 3]; 2] = [[0x1b, 0x10, 0x50], [0x46, 0x10, 0x7a]]
    expect read_file_bytes("view.png") == png.encode(2, 2, at => view[at % 2])
    expect read_file_bytes("map.png") == png.encode(2, 2, at => map[at % 2])
  })
}

test "a pool that's too small for one pixel is refused, with a size that works" with scenarios {
  with_tool(() => {
    result = run_command("draw scene {outputs} {from_south} --pool 1")
    expect_refusal(result, 1, "pixel (1, 0) has 2 layers, so this view needs --pool 2 or more")
    expect run_command("draw scene {outputs} {from_south} --pool 2")
      == CommandResult { stderr: "Most crowded: pixel (1, 0) has 2 layers. Tiles split: 3.\n" }
  })
}

test "a scene that's missing or invalid changes no file" with scenarios {
  with_tool(() => {
    expect_refusal(run_command("draw x {outputs}"), 2, "\"x\": no such file or folder")
    expect_refusal(run_command("draw - {outputs}"), 1, "the scene has no frame line")

    unknown = run_command("draw - {outputs}", input: "{layered}\ntriangle x 0 0 0 1 1 1 2 2 2")
    expect_refusal(unknown, 1, "line 9: no material has that name")

    far = run_command("draw - {outputs}", input: "{layered}\ntriangle sea 0 0 0 1 1 1 2 2 1e9")
    expect_refusal(far, 1, "line 9: a corner is over 2000000 pixels from the picture")
  })
}

test "an output can't overwrite the scene or the other output" with scenarios {
  with_tool(() => {
    (files, message) = each(
      ("--view ./scene --map map.png", "--view would overwrite the scene"),
      ("--view view.png --map scene", "--map would overwrite the scene"),
      ("--view map.png --map ./map.png", "--view and --map are the same file"),
    )
    expect_refusal(run_command("draw scene {files}"), 2, message)
  })
}

test "a failed write says what was saved" with scenarios {
  with_tool(() => {
    neither = run_command("draw scene --view no/view.png --map map.png {from_south}")
    expect_refusal(neither, 3, "\"no/view.png\": no such file or folder")

    half = run_command("draw scene --view view.png --map no/map.png {from_south}")
    expect half.exit_code == 3 and half.stderr.contains("the view was saved, but not the map")
  })
}

test "an option out of range is refused" with scenarios {
  with_tool(() => {
    option = each("--pool 0", "--tile 0", "--width 16385", "--height 0", "--elevation -91")
    expect run_command("draw scene {outputs} {option}").exit_code == 2
  })
}

pub fn pixels_of(name: Str, width: Int) -> List<[u8; 3]> {
  rows = png_reader.rows_of(read_file_bytes(name) else panic("{name} was written"))
  rows.chunks(1 + 3 * width).list().flat_map(row => {
    row[1..].chunks(3).map(pixel => model.three(at => pixel[at]))
  })
}

type SmallSide = Int where 1 <= it <= 16
type Spare = Int where 0 <= it <= 40

test "a scene's text gives the view, the map and the summary that ray casting does" (
  seed: u32,
  tile: SmallSide,
  spare_entries: Spare,
) with scenarios {
  site = Survey.generate(seed)
  seen = site.look()
  layers = seen.map(pixel => pixel.layers)
  most = layers.max() else panic("there are pixels")
  most_at = layers.find(most) else panic("some pixel has the most")
  pool = max(most + spare_entries, 1)
  cuts = model.cuts(layers, site.width, tile, pool)

  with_tool(() => {
    command = "draw - {outputs} {site.options()} --tile {tile} --pool {pool}"
    worst =
      "({most_at % site.width}, {most_at / site.width}) has {most.with_noun("layer", "layers")}"
    expect run_command(command, input: site.scene_text())
      == CommandResult { stderr: "Most crowded: pixel {worst}. Tiles split: {cuts.count}.\n" }

    (view, map) = (pixels_of("view.png", site.width), pixels_of("map.png", site.width))
    expect view.size == seen.size and map.size == seen.size
    for at, pixel in seen {
      is_on_cut = cuts.marked.has((at % site.width, at / site.width))
      expect map[at] == crowding.map_color(render.Pixel { layers: u32(pixel.layers), is_on_cut })
      expect pixel.rounds_to(view[at])
    }
  })
}

test "--tile sets where the splits begin, at any size" with scenarios {
  with_tool(() => {
    // Each pixel has one layer, so the pool holds a row of 16.
    sea = "frame -1 -1 -1 1 1 1\nmaterial sea #0000ff 50%\ntriangle sea -9e3 0 -9  9e3 0 -9  0 0 9"
    options = "--width 1024 --height 1 --bearing 180 --elevation 0 --pool 16"
    (tile, splits) =
      each(("--tile 16", 0), ("--tile 32", 32), ("", 48), ("--tile 512", 62), ("--tile 1024", 63))
    expect run_command("draw - {outputs} {options} {tile}", input: sea) == CommandResult {
      stderr: "Most crowded: pixel (0, 0) has 1 layer. Tiles split: {splits}.\n",
    }
  })
}

test "sample prints the island, at the detail that's asked for" with scenarios {
  with_tool(() => {
    expect run_command("sample --detail 2") == CommandResult { stdout: island.scene_text(2) }
  })
}

pub const draw_from_south = "draw - {outputs} --width 200 --height 200 --bearing 180"

pub const uncrowded = CommandResult {
  stderr: "Most crowded: pixel (0, 0) has 0 layers. Tiles split: 0.\n",
}
