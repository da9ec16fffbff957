// These tests run the real main on a simulated machine. They cover its options and files, and those
// in end_to_end/ use the same helpers to cover what it draws and logs.
import server/scenarios { CommandResult, read_file, read_file_bytes, run_command }
import ./model
import ./png_reader

// Seen from the south, seawater and clay fill the picture, with basalt between them on the left.
const layered = """
  frame -1 -1 -1 1 1 1
  background #000000
  material sea #0000ff 50%
  material clay #ff0000 50%
  material basalt #00ff00 100%
  triangle sea  -9 -1 -9  9 -1 -9  0 -1 9
  triangle basalt  0 0 -9  0 0 9  -9 0 0
  triangle clay  -9 1 -9  9 1 -9  0 1 9
  """

pub const from_south = "--width 2 --height 2 --bearing 180 --elevation 0"
pub const outputs = "--view view.png --map map.png"
pub const draw_from_south = "draw - {outputs} --width 200 --height 200 --bearing 180"

pub const uncrowded = CommandResult {
  stderr: "Most crowded: pixel (0, 0) has 0 layers. Tiles split: 0.\n",
}

pub fn with_tool(body: fn()) {
  scenarios.run(main, autostart: false, files: [("scene", layered), ("view.png", "old")], body)
}

pub fn expect_refusal(result: CommandResult, exit_code: u8, message: Str) {
  expect result == CommandResult { exit_code, stderr: "groundwater: {message}\n" }
  expect read_file("scene") == layered and read_file("view.png") == "old"
  expect read_file_bytes("map.png") is none
}

pub fn pixels_of(name: Str, width: Int) -> List<[u8; 3]> {
  rows = png_reader.rows_of(read_file_bytes(name) else panic("{name} was written"))
  rows.chunks(1 + 3 * width).list().flat_map(row => {
    row[1..].chunks(3).map(pixel => model.three(at => pixel[at]))
  })
}

test "it writes the view and the map, from a file or from standard input" with scenarios {
  with_tool(() => {
    expect run_command("draw {each("scene", "-")} {outputs} {from_south}", input: layered)
      == CommandResult { stderr: "Most crowded: pixel (1, 0) has 2 layers. Tiles split: 0.\n" }

    // Shading dims 255 to 229. Half of that light is 168, and a quarter of it is 122.
    view: [[u8; 3]; 2] = [[0, 168, 168], [122, 0, 168]]
    map: [[u8; 3]; 2] = [[0x1b, 0x10, 0x50], [0x46, 0x10, 0x7a]]
    expect read_file_bytes("view.png") == png.encode(2, 2, at => view[at % 2])
    expect read_file_bytes("map.png") == png.encode(2, 2, at => map[at % 2])
  })
}

test "sample prints the island, at the detail that's asked for" with scenarios {
  with_tool(() => {
    expect run_command("sample --detail 2") == CommandResult { stdout: island.scene_text(2) }
  })
}

test "an option out of range is refused" with scenarios {
  with_tool(() => {
    option = each("--pool 0", "--tile 0", "--width 16385", "--height 0", "--elevation -91")
    expect run_command("draw scene {outputs} {option}").exit_code == 2
  })
}

test "a scene that's missing or invalid changes no file" with scenarios {
  with_tool(() => {
    expect_refusal(run_command("draw x {outputs}"), 2, "\"x\": no such file or folder")
    expect_refusal(run_command("draw - {outputs}"), 1, "the scene has no frame line")

    unknown = run_command("draw - {outputs}", input: "{layered}\ntriangle x 0 0 0 1 1 1 2 2 2")
    expect_refusal(unknown, 1, "line 9: no material has that name")

    far = run_command("draw - {outputs}", input: "{layered}\ntriangle sea 0 0 0 1 1 1 2 2 1e9")
    expect_refusal(far, 1, "line 9: a corner is over 2000000 pixels from the picture")
  })
}

test "a triangle that's out of reach is refused, even at 0%" with scenarios {
  with_tool(() => {
    text = "frame 0 0 0 1 1 1\nmaterial air #000000 0%\ntriangle air 0 0 0  1 0 0  0 1000000 0\n"
    result = run_command("draw - {outputs}", input: text)
    expect_refusal(result, 1, "line 3: a corner is over 2000000 pixels from the picture")
  })
}

test "an output can't overwrite the scene or the other output" with scenarios {
  with_tool(() => {
    (files, message) = each(
      ("--view ./scene --map map.png", "--view would overwrite the scene"),
      ("--view view.png --map scene", "--map would overwrite the scene"),
      ("--view map.png --map ./map.png", "--view and --map are the same file"),
    )
    expect_refusal(run_command("draw scene {files}"), 2, message)
  })
}

test "the outputs can't be one file when the scene is piped in either" with scenarios {
  with_tool(() => {
    result = run_command("draw - --view map.png --map ./map.png", input: layered)
    expect_refusal(result, 2, "--view and --map are the same file")
  })
}

test "a failed write says what was saved" with scenarios {
  with_tool(() => {
    neither = run_command("draw scene --view no/view.png --map map.png {from_south}")
    expect_refusal(neither, 3, "\"no/view.png\": no such file or folder")

    half = run_command("draw scene --view view.png --map no/map.png {from_south}")
    expect half.exit_code == 3 and half.stderr.contains("the view was saved, but not the map")
  })
}
