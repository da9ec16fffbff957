// How `draw` shows columns and collars, with `--well-width` and without.
import server/scenarios { CommandResult, read_file, read_file_bytes, run_command }
import ../camera { Bearing }
import ../main { draw_from_south, expect_refusal, outputs, pixels_of, uncrowded, with_tool }
import ./scenes { school }

const borehole = """
  frame 0 0 -100 1000 1000 0
  exaggerate 10
  material casing #202020 50%
  well school casing 500 500 -10 -90
  """

test "--well-width takes a whole number from 0 to 1000, and isn't for log" with scenarios {
  with_tool(() => {
    command = each(
      "draw - {outputs} --well-width {each("1001", "-1", "2.5", "wide", "")}",
      "log - --well-width 6",
    )
    result = run_command(command, input: "{borehole} 0.1\n")
    expect result.exit_code == 2 and result.stdout == "" and result.stderr.contains("--well-width")
    expect read_file("view.png") == "old"
  })
}

test "--well-width widens a thin well and its collars, and not a stout one" with scenarios {
  land = "material land #90c838 24%\ntriangle land 0 0 -10  1000 0 -10  500 1000 -10"
  with_tool(() => {
    (options, rest, worst) = each(
      ("--elevation 0", "0.1", "(0, 0) has 0"),
      ("--elevation 0 --well-width 0", "0.1", "(0, 0) has 0"),
      ("--elevation 0 --well-width 6", "0.1", "(97, 24) has 2"),
      ("--elevation 0 --well-width 6", "40", "(92, 24) has 2"),
      ("--elevation 0 --well-width 8", "0.1\n{land}", "(96, 26) has 2"),
      ("--elevation 90 --well-width 10", "0.1", "(98, 95) has 2"),
      ("--elevation 0 --well-width 1000", "0.1", "(0, 24) has 2"),
    )
    expect run_command("{draw_from_south} {options}", input: "{borehole} {rest}\n")
      == CommandResult { stderr: "Most crowded: pixel {worst} layers. Tiles split: 0.\n" }
  })
}

test "--well-width changes nothing where each drawn well is that wide, if only just" (
  bearing: Bearing,
) with scenarios {
  // The frame's height sets the scale, so the first well is 19 pixels wide. Floats make it less.
  text = """
    frame 0 0 -1.3 0.6 0.6 0
    material casing #202020 50%
    material clay #f07820 30%
    material air #000000 0%
    triangle clay 0 0 -0.4  1 0 -0.4  0 1 -0.5
    well just casing 0.1 0.1 -0.2 -0.8 0.13
    well stout casing 0.4 0.4 -0.3 -0.8 0.17
    well off air 0.3 0.1 -0.2 -0.8 0.001
    """

  with_tool(() => {
    command = "draw - {outputs} --width 100 --height 100 --bearing {bearing} --elevation 0 --labels"
    plain = run_command(command, input: text)
    (view, map) = (read_file_bytes("view.png"), read_file_bytes("map.png"))
    expect plain.exit_code == 0 and run_command("{command} --well-width 19", input: text) == plain
    expect read_file_bytes("view.png") == view and read_file_bytes("map.png") == map
  })
}

test "a column takes entries in the pool, like any other surface" with scenarios {
  with_tool(() => {
    command = "draw - {outputs} --width 40 --height 40 --elevation 90 --pool 1"
    result = run_command(command, input: "{school} 5 5 0 -8 2\n")
    expect_refusal(result, 1, "pixel (19, 14) has 2 layers, so this view needs --pool 2 or more")
  })
}

test "a widened column takes two entries in the pool" with scenarios {
  with_tool(() => {
    command = "{draw_from_south} --elevation 0 --pool 1 --well-width 6"
    result = run_command(command, input: "{borehole} 0.1\n")
    expect_refusal(result, 1, "pixel (97, 24) has 2 layers, so this view needs --pool 2 or more")
  })
}

test "a partly widened column takes four entries where it's left and entered again" with scenarios {
  text = """
    frame -10 -10 -10 10 10 10
    material rock #48423e 100%
    material casing #ff0000 50%
    triangle rock -0.1 -5 5  9 -5 5  -0.1 -5 -20
    well school casing 0 0 9 -9 2
    """

  with_tool(() => {
    options = "--width 40 --height 40 --bearing 180 --elevation 45 --well-width 12 --pool 2"
    result = run_command("draw - {outputs} {options}", input: text)
    expect_refusal(result, 1, "pixel (17, 21) has 4 layers, so this view needs --pool 4 or more")
  })
}

// A borehole that's 2 m behind the middle of a wall, which hangs down to `foot`.
fn behind_wall(west_y: Int, east_y: Int, foot: Int) -> Text {
  """
    frame 0 0 -1000 1000 1000 0
    material rock #48423e 100%
    material casing #ff0000 50%
    triangle rock 0 {west_y} 0  1000 {east_y} 0  1000 {east_y} {foot}
    triangle rock 0 {west_y} 0  1000 {east_y} {foot}  0 {west_y} {foot}
    well school casing 500 500 -400 -600 0.1
    """
}

test "a widened well shows only below the wall that it stands behind" with scenarios {
  (text, worst, rows) = each(
    (behind_wall(498, 498, -1000), "(0, 0) has 0", 0),
    (behind_wall(-2, 998, -1000), "(0, 0) has 0", 0),
    (behind_wall(498, 498, -500), "(95, 100) has 2", 19),
  )

  with_tool(() => {
    command = "{draw_from_south} --elevation 0 --well-width 10 --tile 200 --pool 380"
    expect run_command(command, input: text.replace("well", "#")).exit_code == 0
    bare = pixels_of("view.png", 200)
    expect run_command(command, input: text)
      == CommandResult { stderr: "Most crowded: pixel {worst} layers. Tiles split: 0.\n" }
    for at, pixel in pixels_of("view.png", 200) {
      expect (pixel != bare[at]) == (95 <= at % 200 < 105 and 100 <= at / 200 < 100 + rows)
    }
  })
}

// The runs of color down one column of pixels, by their strongest channel. Grays are left out.
fn bands(view: [[u8; 3]], width: Int, x: Int) -> Text {
  var found = List<Str>()
  for at in x..view.size by width {
    [red, green, blue] = view[at]
    if red == green == blue { continue }
    found.push(if green == blue { "cyan" } else if green > blue { "green" } else { "blue" })
  }

  found.dedup()
  found.join(" ")
}

test "collars that overlap show as bands, in the order of the log" with scenarios {
  text = """
    frame -1000 -1000 -85 1000 1000 15
    material casing #202020 100%
    material land #00ff00 30%
    material water_table #00ffff 30%
    material seawater #0000ff 30%
    triangle land -1000 -1000 3  1000 -1000 3  0 1000 3
    triangle water_table -1000 -1000 0.05  1000 -1000 0.05  0 1000 0.05
    triangle seawater -1000 -1000 -2  1000 -1000 -2  0 1000 -2
    well school casing 0 0 12 -30 0.1
    """

  with_tool(() => {
    expect run_command("draw - {outputs} --well-width 8 --elevation 0", input: text) == uncrowded
    view = pixels_of("view.png", 1600)
    for x in 792..808 { expect bands(view, 1600, x) == "green cyan blue" }
  })
}

test "of two materials at one height, the first that's above 0% has the collar" with scenarios {
  (opacity, tint) = each((20, "green"), (0, "blue"))
  text = """
    frame 0 0 -20 100 100 20
    material a #80ff00 {opacity}%
    material b #8100ff 20%
    material casing #202020 100%
    triangle a 0 0 0  100 0 0  50 100 0
    triangle b 0 0 0  100 0 0  50 100 0
    well school casing 50 30 12 -5 1.5
    """

  with_tool(() => {
    expect run_command("draw - {outputs} --elevation 0", input: text) == uncrowded
    view = pixels_of("view.png", 1600)
    for x in 669..738 { expect bands(view, 1600, x) == tint }
  })
}
