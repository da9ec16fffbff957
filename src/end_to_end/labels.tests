// What `draw --labels` adds to a view, and what it reports.
import random
import server/scenarios { CommandResult, read_file_bytes, run_command, write_file }
import ../label_reader
import ../main { draw_from_south, outputs, pixels_of, uncrowded, with_tool }
import ../well_fields
import ./scenes { school, two_wells }

test "--labels letters the view, and leaves the map and the summary alone" with scenarios {
  with_tool(() => {
    command = "draw - {outputs} --width 400 --height 300"
    plain = run_command(command, input: two_wells)
    (plain_view, plain_map) = (pixels_of("view.png", 400), read_file_bytes("map.png"))
    expect plain.exit_code == 0 and run_command("{command} --labels", input: two_wells) == plain
    expect read_file_bytes("map.png") == plain_map

    view = pixels_of("view.png", 400)
    for row, name in ["casing", "clay", "land", "salt", "water table"] {
      expect label_reader.find(view, 400, name) == [(18, 3 + 11 * row)]
      expect label_reader.find(plain_view, 400, name).is_empty()
    }

    // The tops' centers are at (228.7, 131.4) and (100.4, 81.1).
    expect label_reader.find(view, 400, "harbor") == [(211, 117)]
    expect label_reader.find(view, 400, "village") == [(80, 66)]
  })
}

test "--labels works at the default size" with scenarios {
  with_tool(() => {
    write_file("island.scene", two_wells)
    result = run_command("draw island.scene {outputs} --labels")
    expect result.exit_code == 0 and result.stdout == ""
    expect result.stderr.starts_with("Most crowded") and result.stderr.count("\n") == 1
  })
}

test "a widened well's name is just above its top as that's shown" with scenarios {
  with_tool(() => {
    // The top's center is 100 pixels down, and its rim rises 0, 10.25 or 20.5 above that.
    (elevation, rim) = each((0, 100), (30, 89), (90, 79), (-90, 79))
    command = "{draw_from_south} --elevation {elevation} --well-width 41 --labels"
    expect run_command(command, input: "{school} 5 5 -5 -8 0.001").exit_code == 0
    expect label_reader.find(pixels_of("view.png", 200), 200, "school") == [(83, rim - 13)]
  })
}

test "labels leave wide tops whole, a well's own and another's" with scenarios {
  (wells, width, least) = each(
    ("well school red 500 500 0 -90 0.1\nwell hotel green 500 547 0 -90 0.1", 40, 2490),
    ("well school red 500 990 0 -90 0.1", 80, 5000),
  )

  text = """
    frame 0 0 -100 1000 1000 0
    material red #ff0000 100%
    material green #00ff00 100%
    {wells}
    """

  with_tool(() => {
    command = "draw - {outputs} --well-width {width} --bearing 180 --elevation 90"
    expect run_command(command, input: text) == uncrowded
    plain = pixels_of("view.png", 1600)
    expect plain.count(pixel => pixel != label_reader.white) >= least

    expect run_command("{command} --labels", input: text) == uncrowded
    for at, pixel in pixels_of("view.png", 1600) {
      if plain[at] != label_reader.white { expect pixel == plain[at] }
    }
  })
}

test "a well is drawn and named alike in a unit so small that its square is 0" with scenarios {
  with_tool(() => {
    command = "draw - {outputs} --width 80 --height 80 --labels"
    views = ["", "e-200"].map(unit => {
      text = "frame 0 0 0 9{unit} 9{unit} 9{unit}\nwell w m 4{unit} 4{unit} 3{unit} 0 1{unit}"
      expect run_command(command, input: "{text}\nmaterial m #000000 100%").exit_code == 0
      pixels_of("view.png", 80)
    })

    expect views[0] == views[1] and label_reader.find(views[1], 80, "w").size == 1
  })
}

test "what --labels has no room for is named before the summary" with scenarios {
  with_tool(() => {
    command = "draw - {outputs} --width 9 --height 9"
    text = "{school} 5 5 0 -8 2\nmaterial red_clay #f07820 9%\nmaterial air #000000 0%"
    plain = run_command(command, input: text)
    plain_view = read_file_bytes("view.png")
    expect run_command("{command} --labels", input: text) == CommandResult {
      stderr: """
        No room in the key for material casing
        No room in the key for material red_clay
        No room for the name of well school
        {plain.stderr}
        """,
    }

    expect read_file_bytes("view.png") == plain_view
  })
}

test "a material at 0% isn't reported as left out of the key" with scenarios {
  text = """
    frame 0 0 -10 10 10 0
    material air #000000 0%
    material casing #202020 100%
    well school casing 5 5 0 -8 2
    """

  with_tool(() => {
    command = "draw - {outputs} --width 9 --height 9 --labels"
    expect run_command(command, input: text) == CommandResult {
      stderr: """
        No room in the key for material casing
        No room for the name of well school
        {uncrowded.stderr}
        """,
    }
  })
}

test "crowded wells are named, or else reported before the summary" with scenarios {
  with_tool(() => {
    command = "draw - {outputs} --labels"
    from_side = "{command} --well-width 8 --bearing 180 --elevation 0"
    expect run_command(from_side, input: well_fields.five_in_a_row) == uncrowded
    expect run_command(command, input: well_fields.scattered) == CommandResult {
      stderr: """
        No room for the name of well PW-6
        No room for the name of well PW-7
        {uncrowded.stderr}
        """,
    }
  })
}

test "reordering lines changes no pixel or message, even where wells and collars tie" (seed: u32)
    with scenarios {
  var lines = two_wells.lines().map(line => "{line}")
  lines.push("triangle salt 0 0 10  100 0 10  0 100 10")
  for at in 0..12 {
    lines.push("well twin_{at} {["clay", "salt"][at % 2]} 20 30 12 -24 4")
  }

  with_tool(() => {
    command = "draw - {outputs} --width 140 --height 100 --labels"
    first = run_command(command, input: lines.join("\n"))
    (view, map) = (read_file_bytes("view.png"), read_file_bytes("map.png"))
    expect first.exit_code == 0 and 0 < first.stderr.count("No room") < 12

    var rng = random.new(seed), shuffled = copy lines
    rng.shuffle(edit shuffled)
    expect run_command(command, input: shuffled.join("\n")) == first
    expect read_file_bytes("view.png") == view and read_file_bytes("map.png") == map
  })
}
