// How `draw` blends and counts layers, and splits its tiles.
import server/scenarios { CommandResult, run_command }
import ../crowding
import ../main { expect_refusal, from_south, outputs, pixels_of, with_tool }
import ../model
import ../render
import ../survey { Survey }

type SmallSide = Int where 1 <= it <= 16
type Spare = Int where 0 <= it <= 40

test "a scene's text gives the view, the map and the summary that ray casting does" (
  seed: u32,
  tile: SmallSide,
  spare_entries: Spare,
) with scenarios {
  site = Survey.generate(seed)
  seen = site.look()
  layers = seen.map(pixel => pixel.layers)
  most = layers.max() else panic("there are pixels")
  most_at = layers.find(most) else panic("some pixel has the most")
  pool = max(most + spare_entries, 1)
  cuts = model.cuts(layers, site.width, tile, pool)

  with_tool(() => {
    command = "draw - {outputs} {site.options()} --tile {tile} --pool {pool}"
    worst =
      "({most_at % site.width}, {most_at / site.width}) has {most.with_noun("layer", "layers")}"
    expect run_command(command, input: site.scene_text())
      == CommandResult { stderr: "Most crowded: pixel {worst}. Tiles split: {cuts.count}.\n" }

    (view, map) = (pixels_of("view.png", site.width), pixels_of("map.png", site.width))
    expect view.size == seen.size and map.size == seen.size
    for at, pixel in seen {
      is_on_cut = cuts.marked.has((at % site.width, at / site.width))
      expect map[at] == crowding.map_color(render.Pixel { layers: u32(pixel.layers), is_on_cut })
      expect pixel.rounds_to(view[at])
    }
  })
}

test "of two layers that cross, each is in front on its own side, with rock between or not"
    with scenarios {
  crossing = """
    frame -1 -1 -1 1 1 1
    background #000000
    material clay #ff0000 50%
    material water #0000ff 50%
    triangle clay -9 -1 -9  9 1 -9  0 0 9
    triangle water -9 1 -9  9 -1 -9  0 0 9
    """

  basalt = "material basalt #303030 100%\ntriangle basalt -9 0 -9  9 0 -9  0 0 9\n"
  (rock, layers, splits) = each(("", "2 layers", 3), (basalt, "1 layer", 1))
  with_tool(() => {
    command = "draw - {outputs} --width 4 --height 4 --bearing 180 --elevation 0 --pool 8"
    expect run_command(command, input: "{crossing}\n{rock}") == CommandResult {
      stderr: "Most crowded: pixel (0, 0) has {layers}. Tiles split: {splits}.\n",
    }

    for at, [red, _, blue] in pixels_of("view.png", 4) {
      expect if at % 4 < 2 { red > blue } else { blue > red }
    }
  })
}

test "water that lies on rock shows, and clay that's just under it doesn't" with scenarios {
  text = """
    frame -1 -1 -1 1 1 1
    material basalt #303030 100%
    material water #0000ff 50%
    material clay #ff0000 50%
    triangle basalt -9 -9 0  9 -9 0  0 9 0
    triangle water 0 -9 0  9 0 0  0 9 0
    triangle clay -9 -9 -0.01  9 -9 -0.01  0 9 -0.01
    """

  with_tool(() => {
    command = "draw - {outputs} --width 4 --height 4 --bearing 180 --elevation 90"
    expect run_command(command, input: text)
      == CommandResult { stderr: "Most crowded: pixel (2, 0) has 1 layer. Tiles split: 0.\n" }
    for at, pixel in pixels_of("view.png", 4) {
      expect pixel == if at % 4 < 2 { [43, 43, 43] } else { [29, 29, 171] }
    }
  })
}

test "a pool that's too small for one pixel is refused, with a size that works" with scenarios {
  with_tool(() => {
    result = run_command("draw scene {outputs} {from_south} --pool 1")
    expect_refusal(result, 1, "pixel (1, 0) has 2 layers, so this view needs --pool 2 or more")
    expect run_command("draw scene {outputs} {from_south} --pool 2")
      == CommandResult { stderr: "Most crowded: pixel (1, 0) has 2 layers. Tiles split: 3.\n" }
  })
}

test "--tile sets where the splits begin, at any size" with scenarios {
  with_tool(() => {
    // Each pixel has one layer, so the pool holds a row of 16.
    sea = "frame -1 -1 -1 1 1 1\nmaterial sea #0000ff 50%\ntriangle sea -9e3 0 -9  9e3 0 -9  0 0 9"
    options = "--width 1024 --height 1 --bearing 180 --elevation 0 --pool 16"
    (tile, splits) =
      each(("--tile 16", 0), ("--tile 32", 32), ("", 48), ("--tile 512", 62), ("--tile 1024", 63))
    expect run_command("draw - {outputs} {options} {tile}", input: sea) == CommandResult {
      stderr: "Most crowded: pixel (0, 0) has 1 layer. Tiles split: {splits}.\n",
    }
  })
}
