import ../camera { Bearing }

test "from the side, a widened collar is twice the width across and half of it tall" {
  stretch = each(0.01, 1.0, 10.0, 500.0)
  (end, height) = (10.0 / stretch, 5.0 / stretch)
  text = """
    frame -10 -10 {-end} 10 10 {end}
    exaggerate {stretch}
    material glass #000000 50%
    material clay #ff0000 30%
    triangle clay -9 -9 {height}  9 -9 {height}  0 9 {height}
    well w glass 2 0 {end} {-end} 0.001
    """

  // The center line is 23.8 pixels across, and it meets the clay 10.5 down.
  for at, pixel in drawn(text, 180, 0, well_width: 6).pixels {
    (x, y) = (at % 40, at / 40)
    is_collar = 18 <= x < 30 and 9 <= y < 12
    is_column = 21 <= x < 27 and 1 <= y < 39 and not is_collar
    expect (pixel.color[0] > 0, Int(pixel.layers)) == (is_collar, 2 * Int(is_column))
  }
}

test "a collar that's just under flat rock stays hidden" {
  ground = """
    {cube}
    material rock #808080 100%
    material clay #ff0000 30%
    {flat("rock", 0.0)}
    {flat("clay", -0.02)}
    """

  expect drawn("{ground}\nwell w clay 0 0 -0.01 -5 0.001", 155, 30, well_width: 8)
    == drawn(ground, 155, 30)
}

// Whether a well at the origin changes any pixel outside its column, which is shown 6 wide.
fn has_wide_collar(ground: Str, top: F64, radius: F64, bearing: Int) -> Bool {
  bare = drawn("{quarry}\n{ground}", bearing, 60)
  well = "well w glass 0 0 {top} -5 {radius}"
  picture = drawn("{quarry}\n{ground}\n{well}", bearing, 60, well_width: 6)
  any at, pixel in picture.pixels { pixel != bare.pixels[at] and not (17 <= at % 40 < 23) }
}

test "the collar where a well enters rock in plain sight is wide, however its row is rounded" (
  bearing: Bearing,
) {
  z = each(0.0, 0.004, -0.004, 0.0049, 0.00449)
  slope = "triangle rock -90 -90 {z - 27.0}  90 -90 {z + 27.0}  0 90 {z}"
  expect has_wide_collar(slope, each(z, 1.0), 0.0001, bearing)
}

test "a top that's a hair under rock gets a wide collar only if its real one sticks out" {
  expect has_wide_collar(flat("rock", 0.004), 0.0, 0.01, 155)
  expect not has_wide_collar(flat("rock", 0.004), 0.0, 0.007, 155)
}

test "a buried crossing's collar isn't widened, though its row has the rock's own height" {
  (rock, clay) = each((0.004, 0.002), (0.0, -0.001), (-0.002, -0.004))
  text = "{quarry}\n{flat("rock", rock)}\nwell w glass 0 0 5 -5 0.0001"
  expect drawn("{text}\n{flat("clay", clay)}", 155, 30, well_width: 8)
    == drawn(text, 155, 30, well_width: 8)
}

test "a crossing that's behind a wall cuts nothing from the widened collar just below it" {
  text = """
    {quarry}
    triangle rock -9 -0.1 0  9 -0.1 0  0 -0.1 9
    {flat("clay", -0.2)}
    well w glass 0 0 5 -5 0.0001
    """

  expect drawn("{text}\n{flat("glass", 0.2)}", 180, 0, well_width: 12)
    == drawn(text, 180, 0, well_width: 12)
}
