import vectors { vec3 }
import ../camera { Bearing }
import ../survey { Survey }

test "a hidden stretch looks as it did, and is one body with the widened rest" (
  bearing: Bearing,
  slant: Slant,
) {
  // A hair of rock hides the center line below the origin, or above it, and covers no pixel.
  viewer = Survey.of_cube(40, bearing, slant, 1.0).viewer()
  (near, aside) = (viewer.back.scale(30.0), viewer.right.scale(0.01))
  far_end = vec3(0.0, 0.0, each(-200.0, 200.0))
  hair = triangle_line("rock", [near - aside, near + aside, near + far_end])
  text = "{quarry}\n{hair}\nwell w glass 0 0 150 -150 {each(1.2, 2.7, 4.2) * viewer.pixel_side}"

  (real, widened) = (drawn(text, bearing, slant), drawn(text, bearing, slant, well_width: 10))
  for at, pixel in widened.pixels {
    (x, y) = (at % 40, if far_end.z < 0.0 { at / 40 } else { 39 - at / 40 })
    if y < 20 { expect pixel.layers == 2 * Int(15 <= x < 25) }
    if y >= 25 { expect pixel == real.pixels[at] }

    // Beside the rock, a line of sight can leave one stretch by the step and then enter the other.
    passes_step = slant != 0 and 20 <= y < 25 and real.pixels[at].layers == 2
    expect pixel.layers == 0 or pixel.layers == 2 or (pixel.layers == 4 and passes_step)
  }
}

test "a wide well that's partly hidden is left alone, though another is widened" (slant: Slant) {
  text = """
    {quarry}
    triangle rock -9 -4 0  9 -4 0  9 -4 1
    well stout glass 0 0 9 -9 3
    well out_of_view glass 99 0 9 -9 0.001
    """

  expect drawn(text, 180, slant, well_width: 6) == drawn(text, 180, slant)
}

test "a corner of rock that just touches the center line leaves a column whole" {
  text = "{quarry}\ntriangle rock 0 -9 9  9 -9 12  9 -9 6\nwell w glass 0 0 7 -7 0.001"
  expect row_widths(drawn(text, 180, 45, well_width: 10)).max() == 10
}
