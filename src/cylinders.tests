import ./camera { Bearing }
import ./columns { Slant, cube, drawn, row_widths }

test "a column is round to a sixteenth of a pixel, at any size" {
  radius = 2.0.pow(F64(each(-20..42)) / 2.0)
  expect radius * (1.0 - (pi / F64(count_sides(radius))).cos()) <= 1.0 / 16.0
}

test "a translucent column is two layers or none, even when its corners are on pixels' centers" {
  (radius, width) = each((5.0, 0), (0.001, 4), (0.001, 10))
  text = "{cube}\nmaterial glass #ffffff 50%\nwell w glass 0 0 {each(0, 7)} -7 {radius}"
  picture =
    drawn(text, each(0, 45, 90, 155), each(-90, -45, 0, 45, 90), side: 41, well_width: width)
  expect picture.pixels.all(pixel => pixel.layers == 0 or pixel.layers == 2)
  expect picture.pixels[21 * 41 + 20].layers == 2
}

test "a widened column is exactly its width, wherever it stands" (
  bearing: Bearing,
  elevation: Slant,
  east: i8,
) {
  text = "{cube}\nmaterial glass #ffffff 50%\nwell w glass {F64(east) / 31.0} 0 7 -7 0.001"
  width = each(1, 2, 3, 6, 11)
  expect row_widths(drawn(text, bearing, elevation, well_width: width)).max() == width
}

test "a widened column keeps its width with its edges on pixels' centers, far from the origin" {
  (x, y) = each((0, 0), (612_050, 5_351_050))
  text = """
    frame {x - 1} {y - 1} -1 {x + 1} {y + 1} 1
    material glass #ffffff 50%
    well w glass {x} {y} 1 -1 0.001
    """

  (width, side) = each((1, 20), (2, 21), (3, 20))
  for bearing in 0..=360 {
    expect row_widths(drawn(text, bearing, 15, side, width))[10] == width
  }
}
