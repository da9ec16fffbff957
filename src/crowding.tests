fn brightness(layers: Int, is_on_cut: Bool) -> Int {
  [red, green, blue] = map_color(Pixel { layers: u32(layers), is_on_cut })
  2 * Int(red) + 7 * Int(green) + blue
}

test "a more crowded spot is never darker" {
  is_on_cut = each(false, true)
  for layers in 0..40 {
    expect brightness(layers, is_on_cut) <= brightness(layers + 1, is_on_cut)
  }
}

expect map_color(Pixel { layers: 0 }) == [0, 0, 0]
expect map_color(Pixel { layers: 4_000_000_000 }) == [255, 255, 255]
expect map_color(Pixel { layers: 32, is_on_cut: true }) == [127, 254, 254]

test "the color changes just where README.md's key says" {
  steps = List.filled_by(99, at => u32(at + 1)).filter(layers => heat(layers) != heat(layers - 1))
  expect steps == [1, 2, 3, 5, 7, 9, 16, 32]
}
