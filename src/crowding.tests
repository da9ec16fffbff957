fn brightness(layers: Int, is_on_cut: Bool) -> Int {
  [red, green, blue] = map_color(Pixel { layers: u32(layers), is_on_cut })
  2 * Int(red) + 7 * Int(green) + blue
}

test "a more crowded spot is never darker" {
  is_on_cut = each(false, true)
  for layers in 0..40 {
    expect brightness(layers, is_on_cut) <= brightness(layers + 1, is_on_cut)
  }
}

expect map_color(Pixel { layers: 0 }) == [0, 0, 0]
expect map_color(Pixel { layers: 4_000_000_000 }) == [255, 255, 255]
expect map_color(Pixel { layers: 32, is_on_cut: true }) == [127, 254, 254]
