test "a color survives the trip through light" {
  for channel in 0..256 {
    color = rgb(u8(channel), u8(255 - channel), u8(channel / 2))
    expect Light.of(color).to_rgb() == color
  }
}

// Half of white's light is 188 in sRGB, and not 128.
expect Light.of(0xffffff).over(Light.of(0x000000), 128).to_rgb() == 0xbcbcbc
expect Light.of(0xff0000).over(Light.of(0x0000ff), 51).to_rgb() == 0x7c00e7

test "enough of the faintest layers hide what's behind them" {
  var light = Light.of(0xff00ff)
  for _ in 0..5000 { light = Light.of(0x00ff00).over(light, 1) }
  expect light.to_rgb() == 0x00ff00
}
