import ./scene

test "the sample is a valid scene, at any detail" {
  detail = each(1, 2, 5)

  // Six surfaces have `detail` rings, and eleven have one.
  expect scene.parse(scene_text(detail)).faces.size == 8 * detail * (6 * detail + 11)
}

test "two wells end in fresh water, and two in seawater" {
  text = scene_text(1)
  expect text.count("triangle fresh_intake") == 16 and text.count("triangle salty_intake") == 16
}
