import ./scene
import ./well_log

test "the sample is a valid scene, at any detail" {
  detail = each(1, 2, 5)

  // Six surfaces have `detail` rings, and seven have one.
  expect scene.parse(scene_text(detail)).faces.size == 8 * detail * (6 * detail + 7)
}

test "two wells end in fresh water, and two in seawater" {
  text = scene_text(1)
  expect text.count("triangle fresh_intake") == 16 and text.count("triangle salty_intake") == 16
}

test "each well passes through land and the water table, and the salty ones through the lens" {
  island = scene.parse(scene_text(each(12, 48)))
  passed = well_log.of_scene(island).map(log => {
    names = log.drilled().map(row => island.materials[row.material].name.utf8_lossy())
    "{log.well.name.utf8_lossy()}: {names.join(" ")}"
  })

  expect passed == [
    "harbor: land water_table base_of_fresh_water clay",
    "hotel: land water_table base_of_fresh_water",
    "school: land water_table",
    "village: land water_table",
  ]
}
