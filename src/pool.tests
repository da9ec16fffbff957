type FewPixels = Int where 0 <= it < 3
type FewEntries = Int where 1 <= it <= 6

test "a pool matches a list for each pixel, tile after tile" (
  capacity: FewEntries,
  tiles: List<(u8, List<(FewPixels, u8)>)>,
) {
  var pool = Pool(capacity), layers = List<Fragment>()
  for (rock_depth, additions) in tiles {
    // Only pixel 0 has any rock.
    rock = Fragment.at(rock_depth, fragment.paint(0x404040, 255))
    pool.start_tile(3, Fragment.background(0))
    pool.add_opaque(0, rock)
    pool.add_opaque(0, Fragment.at(256, rock.paint()))

    var expected = List.filled(3, List<Fragment>())
    for (pixel, depth) in additions {
      water = Fragment.at(depth, fragment.paint(0x0000ff, 99))
      is_hidden = pixel == 0 and depth > rock_depth
      has_room = expected.sum(list => list.size) < capacity
      expect pool.add_layer(pixel, water) == (is_hidden or has_room)
      if has_room and not is_hidden { expected[pixel].insert(0, water) }
    }

    for pixel in 0..3 {
      pool.copy_layers(pixel, edit layers)
      expect layers == expected[pixel]
      expect pool.backdrop(pixel) == if pixel == 0 { rock } else { Fragment.background(0) }
    }
  }
}
