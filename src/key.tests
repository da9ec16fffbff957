import ./scene

fn key_of(width: rect.Position, height: rect.Position) -> Key {
  parsed = scene.parse("""
    frame 0 0 0 1 1 1
    material sand #000003 1%
    material air #000000 0%
    material clay_and_silt #000002 50%
    material Tuff #000001 100%
    """)

  lay_out(parsed.materials, Rect { left: 0, top: 0, right: width, bottom: height })
}

fn Key.missing(self) -> List<Text> { @left_out.map(name => name.utf8_lossy()) }

test "the key has every material above 0%, in byte order" {
  key = key_of(98, 37)
  expect key.entries.map(entry => Int(entry.color)) == [1, 2, 3] and key.left_out.is_empty()
  expect key.plate == Rect { left: 0, top: 0, right: 98, bottom: 37 }
}

test "a row that's too wide or too low is left out, and leaves no gap" {
  narrow = key_of(97, 37)
  expect narrow.missing() == ["clay_and_silt"]
  expect narrow.plate == Rect { left: 0, top: 0, right: 44, bottom: 26 }
  expect key_of(98, 36).missing() == ["sand"]
}

test "a key with no rows has no plate" {
  key = key_of(1, 1)
  expect key.missing() == ["Tuff", "clay_and_silt", "sand"] and key.plate is none
}
