import random { Rng }

const side = 40

fn any_leader(edit rng: Rng) -> Leader {
  from = (rng.below(side), rng.below(side))
  Leader { from, to: (rng.below(side), rng.below(side)), thickness: 3 * rng.between(1, 3) }
}

// Whether any pixel within a margin of the line's own passes a test.
fn Leader.comes_near(self, margin: Int, is_wanted: fn(Int, Int) -> Bool) -> Bool {
  (first, size) = (-(@thickness / 2) - margin, @thickness + 2 * margin)
  any stamp in @stamps(), at in 0..size * size {
    is_wanted(stamp.0 + first + at % size, stamp.1 + first + at / size)
  }
}

fn Leader.expect_verdict(self, touches: Bool, is_on_shape: fn(Int, Int) -> Bool) {
  expect @comes_near(if touches { 6 } else { 1 }, is_on_shape) == touches
}

test "a line touches a flat top that's in the very next row" {
  line = Leader { from: (0, 7), to: (30, 7), thickness: 3 }
  radius = F64(each(1..100)) / 7.0
  expect line.touches_top(Top { center: vec2(9.5, each(9.5, 9.9)), radius, rise: 0.0 })
}

test "a line touches whatever is on or next to its pixels, and nothing far from them" (seed: u32) {
  var rng = random.new(seed)
  line = any_leader(edit rng)

  (left, top) = (rng.below(side), rng.below(side))
  area = Rect { left, top, right: left + rng.between(1, 20), bottom: top + rng.between(1, 9) }
  line.expect_verdict(line.touches_area(area), (x, y) => {
    left <= x < area.right and top <= y < area.bottom
  })

  other = any_leader(edit rng)
  var inked = Set<(Int, Int)>()
  for (x, y) in other.stamps() {
    for at in 0..other.thickness.pow(2) {
      (first, size) = (-(other.thickness / 2), other.thickness)
      inked.add((x + first + at % size, y + first + at / size))
    }
  }

  line.expect_verdict(line.touches_line(other), (x, y) => inked.has((x, y)))

  radius = 15.0 * rng.float()
  oval = Top { center: pixel_center(left, top), radius, rise: radius * F64(rng.below(5)) / 4.0 }
  line.expect_verdict(line.touches_top(oval), (x, y) => oval.has(pixel_center(x, y)))
}
