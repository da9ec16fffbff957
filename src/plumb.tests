fn spot(x: Thousandths, y: Thousandths, z: Thousandths) -> Spot { Spot { x, y, z } }

fn read_back(thousandths: Int) -> Int {
  sign = if thousandths < 0 { "-" } else { "" }
  text = "{sign}{thousandths.abs() / 1000}.{(thousandths.abs() % 1000).zero_pad(3)}"
  to_thousandths(text.to_float() else panic("it's a number"))
}

test "a number with three decimals is read exactly" (thousandths: Thousandths) {
  expect read_back(thousandths) == thousandths
}

test "so are the largest numbers" {
  for below in 0..2000 {
    expect read_back(1000 * max_number - below) == 1000 * max_number - below
  }
}

expect [1004, 1005, -4, -5, -6, -1005].map(n => to_hundredths(n)) == [100, 101, 0, 0, -1, -100]

test "a triangle is crossed inside, on its edges and at its corners, whichever way it winds" {
  (a, b, c) = (spot(0, 0, 0), spot(10, 0, 1000), spot(0, 10, -2000))
  (second, third) = each((b, c), (c, b))
  for x in -2..13 {
    for y in -2..13 {
      expected: Hundredths? = if x >= 0 and y >= 0 and x + y <= 10 { 10 * x - 20 * y } else { none }
      expect Plumb { x, y }.crossing(a, second, third) == expected
    }
  }
}

test "a triangle with no area from above is never crossed" {
  line = Plumb { x: each(-1..6), y: each(-1..6) }
  expect line.crossing(spot(0, 0, 0), spot(4, 4, 0), spot(2, 2, -30)) is none
  expect line.crossing(spot(2, 2, 0), spot(2, 2, 10), spot(2, 2, -30)) is none
}

test "a height is rounded once, and not to thousandths first" {
  // A third of the way from 4 to 6 is just under 5.
  (a, b, c) = (spot(0, 0, 4), spot(3, 0, 6), spot(0, 3, 4))
  expect Plumb { x: 1, y: 0 }.crossing(a, b, c) == 0
  expect Plumb { x: 2, y: 0 }.crossing(a, b, c) == 1
}

test "the largest triangle is crossed exactly" {
  far = 1000 * max_number
  (a, b, c) = (spot(-far, -far, far), spot(far, -far, far), spot(-far, far, -far))
  expect Plumb { x: -far, y: -far }.crossing(a, b, c) == 100 * max_number
  expect Plumb { x: -5, y: 5 }.crossing(a, b, c) == 0
  expect Plumb { x: -6, y: 6 }.crossing(a, b, c) == -1
  expect Plumb { x: -5, y: 6 }.crossing(a, b, c) is none
}
