import random

const red = paint(0xff0000, 128)
const blue = paint(0x0000ff, 128)

fn on_black(take layers: List<Fragment>) -> Rgb { resolve(edit layers, Fragment.background(0)) }

test "the nearer layer shows more" {
  expect on_black([Fragment.at(1, red), Fragment.at(2, blue)]) == 0xbc0089
  expect on_black([Fragment.at(2, red), Fragment.at(1, blue)]) == 0x8900bc
}

test "layers at one depth are all blended, in a fixed order" {
  expect on_black([Fragment.at(1, red), Fragment.at(1, blue)]) == 0x8900bc
  expect on_black([Fragment.at(1, blue), Fragment.at(1, red)]) == 0x8900bc
  expect on_black([Fragment.at(1, red), Fragment.at(1, red)]) == 0xe10000
}

test "with no layers, a pixel has its backdrop's color" (color: Rgb) {
  var layers = List<Fragment>()
  expect resolve(edit layers, Fragment.background(color)) == color
}

test "shuffling layers that often tie changes nothing" (drawn: List<(Bool, Rgb, u8)>, seed: u32) {
  layers = drawn.map(((is_far, color, opacity)) => Fragment.at(Int(is_far), paint(color, opacity)))
  var shuffled = copy layers, rng = random.new(seed)
  rng.shuffle(edit shuffled)
  expect on_black(shuffled) == on_black(layers)
}
