// What one triangle gives to one pixel, and how a pixel's fragments become its color.
import ./color { Light, Rgb, opaque }

// A distance from the viewer. The one beyond the largest is kept for the background.
pub const max_depth = 0xffff_fffe
pub type Depth = Int where 0 <= it <= max_depth

// A color and its opacity, as 0xAARRGGBB.
pub type Paint = distinct u32

pub fn paint(color: Rgb, opacity: u8) -> Paint {
  claim result.color() == color and result.opacity() == opacity

  Paint(u32(opacity) * 0x100_0000 + color)
}

pub fn Paint.color(self) -> Rgb { u32(self) % 0x100_0000 }
pub fn Paint.opacity(self) -> u8 { u8(u32(self) / 0x100_0000) }
pub fn Paint.is_opaque(self) -> Bool { @opacity() == opaque }

pub fn Paint.is_translucent(self) -> Bool {
  // Only a paint of no opacity is drawn as neither.
  claim Int(@opacity() == 0) + Int(result) + Int(@is_opaque()) == 1

  0 < @opacity() < opaque
}

// A depth above a paint, in one word, so that `a < b` means that a is in front of b. Only identical
// fragments tie, which leaves the order of drawing nothing to decide.
pub type Fragment = distinct u64

const depth_step: u64 = 1 << 32

pub fn Fragment.at(depth: Depth, paint: Paint) -> Fragment {
  claim result.paint() == paint

  Fragment(u64(depth) * depth_step + u32(paint))
}

pub fn Fragment.background(color: Rgb) -> Fragment {
  Fragment((max_depth + 1) * depth_step + u32(paint(color, opaque)))
}

pub fn Fragment.paint(self) -> Paint { Paint(u32(u64(self) % depth_step)) }

// Sorts a pixel's layers, and blends them over the opaque surface that's behind them all.
pub fn resolve(edit layers: [Fragment], backdrop: Fragment) -> Rgb {
  claim result == blended(old layers, backdrop)

  layers.sort()
  blend(layers, backdrop)
}

fn blend(nearest_first: [Fragment], backdrop: Fragment) -> Rgb {
  claim result == light_through(nearest_first, backdrop).to_rgb()

  var light = Light.of(backdrop.paint().color())
  for at, layer in reverse nearest_first {
    invariant light == light_through(nearest_first[at..], backdrop)

    light = Light.of(layer.paint().color()).over(light, layer.paint().opacity())
  }

  light.to_rgb()
}

pub spec fn blended(layers: [Fragment], backdrop: Fragment) -> Rgb {
  opaque

  if layers.size > Size.max_items() { return 0 }  // No real list is this long.
  light_through(layers.sorted(), backdrop).to_rgb()
}

spec fn light_through(nearest_first: [Fragment], backdrop: Fragment) -> Light {
  front = nearest_first.first() else return Light.of(backdrop.paint().color())
  behind = light_through(nearest_first[1..], backdrop)
  Light.of(front.paint().color()).over(behind, front.paint().opacity())
}

pub proof fn nearer_is_in_front(near: Depth, far: Depth, a: Paint, b: Paint, background: Rgb) {
  claim if near < far { Fragment.at(near, a) < Fragment.at(far, b) }
  claim Fragment.at(far, b) < Fragment.background(background)
}

// Water that has the same depth as the bedrock can still be seen.
pub proof fn touching_an_opaque_surface_is_in_front(depth: Depth, water: Paint, rock: Paint) {
  require rock.is_opaque(), not water.is_opaque()

  claim Fragment.at(depth, water) < Fragment.at(depth, rock)
}

// With `resolve`'s claim, this gives a pixel the same color in whatever order its layers arrive.
pub proof fn order_is_ignored(a: [Fragment], b: [Fragment], backdrop: Fragment) {
  require is_permutation(a, b)

  claim blended(a, backdrop) == blended(b, backdrop)
}
