// A well's top as it's shown, which is an ellipse. Lengths are in pixels.
import vectors { Vec2, vec2 }
import ./rect { Rect }
import ./scene { Name }

// It reaches `radius` to each side of its center, and `rise` above and below.
pub data Top { center: Vec2<F64>, radius: F64, rise: F64 }

pub data NamedTop { name: Name, top: Top }

pub fn to_pixel(place: F64) -> Int {
  place.floor().to_int() else panic("a drawn well is in reach")
}

pub fn pixel_center(x: Int, y: Int) -> Vec2<F64> { vec2(F64(x) + 0.5, F64(y) + 0.5) }

pub fn Top.center_pixel(self) -> (Int, Int) { (to_pixel(@center.x), to_pixel(@center.y)) }

// This doesn't divide, since a top has no rise from the side.
pub fn Top.has(self, place: Vec2<F64>) -> Bool {
  offset = (place - @center).abs()
  offset.x <= @radius
    and offset.y <= @rise
    and offset.times(vec2(@rise, @radius)).length_squared() <= (@radius * @rise).powi(2)
}

// Whether any of it is in an area, or within a margin around that.
pub fn Top.reaches(self, area: Rect, margin: Int = 0) -> Bool {
  low = vec2(F64(area.left) - F64(margin), F64(area.top) - F64(margin))
  high = vec2(F64(area.right) + F64(margin), F64(area.bottom) + F64(margin))
  @has(@center.max(low).min(high))
}

// Two that are too small or too flat to overlap still do if they're within half a pixel.
pub fn Top.overlaps(self, other: Top) -> Bool {
  (radius, rise) = (max(@radius + other.radius, 0.5), max(@rise + other.rise, 0.5))
  Top { center: @center, radius, rise }.has(other.center)
}

// The furthest that it reaches to each side, between two heights in the picture.
pub fn Top.radius_between(self, top: F64, bottom: F64) -> F64 {
  drop = max(top - @center.y, @center.y - bottom)
  if drop <= 0.0 { return @radius }
  if drop >= @rise { return 0.0 }
  @radius * (1.0 - (drop / @rise).powi(2)).sqrt()
}

// The way that its rim faces, between its center and a place.
pub fn Top.normal_toward(self, place: Vec2<F64>) -> Vec2<F64> {
  (place - @center).times(vec2(@rise * @rise, @radius * @radius))
}
