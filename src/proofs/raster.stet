// The geometry behind raster.stet's claims.
part of raster

proof fn snapping_keeps_order(a: F64, b: F64) {
  require a.abs() <= F64(reach), b.abs() <= F64(reach), a <= b
  claim to_subpixel(a) <= to_subpixel(b)

  prove a * F64(subpixels) <= b * F64(subpixels)
  prove (a * F64(subpixels)).round() <= (b * F64(subpixels)).round()
}

proof fn inside_is_between_the_corners(a: Corner, b: Corner, c: Corner, x: Int, y: Int) {
  require is_inside(a, b, c, x, y)
  claim min(a.x, min(b.x, c.x)) <= grid_center(x) < max(a.x, max(b.x, c.x))
  claim min(a.y, min(b.y, c.y)) <= grid_center(y) < max(a.y, max(b.y, c.y))
}

// The three triangles that a place makes with the edges add up to the whole, and it's the mean of
// the corners when each is weighted by the one opposite.
proof fn weights_balance(a: Corner, b: Corner, c: Corner, x: Int, y: Int) {
  claim turn(b, c, x, y) + turn(c, a, x, y) + turn(a, b, x, y) == turn(a, b, c.x, c.y)
  claim turn(b, c, x, y) * (a.y - y) + turn(c, a, x, y) * (b.y - y) + turn(a, b, x, y) * (c.y - y)
    == 0
}

proof fn inside_is_on_the_inner_side(a: Corner, b: Corner, c: Corner, x: Int, y: Int) {
  require is_inside(a, b, c, x, y), turn(a, b, c.x, c.y) >= 0

  spec side = turn(a, b, grid_center(x), grid_center(y))
  claim side > 0 or (side == 0 and (b.y < a.y or (b.y == a.y and b.x > a.x)))

  weights_balance(a, b, c, grid_center(x), grid_center(y))
}

// A column that's on one side of an edge at two heights is on that side between them.
proof fn edge_is_straight(upper: Corner, lower: Corner, x: Int, first: Int, y: Int, last: Int) {
  require first <= y <= last

  spec side = is_on_or_right_of(upper, lower, x, y)
  claim side == is_on_or_right_of(upper, lower, x, first)
    or side == is_on_or_right_of(upper, lower, x, last)
}
