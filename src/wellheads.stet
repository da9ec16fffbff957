// Which wells' tops can be seen.
import ./cover
import ./raster { Point }
import ./rect { Rect }
import ./scene { Name }

// A well's top in the picture. Its rim reaches `radius` pixels to each side, and `rise` above.
pub data Wellhead { name: Name, center: Point, radius: F64, rise: F64 }

// Those whose centers are in the picture and behind no opaque outline.
pub fn in_sight(heads: [Wellhead], opaque: [[Point; 3]], picture: Rect) -> List<Wellhead> {
  in_picture = heads.filter(head => is_within(head.center, picture))
  is_hidden = cover.of_tops(in_picture.map(head => head.center), opaque)

  var seen = List<Wellhead>()
  for at, head in in_picture {
    if not is_hidden[at] { seen.push(head) }
  }

  seen
}

fn is_within(point: Point, picture: Rect) -> Bool {
  F64(picture.left) <= point.x < F64(picture.right)
    and F64(picture.top) <= point.y < F64(picture.bottom)
}
