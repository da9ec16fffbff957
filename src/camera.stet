// Turns a scene's faces and wells into shaded triangles in the picture. The view has no
// perspective, so two wells of one depth look equally long.
import parallel
import vectors { Vec3, is_finite, vec2, vec3 }
import ./color
import ./columns { WellInView }
import ./cover { CenterLine, Cover, Stretch }
import ./cylinders { Axes, Cylinder }
import ./fragment { Paint }
import ./raster { Point, Triangle }
import ./rect { Rect }
import ./scene { Face, Place, Scene, Well }
import ./tops { NamedTop, Top }
import ./well_log
import ./widening { WellWidth, Widening }

// In degrees: the compass bearing on which the viewer stands, and how far above the horizon.
pub data Viewpoint { bearing: F64, elevation: F64 }

// The whole degrees that a user may ask for.
pub type Bearing = Int where 0 <= it <= 360
pub type Elevation = Int where -90 <= it <= 90

pub type Unviewable = frame_out_of_range | too_far(line: Size)

pub Unviewable is Shown {
  fn text(self) -> LogLine {
    match self {
      :frame_out_of_range => "the frame is too large or too small to measure"
      :too_far(line) => "line {line}: a corner is over {raster.reach} pixels from the picture"
    }
  }
}

// The frame spans this much of the picture's width or height.
const frame_share = 0.95

// A unit vector in the picture's axes, to above the viewer's left shoulder.
const toward_lamp: Point = vec3(-0.36, -0.48, -0.8)

const faces_per_batch = 4096

// Its three axes give pixels for each unit of the scene.
type Camera {
  target: Place,
  center: Point,
  right: Vec3<F64>,
  down: Vec3<F64>,
  away: Vec3<F64>,
  scale: F64,  // This is how many pixels wide a unit looks.
}

fn Camera.new(scene: Scene, from: Viewpoint, picture: Rect) -> Camera fails Unviewable {
  (bearing, elevation) = (from.bearing.to_radians(), from.elevation.to_radians())
  toward_viewer = vec3(bearing.sin(), bearing.cos(), 0.0)
  up = vec3(0.0, 0.0, scene.exaggeration)
  right = vec3(-bearing.cos(), bearing.sin(), 0.0)
  down = toward_viewer.scale(elevation.sin()) - up.scale(elevation.cos())
  away = toward_viewer.scale(-elevation.cos()) - up.scale(elevation.sin())

  size = scene.frame.high - scene.frame.low
  (width, height) = (F64(picture.width()), F64(picture.height()))
  scale = frame_share * min(width / extent(size, right), height / extent(size, down))
  if not (is_finite(scale) and scale > 0.0) { fail :frame_out_of_range }

  Camera {
    target: scene.frame.low + size.scale(0.5),
    center: vec3(width / 2.0, height / 2.0, 0.0),
    right: right.scale(scale),
    down: down.scale(scale),
    away: away.scale(scale),
    scale,
  }
}

// How long a box of this size is along an axis.
fn extent(size: Vec3<F64>, axis: Vec3<F64>) -> F64 { size.dot(axis.map(part => part.abs())) }

fn Camera.project(self, place: Place) -> Point {
  offset = place - @target
  @center + vec3(offset.dot(@right), offset.dot(@down), offset.dot(@away))
}

fn Camera.outline(self, face: Face) -> [Point; 3] {
  [a, b, c] = face.corners
  [@project(a), @project(b), @project(c)]
}

// Dims a face by up to half, as the side that's seen turns away from the lamp.
fn shade(paint: Paint, corners: [Point; 3]) -> Paint {
  claim result.opacity() == paint.opacity()

  [a, b, c] = raster.top_down(corners)
  normal = (b - a).cross(c - a).normalize_or_zero()
  facing = normal.dot(toward_lamp) * if normal.z > 0.0 { -1.0 } else { 1.0 }

  // Whole steps keep rounding noise from telling one plane's triangles apart.
  brightness = 128 + (128.0 * facing).round().to_int_clamped(0, 128)
  [red, green, blue] = color.channels(paint.color())
  dimmed = color.rgb(dim(red, brightness), dim(green, brightness), dim(blue, brightness))
  fragment.paint(dimmed, paint.opacity())
}

fn dim(channel: u8, brightness: Int) -> u8 { u8(channel * brightness / 256) }

fn Camera.triangle(self, face: Face, picture: Rect) -> Triangle? fails Unviewable {
  // However small a face is, it keeps its opacity, and each pixel whose center it encloses.
  claim succeeds == @outline(face).all(raster.is_in_reach)
  claim if succeeds and result is some(triangle) {
    triangle.paint.opacity() == face.paint.opacity()
  }

  claim if succeeds {
    every x: Int, y: Int {
      (result is some(triangle) and triangle.covers(x, y))
        == (picture.has(x, y) and raster.encloses(@outline(face), x, y))
    }
  }

  corners = @outline(face)
  if not corners.all(raster.is_in_reach) { fail :too_far(face.line) }
  Triangle.of(corners, shade(face.paint, corners), picture)
}

spec fn Camera.drawn(self, face: Face, picture: Rect) -> [Triangle] {
  found = @triangle(face, picture) catch _ { none }
  if found is some(triangle) { [triangle] } else { [] }
}

fn Camera.triangles(self, faces: [Face], picture: Rect) -> List<Triangle> fails Unviewable {
  // No face is lost or repeated.
  claim if succeeds {
    identical(result, faces.flat_map(face => @drawn(face, picture)))
  }

  claim if succeeds {
    every face in faces { @outline(face).all(raster.is_in_reach) }
  }

  batches = faces.chunks(faces_per_batch).list()
  projected = parallel.map(batches, batch => @one_batch(batch, picture))
  prove identical(batches.flat_map(batch => batch), faces)

  proof batches_join_up(self, picture, batches, projected)
  projected.flatten()
}

fn Camera.one_batch(self, faces: [Face], picture: Rect) -> List<Triangle> fails Unviewable {
  claim if succeeds {
    identical(result, faces.flat_map(face => @drawn(face, picture)))
  }

  claim if succeeds {
    every face in faces { @outline(face).all(raster.is_in_reach) }
  }

  faces.filter_map(face => @triangle(face, picture))
}

fn Camera.cylinder_triangles(self, cylinder: Cylinder, picture: Rect) -> List<Triangle>
    fails Unviewable {
  (camera, axes) = @for_cylinder(cylinder)
  camera.one_batch(axes.faces(cylinder), picture)
}

// The axes to draw a cylinder in, and the same view in those axes.
//
// A widened cylinder has to be exactly its width, or it could slip between two pixels' centers. So
// its axes are moved to its center line, where there's no large x or y to round its corners.
// They're also turned so that x runs to the viewer's right, which puts a corner at each side of its
// outline.
fn Camera.for_cylinder(self, cylinder: Cylinder) -> (Camera, Axes) {
  Cylinder { x, y, .. } = cylinder
  if not cylinder.is_widened {
    return (self, Axes { center: vec2(x, y), east: 0.0, scale: @scale })
  }

  across = @right.map(part => part / @scale)
  camera = Camera {
    target: vec3(0.0, 0.0, @target.z),
    center: @project(vec3(x, y, @target.z)),
    right: turned(@right, across),
    down: turned(@down, across),
    away: turned(@away, across),
    scale: @scale,
  }

  (camera, Axes { center: vec2(0.0, 0.0), east: -@right.y.atan2(@right.x), scale: @scale })
}

// A vector's parts in upright axes whose x is along a level unit vector.
fn turned(vector: Vec3<F64>, x_axis: Vec3<F64>) -> Vec3<F64> {
  vec3(vector.dot(x_axis), vector.dot(vec3(-x_axis.y, x_axis.x, 0.0)), vector.z)
}

fn Camera.opaque_outlines(self, scene: Scene) -> List<[Point; 3]> {
  scene.faces.filter_map(face => if face.paint.is_opaque() { @outline(face) } else { none })
}

fn Camera.top_center(self, well: Well) -> Point { @project(vec3(well.x, well.y, well.top)) }

fn Camera.center_line(self, well: Well, scene: Scene) -> CenterLine {
  CenterLine {
    ends: Stretch { top: well.top, bottom: well.bottom },
    top_center: @top_center(well),
    margin: columns.overhang(well, scene),
  }
}

fn Camera.cylinders(self, scene: Scene, well_width: WellWidth) -> List<Cylinder> {
  widening = Widening { width: well_width, scale: @scale }
  logs = well_log.of_scene(scene)
  covers = if scene.wells.any(well => widening.applies_to(well)) {
    lines = logs.map(log => @center_line(log.well, scene))
    cover.of_lines(lines, vec3(0.0, @down.z, @away.z), @opaque_outlines(scene))
  } else {
    List.filled(logs.size, Cover.empty())
  }

  var found = List<Cylinder>()
  for at, log in logs {
    shape = columns.of_well(WellInView { log, hidden: covers[at], scene, widening })
    found.append(shape.column + shape.collars)
  }

  found
}

pub fn project(
  scene: Scene,
  from: Viewpoint,
  picture: Rect,
  well_width: WellWidth = 0,
) -> List<Triangle> fails Unviewable {
  camera = Camera(scene, from, picture)
  var triangles = camera.triangles(scene.faces, picture)
  of_wells = parallel.map(camera.cylinders(scene, well_width), cylinder => {
    camera.cylinder_triangles(cylinder, picture)
  })

  for batch in take of_wells { triangles.append(batch) }
  triangles
}

// The tops of the drawn wells that no opaque triangle hides, in byte order of name.
pub fn tops_in_sight(
  scene: Scene,
  from: Viewpoint,
  picture: Rect,
  well_width: WellWidth = 0,
) -> List<NamedTop> fails Unviewable {
  camera = Camera(scene, from, picture)
  widening = Widening { width: well_width, scale: camera.scale }
  wells = scene.wells.filter(well => {
    columns.is_drawn(well, scene) and is_within(camera.top_center(well), picture)
  })

  centers = wells.map(well => camera.top_center(well))
  is_hidden = cover.of_tops(centers, camera.opaque_outlines(scene))
  tilt = from.elevation.to_radians().sin().abs()

  var seen = List<NamedTop>()
  for at, well in wells {
    if is_hidden[at] { continue }
    radius = widening.shown_radius(well) * camera.scale
    top = Top { center: centers[at].xy(), radius, rise: radius * tilt }
    seen.push(NamedTop { name: well.name, top })
  }

  seen
}

fn is_within(point: Point, picture: Rect) -> Bool {
  F64(picture.left) <= point.x < F64(picture.right)
    and F64(picture.top) <= point.y < F64(picture.bottom)
}

proof fn batches_join_up(
  camera: Camera,
  picture: Rect,
  batches: [[Face]],
  projected: [List<Triangle>],
) {
  require projected.size == batches.size
  require every at, faces in batches {
    identical(projected[at], faces.flat_map(face => camera.drawn(face, picture)))
  }

  claim identical(
    projected.flat_map(triangles => triangles),
    batches.flat_map(faces => faces).flat_map(face => camera.drawn(face, picture)),
  )

  if batches.size > 0 {
    batches_join_up(camera, picture, batches[..batches.size - 1], projected[..batches.size - 1])
  }
}
