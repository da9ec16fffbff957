// What each well passes through.
import vectors { is_finite }
import ./plumb { Hundredths, Plumb, Spot, to_hundredths, to_thousandths }
import ./scene { Face, Material, MaterialId, Scene, Well }

// The depth is in hundredths, below the well's top. Rows are printed in the order that they sort.
pub data Row { depth: Int, material: MaterialId }

pub Row is Ordered

// Where one triangle is crossed, before that's rounded to its row.
pub data Crossing { row: Row, height: F64 }

// The rows run on past the bottom. The crossings are in no order.
pub data WellLog { well: Well, rows: List<Row>, crossings: List<Crossing> = [] }

fn center_line(well: Well) -> Plumb {
  Plumb { x: to_thousandths(well.x), y: to_thousandths(well.y) }
}

fn rounded(height: F64) -> Hundredths { to_hundredths(to_thousandths(height)) }

// Whether a face is crossed at or below the well's top, with this depth and material.
spec fn gives(face: Face, well: Well, row: Row) -> Bool {
  (a, b, c) = (Spot.of(face.corners[0]), Spot.of(face.corners[1]), Spot.of(face.corners[2]))
  center_line(well).crossing(a, b, c) is some(height)
    and row.depth >= 0
    and row.depth == rounded(well.top) - height
    and row.material == face.material
}

spec fn WellLog.has_just_crossings_of(self, faces: [Face]) -> Bool {
  every row: Row {
    @rows.has(row) == any face in faces { gives(face, @well, row) }
  }
}

// This rules out a repeated row too.
spec fn WellLog.runs_down(self) -> Bool {
  every at in 1..@rows.size { @rows[at - 1] < @rows[at] }
}

// Every well's log, in byte order of name.
pub fn of_scene(scene: Scene) -> List<WellLog> {
  claim result.size == scene.wells.size
  claim every well in scene.wells {
    any log in result { identical(log.well, well) }
  }

  claim every log in result { log.has_just_crossings_of(scene.faces) and log.runs_down() }

  // Without wells, a scene's numbers may be too large to count exactly.
  if scene.wells.is_empty() { return [] }

  from_west = scene.wells.sorted_by(well => center_line(well).x)
  var logs = gather(from_west, scene.faces).map(log => log.tidied())
  logs.sort_by(log => log.well.name[..])
  logs
}

fn WellLog.tidied(self) -> WellLog {
  claim identical(result.well, @well) and result.runs_down()
  claim every row: Row { result.rows.has(row) == @rows.has(row) }

  var rows = @rows.sorted()
  rows.dedup()
  WellLog { ..self, rows }
}

// Its rows are in no order, and may repeat.
fn gather(from_west: [Well], faces: [Face]) -> List<WellLog> {
  proved require every j in 0..from_west.size, i in 0..j {
    center_line(from_west[i]).x <= center_line(from_west[j]).x
  }

  claim result.size == from_west.size
  claim every at, log in result {
    identical(log.well, from_west[at]) and log.has_just_crossings_of(faces)
  }

  lines = from_west.map(center_line)
  var logs = from_west.map(well => WellLog { well, rows: [] })
  for done, face in faces {
    invariant every at, log in logs { identical(log.well, from_west[at]) }
    invariant every log in logs { log.has_just_crossings_of(faces[..done]) }

    add_face(edit logs, lines, face)
  }

  logs
}

// `lines` has the wells' center lines, from west to east, so only those near the face are tried.
fn add_face(edit logs: [WellLog], lines: [Plumb], face: Face) {
  proved require logs.size == lines.size,
    every at, log in logs { lines[at] == center_line(log.well) }
  proved require every j in 0..lines.size, i in 0..j { lines[i].x <= lines[j].x }
  claim every at, log in logs { identical(log.well, (old logs)[at].well) }
  claim every at, log in logs {
    every row: Row {
      log.rows.has(row) == ((old logs)[at].rows.has(row) or gives(face, log.well, row))
    }
  }

  (a, b, c) = (Spot.of(face.corners[0]), Spot.of(face.corners[1]), Spot.of(face.corners[2]))
  (west, east) = (min(a.x, min(b.x, c.x)), max(a.x, max(b.x, c.x)))
  (south, north) = (min(a.y, min(b.y, c.y)), max(a.y, max(b.y, c.y)))
  start = lines.partition_point(line => line.x < west)
  end = lines.partition_point(line => line.x <= east)
  prove every at, line in lines {
    if line.crossing(a, b, c) is not none { start <= at < end and south <= line.y <= north }
  } by {
    plumb.crossing_is_between_the_corners(line, a, b, c)
  }

  for at in start..end {
    invariant every i, log in logs {
      every row: Row {
        log.rows.has(row)
          == ((old logs)[i].rows.has(row) or (i < at and gives(face, log.well, row)))
      }
    }

    if south <= lines[at].y <= north and lines[at].crossing(a, b, c) is some(height) {
      edit log = logs[at]
      row = Row { depth: rounded(log.well.top) - height, material: face.material }
      if row.depth < 0 { continue }

      log.rows.push(row)
      exact = plane_height(face, log.well) else (F64(height) / 100.0)
      log.crossings.push(Crossing { row, height: exact })
    }
  }
}

// This goes by the numbers as they're written. It's none if the face is upright until they're
// rounded.
fn plane_height(face: Face, well: Well) -> F64? {
  [a, b, c] = face.corners
  normal = (b - a).cross(c - a)
  height = a.z - (normal.x * (well.x - a.x) + normal.y * (well.y - a.y)) / normal.z
  if is_finite(height) { height } else { none }
}

pub fn WellLog.height_at(self, depth: Int) -> Int { rounded(@well.top) - depth }

fn WellLog.bottom_depth(self) -> Int { rounded(@well.top) - rounded(@well.bottom) }

// The rows between (top) and (bottom).
pub fn WellLog.drilled(self) -> [Row] {
  @rows[..@rows.partition_point(row => row.depth <= @bottom_depth())]
}

pub fn WellLog.text(self, materials: [Material]) -> List<u8> {
  drilled = @drilled()
  var text = concat(["well ", @well.name, "\n", @line(0, "(top)")])
  for row in drilled { text.extend(@line(row.depth, materials[row.material].name)) }
  text.extend(@line(@bottom_depth(), "(bottom)"))
  for row in @rows[drilled.size..] { text.extend(@line(row.depth, materials[row.material].name)) }
  text
}

type Length = Decimal(2)

fn WellLog.line(self, depth: Int, what: [u8]) -> List<u8> {
  concat(["  {Length.units(depth)} {Length.units(@height_at(depth))} ", what, "\n"])
}
