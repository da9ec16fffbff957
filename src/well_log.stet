// What each well passes through.
import ./plumb { Hundredths, Plumb, Spot, to_hundredths, to_thousandths }
import ./scene { Face, Material, MaterialId, Scene, Well }

// The depth is in hundredths, below the well's top. Rows are printed in the order that they sort.
pub data Row { depth: Int, material: MaterialId }

pub Row is Ordered

// The rows run on past the bottom.
pub data WellLog { well: Well, rows: List<Row> }

fn center_line(well: Well) -> Plumb {
  Plumb { x: to_thousandths(well.x), y: to_thousandths(well.y) }
}

fn rounded(height: F64) -> Hundredths { to_hundredths(to_thousandths(height)) }

// Every well's log, in byte order of name.
pub fn of_scene(scene: Scene) -> List<WellLog> {
  // Without wells, a scene's numbers may be too large to count exactly.
  if scene.wells.is_empty() { return [] }

  from_west = scene.wells.sorted_by(well => center_line(well).x)
  lines = from_west.map(center_line)
  var logs = from_west.map(well => WellLog { well, rows: [] })
  for face in scene.faces { add_face(edit logs, lines, face) }
  for edit log in logs {
    log.rows.sort()
    log.rows.dedup()
  }

  logs.sort_by(log => log.well.name[..])
  logs
}

// `lines` has the wells' center lines, from west to east, so only those near the face are tried.
fn add_face(edit logs: [WellLog], lines: [Plumb], face: Face) {
  (a, b, c) = (Spot.of(face.corners[0]), Spot.of(face.corners[1]), Spot.of(face.corners[2]))
  (west, east) = (min(a.x, min(b.x, c.x)), max(a.x, max(b.x, c.x)))
  (south, north) = (min(a.y, min(b.y, c.y)), max(a.y, max(b.y, c.y)))
  for at in lines.partition_point(line => line.x < west)..lines.partition_point(
    line => line.x <= east
  ) {
    if south <= lines[at].y <= north and lines[at].crossing(a, b, c) is some(height) {
      depth = rounded(logs[at].well.top) - height
      if depth >= 0 { logs[at].rows.push(Row { depth, material: face.material }) }
    }
  }
}

pub fn WellLog.height_at(self, depth: Int) -> Int { rounded(@well.top) - depth }

fn WellLog.bottom_depth(self) -> Int { rounded(@well.top) - rounded(@well.bottom) }

// The rows between (top) and (bottom).
pub fn WellLog.drilled(self) -> [Row] {
  @rows[..@rows.partition_point(row => row.depth <= @bottom_depth())]
}

pub fn WellLog.text(self, materials: [Material]) -> List<u8> {
  drilled = @drilled()
  var text = concat(["well ", @well.name, "\n", @line(0, "(top)")])
  for row in drilled { text.extend(@line(row.depth, materials[row.material].name)) }
  text.extend(@line(@bottom_depth(), "(bottom)"))
  for row in @rows[drilled.size..] { text.extend(@line(row.depth, materials[row.material].name)) }
  text
}

type Length = Decimal(2)

fn WellLog.line(self, depth: Int, what: [u8]) -> List<u8> {
  concat(["  {Length.units(depth)} {Length.units(@height_at(depth))} ", what, "\n"])
}
