// Cuts a column into the stretches that are widened, and those that are hidden and so aren't.
part of columns

// Its stretches, from the top down.
fn WellInView.column(self) -> List<Cylinder> {
  claim @has_column(result)

  well = @log.well
  Well { x, y, top, bottom, material, line, .. } = well
  radius = @widening.shown_radius(well)
  is_widened = @widening.applies_to(well)
  paint = @scene.materials[material].paint

  var found = List<Cylinder>()
  var rest = Cylinder { x, y, top, bottom, radius, is_widened, material, paint, line }
  if not is_widened { return [rest] }

  for done, stretch in @hidden.stretches {
    invariant every passed in @hidden.stretches[..done] {
      not rest.shares_height_with(passed.top, passed.bottom)
    }

    prove every later in done..@hidden.stretches.size {
      later == done or @hidden.stretches[later].top <= stretch.top
    }

    if not (stretch.bottom < rest.top and bottom < stretch.top) { continue }

    var thin = Cylinder { ..rest, radius: well.radius, is_widened: false }
    if stretch.top < rest.top {
      found.push(Cylinder { ..rest, bottom: stretch.top, bottom_end: :ring(well.radius) })
      thin = Cylinder { ..thin, top: stretch.top, top_end: :open }
    }

    if stretch.bottom <= bottom { return found + [thin] }
    found.push(Cylinder { ..thin, bottom: stretch.bottom, bottom_end: :open })
    rest = Cylinder { ..rest, top: stretch.bottom, top_end: :ring(well.radius) }
  }

  found + [rest]
}
