// Cuts a column into the stretches that are widened, and those that are hidden and so aren't.
part of columns

// Its stretches, from the top down.
fn WellInView.column(self) -> List<Cylinder> {
  // They run from the well's top to its bottom with no gap, in its material.
  claim result.first() is some(first) and identical(first.top, @log.well.top)
  claim result.last() is some(last) and identical(last.bottom, @log.well.bottom)
  claim every at in 1..result.size { identical(result[at].top, result[at - 1].bottom) }
  claim every part in result {
    @has_part(part) and part.paint == @scene.materials[@log.well.material].paint
  }

  // Each has the well's real radius, unless none of it is hidden.
  claim every part in result {
    @widens_only_in_sight(part) and (part.is_widened or identical(part.radius, @log.well.radius))
  }

  well = @log.well
  Well { x, y, top, bottom, material, line, .. } = well
  radius = @widening.shown_radius(well)
  is_widened = @widening.applies_to(well)
  paint = @scene.materials[material].paint

  var found = List<Cylinder>()
  var rest = Cylinder { x, y, top, bottom, radius, is_widened, material, paint, line }
  if not is_widened { return [rest] }

  for done, stretch in @hidden.stretches {
    invariant every passed in @hidden.stretches[..done] {
      not rest.shares_height_with(passed.top, passed.bottom)
    }

    invariant every part in found { @widens_only_in_sight(part) }

    prove every later in done..@hidden.stretches.size {
      later == done or @hidden.stretches[later].top <= stretch.top
    }

    if not (stretch.bottom < rest.top and bottom < stretch.top) { continue }

    var thin = Cylinder { ..rest, radius: well.radius, is_widened: false }
    if stretch.top < rest.top {
      found.push(Cylinder { ..rest, bottom: stretch.top, bottom_end: :ring(well.radius) })
      thin = Cylinder { ..thin, top: stretch.top, top_end: :open }
    }

    if stretch.bottom <= bottom { return found + [thin] }
    found.push(Cylinder { ..thin, bottom: stretch.bottom, bottom_end: :open })
    rest = Cylinder { ..rest, top: stretch.bottom, top_end: :ring(well.radius) }
  }

  found + [rest]
}

spec fn WellInView.widens_only_in_sight(self, part: Cylinder) -> Bool {
  not part.is_widened or every stretch in @hidden.stretches {
    not part.shares_height_with(stretch.top, stretch.bottom)
  }
}
