// Gives the wells' names their turns at a place, in rounds, and tries other orders if some fail.
import ../grid { Grid }
import ../rect { Rect }
import ../scene { Name }
import ../tops { NamedTop }
import ./rounds { Round }
import ./sheet { Reach, Sheet, are_apart, are_untangled }

pub data Layout { sheet: Sheet, left_out: List<NamedTop> }

const retries = 8

// Each retry places every name again, which would be slow with more wells than this.
const max_wells_retried = 64

spec fn count_of(name: Name, wells: [NamedTop]) -> Int { wells.count(well => well.name == name) }

spec fn Layout.count(self, name: Name) -> Int { @sheet.count(name) + count_of(name, @left_out) }

spec fn Layout.is_on(self, grid: Grid, key: Rect?) -> Bool {
  @sheet.grid == grid and @sheet.key == key
}

// Each name is either placed or left out, once.
spec fn Layout.accounts_for(self, wells: [NamedTop]) -> Bool {
  every name: Name { @count(name) == count_of(name, wells) }
}

pub fn lay_out(wells: [NamedTop], grid: Grid, key: Rect?) -> Layout {
  claim are_apart(result.sheet.placed, grid.page, key) and are_untangled(result.sheet.placed)
  claim result.accounts_for(wells)

  var latest = in_order(wells.sorted_by(well => grid.center_of(well.top).top), grid, key)
  var best = latest

  // The first names can hem a well in, so those that were left out get a turn to go first.
  for _ in 0..retries {
    invariant latest.accounts_for(wells) and best.accounts_for(wells) and best.is_on(grid, key)

    if best.left_out.is_empty() or wells.size > max_wells_retried { break }
    latest = in_order(latest.unnamed_first(), grid, key)
    if latest.left_out.size < best.left_out.size { best = latest }
  }

  best.fill(:over_any_top)
  best
}

fn Layout.unnamed_first(take self) -> List<NamedTop> {
  claim every name: Name { count_of(name, result) == @count(name) }

  @left_out + @sheet.placed.map(named => NamedTop { name: named.name, top: named.tag.top })
}

// No name covers a named well's top.
fn in_order(wells: [NamedTop], grid: Grid, key: Rect?) -> Layout {
  claim result.is_on(grid, key) and result.accounts_for(wells)

  var layout = Layout { sheet: Sheet(grid, key), left_out: wells }
  layout.fill(:off_every_top)
  layout.fill(:off_named_tops)
  layout
}

// Places as many more names as the round allows.
fn Layout.fill(edit self, round: Round) {
  claim @is_on(old @sheet.grid, old @sheet.key)
  claim every name: Name { @count(name) == (old self).count(name) }

  @sheet.begin(round, @left_out)

  // No name is moved until the others have had the chance to stay at home.
  @give_turns(:at_home)
  @give_turns(:elsewhere)
}

// Gives each name that's still left out another try.
fn Layout.give_turns(edit self, reach: Reach) {
  claim @is_on(old @sheet.grid, old @sheet.key)
  claim every name: Name { @count(name) == (old self).count(name) }

  waiting = replace(edit @left_out, [])
  for done, well in waiting {
    invariant every name: Name {
      @count(name) == (old @sheet).count(name) + count_of(name, waiting[..done])
    }

    if not @sheet.place(well, reach, later: waiting[done + 1..]) { @left_out.push(well) }
  }
}
