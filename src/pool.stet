// The lists of fragments for one tile's pixels, linked through a fixed pool of entries.
import ./fragment { Fragment }

pub const max_capacity = 1 << 24
pub type Capacity = Int where 1 <= it <= max_capacity

type Entry { fragment: Fragment, next: u32 }

// A pixel's nearest opaque fragment, which needs no entry, and the list of layers in front of it.
// The list ends after `size` entries.
type Head { backdrop: Fragment, first: u32 = 0, size: u32 = 0 }

pub type Pool { pub readonly capacity: Capacity, entries: List<Entry>, heads: List<Head> = [] }
  // The pool never holds more than it was made for.
  claim @entries.size <= @capacity
  claim every method { @capacity == old @capacity }

  // No list is broken.
  claim every head in @heads { linked(@entries, head.first, head.size).size == head.size }

  // No entry is wasted.
  claim @entries.size == @heads.sum(head => head.size)

// Follows links, each of which leads to an older entry.
spec fn linked(entries: [Entry], at: Int, size: Int) -> [Fragment] {
  if size <= 0 or at < 0 or at >= entries.size { return [] }
  [entries[at].fragment] + linked(entries[..at], entries[at].next, size - 1)
}

pub spec fn Pool.layers(self, pixel: Int) -> [Fragment] {
  opaque

  head = @heads.get(pixel) else return []
  linked(@entries, head.first, head.size)
}

pub spec fn Pool.backdrops(self) -> [Fragment] {
  opaque

  @heads.map(head => head.backdrop)
}

pub spec fn Pool.used(self) -> Int { @entries.size }

pub proof fn lists_add_up(pool: Pool) {
  claim pool.used() == range_list(0, pool.backdrops().size).sum(pixel => pool.layers(pixel).size)
  claim if pool.used() == 0 {
    every pixel: Int { pool.layers(pixel).size == 0 }
  }
}

// The entries are reserved and not filled in, so a large pool costs only as much as is used.
pub fn Pool.new(capacity: Capacity) -> Pool {
  claim result.capacity == capacity

  var entries = List<Entry>()
  entries.reserve(capacity)
  Pool { capacity, entries }
}

pub fn Pool.start_tile(edit self, pixel_count: Size, background: Fragment) {
  // Nothing is left of the tile before.
  claim @used() == 0 and @backdrops().size == pixel_count
  claim every backdrop in @backdrops() { backdrop == background }

  @entries.clear()
  @heads.clear()
  @heads.grow_to(pixel_count, Head { backdrop: background })
}

// A tile's opaque fragments all come before its layers, so that a hidden layer never gets an entry.
pub fn Pool.add_opaque(edit self, pixel: Size, fragment: Fragment) {
  require @entries.is_empty()
  claim @used() == 0
  claim @backdrops()
    == (old @backdrops()).with_item_at(pixel, min((old @backdrops())[pixel], fragment))

  edit head = @heads[pixel]
  head.backdrop = min(head.backdrop, fragment)
}

// Adds a translucent fragment, unless it's hidden. Returns false if the pool is exhausted.
pub fn Pool.add_layer(edit self, pixel: Size, fragment: Fragment) -> Bool {
  spec is_visible = fragment < (old @backdrops())[pixel]
  claim result == (not is_visible or old @used() < @capacity)
  claim @backdrops() == old @backdrops()

  // A visible layer joins its pixel's list, and pushes out nothing there or anywhere else.
  claim if result and is_visible {
    @layers(pixel) == [fragment] + old @layers(pixel)
  } else {
    identical(self, old self)
  }

  claim every other in 0..@heads.size {
    other == pixel or @layers(other) == (old self).layers(other)
  }

  if @hides(pixel, fragment) { return true }
  if @entries.size == @capacity { return false }

  edit head = @heads[pixel]
  @entries.push(Entry { fragment, next: head.first })
  head.first = u32(@entries.size - 1)
  head.size += 1

  true
}

pub fn Pool.backdrop(self, pixel: Size) -> Fragment {
  claim result == @backdrops()[pixel]

  @heads[pixel].backdrop
}

pub fn Pool.hides(self, pixel: Size, fragment: Fragment) -> Bool { fragment >= @backdrop(pixel) }

// Puts a pixel's layers in place of what `layers` held, newest first.
pub fn Pool.copy_layers(self, pixel: Size, edit layers: List<Fragment>) {
  claim layers == @layers(pixel)

  head = @heads[pixel]
  var at = head.first
  layers.clear()
  for done in 0..head.size {
    invariant layers.size == done

    layers.push(@entries[at].fragment)
    at = @entries[at].next
  }
}
