// The lists of fragments for one tile's pixels, linked through a fixed pool of entries.
import ./fragment { Fragment }

pub const max_capacity = 1 << 24
pub type Capacity = Int where 1 <= it <= max_capacity

type Entry { fragment: Fragment, next: u32 }

// A pixel's nearest opaque fragment, which needs no entry, and the list of layers in front of it.
// The list ends after `size` entries.
type Head { backdrop: Fragment, first: u32 = 0, size: u32 = 0 }

pub type Pool { capacity: Capacity, entries: List<Entry>, heads: List<Head> = [] }

// The entries are reserved and not filled in, so a large pool costs only as much as is used.
pub fn Pool.new(capacity: Capacity) -> Pool {
  var entries = List<Entry>()
  entries.reserve(capacity)
  Pool { capacity, entries }
}

pub fn Pool.start_tile(edit self, pixel_count: Size, background: Fragment) {
  @entries.clear()
  @heads.clear()
  @heads.grow_to(pixel_count, Head { backdrop: background })
}

// A tile's opaque fragments all come before its layers, so that a hidden layer never gets an entry.
pub fn Pool.add_opaque(edit self, pixel: Size, fragment: Fragment) {
  require @entries.is_empty()

  edit head = @heads[pixel]
  head.backdrop = min(head.backdrop, fragment)
}

// Adds a translucent fragment, unless it's hidden. Returns false if the pool is exhausted.
pub fn Pool.add_layer(edit self, pixel: Size, fragment: Fragment) -> Bool {
  if @hides(pixel, fragment) { return true }
  if @entries.size == @capacity { return false }

  edit head = @heads[pixel]
  @entries.push(Entry { fragment, next: head.first })
  head.first = u32(@entries.size - 1)
  head.size += 1
  true
}

pub fn Pool.backdrop(self, pixel: Size) -> Fragment { @heads[pixel].backdrop }

pub fn Pool.hides(self, pixel: Size, fragment: Fragment) -> Bool { fragment >= @backdrop(pixel) }

// Puts a pixel's layers in place of what `layers` held, newest first.
pub fn Pool.copy_layers(self, pixel: Size, edit layers: List<Fragment>) {
  head = @heads[pixel]
  var at = head.first
  layers.clear()
  for _ in 0..head.size {
    layers.push(@entries[at].fragment)
    at = @entries[at].next
  }
}
