// What a name may cover. Each round is for the names that the one before had no place for.
import ./tags { Tag }

// A line needs this many dots to be seen, even if it leads under the key.
pub const shortest_line = 5

// A waiting top is one whose well has no name yet. A name that has moved keeps `own_top_margin`
// dots from its own top, and may cover it if that's none.
pub table Round  | spares_waiting_tops: Bool | spares_named_tops: Bool | own_top_margin: Int? {
  off_every_top  | true                      | true                    | shortest_line
  off_named_tops | false                     | true                    | 0
  over_any_top   | false                     | false                   | none
}

pub fn Round.finds_clash(self, tag: Tag, other: Tag) -> Bool {
  tag.tangles(other)
    or other.tangles(tag)
    or (@spares_named_tops and (tag.covers(other.top) or other.covers(tag.top)))
}
