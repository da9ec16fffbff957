// What a name that has to move must keep clear of.
import ../tops { Top }
import ./rounds { Round }
import ./tags { NamedTag, Tag }

// Whatever is in the way of one place is likely to be in the way of the next. So it remembers the
// positions of the tags and tops that have been, which changes no answer.
pub type Obstacles {
  pub readonly round: Round,
  pub readonly placed: [NamedTag],
  spared: List<Top>,
  recent_tags: List<Size> = [],
  recent_tops: List<Size> = [],
}

// `waiting` has the tops nearby whose wells have no name yet.
pub fn Obstacles.new(top: Top, round: Round, placed: [NamedTag], waiting: [Top]) -> Obstacles {
  spared = waiting.filter(other => round.spares_waiting_tops and not other.overlaps(top))
  Obstacles { round, placed, spared }
}

pub fn Obstacles.block(edit self, tag: Tag) -> Bool {
  claim result or every other in @placed { not @round.finds_clash(tag, other.tag) }

  round = @round
  any_recalled(@placed, edit @recent_tags, other => round.finds_clash(tag, other.tag))
    or (tag.line is some(line)
      and any_recalled(@spared, edit @recent_tops, top => line.touches_top(top)))
}

// Like `any`, but it first tries the items that passed before.
fn any_recalled<T>(items: [T], edit recalled: List<Size>, passes: fn(T) -> Bool) -> Bool {
  claim result == items.any(passes)

  for rank in 0..recalled.size {
    if passes(items[recalled[rank]]) {
      recalled.swap(0, rank)
      return true
    }
  }

  // A forward search is vectorized, and then works out every part of the test for every item.
  for at, item in reverse items {
    if passes(item) {
      recalled.push(at)
      return true
    }
  }

  false
}
