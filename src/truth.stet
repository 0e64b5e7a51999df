// The terms in which the claims are stated. None of this is built into the program.
import ./history { History }

// What really happened: every controller's whole history, with the watched ones first. No node ever
// has this, so each claim is made for every truth that fits what the nodes have seen.
pub spec data Truth { histories: List<History>, watched_count: Size }

pub spec fn Truth.has_shape(self, watched_count: Int, controller_count: Int) -> Bool {
  @watched_count == watched_count and @histories.size == controller_count
}

// Whether what a monitor has seen is a beginning of its controller's real history.
pub spec fn Truth.extends(self, controller: Size, seen: History) -> Bool {
  controller < @histories.size and seen.leads_to(@histories[controller])
}

// Whether these are intervals, one for each watched controller, of which none ended before another
// began. One did if the other's controller had heard of its end by then.
pub spec fn Truth.is_overlap(self, indexes: [Size]) -> Bool {
  indexes.size == @watched_count
    and @watched_count <= @histories.size
    and every controller, index in indexes { index < @histories[controller].intervals.size }
    and every first in 0..indexes.size {
      every second in 0..indexes.size {
        if first != second and @histories[first].intervals[indexes[first]].ended is some(end) {
          @histories[second].intervals[indexes[second]].began.heard_of(first) < end
        }
      }
    }
}
