// Vector clocks. Controllers are numbered from 0, and each numbers its own events from 1.

// How many of each controller's events have been heard of, directly or through others. The list
// stops at the last controller that has been heard of.
pub type VectorClock { counts: List<Size> = [] }

// Returns a clock that has heard of nothing.
pub fn VectorClock.new() -> VectorClock {
  claim every controller: Size { result.heard_of(controller) == 0 }

  VectorClock {}
}

pub fn VectorClock.heard_of(self, controller: Size) -> Size { @counts.get(controller) else 0 }

// Counts a new event at the controller that keeps this clock.
pub fn VectorClock.tick(edit self, owner: Size) {
  claim @heard_of(owner) == (old self).heard_of(owner) + 1
  claim every other: Size {
    if other != owner { @heard_of(other) == (old self).heard_of(other) }
  }

  @counts.grow_to(owner + 1, 0)
  @counts[owner] += 1
}

// Learns all that a message's sender had heard of.
pub fn VectorClock.merge(edit self, other: VectorClock) {
  claim every controller: Size {
    @heard_of(controller) == max((old self).heard_of(controller), other.heard_of(controller))
  }

  @counts.grow_to(other.counts.size, 0)
  for controller, count in other.counts { @counts[controller] = max(@counts[controller], count) }
}

// Whether this clock has heard of every event that the other one has.
pub fn VectorClock.includes(self, other: VectorClock) -> Bool {
  claim result == every controller: Size { other.heard_of(controller) <= @heard_of(controller) }

  for controller, count in other.counts {
    if count > @heard_of(controller) { return false }
  }

  true
}
