// What a cell's events and messages allow, whatever any clock says. The claims are stated in these
// terms, and none of this is built into the program.
part of cell

import ./vector_clock { VectorClock }

// How far each controller has got. A clock has the same shape, and `heard_of` reads either.
pub type State = VectorClock

pub spec fn Cell.events_at(self, controller: Int) -> [Event] {
  if 0 <= controller < @scripts.size { @scripts[controller].events } else { [] }
}

// Events are numbered from 1.
pub spec fn Cell.action(self, controller: Int, event: Int) -> Action? {
  events = @events_at(controller)
  if 1 <= event <= events.size { events[event - 1].action } else { none }
}

// Whether a message is sent in its sender's first `count` events.
pub spec fn Cell.has_sent(self, message: Message, count: Int) -> Bool {
  any event in 1..=count { @action(message.from, event) == :send(message) }
}

// Whether no controller is past its last event, or has received a message that hasn't been sent.
// That's true of every state that the cell can pass through, under any timing.
pub spec fn Cell.is_consistent(self, state: State) -> Bool {
  every controller: Size {
    state.heard_of(controller) <= @events_at(controller).size
      and every event in 1..=state.heard_of(controller) {
        if @action(controller, event) is some(:receive(message)) {
          @has_sent(message, state.heard_of(message.from))
        }
      }
  }
}

// Whether `source` must have done `event` by the time that `target` has done `later`.
pub spec fn Cell.precedes(self, source: Size, event: Int, target: Size, later: Int) -> Bool {
  every state: State {
    if @is_consistent(state) and state.heard_of(target) >= later { state.heard_of(source) >= event }
  }
}

// Whether a clock counts all that must have happened by this event, and nothing else.
pub spec fn Cell.is_clock_at(self, clock: VectorClock, controller: Size, event: Int) -> Bool {
  clock.heard_of(controller) == event
    and @is_consistent(clock)
    and every peer: Size { @precedes(peer, clock.heard_of(peer), controller, event) }
}

// How many of a controller's intervals have begun, or ended, in its first `count` events.
pub spec fn Cell.begun_by(self, controller: Int, count: Int) -> Int {
  @events_at(controller).first_items(max(count, 0)).count(event => event.action is :on)
}

pub spec fn Cell.ended_by(self, controller: Int, count: Int) -> Int {
  @events_at(controller).first_items(max(count, 0)).count(event => event.action is :off)
}

pub spec fn Cell.interval_count(self, controller: Int) -> Int {
  @begun_by(controller, @events_at(controller).size)
}

pub spec fn Cell.has_begun(self, state: State, controller: Size, index: Int) -> Bool {
  index < @begun_by(controller, state.heard_of(controller))
}

pub spec fn Cell.has_ended(self, state: State, controller: Size, index: Int) -> Bool {
  index < @ended_by(controller, state.heard_of(controller))
}

pub spec fn Cell.holds(self, state: State, controller: Size) -> Bool {
  @ended_by(controller, state.heard_of(controller))
    < @begun_by(controller, state.heard_of(controller))
}

// Whether there's no state in which every watched condition holds.
pub spec fn Cell.is_safe(self) -> Bool {
  every state: State {
    if @is_consistent(state) {
      any controller in 0..@watched_count { not @holds(state, controller) }
    }
  }
}

// Whether one controller's interval must have ended before another's began.
pub spec fn Cell.ends_before(self, first: Size, index: Int, second: Size, later: Int) -> Bool {
  every state: State {
    if @is_consistent(state) and @has_begun(state, second, later) {
      @has_ended(state, first, index)
    }
  }
}

// Whether these are intervals, one for each watched controller, of which none must have ended
// before another began.
pub spec fn Cell.is_overlap(self, indexes: [Size]) -> Bool {
  indexes.size == @watched_count
    and every controller in 0..indexes.size {
      any state: State {
        @is_consistent(state) and @has_begun(state, controller, indexes[controller])
      }
    }
    and every first in 0..indexes.size {
      every second in 0..indexes.size {
        first == second or not @ends_before(first, indexes[first], second, indexes[second])
      }
    }
}
