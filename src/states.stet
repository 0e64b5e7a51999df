// What a cell's events and messages allow, whatever any clock says. The claims are stated in these
// terms. Only `State` is also built into the program, which makes one for an overlap's pauses.
part of cell

import ./vector_clock { VectorClock }

// How far each controller has got. A clock has the same shape, and `heard_of` reads either.
pub type State = VectorClock

pub spec fn Cell.events_at(self, controller: Int) -> [Event] {
  if 0 <= controller < @scripts.size { @scripts[controller].events } else { [] }
}

// Events are numbered from 1.
pub spec fn Cell.action(self, controller: Int, event: Int) -> Action? {
  events = @events_at(controller)
  if 1 <= event <= events.size { events[event - 1].action } else { none }
}

// Whether a message is sent in its sender's first `count` events.
pub spec fn Cell.has_sent(self, message: Message, count: Int) -> Bool {
  any event in 1..=count { @action(message.route.from, event) == :send(message) }
}

// Whether no controller is past its last event, or has received a message that hasn't been sent.
// That's true of every state that the cell can pass through, under any timing.
pub spec fn Cell.is_consistent(self, state: State) -> Bool {
  every controller: Size {
    state.heard_of(controller) <= @events_at(controller).size
      and every event in 1..=state.heard_of(controller) {
        if @action(controller, event) is some(:receive(message)) {
          @has_sent(message, state.heard_of(message.route.from))
        }
      }
  }
}

// Whether `source` must have done `event` by the time that `target` has done `later`.
pub spec fn Cell.precedes(self, source: Size, event: Int, target: Size, later: Int) -> Bool {
  every state: State {
    if @is_consistent(state) and state.heard_of(target) >= later { state.heard_of(source) >= event }
  }
}

// Whether a clock counts all that must have happened by this event, and nothing else.
pub spec fn Cell.is_clock_at(self, clock: VectorClock, controller: Size, event: Int) -> Bool {
  clock.heard_of(controller) == event
    and @is_consistent(clock)
    and every peer: Size { @precedes(peer, clock.heard_of(peer), controller, event) }
}

// How many of a condition's intervals have begun, or ended, in its controller's first `count`
// events.
pub spec fn Cell.begun_by(self, condition: Condition, count: Int) -> Int {
  @events_at(condition.controller)
    .first_items(max(count, 0))
    .count(event => event.action == :on(condition.number))
}

pub spec fn Cell.ended_by(self, condition: Condition, count: Int) -> Int {
  @events_at(condition.controller)
    .first_items(max(count, 0))
    .count(event => event.action == :off(condition.number))
}

pub spec fn Cell.interval_count(self, condition: Condition) -> Int {
  @begun_by(condition, @events_at(condition.controller).size)
}

pub spec fn Cell.has_begun(self, state: State, condition: Condition, index: Int) -> Bool {
  index < @begun_by(condition, state.heard_of(condition.controller))
}

pub spec fn Cell.has_ended(self, state: State, condition: Condition, index: Int) -> Bool {
  index < @ended_by(condition, state.heard_of(condition.controller))
}

pub spec fn Cell.holds(self, state: State, condition: Condition) -> Bool {
  @ended_by(condition, state.heard_of(condition.controller))
    < @begun_by(condition, state.heard_of(condition.controller))
}

// Whether there's no state in which all of a hazard's conditions hold.
pub spec fn Cell.is_safe(self, hazard: Hazard) -> Bool {
  every state: State {
    if @is_consistent(state) {
      any condition in hazard.conditions { not @holds(state, condition) }
    }
  }
}

// Whether one condition's interval must have ended before another's began.
pub spec fn Cell.ends_before(
  self,
  first: Condition,
  index: Int,
  second: Condition,
  later: Int,
) -> Bool {
  every state: State {
    if @is_consistent(state) and @has_begun(state, second, later) {
      @has_ended(state, first, index)
    }
  }
}

// Whether these are intervals, one for each of a hazard's conditions, of which none must have ended
// before another began.
pub spec fn Cell.is_overlap(self, hazard: Hazard, indexes: [Size]) -> Bool {
  conditions = hazard.conditions
  indexes.size == conditions.size
    and every seat in 0..indexes.size {
      any state: State {
        @is_consistent(state) and @has_begun(state, conditions[seat], indexes[seat])
      }
    }
    and every first in 0..indexes.size {
      every second in 0..indexes.size {
        first == second
          or not @ends_before(
            conditions[first],
            indexes[first],
            conditions[second],
            indexes[second],
          )
      }
    }
}
