// What a cell's events and messages allow, whatever any clock says. The claims are stated in these
// terms, and none of this is built into the program.
part of cell

import ./vector_clock { VectorClock }

// How far each controller has got. A clock has the same shape, and `heard_of` reads either.
pub type State = VectorClock

pub spec fn Cell.events_at(self, controller: Int) -> [Event] {
  if 0 <= controller < @scripts.size { @scripts[controller].events } else { [] }
}

// Events are numbered from 1.
pub spec fn Cell.action(self, controller: Int, event: Int) -> Action? {
  events = @events_at(controller)
  if 1 <= event <= events.size { events[event - 1].action } else { none }
}

// Whether a message is sent in its sender's first `count` events.
pub spec fn Cell.has_sent(self, message: Message, count: Int) -> Bool {
  any event in 1..=count { @action(message.from, event) == :send(message) }
}

// Whether no controller is past its last event, or has received a message that hasn't been sent.
// That's true of every state that the cell can pass through, under any timing.
pub spec fn Cell.is_consistent(self, state: State) -> Bool {
  every controller: Size {
    state.heard_of(controller) <= @events_at(controller).size
      and every event in 1..=state.heard_of(controller) {
        if @action(controller, event) is some(:receive(message)) {
          @has_sent(message, state.heard_of(message.from))
        }
      }
  }
}

// Whether `source` must have done `event` by the time that `target` has done `later`.
pub spec fn Cell.precedes(self, source: Size, event: Int, target: Size, later: Int) -> Bool {
  every state: State {
    if @is_consistent(state) and state.heard_of(target) >= later { state.heard_of(source) >= event }
  }
}

// Whether a clock counts all that must have happened by this event, and nothing else.
pub spec fn Cell.is_clock_at(self, clock: VectorClock, controller: Size, event: Int) -> Bool {
  clock.heard_of(controller) == event
    and @is_consistent(clock)
    and every peer: Size { @precedes(peer, clock.heard_of(peer), controller, event) }
}
