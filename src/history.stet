// What a monitor knows of its own controller: the intervals in which each condition held.
import ./cell { Cell, Condition }
import ./vector_clock { VectorClock }

pub type EventNumber = Size where it >= 1

// What a controller tells its monitor, in order. Each but the last stands for one event.
pub type Record =
  | began(condition: Size, VectorClock)  // A condition began to hold.
  | ended(condition: Size)               // It stopped holding.
  | message                              // A message was sent or received.
  | complete                             // Nothing more will happen.

// Whether this is what a controller's nth record should say, counting from 1.
pub spec fn Record.is_true(self, cell: Cell, controller: Size, nth: Int) -> Bool {
  action = cell.action(controller, nth)
  match self {
    :began(condition, clock) =>
      action == :on(condition) and cell.is_clock_at(clock, controller, nth)
    :ended(condition) => action == :off(condition)
    :message => action is some(:send(_) | :receive(_))
    :complete => cell.scripts.get(controller) is some(script)
      and script.has_end
      and nth == script.events.size + 1
  }
}

// A stretch of one controller's events through which a condition held.
pub data Interval { began: VectorClock, ended: EventNumber? }

// One condition's intervals, in order.
type Timeline { intervals: List<Interval> = [] }
  // A controller never forgets what it has heard of.
  claim every later in 0..@intervals.size {
    every earlier in 0..later {
      every peer: Size {
        @intervals[earlier].began.heard_of(peer) <= @intervals[later].began.heard_of(peer)
      }
    }
  }

pub type History {
  timelines: List<Timeline> = [],  // This stops at the last condition that has ever held.
  pub readonly event_count: Size = 0,
  pub readonly is_complete: Bool = false,
}

pub fn History.intervals(self, condition: Size) -> [Interval] {
  if condition < @timelines.size { @timelines[condition].intervals } else { [] }
}

pub fn History.new() -> History { History {} }

pub spec fn History.record_count(self) -> Int { @event_count + Int(@is_complete) }

// Whether this is what a controller's first events come to.
pub spec fn History.is_record_of(self, cell: Cell, controller: Size) -> Bool {
  script = cell.scripts.get(controller) else return false
  @event_count <= script.events.size
    and (not @is_complete or (script.has_end and @event_count == script.events.size))
    and every condition: Condition {
      if condition.controller == controller {
        are_intervals_of(@intervals(condition.number), cell, condition, @event_count)
      }
    }
}

// Whether these are a condition's intervals in its controller's first `count` events.
pub spec fn are_intervals_of(
  intervals: [Interval],
  cell: Cell,
  condition: Condition,
  count: Int,
) -> Bool {
  is_holding = intervals.last() is some(last) and last.ended is none
  intervals.size == cell.begun_by(condition, count)
    and intervals.size == cell.ended_by(condition, count) + Int(is_holding)
    and every index, interval in intervals {
      interval.is_true(cell, condition, index)
        and (interval.ended is not none or index == intervals.size - 1)
    }
}

// Whether this begins at the condition's `on` with this index, and ends at its `off`, if at all.
pub spec fn Interval.is_true(self, cell: Cell, condition: Condition, index: Int) -> Bool {
  start = @began.heard_of(condition.controller)
  cell.is_clock_at(@began, condition.controller, start)
    and cell.begun_by(condition, start - 1) == index
    and cell.begun_by(condition, start) == index + 1
    and cell.ended_by(condition, start) == index
    and if @ended is some(end) {
      cell.ended_by(condition, end - 1) == index and cell.ended_by(condition, end) == index + 1
    }
}

fn Timeline.is_holding(self) -> Bool { @intervals.last() is some(last) and last.ended is none }

fn Timeline.begin(edit self, take clock: VectorClock) {
  if @is_holding() { panic("the condition already holds") }
  if @intervals.last() is some(last) and not clock.includes(last.began) {
    panic("the controller's clock went back")
  }

  @intervals.push(Interval { began: clock, ended: none })
}

fn Timeline.end(edit self, event: EventNumber) {
  if not @is_holding() { panic("the condition doesn't hold") }
  @intervals[@intervals.size - 1].ended = event
}

pub fn History.add(edit self, take record: Record) {
  require not @is_complete

  // A history is a true beginning of its controller's events, as long as their records are true.
  claim every cell: Cell {
    every controller: Size {
      if (old self).is_record_of(cell, controller)
          and (old record).is_true(cell, controller, @record_count()) {
        @is_record_of(cell, controller)
      }
    }
  }

  claim @record_count() == (old self).record_count() + 1
  claim @is_complete == (old record is :complete)

  match take record {
    :began(condition, clock) => {
      @event_count += 1
      @timelines.grow_to(condition + 1, Timeline {})
      @timelines[condition].begin(clock)
    }
    :ended(condition) => {
      @event_count += 1
      @timelines[condition].end(@event_count)
    }
    :message => @event_count += 1
    :complete => @is_complete = true
  }
}

// Returns the last event after which the interval is known to have still held. If its end hasn't
// been recorded, it may yet end at the very next event.
pub fn History.held_through(self, interval: Interval) -> Int {
  if interval.ended is some(end) { return end - 1 }
  if @is_complete { Int.max_value() } else { @event_count }
}
