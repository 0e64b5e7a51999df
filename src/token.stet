// The token, after Garg and Chase's detection of weak conjunctive predicates.
//
// It holds one candidate interval for each watched controller, starting with the first. A monitor
// discards its candidate if that ended before another candidate began. Such an interval also ended
// before all of the other controller's later ones, so it's in no overlap. When every candidate
// stands, they are the earliest overlap. When a controller runs out, there's none.
//
// The watched controllers have the lowest numbers. The rest only relay messages.
import ./history { History }

// An interval, by its position in its controller's history.
pub data IntervalId { controller: Size, index: Size }

// What the token knows about one watched controller.
pub data Seat {
  candidate: Size = 0,           // Every interval before this one has been discarded.
  held_through: Int = -1,        // The candidate still held after this event.
  heard: Size = 0,               // The latest event here that came before some candidate began.
  heard_by: IntervalId? = none,  // That candidate.
}

fn Seat.stands(self) -> Bool { @heard <= @held_through }

pub type Token {
  pub readonly seats: List<Seat>,
  exhausted: Size? = none,  // A controller whose complete history has no candidate left.
  is_complete: List<Bool>,  // For every controller, whether its history is known to be complete.
}
  claim @seats.size <= @is_complete.size

pub type Verdict =
  | overlap(indexes: List<Size>)  // One interval for each watched controller.
  | all_clear(exhausted: Size)

pub type Next = visit(Size) | announce(Verdict)

pub fn Token.new(watched_count: Size, controller_count: Size) -> Token {
  require watched_count <= controller_count

  Token {
    seats: List.filled(watched_count, Seat {}),
    is_complete: List.filled(controller_count, false),
  }
}

// Applies what a monitor knows of its own controller. If that isn't enough, `next` names the same
// monitor again, which keeps the token until it knows more.
pub fn Token.visit(edit self, controller: Size, history: History) {
  require controller < @is_complete.size

  @is_complete[controller] = history.is_complete
  if controller >= @seats.size or @seats[controller].stands() { return }

  heard = @seats[controller].heard
  candidate = first_not_ended(history, @seats[controller].candidate, heard)
  @seats[controller].candidate = candidate
  interval = history.intervals.get(candidate) else {
    if history.is_complete { @exhausted = controller }
    return
  }

  // Others have heard of events that this monitor has no record of, and one of those may have ended
  // the interval.
  held_through = history.held_through(interval)
  if held_through < heard { return }

  @seats[controller].held_through = held_through
  for peer in 0..@seats.size {
    count = interval.began.heard_of(peer)
    if peer != controller and count > @seats[peer].heard {
      @seats[peer].heard = count
      @seats[peer].heard_by = IntervalId { controller, index: candidate }
    }
  }
}

// Returns the first position from `start` on whose interval isn't known to have ended by `event`.
fn first_not_ended(history: History, start: Size, event: Size) -> Size {
  var index = start
  while history.intervals.get(index) is some(interval)
      and interval.ended is some(end)
      and end <= event {
    index += 1
  }

  index
}

pub fn Token.next(self) -> Next {
  if @exhausted is some(exhausted) {
    // An all clear waits for a roll call, in which every monitor vouches for its history.
    if @is_complete.find(false) is some(controller) { return :visit(controller) }
    return :announce(:all_clear(exhausted))
  }

  if @seats.find_where(seat => not seat.stands()) is some(controller) { return :visit(controller) }
  :announce(:overlap(@seats.map(seat => seat.candidate)))
}
