// What's true of a controller between its steps.
part of controller

pub spec fn Controller.follows(self, cell: Cell) -> Bool {
  cell.is_clock_at(@clock, @number, @event_count())
    and @knows_at_most(@number, @event_count())
    and (not @is_finished or @event_count() == cell.events_at(@number).size)
    and every message, stamp in @inbox { is_stamp_of(cell, message, stamp) }
}

// Whether nothing here, even in the inbox, tells of more than `count` of a peer's events.
pub spec fn Controller.knows_at_most(self, peer: Size, count: Int) -> Bool {
  @clock.heard_of(peer) <= count and every _, stamp in @inbox { stamp.heard_of(peer) <= count }
}

pub spec fn Controller.record_count(self) -> Int { @event_count() + Int(@is_finished) }

pub spec fn Envelope.is_true(self, cell: Cell) -> Bool { is_stamp_of(cell, @message, @stamp) }

spec fn is_stamp_of(cell: Cell, message: Message, stamp: VectorClock) -> Bool {
  sent_at = stamp.heard_of(message.from)
  cell.action(message.from, sent_at) == :send(message)
    and cell.is_clock_at(stamp, message.from, sent_at)
}
