// What's true of a controller between its steps.
part of controller

pub spec fn Controller.follows(self, cell: Cell) -> Bool {
  cell.is_clock_at(@clock, @number, @event_count())
    and @knows_at_most(@number, @event_count())
    and if @is_finished {
      cell.scripts.get(@number) is some(script)
        and script.has_end
        and @event_count() == script.events.size
    }
    and every message, stamp in @inbox { is_stamp_of(cell, message, stamp) }
    and every source: Size {
      source == @number
        or @clock.heard_of(source) == heard_before(@receipts, @receipts.size, source)
    }
    and every at, receipt in @receipts {
      receipt.is_true(cell) and receipt.message.route.to == @number and every source: Size {
        every event in heard_before(@receipts, at, source) + 1..=receipt.clock.heard_of(source) {
          source == @number or brings_news(cell, receipt, source, event)
        }
      }
    }
}

pub spec fn all_follow(controllers: [Controller], cell: Cell) -> Bool {
  every number, controller in controllers {
    controller.number == number and controller.follows(cell)
  }
}

// What a controller had heard of another's events before one of its receipts.
spec fn heard_before(receipts: [Receipt], at: Int, source: Size) -> Int {
  if 1 <= at <= receipts.size { receipts[at - 1].clock.heard_of(source) } else { 0 }
}

// Whether the message's sender had heard of an event, and its receiver hadn't until then.
spec fn brings_news(cell: Cell, receipt: Receipt, source: Size, event: Int) -> Bool {
  cell.precedes(source, event, receipt.message.route.from, receipt.sent_at)
    and (receipt.message.route.from != source or event <= receipt.sent_at)
    and not cell.precedes(source, event, receipt.message.route.to, receipt.received_at - 1)
}

// Whether nothing here, even in the inbox, tells of more than `count` of a peer's events.
pub spec fn Controller.knows_at_most(self, peer: Size, count: Int) -> Bool {
  @clock.heard_of(peer) <= count and every _, stamp in @inbox { stamp.heard_of(peer) <= count }
}

pub spec fn Controller.record_count(self) -> Int { @event_count() + Int(@is_finished) }

pub spec fn Envelope.is_true(self, cell: Cell) -> Bool { is_stamp_of(cell, @message, @stamp) }

spec fn is_stamp_of(cell: Cell, message: Message, stamp: VectorClock) -> Bool {
  sent_at = stamp.heard_of(message.route.from)
  cell.action(message.route.from, sent_at) == :send(message)
    and cell.is_clock_at(stamp, message.route.from, sent_at)
}

// Whether a message has reached this controller, whether or not its script has received it yet.
pub spec fn Controller.has_got(self, cell: Cell, message: Message) -> Bool {
  @inbox.has(message)
    or any event in 1..=@event_count() { cell.action(@number, event) == :receive(message) }
}

// Whether it has nothing left to do, or needs a message that hasn't reached it.
pub spec fn Controller.is_idle(self, cell: Cell) -> Bool {
  script = cell.scripts.get(@number) else return false
  action = cell.action(@number, @event_count() + 1) else return @is_finished == script.has_end
  action is :receive(message) and not @has_got(cell, message)
}
