// The rules that a controller follows. It works through its script, keeps a vector clock, stamps
// each message with it, and tells its monitor of each event. It knows nothing of the token.
part proofs/controller

import ./cell { Cell, Message, Script }
import ./history { Record }
import ./vector_clock { VectorClock }

pub data Envelope { message: Message, stamp: VectorClock }

// A message that was received, with the numbers of the events at its two ends.
pub data Receipt {
  message: Message,
  sent_at: Size,
  received_at: Size,
  clock: VectorClock,  // The receiver's, just afterward.
}

// Whether these are messages of the cell, each sent by the last one's receiver after it got that.
pub spec fn is_chain(cell: Cell, chain: [read Receipt]) -> Bool {
  every receipt in chain { receipt.is_true(cell) } and every at in 1..chain.size {
    chain[at].message.route.from == chain[at - 1].message.route.to
      and chain[at].sent_at > chain[at - 1].received_at
  }
}

pub spec fn Receipt.is_true(self, cell: Cell) -> Bool {
  cell.action(@message.route.from, @sent_at) == :send(@message)
    and cell.action(@message.route.to, @received_at) == :receive(@message)
}

// What one step hands to the controller's monitor, and to the network.
pub data Output { record: Record, envelope: Envelope? = none }

pub type Controller {
  pub readonly number: Size,
  clock: VectorClock,
  inbox: Map<Message, VectorClock> = Map(),
  is_finished: Bool = false,
  pub readonly receipts: List<Receipt> = [],
}

pub fn Controller.new(number: Size) -> Controller {
  claim result.number == number and result.record_count() == 0
  claim every cell: Cell { result.follows(cell) }
  claim every peer: Size { result.knows_at_most(peer, 0) }

  Controller { number, clock: VectorClock.new() }
}

pub fn Controller.event_count(self) -> Size { @clock.heard_of(@number) }

// A message tells the controller nothing until its script receives it, however early it arrives.
pub fn Controller.deliver(edit self, take envelope: Envelope) {
  claim @number == old @number and @clock == old @clock and @is_finished == old @is_finished
  claim every cell: Cell {
    if (old self).follows(cell)
        and (old envelope).is_true(cell)
        and (old envelope).stamp.heard_of(@number) <= @event_count() {
      @follows(cell)
    }
  }

  claim every peer: Size {
    every count: Size {
      if (old self).knows_at_most(peer, count) and (old envelope).stamp.heard_of(peer) <= count {
        @knows_at_most(peer, count)
      }
    }
  }

  claim every cell: Cell {
    every message: Message {
      @has_got(cell, message)
        == ((old self).has_got(cell, message) or message == old envelope.message)
    }
  }

  Envelope { message, stamp } = take envelope
  @inbox[message] = stamp
}

// Performs the script's next event. Returns none if there's none, or its message hasn't arrived.
pub fn Controller.step(edit self, script: Script) -> Output? {
  claim @number == old @number and @event_count() >= (old self).event_count()

  // The clock follows the sends and receives exactly, and each event is reported as it happened.
  claim every cell: Cell {
    if cell.scripts.get(@number) == script and (old self).follows(cell) {
      @follows(cell)
        and @record_count() == (old self).record_count() + Int(result is not none)
        and if result is some(output) {
          output.record.is_true(cell, @number, @record_count())
            and if output.envelope is some(envelope) { envelope.is_true(cell) }
        }
    }
  }

  // It only stops when it has to, hands over each message that it sends, and loses none.
  claim every cell: Cell {
    if cell.scripts.get(@number) == script and (old self).follows(cell) {
      every message: Message {
        (@has_got(cell, message) or not (old self).has_got(cell, message))
          and if cell.action(@number, @event_count()) == :send(message)
              and @event_count() > (old self).event_count() {
                result is some(output)
                  and output.envelope is some(envelope)
                  and envelope.message == message
              }
      } and (result is not none or @is_idle(cell))
    }
  }

  // It makes up no news of other controllers.
  claim if result is some(output) and output.envelope is some(envelope) { envelope.stamp == @clock }
  claim every peer: Size {
    every count: Size {
      if peer != @number and (old self).knows_at_most(peer, count) { @knows_at_most(peer, count) }
    }
  }

  event = script.events.get(@event_count()) else {
    if @is_finished or not script.has_end { return none }
    @is_finished = true
    return Output { record: :complete }
  }

  match event.action {
    :on(condition) => {
      @clock.tick(@number)
      Output { record: :began(condition, @clock) }
    }
    :off(condition) => {
      @clock.tick(@number)
      Output { record: :ended(condition) }
    }
    :send(message) => {
      @clock.tick(@number)
      Output { record: :message, envelope: Envelope { message, stamp: @clock } }
    }
    :receive(message) => {
      stamp = try @inbox.swap_remove(message)
      @clock.merge(stamp)
      @clock.tick(@number)
      sent_at = stamp.heard_of(message.route.from)
      @receipts.push(Receipt { message, sent_at, received_at: @event_count(), clock: @clock })
      Output { record: :message }
    }
  }
}

// Returns the messages that first brought news of an event at `source` to `target`, in the order
// that they were sent. The target must have heard of that event.
pub fn trace_news(
  controllers: [Controller],
  source: Size,
  event: Size,
  target: Size,
) -> List<read Receipt> {
  claim every cell: Cell {
    if all_follow(controllers, cell) and source != target and event >= 1 {
      is_chain(cell, result)
        and result.size > 0
        and result[0].message.route.from == source
        and result[0].sent_at >= event
        and result[result.size - 1].message.route.to == target
        and not cell.precedes(source, event, target, result[result.size - 1].received_at - 1)
    }
  }

  var chain = List<read Receipt>(), hearer = target
  while hearer != source {
    invariant hearer
      == if chain.size == 0 { target } else { chain[chain.size - 1].message.route.from }
    invariant every cell: Cell {
      if all_follow(controllers, cell) and event >= 1 {
        every at, receipt in chain {
          receipt.is_true(cell)
            and brings_news(cell, receipt, source, event)
            and receipt.message.route.to
              == if at == 0 { target } else { chain[at - 1].message.route.from }
        }
      }
    }

    receipts = controllers[hearer].receipts
    first = receipts.partition_point(receipt => receipt.clock.heard_of(source) < event)
    chain.push(receipts[first])
    hearer = receipts[first].message.route.from
  }

  chain.reverse()
  chain
}
