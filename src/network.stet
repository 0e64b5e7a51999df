// The simulated network and its schedule. Only the simulator has a time, and no node can read it.
import random
import ./controller { Envelope }
import ./monitor { Packet }

// In ticks. A timeout is longer than a round trip, and a duplicate can outlast many hops.
const max_delay = 10
const timeout = 2 * max_delay + 1
const max_duplicate_delay = 10 * max_delay

pub type Percent = Int where 0 <= it <= 100

// What happens to the monitors' packets. The controllers' messages are delayed, and may overtake
// each other, but always arrive.
pub data Faults {
  seed: Int = 1,
  loss: Percent = 0,
  duplicates: Percent = 0,
  unplugged: Set<Size> = Set(),  // These monitors can neither send nor receive.
}

// Whether no packet can ever get from one of these monitors to the other.
pub spec fn Faults.sever(self, from: Size, to: Size) -> Bool {
  @loss == 100 or @unplugged.has(from) or @unplugged.has(to)
}

pub type Occurrence =
  | step(controller: Size)
  | record(controller: Size)  // Its oldest undelivered record reaches its monitor.
  | envelope(Envelope)
  | packet(Packet)
  | timeout(monitor: Size, hop: Size)

pub type Fate = delivered | duplicated | lost

data Scheduled { time: Int, order: Int, occurrence: Occurrence }

fn is_sooner(a: Scheduled, b: Scheduled) -> Bool { (a.time, a.order) < (b.time, b.order) }

pub type Network {
  pub readonly faults: Faults,
  rng: random.Rng,
  schedule: Heap<Scheduled> = Heap(),
  scheduled_count: Int = 0,
  pub readonly now: Int = 0,
}

pub spec fn Network.is_pending(self, occurrence: Occurrence) -> Bool {
  any scheduled in @schedule.items() { scheduled.occurrence == occurrence }
}

// How many of a controller's records are due to reach its monitor.
pub spec fn Network.records_due(self, controller: Size) -> Int {
  @schedule.items().count(scheduled => scheduled.occurrence == :record(controller))
}

pub fn Network.new(take faults: Faults) -> Network {
  claim every occurrence: Occurrence { not result.is_pending(occurrence) }

  claim every controller: Size { result.records_due(controller) == 0 }
  claim identical(result.faults, old faults)

  rng = random.new(faults.seed)
  Network { faults, rng }
}

// Moves time on to whatever happens next. Returns none once nothing more will.
pub fn Network.next(edit self) -> Occurrence? {
  claim if result is some(occurrence) { (old self).is_pending(occurrence) }
  claim every other: Occurrence {
    if @is_pending(other) { (old self).is_pending(other) }
  }

  // Nothing that's scheduled is forgotten.
  claim if result is none {
    every other: Occurrence { not @is_pending(other) }
  }

  claim every other: Occurrence {
    if (old self).is_pending(other) { @is_pending(other) or result == other }
  }

  claim every controller: Size {
    @records_due(controller)
        == (old self).records_due(controller) - Int(result == :record(controller))
      and (result is not none or @records_due(controller) == 0)
  }

  Scheduled { time, occurrence, .. } = try @schedule.pop(is_sooner)
  @now = time
  occurrence
}

pub fn Network.soon(edit self, take occurrence: Occurrence) {
  claim every other: Occurrence {
    @is_pending(other) == ((old self).is_pending(other) or other == old occurrence)
  }

  claim every controller: Size {
    @records_due(controller)
      == (old self).records_due(controller) + Int(old occurrence == :record(controller))
  }

  @after(@rng.between(1, max_delay), occurrence)
}

// Carries a monitor's packet, or loses it. A token also starts its sender's timer.
pub fn Network.send(edit self, packet: Packet) -> Fate {
  // It invents no packet, and damages none.
  claim every other: Occurrence {
    if @is_pending(other) {
      (old self).is_pending(other) or other == :packet(packet) or other is :timeout(_, _)
    }
  }

  claim every other: Occurrence {
    if (old self).is_pending(other) { @is_pending(other) }
  }

  claim if packet.body is :token(_) and not @faults.sever(packet.from, packet.to) {
    @is_pending(:timeout(packet.from, packet.hop))
  }

  claim every controller: Size {
    @records_due(controller) == (old self).records_due(controller)
  }

  // A monitor would resend for ever. Where no try can succeed, its timer is left out so that the
  // simulation ends, which changes no verdict.
  if @is_severed(packet) { return :lost }
  if packet.body is :token(_) { @after(timeout, :timeout(packet.from, packet.hop)) }

  if @rng.below(100) < @faults.loss { return :lost }
  @soon(:packet(packet))
  if @rng.below(100) >= @faults.duplicates { return :delivered }
  @after(@rng.between(1, max_duplicate_delay), :packet(packet))
  :duplicated
}

fn Network.is_severed(self, packet: Packet) -> Bool {
  @faults.loss == 100 or @faults.unplugged.has(packet.from) or @faults.unplugged.has(packet.to)
}

fn Network.after(edit self, delay: Int, take occurrence: Occurrence) {
  claim every other: Occurrence {
    @is_pending(other) == ((old self).is_pending(other) or other == old occurrence)
  }

  claim every controller: Size {
    @records_due(controller)
      == (old self).records_due(controller) + Int(old occurrence == :record(controller))
  }

  @scheduled_count += 1
  @schedule.push(Scheduled { time: @now + delay, order: @scheduled_count, occurrence }, is_sooner)
}
