// Runs a cell's controllers and their monitors side by side, until nothing more can happen.
part proofs/simulation, proofs/one_token, proofs/no_stall

import ./cell { Cell, Hazard, Message }
import ./controller { Controller, Envelope, all_follow }
import ./history { Record }
import ./monitor { Monitor, Packet }
import ./network { Fate, Faults, Network, Occurrence }
import ./token { Verdict, max_passes }

// For some controllers, how many events are recorded before the monitor stops hearing of them.
pub type Cuts = Map<Size, Size>

// Where the token ended up.
pub type Outcome = decided(Verdict) | waiting(at: Size) | undelivered(from: Size, to: Size)

pub type Simulation {
  pub readonly hazard: Hazard,
  cuts: Cuts,
  network: Network,
  undelivered_records: List<Deque<Record>>,
  pub readonly controllers: List<Controller>,
  pub readonly monitors: List<Monitor>,
  pub readonly resend_count: Int = 0,
  pub readonly loss_count: Int = 0,
}

// A packet that a monitor sent, and what the network did with it.
pub data Transmission { time: Int, packet: Packet, is_resend: Bool, fate: Fate }

// A history may only be missing if it was cut, its script has no end, or its controller waits for a
// message that was never sent.
pub spec fn Simulation.explains_missing_history(
  self,
  cell: Cell,
  cuts: Cuts,
  number: Size,
) -> Bool {
  monitor = @monitors.get(number) else return false
  script = cell.scripts.get(number) else return false
  recorded = monitor.history.event_count
  if not script.has_end or (cuts.get(number) is some(cut) and recorded >= cut) { return true }
  some(:receive(message)) = cell.action(number, recorded + 1) else return false
  sender = @controllers.get(message.route.from) else return true
  not cell.has_sent(message, sender.event_count())
}

// Runs the controllers from their start, and checks one hazard. `observe` sees each packet.
pub fn run(
  cell: Cell,
  hazard: Hazard,
  take faults: Faults,
  take cuts: Cuts,
  observe: fn(Transmission),
) -> Simulation {
  proved require hazard.fits(cell)

  claim identical(result.hazard, hazard) and result.agrees_with(cell) and result.has_one_token()
  claim result.is_over(cell)

  // The token doesn't go round for ever.
  claim every monitor in result.monitors { monitor.hop <= max_passes(cell, hazard) }

  // A run ends with a verdict, unless a history is missing or a link carries nothing at all.
  claim match result.outcome() {
    :decided(_) => true
    :waiting(at) => not result.monitors[at].history.is_complete
    :undelivered(from, to) => (old faults).sever(from, to)
  }

  claim every number, monitor in result.monitors {
    monitor.history.is_complete or result.explains_missing_history(cell, old cuts, number)
  }

  // A monitor hears nothing past its cut, not even an `end` that comes next.
  claim every number, monitor in result.monitors {
    if (old cuts).get(number) is some(cut) { monitor.history.record_count() <= cut }
  }

  count = cell.scripts.size
  var simulation = Simulation {
    hazard,
    cuts,
    network: Network.new(faults),
    undelivered_records: List.filled_by(count, _ => Deque<Record>()),
    controllers: List.filled_by(count, number => Controller.new(number)),
    monitors: List.filled_by(count, number => Monitor.new(number)),
  }

  for number in 0..count { simulation.network.soon(:step(number)) }

  simulation.start_token(cell, observe)
  simulation.run_out(cell, observe)
  proof nothing_is_left_undone(simulation, cell)
  simulation
}

// Checks another hazard against the histories that a run has left with its monitors, which saves
// running the controllers again. The verdict is that of a run of its own, but the packets aren't.
pub fn recheck(take earlier: Simulation, cell: Cell, hazard: Hazard) -> Simulation {
  proved require earlier.is_over(cell) and hazard.fits(cell)

  claim identical(result.hazard, hazard) and result.agrees_with(cell) and result.has_one_token()
  claim result.is_over(cell)
  claim every monitor in result.monitors { monitor.hop <= max_passes(cell, hazard) }
  claim match result.outcome() {
    :decided(_) => true
    :waiting(at) => not result.monitors[at].history.is_complete
    :undelivered(from, to) => result.network.faults.sever(from, to)
  }

  // The faults and cuts are the earlier run's, and explain any missing history as they did there.
  claim result.has_settings(hazard, old earlier.network.faults, old earlier.cuts)
  claim every number, monitor in result.monitors {
    monitor.history.is_complete or result.explains_missing_history(cell, result.cuts, number)
  }

  var simulation = Simulation { ..earlier, hazard, resend_count: 0, loss_count: 0 }
  for edit monitor in simulation.monitors { monitor.forget_token() }

  simulation.start_token(cell, _ => {})
  simulation.run_out(cell, _ => {})
  proof nothing_is_left_undone(simulation, cell)
  simulation
}

// A hazard's token starts at the monitor of its first condition.
fn Simulation.start_token(edit self, cell: Cell, observe: fn(Transmission)) {
  proved require @agrees_with(cell) and @has_no_token() and @keeps_controllers_moving(cell, none)

  claim @is_ready_to_send(cell, []) and @has_settings(old @hazard, old @network.faults, old @cuts)

  first = @hazard.conditions[0].controller
  packets = @monitors[first].start_token(@hazard, cell.scripts.size)
  @send(cell, packets, is_resend: false, observe)
}

fn Simulation.run_out(edit self, cell: Cell, observe: fn(Transmission)) {
  proved require @is_ready_to_send(cell, [])

  claim @is_over(cell) and @has_settings(old @hazard, old @network.faults, old @cuts)

  while @network.next() is some(occurrence) {
    invariant @is_ready_to_send(cell, [])

    is_resend = occurrence is :timeout(_, _)
    packets = @handle(cell, occurrence)
    @send(cell, packets, is_resend, observe)
  }
}

fn Simulation.send(
  edit self,
  cell: Cell,
  packets: [Packet],
  is_resend: Bool,
  observe: fn(Transmission),
) {
  proved require @is_ready_to_send(cell, packets)

  claim @is_ready_to_send(cell, []) and @has_settings(old @hazard, old @network.faults, old @cuts)

  for at, packet in packets {
    invariant @is_ready_to_send(cell, packets[at..])

    fate = @network.send(packet)
    if is_resend { @resend_count += 1 }
    if fate is :lost { @loss_count += 1 }
    observe(Transmission { time: @network.now, packet, is_resend, fate })
  }
}

// Returns the packets that a monitor sends in response.
fn Simulation.handle(edit self, cell: Cell, take occurrence: Occurrence) -> List<Packet> {
  proved require @is_ready_to_handle(cell, occurrence)

  // These are the parts of `is_ready_to_send`, which are much quicker to prove one at a time.
  claim every number in 0..cell.scripts.size { @passes_on_records(cell, number) }
  claim @agrees_with(cell)
    and every packet in result { could_send(@monitors, cell, @hazard, packet) }
  claim @has_one_token_with(result)
  claim every number in 0..@monitors.size { @keeps_token_moving(number, result) }
  claim @keeps_controllers_moving(cell, none)

  claim @has_settings(old @hazard, old @network.faults, old @cuts)

  match take occurrence {
    :step(number) => {
      output = @controllers[number].step(cell.scripts[number]) else return []
      @undelivered_records[number].push_back(output.record)
      @network.soon(:record(number))
      if output.envelope is some(envelope) { @network.soon(:envelope(envelope)) }
      @network.soon(:step(number))
      []
    }
    :envelope(envelope) => {
      to = envelope.message.route.to
      @controllers[to].deliver(envelope)
      @network.soon(:step(to))
      []
    }
    :record(number) => {
      record = @undelivered_records[number].pop_front() else panic("each record is scheduled once")
      if @cuts.get(number) is some(cut) and @monitors[number].history.event_count >= cut {
        return []
      }

      @monitors[number].on_record(@hazard, record)
    }
    :packet(packet) => {
      to = packet.to
      @monitors[to].on_packet(@hazard, packet)
    }
    :timeout(number, hop) => @monitors[number].on_timeout(hop)
  }
}

pub fn Simulation.outcome(self) -> Outcome {
  proved require @has_one_token()

  claim never panics
  claim every cell: Cell {
    if @agrees_with(cell) and result is :decided(verdict) { verdict.is_right(cell, @hazard) }
  }

  // Missing history is never an all clear.
  claim every cell: Cell {
    if @agrees_with(cell) and result is :decided(:all_clear(_)) {
      every monitor in @monitors { monitor.history.is_complete }
    }
  }

  // It's read from the one monitor that has the token, so no other has a verdict of its own.
  claim every number, monitor in @monitors {
    has_token(@monitors, number) == match result {
      :decided(verdict) => monitor.custody == :decided(verdict)
      :waiting(at) => number == at and monitor.custody is :holding(_)
      :undelivered(from, to) =>
        number == from and monitor.custody is :passing(next, _) and next == to
    }
  }

  for number, monitor in @monitors {
    match monitor.custody {
      :elsewhere => {}
      :holding(_) => return :waiting(number)
      // The token may have arrived, though its sender hasn't heard so.
      :passing(to, _) => if @monitors[to].hop < monitor.hop { return :undelivered(number, to) }
      :decided(verdict) => return :decided(verdict)
    }
  }

  panic("the token has vanished")
}
