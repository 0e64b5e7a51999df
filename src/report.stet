// Puts a finished simulation into words, which point to lines of the cell's file.
import ./cell { Cell, Condition, Message }
import ./evidence
import ./simulation { Simulation, Transmission }
import ./token { Discard, IntervalId }

type Report { cell: read Cell, simulation: read Simulation }

pub fn text(cell: Cell, simulation: Simulation) -> Text {
  proved require simulation.agrees_with(cell) and simulation.has_one_token()

  report = Report { cell, simulation }
  verdict = match simulation.outcome() {
    :decided(:overlap(indexes)) => report.overlap(indexes)
    :decided(:all_clear(exhausted)) => report.all_clear(exhausted)
    :waiting(at) => report.undecided("the token is waiting for more of {report.name(at)}'s history")
    :undelivered(from, to) => report.undecided(
      "the token can't get from {report.name(from)}'s monitor to {report.name(to)}'s"
    )
  }

  verdict + report.traffic()
}

// Returns the hazard's line of the summary.
pub fn summary_line(cell: Cell, simulation: Simulation) -> Text {
  proved require simulation.agrees_with(cell) and simulation.has_one_token()

  report = Report { cell, simulation }
  verdict: Text = match simulation.outcome() {
    :decided(:overlap(indexes)) => "POSSIBLE OVERLAP: {report.describe_each(indexes).join(", ")}"
    :decided(:all_clear(_)) => {
      never_on = evidence.never_on(cell, simulation).map(seat => report.condition(seat))
      if never_on.is_empty() { "ALL CLEAR" } else { "ALL CLEAR (never on: {never_on.join(", ")})" }
    }
    :waiting(_) | :undelivered(_, _) => "UNDECIDED"
  }

  "{simulation.hazard.name}: {verdict}\n"
}

// Returns the end of the summary, which is the same whichever hazard was checked.
pub fn summary_end(cell: Cell, simulation: Simulation) -> Text {
  lines = Report { cell, simulation }.missing_histories()
  if lines.is_empty() { "" } else { "Missing history:\n{lines}" }
}

// Returns the warning that goes with an all clear, which is empty if every message was received.
pub fn never_received(cell: Cell) -> Text {
  var lines = ""
  for send in cell.never_received() {
    message = send.message
    route = "{cell.scripts[message.from].name} -> {cell.scripts[message.to].name}"
    lines.add("  {route}: {message.label} (sent at line {send.line})\n")
  }

  if lines.is_empty() { "" } else { "Never received:\n{lines}" }
}

pub fn trace_line(cell: Cell, sent: Transmission) -> Text {
  packet = sent.packet
  content = match packet.body {
    :token(token) => {
      candidates = token.seats.map(seat => "#{seat.candidate + 1}").join(" ")
      "token {packet.hop} [{candidates}]{if sent.is_resend { " again" } else { "" }}"
    }
    :acknowledgment => "got {packet.hop}"
  }

  fate = if sent.fate is :delivered { "" } else { " ({sent.fate.name})" }
  route = "{cell.scripts[packet.from].name} -> {cell.scripts[packet.to].name}"
  "tick {sent.time}: {route}: {content}{fate}"
}

fn Report.overlap(self, indexes: [Size]) -> Text {
  proved require @simulation.agrees_with(@cell) and @cell.is_overlap(@simulation.hazard, indexes)

  var out = "POSSIBLE OVERLAP: no messages keep these apart.\n"
  for interval in @describe_each(indexes) { out.add("  {interval}\n") }

  state = evidence.pauses(@cell, @simulation, indexes)
  out.add("They all hold at once if each controller gets this far and pauses:\n")
  for controller in 0..@cell.scripts.size {
    event = state.heard_of(controller)
    place = if event == 0 { "at its start" } else { "after line {@line(controller, event)}" }
    out.add("  {@name(controller)} {place}\n")
  }

  out
}

fn Report.all_clear(self, exhausted: Size) -> Text {
  proved require @simulation.agrees_with(@cell)
  proved require every monitor in @simulation.monitors { monitor.history.is_complete }

  conditions = List.filled_by(@simulation.hazard.conditions.size, seat => @condition(seat))
  var out = "ALL CLEAR: these can't all hold at once: {conditions.join(", ")}.\n"
  for discard in evidence.argument(@cell, @simulation, exhausted) {
    Discard { interval, successor, .. } = discard
    out.add("  {@describe(interval)} ended before {@describe(successor)} began")
    if @controller(interval.seat) == @controller(successor.seat) {
      out.add(", on the same controller.\n")
      continue
    }

    out.add(":\n")
    for receipt in evidence.messages(@cell, @simulation, discard) {
      message = receipt.message
      out.add("    {@name(message.from)} -> {@name(message.to)}: {message.label}")
      out.add(" (sent at line {@line(message.from, receipt.sent_at)},")
      out.add(" received at line {@line(message.to, receipt.received_at)})\n")
    }
  }

  has_intervals = not evidence.intervals(@simulation, exhausted).is_empty()
  out
    + "There is no {if has_intervals { "other " } else { "" }}interval of {@condition(exhausted)}.\n"
}

fn Report.undecided(self, reason: Str) -> Text { "UNDECIDED: {reason}.\n{@missing_histories()}" }

fn Report.missing_histories(self) -> Text {
  var out = ""
  for controller, script in @cell.scripts {
    history = @simulation.monitors[controller].history
    if history.is_complete { continue }

    done = @simulation.controllers[controller].event_count()
    out.add("  {script.name}'s history ")
    if history.event_count < done or (done == script.events.size and script.has_end) {
      out.add("was cut after {history.event_count.with_noun("event", "events")}\n")
    } else if script.events.get(done) is some(event) and event.action is :receive(message) {
      out.add("stops at line {event.line}, as {@why_missing(message)}\n")
    } else {
      out.add("has no end\n")
    }
  }

  out
}

// Says why a controller waits for a message in vain. Any earlier ones with its label have come.
fn Report.why_missing(self, message: Message) -> Text {
  sender = @name(message.from)
  sent = "sent {message.label} to {@name(message.to)}"
  match message.repeat {
    0 => "{sender} never {sent}"
    1 => "{sender} {sent} only once"
    else => "{sender} {sent} only {message.repeat.with_noun("time", "times")}"
  }
}

fn Report.traffic(self) -> Text {
  passes = @simulation.monitors.map(monitor => monitor.hop).max() else panic("there's a monitor")
  resends = @simulation.resend_count.with_noun("resend", "resends")
  losses = @simulation.loss_count.with_noun("packet", "packets")
  "Token: {passes.with_noun("pass", "passes")}, {resends}, {losses} lost.\n"
}

fn Report.describe_each(self, indexes: [Size]) -> List<Text> {
  List.filled_by(indexes.size, seat => @describe(IntervalId { seat, index: indexes[seat] }))
}

fn Report.describe(self, id: IntervalId) -> Text {
  interval = evidence.intervals(@simulation, id.seat)[id.index]
  controller = @controller(id.seat)
  first = @line(controller, interval.began.heard_of(controller))
  lines = if interval.ended is some(end) {
    "lines {first}-{@line(controller, end)}"
  } else {
    "from line {first}"
  }

  "{@condition(id.seat)} #{id.index + 1} ({lines})"
}

fn Report.controller(self, seat: Size) -> Size { @simulation.hazard.conditions[seat].controller }

fn Report.name(self, controller: Size) -> Str { @cell.scripts[controller].name }

fn Report.condition(self, seat: Size) -> Text {
  Condition { controller, number } = @simulation.hazard.conditions[seat]
  "{@name(controller)} {@cell.scripts[controller].conditions[number]}"
}

fn Report.line(self, controller: Size, event: Size) -> Int {
  @cell.scripts[controller].events[event - 1].line
}
