// All that a check prints. `Printout` says which parts there are and in what order, and the rest
// puts each part into words, which point to lines of the cell's file.
import io
import ./cell { Cell, Condition, Hazard, Message, Route }
import ./evidence
import ./simulation { Simulation, Transmission }
import ./token { Discard, IntervalId }

// In order, a check prints:
// 1. any trace, while the hazards run
// 2. the summary, with a line for each hazard and then any missing history, or else the lone report
// 3. the messages that were never received, if any hazard is all clear
// 4. any full reports that follow the summary, each under its hazard's name
pub type Printout {
  layout: Layout,
  is_traced: Bool,
  has_hazard_lines: Bool,
  summary_lines: List<Text> = [],
  missing_history: Text = "",
  has_all_clear: Bool = false,
  full_reports: List<FullReport> = [],
}

table Layout          | has_full_reports: Bool {
  lone_report         | true
  summary_only        | false
  summary_and_reports | true
}

data FullReport { hazard_name: Text, text: Text }

pub fn Printout.new(has_hazard_lines: Bool, is_brief: Bool, is_traced: Bool) -> Printout {
  layout: Layout = if is_brief {
    :summary_only
  } else if has_hazard_lines {
    :summary_and_reports
  } else {
    :lone_report
  }

  Printout { layout, is_traced, has_hazard_lines }
}

// A trace lists the packets, and a full report counts them.
pub fn Printout.shows_packets(self) -> Bool { @is_traced or @layout.has_full_reports }

pub fn Printout.trace(self, cell: Cell, hazard: Hazard, sent: Transmission) {
  if not @is_traced { return }
  line = trace_line(cell, sent)
  Console.print(if @has_hazard_lines { "{hazard.name}: {line}" } else { line })
}

// Keeps only the words for a finished run, so that the run's memory can be freed or used again.
pub fn Printout.add(edit self, cell: Cell, simulation: Simulation) {
  proved require simulation.agrees_with(cell) and simulation.has_one_token()

  report = Report { cell, simulation }

  // Every hazard's run finds the same histories missing.
  if @summary_lines.is_empty() {
    @missing_history = section("Missing history", report.missing_histories())
  }

  @summary_lines.push(report.summary_line())
  if simulation.outcome() is :decided(:all_clear(_)) { @has_all_clear = true }
  if @layout.has_full_reports {
    @full_reports.push(FullReport { hazard_name: simulation.hazard.name, text: report.in_full() })
  }
}

// Prints all that follows the trace, once every hazard has been added.
pub fn Printout.print(take self, cell: Cell) {
  var opening = match @layout {
    :lone_report => @full_reports.remove(0).text  // That leaves none to follow.
    :summary_only | :summary_and_reports => @summary_lines.join("") + @missing_history
  }

  if @has_all_clear {
    opening.add(section("Never received", unreceived_messages(cell)))
  }

  io.write_stdout(opening)

  for report in @full_reports {
    io.write_stdout("\nHazard {report.hazard_name}:\n")
    io.write_stdout(report.text)
  }
}

// A section with no lines is left out.
fn section(heading: Str, lines: Str) -> Text {
  if lines.is_empty() { "" } else { "{heading}:\n{lines}" }
}

fn link(cell: Cell, from: Size, to: Size) -> Text {
  "{cell.scripts[from].name} -> {cell.scripts[to].name}"
}

fn unreceived_messages(cell: Cell) -> Text {
  var lines = ""
  for send in cell.never_received() {
    Route { label, from, to } = send.message.route
    lines.add("  {link(cell, from, to)}: {label} (sent at line {send.line})\n")
  }

  lines
}

fn trace_line(cell: Cell, sent: Transmission) -> Text {
  packet = sent.packet
  content = match packet.body {
    :token(token) => {
      candidates = token.seats.map(seat => "#{seat.candidate + 1}").join(" ")
      "token {packet.hop} [{candidates}]{if sent.is_resend { " again" } else { "" }}"
    }
    :acknowledgment => "got {packet.hop}"
  }

  fate = if sent.fate is :delivered { "" } else { " ({sent.fate.name})" }
  "tick {sent.time}: {link(cell, packet.from, packet.to)}: {content}{fate}"
}

// Words one hazard's finished run.
type Report { cell: read Cell, simulation: read Simulation }

fn Report.summary_line(self) -> Text {
  proved require @simulation.agrees_with(@cell) and @simulation.has_one_token()

  verdict: Text = match @simulation.outcome() {
    :decided(:overlap(indexes)) => "POSSIBLE OVERLAP: {@describe_each(indexes).join(", ")}"
    :decided(:all_clear(_)) => {
      never_on = evidence.never_on(@cell, @simulation).map(seat => @condition(seat))
      if never_on.is_empty() { "ALL CLEAR" } else { "ALL CLEAR (never on: {never_on.join(", ")})" }
    }
    :waiting(_) | :undelivered(_, _) => "UNDECIDED"
  }

  "{@simulation.hazard.name}: {verdict}\n"
}

fn Report.in_full(self) -> Text {
  proved require @simulation.agrees_with(@cell) and @simulation.has_one_token()

  verdict = match @simulation.outcome() {
    :decided(:overlap(indexes)) => @overlap(indexes)
    :decided(:all_clear(exhausted)) => @all_clear(exhausted)
    :waiting(at) => @undecided("the token is waiting for more of {@name(at)}'s history")
    :undelivered(from, to) =>
      @undecided("the token can't get from {@name(from)}'s monitor to {@name(to)}'s")
  }

  verdict + @traffic()
}

fn Report.overlap(self, indexes: [Size]) -> Text {
  proved require @simulation.agrees_with(@cell) and @cell.is_overlap(@simulation.hazard, indexes)

  var out = "POSSIBLE OVERLAP: no messages keep these apart.\n"
  for interval in @describe_each(indexes) { out.add("  {interval}\n") }

  state = evidence.pauses(@cell, @simulation, indexes)
  out.add("They all hold at once if each controller gets this far and pauses:\n")
  for controller in 0..@cell.scripts.size {
    event = state.heard_of(controller)
    place = if event == 0 { "at its start" } else { "after line {@line(controller, event)}" }
    out.add("  {@name(controller)} {place}\n")
  }

  out
}

fn Report.all_clear(self, exhausted: Size) -> Text {
  proved require @simulation.agrees_with(@cell)
  proved require every monitor in @simulation.monitors { monitor.history.is_complete }

  conditions = List.filled_by(@simulation.hazard.conditions.size, seat => @condition(seat))
  var out = "ALL CLEAR: these can't all hold at once: {conditions.join(", ")}.\n"
  for discard in evidence.argument(@cell, @simulation, exhausted) {
    Discard { interval, successor, .. } = discard
    out.add("  {@describe(interval)} ended before {@describe(successor)} began")
    if @controller(interval.seat) == @controller(successor.seat) {
      out.add(", on the same controller.\n")
      continue
    }

    out.add(":\n")
    for receipt in evidence.messages(@cell, @simulation, discard) {
      Route { label, from, to } = receipt.message.route
      out.add("    {link(@cell, from, to)}: {label} (sent at line {@line(from, receipt.sent_at)},")
      out.add(" received at line {@line(to, receipt.received_at)})\n")
    }
  }

  has_intervals = not evidence.intervals(@simulation, exhausted).is_empty()
  out
    + "There is no {if has_intervals { "other " } else { "" }}interval of {@condition(exhausted)}.\n"
}

fn Report.undecided(self, reason: Str) -> Text { "UNDECIDED: {reason}.\n{@missing_histories()}" }

fn Report.missing_histories(self) -> Text {
  var out = ""
  for controller, script in @cell.scripts {
    history = @simulation.monitors[controller].history
    if history.is_complete { continue }

    done = @simulation.controllers[controller].event_count()
    out.add("  {script.name}'s history ")
    if history.event_count < done or (done == script.events.size and script.has_end) {
      out.add("was cut after {history.event_count.with_noun("event", "events")}\n")
    } else if script.events.get(done) is some(event) and event.action is :receive(message) {
      out.add("stops at line {event.line}, as {@why_missing(message)}\n")
    } else {
      out.add("has no end\n")
    }
  }

  out
}

// Says why a controller waits for a message in vain. Any earlier ones with its label have come.
fn Report.why_missing(self, message: Message) -> Text {
  Route { label, from, to } = message.route
  sender = @name(from)
  sent = "sent {label} to {@name(to)}"
  match message.repeat {
    0 => "{sender} never {sent}"
    1 => "{sender} {sent} only once"
    else => "{sender} {sent} only {message.repeat.with_noun("time", "times")}"
  }
}

fn Report.traffic(self) -> Text {
  passes = @simulation.monitors.map(monitor => monitor.hop).max() else panic("there's a monitor")
  resends = @simulation.resend_count.with_noun("resend", "resends")
  losses = @simulation.loss_count.with_noun("packet", "packets")
  "Token: {passes.with_noun("pass", "passes")}, {resends}, {losses} lost.\n"
}

fn Report.describe_each(self, indexes: [Size]) -> List<Text> {
  List.filled_by(indexes.size, seat => @describe(IntervalId { seat, index: indexes[seat] }))
}

fn Report.describe(self, id: IntervalId) -> Text {
  interval = evidence.intervals(@simulation, id.seat)[id.index]
  controller = @controller(id.seat)
  first = @line(controller, interval.began.heard_of(controller))
  lines = if interval.ended is some(end) {
    "lines {first}-{@line(controller, end)}"
  } else {
    "from line {first}"
  }

  "{@condition(id.seat)} #{id.index + 1} ({lines})"
}

fn Report.controller(self, seat: Size) -> Size { @simulation.hazard.conditions[seat].controller }

fn Report.name(self, controller: Size) -> Str { @cell.scripts[controller].name }

fn Report.condition(self, seat: Size) -> Text {
  Condition { controller, number } = @simulation.hazard.conditions[seat]
  "{@name(controller)} {@cell.scripts[controller].conditions[number]}"
}

fn Report.line(self, controller: Size, event: Size) -> Int {
  @cell.scripts[controller].events[event - 1].line
}
