// Random cells, and a slow model of them that uses no vector clock and none of the program's code.
// It visits every state that the cell could pass through, and looks for those where all conditions
// hold.
import random

// A `:receive` also says where its send is in the sender's list.
pub type Step =
  | on(condition: Size)
  | off(condition: Size)
  | send(to: Size, label: Size)
  | receive(from: Size, label: Size, at: Size)

// One of a controller's conditions.
pub data Watch { controller: Size, number: Size }

// They have no digits, so that a test can pick the numbers out of a report.
const condition_names: List<Text> = ["busy", "hot", "wide open", "open"]

pub fn Watch.text(self) -> Text { "c{@controller} {condition_names[@number]}" }

pub data Story {
  watched_count: Size,
  watches: List<Watch>,
  steps: List<List<Step>>,
  has_end: List<Bool>,
}

// Half of the stories pass a baton, whose holder alone should turn a condition on. Purely random
// ones nearly always overlap at once, and would leave the long arguments untested. Each watched
// controller has one condition, and up to three `extras` are shared out among them.
pub fn random_story(edit rng: random.Rng, extras: Size = 0) -> Story {
  count = rng.between(2, 4)
  watched_count = rng.between(if extras > 0 or rng.chance(0.1) { 1 } else { 2 }, count)
  var watches = List.filled_by(watched_count, controller => Watch { controller, number: 0 })
  for _ in 0..extras {
    controller = rng.below(watched_count)
    watches.push(Watch { controller, number: watches.count(each => each.controller == controller) })
  }

  var steps = List.filled(count, List<Step>()), in_flight = List<(Size, Step)>()
  var baton = 0, label = 0
  has_baton = rng.chance(0.5)

  for _ in 0..rng.between(0, 32 + 8 * extras) {
    actor = if has_baton and rng.chance(0.9) { baton } else { rng.below(count) }
    peer = (actor + rng.between(1, count - 1)) % count
    own = watches.filter(each => each.controller == actor).map(each => each.number)
    held = own.filter(number => holds(steps[actor], number))
    is_on = not held.is_empty()
    if actor < watched_count and rng.chance(if has_baton and is_on { 0.9 } else { 0.5 }) {
      choices = if own.size > 1 and is_on and rng.chance(0.6) { held } else { own }
      number = if own.size > 1 { choices[rng.below(choices.size)] } else { 0 }
      steps[actor].push(if held.has(number) { :off(number) } else { :on(number) })
    } else if not in_flight.is_empty() and rng.chance(0.7) {
      (to, receive) = in_flight.swap_remove(rng.below(in_flight.size))
      steps[to].push(receive)
    } else {
      label += 1
      receive = Step.receive(actor, label, steps[actor].size)
      steps[actor].push(:send(peer, label))
      if has_baton and actor == baton {
        steps[peer].push(receive)
        baton = peer
      } else {
        in_flight.push((peer, receive))
      }
    }
  }

  Story { watched_count, watches, steps, has_end: List.filled(count, true) }
}

// Gives every message the same label, so that the nth receive from a controller takes its nth send.
pub fn Story.with_one_label(self) -> Story {
  var story = copy self
  for number, steps in @steps {
    for position, step in steps {
      if step is :send(to, _) { story.steps[number][position] = :send(to, 0) }
      :receive(from, _, _) = step else continue
      nth = steps[..position].count(each => each is :receive(sender, _, _) and sender == from)
      var sends = List<Size>()
      for at, each in @steps[from] {
        if each is :send(to, _) and to == number { sends.push(at) }
      }

      story.steps[number][position] = :receive(from, 0, sends[nth])
    }
  }

  story
}

// Adds a message between any two places, even if it's awaited before it could be sent. If it is,
// the controllers deadlock.
pub fn Story.with_stray_message(self, edit rng: random.Rng) -> Story {
  from = rng.below(@steps.size)
  to = (from + rng.between(1, @steps.size - 1)) % @steps.size
  sent_at = rng.between(0, @steps[from].size)

  var story = copy self
  for edit steps in story.steps {
    for edit step in steps {
      if step is :receive(sender, label, at) and sender == from and at >= sent_at {
        step = :receive(sender, label, at + 1)
      }
    }
  }

  unused_label = 99
  story.steps[from].insert(sent_at, :send(to, unused_label))
  story.steps[to].insert(rng.between(0, @steps[to].size), :receive(from, unused_label, sent_at))
  story
}

pub fn Story.text(self, hazard_lines: Str = "") -> Text {
  var text = ""
  for watch in @watches { text.add("watch {watch.text()}\n") }
  for number in @watched_count..@steps.size { text.add("relay c{number}\n") }
  text.add(hazard_lines)

  for number, steps in @steps {
    for step in steps {
      text.add(match step {
        :on(condition) => "{@switch_line(Watch { controller: number, number: condition }, "on")}\n"
        :off(condition) =>
          "{@switch_line(Watch { controller: number, number: condition }, "off")}\n"
        :send(to, label) => "c{number}: send m{label} to c{to}\n"
        :receive(from, label, _) => "c{number}: receive m{label} from c{from}\n"
      })
    }

    if @has_end[number] { text.add("c{number}: end\n") }
  }

  text
}

// Returns the line that turns a condition "on" or "off".
pub fn Story.switch_line(self, watch: Watch, word: Str) -> Text {
  line = "c{watch.controller}: {word}"
  is_alone = @watches.count(each => each.controller == watch.controller) == 1
  if is_alone { line } else { "{line} {condition_names[watch.number]}" }
}

pub fn Story.interval_count(self, watch: Watch) -> Size {
  @steps[watch.controller].count(step => step == :on(watch.number))
}

fn holds(steps: [Step], number: Size) -> Bool {
  steps.count(step => step == :on(number)) > steps.count(step => step == :off(number))
}

// A state says how many steps each controller has taken.
pub fn Story.states(self) -> List<List<Size>> {
  var states: List<List<Size>> = [List.filled(@steps.size, Size(0))], visited = 0
  var seen = Set.of(states)
  while visited < states.size {
    state = copy states[visited]
    visited += 1
    for number, taken in state {
      step = @steps[number].get(taken) else continue
      if step is :receive(from, _, at) and state[from] <= at { continue }
      var next = copy state
      next[number] += 1
      if seen.add(next) { states.push(next) }
    }
  }

  states
}

// Returns the state in which no controller can go any further.
pub fn Story.furthest(self) -> List<Size> {
  states = @states()
  List.filled_by(@steps.size, number => {
    states.map(state => state[number]).max() else panic("there's a first state")
  })
}

pub fn Story.stalls(self) -> Bool { @furthest() != @steps.map(steps => steps.size) }

// Returns each combination of intervals that could hold at once, in a state that the records reach.
// `cuts` says where some controllers' records stop.
pub fn Story.overlaps(self, cuts: Map<Size, Size>) -> Set<List<Size>> {
  var overlaps = Set<List<Size>>()
  for state in @states() {
    var indexes = List<Size>()
    for watch in @watches {
      taken = @steps[watch.controller][..state[watch.controller]]
      if cuts.get(watch.controller) is some(cut) and taken.size > cut { continue }
      if holds(taken, watch.number) {
        indexes.push(taken.count(step => step == :off(watch.number)))
      }
    }

    if indexes.size == @watches.size { _ = overlaps.add(indexes) }
  }

  overlaps
}

// Returns the earliest interval that each condition has in any of these overlaps.
pub fn earliest(overlaps: Set<List<Size>>) -> List<Size>? {
  var least = copy (try overlaps.keys().first())
  for overlap in overlaps {
    for number, index in overlap { least[number] = min(least[number], index) }
  }

  least
}

// A story with what's wrong with its monitors.
pub data Trial { story: Story, cuts: Map<Size, Size>, unplugged: Size? }

pub fn random_trial(edit rng: random.Rng) -> Trial {
  var story = random_story(edit rng, rng.between(0, 3)), cuts = Map<Size, Size>()
  count = story.steps.size
  if rng.chance(0.1) { story = story.with_stray_message(edit rng) }
  if rng.chance(0.1) { story.has_end[rng.below(count)] = false }
  if rng.chance(0.2) { cuts[rng.below(count)] = rng.below(12) }
  Trial { story, cuts, unplugged: if rng.chance(0.2) { rng.below(count) } else { none } }
}

pub fn Trial.options(self, edit rng: random.Rng) -> Text {
  var options = "--seed {rng.below(1000)} --loss {rng.below(4) * 30}"
  for number, cut in @cuts { options.add(" --cut c{number}={cut}") }
  if @unplugged is some(number) { options.add(" --unplug c{number}") }
  options
}

// What the model says of one hazard, without knowing of any other, and without line numbers.
pub fn Trial.verdict(self, watches: [Watch]) -> Text {
  is_severed = watches.any(watch => watch.controller == @unplugged)
    and watches.any(watch => watch.controller != @unplugged)
  if earliest(Story { ..@story, watches }.overlaps(@cuts)) is some(indexes) and not is_severed {
    intervals = List.filled_by(watches.size, at => "{watches[at].text()} #{indexes[at] + 1}")
    return "POSSIBLE OVERLAP: {intervals.join(", ")}"
  }

  if @is_missing_history() or @unplugged is not none { return "UNDECIDED" }
  never_on = watches.filter(watch => @story.interval_count(watch) == 0).map(watch => watch.text())
  if never_on.is_empty() { "ALL CLEAR" } else { "ALL CLEAR (never on: {never_on.join(", ")})" }
}

pub fn Trial.is_missing_history(self) -> Bool {
  @story.stalls()
    or @story.has_end.has(false)
    or @cuts.any((number, cut) => cut <= @story.steps[number].size)
}

// Leaves out the sender of about half of the receives.
pub fn with_short_receives(lines: [Str], edit rng: random.Rng) -> List<Text> {
  lines.map(line => copy if rng.chance(0.5) { line.cut_text(" from ").0 } else { line })
}

pub data UnknownSender { line: Int, sender_count: Size }

// Does what an engineer would by hand, and looks up each short receive's sender in the send lines.
pub fn with_senders_typed_in(lines: [Text]) -> Text {
  var text = ""
  for at, line in lines {
    text.add(line)
    if line.words().list() is [receiver, "receive", label] {
      ending = ": send {label} to {receiver.trim_suffix(":")}"
      senders = Set.of(lines.filter_map(each => each.strip_suffix(ending))).keys()
      [sender] = senders else fail UnknownSender { line: at + 1, sender_count: senders.size }
      text.add(" from {sender}")
    }

    text.add("\n")
  }

  text
}

// Goes down a file whose receives all have their senders, and lists each send that's one more than
// its receiver has receives for.
pub fn never_received(lines: [Str]) -> Text {
  var listed = ""
  for at, line in lines {
    [speaker, "send", label, "to", receiver] = line.words().list() else continue
    sender = speaker.trim_suffix(":")
    receives = lines.count(each => each == "{receiver}: receive {label} from {sender}")
    if lines[..at].count(each => each == line) == receives {
      listed.add("  {sender} -> {receiver}: {label} (sent at line {at + 1})\n")
    }
  }

  if listed.is_empty() { "" } else { "Never received:\n{listed}" }
}
