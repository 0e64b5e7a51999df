// Reads the description of a robot cell: its controllers, its hazards, and the events that each
// controller goes through.
//
//     watch clamp open
//     relay plc
//     hazard spill: clamp open
//     clamp: on
//     clamp: off
//     clamp: send closed to plc
//     clamp: end
//     plc: receive closed from clamp
//     plc: end
part words, matching, proofs/matching

import ./cell { Action, Cell, Condition, Event, Hazard, Message, Route, Script }

// All that a file says. The hazards are kept out of the cell, so that checking one can't read
// another.
pub type Description {
  pub readonly cell: Cell,
  pub readonly hazards: List<Hazard>,
  pub readonly has_hazard_lines: Bool,
}
  claim @hazards.size >= 1 and every hazard in @hazards { hazard.fits(@cell) }

const not_text = "this isn't UTF-8 text, or has a control character"

pub table Mistake     | message: Str {
  not_utf8            | not_text
  odd_line_break      | "this has a line break that isn't LF or CR LF"
  control_character   | not_text
  damaged             | "this has a zero byte or a byte of 255, so damage may have erased events"
  misplaced_hash      | "a word can't contain `#`; for a comment, begin the line with `#` or put a space on each side of it"
  bad_line            | "expected `watch NAME CONDITION`, `relay NAME`, `hazard NAME: ...` or `NAME: EVENT`"
  bad_hazard          | "expected `hazard NAME: CONTROLLER CONDITION`, with commas between conditions"
  bad_event           | "expected on, off, end, `send LABEL to NAME` or `receive LABEL [from NAME]`"
  bad_name            | "a name can't contain `:` or `=`"
  declared_twice      | "this controller is already declared"
  declared_late       | "controllers have to be declared before the first event"
  condition_twice     | "this condition is already declared"
  condition_late      | "conditions have to be declared before the first event"
  watched_relay       | "a controller can't be both watched and a relay"
  unknown_condition   | "this names a condition that isn't declared"
  unnamed_condition   | "this controller has several conditions, so say which one"
  hazard_twice        | "this hazard is already declared"
  hazard_late         | "hazards have to be declared before the first event"
  empty_hazard        | "a hazard needs at least one condition"
  listed_twice        | "this hazard lists a condition twice"
  unknown_controller  | "this names a controller that isn't declared"
  nothing_watched     | "expected at least one `watch NAME CONDITION` by here"
  relay_has_condition | "a relay has no condition to turn on or off"
  already_on          | "the condition is already on"
  already_off         | "the condition is already off"
  message_to_self     | "a message has to be between two different controllers"
  no_sender           | "can't work out the sender, as no line sends this label to this controller"
  several_senders     | "can't work out the sender, as several controllers send this label to this one"
  after_end           | "this controller's history has already ended"
}

pub data InvalidLine { line: Int, mistake: Mistake }

// Takes a file a line at a time.
pub type Parser {
  line: Int = 0,
  scripts: List<Script> = [],
  numbers: Map<Text, Size> = Map(),
  watched_count: Size = 0,
  conditions: Map<(Size, Text), Condition> = Map(),  // By controller and name, in the file's order.
  hazards: Map<Text, Hazard> = Map(),
  has_events: Bool = false,
  conditions_on: Set<Condition> = Set(),
  entries: List<Entry> = [],  // In the file's order.
}
  claim @watched_count <= @scripts.size
  claim every _, condition in @conditions { condition.controller < @scripts.size }
  claim every _, hazard in @hazards {
    hazard.conditions.size >= 1
      and every condition in hazard.conditions { condition.controller < @scripts.size }
  }
  claim every script in @scripts { script.events.is_empty() }
  claim every entry in @entries { entry.controller < @scripts.size }

pub fn Parser.new() -> Parser { Parser {} }

pub fn Parser.add_line(edit self, bytes: [u8]) {
  claim if succeeds {
    every byte in bytes { 0 < byte < 255 }
  }

  claim if succeeds { not has_misplaced_hash(bytes) }
  claim if fails InvalidLine { mistake: :misplaced_hash, .. } { has_misplaced_hash(bytes) }

  @line += 1
  @read(words_in(bytes)) catch mistake { fail InvalidLine { line: @line, mistake } }
}

pub fn Parser.finish(take self) -> Description {
  if @conditions.is_empty() {
    fail InvalidLine { line: max(@line, 1), mistake: :nothing_watched }
  }

  has_hazard_lines = not @hazards.is_empty()
  var hazards = @hazards.values()
  if not has_hazard_lines {
    hazards.push(Hazard { name: "all", conditions: @conditions.values() })
  }

  Description { cell: match_messages(@scripts, @entries), hazards, has_hazard_lines }
}

fn Parser.read(edit self, words: [Str]) {
  match words {
    [] => {}
    ["watch", name, _, ..] => @watch(name, words[2..].join(" "))
    ["relay", name] => @declare(name, is_watched: false)
    ["hazard", heading, ..] => @add_hazard(heading, words[2..].join(" "))
    [first, ..] => {
      name = first.strip_suffix(":") else fail Mistake.bad_line
      @add_event(name, words[1..])
    }
  }
}

fn Parser.watch(edit self, name: Str, condition: Str) {
  if not @is_watched(name) { @declare(name, is_watched: true) }
  if @has_events { fail Mistake.condition_late }
  controller = @number_of(name)
  key: (Size, Text) = (controller, condition)
  if @conditions.has(key) { fail Mistake.condition_twice }

  @conditions[key] = Condition { controller, number: @scripts[controller].conditions.size }
  @scripts[controller].conditions.push(condition)
}

fn Parser.is_watched(self, name: Str) -> Bool {
  @numbers.get(name) is some(number) and number < @watched_count
}

// Only a relay's number can change, so the conditions that are already declared stay as they are.
fn Parser.declare(edit self, name: Str, is_watched: Bool) {
  // Otherwise a file that was cut short could lose a whole controller, and still look complete.
  if @has_events { fail Mistake.declared_late }
  check_name(name)
  if @numbers.has(name) {
    fail if is_watched == @is_watched(name) {
      Mistake.declared_twice
    } else {
      Mistake.watched_relay
    }
  }

  position = if is_watched { @watched_count } else { @scripts.size }
  @scripts.insert(position, Script { name })
  if is_watched { @watched_count += 1 }
  for number in position..@scripts.size { @numbers[@scripts[number].name] = number }
}

fn check_name(name: Str) {
  if name.has(':') or name.has('=') { fail Mistake.bad_name }
}

fn Parser.add_hazard(edit self, heading: Str, list: Str) {
  if @has_events { fail Mistake.hazard_late }
  name = heading.strip_suffix(":") else fail Mistake.bad_hazard
  if name.is_empty() { fail Mistake.bad_hazard }
  check_name(name)
  if @hazards.has(name) { fail Mistake.hazard_twice }
  if list.is_empty() { fail Mistake.empty_hazard }

  @hazards[name] = Hazard { name, conditions: @listed_conditions(list) }
}

fn Parser.listed_conditions(self, list: Str) -> List<Condition> {
  claim if succeeds {
    result.size >= 1 and every condition in result { condition.controller < @scripts.size }
  }

  var conditions = List<Condition>()
  for item in list.split(',') {
    invariant conditions.size + _rest.remaining().size >= 1

    words = item.words().list()
    [controller, _, ..] = words else fail Mistake.bad_hazard
    conditions.push(@condition_of(@number_of(controller), words[1..]))
  }

  if Set.of(conditions).size < conditions.size { fail Mistake.listed_twice }
  conditions
}

fn Parser.add_event(edit self, name: Str, words: [Str]) {
  @has_events = true
  number = @number_of(name)
  if @scripts[number].has_end { fail Mistake.after_end }

  action: Written = match words {
    ["on", ..] => @turn_on(@switched_condition(number, words[1..]))
    ["off", ..] => @turn_off(@switched_condition(number, words[1..]))
    ["send", label, "to", peer] => :send(label, @peer_of(number, peer))
    ["receive", label, "from", peer] => :receive(label, @peer_of(number, peer))
    ["receive", label] => :receive(label, none)
    ["end"] => {
      @scripts[number].has_end = true
      return
    }
    else => fail Mistake.bad_event
  }

  @entries.push(Entry { controller: number, action, line: @line })
}

fn Parser.number_of(self, name: Str) -> Size {
  @numbers.get(name) else fail Mistake.unknown_controller
}

fn Parser.peer_of(self, controller: Size, name: Str) -> Size {
  peer = @number_of(name)
  if peer == controller { fail Mistake.message_to_self }
  peer
}

fn Parser.condition_of(self, controller: Size, words: [Str]) -> Condition {
  @conditions.get((controller, words.join(" "))) else fail Mistake.unknown_condition
}

// An `on` or `off` needn't name its controller's only condition.
fn Parser.switched_condition(self, controller: Size, words: [Str]) -> Condition {
  match (@scripts[controller].conditions.size, words.size) {
    (0, _) => fail Mistake.relay_has_condition
    (1, 0) => Condition { controller, number: 0 }
    (_, 0) => fail Mistake.unnamed_condition
    else => @condition_of(controller, words)
  }
}

fn Parser.turn_on(edit self, condition: Condition) -> Written {
  if not @conditions_on.add(condition) { fail Mistake.already_on }
  :on(condition.number)
}

fn Parser.turn_off(edit self, condition: Condition) -> Written {
  if not @conditions_on.swap_remove(condition) { fail Mistake.already_off }
  :off(condition.number)
}
