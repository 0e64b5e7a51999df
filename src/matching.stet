// Works out which message each send and receive is about, once the whole file has been read.
part of parser

// An event as its line gives it.
data Entry { controller: Size, action: Written, line: Int }

type Written =
  | on(condition: Size)
  | off(condition: Size)
  | send(label: Text, to: Size)
  | receive(label: Text, from: Size?)  // A short receive has no `from`.

data Address { label: Text, to: Size }
type Sender = only(Size) | several

// Whether a line has this controller send that label to that one.
spec fn sends_to(entries: [Entry], from: Size, label: Text, to: Size) -> Bool {
  any entry in entries {
    entry.controller == from and entry.action == :send(label, to)
  }
}

spec fn is_only_sender(entries: [Entry], from: Size, label: Text, to: Size) -> Bool {
  sends_to(entries, from, label, to)
    and every entry in entries { entry.action != :send(label, to) or entry.controller == from }
}

spec fn Entry.lacks_sender(self, entries: [Entry]) -> Bool {
  @action is :receive(label, none)
    and every from: Size { not is_only_sender(entries, from, label, @controller) }
}

// Whether an event says what this line does.
spec fn Entry.is_read_as(self, event: Event, entries: [Entry]) -> Bool {
  event.line == @line and match @action {
    :on(condition) => event.action == :on(condition)
    :off(condition) => event.action == :off(condition)
    :send(label, to) =>
      event.action is :send(message) and message.route.label == label and message.route.to == to
    :receive(label, named) => event.action is :receive(message)
      and message.route.label == label
      and message.route.to == @controller
      and match named {
        some(from) => message.route.from == from
        none => is_only_sender(entries, message.route.from, label, @controller)
      }
  }
}

// How many of the file's first `count` entries are this controller's.
spec fn own_count(entries: [Entry], count: Int, controller: Int) -> Int {
  entries.first_items(max(count, 0)).count(entry => entry.controller == controller)
}

fn match_messages(take scripts: List<Script>, take entries: List<Entry>) -> Cell {
  proved require every script in scripts { script.events.is_empty() }
  proved require every entry in entries { entry.controller < scripts.size }

  // Each controller's events are its own lines, in order.
  claim if succeeds {
    result.scripts.size == (old scripts).size
      and every number, script in result.scripts {
        script.events.size == own_count(old entries, (old entries).size, number)
      }
      and every at, entry in old entries {
        result.scripts[entry.controller].events.get(own_count(old entries, at, entry.controller))
            is some(event)
          and entry.is_read_as(event, old entries)
      }
  }

  // It only fails at the first short receive that has no sender, or several.
  claim if fails InvalidLine { line: refused, .. } {
    any at, entry in old entries {
      entry.line == refused
        and entry.lacks_sender(old entries)
        and every earlier in (old entries)[..at] { not earlier.lacks_sender(old entries) }
    }
  }

  has_short_receives = entries.any(entry => entry.action is :receive(_, none))
  senders = if has_short_receives { senders_in(entries) } else { Map<Address, Sender>() }

  var sends = Map<Route, Size>(), receives = Map<Route, Size>()
  spec file = entries
  for at, entry in take entries {
    invariant scripts.size == (old scripts).size
    invariant every number, script in scripts { script.has_sound_messages(number) }
    invariant every script in scripts { is_all_counted(script, sends, receives) }
    invariant every number, script in scripts { script.events.size == own_count(file, at, number) }
    invariant every done in 0..at {
      scripts[file[done].controller].events.get(own_count(file, done, file[done].controller))
          is some(event)
        and file[done].is_read_as(event, file)
    }

    invariant every done in 0..at { not file[done].lacks_sender(file) }

    Entry { controller, action: written, line } = take entry
    action: Action = match take written {
      :on(condition) => :on(condition)
      :off(condition) => :off(condition)
      :send(label, to) => :send(next_message(edit sends, Route { label, from: controller, to }))
      :receive(label, named) => {
        from = named else sender_to(senders, Address { label, to: controller }, line)
        :receive(next_message(edit receives, Route { label, from, to: controller }))
      }
    }

    scripts[controller].events.push(Event { action, line })
  }

  Cell.new(scripts)
}

fn senders_in(entries: [Entry]) -> Map<Address, Sender> {
  claim every address: Address { is_right_sender(result.get(address), entries, address) }

  var senders = Map<Address, Sender>()
  for at, entry in entries {
    invariant every address: Address {
      is_right_sender(senders.get(address), entries[..at], address)
    }

    :send(label, to) = entry.action else continue
    edit sender = senders.get_or_insert(Address { label, to }, :only(entry.controller))
    if sender != :only(entry.controller) { sender = :several }
  }

  senders
}

// With several senders, timing would decide whose message comes next, and a guess at that could
// give a false all clear.
fn sender_to(senders: Map<Address, Sender>, address: Address, line: Int) -> Size {
  match senders.get(address) {
    some(:only(sender)) => sender
    some(:several) => fail InvalidLine { line, mistake: :several_senders }
    none => fail InvalidLine { line, mistake: :no_sender }
  }
}

fn next_message(edit counts: Map<Route, Size>, take route: Route) -> Message {
  edit count = counts.get_or_insert(route, 0)
  count += 1
  Message { route, repeat: count - 1 }
}
