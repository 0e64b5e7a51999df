// Works out which message each send and receive is about, once the whole file has been read.
part of cell

// An event as its line gives it.
data Entry { controller: Size, action: Written, line: Int }

type Written =
  | on(condition: Size)
  | off(condition: Size)
  | send(label: Text, to: Size)
  | receive(label: Text, from: Size?)  // A short receive has no `from`.

data Route { label: Text, from: Size, to: Size }
data Address { label: Text, to: Size }
type Sender = only(Size) | several

// Gives each of the scripts, which have no events yet, its own entries.
fn match_messages(take scripts: List<Script>, take entries: List<Entry>) -> Cell {
  has_short_receives = entries.any(entry => entry.action is :receive(_, none))
  senders = if has_short_receives { senders_in(entries) } else { Map<Address, Sender>() }

  var sends = Map<Route, Size>(), receives = Map<Route, Size>()
  for entry in take entries {
    Entry { controller, action: written, line } = take entry
    action: Action = match take written {
      :on(condition) => :on(condition)
      :off(condition) => :off(condition)
      :send(label, to) => :send(next_message(edit sends, Route { label, from: controller, to }))
      :receive(label, named) => {
        from = named else sender_to(senders, Address { label, to: controller }, line)
        :receive(next_message(edit receives, Route { label, from, to: controller }))
      }
    }

    scripts[controller].events.push(Event { action, line })
  }

  Cell { scripts }
}

fn senders_in(entries: [Entry]) -> Map<Address, Sender> {
  var senders = Map<Address, Sender>()
  for entry in entries {
    :send(label, to) = entry.action else continue
    edit sender = senders.get_or_insert(Address { label, to }, :only(entry.controller))
    if sender != :only(entry.controller) { sender = :several }
  }

  senders
}

// With several senders, timing would decide whose message comes next, and a guess at that could
// give a false all clear.
fn sender_to(senders: Map<Address, Sender>, address: Address, line: Int) -> Size {
  match senders.get(address) {
    some(:only(sender)) => sender
    some(:several) => fail InvalidLine { line, mistake: :several_senders }
    none => fail InvalidLine { line, mistake: :no_sender }
  }
}

fn next_message(edit counts: Map<Route, Size>, route: Route) -> Message {
  edit count = counts.get_or_insert(route, 0)
  count += 1
  Message { label: route.label, from: route.from, to: route.to, repeat: count - 1 }
}
