// Works out which message each send and receive is about, once the whole file has been read.
part of cell

// An event as its line gives it.
data Entry { controller: Size, action: Written, line: Int }

type Written =
  | on(condition: Size)
  | off(condition: Size)
  | send(label: Text, to: Size)
  | receive(label: Text, from: Size)

data Route { label: Text, from: Size, to: Size }

// Gives each of the scripts, which have no events yet, its own entries.
fn match_messages(take scripts: List<Script>, take entries: List<Entry>) -> Cell {
  var sends = Map<Route, Size>(), receives = Map<Route, Size>()
  for entry in take entries {
    Entry { controller, action: written, line } = take entry
    action: Action = match take written {
      :on(condition) => :on(condition)
      :off(condition) => :off(condition)
      :send(label, to) => :send(next_message(edit sends, Route { label, from: controller, to }))
      :receive(label, from) =>
        :receive(next_message(edit receives, Route { label, from, to: controller }))
    }

    scripts[controller].events.push(Event { action, line })
  }

  Cell { scripts }
}

fn next_message(edit counts: Map<Route, Size>, route: Route) -> Message {
  edit count = counts.get_or_insert(route, 0)
  count += 1
  Message { label: route.label, from: route.from, to: route.to, repeat: count - 1 }
}
