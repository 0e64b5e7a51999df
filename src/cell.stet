// A robot cell: its controllers, the events that each goes through, and its hazards.
part states, unreceived, proofs/states

pub data Route { label: Text, from: Size, to: Size }

// If a route is used again, its nth receive takes its nth send.
pub data Message { route: Route, repeat: Size }

// A controller numbers its conditions from 0, in the order that they're declared.
pub type Action = on(condition: Size) | off(condition: Size) | send(Message) | receive(Message)
pub data Event { action: Action, line: Int }

pub data Script {
  name: Text,
  conditions: List<Text> = [],  // A relay has none.
  events: List<Event> = [],
  has_end: Bool = false,  // Without an `end`, more may have happened than the file says.
}

// The watched controllers come first in `scripts`.
pub type Cell { pub readonly scripts: List<Script> }
  claim every number, script in @scripts { script.has_sound_messages(number) }

// Each message names the right controller, and none is sent twice or received twice.
pub spec fn Script.has_sound_messages(self, number: Int) -> Bool {
  every at, event in @events {
    match event.action {
      :on(_) | :off(_) => true
      :send(message) => message.route.from == number
        and every earlier in 0..at { @events[earlier].action != event.action }
      :receive(message) => message.route.to == number
        and every earlier in 0..at { @events[earlier].action != event.action }
    }
  }
}

pub fn Cell.new(take scripts: List<Script>) -> Cell {
  proved require every number, script in scripts { script.has_sound_messages(number) }

  Cell { scripts }
}

pub fn Cell.find(self, name: Str) -> Size? { @scripts.find_where(script => script.name == name) }

pub data Condition { controller: Size, number: Size }

// Asks whether these conditions could all hold at once.
pub data Hazard { name: Text, conditions: List<Condition> }

pub spec fn Hazard.fits(self, cell: Cell) -> Bool {
  @conditions.size >= 1
    and every condition in @conditions { condition.controller < cell.scripts.size }
}
