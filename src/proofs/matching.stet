// What holds of the tables that are kept while messages are matched.
part of parser

// Whether each of a script's messages has been counted, so that the next one's number is new.
spec fn is_all_counted(
  script: Script,
  sends: Map<Route, Size>,
  receives: Map<Route, Size>,
) -> Bool {
  every event in script.events {
    match event.action {
      :on(_) | :off(_) => true
      :send(message) => is_counted(message, sends)
      :receive(message) => is_counted(message, receives)
    }
  }
}

spec fn is_counted(message: Message, counts: Map<Route, Size>) -> Bool {
  counts.get(message.route) is some(count) and message.repeat < count
}

spec fn is_right_sender(sender: Sender?, entries: [Entry], address: Address) -> Bool {
  Address { label, to } = address
  match sender {
    none => every entry in entries { entry.action != :send(label, to) }
    some(:only(from)) => is_only_sender(entries, from, label, to)
    some(:several) => any first in entries {
      any second in entries {
        first.action == :send(label, to)
          and second.action == first.action
          and first.controller != second.controller
      }
    }
  }
}
