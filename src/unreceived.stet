// Finds the messages that were sent and never received. They order nothing, but may be the only
// sign of a mistyped send, which moves each receive of its label on to a later one.
part of cell

pub data Send { message: Message, line: Int }

fn Send.route(self) -> Route {
  Route { label: @message.label, from: @message.from, to: @message.to }
}

// Returns the first unreceived send of each sender, label and receiver, in the file's order.
pub fn Cell.never_received(self) -> List<Send> {
  var routes = Set<Route>(), firsts = List<Send>()
  for send in @unreceived_sends().sorted_by(send => send.line) {
    if routes.add(send.route()) { firsts.push(send) }
  }

  firsts
}

fn Cell.unreceived_sends(self) -> List<Send> {
  var received = Set<Message>(), sends = List<Send>()
  for script in @scripts {
    for event in script.events {
      if event.action is :receive(message) { _ = received.add(message) }
    }
  }

  for script in @scripts {
    for event in script.events {
      if event.action is :send(message) and not received.has(message) {
        sends.push(Send { message, line: event.line })
      }
    }
  }

  sends
}
