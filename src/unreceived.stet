// Finds the messages that were sent and never received. They order nothing, but may be the only
// sign of a mistyped send, which moves each receive of its label on to a later one.
part of cell

pub data Send { message: Message, line: Int }

// Whether the cell has this send, and no receive of its message.
spec fn Cell.is_unreceived(self, send: Send) -> Bool {
  sent = Event { action: :send(send.message), line: send.line }
  @scripts.any(script => script.events.has(sent)) and every script in @scripts {
    every event in script.events { event.action != :receive(send.message) }
  }
}

// Returns the first unreceived send of each sender, label and receiver, in the file's order.
pub fn Cell.never_received(self) -> List<Send> {
  claim every listed in result { @is_unreceived(listed) }
  claim every send: Send {
    if @is_unreceived(send) {
      any listed in result {
        listed.message.route == send.message.route and listed.line <= send.line
      }
    }
  }

  claim every later, listed in result {
    every earlier in result[..later] {
      earlier.message.route != listed.message.route and earlier.line <= listed.line
    }
  }

  sends = @unreceived_sends().sorted_by(send => send.line)
  var routes = Set<Route>(), firsts = List<Send>()
  for at, send in sends {
    invariant every listed in firsts {
      routes.has(listed.message.route) and every later in sends[at..] { listed.line <= later.line }
    }

    invariant every route in routes {
      any listed in firsts { listed.message.route == route }
    }

    invariant every done in sends[..at] {
      any listed in firsts {
        listed.message.route == done.message.route and listed.line <= done.line
      }
    }

    if routes.add(send.message.route) { firsts.push(send) }
  }

  firsts
}

fn Cell.unreceived_sends(self) -> List<Send> {
  claim every send in result { @is_unreceived(send) }
  claim every send: Send {
    if @is_unreceived(send) { result.has(send) }
  }

  received = @received_messages()
  @scripts.flat_map(script => script.events.filter_map(event => {
    :send(message) = event.action else return none
    if received.has(message) { none } else { Send { message, line: event.line } }
  }))
}

fn Cell.received_messages(self) -> Set<Message> {
  claim every message: Message {
    result.has(message) == @scripts.any(script => receives(script.events, message))
  }

  var received = Set<Message>()
  for script in @scripts {
    spec before = received
    for at, event in script.events {
      invariant every message: Message {
        received.has(message) == (before.has(message) or receives(script.events[..at], message))
      }

      if event.action is :receive(message) { _ = received.add(message) }
    }
  }

  received
}

spec fn receives(events: [Event], message: Message) -> Bool {
  any event in events { event.action == :receive(message) }
}
