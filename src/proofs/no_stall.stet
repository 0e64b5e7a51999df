// Why a run can't fall quiet while there's still something to be done.
part of simulation

// No monitor sits on the token with nothing to wait for, and one that's passing it on will try
// again, or is about to send it now.
spec fn Simulation.keeps_token_moving(self, number: Size, unsent: [Packet]) -> Bool {
  monitor = @monitors.get(number) else return false
  match monitor.custody {
    :elsewhere | :decided(_) => true
    :holding(_) => not monitor.history.is_complete
    :passing(to, _) => @network.faults.sever(number, to)
      or @network.is_pending(:timeout(number, monitor.hop))
      or any packet in unsent {
        packet.body is :token(_)
          and packet.from == number
          and packet.to == to
          and packet.hop == monitor.hop
      }
  }
}

// Every record, step and message that's due is on the schedule, apart from the one being handled.
spec fn Simulation.keeps_controllers_moving(self, cell: Cell, handling: Occurrence?) -> Bool {
  every number, records in @undelivered_records {
    records.size == @network.records_due(number) + Int(handling == :record(number))
  }
    and every number, controller in @controllers {
      controller.is_idle(cell) or @network.is_pending(:step(number)) or handling == :step(number)
    }
    and every message: Message {
      if @controllers.get(message.route.from) is some(sender)
          and @controllers.get(message.route.to) is some(receiver)
          and cell.has_sent(message, sender.event_count()) {
        receiver.has_got(cell, message) or any envelope: Envelope {
          envelope.message == message
            and (@network.is_pending(:envelope(envelope)) or handling == :envelope(envelope))
        }
      }
    }
}

// Whether nothing more can happen.
pub spec fn Simulation.is_over(self, cell: Cell) -> Bool {
  @is_ready_to_send(cell, [])
    and every occurrence: Occurrence { not @network.is_pending(occurrence) }
    and every number: Size { @network.records_due(number) == 0 }
}

proof fn nothing_is_left_undone(simulation: Simulation, cell: Cell) {
  require simulation.is_over(cell)

  claim every number, monitor in simulation.monitors {
    if monitor.custody is :passing(to, _) { simulation.network.faults.sever(number, to) }
  }

  claim every number, monitor in simulation.monitors {
    monitor.history.is_complete
      or simulation.explains_missing_history(cell, simulation.cuts, number)
  }
}
