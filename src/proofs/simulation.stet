// What's true of a whole simulation between one occurrence and the next.
part of simulation

// All that holds while these packets are still to be handed to the network.
spec fn Simulation.is_ready_to_send(self, cell: Cell, unsent: [Packet]) -> Bool {
  @agrees_with(cell)
    and every packet in unsent { could_send(@monitors, cell, @hazard, packet) }
    and @has_one_token_with(unsent)
    and every number in 0..@monitors.size { @keeps_token_moving(number, unsent) }
    and @keeps_controllers_moving(cell, none)
}

// The same, just after an occurrence has been taken off the schedule.
spec fn Simulation.is_ready_to_handle(self, cell: Cell, occurrence: Occurrence) -> Bool {
  @agrees_with(cell)
    and @allows(cell, occurrence)
    and any keeper in 0..@monitors.size {
      @is_kept_by(keeper)
        and if occurrence is :packet(packet) { is_in_turn(@monitors, keeper, packet) }
    }
    and every number, monitor in @monitors {
      @keeps_token_moving(number, [])
        or (occurrence == :timeout(number, monitor.hop) and monitor.custody is :passing(_, _))
    }
    and @keeps_controllers_moving(cell, occurrence)
}

spec fn Simulation.has_settings(self, hazard: Hazard, faults: Faults, cuts: Cuts) -> Bool {
  identical(@hazard, hazard) and identical(@network.faults, faults) and identical(@cuts, cuts)
}

pub spec fn Simulation.agrees_with(self, cell: Cell) -> Bool {
  @hazard.fits(cell)
    and @controllers.size == cell.scripts.size
    and @monitors.size == cell.scripts.size
    and @undelivered_records.size == cell.scripts.size
    and all_follow(@controllers, cell)
    and every number, monitor in @monitors {
      monitor.number == number and monitor.agrees_with(cell, @hazard)
    }
    and knows_only_the_past(@controllers)
    and vouches_truly(@monitors)
    and every number in 0..cell.scripts.size { @passes_on_records(cell, number) }
    and every occurrence: Occurrence {
      if @network.is_pending(occurrence) { @allows(cell, occurrence) }
    }
}

// No controller has news of an event that hasn't happened yet.
spec fn knows_only_the_past(controllers: [Controller]) -> Bool {
  every controller in controllers {
    every peer in 0..controllers.size {
      controller.knows_at_most(peer, controllers[peer].event_count())
    }
  }
}

spec fn vouches_truly(monitors: [Monitor]) -> Bool {
  every monitor in monitors {
    every peer in 0..monitors.size {
      if monitor.vouches_for(peer) { monitors[peer].history.is_complete }
    }
  }
}

// Until it's cut off, a monitor gets each of its own controller's records once, and in order.
spec fn Simulation.passes_on_records(self, cell: Cell, number: Size) -> Bool {
  require number < @controllers.size, number < @monitors.size, number < @undelivered_records.size

  records = @undelivered_records[number].items()
  history = @monitors[number].history
  taken = @controllers[number].record_count() - records.size
  (history.record_count() == taken
      or (@cuts.get(number) is some(cut) and history.event_count >= cut))
    and (@cuts.get(number) is not some(limit) or history.record_count() <= limit)
    and every at, record in records { record.is_true(cell, number, taken + at + 1) }
}

// Whether this could be on its way.
spec fn Simulation.allows(self, cell: Cell, occurrence: Occurrence) -> Bool {
  match occurrence {
    :envelope(envelope) => envelope.is_true(cell) and every peer in 0..@controllers.size {
      envelope.stamp.heard_of(peer) <= @controllers[peer].event_count()
    }
    :packet(packet) => could_send(@monitors, cell, @hazard, packet)
    :step(_) | :record(_) | :timeout(_, _) => true
  }
}

spec fn could_send(monitors: [Monitor], cell: Cell, hazard: Hazard, packet: Packet) -> Bool {
  packet.agrees_with(cell, hazard) and every peer in 0..monitors.size {
    if packet.body is :token(token) and token.vouches_for(peer) {
      monitors[peer].history.is_complete
    }
  }
}
