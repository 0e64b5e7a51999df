// Why there's always exactly one token, though copies of it may be all over the network.
part of simulation

// A monitor that passes the token on still has it until the receiver takes that hop.
pub spec fn has_token(monitors: [Monitor], number: Size) -> Bool {
  monitor = monitors.get(number) else return false
  match monitor.custody {
    :elsewhere => false
    :holding(_) | :decided(_) => true
    :passing(to, _) => to < monitors.size and monitors[to].hop < monitor.hop
  }
}

pub spec fn Simulation.has_one_token(self) -> Bool {
  any keeper in 0..@monitors.size { @is_kept_by(keeper) }
}

// Whether no monitor or packet has any trace of a token, as before a hazard's is started.
spec fn Simulation.has_no_token(self) -> Bool {
  every monitor in @monitors { monitor.custody is :elsewhere and monitor.hop == 0 }
    and every packet: Packet { not @network.is_pending(:packet(packet)) }
}

spec fn Simulation.is_kept_by(self, keeper: Size) -> Bool {
  keeper < @monitors.size
    and has_token(@monitors, keeper)
    and every number, monitor in @monitors {
      if number != keeper {
        not has_token(@monitors, number)
          and monitor.hop <= hops_taken(@monitors[keeper])
          and if monitor.custody is :passing(to, _) { to < @monitors.size }
      }
    }
    and every packet: Packet {
      if @network.is_pending(:packet(packet)) { is_in_turn(@monitors, keeper, packet) }
    }
}

spec fn hops_taken(keeper: Monitor) -> Int { keeper.hop - Int(keeper.custody is :passing(_, _)) }

// A packet is the keeper's present pass, or else it's about a hop that has already been taken.
spec fn is_in_turn(monitors: [Monitor], keeper: Size, packet: Packet) -> Bool {
  sender = monitors.get(keeper) else return false
  :token(token) = packet.body else return packet.hop <= hops_taken(sender)
  receiver = monitors.get(packet.to) else return false
  packet.hop <= min(receiver.hop, hops_taken(sender))
    or (packet.hop == sender.hop and sender.custody == :passing(packet.to, token))
}

spec fn Simulation.has_one_token_with(self, unsent: [Packet]) -> Bool {
  any keeper in 0..@monitors.size {
    @is_kept_by(keeper) and every packet in unsent { is_in_turn(@monitors, keeper, packet) }
  }
}

pub proof fn there_is_never_a_second_token(simulation: Simulation) {
  require simulation.has_one_token()

  claim any number in 0..simulation.monitors.size { has_token(simulation.monitors, number) }
  claim every first: Size {
    every second: Size {
      if has_token(simulation.monitors, first) and has_token(simulation.monitors, second) {
        first == second
      }
    }
  }
}
