// Why a run can't fall quiet while there's still something to be done.
part of simulation

// No monitor sits on the token with nothing to wait for, and one that's passing it on will try
// again, or is about to send it now.
spec fn Simulation.keeps_token_moving(self, unsent: [Packet]) -> Bool {
  every number in 0..@monitors.size { @keeps_moving_at(number, unsent) }
}

spec fn Simulation.keeps_moving_at(self, number: Size, unsent: [Packet]) -> Bool {
  monitor = @monitors.get(number) else return false
  match monitor.custody {
    :elsewhere | :decided(_) => true
    :holding(_) => not monitor.history.is_complete
    :passing(to, _) => @network.faults.sever(number, to)
      or @network.is_pending(:timeout(number, monitor.hop))
      or any packet in unsent {
        packet.body is :token(_)
          and packet.from == number
          and packet.to == to
          and packet.hop == monitor.hop
      }
  }
}
