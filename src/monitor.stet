// The rules that a monitor follows. It hears of its own controller's events, and of nothing else
// but the token. It reads no clock, and a timer only ever makes it repeat a packet.
//
// Each pass of the token has a higher hop number than the last. The sender repeats it until it's
// acknowledged, and the receiver takes each hop only once, so there's never a second token.
// proofs/one_token.stet proves that.
import ./cell { Cell, Hazard }
import ./history { History, Record }
import ./token { Discard, Token, Verdict, max_passes }

pub type Body = token(Token) | acknowledgment
pub data Packet { from: Size, to: Size, hop: Size, body: Body }

// Where the token is, as far as one monitor knows.
pub type Custody =
  | elsewhere
  | holding(Token)            // It's waiting for more of this controller's history.
  | passing(to: Size, Token)  // It was sent, and hasn't been acknowledged.
  | decided(Verdict)

pub type Monitor {
  pub readonly number: Size,
  pub readonly history: History = History.new(),
  pub readonly custody: Custody = :elsewhere,
  pub readonly hop: Size = 0,  // The latest that this monitor has taken or sent.

  // The reasons stay here, so that the token doesn't grow as it travels.
  pub readonly discards: List<Discard> = [],
}

pub spec fn Packet.agrees_with(self, cell: Cell, hazard: Hazard) -> Bool {
  @body is not :token(token) or is_on_course(token, cell, hazard, @to, @hop)
}

// The token is true, it's going where it's needed, and each of its hops has been of some use.
spec fn is_on_course(token: Token, cell: Cell, hazard: Hazard, to: Size, hop: Size) -> Bool {
  token.agrees_with(cell, hazard)
    and token.next(hazard) == :visit(to)
    and hop <= token.progress(cell, hazard)
}

// Monitors agree with their cell from the start, and send only packets that do. No such packet
// makes one disagree, whenever and however often it comes. So no network fault can cause a wrong
// verdict.
pub spec fn Monitor.agrees_with(self, cell: Cell, hazard: Hazard) -> Bool {
  @history.is_record_of(cell, @number)
    and @hop <= max_passes(cell, hazard)
    and every discard in @discards { discard.is_true(cell, hazard) }
    and match @custody {
      :elsewhere => true
      :holding(token) => is_on_course(token, cell, hazard, @number, @hop)
      :passing(to, token) => is_on_course(token, cell, hazard, to, @hop)
      :decided(verdict) => verdict.is_right(cell, hazard)
    }
}

// Whether the token here, or the all clear that came of it, takes a history to be complete.
pub spec fn Monitor.vouches_for(self, controller: Size) -> Bool {
  match @custody {
    :holding(token) | :passing(_, token) => token.vouches_for(controller)
    :decided(:all_clear(_)) => true
    :elsewhere | :decided(:overlap(_)) => false
  }
}

// A new monitor has no token. The simulation gives one to a single monitor, by `start_token`.
pub fn Monitor.new(number: Size) -> Monitor {
  claim every cell: Cell {
    every hazard: Hazard {
      if hazard.fits(cell) and number < cell.scripts.size { result.agrees_with(cell, hazard) }
    }
  }

  Monitor { number }
}

// Forgets all but its history, so that another hazard can be checked against that.
pub fn Monitor.forget_token(edit self) {
  @custody = :elsewhere
  @hop = 0
  @discards.clear()
}

// Takes a hazard's new token, and applies the history that it already has.
pub fn Monitor.start_token(edit self, hazard: Hazard, controller_count: Size) -> List<Packet> {
  @custody = :holding(Token.new(hazard, controller_count))
  @use_token(hazard)
}

pub fn Monitor.on_record(edit self, hazard: Hazard, take record: Record) -> List<Packet> {
  claim @hop >= old @hop
  claim @history.record_count() == (old @history).record_count() + 1
  claim @history.is_complete == (old record is :complete)
  claim every cell: Cell {
    if (old self).agrees_with(cell, hazard)
        and (old record).is_true(cell, @number, @history.record_count()) {
      @agrees_with(cell, hazard) and every sent in result { sent.agrees_with(cell, hazard) }
    }
  }

  @history.add(record)
  @use_token(hazard)
}

pub fn Monitor.on_packet(edit self, hazard: Hazard, take packet: Packet) -> List<Packet> {
  claim @history == old @history
  claim every cell: Cell {
    if (old self).agrees_with(cell, hazard)
        and (old packet).agrees_with(cell, hazard)
        and old packet.to == @number {
      @agrees_with(cell, hazard) and every sent in result { sent.agrees_with(cell, hazard) }
    }
  }

  // A token's hop is remembered, so a repeated or late one changes nothing.
  claim @hop >= old @hop and if old packet.body is :token(_) { @hop >= old packet.hop }
  claim if old packet.body is :token(_) and old packet.hop <= old @hop { self == old self }

  Packet { from, hop, body, .. } = take packet
  :token(token) = take body else {
    if hop == @hop and @custody is :passing(_, _) { @custody = :elsewhere }
    return []
  }

  // A repeat is acknowledged too, since the first acknowledgment may have been lost.
  var packets: List<Packet> = [Packet { from: @number, to: from, hop, body: :acknowledgment }]
  if hop > @hop {
    @hop = hop
    @custody = :holding(token)
    packets.append(@use_token(hazard))
  }

  packets
}

// To be called a while after the token was sent on this hop. Sends it again, unless it's known to
// have arrived.
pub fn Monitor.on_timeout(self, hop: Size) -> List<Packet> {
  claim every cell: Cell {
    every hazard: Hazard {
      if @agrees_with(cell, hazard) {
        every sent in result { sent.agrees_with(cell, hazard) }
      }
    }
  }

  if hop == @hop and @custody is :passing(to, token) {
    return [Packet { from: @number, to, hop, body: :token(token) }]
  }

  []
}

fn Monitor.use_token(edit self, hazard: Hazard) -> List<Packet> {
  claim every cell: Cell {
    if (old self).agrees_with(cell, hazard) {
      @agrees_with(cell, hazard) and every sent in result { sent.agrees_with(cell, hazard) }
    }
  }

  // A monitor only ever vouches for its own history, and only once that's complete.
  claim every cell: Cell {
    every peer in 0..cell.scripts.size {
      if (old self).agrees_with(cell, hazard) and @vouches_for(peer) {
        (old self).vouches_for(peer) or (peer == @number and @history.is_complete)
      }
    }
  }

  :holding(held) = @custody else return []
  var token = copy held
  @discards.append(token.visit(hazard, @number, @history, @hop))

  match token.next(hazard) {
    :announce(verdict) => @custody = :decided(verdict)
    :visit(to) if to == @number => @custody = :holding(token)
    :visit(to) => {
      @hop += 1
      @custody = :passing(to, token)
      return [Packet { from: @number, to, hop: @hop, body: :token(token) }]
    }
  }

  []
}
