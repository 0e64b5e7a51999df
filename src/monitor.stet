// The rules that a monitor follows. It hears of its own controller's events, and of nothing else
// but the token. It reads no clock, and a timer only ever makes it repeat a packet.
//
// Each pass of the token has a higher hop number than the last. The sender repeats it until it's
// acknowledged, and the receiver takes each hop only once, so there's never a second token.
import ./history { History, Record }
import ./token { IntervalId, Token, Verdict }
import ./truth { Truth }

pub type Body = token(Token) | acknowledgment
pub data Packet { from: Size, to: Size, hop: Size, body: Body }

// Where the token is, as far as one monitor knows.
pub type Custody =
  | elsewhere
  | holding(Token)            // It's waiting for more of this controller's history.
  | passing(to: Size, Token)  // It was sent, and hasn't been acknowledged.
  | decided(Verdict)

// An interval that was ruled out, because it ended before `successor` began.
pub data Discard { interval: IntervalId, successor: IntervalId, hop: Size }

pub type Monitor {
  number: Size,
  pub readonly history: History = History.new(),
  pub readonly custody: Custody = :elsewhere,
  pub readonly hop: Size = 0,  // The latest that this monitor has taken or sent.

  // The reasons stay here, so that the token doesn't grow as it travels.
  pub readonly discards: List<Discard> = [],
}

pub spec fn Packet.agrees_with(self, truth: Truth) -> Bool {
  @body is not :token(token) or token.agrees_with(truth)
}

// Monitors agree with the truth from the start, and send only packets that do. No such packet makes
// one disagree, whenever and however often it comes. So no network fault can cause a wrong verdict.
pub spec fn Monitor.agrees_with(self, truth: Truth) -> Bool {
  match @custody {
    :elsewhere => true
    :holding(token) | :passing(_, token) => token.agrees_with(truth)
    :decided(verdict) => verdict.is_right(truth)
  }
}

pub spec fn Monitor.has_seen_part_of(self, truth: Truth) -> Bool {
  truth.extends(@number, @history)
}

// The first monitor starts with the token.
pub fn Monitor.new(number: Size, watched_count: Size, controller_count: Size) -> Monitor {
  claim every truth: Truth {
    if truth.has_shape(watched_count, controller_count) { result.agrees_with(truth) }
  }

  if number > 0 { return Monitor { number } }
  Monitor { number, custody: :holding(Token.new(watched_count, controller_count)) }
}

pub fn Monitor.on_record(edit self, take record: Record) -> List<Packet> {
  claim @hop >= old @hop
  claim (old @history).leads_to(@history) and @history.is_complete == (old record is :complete)
  claim every truth: Truth {
    if (old self).agrees_with(truth) and @has_seen_part_of(truth) {
      @agrees_with(truth) and every sent in result { sent.agrees_with(truth) }
    }
  }

  @history.add(record)
  @use_token()
}

pub fn Monitor.on_packet(edit self, take packet: Packet) -> List<Packet> {
  claim @history == old @history
  claim every truth: Truth {
    if (old self).agrees_with(truth)
        and @has_seen_part_of(truth)
        and (old packet).agrees_with(truth) {
      @agrees_with(truth) and every sent in result { sent.agrees_with(truth) }
    }
  }

  // A token's hop is remembered, so a repeated or late one changes nothing.
  claim @hop >= old @hop and if old packet.body is :token(_) { @hop >= old packet.hop }
  claim if old packet.body is :token(_) and old packet.hop <= old @hop { self == old self }

  Packet { from, hop, body, .. } = take packet
  :token(token) = take body else {
    if hop == @hop and @custody is :passing(_, _) { @custody = :elsewhere }
    return []
  }

  // A repeat is acknowledged too, since the first acknowledgment may have been lost.
  var packets: List<Packet> = [Packet { from: @number, to: from, hop, body: :acknowledgment }]
  if hop > @hop {
    @hop = hop
    @custody = :holding(token)
    packets.append(@use_token())
  }

  packets
}

// To be called a while after the token was sent on this hop. Sends it again, unless it's known to
// have arrived.
pub fn Monitor.on_timeout(self, hop: Size) -> List<Packet> {
  claim every truth: Truth {
    if @agrees_with(truth) {
      every sent in result { sent.agrees_with(truth) }
    }
  }

  if hop == @hop and @custody is :passing(to, token) {
    return [Packet { from: @number, to, hop, body: :token(token) }]
  }

  []
}

fn Monitor.use_token(edit self) -> List<Packet> {
  claim every truth: Truth {
    if (old self).agrees_with(truth) and @has_seen_part_of(truth) {
      @agrees_with(truth) and every sent in result { sent.agrees_with(truth) }
    }
  }

  :holding(held) = @custody else return []
  var token = copy held
  token.visit(@number, @history)
  @note_discards(token)

  match token.next() {
    :announce(verdict) => @custody = :decided(verdict)
    :visit(to) if to == @number => @custody = :holding(token)
    :visit(to) => {
      @hop += 1
      @custody = :passing(to, token)
      return [Packet { from: @number, to, hop: @hop, body: :token(token) }]
    }
  }

  []
}

fn Monitor.note_discards(edit self, token: Token) {
  seat = token.seats.get(@number) else return
  for index in @discards.size..seat.candidate {
    successor = seat.heard_by else panic("an interval was discarded that nobody had heard of")
    interval = IntervalId { controller: @number, index }
    @discards.push(Discard { interval, successor, hop: @hop })
  }
}
