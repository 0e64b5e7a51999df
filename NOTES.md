# Notes

## Open questions about the spec
- **What if history is missing, but the part that's there already shows an overlap?** The overlap is
  reported, since no later event could take it back or make another one earlier. Calling it
  undecided would hide a known hazard. But the spec says "Missing history produces an undecided
  verdict", and the report doesn't mention that any is missing. Should it be undecided, with the
  overlap shown as well?
- **What if history is missing, but the part that's there already rules every overlap out?** The
  verdict is undecided, as the spec says "never an all clear". That goes for a controller that only
  relays messages, too.
- **What is "earliest", with no clock to trust?** It's the overlap in which every controller's
  interval is as early in its own history as in any other overlap. If there's an overlap at all,
  there's exactly one such.
- **Should a long all clear be shortened?** It gives each discarded interval its own chain of
  messages, even where one chain rules out many. A million events can print 30 MB, and 100,000
  intervals behind a chain of 99 messages print over 600 MB.

## Rules that must always hold
1. A reported overlap contains no interval that must have ended before another began.
2. If the completed histories permit an overlap, I'm shown the earliest one, and never an all clear.
3. I never get an all clear while any history is missing.
4. The messages shown with an all clear were really sent, and really rule out every combination.
5. Lost, repeated and late packets between monitors never change the verdict, as long as some get
   through.
6. There's only ever one token, and it doesn't go round for ever. I'm left undecided only if a
   history is missing, or a link carries nothing at all.

## Other rules
- A line ends with LF or CR LF. Any other line break inside a line, such as a lone CR, is an error.
  That goes for a comment too, where it could hide an event.
- Only the monitors' packets are lost or duplicated. Controllers' messages are delayed and may
  overtake each other, and a controller's records reach its monitor late but in order.
- A controller that waits for a message that's never sent stops there, as in a deadlock or after a
  mistyped label. That's missing history, and not an error in the file.
- A message that's sent and never received is allowed, and orders nothing.
- A condition that's still on at `end` holds for ever. Without an `end`, it's trusted only as far as
  its controller's records go.
- Monitors never give up resending. The simulation stops only if no try could get through, as with
  `--unplug` or `--loss 100`, and the verdict is then undecided.
- The seed, and any loss below 100%, never change the verdict or the overlap. They may change which
  of several valid arguments an all clear gives.
- An all clear leaves out the discarded intervals that its argument doesn't depend on.
- `--cut NAME=N` loses everything after the Nth event, including an `end` that comes next. The
  controller itself carries on. If a name is cut twice, the earlier cut applies.
