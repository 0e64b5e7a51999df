# Notes

## Rules that must always hold
The first six hold for each hazard, even if several of its conditions are on one controller.

1. A reported overlap contains no interval that must have ended before another began.
2. If the completed histories permit an overlap, I'm shown the earliest one, and never an all clear.
   That's the one overlap in which no condition's interval is later than in any other.
3. I never get an all clear while any history is missing, even that of a controller that the hazard
   doesn't name.
4. The messages shown with an all clear were really sent, and really rule out every combination.
5. The verdict and the earliest overlap never depend on the seed, or on lost, repeated and late
   packets, as long as some get through. Nor do they depend on which other hazards are declared or
   checked, or in what order.
6. A hazard only ever has one token, and it doesn't go round for ever. I'm left undecided only if a
   history is missing, or a link carries nothing at all.
7. Exit code 0 means that every checked hazard is all clear.
8. A file with short receives, which have no `from`, gets just what it would with their senders
   typed in. So each only takes a message that has its label and was sent to its controller, and no
   message is taken twice.
9. A file with a zero byte, a byte of 255 or a misplaced `#` never gets a verdict.
10. An all clear always tells me of any messages that were never received, and its summary line
    tells me of its hazard's conditions that never came on.

## Other rules
### Reading a file
- A line ends with LF or CR LF. Any other line break inside a line, such as a lone CR, is an error.
  That goes for a comment too, where it could hide an event. Extra CRs at the very end of a line
  count as part of its ending, so a `#` may come just before them.
- In a hazard, every comma separates two conditions. A controller or a condition with a comma in its
  name can still be watched, but can't be listed. A hazard may have the same name as a controller.
- Every `send` line counts toward a short receive's sender, even one that's never reached, or whose
  message a long receive takes. Another receive's `from` doesn't count. So if a label has several
  senders, every receive of it by that controller needs its `from`.
- Senders are worked out once the whole file has been read, so any other mistake in it is reported
  first.

### Histories
- Two conditions of one controller overlap only if one comes on while the other is on.
- A condition that's still on at `end` holds for ever. Without an `end`, it's trusted only as far as
  its controller's records go.
- A controller that waits for a message that's never sent stops there, as in a deadlock or after a
  mistyped label. Unless it's a short receive with no sender, that's missing history and no error.
- A message that's sent and never received is allowed, and orders nothing.
- `--cut NAME=N` loses everything after the Nth event, including an `end` that comes next. It counts
  all of the controller's events, whichever condition they switch. The controller itself carries on.
  If a name is cut twice, the earlier cut applies.

### The network
- Only the monitors' packets are lost or duplicated. Controllers' messages are delayed and may
  overtake each other, and a controller's records reach its monitor late but in order.
- Monitors never give up resending. The simulation stops only if no try could get through, as with
  `--unplug` or `--loss 100`.
- A hazard's token starts at the monitor of its first condition. So `--unplug` hides an overlap only
  if the hazard names that controller and another. An all clear has to reach every monitor.

### What's printed
- `--hazard all` names the one hazard of a file without hazard lines, and a name that's given twice
  is checked once.
- A full all clear gives its own reason for each discarded interval that its argument depends on,
  however many there are, and leaves out the rest. The seed and the losses may change which of
  several valid arguments it gives.
- Reports list controllers in the order of their first `watch` lines, and then the relays, whichever
  hazard they're about.
- `Never received:` covers the whole file, even controllers that no checked hazard names. It's
  printed once, and doesn't change the exit code.
- `--trace` prints one hazard's packets after another's, all before the summary or the report. It
  does so with `--brief` too.
