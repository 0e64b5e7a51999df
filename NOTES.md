# Notes

## Open questions about the spec
None.

## Rules that must always hold
The first six hold for each hazard, even if several of its conditions are on one controller.

1. A reported overlap contains no interval that must have ended before another began.
2. If the completed histories permit an overlap, I'm shown the earliest one, and never an all clear.
3. I never get an all clear while any history is missing.
4. The messages shown with an all clear were really sent, and really rule out every combination.
5. Lost, repeated and late packets between monitors never change the verdict, as long as some get
   through.
6. A hazard only ever has one token, and it doesn't go round for ever. I'm left undecided only if a
   history is missing, or a link carries nothing at all.
7. A hazard's verdict and earliest overlap never depend on which other hazards are declared or
   checked, or in what order.
8. Exit code 0 means that every checked hazard is all clear.
9. A short receive, which has no `from`, only ever takes a message that has its label and was sent
   to its controller. No message is taken twice.
10. A file with short receives gets just what it would with their senders typed in.
11. A file with a zero byte, a byte of 255 or a misplaced `#` never gets a verdict.
12. An all clear always tells me of any messages that were never received, and its summary line
    tells me of its hazard's conditions that never came on.
13. Apart from those two additions, every other file that an earlier version accepted prints and
    exits as it did.

## Other rules
- An overlap that the records already show is reported, even if history is missing. An all clear
  needs the end of every history, even that of a controller that the hazard doesn't name.
- The earliest overlap is the one in which each condition's interval is as early in its controller's
  own history as in any other overlap. If there's an overlap at all, there's exactly one such.
- A full all clear is never shortened, and gives each discarded interval its own reason.
- Two conditions of one controller overlap only if one comes on while the other is on.
- A hazard's token starts at the monitor of its first condition. So `--unplug` hides an overlap only
  if the hazard names that controller and another. An all clear has to reach every monitor.
- In a hazard, every comma separates two conditions. A controller or a condition with a comma in its
  name can still be watched, but can't be listed.
- A hazard may have the same name as a controller. `--hazard all` names the one hazard of a file
  without hazard lines, and a name that's given twice is checked once.
- Reports list controllers in the order of their first `watch` lines, and then the relays, whichever
  hazard they're about.
- `--trace` prints one hazard's packets after another's, all before the summary or the report. It
  does so with `--brief` too.
- A line ends with LF or CR LF. Any other line break inside a line, such as a lone CR, is an error.
  That goes for a comment too, where it could hide an event. Extra CRs at the very end of a line
  count as part of its ending, so a `#` may come just before them.
- Only the monitors' packets are lost or duplicated. Controllers' messages are delayed and may
  overtake each other, and a controller's records reach its monitor late but in order.
- A controller that waits for a message that's never sent stops there, as in a deadlock or after a
  mistyped label. That's missing history, and not an error in the file, unless the receive is short
  and no line sends its label to its controller.
- Only `send` lines say who a short receive's sender is. All of them count, even one that's cut or
  never reached, and another receive's `from` doesn't.
- A short receive whose label has several senders is refused, even if long receives take all of the
  other senders' messages. Every receive of that label by that controller then needs its `from`.
- Senders are worked out once the whole file has been read, so any other mistake in it is reported
  first. Then the error names the first line in the file whose sender can't be worked out.
- A message that's sent and never received is allowed, and orders nothing. `Never received:` covers
  the whole file, even controllers that no checked hazard names. It's printed once, and doesn't
  change the exit code.
- A condition that's still on at `end` holds for ever. Without an `end`, it's trusted only as far as
  its controller's records go.
- Monitors never give up resending. The simulation stops only if no try could get through, as with
  `--unplug` or `--loss 100`, and the verdict is then undecided.
- The seed, and any loss below 100%, never change the verdict or the overlap. They may change which
  of several valid arguments an all clear gives.
- An all clear leaves out the discarded intervals that its argument doesn't depend on.
- `--cut NAME=N` loses everything after the Nth event, including an `end` that comes next. It counts
  all of the controller's events, whichever condition they switch. The controller itself carries on.
  If a name is cut twice, the earlier cut applies.
