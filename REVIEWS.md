# Reviews

## 2027-01-07, after short receives were added
**No bug found.**

### What I tried
- 20,000 random cells, against a separate model that keeps each event's ancestors as a set. They had
  relays, several conditions and hazards, reused labels, mixed lines, names such as `from` and `end`,
  deadlocks, missing ends, cuts, and losses up to 95%. Summaries, exit codes and the line numbers of
  an all clear's messages all agreed. With short receives, each printed just what its long form did,
  trace included, or was refused at the right line.
- Each example cut short at every byte. None was all clear before its last `end`.
- A byte order mark, CR LF, Latin-1 in a comment, invisible characters, an empty file, declarations
  repeated after the events, a link, a pipe, the program's own output, a full disk, and options at
  and past their limits.
- A million events as rings, stars, long chains of relays, one burst of messages, and 1,000
  conditions on one controller. With `--brief`, each took under 3 seconds with up to 300 controllers.
  The short form was as quick as the long one.

### For the owner to decide
Each of these follows README.md, NOTES.md or the ticket, but could hurt a user. In the inputs, `/`
separates lines.

1. **A `#` inside a line silently changes the question.** It begins a comment even in the middle of
   a word, and what's left is often a valid line. Should a `#` that touches a word or a digit be
   refused?
   - `watch a x / watch b y / relay c / a: on / a: off / a: send go to b / a: end /
     b: receive go#2 from c / b: on / b: end / c: end` is ALL CLEAR, exit 0. The receive is read as
     the short `receive go`, and takes a's message, though it names c. Only the short form makes
     that line valid. It takes a send of plain `go`, since `send go#2 to b` is refused.
   - After `watch arm axis #1 moving` and `watch door open`, the line
     `hazard h: arm axis #1 moving, door open` loses the door. So it reports an overlap of
     `arm axis #1` alone, even where messages keep the two apart.
2. **If the real sender's `send` line is lost, a short receive can take another's message.**
   `watch clamp open / watch left moving / relay plc / clamp: send go to left / clamp: on /
   clamp: off / clamp: send closed to plc / clamp: end / plc: receive closed / left: receive go /
   left: on / left: end` reports an overlap, exit 1. Suppose that plc's log lost
   `plc: send go to left` and its `end`. Then the receive with `from plc` is undecided, and the whole
   log with it is all clear. This can raise a false alarm, but no all clear while an `end` is missing.
   If no other controller sends the label, the file exits with 2, even where the records already show
   an overlap.
3. **A label with two senders can't be short at all** (the open question in NOTES.md). This comes up
   in examples/safe.cell. With `plc: receive parked from left` typed in, the next line's
   `plc: receive parked` is still refused, though only right's message is left. Each run names just
   one such line.
4. **A full report is slow with many hazards.** For 25 robots, a hazard for each of their 300 pairs,
   and a million events, `--brief` took 0.7 seconds. The full report, of only 250 KB, took 80 seconds,
   and printed nothing until the end.
5. **Memory has no limit.** A million events took 1.3 GB among 300 controllers, and 4 GB among 1,000.
   A full all clear is also held in memory: 500,000 intervals before one chain of 29 messages printed
   1 GB, and took 2 GB.

## 2027-01-07, a second look at the same program
**No bug found.**

### What I tried
- 10,000 random cells, against a separate model that visits every state. They mixed `--unplug`,
  `--loss 100`, `--cut` and `--hazard`, and each ran brief, in full and traced. Verdicts and exit
  codes agreed. Each overlap's pauses could be reached, each all clear's reasons were true and ruled
  out every combination, and the `Token:` line's counts matched the trace.
- The same cells, and a damaged copy of each, on a build from before short receives (d38f7cd). Every
  file that it accepted printed the same bytes now.
- Options before the file, repeated and malformed, odd file names, UTF-16, and a file joined to
  itself. Closed streams, non-blocking pipes, and input that comes a byte at a time. Signals while it
  read, worked or printed stopped it at once, and never with a verdict's exit code.
- With `--brief`, 44,850 hazards among 300 controllers took 7 seconds, and 20,000 conditions on one
  controller, with a million events, took 1. In full, 10,000 controllers took under 2, and a million
  events at 99% loss took 3.

### For the owner to decide
The five above are still open. Each of these follows README.md, NOTES.md or the ticket too, but gives
**ALL CLEAR, exit 0, with no warning**, where the real cell could overlap.

6. **A short receive gives a false all clear if its real sender's log was left out.** README.md and
   item 2 warn only of a false overlap. Take `watch clamp open / watch arm moving / clamp: on /
   clamp: off / clamp: send go to arm / clamp: end / arm: receive go / arm: on / arm: end`, where the
   arm's `go` really came from an operator's panel. With the panel's log added and `from panel`, it's
   an overlap. With just `from panel`, it's refused. The short form can't tell that anyone is missing.
   Should README.md say that every sender has to be in the file?
7. **Damage that begins in a comment can erase events.** A power cut can leave a run of zero bytes in
   a log. That's refused anywhere but in a comment. `watch a x / watch b y / a: on / a: off /
   a: send go to b / # cycle 2 / a: on / a: off / a: end / b: receive go / b: on / b: end` is an
   overlap. With zeros in place of everything from `cycle` through the second `a: off`, it's all
   clear. Should a zero byte in a comment be refused, as a lone CR is?
8. **One mistyped `send` of a repeated label moves each receive on to a later send.**
   `watch a x / watch b y / a: send go to b / a: on / a: off / a: send go to b / a: end /
   b: receive go from a / b: on / b: end` is an overlap. It's all clear if the first send is lost,
   says `Go`, or has a zero-width space after `go`. This needs a last send that's never received,
   since otherwise the history stops short. Should an all clear mention unreceived messages?
9. **A condition that never comes on clears its hazard, and `--brief` doesn't say so.**
   `watch a x / watch b y / a: on / a: end / b: on y / b: end` is an overlap. Add `watch b z`, for a
   signal that was never logged, and it prints just `all: ALL CLEAR`. Only the full report says that
   there's no interval of `b z`. Should the summary say it too?
