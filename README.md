# Could They Have Overlapped

This command is for engineers who need to know whether a robot cell's messages really keep a clamp
from being open while a robot moves. It takes each controller's events, and says whether their
conditions could have held at once, under any timing. It trusts no clock, only the order that
messages force.

It simulates the controllers, which keep vector clocks, and a monitor beside each. The monitors pass
a token over a lossy network, and it discards intervals that ended before another began. An
*interval* runs from a condition's `on` to its `off`.

## A first check
This is all of examples/handover.cell. The clamp opens, closes and tells the arm, which waits for
that message before it moves.

    watch clamp open
    watch arm moving
    clamp: on
    clamp: off
    clamp: send closed to arm
    clamp: end
    arm: receive closed from clamp
    arm: on
    arm: end

Build the program, and give it the file:

    stet build
    tmp/main examples/handover.cell

It prints the message that keeps the two conditions apart, with the lines of the file that show it:

    ALL CLEAR: these can't all hold at once: clamp open, arm moving.
      clamp open #1 (lines 3-4) ended before arm moving #1 (from line 8) began:
        clamp -> arm: closed (sent at line 5, received at line 7)
    There is no other interval of clamp open.
    Token: 3 passes, 1 resend, 2 packets lost.

`clamp open #1` is that condition's first interval. An interval that ended before another began also
ended before that condition's later ones. The last line counts the monitors' own traffic.

If you swap lines 4 and 5, the clamp tells the arm before it has closed. The verdict is then
`POSSIBLE OVERLAP`, with the earliest overlap and how to reach it. If you instead delete the last
line, the arm's history is incomplete, and the verdict is `UNDECIDED`.

The command exits with 1 if it finds a possible overlap, else 3 if anything is undecided, else 0.
An error exits with 2, and names the line if one was refused.

## Describing a cell
Declare the controllers and any hazards, and then list the events. Only the order of one
controller's own events matters. Names and labels are single words, and a condition may be several.

| Line | Meaning |
|-|-|
| `watch clamp open` | `clamp` is a controller, with a condition called `open` that starts off. It may have several. |
| `relay plc` | `plc` is a controller that has no condition. |
| `hazard pinch: clamp open, left moving` | These mustn't all hold at once. It comes after their `watch` lines. |
| `clamp: on open`, `clamp: off open` | The condition begins, or ends. |
| `clamp: on`, `clamp: off` | It means the same, if the controller has only one condition. |
| `clamp: send closed to plc` | It sends a message, and carries on without waiting. |
| `plc: receive closed from clamp` | It waits for the next message with that label and sender. |
| `plc: receive closed` | It means the same, if only one controller sends `closed` to `plc`. |
| `clamp: end` | Its history is complete. Without this line, the rest counts as missing. |

A line that begins with `#`, after any spaces or tabs, is a comment. So is the rest of any other line
from its first `#`, which needs a space or tab before it, and one of those or the line's end after
it. So `a: on # axis #1` is fine, but `receive go#2` and `axis #1 moving` are refused.

A comment needn't be UTF-8. But a zero byte or a byte of 255 is refused even there, since a power cut
can leave a run of them in place of events.

A short receive, with no `from`, gets its sender from the `send` lines, wherever they are in the
file and whatever `--cut` loses. It's then just as if you had typed the sender in, so the two forms
can be mixed. If no controller sends that label to the receiver, or several do, the first such line
is refused. Give that one its `from`.

## Several hazards
A hazard is a named list of conditions. Each hazard gets its own token and verdict. A file without
`hazard` lines has one, `all`, of every condition. A file with them gets a summary, and then each
hazard's full report. `--brief` prints only the summary, which suits a long log. This command checks
a cell that has three hazards:

    tmp/main examples/turns.cell --brief

    crash: ALL CLEAR
    drop: ALL CLEAR
    pinch: POSSIBLE OVERLAP: clamp open #2 (from line 13), right moving #1 (lines 24-25)

If any history is missing, the summary ends by saying which, and no hazard is all clear.
`--hazard crash --hazard drop` checks only those two, and the exit code is then only about them.

## Trying faults
`--help` lists the options. These commands try some of them on a cell with two robots and a relay:

    tmp/main examples/hasty.cell --trace --loss 40  # It shows each packet, loss and resend.
    tmp/main examples/safe.cell --cut clamp=1       # The clamp's records stop early.
    tmp/main examples/safe.cell --unplug right      # A monitor can't be reached.

The last two are undecided. In a trace, `token 3 [#2 #1 #1]` is the token's third pass, with the
interval that it's considering for each condition, and `got 3` acknowledges it. With `hazard` lines,
each line of a trace begins with its hazard's name.

## When to doubt an all clear
An all clear is about the histories in the file, and not about others that the controllers might
produce.

A signal that was never logged clears every hazard that has it. So in the summary, an all clear lists
its hazard's conditions that never come on, in the hazard's order:

    all: ALL CLEAR (never on: b z, a w)

One mistyped `send` moves each receive of its label on to a later send, which can make an overlap
look safe. So if a checked hazard is all clear and any message is never received, the summary ends
with a warning. With no summary, it follows the report's `Token:` line.

    Never received:
      a -> b: Go (sent at line 3)

Each sender, label and receiver gets one line, for its first unreceived send, in the file's order.

The file can't show what was left out of it, so these may give no warning:
- **Short receives need every sender's log.** If the real sender's log or its `send` line is left
  out, and another controller sends the same label to that receiver, a short receive takes the
  other's message. That can give a false all clear, or an overlap that the whole log would rule out.
  Write its `from` if you aren't sure, and a missing controller is refused.
- **An all clear from a log that has silently lost lines can be false too.** A lost `on` and `off`
  hide an interval, and a lost `send` moves the receives of its label on to later ones.

## What's proved
The proofs are about the events and messages in the file. A *state* says how far each controller has
got, and they consider every state in which no controller has received a message that hasn't been
sent. One interval *must end before* another begins if it has ended in every state where the other
has begun. The definitions are in src/states.stet.

This is proved of reading a file, and of matching its sends and receives:
- **A line with a zero byte, a byte of 255 or a misplaced `#` is refused,** and one refused line
  refuses the whole file. No other line is said to have a misplaced `#`.
- **A short receive waits for a message that's meant for it.** The message has the receive's label,
  is addressed to its controller, and is from the only controller with a line that sends that label
  there. No two receives, short or long, wait for the same message.
- **A short receive is refused unless the file shows exactly one sender.** The first such line is the
  one that's named, and matching refuses nothing else.

This is proved of the messages that are found for the `Never received:` list:
- **None is left out, and none was received.** Each sender, label and receiver with an unreceived
  send appears once, with the first such line, and they're in order of those lines.

This is proved of each hazard's run, for any cell that has been read, with any number of conditions
on a controller, any cuts, any order of events, and however the monitors' packets are lost, repeated
or delayed:
- **An overlap fits the messages, and is the earliest.** None of its intervals must end before
  another begins, and no overlap has an earlier interval of any condition. All of its conditions
  hold at the places where the controllers are to pause. That stays true whatever `--cut` loses.
- **An all clear is safe.** There's no state in which all of its conditions hold. It's only given
  once every monitor has heard its controller's `end`, and no monitor hears anything past its cut.
- **Other hazards can't change an answer.** Any two runs that decide a hazard agree on whether it's
  all clear, and on its earliest overlap.
- **The exit code agrees.** If it's 0, every checked hazard is safe and the cell has every `end`. If
  it's 1, a checked hazard has an overlap.
- **The clocks are exact.** Each counts all the events that messages force to come first, and no
  others. Each monitor's intervals are its own controller's.
- **The hazard always has exactly one token,** and the outcome is read from the monitor that has it.
  A repeated token changes nothing.
- **The token can't go round for ever.** Not counting resends, it makes at most one pass for each
  event of each condition's controller, plus one for each condition, one for each controller and one
  more.
- **A run that ends has a verdict, or a cause for having none.** Either the token is at a monitor
  whose history is incomplete, or its next link is unplugged or loses everything. A history is only
  incomplete if it was cut, has no `end`, or stops at a message that was never sent.
- **An all clear's reasons are true.** Where it says that one interval ended before another began,
  that must be so. If they're on different controllers, the messages that it gives are in the cell,
  and form a chain. The first is sent after that end, each receiver sends the next one only after
  receiving its own, and the last is received before that beginning.
- **An all clear's `never on` list is exact.** A condition of the hazard is in it just if the cell has
  no `on` for it.

## What's only tested
The proofs don't cover printing, or the rest of reading text. Nor do they say that the program never
panics or runs out of memory. These things are only tested, mostly on thousands of random cells,
against a model that visits every state that a cell could be in and has no vector clocks:
- A file is read as it was written, with the nth receive of a label taking its nth send, and an
  error names the right line. The options set the faults and cuts that they name.
- A file with short receives prints just what it would with their senders typed in.
- A run ends, even at 99% loss, and exits with the code for its verdicts, or 2 for an error. Ending
  takes a resend getting through by chance, so no proof says that it does.
- An overlap's pauses can be reached, even in a cell that deadlocks later. The proofs also count
  states that a deadlock, where controllers wait for each other, would keep the cell from reaching.
  That can't make an all clear wrong.
- With history missing, an overlap that the records already show is reported.
- With history missing or a link dead, whether a hazard is decided at all doesn't depend on the
  other hazards.
- The printed words and line numbers match the verdict, its pauses and its reasons. A summary or an
  undecided report says which histories are missing, and why.
- The `Never received:` list is printed with every all clear, and the `never on` list has the right
  order and wording.

Two more rules are checked as the program runs, and it stops if one is broken. That no file can
cause this is only tested.
- An all clear's reasons rule out every combination. That's checked before each is printed, and the
  check is proved to be enough.
- A condition goes on and off in turn, and the clock never goes back from one interval to its next.

## Time and memory
A million events among three controllers take about 2 seconds and 300 MB. Memory grows with the
number of events times the number of controllers. `--brief` runs the controllers only once, so ten
hazards take up to about twice as long as one, unless a high `--loss` slows each token. With a full
report or a trace, each hazard has a whole run of its own.

## Working on it
`stet prove --thorough` proves the claims, and `stet test --thorough --scripts` runs the tests. The
tests of the whole command are in src/command/, with a file for each subject. NOTES.md has the rules
that must always hold, and the finer ones that this page leaves out.
