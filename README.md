# Could They Have Overlapped

Do a robot cell's messages really keep a clamp from being open while two robots move? This command
takes each controller's events, and says whether their conditions could have held at once, under any
timing. It trusts no clock, only the order that messages force.

It simulates the controllers, which keep vector clocks, and a monitor beside each. The monitors pass
a token over a lossy network, and it discards intervals that ended before another began.

    stet build
    tmp/main examples/safe.cell

    ALL CLEAR: these can't all hold at once: clamp open, left moving, right moving.
      clamp open #1 (lines 7-8) ended before left moving #1 (lines 24-25) began:
        clamp -> plc: closed (sent at line 9, received at line 15)
        plc -> left: go (sent at line 16, received at line 23)
      right moving #1 (lines 30-31) ended before clamp open #2 (lines 11-12) began:
        right -> plc: parked (sent at line 32, received at line 19)
        plc -> clamp: release (sent at line 20, received at line 10)
    There is no other interval of right moving.
    Token: 6 passes, 1 resend, 1 packet lost.

An interval that ended before another began also ended before that condition's later ones. An all
clear is about the histories in the file, and not about others that the controllers might produce.

    tmp/main examples/hasty.cell                    # the earliest overlap, and how to reach it
    tmp/main examples/hasty.cell --trace --loss 40  # each packet, with the losses and resends
    tmp/main examples/safe.cell --cut clamp=1       # undecided: the clamp's records stop early
    tmp/main examples/safe.cell --unplug right      # undecided: a monitor can't be reached

`--help` lists the options. In a trace, `token 3 [#2 #1 #1]` is the token's third pass, with the
interval that it's considering for each condition, and `got 3` acknowledges it.

## Several hazards
A hazard is a named list of conditions that mustn't all hold at once, and each gets its own token
and verdict. A file without `hazard` lines has one, `all`, of every condition. examples/turns.cell
has three:

    watch clamp open
    watch left moving
    watch left gripper open
    watch right moving
    hazard crash: left moving, right moving
    hazard drop: left moving, left gripper open
    hazard pinch: clamp open, right moving

`--brief` prints only the summary, which suits a long log:

    tmp/main examples/turns.cell --brief

    crash: ALL CLEAR
    drop: ALL CLEAR
    pinch: POSSIBLE OVERLAP: clamp open #2 (from line 13), right moving #1 (lines 24-25)

If any history is missing, the summary ends by saying which, and no hazard is all clear. Without
`--brief`, each hazard's full report follows the summary. `--hazard crash --hazard drop` checks only
those two. With `hazard` lines, each line of a trace begins with its hazard's name.

The command exits with 1 if any checked hazard has a possible overlap, else 3 if any is undecided,
else 0. An error exits with 2.

## When to doubt an all clear
A signal that was never logged clears every hazard that has it. So in the summary, an all clear lists
its hazard's conditions that never come on, in the hazard's order:

    all: ALL CLEAR (never on: b z, a w)

One mistyped `send` moves each receive of its label on to a later send, which can make an overlap
look safe. So if a checked hazard is all clear and any message is never received, the summary ends
with a warning. With no summary, it follows the report's `Token:` line.

    Never received:
      a -> b: Go (sent at line 3)

Each sender, label and receiver gets one line, for its first unreceived send, in the file's order.

The file can't show what was left out of it, so these may give no warning:
- **Short receives need every sender's log, or an all clear can be false.** If the real sender's log
  is left out, and another controller sends the same label to that receiver, a short receive takes
  the other's message. Write its `from` if you aren't sure, and a missing controller is refused.
- **An all clear from a log that has silently lost lines can be false too.** A lost `on` and `off`
  hide an interval, and a lost `send` moves the receives of its label on to later ones.

## Describing a cell
Declare the controllers and any hazards, and then list the events. Only the order of one
controller's own events matters. Names and labels are single words, and a condition may be several.

| Line | Meaning |
|-|-|
| `watch clamp open` | `clamp` is a controller, with a condition called `open` that starts off. It may have several. |
| `relay plc` | `plc` is a controller that has no condition. |
| `hazard pinch: clamp open, left moving` | Could these hold at once? It comes after their `watch` lines. |
| `clamp: on open`, `clamp: off open` | The condition begins, or ends. |
| `clamp: on`, `clamp: off` | The same, if the controller has only one condition. |
| `clamp: send closed to plc` | It sends a message, and carries on without waiting. |
| `plc: receive closed from clamp` | It waits for the next message with that label and sender. |
| `plc: receive closed` | The same, if only one controller sends `closed` to `plc`. |
| `clamp: end` | Its history is complete. Without this line, the rest counts as missing. |

A line that begins with `#`, after any spaces or tabs, is a comment. So is the rest of any other line
from its first `#`, which needs a space or tab before it, and one of those or the line's end after
it. So `a: on # axis #1` is fine, but `receive go#2` and `axis #1 moving` are refused.

A comment needn't be UTF-8. But a zero byte or a byte of 255 is refused even there, since a power cut
can leave a run of them in place of events. A refused line is named, and the command exits with 2.

A short receive, with no `from`, gets its sender from the `send` lines, wherever they are in the
file and whatever `--cut` loses. It's then just as if you had typed the sender in, so the two forms
can be mixed. If no controller sends that label to the receiver, or several do, the command exits
with 2 and names the first such line. Give that one its `from`.

## What's proved, and what's tested
The proofs are about the events and messages in the file. A *state* says how far each controller has
got, and they consider every state in which no controller has received a message that hasn't been
sent. An *interval* runs from a condition's `on` to its `off`. One interval *must end before*
another begins if it has ended in every state where the other has begun. src/states.stet has the
definitions.

Proved of reading a file:
- **A line with a zero byte, a byte of 255 or a misplaced `#` is refused,** and one refused line
  refuses the whole file. No other line is said to have a misplaced `#`. That the error names the
  right line, and exits with 2, is only tested.

Proved of matching sends and receives:
- **A short receive waits for a message that's meant for it.** The message has the receive's label,
  is addressed to its controller, and is from the only controller with a line that sends that label
  there. No two receives, short or long, wait for the same message. If a label is sent several
  times, which of those sends a receive takes is only tested.
- **A short receive is refused unless the file shows exactly one sender.** The first such line is the
  one that's named, and matching refuses nothing else.

Only the `send` lines that are in the file count. If a log has lost the real sender's line, and
another controller sends the same label to that receiver, a short receive takes the other's message.
That can give a false all clear, or an overlap that the whole log would rule out.

Proved of the messages that are found for the `Never received:` list:
- **None is left out, and none was received.** Each sender, label and receiver with an unreceived
  send appears once, with the first such line, and they're in order of those lines. That the list is
  printed with every all clear is only tested.

Proved of each hazard's run, for any cell that has been read, with any number of conditions on a
controller, any cuts, any order of events, and however the monitors' packets are lost, repeated or
delayed:
- **An overlap fits the messages, and is the earliest.** None of its intervals must end before
  another begins, and no overlap has an earlier interval of any condition. All of its conditions
  hold at the places where the controllers are to pause. That stays true whatever `--cut` loses.
- **An all clear is safe.** There's no state in which all of its conditions hold. It's only given
  once every monitor has heard its controller's `end`, and no monitor hears anything past its cut.
- **Other hazards can't change an answer.** Any two runs that decide a hazard agree on whether it's
  all clear, and on its earliest overlap.
- **The exit code agrees.** If it's 0, every checked hazard is safe and the cell has every `end`. If
  it's 1, a checked hazard has an overlap.
- **The clocks are exact.** Each counts all the events that messages force to come first, and no
  others. Each monitor's intervals are its own controller's.
- **The hazard always has exactly one token,** and the outcome is read from the monitor that has it.
  A repeated token changes nothing.
- **The token can't go round for ever.** Not counting resends, it makes at most one pass for each
  event of each condition's controller, plus one for each condition, one for each controller and one
  more.
- **A run that ends has a verdict, or a cause for having none.** Either the token is at a monitor
  whose history is incomplete, or its next link is unplugged or loses everything. A history is only
  incomplete if it was cut, has no `end`, or stops at a message that was never sent.
- **An all clear's reasons are true.** Where it says that one interval ended before another began,
  that must be so. If they're on different controllers, the messages that it gives are in the cell,
  and form a chain. The first is sent after that end, each receiver sends the next one only after
  receiving its own, and the last is received before that beginning.
- **An all clear's `never on` list is exact.** A condition of the hazard is in it just if the cell has
  no `on` for it. The list's order and wording are only tested.

The proofs stop there. They don't say that a run ends, since that takes a resend getting through by
chance, or that it never panics or runs out of memory. Nor do they cover printing, or the rest of
reading text. They also count states that a deadlock, where controllers wait for each other, would
keep the cell from reaching. That can't make an all clear wrong, but that the cell can really reach
an overlap is only tested.

Checked as it runs, by stopping the program, which no file should be able to cause:
- An all clear's reasons rule out every combination. That's checked before each is printed. The
  check is proved to be enough, but that the reasons always pass it is only tested.
- A condition goes on and off in turn, and the clock never goes back from one interval to its next.

Only tested, mostly on thousands of random cells, against a model that visits every state that a
cell could be in and has no vector clocks:
- That a file is read as it was written, with the nth receive of a label taking its nth send, and
  that the options set the faults and cuts that they name.
- That a file with short receives prints just what it would with their senders typed in.
- That a run ends, even at 99% loss, and exits with the code for its verdicts, or 2 for an error.
- That an overlap's pauses can be reached, even in a cell that deadlocks later.
- That with history missing, an overlap that the records already show is reported.
- That with history missing or a link dead, whether a hazard is decided at all doesn't depend on the
  other hazards.
- That the printed words and line numbers match the verdict, its pauses and its reasons, and that a
  summary or an undecided report says which histories are missing, and why.

A million events among three controllers take about 2 seconds and 300 MB. Memory grows with the
number of events times the number of controllers. `--brief` runs the controllers only once, so ten
hazards take up to about twice as long as one, unless a high `--loss` slows each token. With a full
report or a trace, each hazard has a whole run of its own.
