# Could They Have Overlapped

Do a robot cell's messages really keep a clamp from being open while two robots move? This command
takes each controller's events, and says whether all of their conditions could have held at once,
under any timing. It trusts no clock, only the order that messages force.

It simulates the controllers, which keep vector clocks, and a monitor beside each. The monitors pass
a token over a lossy network, and it discards intervals that ended before another began.

    stet build
    tmp/main examples/safe.cell

    ALL CLEAR: these can't all hold at once: clamp open, left moving, right moving.
      clamp open #1 (lines 7-8) ended before left moving #1 (lines 24-25) began:
        clamp -> plc: closed (sent at line 9, received at line 15)
        plc -> left: go (sent at line 16, received at line 23)
      right moving #1 (lines 30-31) ended before clamp open #2 (lines 11-12) began:
        right -> plc: parked (sent at line 32, received at line 19)
        plc -> clamp: release (sent at line 20, received at line 10)
    There is no other interval of right moving.
    Token: 6 passes, 1 resend, 1 packet lost.

An interval that ended before another began also ended before that controller's later ones. An all
clear is about the histories in the file, and not about others that the controllers might produce.

    tmp/main examples/hasty.cell                    # the earliest overlap, and how to reach it
    tmp/main examples/hasty.cell --trace --loss 40  # each packet, with the losses and resends
    tmp/main examples/safe.cell --cut clamp=1       # undecided: the clamp's records stop early
    tmp/main examples/safe.cell --unplug right      # undecided: a monitor can't be reached

It exits with 0 for an all clear, 1 for a possible overlap, 2 for an error and 3 if it's undecided.
`--help` lists the options. In a trace, `token 3 [#2 #1 #1]` is the token's third pass, with the
interval that it's considering at each watched controller, and `got 3` acknowledges it.

## Describing a cell
Declare the controllers, and then list their events. Only the order of one controller's own lines
matters. Names and labels are single words, and `#` begins a comment.

| Line | Meaning |
|-|-|
| `watch clamp open` | `clamp` is a controller, whose condition is called `open`. It starts off. |
| `relay plc` | `plc` is a controller that has no condition. |
| `clamp: on`, `clamp: off` | The condition begins, or ends. |
| `clamp: send closed to plc` | It sends a message, and carries on without waiting. |
| `plc: receive closed from clamp` | It waits for the next message with that label and sender. |
| `clamp: end` | Its history is complete. Without this line, the rest counts as missing. |

## What's proved, and what's tested
The claims speak of a cell's events and messages, and not of its clocks. They consider every state
in which no controller has received a message that hasn't been sent. One interval *must end before*
another begins if it has ended in every such state where the other has begun. src/states.stet has
the definitions.

Proved of a whole run, for any cell that has been read, any cuts, any order of events, and however
the monitors' packets are lost, repeated or delayed:
- **An overlap fits the messages, and is the earliest.** None of its intervals must end before
  another begins, and no overlap has an earlier interval at any controller. All of its conditions
  hold at the pauses that are found for it. That stays true whatever was in the part of a history
  that was cut.
- **An all clear is safe.** There's no state in which all of the conditions hold, every history has
  an `end`, and every monitor has heard it. No monitor hears anything past its cut.
- **The exit code agrees.** A run that gives 0 has a safe cell with every `end`, and one that gives
  1 has a cell with an overlap.
- **The clocks are exact.** Each counts all the events that messages force to come first, and no
  others. Each monitor's intervals are its own controller's.
- **There's always exactly one token,** and the outcome is read from the monitor that has it. A
  repeated token changes nothing.
- **The token can't go round for ever.** Not counting resends, it never makes more passes than the
  watched controllers have events, plus two for each controller, plus one.
- **A run that ends has a verdict, or a cause for having none.** Either the token is at a monitor
  whose history is incomplete, or its next link is unplugged or loses everything. A history is only
  incomplete if it was cut, has no `end`, or stops at a message that was never sent.
- **An all clear's reasons are true.** Each discarded interval must end before its named successor
  begins. Its messages are in the cell, and form a chain: the first is sent after that end, each
  next one is sent by the last one's receiver after it arrived, and the last is received before that
  beginning.

The proofs stop there. They don't say that a run ends, since that takes a resend getting through by
chance, or that it never panics or runs out of memory. Nor do they cover reading or printing text.
Their states also include those beyond a deadlock, where controllers each wait for the other. That
takes nothing from an all clear, but it leaves unproved that an overlap can be reached.

Checked as it runs, by stopping the program, which no file should be able to cause:
- An all clear's reasons rule out every combination. That's checked before each is printed. The
  check is proved to be enough, but that the reasons always pass it is only tested.
- A condition goes on and off in turn, and the clock in a controller's records never goes back.

Only tested, mostly on thousands of random cells, against a model that visits every state that a
cell could be in and has no vector clocks:
- That a file is read as it was written, with the nth receive of a label taking its nth send, and
  that the options set the faults and cuts that they name.
- That a run ends, even at 99% loss, and exits with the code for its verdict, or 2 for an error.
- That an overlap's pauses can be reached, even in a cell that deadlocks later.
- That with history missing, an overlap that the records already show is reported.
- That the printed words and line numbers match the verdict, its pauses and its reasons, and that an
  undecided report says which histories are missing, and why.

A million events among three controllers take about 2 seconds and 300 MB. Memory grows with the
number of events times the number of controllers.
