# Could They Have Overlapped

Do a robot cell's messages really keep a clamp from being open while two robots move? This command
takes each controller's events, and says whether all of their conditions could have held at once,
under any timing. It trusts no clock, only the order that messages force.

It simulates the controllers, which keep vector clocks, and a monitor beside each. The monitors pass
a token over a lossy network, and it discards intervals that ended before another began.

    stet build
    tmp/main examples/safe.cell

    ALL CLEAR: these can't all hold at once: clamp open, left moving, right moving.
      clamp open #1 (lines 7-8) ended before left moving #1 (lines 24-25) began:
        clamp -> plc: closed (sent at line 9, received at line 15)
        plc -> left: go (sent at line 16, received at line 23)
      right moving #1 (lines 30-31) ended before clamp open #2 (lines 11-12) began:
        right -> plc: parked (sent at line 32, received at line 19)
        plc -> clamp: release (sent at line 20, received at line 10)
    There is no other interval of right moving.
    Token: 6 passes, 1 resend, 1 packet lost.

An interval that ended before another began also ended before that controller's later ones. An all
clear is about the histories in the file, and not about others that the controllers might produce.

    tmp/main examples/hasty.cell                    # the earliest overlap, and how to reach it
    tmp/main examples/hasty.cell --trace --loss 40  # each packet, with the losses and resends
    tmp/main examples/safe.cell --cut clamp=1       # undecided: the clamp's records stop early
    tmp/main examples/safe.cell --unplug right      # undecided: a monitor can't be reached

It exits with 0 for an all clear, 1 for a possible overlap, 2 for an error and 3 if it's undecided.
`--help` lists the options. In a trace, `token 3 [#2 #1 #1]` is the token's third pass, with the
interval that it's considering at each watched controller, and `got 3` acknowledges it.

## Describing a cell
Declare the controllers, and then list their events. Only the order of one controller's own lines
matters. Names and labels are single words, and `#` begins a comment.

| Line | Meaning |
|-|-|
| `watch clamp open` | `clamp` is a controller, whose condition is called `open`. It starts off. |
| `relay plc` | `plc` is a controller that has no condition. |
| `clamp: on`, `clamp: off` | The condition begins, or ends. |
| `clamp: send closed to plc` | It sends a message, and carries on without waiting. |
| `plc: receive closed from clamp` | It waits for the next message with that label and sender. |
| `clamp: end` | Its history is complete. Without this line, the rest counts as missing. |

## What's proved, and what's tested
Proved of each monitor's rules (src/token.stet and src/monitor.stet), for any recorded histories,
and however packets are lost, repeated or reordered:
- An overlap that a monitor announces has no interval that, by the vector clocks, ended before
  another began. No overlap has an earlier interval at any controller. Both stay true however the
  unseen part of a history goes on.
- A monitor announces an all clear only if every history is complete and they permit no overlap.
- A repeated token changes nothing at its monitor.

Only tested, mostly on thousands of random cells, against a model that visits every state that a
cell could be in and has no vector clocks:
- That a verdict is reached whenever the records allow one and packets can get through.
- That the recorded intervals and their clocks match the file's events and messages.
- That the simulator gives each monitor its own controller's records, and only packets that were
  sent.
- That the printed report matches the verdict, and that an all clear's messages are in the file and
  rule out every combination.

Checked as it runs: a monitor stops the program if its controller's records are out of turn, or the
clock in them goes back. No file should be able to cause that.

A million events among three controllers take about 2 seconds and 300 MB. Memory grows with the
number of events times the number of controllers.
