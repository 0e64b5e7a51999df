#!/bin/sh
# Runs the built program on long histories, and on many controllers.
set -eu

# Prints a cell whose controllers take turns for some rounds. In the round given third, if any, each
# hands over before it has stopped, and then they can all be moving at once.
ring() {
  awk -v count="$1" -v rounds="$2" -v hasty="${3:-0}" 'BEGIN {
    for (c = 0; c < count; c++) print "watch c" c " moving"
    for (round = 1; round <= rounds; round++) for (c = 0; c < count; c++) {
      successor = (c + 1) % count
      print "c" c ": on"
      if (round != hasty) print "c" c ": off"
      print "c" c ": send go to c" successor
      if (round == hasty) print "c" c ": off"
      print "c" successor ": receive go from c" c
    }
    for (c = 0; c < count; c++) print "c" c ": end"
  }'
}

# Adds ten hazards to a ring of this many controllers, each of two neighbors.
with_hazards() {
  awk -v count="$1" 'NR == count + 1 {
    for (h = 0; h < 10; h++) print "hazard h" h ": c" h % count " moving, c" (h + 1) % count " moving"
  } { print }'
}

# Prints a controller whose two conditions take turns, a million events in all.
one_controller() {
  awk 'BEGIN {
    print "watch arm moving\nwatch arm released"
    for (round = 0; round < 250000; round++) {
      print "arm: on moving\narm: off moving\narm: on released\narm: off released"
    }
    print "arm: end"
  }'
}

# Prints a million events, with a label for each message, and every receive before the first send.
many_labels() {
  awk 'BEGIN {
    print "watch arm moving\nwatch clamp open\nclamp: on\nclamp: off"
    for (n = 0; n < 500000; n++) print "arm: receive part" n " from clamp"
    for (n = 0; n < 500000; n++) print "clamp: send part" n " to arm"
    print "arm: on\narm: end\nclamp: end"
  }'
}

without_senders() { sed 's/ from .*//'; }

# Runs the program on standard input, and checks its exit code and how many lines have some text.
# A fourth argument is an option.
expect() {
  code=0
  "$PROGRAM" - --loss 50 ${4:-} > out || code=$?
  lines=$(grep -cF -- "$3" out || true)
  if [ "$code" != "$1" ] || [ "$lines" != "$2" ]; then
    echo "expected $1 and $2 lines with '$3', but got $code and $lines: $(head -n 5 out)"
    exit 1
  fi
}

ring 3 100000 | expect 0 199999 'ended before'
ring 3 100000 99999 | expect 1 3 'moving #99999 '
ring 300 20 | expect 0 39 'ended before'
ring 300 20 17 | expect 1 300 'moving #17 '
ring 10 25000 | with_hazards 10 | expect 0 10 ': ALL CLEAR' --brief
ring 3 100000 99999 | with_hazards 3 | expect 1 10 'moving #99999 ' --brief
one_controller | expect 0 499999 'began, on the same controller.'
ring 3 100000 | without_senders | expect 0 199999 'ended before'
ring 300 20 17 | without_senders | expect 1 300 'moving #17 '
many_labels | without_senders | expect 0 1 'clamp -> arm: part0 (sent at line 500005,'
many_labels | grep -v 'receive part[1-9]' | expect 0 499999 'clamp -> arm: part' --brief
