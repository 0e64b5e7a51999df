#!/bin/sh
# Runs the built program on long histories, and on many controllers.
set -eu

# Prints a cell whose controllers take turns for some rounds. In the round given third, if any, each
# hands over before it has stopped, and then they can all be moving at once.
ring() {
  awk -v count="$1" -v rounds="$2" -v hasty="${3:-0}" 'BEGIN {
    for (c = 0; c < count; c++) print "watch c" c " moving"
    for (round = 1; round <= rounds; round++) for (c = 0; c < count; c++) {
      successor = (c + 1) % count
      print "c" c ": on"
      if (round != hasty) print "c" c ": off"
      print "c" c ": send go to c" successor
      if (round == hasty) print "c" c ": off"
      print "c" successor ": receive go from c" c
    }
    for (c = 0; c < count; c++) print "c" c ": end"
  }'
}

# Runs the program on standard input, and checks its exit code and how many lines have some text.
expect() {
  code=0
  "$PROGRAM" - --loss 50 > out || code=$?
  lines=$(grep -cF -- "$3" out || true)
  if [ "$code" != "$1" ] || [ "$lines" != "$2" ]; then
    echo "expected $1 and $2 lines with '$3', but got $code and $lines: $(head -n 5 out)"
    exit 1
  fi
}

ring 3 100000 | expect 0 199999 'ended before'
ring 3 100000 99999 | expect 1 3 'moving #99999 '
ring 300 20 | expect 0 39 'ended before'
ring 300 20 17 | expect 1 300 'moving #17 '
