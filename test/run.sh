#!/bin/sh
# Tries each verdict and exit code on the built program, $PROGRAM. It runs in an empty folder.
set -eu

# Runs the program, and checks its exit code and that it printed some text.
expect() {
  expected_code=$1
  expected_text=$2
  shift 2
  code=0
  "$PROGRAM" "$@" > out 2>&1 || code=$?
  if [ "$code" != "$expected_code" ] || ! grep -qF -- "$expected_text" out; then
    echo "$*: expected $expected_code and '$expected_text', but got $code: $(cat out)"
    exit 1
  fi
}

cat > safe <<END
watch clamp open
watch arm moving
clamp: on
clamp: off
clamp: send closed to arm
clamp: end
arm: receive closed from clamp
arm: on
arm: end
END

expect 0 'clamp -> arm: closed (sent at line 5, received at line 7)' safe
grep -v receive safe | expect 1 'POSSIBLE OVERLAP' -
grep -v 'arm: end' safe | expect 3 "arm's history has no end" -
expect 2 'no such file or folder' missing
expect 0 usage --help
