#!/bin/sh
# Runs the built program, $PROGRAM, on programs that never end. It starts in an empty folder.
set -eu

# What the program has printed has to reach a file while it's still running, and outlast a kill.
expect_printed() {
  wanted=$1
  shift
  : > out
  timeout 60 "$PROGRAM" run "$@" > out &
  running=$!
  tries=0
  while [ "$(cat out)" != "$wanted" ] && [ "$tries" -lt 200 ]; do
    sleep 0.1
    tries=$((tries + 1))
  done
  kill "$running"
  wait "$running" 2> /dev/null || true
  [ "$(cat out)" = "$wanted" ] || { echo "run $*: expected '$wanted', but got '$(cat out)'"; exit 1; }
}

# The handler retries without mending anything, so the damage is met again and again.
cat > retry.asm <<'END'
        handler again
        set r1, 7
        out r1
        load r1, [100]
        out r1
        halt
again:  retry
END
expect_printed 7 retry.asm -d 100@0
