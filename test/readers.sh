#!/bin/sh
# Runs the built program, $PROGRAM, into pipes that fill or close. It starts in an empty folder.
set -eu

printf 'a: out r1\njump a\n' > endless.asm

# The first argument is the reader, and the second is the exit code that the run should have.
expect_quiet_exit() {
  reader=$1
  wanted=$2
  shift 2
  { code=0; timeout 60 "$PROGRAM" run endless.asm "$@" 2> err || code=$?; echo "$code" > code; } |
    sh -c "$reader" > got
  [ "$(cat code)" = "$wanted" ] && [ ! -s err ] ||
    { echo "$* | $reader: exit code $(cat code), and '$(cat err)'"; exit 1; }
}

for trace in '' --trace; do
  # A reader that's only slow gets everything.
  expect_quiet_exit 'sleep 3; cat' 4 --max-cycles 300000 $trace
  "$PROGRAM" run endless.asm --max-cycles 300000 $trace | cmp - got

  expect_quiet_exit 'head -n 1' 141 $trace
  expect_quiet_exit 'sleep 1' 141 $trace
done
