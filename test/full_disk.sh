#!/bin/sh
# Runs the built program, $PROGRAM, with its output on a full disk. It starts in an empty folder.
set -eu

[ -c /dev/full ] || { echo "there's no /dev/full" > "$SKIP_FILE"; exit 0; }

expect_loss_is_told() {
  code=0
  "$PROGRAM" run "$@" > /dev/full 2> err || code=$?
  [ "$code" = 101 ] && grep -q output err || { echo "run $*: exit code $code, and '$(cat err)'"; exit 1; }
}

printf 'load r1, [100]\nout r1\nhalt\n' > print.asm
expect_loss_is_told print.asm -d 100@0
