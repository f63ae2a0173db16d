#!/bin/sh
# Runs the built program, $PROGRAM, on the largest inputs. It starts in an empty folder.
set -eu

expect_exit() {
  wanted=$1
  shift
  code=0
  "$PROGRAM" "$@" > out 2> err || code=$?
  [ "$code" = "$wanted" ] || { echo "expected exit code $wanted, but got $code: $(cat err)"; exit 1; }
}

expect_lines() {
  found=$(grep -c -- "$2" out || true)
  [ "$found" = "$1" ] || { echo "expected $1 lines with '$2', but got $found"; exit 1; }
}

# A program that fills memory, with a label on each line. Each word is damaged just after it has run.
awk 'BEGIN { for (i = 0; i < 65534; i++) print "at" i ": add r1, 1"; print "out r1"; print "halt" }' > full.asm
expect_exit 0 assemble full.asm -o full.bin
[ "$(wc -c < full.bin)" -eq 262144 ]
expect_exit 0 run full.bin $(awk 'BEGIN { for (i = 0; i < 65536; i++) print "-d" i "@" i + 1 }')
expect_lines 1 '^65534$'
expect_lines 65535 ': latent\.'
expect_lines 1 ': too late\.'

# One word more doesn't fit.
printf 'halt\n' >> full.asm
expect_exit 2 run full.asm
printf 'four' >> full.bin
expect_exit 2 run full.bin

# Poison is copied over all of free memory, again and again, for ten million cycles.
cat > spread.asm <<'END'
        load r1, [100]
start:  set r2, 65436
again:  store r1, [r2+99]
        sub r2, 1
        jnz r2, again
        jump start
END
expect_exit 4 run spread.asm -d 100@0 --max-cycles 10000000
expect_lines 1 ': carried\.'
expect_lines 1 'and 65,431 more$'

# Poison is loaded five million times, and all but the first four loads push out an older record.
printf 'again: load r1, [100]\njump again\n' > reload.asm
expect_exit 4 run reload.asm -d 100@0 --max-cycles 10000000 --keep-newest
expect_lines 1 ' 9,999,985 more events$'
