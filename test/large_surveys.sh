#!/bin/sh
# Runs the built program, $PROGRAM, on large surveys. It starts in an empty folder.
set -eu

# The ticket allows ten seconds.
expect_total() {
  wanted="Total: $1"
  shift
  timeout 10 "$PROGRAM" survey "$@" > out || { echo "survey $*: exit code $?"; exit 1; }
  [ "$(tail -n 1 out)" = "$wanted" ] || { echo "survey $*: $(tail -n 1 out)"; exit 1; }
}

# Sums a table of 1,000 words in 6,005 cycles, with the given first instruction and handler.
write_sum() {
  cat > sum.asm <<END
        $1
        set r1, 0
        set r2, 0
again:  load r3, [table+r2]
        add r1, r3
        add r2, 1
        move r3, r2
        less r3, 1000
        jnz r3, again
        out r1
        halt
caught: $2
table:  word $(awk 'BEGIN { for (i = 1; i < 1000; i++) printf "5, "; print 5 }')
END
}

write_sum 'set r0, 0' halt
expect_total '3028042 unnoticed, 0 recovered, 0 wrong, 3049018 fatal, 0 crashed, 0 hung' sum.asm
write_sum 'handler caught' retry
expect_total '3028042 unnoticed, 0 recovered, 0 wrong, 1 fatal, 0 crashed, 3049017 hung' sum.asm
expect_total '3028042 unnoticed, 0 recovered, 0 wrong, 1 fatal, 0 crashed, 3049017 hung' sum.asm --max-cycles 1000000000
expect_total '3028042 unnoticed, 0 recovered, 0 wrong, 1 fatal, 0 crashed, 3049017 hung' sum.asm --max-cycles 1000000000 --keep-newest
write_sum 'handler caught' 'set r8, 0
next:   clear r8
        add r8, 1
        move r9, r8
        less r9, 4
        jnz r9, next
        retry'
for policy in '' --keep-newest; do
  expect_total '3064072 unnoticed, 0 recovered, 0 wrong, 1 fatal, 0 crashed, 3049017 hung' sum.asm --max-cycles 1000000000000 $policy
done

# Only a far-off word ever differs for long. Looking for a repeat mustn't compare memory at each lap.
cat > count.asm <<END
        handler count
        load r1, [100]
        out r1
        halt
count:  xor r2, 1
        load r3, [65535]
        add r3, 1
        store r3, [65535]
        set r3, 0
        jump count
END
expect_total '2 unnoticed, 0 recovered, 0 wrong, 0 fatal, 0 crashed, 2 hung' count.asm -w 100 --max-cycles 30000000

# A program that fills memory, with a label on each line. Each word is fatal until it has run.
awk 'BEGIN { for (i = 0; i < 65535; i++) print "at" i ": add r1, 1"; print "halt" }' > full.asm
"$PROGRAM" survey full.asm > out
[ "$(tail -n 3 out)" = 'word 65535 (at65534+1): 0-65535 fatal

Total: 2147450880 unnoticed, 0 recovered, 0 wrong, 2147516416 fatal, 0 crashed, 0 hung' ]
