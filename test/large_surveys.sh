#!/bin/sh
# Runs the built program, $PROGRAM, on large surveys. It starts in an empty folder.
set -eu

. "$(dirname "$0")/survey_helpers.sh"

write_sum 'set r0, 0' halt
expect_total '3028042 unnoticed, 0 recovered, 0 wrong, 3049018 fatal, 0 crashed, 0 hung' sum.asm
write_sum 'handler caught' retry
expect_total '3028042 unnoticed, 0 recovered, 0 wrong, 1 fatal, 0 crashed, 3049017 hung' sum.asm
expect_total '3028042 unnoticed, 0 recovered, 0 wrong, 1 fatal, 0 crashed, 3049017 hung' sum.asm --max-cycles 1000000000
expect_total '3028042 unnoticed, 0 recovered, 0 wrong, 1 fatal, 0 crashed, 3049017 hung' sum.asm --max-cycles 1000000000 --keep-newest
write_sum 'handler caught' 'set r8, 0
next:   clear r8
        add r8, 1
        move r9, r8
        less r9, 4
        jnz r9, next
        retry'
for policy in '' --keep-newest; do
  expect_total '3064072 unnoticed, 0 recovered, 0 wrong, 1 fatal, 0 crashed, 3049017 hung' sum.asm --max-cycles 1000000000000 $policy
done

# Only a far-off word ever differs for long. Looking for a repeat mustn't compare memory at each lap.
cat > count.asm <<END
        handler count
        load r1, [100]
        out r1
        halt
count:  xor r2, 1
        load r3, [65535]
        add r3, 1
        store r3, [65535]
        set r3, 0
        jump count
END
expect_total '2 unnoticed, 0 recovered, 0 wrong, 0 fatal, 0 crashed, 2 hung' count.asm -w 100 --max-cycles 30000000

# A program that fills memory, with a label on each line. Each word is fatal until it has run.
awk 'BEGIN { for (i = 0; i < 65535; i++) print "at" i ": add r1, 1"; print "halt" }' > full.asm
"$PROGRAM" survey full.asm > out
[ "$(tail -n 3 out)" = 'word 65535 (at65534+1): 0-65535 fatal

Total: 2147450880 unnoticed, 0 recovered, 0 wrong, 2147516416 fatal, 0 crashed, 0 hung' ]
