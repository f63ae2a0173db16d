# For test/large_surveys.sh and slow/hanging_surveys.sh. With no #! line, it isn't run as a test.

# Expects a survey's totals. It gets ten seconds, which is as long as a user should have to wait.
expect_total() {
  wanted="Total: $1"
  shift
  timeout 10 "$PROGRAM" survey "$@" > out || { echo "survey $*: exit code $?"; exit 1; }
  [ "$(tail -n 1 out)" = "$wanted" ] || { echo "survey $*: $(tail -n 1 out)"; exit 1; }
}

# Sums a table of 1,000 words in 6,005 cycles, with the given first instruction and handler.
write_sum() {
  cat > sum.asm <<END
        $1
        set r1, 0
        set r2, 0
again:  load r3, [table+r2]
        add r1, r3
        add r2, 1
        move r3, r2
        less r3, 1000
        jnz r3, again
        out r1
        halt
caught: $2
table:  word $(awk 'BEGIN { for (i = 1; i < 1000; i++) printf "5, "; print 5 }')
END
}
