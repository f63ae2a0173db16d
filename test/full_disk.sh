#!/bin/sh
# Runs the built program, $PROGRAM, with its output on a full disk. It starts in an empty folder.
set -eu

[ -c /dev/full ] || { echo "there's no /dev/full" > "$SKIP_FILE"; exit 0; }

# A run has a second to stop. That's of the processor's time, since the machine may be busy.
expect_loss_is_told() {
  code=0
  (ulimit -t 1; exec "$PROGRAM" "$@") > /dev/full 2> err || code=$?
  [ "$code" = 101 ] && [ "$(cat err)" = 'mcheck: output was lost: "standard output": the disk is full' ] ||
    { echo "$ending: $*: exit code $code, and '$(cat err)'"; exit 1; }
}

# It halts, is stopped by a check, crashes or reaches the limit, after little output or a lot.
for lines in 1 50000; do
  for ending in halt 'out r1' retry 'end: jump end'; do
    cat > print.asm <<END
        load r1, [100]
        set r2, $lines
print:  out r2
        sub r2, 1
        jnz r2, print
        $ending
END
    expect_loss_is_told run print.asm -d 100@0 --max-cycles 200000
    expect_loss_is_told run print.asm -d 100@0 --max-cycles 200000 --trace
  done
done

printf 'halt\n' > halt.asm
expect_loss_is_told run halt.asm --compare
expect_loss_is_told survey halt.asm
expect_loss_is_told survey halt.asm -w 0..65535

ending='it never ends'
printf 'a: out r1\njump a\n' > endless.asm
expect_loss_is_told run endless.asm

# It prints a little or a lot, and then stays in a loop of one kind of cycle: printing, quiet,
# copying poison, erasing it, or raising a check. Undamaged, it halts, so that it can be compared.
for lines in 1 50000; do
  for ending in 'out r0' 'add r4, 1' 'load r1, [100]' 'load r1, [100]
        set r1, 0' 'out r1'; do
    cat > endless.asm <<END
        handler again
        load r1, [100]
        severity r3, 0
        jz r3, end
        set r2, $lines
print:  out r2
        sub r2, 1
        jnz r2, print
loop:   $ending
        jump loop
end:    halt
again:  retry
END
    for options in '' --trace '--compare --max-cycles 1000000000000'; do
      expect_loss_is_told run endless.asm -d 100@0 $options
    done
  done
done

# Only the trace is printed.
printf 'a: jump a\n' > silent.asm
expect_loss_is_told run silent.asm --trace
