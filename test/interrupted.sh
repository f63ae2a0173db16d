#!/bin/sh
# Runs the built program, $PROGRAM, on programs that never end. It starts in an empty folder.
set -eu

# All that the program has printed has to arrive while it's still running, and outlast a kill.
expect_printed() {
  lines=$1
  sink=$2
  loop=$3
  cat > endless.asm <<END
        handler again
        set r3, $lines
print:  out r3
        sub r3, 1
        jnz r3, print
loop:   $loop
        jump loop
again:  retry
END
  awk -v lines="$lines" 'BEGIN { while (lines > 0) print lines-- }' > wanted
  : > file
  if [ "$sink" = pipe ]; then cat pipe > file & fi
  timeout 60 "$PROGRAM" run endless.asm -d 100@0 > "$sink" &
  running=$!
  tries=0
  while ! cmp -s wanted file && [ "$tries" -lt 400 ]; do
    sleep 0.05
    tries=$((tries + 1))
  done
  kill "$running"
  wait
  cmp -s wanted file || { echo "$lines lines to a $sink, and then '$loop': got $(wc -l < file)"; exit 1; }
}

mkfifo pipe
for lines in 1 50000; do
  for sink in file pipe; do
    # There's a loop for each kind of cycle: quiet, copying poison, erasing it, and raising a check.
    expect_printed "$lines" "$sink" 'add r1, 1'
    expect_printed "$lines" "$sink" 'load r1, [100]'
    expect_printed "$lines" "$sink" 'load r1, [100]
        set r1, 0'
    expect_printed "$lines" "$sink" 'load r1, [100]
        out r1'
  done
done
