#!/bin/sh
# Runs the built program, $PROGRAM, with each kind of name after -o. It starts in an empty folder.
set -eu

mkdir work work/sub work/folder.asm
cd work
for source in one.asm one.s two.asm sub/three.asm; do printf 'halt\n' > "$source"; done
printf 'old' > old.bin
ln -s two.asm to_source.bin
ln -s ../to_source.bin sub/to_link.bin
ln -s missing.asm to_missing.bin
ln -s old.bin to_bytes.asm
ln -s old.bin to_bytes.bin
ln -s sub/linked.bin to_new.bin
ln two.asm hard.bin

sources() { find . -type f -name '*.asm' -exec cksum {} + | sort; }
everything() { find . | sort; find . -type f -exec cksum {} + | sort; }
sources_before=$(sources)
everything_before=$(everything)

for source in one.asm one.s; do
  for out in two.asm new.asm .asm new.bin.asm "$(printf '\377.asm')" sub/three.asm sub/../two.asm \
      "$PWD/two.asm" nowhere/new.asm folder.asm to_bytes.asm to_source.bin sub/to_link.bin \
      to_missing.bin; do
    code=0
    "$PROGRAM" assemble "$source" -o "$out" 2> ../err || code=$?
    [ "$code" = 2 ] && grep -q '\.asm' ../err || { echo "-o $out: exit code $code"; exit 1; }
    [ "$(everything)" = "$everything_before" ] || { echo "-o $out changed something"; exit 1; }
  done
done

printf '\1\0\0\0' > ../halt.bin
for out in new.bin asm newasm two.ASM two.asm.bin folder.asm/new to_bytes.bin to_new.bin hard.bin; do
  "$PROGRAM" assemble one.asm -o "$out"
  cmp ../halt.bin "$out"
  [ "$(sources)" = "$sources_before" ] || { echo "-o $out changed a source"; exit 1; }
done

"$PROGRAM" assemble one.asm -o /dev/stdout | cmp ../halt.bin -
