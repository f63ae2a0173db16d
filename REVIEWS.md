# Reviews

Gaps 1, 3, 5, 7 and 9 below have since been fixed, and the owner has settled 2 as it stands. Gaps 4, 6 and 8 are as described.

## 2027-01-07, at 41ccf74: no bug found

### What was tried
- About 52,000 random programs with random damage, as assembly and as bytes, with and without `--keep-newest`, against a second emulator written for the review. About 1,900 ended with the lost flag up. Output, exit codes, cycles, outcomes, error registers and verdicts all matched. So did about 5,300 whole surveys, against a run for each word and cycle.
- Odd assembly: a byte order mark, CRs, colons in comments, huge numbers, an empty file, and running or skipping off the end of memory. The edges of `-d`, `-w` and `--max-cycles`.
- Files: assembling over the source by a link or another name, writing through a link, piping `assemble` into `run`, a byte program cut short, and a source replaced during a survey.
- Output to a full disk, to a file that has room again later, and to a pipe that's slow to be read.
- Size: 60,000 damages in one run (1 s), a survey of a million cycles (8 s), and the 1,000-word sum under six handlers and both policies (at most 5 s).

### Gaps for the owner to decide
README.md, NOTES.md or the code's comments allow each of these, but a user could be hurt by them.

1. **A survey can miss an endless loop if the handler has a loop of its own.** The verdicts are right, but each such run takes its whole limit. `survey --max-cycles 1000000000` takes 25 s on this program, though its machine repeats exactly. With four `clear`s in place of the loop, it takes 0.005 s.

           handler h
           load r1, [a]
           out r1
           halt
       h:  set r8, 0
       l:  clear r8
           add r8, 1
           move r9, r8
           less r9, 4
           jnz r9, l
           retry
       a:  word 1

   With that handler, the 1,000-word sum of test/large_surveys.sh takes 4 s at the default limit, and 49 s with `--max-cycles 1000000`. At 1000000000 it was stopped after 130 s, where a bare `retry` takes 0.5 s. The bare `retry` was stopped after 130 s too, once `-d table@999999999` was added.
2. **`--keep-newest` can still drop the newest record.** This is the open question in NOTES.md. Load a damaged word, `out` it four times under a handler that only does `skip`, and then load another. The last load is `lost: the slots are full`, and four old checks stay. That follows SPEC.md, but a class that's told "oldest first" won't expect it.
3. **A program that never ends isn't stopped by a full disk.** `a: out r1` and `jump a`, run with `> /dev/full`, was still running with no message after 10 s. The loss is only told, with exit code 101, when a run ends.
4. **Assembly under another name may be run as bytes.** If its size is a multiple of 4, there's no hint about `.asm`. A `p.s` that starts with `set r1, 42` gives `The program crashed at address 0 after 1 cycle: 0x73657420 isn't an instruction`, and exit code 3.
5. **A lone CR in a comment hides the code after it,** with no warning. If `out r1 ; print` ends in just a CR and the next line is `out r1`, the program prints once, and halts normally.

## 2027-01-07, at 2b9d7bb: no bug found

This review looked where the one above didn't. That one's five gaps are still open.

### What was tried
- The report's events and the trace, line by line but for spacing, against an emulator written for the review: 10,000 random programs, under both policies, with and without `--trace`. They reached every outcome, and had self-changing code, the top of memory, and about 4,700 stories long enough to be cut. All matched.
- The ticket's "as before, and as fast", against a build of 8dc0a8d. Without `--keep-newest`, 20,000 runs and 372 surveys gave the same bytes and exit codes, and so did 1,628 surveys that were refused. Four plain loops take 1 to 3% more instructions, which is too little to tell from noise in their times.
- 1,500 sources built from known bytes, with odd spacing, sums, and labels like `word`, `halt` or `R1`. In 442 of them, the names that a survey gives, including shared addresses and `space 0`.
- Latin-1 and UTF-16 sources, control characters, names that aren't UTF-8, folders, misspelled options, and an `assemble` that fails over an existing file, which is kept.
- Output to a terminal, a socket, a non-blocking pipe, a closed descriptor and a file with a size limit. Stopping and continuing a run, and ending a run or a survey by a signal.
- README.md's six printed examples, and the given cases.

### More gaps for the owner to decide
README.md or NOTES.md allows each of these, but a user could be hurt by them.

6. **A survey can take minutes if its base run hangs, even in a loop that repeats exactly.** It makes a run for each fetch all the way to the limit, and prints nothing meanwhile. `survey -d a@0 --max-cycles 1000000` takes 27 s on this program, and at 10000000 it was stopped after 130 s. With that limit, `-w a` or `run --compare` takes 0.3 s.

           handler h
           load r1, [a]
           out r1
           halt
       h:  retry
       a:  word 1

   It doesn't need `--max-cycles`. With a countdown of 800,000 cycles before the `load`, `survey -d a@0` took 249 s at the default limit, and 40 s without the `-d`.
7. **`assemble -o` replaces another program's source, with no warning.** `assemble sum.asm -o recover.asm` exits with 0, and leaves bytes in recover.asm. Only the command's own source is protected. `run` can't use the result either, since it reads `*.asm` as assembly.
8. **`--compare` keeps all of the undamaged run's output in memory, even if that run never halts.** `a: out r1` and `jump a`, with `--compare --max-cycles 1000000000`, takes 1.9 GB before it's refused. A tenth of that limit takes 193 MB.
9. **The report can blame the handler for the main program's instruction.** If a handler leaves by `jump` and not by `retry` or `skip`, a later check in the main program is `fatal. The handler itself depended on it`. That follows NOTES.md, but the report doesn't tell a student that the handler still counts as running.
