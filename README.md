# mcheck
Why does one memory error kill a machine while another passes unnoticed? `mcheck` runs a program on an invented processor, damages the words that you choose at the cycles that you choose, and explains what came of each. It's a training command for system administrators.

A damaged word is marked as *poison*. Copies carry the mark, and overwrites clear it. The alarm, a *machine check*, is raised only when the program depends on poison: for arithmetic, an address, a branch, output, or as its next instruction.

## Try it
Build it with `stet build -o mcheck`. The program examples/sum.asm adds up three prices, stores the sum in the word `total`, and prints it. If you damage that word at cycle 0, no harm is done:

    $ ./mcheck run examples/sum.asm --damage total@0
    42

    The program halted normally after 26 cycles.

    Damage 1 (total@0): overwritten. The word got a new value before anything read it.
      cycle 0                       word 17 is damaged
      cycle 22  10: store r1, [17]  word 17 is overwritten, and is clean again

    Error registers at the end: 0 records, and the lost flag is clear.

At cycle 23 the sum has been stored and is about to be printed, so the same damage is fatal:

    $ ./mcheck run examples/sum.asm --damage total@23

    A machine check stopped the program after 25 cycles: output depended on damage 1.

    Damage 1 (total@23): fatal. The program depended on it, and had no handler.
      cycle 23                       word 17 is damaged
      cycle 23    11: load r5, [17]  copied from word 17 to r5 (deferred, logged in slot 0)
      cycle 24    12: out r5         MACHINE CHECK: output needs r5 (fatal, logged in slot 1)
      at the end                     the poison is still in word 17, r5

    Error registers at the end: 2 records, and the lost flag is clear.
      slot 0  deferred  load    site 11  word 17  damage 1
      slot 1  fatal     output  site 12  r5       damage 1

The report gives each damage one of these outcomes. A *handler* is code that a program sets up to deal with its machine checks, and the *error registers* keep four records for it to read.

| Outcome | What became of the damage |
|-|-|
| overwritten | It was overwritten before it was read |
| discarded | It was copied but never used, and no copy is left |
| covered | It was never used, and other poison replaced its last copy |
| latent | It was never read, and is still there |
| carried | It was copied but never used, and is still there |
| handled | It was used, and the handler was called |
| fatal | It was used with no handler, or while the handler was running |
| too late | The run ended before its cycle |

Next, watch a handler mend the damage, and overflow the error registers. Each example's comment has more to try, and [The processor](#the-processor) says how to write a program of your own.

    ./mcheck run examples/recover.asm -d rate@0 --trace
    ./mcheck run examples/overflow.asm -d a@0 -d b@0 -d c@0 -d d@0 -d e@0

- `--damage WORD@CYCLE`, or `-d`, poisons a word just before that cycle, and may be repeated. Cycles count from 0. The word is an address, a label or a sum of those. Only memory can be damaged, so poison reaches a register by being loaded.
- `--trace` prints every cycle.
- `--max-cycles N` stops a program that may never end.

## Did it survive?
"Handled" doesn't say whether the program got the right answer. `run --compare` judges the run against the *undamaged run*, which is the same program with no damage at all, and adds a verdict to the report:

    $ ./mcheck run examples/recover.asm -d rate@0 --compare
    42
    ...
    Verdict: recovered.

| Verdict | The run |
|-|-|
| unnoticed | halted with the same printed values, and had no machine check |
| recovered | halted with the same printed values, after a machine check |
| wrong | halted with other printed values, or more or fewer |
| fatal | ended in a fatal machine check |
| crashed | crashed |
| hung | reached the cycle limit |

- A wrong run names its first difference, as in `Verdict: wrong. Output 2 was 100, and should be 141.` A missing value is `nothing`. The exit code is still the run's own.
- Both runs have a [cycle limit](#limits). If the undamaged run doesn't halt, nothing is judged, and the exit code is 2.

## When does each word matter?
`survey` judges one extra damage for each word and each cycle, and gives the verdict that `run --compare` would:

    $ ./mcheck survey examples/sum.asm -w prices..note
    word 14 (prices): 0-4 fatal, 5-25 unnoticed
    word 15 (prices+1): 0-10 fatal, 11-25 unnoticed
    word 16 (prices+2): 0-16 fatal, 17-25 unnoticed
    word 17 (total): 0-22 unnoticed, 23 fatal, 24-25 unnoticed
    word 18 (note): 0-25 unnoticed

    Total: 96 unnoticed, 0 recovered, 0 wrong, 34 fatal, 0 crashed, 0 hung

The extra damage comes after any `-d` damages, so you can ask what a second error does while the handler mends the first:

    ./mcheck survey examples/recover.asm -d rate@0

- The *base run* has just the `-d` damages, and a judged run's limit. The cycles are all that it took, however it ended.
- The words are the program's, and any other that the base run loads or stores. `-w` chooses them instead, as `WORD` or `WORD..WORD` with both ends included, and may be repeated.
- A word in the program is named by the nearest label at or before it. The total counts pairs of a word and a cycle.
- A survey [can be slow](#limits) if the program is long, or if its runs hang.

## Keeping the newest records
A program that copies a few damaged words fills the four error slots with loads that no longer matter, and the record of the load that does matter is dropped. `run` and `survey` take `--keep-newest` for the other design, in which old records make way for new ones. Here it lets a handler find the word to mend:

    $ ./mcheck run examples/newest.asm -d a@0 -d b@0 -d c@0 -d d@0 -d e@0 --compare

    The program crashed at address 10 after 10 cycles: there's no address 65541.
    ...
      cycle 5     5: load r5, [16]  copied from word 16 to r5 (deferred, lost: the slots are full)
    ...
    Verdict: crashed.

    $ ./mcheck run examples/newest.asm -d a@0 -d b@0 -d c@0 -d d@0 -d e@0 --compare --keep-newest
    50
    ...
      cycle 5  5: load r5, [16]    copied from word 16 to r5 (deferred, replacing an older record in slot 0)
    ...
    Verdict: recovered.

- The first empty slot is still used first. If there's none, the lost flag is raised, and the new record takes the slot of the oldest one that's no graver, even if a later one is milder still. The others stay where they are.
- **A milder record still never replaces a graver one.** So a load's record passes over a machine check's, however old that is, and is dropped if all four are checks. A handler should `clear` the records that it has dealt with.
- A record's age goes by when it was logged, so one that goes into a cleared slot is the newest. A damage's new record may push out an old one of its own.
- In a survey, it applies to the base run and to every judged run.

## The processor
It has 65,536 words of memory and the registers `r0` to `r15`. Each is 32 unsigned bits and one poison bit, and starts as 0. A program is loaded at address 0 and starts there. An instruction is one word, and takes one cycle, even if it faults.

Below, `n` is a number up to 65535, and `x` is `n`, `rb` or `rb+n`. Every instruction depends on its own word, and on the register in its `x`.

| Opcode (hex) | Instruction | What it does | Also depends on |
|-|-|-|-|
| 01 | `halt` | Ends the program | |
| 02 | `set ra, n` | Overwrites `ra` | |
| 03 | `move ra, rb` | Copies `rb` to `ra` | |
| 04, 05 | `load ra, [x]`, `store ra, [x]` | Copies from or to memory | |
| 06 | `out ra` | Prints `ra` in decimal, on a line | `ra` |
| 10 to 17 | `add`, `sub`, `mul`, `and`, `or`, `xor`, `shl`, `shr` `ra, x` | Changes `ra` by `x`. Results wrap, and shifts use `x` modulo 32 | `ra` |
| 18 | `less ra, x` | Sets `ra` to 1 if it's below `x`, and else to 0 | `ra` |
| 20 | `jump x` | Goes to `x` | |
| 21, 22 | `jz ra, n`, `jnz ra, n` | Goes to `n` if `ra` is zero, or isn't | `ra` |
| 23 | `call ra, x` | Goes to `x`, with the next address in `ra` | |
| 30 | `handler x` | Sets the handler's address | |
| 31, 32 | `retry`, `skip` | Leaves the handler, for the instruction that faulted or the next | |
| 33 to 36 | `severity`, `cause`, `site`, `place` `ra, x` | Reads that field of error slot `x` | |
| 37 | `clear x` | Empties error slot `x` | |
| 38 | `lost ra` | Reads the lost flag, and lowers it | |

### Machine checks and the error registers
An instruction that depends on poison has no effect, and the handler is called in its place. If there's no handler, or it's running already, the check is fatal. The handler counts as running until `retry` or `skip`, wherever it jumps. So for a check in that time, the report gives the cycle of the latest check that called the handler, whichever damage raised it:

    fatal. It was used while the handler was running. The check at cycle 2 called the handler, and no retry or skip had ended it.

There are four slots for records, whose fields all read as 0 while they're empty.

| Field | Values |
|-|-|
| severity | 1 deferred (poison was loaded from memory, with no alarm), 2 recoverable (the handler was called), 3 fatal |
| cause | 1 load, 2 arithmetic, 3 addressing, 4 branch, 5 output, 6 fetch |
| site | The instruction's address |
| place | The poisoned word's address, or 65536 plus a register's number |

A record goes in the first empty slot. If there's none, the lost flag is raised, and the new record replaces the first of the mildest ones if it's graver, and is dropped if it isn't. [`--keep-newest`](#keeping-the-newest-records) changes which one it replaces.

The poison bit is all that's kept for a word. A damaged word's own bits are worthless, so they hold the number of the damage, which lets the report follow its copies. No instruction can read that number.

### Assembly and byte programs
`run` and `survey` read a file named `*.asm` as assembly, and any other as bytes.

In assembly, a line is `label: instruction ; comment`. A number is decimal, hexadecimal as in `0x1f`, a label or a sum of those. `word 1, 2` places data, and `space 8` places zeros.

Lines end in LF or CR LF, in any mix. A carriage return that isn't directly followed by a line feed is refused, even in a comment or as the last byte. The exit code is 2, and the message gives the file and the first such line.

`assemble` turns assembly into a byte program:

    ./mcheck assemble examples/sum.asm -o sum.bin
    ./mcheck run sum.bin -d 18@0 --max-cycles 1000

It never writes to a name that ends in `.asm`, whether or not that file exists. It refuses such a name after `-o`, or a link to one, with exit code 2.

A byte program is its words in order, each with its high byte first. An instruction's four bytes are the opcode (plus 0x80 if `x` has a register), `a * 16 + b`, and `n` with its high byte first.

## Exit codes
| Code | Meaning |
|-|-|
| 0 | The program halted, or it was assembled, or a survey is complete, whatever its verdicts |
| 1 | A fatal machine check stopped the program |
| 2 | The input was bad, or the undamaged run didn't halt |
| 3 | The program crashed by its own mistake |
| 4 | The program reached the cycle limit |
| 101 | The output couldn't be written |
| 141 | The reader closed the pipe, as `head` does. There's no message |

A run stops within a second of printing something that can't be written, as on a full disk, even with `--trace` or if the program never ends. It waits for a reader that's only slow.

## Limits
- **Size.** A program has to fit in the 65,536 words of memory.
- **Cycles.** A plain `run` has no cycle limit. With `--compare` or in a survey, the undamaged run gets 1,000,000 cycles, and a judged run gets ten times what the undamaged run took, plus 1,000. `--max-cycles` sets the limit for all of these.
- **Assembly under another name.** Assembly whose name doesn't end in `.asm` is read as bytes. If its size is a multiple of 4, it's run, and usually crashes with no hint.
- **Long programs.** A survey makes one run each time the base run fetches or loads a surveyed word. So its time can grow with the square of the cycles, and `-w` helps.
- **Runs that hang.** If a judged run's whole machine repeats exactly, with no damage still to come, a survey calls it hung without waiting for the limit. Its time then doesn't grow with the limit, whatever loops lie inside the repeat, with or without `--keep-newest`. A run that never repeats, or that still awaits damage, may take its whole limit. So may `run --compare`, which prints the run's output and its report.
- **A base run that hangs.** The base run always goes to its end, so if it hangs, the survey's time grows with the limit. One such survey took 8 seconds at a million cycles, and almost none with `-w` on the data word alone.
- **Memory.** Judging keeps the undamaged run's output in memory. An endless `out` with `--compare --max-cycles 100000000` took 193 MB before it was refused.

## What's proved, and what's only tested
The processor's handling of poison is proved, and so are the verdicts. Reading your files and options, and all that appears on the terminal, are only tested. `stet prove` checks the proofs, and `stet test --scripts` runs the tests.

These are proved for any program and any damage, with and without `--keep-newest`. An instruction *reads* a word if it depends on it or copies it.
- **Poison never reaches output or decides a branch.** There's a machine check exactly when an instruction depends on poison, and it then writes no word and prints nothing. Any other instruction does what it would with other values in the poisoned words. So a damaged program runs as it does undamaged until it has a check or reads error registers that the damage has changed. One that reads them can give a wrong answer with no check.
- **Damage that's overwritten before being read never stops the program.** Take away any damages that are overwritten unread or never read, and the run prints the same, raises the same checks, and ends in the same way at the same cycle. If no damage is read, there's no check at all.
- **A milder record never replaces a graver one, and every loss is flagged** until the program reads the flag. Each check and each load of poison makes a true record, which takes the slot described above or is dropped. Only `clear` and `lost` change the error registers in any other way, and the program reads them as they are. `--keep-newest` changes nothing until a record arrives while the slots are full.
- **Copies carry poison, and overwrites clear it.** `move`, `load` and `store` copy the words that they name. An instruction changes no word but the one that it writes, and damage changes nothing but its word. No instruction can read a damage's number.
- **A check is fatal exactly when no handler can be called.** Otherwise the handler runs until `retry` or `skip` goes back.
- **A run starts and ends as described.** It starts at address 0, with no poison, no handler and no records. Each damage lands just before its cycle, and those of one cycle land in the order given. Only `out` prints, only `halt` halts, and only the program's own mistake crashes it. Unless lost output stops it, a run ends at its first halt, crash or fatal check, or else at its limit. Carrying out an instruction, valid or not, never makes `mcheck` itself crash.
- **Each verdict is as in the table of verdicts.** So a run is never called unnoticed or recovered unless it halted and printed exactly what the undamaged run prints, or hung unless it would have reached its limit. A wrong run's difference is its first. Runs are judged exactly when the undamaged run halts in time, and the cycle limits are those given above.
- **For each of its words and cycles, a survey gives the verdict of a whole run with that damage added last.** It covers each cycle of the base run once, in order, and joins neighboring cycles with the same verdict.
- **The command never saves a file under a given name that ends in `.asm`,** and has no other way to change a file.

These are only tested:
- The values that `set`, `call` and arithmetic write, and which instruction comes next, except on the way into or out of the handler.
- Which register a record names, if an instruction depends on two poisoned ones.
- The report, including each damage's outcome, and the trace.
- Which words a survey covers, their order and names, its totals and its speed. That includes whether each repeat is seen.
- The assembler, the byte format, the command line, refusing a link to a `.asm` name, the exit codes, and writing output and verdicts to the terminal.
- That `mcheck` itself doesn't crash outside an instruction. An index or a sum that isn't proved safe is checked as it runs.

The tests compare random programs under random damage with a simple second processor, and with their own runs under less damage. Some overflow the slots, with and without `--keep-newest`. Random surveys are compared with a run for each word and cycle. Some of each also go through the command line.
