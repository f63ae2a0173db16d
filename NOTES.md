# Notes

## Rules that must always hold
1. A poisoned value never reaches output or decides a branch. Nor is it used in arithmetic, as an address or as an instruction. The alarm is raised in place of each such use, and at no other time.
2. A copy of poison is poison, and an overwrite clears it. No other word changes.
3. Damage that's overwritten before being read never stops the program.
4. When the error registers are full, a milder error never replaces a graver one, and the loss is flagged.
5. `--keep-newest` makes no difference to a run until a record arrives while the slots are full.
6. The report gives each damage the outcome that it really had.
7. A run is never called unnoticed or recovered unless it halted and printed exactly what the undamaged run prints, and never called hung unless it would have reached its limit.
8. For every word and cycle, a survey gives just the verdict of `run --compare` with the same options and that damage added last.
9. `assemble` never writes to a name that ends in `.asm`, not even through a link with another name.

## Other rules
SPEC.md and README.md give the rest.

### The processor
- Poison that lands on poison replaces it, and takes the blame for that word from then on.
- Arithmetic depends on poison even if its answer is known anyway, as in `xor r1, r1`.
- A load of poison is logged even if its word has been logged before. A `move` or a `store` of poison isn't logged.
- If an instruction depends on two poisoned registers, the record names `ra`.
- A poisoned jump or call target has the cause branch. A poisoned handler address or slot number has the cause addressing.
- The handler shares the program's registers.
- A word that's no instruction, an address above 65535, a slot above 3, or `retry` or `skip` outside the handler crashes the program. No handler is called, and nothing is logged.
- An instruction's unused fields are ignored, and `rb+n` wraps at 32 bits.

### The report
- Damages are numbered from 1, in the command line's order.
- A damage that was used is reported as handled or fatal, even if copies of it remain.
- The report lists a damage's first 8 and last 4 events, and always the one that its outcome rests on: the first check if it was handled, or the end of its last copy if it was discarded or covered. It lists 6 of the places that it's still in, and counts the other events and places. `--trace` shows every event.
- The report and the trace call a replaced record "milder" if the new one is graver, and "older" if the two are as grave.

### Output
- The program's output, the trace and the report all go to standard output, with a blank line before the report.
- A run's output reaches a file or a pipe as it runs, and a run that's interrupted prints no report. A survey prints nothing until it's complete.

### Surveys
- A survey's words don't include one beyond the program that the base run only fetches, or that only a `-d` names. `-w` can choose those, and a word that it chooses twice gets one line.

### Assembly
- A lone carriage return is reported ahead of any other mistake in the assembly, even one on an earlier line. Its line is counted by line feeds.
- `space` can only use a label that comes before it.
- `assemble` refuses to write to a named pipe. It refuses to write over its source too, with "--out is the source file" whatever the source's name.
