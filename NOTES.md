# Notes

## Open questions about the spec
None.

## Rules that must always hold
1. A poisoned value never reaches output or decides a branch. Nor is it used in arithmetic, as an address or as an instruction.
2. A copy of poison is poison, and an overwrite clears it. No other word changes.
3. The alarm is raised only when the program depends on a damaged value.
4. Damage that's overwritten before being read never stops the program.
5. When the error registers are full, a milder error never replaces a graver one, and the loss is flagged. That holds with `--keep-newest` too.
6. The report gives each damage the outcome that it really had.
7. For every word and cycle, a survey gives just the verdict of `run --compare` with the same options and that damage added last.
8. A run is never called unnoticed or recovered unless it halted and printed exactly what the undamaged run prints.
9. Judging costs a plain `run` nothing: without `--compare`, it has no default limit and does no extra work.
10. With `--keep-newest`, a run is just as it is without it until a record arrives while the slots are full. Without it, the ages of records decide nothing, and aren't kept.
11. `assemble` never writes to a name that ends in `.asm`, not even through a link with another name.
12. A run is only called hung if it would have reached its limit.

## Other rules
- "One extra bit per word" binds the report too: a run keeps nothing else for each word. A damaged word's own 32 bits hold the number of the damage, which is how the report tells one error's copies from another's.
- A copy reads the damage, but doesn't depend on it. Loading poison leaves a mild record in the error registers, and never interrupts the program.
- When the error registers are full and a new error is no graver than any there, the new one is lost. With `--keep-newest`, it's only lost if it's milder than all four.
- With `--keep-newest`, a new record replaces the oldest one that's no graver, even if a later one is milder still, or is about the same damage. A record's age goes by when it was logged.
- The report and the trace call a replaced record "milder" if the new one is graver, and "older" if the two are as grave.
- Arithmetic depends on poison even if its answer is known anyway, as in `xor r1, r1`.
- Only memory can be damaged. Poison reaches a register by being loaded.
- Damages are numbered from 1 in the command line's order, and those of one cycle land in that order.
- Poison that lands on poison replaces it, and takes the blame for that word from then on.
- Each load of poison is logged, even of a word that has been logged before. A `move` or a `store` of poison isn't.
- If an instruction depends on two poisoned registers, the record names `ra`.
- A poisoned jump or call target has the cause branch. A poisoned handler address or slot number has the cause addressing.
- The handler shares the program's registers.
- A word that's no instruction, an address above 65535, a slot above 3, or `retry` or `skip` outside the handler crashes the program. No handler is called, and nothing is logged.
- An instruction's unused fields are ignored, and `rb+n` wraps at 32 bits.
- A damage that was used is reported as handled or fatal, even if copies of it remain.
- The report lists a damage's first 8 and last 4 events, and always the one that its outcome rests on: the first check if it was handled, or the end of its last copy if it was discarded or covered. It lists 6 of the places that it's still in, and counts the other events and places. `--trace` shows every event.
- The program's output, the trace and the report all go to standard output, with a blank line before the report.
- A run has no cycle limit unless `--max-cycles` or `--compare` gives it one, and one that's interrupted prints no report. Its output reaches a file or a pipe as it runs.
- A survey prints nothing until it's complete. If its reader closes the pipe, as `head` does, it ends quietly with 141, like `run`.
- A survey's words don't include one beyond the program that the base run only fetches, or that only a `-d` names. `-w` can choose those, and a word that it chooses twice gets one line.
- A lone carriage return is reported ahead of any other mistake in the assembly, even one on an earlier line. Its line is counted by line feeds.
- `space` can only use a label that comes before it.
- `assemble` refuses to write over its source, or to a named pipe. For its source, the message is "--out is the source file", even if that name ends in `.asm`.
