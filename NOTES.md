# Notes

## Open questions about the spec
- **Does "one extra bit per word" bind the report too?** Taken as yes. Nothing else is kept for each word. A damaged word's own 32 bits are worthless, so they hold the number of the damage, and that's how the report tells one error's copies from another's.
- **Is a copy "reading" the damage?** Taken as yes, but it isn't depending on it. Loading poison leaves a mild record in the error registers, and never interrupts the program.
- **Which error is lost when the registers are full and the new one is no graver than any there?** The new one, since the first error usually explains the later ones.
- **Does arithmetic whose answer is known anyway, such as `xor r1, r1`, depend on poison?** Taken as yes: the spec says that arithmetic triggers a fault.
- **Should a run that never ends still explain itself?** Taken as only with `--max-cycles`. A handler that retries without mending anything loops for ever, and Ctrl-C then gives no report. The alternatives are a default limit, or a report at Ctrl-C.
- **Does a lone carriage return end a line of assembly?** Taken as no: lines end in LF or CR LF. So a file with only CRs that starts with a comment is all comment, and assembles to an empty program with no warning. The alternative is to refuse it.

## Rules that must always hold
1. A poisoned value never reaches output or decides a branch. Nor is it used in arithmetic, as an address or as an instruction.
2. A copy of poison is poison, and an overwrite clears it. No other word changes.
3. The alarm is raised only when the program depends on a damaged value.
4. Damage that's overwritten before being read never stops the program.
5. When the error registers are full, a milder error never replaces a graver one, and the loss is flagged.
6. The report gives each damage the outcome that it really had.

## Other rules
- Only memory can be damaged. Poison reaches a register by being loaded.
- Damages are numbered from 1 in the command line's order, and those of one cycle land in that order.
- Poison that lands on poison replaces it, and takes the blame for that word from then on.
- Each load of poison is logged, even of a word that has been logged before. A `move` or a `store` of poison isn't.
- If an instruction depends on two poisoned registers, the record names `ra`.
- A poisoned jump or call target has the cause branch. A poisoned handler address or slot number has the cause addressing.
- The handler shares the program's registers, and counts as running until `retry` or `skip`, wherever it jumps.
- A word that's no instruction, an address above 65535, a slot above 3, or `retry` or `skip` outside the handler crashes the program. No handler is called, and nothing is logged.
- An instruction's unused fields are ignored, and `rb+n` wraps at 32 bits.
- A damage that was used is reported as handled or fatal, even if copies of it remain.
- The report lists a damage's first 8 and last 4 events, and always the one that its outcome rests on: the first check if it was handled, or the end of its last copy if it was discarded or covered. It lists 6 of the places that it's still in, and counts the other events and places. `--trace` shows every event.
- The program's output, the trace and the report all go to standard output, with a blank line before the report.
- A run has no cycle limit unless one is given, and one that's interrupted prints no report. Its output reaches a file or a pipe as it runs.
- `space` can only use a label that comes before it.
- `assemble` refuses to write over its source, or to a named pipe.
