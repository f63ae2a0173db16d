# Notes

## Open questions about the spec
- **Does "one extra bit per word" bind the report too?** Taken as yes. Nothing else is kept for each word. A damaged word's own 32 bits are worthless, so they hold the number of the damage, and that's how the report tells one error's copies from another's.
- **Is a copy "reading" the damage?** Taken as yes, but it isn't depending on it. Loading poison leaves a mild record in the error registers, and never interrupts the program.
- **Which error is lost when the registers are full and the new one is no graver than any there?** The new one, since the first error usually explains the later ones.
- **Does arithmetic whose answer is known anyway, such as `xor r1, r1`, depend on poison?** Taken as yes: the spec says that arithmetic triggers a fault.

## Rules that must always hold
1. A poisoned value never reaches output or decides a branch. Nor is it used in arithmetic, as an address or as an instruction.
2. A copy of poison is poison, and an overwrite clears it. No other word changes.
3. The alarm is raised only when the program depends on a damaged value.
4. Damage that's overwritten before being read never stops the program.
5. When the error registers are full, a milder error never replaces a graver one, and the loss is flagged.
6. The report gives each damage the outcome that it really had.
