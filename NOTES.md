# Notes

## Open questions
- SPEC.md names no language for the procedures, so they're written in a small one of this tool's
  own, and are printed in the same one. Would the author rather have C?
- SPEC.md doesn't say how wide an integer is. Here it has 64 bits and wraps around, so that adding
  can always be undone by subtracting.
- "Only what would otherwise be lost" can't be decided for every program. Where the translator
  can't tell that a value can be worked out again, it records the value.
- In a search such as `if a[i] < a[best] { best = i }`, where `best` is a local, undoing doesn't need
  the choices at all. But the branch can change what its condition reads, so each is recorded, as
  SPEC.md says. Leaving them out would save a bit for each test. Is that wanted?

## Rules that must always hold
1. Running forward and then backward gives me back every variable exactly.
2. Running forward and then backward leaves the history as it was, whatever was on it before.
3. The forward version computes the same results as my original, and stops with an error only if
   the original does.
4. A branch choice goes unrecorded only when the branch can't change what its condition reads.
5. An update that arithmetic can undo costs me no history.
6. The history that's reported for a sample is what the printed procedures really use.
