# Notes

## Open questions
- SPEC.md names no language for the procedures, so they're written in a small one of this tool's
  own, and are printed in the same one. Would the author rather have C?
- SPEC.md doesn't say how wide an integer is. Here it has 64 bits and wraps around, so that adding
  can always be undone by subtracting.
- "Only what would otherwise be lost" can't be decided for every program. Where the translator
  can't tell that a value can be worked out again, it records the value.
- In a search such as `if a[i] < a[best] { best = i }`, where `best` is a local, undoing doesn't need
  the choices at all. But the branch can change what its condition reads, so each is recorded, as
  SPEC.md says. Leaving them out would save a bit for each test. Is that wanted?
- An update that rule 5 makes free can still cost history elsewhere, if it reads a local, since undoing
  then needs that local back. `var t = x  y += t  while t > 0 { t /= 2 }` records t on every turn, and
  without `y += t` it records nothing. Saving t once before the loop would cost one word, but would
  waste it on a loop that only adds to t. Should the translator weigh the two? For now, a second
  local for the loop avoids the cost.
- A sample whose arrays or history don't fit in memory ends with the runtime's own message and exit
  code 102, unless the system kills it first. Should there be a limit, such as `--max-memory`, that
  stops it with an ordinary fault?

## Rules that must always hold
1. Running forward and then backward gives me back every variable exactly.
2. Running forward and then backward leaves the history as it was, whatever was on it before.
3. The forward version computes the same results as my original, and stops with an error only if
   the original does.
4. A branch choice goes unrecorded only when the branch can't change what its condition reads.
5. Adding, subtracting or xoring something that doesn't depend on the target costs me no history.
6. The history that's reported for a sample is what the printed procedures really use.
7. If a file translates, `run` accepts the translation.

## Other rules
- A name can't be declared while another like it is in scope. Procedures and samples share a set of
  names of their own. A loop's counter can't be changed.
- Numbers may have `_` between digits. A hex number gives all 64 bits, so `0xffffffffffffffff` is -1.
- `&&` and `||` skip their right side if the left settles the result, even in a constant. Comparisons
  don't chain.
- A line ends at LF or CR LF. A CR by itself is only a space, so it doesn't end a comment.
- `pop()` and `pop_bit()` can only be a whole value, condition, bound or argument. `translate` and
  `measure` refuse a file that pushes or pops.
- Two indexes are known to give the same item, or different ones, if they're written alike but for
  constants that are added or subtracted. So `a[n - i] += a[n - 1 - i]` and `a[i + 1] = a[1 + i] ^ 5`
  are inverted. `a[i] += a[j]` and `a[i + j] = a[j + i] ^ 5` record the old value.
- In `a[a[0]] += 1`, the update costs nothing, but its index can cost a word. That doesn't break rule
  5, since something really is lost: `[0, 5]` and `[1, 4]` both become `[1, 5]`.
- A backward call passes 0 for an argument that the backward procedure doesn't use.
- A printed local gets a number, as in `index_2`, if its name is already in use there.
- `measure` counts 8 bytes for a word, and 8 bits to a byte. The sample stands for the event loop, so
  what's recorded to undo its own statements, or to keep its calls' arguments, is listed apart.
- If any sample stops at a fault, only that fault is printed.
- To stay within the stack, an expression has at most 1,000 parts. Blocks, locals and arguments nest
  at most 1,000 deep in a procedure, and 10,000 deep through calls. An array has from 1 to 2^40 items,
  if memory allows. So that a translation always fits, `run` doesn't count locals, and lets an
  expression have 5,000 parts.
