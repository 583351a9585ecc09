# Notes

## Rules that must always hold
Rules 1 and 2 hold from any state that's within the declared ranges.

1. Running forward and then backward gives me back every variable exactly, and leaves the history as it
   was, whatever was on it before.
2. The forward version computes the same results as my original, and stops at a fault just when the
   original does.
3. A branch choice goes unrecorded only when the branch can't change what its condition reads.
4. These cost me no history:
   - adding, subtracting or xoring something that doesn't depend on the target;
   - a step that wraps around, as README.md describes it;
   - a xorshift step that README.md calls free;
   - calling a procedure that has nothing to undo.
5. The history that's reported for a sample is what the printed procedures really use.
6. If a file translates, `run` accepts the translation.
7. A variable with a range never holds a value outside it, going forward or backward.
8. A recorded value of a variable with a range takes the fewest bits that tell the range's values
   apart. So does an unchanged copy of it that has no range of its own, as README.md describes it.
9. Declaring a range that a sample keeps to never changes the sample's results, and makes no statement
   cost more, apart from the exceptions that README.md gives.
10. A file's line ends make no difference to what any command prints.

## Other rules
- A free update can still cost history elsewhere, if it reads a local, since undoing then needs that
  local back. `var t = x  y += t  while t > 0 { t /= 2 }` records t on every turn. A second local for
  the loop avoids that.
- An update that gets its old value from a local without ranges does so with them too, to keep rule 9.
  That holds even where restoring the local takes more bits than recording the update would.
- A name can't be declared while another like it is in scope. Procedures and samples share a set of
  names of their own. A loop's counter can't be changed.
- Numbers may have `_` between digits. A hex number gives all 64 bits, so `0xffffffffffffffff` is -1.
- `&&` and `||` skip their right side if the left settles the result, even in a constant. Comparisons
  don't chain.
- A file's first `--` is reported ahead of any other mistake in it, even an earlier one.
- A pop can only be a whole value, condition, bound or argument. `translate` and `measure` refuse a
  file that pushes or pops.
- A local that starts outside its range, even by starting as 0, is a fault when it's reached, and not a
  mistake in the file. No range includes the largest integer, since HIGH is left out.
- A copy counts as changed if any update or swap names it as a target, even one that never runs. In a
  translation, only its push and its pop name the range that it's recorded in.
- A narrow entry has only a width, and no range. So `pop(10..14)` after `push 1 in 0..4` gives 11, and
  `push_bit` has the same width as `0..2`. A word isn't the same width as any narrow entry, even one of
  64 bits. It's a fault to push a value that's outside the push's own range.
- Whether a range saves a xorshift step is judged by the bits that all its values share. So
  `x ^= (x >> 1) & -16` is recorded for x in `-8..8`, though every negative x would stop at a fault there.
- Two indexes are known to give the same item, or different ones, if they're written alike but for
  constants that are added or subtracted. So `a[n - i] += a[n - 1 - i]` and `a[i + 1] = a[1 + i] ^ 5`
  are inverted. `a[i] += a[j]` and `a[i + j] = a[j + i] ^ 5` record the old value.
- In `a[a[0]] += 1`, the update costs nothing, but its index can cost a word. That doesn't break rule
  4, since something really is lost: `[0, 5]` and `[1, 4]` both become `[1, 5]`.
- A recorded choice is something to undo, so a procedure that only has `var t = v  if t { t = 0 }` still
  makes a `while` loop that calls it record its turns.
- A backward call passes 0 for an argument that the backward procedure doesn't use.
- A printed local gets a number, as in `index_2`, if its name is already in use there.
- `measure` counts 8 bytes for a word, and 8 bits to a byte. The sample stands for the event loop, so
  what's recorded to undo its own statements, or to keep its calls' arguments, is listed apart.
- If any sample stops at a fault, only that fault is printed.
- To stay within the stack, an expression has at most 1,000 parts. Blocks, locals and arguments nest
  at most 1,000 deep in a procedure, and 10,000 deep through calls. An array has from 1 to 2^40 items,
  if memory allows. So that a translation always fits, `run` doesn't count locals, and lets an
  expression have 5,000 parts.
