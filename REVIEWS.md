# Reviews

## 2027-01-09, of f1effb3
One small bug, in how much is recorded. I found no wrong result, failed undo or crash.

### What I tried
- 40,000 random programs against an interpreter of my own, with ranges, calls, clashing names, steps
  that wrap around, and xorshift steps on state, items and locals. The results, whether there's a fault,
  the printed procedures run both ways, and `measure`'s totals all agreed. `run` printed what it did
  before the xorshift ticket, and so did the other commands on files without a step.
- Shifts by 0, 63 and 64, one-value ranges, the largest constants, a BOM, CR LF, empty and cut-off files,
  wrong flags, a full disk, an array too large for memory, and a translation piped back in.
- Calls 9,999 deep with 128 statements each, 999 `else if`s, 900 parameters, an array of a million given
  items, and a sample of 500,000 calls. Each command took at most 5 s.

### Bugs
1. **Declaring a range can make a statement cost more.** It takes an index of over 36 parts, so few will
   meet it.

       L="i$(printf ' * 1%.0s' $(seq 36))"
       for range in '' 'in 0..0x7fffffffffffffff'; do
         echo "var a[3] $range proc p(i) {
           a[$L + 1] = 0  a[$L + 2] = 0
           a[$L] ^= a[$L] >> 1
           a[$L + 1] = 1  a[$L + 2] = 1
         } sample s { p(0) }" | tmp/main measure -
       done

   Line 4 costs nothing without the range. So it should cost nothing with it, since README.md says that
   "declaring a range makes no statement cost more". It costs 126 bits, and the history grows from 24
   bytes to 32. NOTES.md says that a long index makes the other items be forgotten, but not that a range
   can bring that on.

### For the owner to decide
1. **The usual xorshift64 still costs 8 bytes a draw.** Of `rng ^= rng << 13  rng ^= rng >> 7
   rng ^= rng << 17`, the middle step records a word, though the ticket lists its form. This is the open
   question in NOTES.md, and the step really does lose a bit. Adding README.md's mask makes it free, but
   changes the numbers that the generator gives.
2. **Steps on a local can still cost a word for each call.** The ticket wants `measure` to count nothing
   for them. `var t = k  t ^= t << 13  y += t` pushes t as "can't be worked out again", though k gives it,
   and with `t ^= 13` it pushes nothing. A generator in the common C style, `var t = rng`, three steps on
   t, and `rng = t`, records a word too, as NOTES.md says.
3. **A line that starts with `--` silently joins the one above.** With x at 5, `y = 3` and then `--x` on
   the next line leaves x at 5 and y at 8. The language has no `--`, but someone who's used to C gets no
   warning. `x++` is refused, and so is `--x` after a semicolon.
4. **A file whose lines end in a bare CR loses everything after its first comment.** If it starts with one,
   `translate` prints nothing and exits with 0. NOTES.md gives the rule.
5. **Many locals and many xorshift steps in one procedure are slow to translate.** With 999 locals and
   then 20,000 of `x ^= x << 1`, `translate` takes 153 s, where it took 4.5 s before the ticket. I don't
   count it as a bug, since a likelier procedure, of 990 draws that each go in a local, takes 2 s.
