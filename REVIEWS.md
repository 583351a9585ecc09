# Reviews

## 2027-01-09, of f1effb3
One small bug, in how much is recorded. I found no wrong result, failed undo or crash.

### What I tried
- 40,000 random programs against an interpreter of my own, with ranges, calls, clashing names, steps
  that wrap around, and xorshift steps on state, items and locals. The results, whether there's a fault,
  the printed procedures run both ways, and `measure`'s totals all agreed. `run` printed what it did
  before the xorshift ticket, and so did the other commands on files without a step.
- Shifts by 0, 63 and 64, one-value ranges, the largest constants, a BOM, CR LF, empty and cut-off files,
  wrong flags, a full disk, an array too large for memory, and a translation piped back in.
- Calls 9,999 deep with 128 statements each, 999 `else if`s, 900 parameters, an array of a million given
  items, and a sample of 500,000 calls. Each command took at most 5 s.

### Bugs
1. **Declaring a range can make a statement cost more.** It takes an index of over 36 parts, so few will
   meet it.

       L="i$(printf ' * 1%.0s' $(seq 36))"
       for range in '' 'in 0..0x7fffffffffffffff'; do
         echo "var a[3] $range proc p(i) {
           a[$L + 1] = 0  a[$L + 2] = 0
           a[$L] ^= a[$L] >> 1
           a[$L + 1] = 1  a[$L + 2] = 1
         } sample s { p(0) }" | tmp/main measure -
       done

   Line 4 costs nothing without the range. So it should cost nothing with it, since README.md says that
   "declaring a range makes no statement cost more". It costs 126 bits, and the history grows from 24
   bytes to 32. NOTES.md says that a long index makes the other items be forgotten, but not that a range
   can bring that on.

### For the owner to decide
1. **The usual xorshift64 still costs 8 bytes a draw.** Of `rng ^= rng << 13  rng ^= rng >> 7
   rng ^= rng << 17`, the middle step records a word, though the ticket lists its form. This is the open
   question in NOTES.md, and the step really does lose a bit. Adding README.md's mask makes it free, but
   changes the numbers that the generator gives.
2. **Steps on a local can still cost a word for each call.** The ticket wants `measure` to count nothing
   for them. `var t = k  t ^= t << 13  y += t` pushes t as "can't be worked out again", though k gives it,
   and with `t ^= 13` it pushes nothing. A generator in the common C style, `var t = rng`, three steps on
   t, and `rng = t`, records a word too, as NOTES.md says.
3. **A line that starts with `--` silently joins the one above.** With x at 5, `y = 3` and then `--x` on
   the next line leaves x at 5 and y at 8. The language has no `--`, but someone who's used to C gets no
   warning. `x++` is refused, and so is `--x` after a semicolon.
4. **A file whose lines end in a bare CR loses everything after its first comment.** If it starts with one,
   `translate` prints nothing and exits with 0. NOTES.md gives the rule.
5. **Many locals and many xorshift steps in one procedure are slow to translate.** With 999 locals and
   then 20,000 of `x ^= x << 1`, `translate` takes 153 s, where it took 4.5 s before the ticket. I don't
   count it as a bug, since a likelier procedure, of 990 draws that each go in a local, takes 2 s.

## 2027-01-09, a second review, of c920768
Two small bugs, both in how much is recorded. I found no wrong result, failed undo or crash. The code
hasn't changed since the review above, so what that lists still stands.

### What I tried
- The rows of README.md's table of what goes on the history, where they meet ranges, calls and locals.
- 20,000 random programs that are dense in copies and `==` conditions, each with and without ranges. `run`
  and `measure` gave the same faults at the same places, and the printed procedures ran both ways. None of
  them met bug 1, which I built by hand.
- 20,000 copies of the two examples with a word or two changed, odd numbers such as `010` and `1e3`, odd
  spaces and line breaks, and hand-written pushes and pops that don't match.
- A file reached through a link or a pipe, a folder, a name that isn't UTF-8, and closed input and output.
- `while`, `for` and `if` nested nearly 10,000 deep through calls, 50,000 procedures, 3,000 samples, and
  20 million calls on an array of as many items. The deep files took up to 20 s, and the rest up to 6 s.

### Bugs
1. **Declaring a range on one variable can make an update of another cost a word.** Unlike the bug above,
   it takes nothing long or odd.

       for range in '' 'in 0..4'; do
         echo "var turn $range  var owner
         proc pass(port) { if turn == port { turn = (turn + 1) % 4 } }
         proc leave(id) {
           var port = id  port -= 1  pass(port)
           if owner == port { owner = id % 4 }
         } sample s { for k in 0..100 { leave(k % 4 + 1) } }" | tmp/main measure -
       done

   Without the range, line 5 costs 100 bits and no words, and the history is 25 bytes. It should be no more
   with the range, since README.md says that "declaring a range makes no statement cost more". But line 5
   gains 100 words, and the history is 825 bytes. `translate` prints a `push owner` that wasn't there.
2. **A `while` loop with nothing to undo records its turns, if it calls a procedure.** Few will meet it.

       echo 'proc check(v) { var ok = v in 0..1000 }
       proc p(k) { var t = k  while t > 0 { t /= 2  check(t) } }
       sample s { p(9) }' | tmp/main measure -

   The history should be 0 bytes. README.md says that a `while` loop costs nothing if "its body has nothing
   to undo", and `check_backward` is empty. It's 8 bytes, and 0 once the call is taken out.

### For the owner to decide
1. **A copy that nothing uses can turn a bit into a word.** With `var busy in 0..2`, `busy = k & 1` costs one
   bit. Put `var was = busy` before it, and the call costs 64, even if nothing reads `was`. NOTES.md says
   that a copy has no range, but not that it may be recorded in place of the variable.
2. **README.md promises more than is done for "a recent condition or copy".** Each of these records the old
   value, though a condition or a copy still gives it. I don't count them as bugs, since NOTES.md lets the
   translator record what it can't tell, but README.md's table has no such exception.
   - `var port = id  port -= 1  if owner == port { owner = -1 }`. With `var port = id - 1`, it doesn't.
   - `while busy == 0 { busy = 1 }`. With `if`, it doesn't.
   - `var t = x  t += 1  x = t`.
