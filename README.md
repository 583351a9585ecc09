# retrace

retrace is for the author of an event simulation who needs to roll steps back, and for whom copying the
whole state before each step is too slow. You write each step as a procedure, and retrace writes a forward
version and a backward version that undoes it. It reverses what it can by arithmetic, and puts only what
would otherwise be lost on a history stack. It also measures how much history your sample runs use.

The procedures are written in [the tool's own small language](#the-language), and both versions are
printed in that language too. Only `retrace run` runs the output. To use it in a simulation that's written
in another language, you have to carry it over yourself.

## Making a procedure reversible

The file examples/queue.rt has some state, one procedure, and a sample that calls it 100 times:

    var clock
    var waiting
    var queue[64]

    proc arrive(gap, job) {
      clock += gap
      if waiting < 64 {
        queue[waiting] = job
        waiting += 1
      }
    }

    sample rush {
      for i in 0..100 { arrive(3, i) }
    }

From the top of the project, build the tool and translate that file:

    stet build -o tmp/retrace
    tmp/retrace translate examples/queue.rt

That prints the state, and both versions of the procedure:

    var clock
    var waiting
    var queue[64]

    proc arrive_forward(gap, job) {
      clock += gap
      if waiting < 64 {  // the branch can change waiting, so the choice is recorded
        push queue[waiting]  // about to be overwritten
        queue[waiting] = job
        waiting += 1
        push_bit 1
      } else {
        push_bit 0
      }
    }

    proc arrive_backward(gap, job) {
      if pop_bit() {  // was: if waiting < 64
        waiting -= 1
        queue[waiting] = pop()
      }
      clock -= gap
    }

To roll calls back, call their backward procedures, last first, with the values that their arguments had
going forward. A translation has no samples, so add one to try it. This makes two calls, undoes the
second, and prints the variables other than the long queue:

    (tmp/retrace translate examples/queue.rt
     echo 'sample undo { arrive_forward(3, 7)  arrive_forward(5, 8)  arrive_backward(5, 8) }'
    ) | tmp/retrace run - | grep -v queue

What's left is the work of the first call, and the two entries that would undo it:

    sample undo
      clock = 3
      waiting = 1
      2 entries left on the history

To see what the history costs, measure the original file:

    tmp/retrace measure examples/queue.rt

That runs each sample forward and then backward. It compares the history with copying every variable
before each call that the sample makes, and lists the lines that recorded something, costliest first:

    sample rush
      calls:    100
      history:  525 bytes, 5.3 per call (64 words and 100 bits)
      copying:  52,800 bytes, 528 per call
      checked:  forward matches the original, and backward restores everything

      line  words  bits  statement
         8     64     0  queue[waiting] = job
         7      0   100  if waiting < 64 {

There are two larger programs to try, in examples/bank.rt and examples/heap.rt.

## The commands

| Command | What it does |
|-|-|
| `retrace translate FILE` | It prints the forward and backward procedures. |
| `retrace measure FILE` | It runs each sample both ways, and reports the history that it used. |
| `retrace run FILE` | It runs each sample as it's written, and prints the variables. |

If FILE is `-`, the tool reads standard input. `measure` and `run` take `--sample NAME` to run just one
sample, and `--max-turns N` to stop a `while` loop that runs away.

The exit code is 1 for a mistake in the file or a fault in a sample, and 2 for a wrong command line or a
file that can't be read. It's 3 if output was lost, and 141 if the reader of a pipe went away. The tool
sets no limit on memory, and exits with 102 if that runs out.

## The language

| Write | For |
|-|-|
| `const n = 8` | a constant |
| `var x`, `var x = 5`, `var a[n]`, `var a = [3, 1, 2]` | the state, which starts as zeros unless it's given |
| `proc name(a, b) { … }` | a procedure, whose parameters are integers that it can't change |
| `sample name { … }` | a run to measure, which starts from the declared state |
| `x = e`, `a[i] += e`, `swap x, a[i]` | an update. Each arithmetic or bit operator has a form like `+=` |
| `var t = e` | inside a procedure, an integer that lasts until the end of its block |
| `var x in 0..8`, `var t = e in -3..4` | a variable of either kind that has a range |
| `if e { … } else if e { … } else { … }` | a branch, where anything but 0 is true |
| `for i in a..b { … }`, `for i in reverse a..b { … }` | a loop over a to b - 1, which are worked out once |
| `while e { … }` | any other loop |
| `name(e, e)` | a call of a procedure that's declared above, so there's no recursion |
| `push e`, `push_bit e`, `push e in 0..8`, `pop()`, `pop_bit()`, `pop(0..8)` | the history. `run` accepts these, so you can add a sample to a translation and try it |

Integers have 64 bits and wrap around. From loosest to tightest, the operators are `||`, `&&`, the
comparisons, `|`, `^`, `&`, `<< >>`, `+ -`, `* / %`, and the prefixes `- ~ !`. Division rounds toward
zero. A run stops at a fault if it divides by zero, shifts by less than 0 or more than 63 bits, has an
index outside its array, or would store a value outside a range. There's no `--`, so outside a comment
it's a mistake in the file. To negate twice, write `- -x` or `-(-x)`. Comments start with `//`, and
semicolons are optional. A line ends at LF, CR LF or a bare CR.

## What goes on the history

| For | It records nothing if | Otherwise it records |
|-|-|-|
| an update | it reads its target once, through `+`, `-`, `^`, `~` or a constant odd factor. Or it's a [step that wraps around](#ranges), or a [xorshift step](#xorshift-steps) that loses no bit. Or it changes a local that undoing won't use. Or a recent `if` or copy still gives the old value, as in `if busy == 0 { busy = 1 }`, within the limits below | the old value |
| a `swap` | always | |
| a branch | neither side can change a variable or an array that the condition reads | one bit |
| a `while` loop | its body has nothing to undo | the number of turns |
| a local, an argument, a loop's bound or an index | undoing doesn't use it, or it can be worked out again, within the limits below | its last value |

A call of a procedure that has nothing to undo, directly or through further calls, leaves nothing to undo.
The forward procedure still makes the call, and the backward one leaves it out.

### Where the savings stop
Where the translator can't tell that a value can be worked out again, it records the value. In each of
these cases, it records a word that a person could have done without.

- **A local that changes isn't restored just to give an old value,** since that could cost more than it
  saves. So this records `owner`, though it wouldn't after `var port = id - 1`:

      var port = id  port -= 1  if owner == port { owner = -1 }

  This records `x` for the same reason, though `var t = x  x = t + 1` records nothing:

      var t = x  t += 1  x = t

- **The condition of a `while` loop gives no old value.** This records `busy`, besides its turns:

      while busy == 0 { busy = 1 }

- **What's known of a variable is forgotten at a xorshift step, or a step that wraps around.** The step
  itself is free, but a copy or a condition from before it no longer counts. So this records the last
  value of `t`, though it wouldn't with `t ^= 13`:

      var t = k  t ^= t << 13  y += t

  Likewise, the last update in `var t = rng  t ^= t << 13  rng = t` records `rng`.

- **Those steps are only found in the forms that are given below.** So `x = (x + 1) * 3 % m`,
  `x = 255 & (x + 1)`, `x = (x << k) ^ x` and `x ^= (x << k) & m & n` all record the old value.

## Ranges

Any `var` may end with `in LOW..HIGH`. Both are constants, HIGH is left out, and an array's range is for
each item.

    var busy[8] in 0..2
    var seed = 1 in 1..2147483647
    var at = count in 0..256

An empty range, or state that starts outside its range, is a mistake in the file. A run stops at a fault
if an update, a swap, a pop or a local's first value would store something outside the range. The
arithmetic on the way isn't checked.

Such a variable is recorded in the fewest bits that tell the range's values apart, which `measure`
counts as bits. If the range has only one value, nothing is recorded. A narrow push and pop name the
range, and the entry holds how far the value is above LOW:

    push at in 0..256  // 8 bits
    at = pop(0..256)

It's a fault to pop a different width from the one on top.

A copy, such as `var was = busy[port]`, is recorded in the range of what it copies, on the line that
declares it. That's for a local that has no range of its own, starts as just a variable or an item that has
one, and is never changed. Any other local without a range takes a word, and so does an argument, a loop's
bound or an index.

A step that wraps around, `x = (a * x + c) % m`, records nothing if:
- a, c and m are constants, with a and m from 1 to 2^31, and c from 0 to 2^31;
- a and m share no factor above 1;
- x's range lies within `0..m`.

x may be an item or a local, and may stand on either side of the `*` and the `+`. The a or the c may be
absent, and c may be several constants, as in `(x + n - 1) % n`. Where m is a power of two, `& (m - 1)`
counts as `% m`.

Declaring a range makes no statement cost more, whichever other ranges there are, with two exceptions. One
is [a very long index](#a-very-long-index). The other is a copy that's given a range of its own, which is
recorded in that one even if it's wider. With `busy in 0..2`, `var was = busy` takes one bit, and
`var was = busy in 0..256` takes eight.

## Xorshift steps

A xorshift step is one of these, where k and mask are constants, and k is from 1 to 63:

| Step | It records nothing |
|-|-|
| `x ^= x << k` | always |
| `x ^= (x << k) & mask` | always |
| `x ^= (x >> k) & mask` | if the mask isn't negative, or x's range settles its sign |
| `x ^= x >> k` | if x's range settles its sign |

x may be an item or a local, with or without a range. The mask may stand on either side of the `&`, and
`x = x ^ (…)` counts as `x ^= …`. A range settles the sign if its values are all negative, or none are.

Any other right shift records the old value. `>>` keeps the sign, so the step xors the top bit with itself
and loses it: `x ^= x >> 7` takes both 0 and -1 to 0. A shift by 0 loses the mask's bits in the same way,
and is recorded unless all of x's values agree in those bits. A generator that was written for unsigned
numbers wants zeros shifted in, and these forms of it are free:

    rng ^= (rng >> 7) & 0x01ffffffffffffff  // 64 bits
    small ^= small >> 17                    // after `var small = 1 in 1..0x100000000`

The backward step is one update, which repeats the shift until every bit is known. So `x ^= x << 22` is
undone by `x ^= (x ^ (x << 22)) << 22`.

## What's proved and what's tested

The three promises of SPEC.md are proved, for every file that translates:

1. Running a forward procedure and then its backward one restores every variable exactly, and leaves the
   history as it was.
2. The forward procedure ends with the same variables as the original, and stops at a fault just when the
   original does.
3. A branch's choice goes unrecorded only when the branch can't change anything that its condition reads.

Reading the file, printing the translation and what each operator computes are only tested. So are the
numbers that `measure` prints, and many of the savings. On each sample, `measure` also checks as it runs
that forward matches the original, and that backward restores everything.

## The fine print

### What the proofs cover
The proofs are about a program once it has been read, and before it's printed. The checks that `measure`
makes also run the procedures as they are before printing. Nothing that's proved rules out a crash or a
hang of the tool itself.

The promises hold from any state that's within its ranges, whatever is on the history. The first is about
a forward run that doesn't stop at a fault, and a backward one that's given the same arguments.
src/rules.stet states them.

### What else is proved
These limits on what's recorded hold for every file that translates.
- A branch's choice isn't recorded unless one of its sides, or a procedure that they call, has an
  update of a variable or an array that the condition names.
- These updates record nothing:
  - one that only negates its target, flips its bits, or adds, subtracts or xors something that doesn't
    name the target's variable or array;
  - a xorshift step that the table of those steps calls free.

  For an array's item, that's proved only if its index is spelled the same way each time, doesn't read
  the same array, and isn't [very long](#a-very-long-index). Other indexes are only tested. For a local,
  the update is free, but the local's last value may still be recorded.
- A branch gets at most two pushes of its own. Any other update, a `while` loop, a local, an argument, a
  loop's bound and an index that's moved into a local each get at most one. Nothing else gets any.
- A variable that has a range is only pushed in that range, and never if the range has just one value.

These are proved too.
- The state starts within its ranges, and no statement takes a variable outside its range, in an
  original, a forward or a backward procedure. That holds even if the run stops at a fault.
- A run that ends with ranges declared ends with the same variables without them.
- A narrow entry has the fewest bits that tell its range's values apart, its value fits in them, and
  popping it in the same range gives back what was pushed.
- Every file that's accepted is put in the form that those proofs need, in which no update changes what
  its own indexes read, and no loop changes its counter or its bounds. src/well_formed.stet states that.
- The interpreter behind `run` and `measure` does what src/semantics.stet says a statement means,
  which is the meaning that the rules use.

### What's only tested
- **Reading and printing the text, and the operators.** Thousands of made-up programs are translated,
  printed, read back and run both ways, and are compared with a separate plain interpreter. They have
  constants, `else if`, up to four parameters, few brackets, and names that clash with one another and
  with the tool's own. Each is tried without ranges, and with some that it keeps to. Others are tried
  with a range that's one value too small. Each operator is also read and printed inside each other.
- **That line ends make no difference.** Each command is tried on made-up programs, with and without
  mistakes, whose lines end in each way and in a mix of them.
- **That `run` accepts every translation.** The made-up programs' translations nest no deeper than
  their originals, and test/largest.sh runs the translations of the longest and deepest files both ways.
  A xorshift step on an item is tried with indexes of many lengths.
- **What `measure` prints.** On made-up programs, the whole report is compared with a count of the
  pushes that the printed procedures make, line by line.
- **That a step that wraps around is found.** Generated steps, written in each way and with constants up
  to 2^31, are free just when a and m share no factor. That a step which is found is undone is proved.
- **That a xorshift step on a variable without a range is recorded only if it loses something.** This is
  tried for every count, with many masks. The same is tried on small ranges, for steps without a mask.
- **That declaring a range makes no statement cost more,** apart from the two exceptions under
  [Ranges](#ranges). This is tried on made-up programs, and one range at a time on others that are
  dense in copies, conditions and steps that a range frees.
- **That a copy takes the bits of what it copies.** This is tried with generated ranges, on copies of a
  variable, an item and a local. That such a record never fails, and is undone, is proved.
- **That a call with nothing to undo costs nothing.** Made-up programs record the same with and without
  such calls, alone or in loops and branches.
- **The other savings in [the table](#what-goes-on-the-history).** Odd factors, other items of the same
  array and indexes that read their own array are tried on generated updates. A local that undoing won't
  use is tried in generated nests of loops. The rest, such as a value that's recalled from a copy, have
  fixed examples.

### A very long index
An index is very long if it has over 36 parts, which are its numbers, names, prefixes and pairs of round
brackets. Undoing a xorshift step repeats its target up to 64 times, so with such an index it could be too
long for `run`. Where it could, both versions put the index in a local first. The local costs nothing, but
what was known of the array's other items is forgotten, so other statements may record more. The array's
range can decide whether that happens.

### Speed
A procedure with very many locals and xorshift steps is slow to translate.
