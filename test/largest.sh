#!/bin/sh
# Runs long, deep and busy programs through each command of the built program, $PROGRAM.
set -eu

repeat() { awk -v count="$1" -v line="$2" 'BEGIN { for (i = 0; i < count; i++) { s = line; gsub(/#/, i, s); print s } }'; }

# Each file here takes a few seconds at most, unless the time grows much faster than the file.
translate() { timeout 60 "$PROGRAM" translate "$1" > translated; }

# Runs the translation, with a sample of these statements.
run_translated() { { cat translated; echo "sample s { $1 }"; } | "$PROGRAM" run -; }

# The file's sample has to leave x with the value $2. $3 does the same with the translation's
# procedures, and $4 undoes that.
check() {
  echo "checking $1"
  "$PROGRAM" run "$1" > expected
  grep -qx "  x = $2" expected
  translate "$1"
  grep -q '_backward' translated
  "$PROGRAM" measure "$1" > measured
  grep -q 'backward restores everything' measured

  run_translated "$3" > forward
  grep -v 'left on the history$' forward | cmp - expected
  run_translated '' > start
  run_translated "$3 $4" > back
  cmp back start
}

{
  echo 'var x'
  repeat 20000 'var v#'
  echo 'proc p() {'
  repeat 20000 'v# = x; x += 1; if v# % 2 { v# /= 2 }; while v# > 99 { v# /= 9 }'
  echo '} sample s { p() }'
} > long
check long 20000 'p_forward()' 'p_backward()'

# The deepest nesting and the longest expression that are allowed, one inside the other.
{
  echo 'var x var y proc p() {'
  repeat 999 'y += 1; if x < 1 { y -= 1;'
  echo "x += 1 $(repeat 999 '+ 1')"
  repeat 999 '; y ^= 1 } y ^= 2'
  echo '} sample s { p() }'
} > deep
check deep 1000 'p_forward()' 'p_backward()'

{
  echo 'var x var y proc p() {'
  repeat 999 'var t# = y / 2; t# *= 2; y += t# + 1; x += 1'
  echo '} sample s { p() }'
} > locals
check locals 999 'p_forward()' 'p_backward()'

# The deepest loops that are allowed. Each gains a local going forward, and a bound going back.
{
  echo 'var x proc p() {'
  repeat 999 'while x < 1 {'
  echo 'x += 1'
  repeat 999 '}'
  echo '} sample s { p() }'
} > loops
check loops 1 'p_forward()' 'p_backward()'

# Three loops inside one another, which each pass a value down a line of locals. It takes a try at
# the loop's body to find each local that undoing needs.
delay_line() {
  repeat 120 "var $1# = y / 2"
  echo "for $1 in 0..1 {"
  awk -v t="$1" 'BEGIN { for (i = 118; i >= 0; i--) printf "%s%d += %s%d\n", t, i, t, i + 1 }'
  echo "y += ${1}0"
}

{
  echo 'var x var y = 9 proc p() {'
  delay_line r
  delay_line s
  delay_line t
  echo 'x += 1 } } } } sample s { p() }'
} > delay_lines
check delay_lines 1 'p_forward()' 'p_backward()'

# The longest expression that a translation can have, below the deepest calls. The old value of y is
# worked out from two expressions of the largest size, and each shift gains a pair of brackets.
{
  echo 'var x var y = 5 var a[1] proc p1() {'
  echo "a[0 $(repeat 499 '<< 0 >> 0')] = y ^ 1 $(repeat 499 '<< 0 >> 0')"
  echo 'y = 0 x += 1 }'
  awk 'BEGIN { for (i = 2; i < 10000; i++) printf "proc p%d() { p%d() }\n", i, i - 1 }'
  echo 'sample s { p9999() }'
} > recalled
check recalled 1 'p9999_forward()' 'p9999_backward()'
grep -q 'what it was known to hold' translated

# Long equations about x, and then a long update of x to carry them through.
{
  echo 'var x var z var a[32] proc p() {'
  for _ in 1 2 3 4 5 6 7 8 9 10 11 12 13 14 15 16; do
    repeat 32 "a[#] = x $(repeat 999 '+ x' | tr -d '\n')"
    echo "x += 1 $(repeat 998 '+ z')"
  done
  echo '} sample s { p() }'
} > carried
check carried 16 'p_forward()' 'p_backward()'

# A call isn't expanded in place, or this would never finish.
{
  echo 'var x proc p0() { x += 1 }'
  awk 'BEGIN { for (i = 1; i < 200; i++) printf "proc p%d() { if x { p%d() } else { p%d() } }\n", i, i - 1, i - 1 }'
  echo 'sample s { p199() }'
} > layered
check layered 1 'p199_forward()' 'p199_backward()'

# The deepest calls that are allowed, with some statements beside each.
{
  echo 'var x proc p1() { x += 1 }'
  awk 'BEGIN { for (i = 2; i < 10000; i++) printf "proc p%d() { x += 1 x += 1 x += 1 p%d() x -= 1 x -= 1 }\n", i, i - 1 }'
  echo 'sample s { p9999() }'
} > chain
check chain 9999 'p9999_forward()' 'p9999_backward()'

# The same, where the translation declares locals before each call.
{
  echo 'var x var a[1] proc p1() { x += 1 }'
  awk 'BEGIN { for (i = 2; i < 10000; i++) printf "proc p%d() { a[a[0]] *= 2 while x < %d { x += 1 } p%d() }\n", i, 10000 - i, i - 1 }'
  echo 'sample s { p9999() }'
} > chain_with_locals
check chain_with_locals 9999 'p9999_forward()' 'p9999_backward()'

cat > busy <<'END'
var x var a[1000000]
proc step(i) { if a[i % 1000000] < i { a[i % 1000000] = i } x += 1 }
sample s { for i in 1..3000001 { step(i) } }
END
check busy 3000000 'for i in 1..3000001 { step_forward(i) }' \
  'for i in reverse 1..3000001 { step_backward(i) }'
grep -qF '(3,000,000 words and 3,000,000 bits)' measured

# Many variables that have ranges, the most locals, and a step whose three constants are long.
{
  echo 'var x in 0..0x80000000'
  repeat 20000 'var v# = # in 0..30011'
  echo 'proc p() {'
  repeat 20000 'v# = (v# * 7 + #) % 30011; v# /= 2'
  repeat 999 'var t# = v# in 0..15006; v# -= t#'
  echo "x = ((0x7fffffff $(repeat 330 '+ 0')) * x $(repeat 330 '+ 1')) & (0x7fffffff $(repeat 330 '+ 0'))"
  echo '} sample s { p() }'
} > ranges
check ranges 330 'p_forward()' 'p_backward()'
grep -qF '(0 words and 313,986 bits)' measured

cat > busy_ranges <<'END'
var x = 1 in 1..2147483647 var a[1000000] in 0..1000
proc step(i) { x = x * 48271 % 2147483647 a[i % 1000000] = x % 1000 }
sample s { for i in 0..3000000 { step(i) } }
END
check busy_ranges 966806951 'for i in 0..3000000 { step_forward(i) }' \
  'for i in reverse 0..3000000 { step_backward(i) }'
grep -qF '(0 words and 30,000,000 bits)' measured

# Many of the xorshift steps that take the longest to undo. Then the same with the longest index, with
# the longest one that isn't moved into a local, and with a long count and mask.
long_index="z $(repeat 497 '<< 0 >> 0' | tr -d '\n')"
short_index="z $(repeat 17 '<< 0 >> 0' | tr -d '\n') << 0"
{
  echo 'var x = 1 var z var a = [88172645463325252] proc p() {'
  repeat 4096 'x ^= x << 1'
  repeat 100 "a[$long_index] ^= (a[$long_index] << 1) & -2"
  repeat 100 "a[$short_index] ^= (a[$short_index] << 1) & -2"
  echo "x ^= (x >> (1 $(repeat 490 '+ 0'))) & (0x7fffffffffffffff $(repeat 490 '+ 0'))"
  echo '} sample s { p() }'
} > xorshifts
check xorshifts 1 'p_forward()' 'p_backward()'
grep -qF '(0 words and 0 bits)' measured

cat > busy_xorshift <<'END'
var x = 88172645463325252
proc draw() { x ^= x << 13 x ^= (x >> 7) & 0x01ffffffffffffff x ^= x << 17 }
sample s { for i in 0..3000000 { draw() } }
END
check busy_xorshift 7878862450811836117 'for i in 0..3000000 { draw_forward() }' \
  'for i in 0..3000000 { draw_backward() }'
grep -qF '(0 words and 0 bits)' measured

# The most negations in a row, a copy of a variable that has a range, and many lines that end in CR.
{
  echo 'var x var y = 5 var z var busy in 0..2 var spare = 1 proc p() {'
  echo "z = $(repeat 999 '-')y y = 0"
  repeat 900 'var was# = busy; z += was#; swap busy, spare; x += 1'
  repeat 20000 'x += 1  // --'
  echo '} sample s { p() }'
} | tr '\n' '\r' > signs
check signs 20900 'p_forward()' 'p_backward()'
grep -qF '(1 word and 900 bits)' measured
