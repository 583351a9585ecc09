#!/bin/sh
# Runs long, deep and busy programs through each command of the built program, $PROGRAM.
set -eu

repeat() { awk -v count="$1" -v line="$2" 'BEGIN { for (i = 0; i < count; i++) { s = line; gsub(/#/, i, s); print s } }'; }

# The file's sample has to leave x with the given value.
check() {
  "$PROGRAM" translate "$1" > translated
  grep -q '_backward' translated
  "$PROGRAM" run "$1" | grep -qx "  x = $2"
  "$PROGRAM" measure "$1" > measured
  grep -q 'backward restores everything' measured
}

{
  echo 'var x'
  repeat 20000 'var v#'
  echo 'proc p() {'
  repeat 20000 'v# = x; x += 1; if v# % 2 { v# /= 2 }; while v# > 99 { v# /= 9 }'
  echo '} sample s { p() }'
} > long
check long 20000

# The deepest nesting and the longest expression that are allowed, one inside the other.
{
  echo 'var x var y proc p() {'
  repeat 999 'y += 1; if x < 1 { y -= 1;'
  echo "x += 1 $(repeat 999 '+ 1')"
  repeat 999 '; y ^= 1 } y ^= 2'
  echo '} sample s { p() }'
} > deep
check deep 1000

{
  echo 'var x var y proc p() {'
  repeat 999 'var t# = y / 2; t# *= 2; y += t# + 1; x += 1'
  echo '} sample s { p() }'
} > locals
check locals 999

# A call isn't expanded in place, or this would never finish.
{
  echo 'var x proc p0() { x += 1 }'
  awk 'BEGIN { for (i = 1; i < 200; i++) printf "proc p%d() { if x { p%d() } else { p%d() } }\n", i, i - 1, i - 1 }'
  echo 'sample s { p199() }'
} > layered
check layered 1

# The deepest calls that are allowed, with some statements beside each.
{
  echo 'var x proc p1() { x += 1 }'
  awk 'BEGIN { for (i = 2; i < 10000; i++) printf "proc p%d() { x += 1 x += 1 x += 1 p%d() x -= 1 x -= 1 }\n", i, i - 1 }'
  echo 'sample s { p9999() }'
} > chain
check chain 9999

cat > busy <<'END'
var x var a[1000000]
proc step(i) { if a[i % 1000000] < i { a[i % 1000000] = i } x += 1 }
sample s { for i in 1..3000001 { step(i) } }
END
check busy 3000000
grep -qF '(3,000,000 words and 3,000,000 bits)' measured
