#!/bin/sh
# Checks 20,001 steps, with far too many routes to try one at a time. Only one ending is left paused.
set -eu

echo 'mute {service} => unmute {service}' > pairs
awk 'BEGIN {
  print "<h1>Large</h1><ol><li>Run <code>mute all</code>."
  for (step = 2; step < 20000; step++) {
    service = "s" step % 50
    print "<li>Run <code>mute " service "; unmute " service "</code>. If it fails, go to step " step + 2 "."
  }
  print "<li>Run <code>unmute all</code>.<li>Look.</ol>"
}' > large.html

code=0
"$PROGRAM" --pairs pairs large.html > out || code=$?
test "$code" = 1
grep -qF '"mute all" is still in effect at the ending in Large, step 20001' out
grep -qxF '1 problem in 20,001 steps' out

# Each of 20,000 steps verifies the one above it, beside a short section that's called Verify.
awk 'BEGIN {
  print "<h2>Checked</h2><ol><li>Run <code>mute all</code>."
  for (step = 2; step < 19999; step++) print "<li>Verify step " step - 1 " worked."
  print "<li>Stop only if it is up.<li>Run <code>unmute all</code>.</ol>"
  print "<h2>Verify</h2><ol><li>Look.</ol>"
}' > checked.html

code=0
"$PROGRAM" --pairs pairs checked.html > out || code=$?
test "$code" = 1
grep -qF '"mute all" is still in effect at the ending in Checked, step 19999' out
grep -qxF '1 problem in 20,001 steps' out

# Forty skips that can be taken in any mix are too many to keep track of. The pause is still found.
awk 'BEGIN {
  print "<h1>Skips</h1><ol><li>Run <code>mute all</code>."
  for (step = 2; step <= 41; step++) print "<li>If so, skip step " step + 40 "."
  for (step = 42; step <= 81; step++) print "<li>Run <code>unmute all</code>."
}' > skips.html

code=0
"$PROGRAM" --pairs pairs skips.html > out 2> err || code=$?
test "$code" = 1
grep -qF '"mute all" is still in effect at the ending in Skips, step 81' out
grep -qF 'too many skips' err

# Skips that come one after another are all kept track of. Each is only for those who have unmuted.
awk 'BEGIN {
  print "<h1>Chain</h1><ol>"
  for (step = 1; step < 9000; step += 3) {
    print "<li>Run <code>mute all</code>."
    print "<li>If so, run <code>unmute all</code> and skip step " step + 2 "."
    print "<li>Run <code>unmute all</code>."
  }
}' > chain.html

"$PROGRAM" --pairs pairs chain.html > out 2> err
grep -qxF '0 problems in 9,000 steps' out
test ! -s err

# Repeats that each take in all the earlier ones are too many to follow inside one another.
awk 'BEGIN {
  print "<h1>Repeats</h1><ol><li>Run <code>mute all</code>."
  for (step = 2; step <= 200; step++) print "<li>If so, repeat steps 1-" step - 1 "."
}' > repeats.html

code=0
"$PROGRAM" --pairs pairs repeats.html > out 2> err || code=$?
test "$code" = 2
test ! -s out
grep -qF 'too many repeats' err
