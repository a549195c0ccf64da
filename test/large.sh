#!/bin/sh
# Checks 20,001 steps, with far too many routes to try one at a time. Only one ending is left paused.
set -eu

echo 'mute {service} => unmute {service}' > pairs
awk 'BEGIN {
  print "<h1>Large</h1><ol><li>Run <code>mute all</code>."
  for (step = 2; step < 20000; step++) {
    service = "s" step % 50
    print "<li>Run <code>mute " service "; unmute " service "</code>. If it fails, go to step " step + 2 "."
  }
  print "<li>Run <code>unmute all</code>.<li>Look.</ol>"
}' > large.html

code=0
"$PROGRAM" --pairs pairs large.html > out || code=$?
test "$code" = 1
grep -qF '"mute all" is still in effect at the ending in Large, step 20001' out
grep -qxF '1 problem in 20,001 steps' out
