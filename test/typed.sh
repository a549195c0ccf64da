#!/bin/sh
# Checks 20,000 typed steps, and as many in phases. In each runbook, one pause is left in effect.
set -eu

echo 'mute {service} => unmute {service}' > pairs

# Checks the runbook that comes on standard input, whose pause lasts until the place that's given.
expect_paused() {
  cat > r.html
  code=0
  "$PROGRAM" --pairs pairs r.html > out 2> err || code=$?
  test "$code" = 1
  test ! -s err
  grep -qF "\"mute all\" is still in effect at the ending in $1 " out
  grep -qxF '1 problem in 20,000 steps' out
}

# Headings, each with a section that has the undo and may be passed over.
awk 'BEGIN {
  print "<h1>Large</h1><h2>Step 1: Run <code>mute all</code></h2>"
  for (step = 2; step <= 20000; step++) {
    print "<h2 id=s" step ">Step " step ": Check node" step "<a href=#s" step ">#</a></h2>"
    print "<h3>If it fails</h3><pre>unmute all</pre>"
  }
}' | expect_paused 'Large, step 20000'

# The lines of one paragraph.
awk 'BEGIN {
  print "<h1>Large</h1><p>1. Run <code>mute all</code>.<br>"
  for (step = 2; step < 19999; step++) {
    print "<a id=s" step "></a>" step ". If it fails, go to step " step + 2 ".<br>"
  }
  print "19999. Run <code>unmute all</code>.<br>20000. Look."
}' | expect_paused 'Large, step 20000'

# Phases that each repeat the one before, and may skip the next.
awk 'BEGIN {
  print "<h2>Phase 1</h2><ol><li>Run <code>mute all</code>.<li>Look.</ol>"
  for (phase = 2; phase < 9999; phase++) {
    errand = phase % 2 ? "repeat Phase " phase - 1 : "skip Phase " phase + 1
    print "<h2>Phase " phase ": Patch</h2><ol><li>Look.<li>If so, " errand ".</ol>"
  }
  print "<h2>Phase 9999</h2><ol><li>Run <code>unmute all</code>.<li>Look.</ol>"
  print "<h2>Phase 10000</h2><ol><li>Look.<li>Look.</ol>"
}' | expect_paused 'Phase 10000, step 2'
