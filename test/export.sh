#!/bin/sh
# Checks a site of 300 pages, each with a sidebar of links to them all, a footer, opening sections and
# numbered lines of code. The last page leaves its pause in effect.
set -eu

echo 'mute {service} => unmute {service}' > pairs
mkdir site
awk '
function code(command) { return "<pre><div><span class=ln>1</span>" command "</div></pre>" }
BEGIN {
  for (page = 0; page < 300; page++) {
    file = "site/p" page ".html"
    print "<nav><ol>" > file
    for (other = 0; other < 300; other++) print "<li><a href=p" other ".html>Step " other "</a>" > file
    print "</ol></nav><h1>Page " page "</h1><h2>Before you start</h2>" code("mute s" page % 50) > file
    print "<h2>Who</h2><p>Anyone.<h2>Steps</h2><ol>" > file
    for (step = 1; step < 10; step++) print "<li>Look." > file
    print "<li>" code(page == 299 ? "uptime" : "unmute s" page % 50) "</ol>" > file
    print "<footer>Continue to <a href=p49.html>the next page</a>.</footer>" > file
    close(file)
  }
}'

code=0
"$PROGRAM" --pairs pairs site > out 2> err || code=$?
test "$code" = 1
test ! -s err
grep -q '^site/p299.html:.*"mute s49" is still in effect at the ending in Steps, step 10' out
grep -qxF '1 problem in 3,000 steps' out

# One page has 10,000 opening sections that are each jumped to, and a script of 20,000 lines.
awk 'BEGIN {
  for (at = 1; at <= 10000; at++) print "<h2 id=o" at ">Note " at "</h2><p>Run unmute all."
  print "<h2>Steps</h2><ol><li><pre>"
  for (at = 1; at < 20000; at++) print "<div><span class=ln>" at "</span>uptime</div>"
  print "<div><span class=ln>20000</span>mute all</div></pre>"
  for (at = 1; at <= 10000; at++) print "<li>If so, go to <a href=#o" at ">the note</a>."
}' > notes.html

code=0
"$PROGRAM" --pairs pairs notes.html > out || code=$?
test "$code" = 1
grep -qxF '1 problem in 10,001 steps' out
