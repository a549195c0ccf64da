#!/bin/sh
# Checks a folder of 2,000 pages, each with a menu of links to 20 others. One pause is left in effect.
set -eu

echo 'mute {service} => unmute {service}' > pairs
awk 'BEGIN { for (page = 0; page < 2000; page++) print "wiki/team" page % 50 "/page" page }' |
  xargs mkdir -p
awk '
function link(page) { return "<a href=../../team" page % 50 "/page" page "/>page " page "</a>" }
BEGIN {
  for (page = 0; page < 2000; page++) {
    file = "wiki/team" page % 50 "/page" page "/index.html"
    for (item = 1; item <= 20; item++) print "<p>" link((page + 97 * item) % 2000) > file
    print "<h1>Page " page "</h1><ol><li>Run <code>mute s" page % 50 "</code>." > file
    for (step = 2; step < 9; step++) print "<li>Look." > file
    print (page == 1999 ? "<li>Look." : "<li>Run <code>unmute s" page % 50 "</code>.") > file
    print (page == 0 ? "<li>Look." : "<li>Go to step 10 of " link(page - 1) ".") > file
    close(file)
  }
}'

code=0
"$PROGRAM" --pairs pairs wiki ./wiki/team7 > out 2> err || code=$?
test "$code" = 1
test ! -s err
grep -qF '"mute s49" is still in effect at the ending in Page 0, step 10 (wiki/team0/page0/index.html' out
grep -qxF '1 problem in 20,000 steps' out
