#!/bin/sh
# Tests the output and exit codes of the built program, $PROGRAM. It runs in an empty folder.
set -eu

# Runs a command, saves what it prints in the files out and err, and checks its exit code.
expect_exit() {
  expected_code=$1
  shift
  code=0
  "$@" > out 2> err || code=$?
  if [ "$code" != "$expected_code" ]; then
    echo "$*: expected exit code $expected_code, but got $code: $(cat err)"
    exit 1
  fi
}

expect_text() {
  grep -qF -- "$2" "$1" || { echo "expected '$2' in $1, but got: $(cat "$1")"; exit 1; }
}

echo '<h1>Drain</h1><ol start=4><li>Look.</ol>' > drain.html
expect_exit 0 "$PROGRAM" --steps drain.html
expect_text out 'drain.html:1: Drain, step 4: Look.'

example=$(dirname "$0")/../example
expect_exit 1 "$PROGRAM" --hosts "$example/hosts.txt" --pairs "$example/pairs.txt" "$example/failover.html"
expect_text out 'failover.html:8: Failover, step 1: still paused: "alertctl mute orders"'
expect_text out 'failover.html:16: Failover, step 4: dead end: "go to step 8"'
expect_text out 'failover.html:23: Recovery, step 1: retired host: db1.example.com'
expect_text out '3 problems in 9 steps'

# No command is run, whether it's declared, in a code block or in a script.
echo 'touch {file} => rm {file}' > pairs
cat > touch.html <<END
<script>import os; os.system("touch $PWD/ran")</script>
<ol><li><pre>touch $PWD/ran; echo \$(touch $PWD/ran)</pre></ol>
END
expect_exit 1 "$PROGRAM" --pairs pairs touch.html
expect_text out 'still paused'
test ! -e ran

# A link is followed when one runbook is named by its whole path and the other isn't.
echo '<ol><li>If so, go to step 9 of <a href=drain.html>Drain</a>.</ol>' > first.html
expect_exit 1 "$PROGRAM" "$PWD/first.html" drain.html
expect_text out "names a step that isn't there"

# So it is however the link and the two files are spelled. A pipe has no path, but is still read.
mkdir db
ln -s db alias
echo '<ol><li>Look.</ol>' > db/b.html
for link in b.html ./b.html ../db/b.html; do
  echo "<ol><li>If so, go to step 9 of <a href=$link>B</a>.</ol>" > db/a.html
  for from in "" ./ ../db/ ../alias/ "$PWD/db/"; do
    for to in "" ../alias/ "$PWD/db/"; do
      (cd db && expect_exit 1 "$PROGRAM" "${from}a.html" "${to}b.html")
    done
  done
done

cat drain.html | expect_exit 0 "$PROGRAM" /dev/stdin

# A runbook is checked once under all of its names, and a link to any of them leads to it.
ln -s db/b.html soft.html
ln db/b.html hard.html
for link in db/b.html alias/b.html soft.html hard.html; do
  echo "<ol><li>If so, go to step 9 of <a href=$link>B</a>.</ol>" > first.html
  expect_exit 1 "$PROGRAM" soft.html db/b.html hard.html alias/b.html first.html
  expect_text out '1 problem in 2 steps'
done

# A folder's pages are named and ordered as arguments are, whatever bytes their names have. Pipes
# and links to folders are passed over, and a link to a page is that page.
mkdir -p docs/db
for name in 'b c' 'db/a' 'e\033' 'n\nl' '\364\217\277\277' '\377'; do
  cp drain.html "docs/$(printf "$name").html"
  set -- "$@" "docs/$(printf "$name").html"
done
mkfifo docs/pipe.html
ln -s .. docs/db/up.html
ln -s '../b c.html' docs/db/same.html
"$PROGRAM" --steps "$@" > named
expect_exit 0 "$PROGRAM" --steps docs
cmp out named

# A link that's broken or that leaves the folder is never passed as clean.
for target in gone.html ../drain.html; do
  ln -sf $target docs/link.html
  expect_exit 2 "$PROGRAM" docs
  expect_text err 'runbook-check: docs/link.html: '
  test ! -s out
done

expect_exit 2 "$PROGRAM" missing
expect_text err 'no such file or folder'

expect_exit 0 "$PROGRAM" --help
expect_text out usage
