#!/bin/sh
# Checks sentences that are very long and have no punctuation. Each gets a second of CPU time.
set -eu

# Checks a step that has the opening, and then the words as many times as the count says. The fourth
# argument is the exit code, and any fifth is the step's last words.
expect_quick() {
  awk -v opening="$1" -v words="$2" -v count="$3" -v closing="${5-}" 'BEGIN {
    printf "<h1>Long</h1><ol><li>%s", opening
    for (at = 0; at < count; at++) printf " %s", words
    print closing "<li>Look.</ol><h2 id=undo>Undo the change</h2><ol><li>Look.</ol>"
  }' > long.html

  code=0
  (ulimit -t 1 && exec "$PROGRAM" long.html > out) || code=$?
  if [ "$code" != "$4" ] || ! grep -q ' in 3 steps$' out; then
    echo "'$1' and $3 of '$2': expected exit code $4 within a second, but got $code"
    exit 1
  fi
}

expect_quick 'Go to' word 20000 0
expect_quick '' 'go to' 5000 0

# So it is whatever the words are, and whichever phrase they follow.
for opening in 'Go to' 'If so continue with' 'Repeat step 2 in'; do
  for words in the Undo and or to not if stop step '(' '<code>x</code>'; do
    expect_quick "$opening it" "$words" 20000 0
  done
done

for words in 'go to the dashboard' 'go to it then' 'go to Undo' 'no go to it' 'go to step 2 or' \
  'go to it and stop it' 'and if so go to step 2'; do
  expect_quick 'If so' "$words" 5000 0
done

# The same goes for conditions that may be on what came before, and for titles before steps.
for words in 'or if it' 'but only if it' 'otherwise stop or if (' 'a, b' 'Undo the change step 1' \
  '<a href=#undo>it</a> at step 1'; do
  expect_quick 'If so wait, if' "$words" 5000 0
done

# And for endings with "only", and for titles that lack their steps.
for words in only 'only stop if' 'stop only when' 'or only if not,' 'Undo the change step 2' \
  'Undo the change (steps 1 and 2)'; do
  expect_quick 'Only if' "$words" 5000 0
done

expect_quick 'Undo the change steps 1' ', step 2' 5000 0
expect_quick 'Undo the change steps 1' ', step 2' 5000 1 ' and 9'

for words in the Undo 'do it'; do
  expect_quick 'If so <a href=#undo>' "$words" 20000 0 '</a> then step 1'
done

# In these, no route gets past the first jump to the others.
for words in 'go to Undo the change' 'go to step 2 and' 'go to #2' 'go to step 2 in it' \
  'go to <a href=#undo>it</a>' 'go to step 1 of Undo the change'; do
  expect_quick 'If so' "$words" 5000 1
done

# So is a command whose stretches are thousands deep, with one of the pair's words at the bottom.
echo 'scale {app} --to=0 => scale {app} --to=1' > pairs
awk 'BEGIN {
  printf "<ol><li><code>scale "
  for (at = 0; at < 1000; at++) printf "$(a "
  printf "--to=1"
  for (at = 0; at < 1000; at++) printf ")"
}' > deep.html

(ulimit -t 1 && exec "$PROGRAM" --pairs pairs deep.html > out)
