import ./helpers { check_steps, count_paused, pause, resume }

test "a jump to a missing step is a dead end" {
  expect check_steps(["If so, go to step 3.", "Stop.", "If so, go to step 9."]) == [
    `a.html:3: A, step 3: dead end: "go to step 9" names a step that isn't there`,
    `  path: A: 1 → "go to step 3" → 3 → "go to step 9"`,
  ]
}

test "a reference is checked even if it isn't followed" {
  expect check_steps([
    "Use the id from step 7.",
    "Wait (<a href=#gone>why</a>).",
    "See step 3 of the vendor's guide.",
  ])
    == [
      `a.html:1: A, step 1: dead end: "step 7" names a step that isn't there`,
      `  path: A: 1`,
      `a.html:2: A, step 2: dead end: "why" links to an anchor that isn't there`,
      `  path: A: 1 → 2`,
    ]
}

test "a link that goes to no step doesn't hide a missing step, or a loop" {
  link = each("#", "#top", "", "a.html", "#end")
  last = "Look.</ol><a id=end></a>"
  expect check_steps(["If so, go to <a href='{link}'>step 9</a>.", last]) == [
    `a.html:1: A, step 1: dead end: "go to step 9" names a step that isn't there`,
    `  path: A: 1 → "go to step 9"`,
  ]
  expect check_steps(["Go to <a href='{link}'>step 1</a>.", last])[0].contains("closes a loop")
}

test "a missing step among others is reported once, even if another is ambiguous" {
  words =
    each("Use steps 2 and 9.", "Repeat steps 2 to 9.", "Skip steps 2-9.", "Use steps 1, 8 and 9.")
  expect check_steps([words, "Look.<li value=2>Wait."]).count(line => line.contains("isn't there"))
    == 1
}

test "a jump to a heading that isn't there is a dead end, unless it's another runbook" {
  expect check_steps(["If so, go to step 2 of Cleanup."])[0]
    == `a.html:1: A, step 1: dead end: "go to step 2 of Cleanup" names a heading that isn't there`
  expect check_steps(["If so, go to step 2 of the DNS runbook."]) == []
  expect check_steps(["If so, go to step 2 of the runbook."])[0]
    .contains("names a step that isn't there")
}

test "steps to do or to skip are a dead end if their heading isn't there" {
  words = each("Follow steps 1-3 of Cleanup", "Skip step 2 of Cleanup")
  expect check_steps(["{words}."]).first()
    == "a.html:1: A, step 1: dead end: \"{words}\" names a heading that isn't there"
  expect check_steps(["Follow steps 1-3 of the DNS runbook."]) == []
}

test "a link that names one step and goes to another is a wrong number" {
  expect check_steps(["If so, go to <a href=#c>step 2</a>.", "Wait.", "<a id=c></a>Look."]) == [
    `a.html:1: A, step 1: wrong number: "go to step 2" links to A, step 3 (line 3)`,
    `  path: A: 1 → "go to step 2"`,
  ]
}

test "a range that's a link is checked by its numbers" {
  steps = each("<a href=#b>steps 2-3</a>", "steps <a href=#b>2</a> to <a href=#c>3</a>")
  expect check_steps(["If so, repeat {steps}.", "<a id=b></a>Wait.", "<a id=c></a>Look."]) == []
  expect check_steps(["If so, repeat <a href=#b>steps 2-9</a>.", "<a id=b></a>Wait."])[0]
    .contains("names a step that isn't there")
}

test "a loop is a dead end only if it has no way out" {
  expect check_steps(["Look.", "If it's down, go back to step 1."]) == []
  expect check_steps(["If it's up, stop.", "Go back to step 1."]) == []
  expect check_steps(["If it's up, stop.", "Wait.", "Go back to step 2."]) == [
    `a.html:3: A, step 3: dead end: "Go back to step 2" closes a loop that has no way out`,
    `  path: A: 1 → 2 → 3 → "Go back to step 2" → 2 → 3 → "Go back to step 2"`,
  ]
}

test "each loop is reported once, even if its steps are repeated" {
  found =
    check_steps(["If so, go to step 3.", "Go to step 2.", "If so, repeat step 2.", "Go to step 4."])
  expect found.filter(line => line.contains("closes a loop")) == [
    `a.html:2: A, step 2: dead end: "Go to step 2" closes a loop that has no way out`,
    `a.html:4: A, step 4: dead end: "Go to step 4" closes a loop that has no way out`,
  ]
}

test "steps that no route gets to are shown by the route that goes past them" {
  expect check_steps(["Go to step 4.", "Wait.", "Go to step 9.", "Look."]) == [
    `a.html:2: A, step 2: unreachable: no route gets to this step, or the 1 step after it`,
    `  path: A: 1 → "Go to step 4"`,
    `a.html:3: A, step 3: dead end: "Go to step 9" names a step that isn't there`,
    `  path: none, since no route gets here`,
  ]
}

test "a path shows a restart, and leaves out the middle of a long run" {
  expect check_steps(["a", "b", "c", "d", "e</ol><ol><li>Go to step 9."])[1]
    == `  path: A: 1 → … → 5 → A (list 2): 1 → "Go to step 9"`
}

test "a route that skips the undo is reported with its path" {
  expect check_steps([pause, "If so, go to step 4.", "Run {resume}.", "Look."]) == [
    `a.html:1: A, step 1: still paused: "pause a" is still in effect at the ending in A, step 4 (line 4)`,
    `  path: A: 1 → "pause a" → 2 → "go to step 4" → 4 → end`,
    `  misses: "resume a" in A, step 3 (line 3)`,
  ]
}

test "each ending and each pause is reported" {
  found =
    check_steps([pause, "Run <code>pause b</code>. If so, stop.", "Run <code>resume b</code>."])
  expect count_paused(found) == 3
}

test "a retired host is reported with the way to it" {
  expect check_steps(["If so, go to step 3.", "Stop.", "Run:<pre>ls\nssh db1</pre>"]) == [
    `a.html:4: A, step 3: retired host: db1, which db7 replaces`,
    `  path: A: 1 → "go to step 3" → 3`,
  ]
}

table Fragment | html: Str {
  item         | "<li>"
  list         | "<ol>"
  letters      | "<ol type=a>"
  list_end     | "</ol>"
  bullets      | "<ul><li>"
  heading      | "</ol><h2 id=x>Undo</h2>"
  code         | "<pre>pause a\n</pre>"
  anchor       | "<a id=y></a>"
  link         | "<a href=#x>"
  other_link   | "<a href=#y>"
  link_end     | "</a>"
  condition    | "If so "
  otherwise    | "otherwise "
  go           | "go to "
  skip         | "skip "
  repeat       | "repeat "
  step         | "step 1 "
  steps        | "steps 1-2 "
  next         | "the next step "
  title        | "of Undo "
  stop         | "stop "
  undo         | "resume a "
  either       | "or "
  period       | ". "
  colon        | ": "
  aside        | "("
}

test "any mix of markup and phrases can be checked" (fragments: List<Fragment>) {
  _ = check_steps([fragments.map(fragment => fragment.html).join("")])
}
