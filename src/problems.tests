import ./helpers { check_steps, count_paused, pause, resume }

test "a jump to a missing step is a dead end" {
  expect check_steps(["If so, go to step 3.", "Stop.", "If so, go to step 9."]) == [
    `a.html:3: A, step 3: dead end: "go to step 9" names a step that isn't there`,
    `  path: A: 1 → "go to step 3" → 3 → "go to step 9"`,
  ]
}

test "a reference is checked even if it isn't followed" {
  expect check_steps([
    "Use the id from step 7.",
    "Wait (<a href=#gone>why</a>).",
    "See step 3 of the vendor's guide.",
  ])
    == [
      `a.html:1: A, step 1: dead end: "step 7" names a step that isn't there`,
      `  path: A: 1`,
      `a.html:2: A, step 2: dead end: "why" links to an anchor that isn't there`,
      `  path: A: 1 → 2`,
    ]
}

test "a link that goes to no step doesn't hide a missing step, or a loop" {
  link = each("#", "#top", "", "a.html", "#end")
  last = "Look.</ol><a id=end></a>"
  expect check_steps(["If so, go to <a href='{link}'>step 9</a>.", last]) == [
    `a.html:1: A, step 1: dead end: "go to step 9" names a step that isn't there`,
    `  path: A: 1 → "go to step 9"`,
  ]
  expect check_steps(["Go to <a href='{link}'>step 1</a>.", last])[0].contains("closes a loop")
}

test "a missing step among others is reported once, even if another is ambiguous" {
  words =
    each("Use steps 2 and 9.", "Repeat steps 2 to 9.", "Skip steps 2-9.", "Use steps 1, 8 and 9.")
  expect check_steps([words, "Look.<li value=2>Wait."]).count(line => line.contains("isn't there"))
    == 1
}

test "a jump to a heading that isn't there is a dead end, unless it's another runbook" {
  expect check_steps(["If so, go to step 2 of Cleanup."])[0]
    == `a.html:1: A, step 1: dead end: "go to step 2 of Cleanup" names a heading that isn't there`
  expect check_steps(["If so, go to step 2 of the DNS runbook."]) == []
  expect check_steps(["If so, go to step 2 of the runbook."])[0]
    .contains("names a step that isn't there")
}

test "steps to do or to skip are a dead end if their heading isn't there" {
  words = each("Follow steps 1-3 of Cleanup", "Skip step 2 of Cleanup")
  expect check_steps(["{words}."]).first()
    == "a.html:1: A, step 1: dead end: \"{words}\" names a heading that isn't there"
  expect check_steps(["Follow steps 1-3 of the DNS runbook."]) == []
}

test "a link whose number is stale" {
  expect check_steps(["If so, go to <a href=#c>step 2</a>.", "Wait.", "<a id=c></a>Look."]) == [
    `a.html:1: A, step 1: wrong number: "go to step 2" links to A, step 3 (line 3)`,
    `  path: A: 1 → "go to step 2"`,
  ]
}

test "a range that's a link is checked by its numbers" {
  steps = each("<a href=#b>steps 2-3</a>", "steps <a href=#b>2</a> to <a href=#c>3</a>")
  expect check_steps(["If so, repeat {steps}.", "<a id=b></a>Wait.", "<a id=c></a>Look."]) == []
  expect check_steps(["If so, repeat <a href=#b>steps 2-9</a>.", "<a id=b></a>Wait."])[0]
    .contains("names a step that isn't there")
}

test "every step of a list is read" {
  words =
    each("Go to step 2 or 9.", "Repeat steps 2 or 9.", "Skip step 2 and 9.", "Go to step<br>9.")
  expect check_steps([words, "Look."])[0].contains("names a step that isn't there")
  skip = "If so, skip step 3 and step 4."
  expect check_steps([pause, skip, "Look.", "Run {resume}."])[0].contains("still paused")
}

test "a count after a list of steps isn't one of them" {
  expect check_steps(["Look.", "Wait.", "Repeat steps 1 and 2, {each("10", "a few")} times."]) == []
}

test "a loop is a dead end only if it has no way out" {
  expect check_steps(["Look.", "If it's down, go back to step 1."]) == []
  expect check_steps(["If it's up, stop.", "Go back to step 1."]) == []
  expect check_steps(["If it's up, stop.", "Wait.", "Go back to step 2."]) == [
    `a.html:3: A, step 3: dead end: "Go back to step 2" closes a loop that has no way out`,
    `  path: A: 1 → 2 → 3 → "Go back to step 2" → 2 → 3 → "Go back to step 2"`,
  ]
}

test "each loop is reported once, even if its steps are repeated" {
  found =
    check_steps(["If so, go to step 3.", "Go to step 2.", "If so, repeat step 2.", "Go to step 4."])
  expect found.filter(line => line.contains("closes a loop")) == [
    `a.html:2: A, step 2: dead end: "Go to step 2" closes a loop that has no way out`,
    `a.html:4: A, step 4: dead end: "Go to step 4" closes a loop that has no way out`,
  ]
}

test "steps that no route gets to are shown by the route that goes past them" {
  expect check_steps(["Go to step 4.", "Wait.", "Go to step 9.", "Look."]) == [
    `a.html:2: A, step 2: unreachable: no route gets to this step, or the 1 step after it`,
    `  path: A: 1 → "Go to step 4"`,
    `a.html:3: A, step 3: dead end: "Go to step 9" names a step that isn't there`,
    `  path: none, since no route gets here`,
  ]
}

test "a path shows a restart, and leaves out the middle of a long run" {
  expect check_steps(["a", "b", "c", "d", "e</ol><ol><li>Go to step 9."])[1]
    == `  path: A: 1 → … → 5 → A (list 2): 1 → "Go to step 9"`
}

test "a route that skips the undo is reported with its path" {
  expect check_steps([pause, "If so, go to step 4.", "Run {resume}.", "Look."]) == [
    `a.html:1: A, step 1: still paused: "pause a" is still in effect at the ending in A, step 4 (line 4)`,
    `  path: A: 1 → "pause a" → 2 → "go to step 4" → 4 → end`,
    `  misses: "resume a" in A, step 3 (line 3)`,
  ]
}

test "each ending and each pause is reported" {
  found =
    check_steps([pause, "Run <code>pause b</code>. If so, stop.", "Run <code>resume b</code>."])
  expect count_paused(found) == 3
}

test "a pause that every route undoes isn't a problem" {
  last = each(
    "Run {resume}.",
    "Run {resume} and stop.",
    "Stop and run {resume}.",
    "Run:<pre>sudo resume a</pre>",
    "When it's up, run {resume}.",
    "Before you finish, run {resume}.",
    "You can now run {resume}.",
    "If so, run {resume}. Otherwise wait, and run {resume}.",
    "If so, run {resume} and stop. Run {resume}.",
    "If so, run {resume}. Page. Stop.<li>Run {resume}.",
    "<ul><li>Wait<li>Run {resume}</ul>",
    "Run {resume}. Never run <code>sudo pause a</code>.",
    "Run:</ol><pre>echo a || b\nresume a</pre>",
    "Run {resume} (if it fails, page).",
    "Run {resume}.<li>If so, go back to step 1.",
  )
  expect check_steps([pause, last]) == []
}

test "an undo that a reader may not run doesn't count" {
  last = each(
    "If so, run {resume}.",
    "Run {resume} if needed.",
    "If so, run:<pre>resume a</pre>",
    "Do not run {resume}.",
    "Do not ever try {resume}.",
    "You will run {resume} in the morning.",
    "Wait (undo with {resume}).",
    "To undo it, run {resume}.",
    "Undo:<pre>resume a</pre>",
    "<del>Run {resume}.</del>",
    "<span style='text-decoration: line-through'>Run {resume}.</span>",
    "<table><tr><td>Primary</td><td>Run {resume}.</td></tr></table>",
    "<p hidden>Run {resume}.",
    "<pre>ls\n# resume a</pre>",
    "<pre>resume a --dry-run</pre>",
    "<pre>resume --dry-run a</pre>",
    "<pre>resume -n prod a 2>&1 --dry-run client</pre>",
    "<pre>check || resume a</pre>",
    "Run <code>resume b</code>.",
    "Run {resume} or wait.",
    "If so, stop. Run {resume}.",
    "Run {resume}, then <code>pause a</code>.",
    "If so:<ul><li>Wait.<li>Run {resume}.</ul>",
    "If so, see the <a href=other.html>other page</a>. Run {resume}.",
    "Run {resume}.</ol><h2>B</h2><ol><li>{pause}",
    "</ol><h2>B</h2><ol><li>Run {resume}.",
    "If so, run:</ol><pre>resume a</pre>",
    "Did you run {resume}?",
  )
  expect count_paused(check_steps([pause, last])) == 1
}

test "an undo that's forbidden or put off doesn't count" {
  last = each(
    "Do not run:<pre>resume a</pre>",
    "You can undo this with:<pre>resume a</pre>",
    "You shouldn't run {resume} yet.",
    "Instead of {resume}, wait.",
    "Wait rather than run {resume}.",
  )
  expect count_paused(check_steps([pause, last])) == 1
}

test "an undo that a script may not run doesn't count" {
  script =
    each("check ||\n  resume a", "check || \{\n  page\n  resume a\n}", "-- resume a;\nSELECT 1;")
  expect count_paused(check_steps([pause, "<pre>{script}</pre>"])) == 1
}

test "an undo that a script always runs does count" {
  script = each(
    "# See if it's up\nresume a",
    "if check; then page; fi\nresume a",
    "resume a --dry-run=none",
  )
  expect check_steps([pause, "<pre>{script}</pre>"]) == []
}

test "a condition's own words don't hide the jump or the stop after it" {
  step = each(
    "If it's not running go to step 4.",
    "If the answer is no go to step 4.",
    "If it's not running stop.",
  )
  expect count_paused(check_steps([pause, step, "Run {resume}.", "Look."])) == 1
}

test "a jump that's forbidden isn't taken" {
  expect check_steps(["You shouldn't go to step 3 yet.", "Wait.", "Look."]) == []
}

test "a condition isn't cut short of its undo" {
  last = each(
    "If it's after 5 p.m., run {resume}.",
    "If so, do the following.<ol type=a><li>Run {resume}.</ol>",
    "If so, page. Run {resume}. Otherwise, wait.",
  )
  expect count_paused(check_steps([pause, last])) == 1
}

test "a stop is an ending with other words around it" {
  step =
    each("If so, you must stop.", "If so, you're done here.", "If so, stop here because it's up.")
  expect count_paused(check_steps([pause, step, "Run {resume}."])) == 1
}

table LeadIn | words: Str                     | is_plain: Bool {
  run        | "Run"                          | true
  can_now    | "You can now run"              | true
  after_wait | "Wait until it's up, then run" | true
  before_end | "Before you finish, run"       | true
  do_not     | "Do not run"                   | false
  never_run  | "Never run"                    | false
  should_not | "You shouldn't run"            | false
  cannot     | "You cannot run"               | false
  need_not   | "You won't need to run"        | false
  avoid      | "Avoid running"                | false
  will       | "You will run"                 | false
  can        | "You can use"                  | false
  later      | "Later, run"                   | false
  remember   | "Remember to run"              | false
}

test "the words before an undo decide whether it counts, however it's laid out" {
  lead_in = each(LeadIn.all)
  rest = each(
    " {resume}.",
    ": {resume}.",
    ":<br>{resume}",
    ":<p>{resume}",
    "<pre>resume a</pre>",
    ":<pre>ls\nresume a</pre>",
    " the following:<ul><li>Wait.<li>{resume}</ul>",
    " these commands.<ul><li>{resume}</ul>",
  )
  expect check_steps([pause, "{lead_in.words}{rest}"]).is_empty() == lead_in.is_plain
}

test "words that only explain an undo don't put it in doubt" {
  lead_in = each("This will resume it", "Run this before you finish", "So that we don't miss any")
  expect check_steps([pause, "{lead_in}:<pre>resume a</pre>"]) == []
  expect check_steps(["You can run:<pre>pause a\nls\nresume a</pre>"]) == []
}

test "a pause that a reader may run does count" {
  step = each(
    "If so, run <code>pause a</code>.",
    "Do not run <code>pause a</code> unless it's down.",
    "<pre># pause a</pre>",
    "Run <code>pause a</code>, and if it fails, run {resume} and stop.",
    "Stop after running <code>pause a</code>.",
  )
  expect count_paused(check_steps([step])) == 1
}

test "a retired host is reported with the way to it" {
  expect check_steps(["If so, go to step 3.", "Stop.", "Run:<pre>ls\nssh db1</pre>"]) == [
    `a.html:4: A, step 3: retired host: db1, which db7 replaces`,
    `  path: A: 1 → "go to step 3" → 3`,
  ]
}

test "a retired host is reported in a step that's only a linked picture" {
  expect check_steps(["Look.", "<a href=//db1/load><img src=load.png></a>"])
    == [`a.html:2: A, step 2: retired host: db1, which db7 replaces`, `  path: A: 1 → 2`]
}

test "a repeated step can pause again" {
  expect check_steps([pause, "Run {resume}.", "If so, repeat step 1."]) == [
    `a.html:1: A, step 1: still paused: "pause a" is still in effect at the ending in A, step 3 (line 3)`,
    `  path: A: 1 → 2 → 3 → "repeat step 1" → 1 → "pause a" → end`,
  ]
  expect check_steps([pause, "Run {resume}.", "If so, repeat steps 1-2."]) == []
}

test "a repeat among repeated steps can pause again" {
  expect check_steps([pause, "Run {resume}.", "Repeat step 1.", "Run {resume}.", "Repeat step 3."])
    == [
      `a.html:1: A, step 1: still paused: "pause a" is still in effect at the ending in A, step 5 (line 5)`,
      `  path: A: 1 → 2 → 3 → "Repeat step 1" → 1 → 4 → 5 → "Repeat step 3" → 3 → "Repeat step 1" → 1 → "pause a" → end`,
    ]
}

test "a repeat among repeated steps can undo a pause" {
  expect check_steps([pause, "Do step 5.", "If so, repeat steps 1-2.", "Stop.", "Run {resume}."])
    == []
}

test "an ambiguous repeat or skip is followed to each step that it could mean" {
  steps = each(
    "Look.<li value=1>{pause}<li>Run {resume}.<li>Repeat step 1.",
    "{pause} If so, skip step 2.<li>Look.<li value=2>Run {resume}.",
  )
  expect count_paused(check_steps([steps])) == 1
}

test "only a reader who was told to skip a step can skip it" {
  expect check_steps([pause, "If so, run {resume} and skip step 4.", "Wait.", "Run {resume}."])
    == []
  expect check_steps([pause, "Run {resume}.", "If so, skip step 2 and go to step 2."]) == []
  expect check_steps([pause, "If so, skip step 4.", "Wait.", "Run {resume}."])[1]
    == `  path: A: 1 → "pause a" → 2 → 3 → end`
}

test "a skip is no way out of a loop for a reader who wasn't told" {
  expect check_steps(["Look.", "Go to step 1.", "Skip step 2."])[0].contains("closes a loop")
  expect check_steps(["If so, skip step 3.", "Look.", "Go to step 2."])[0].contains("closes a loop")
}

test "a reader remembers several skips, and a pause between a skip and its step" {
  expect check_steps([
    "If so, skip step 4.",
    "If so, skip step 5.",
    pause,
    "Run {resume}.",
    "Run {resume}.",
  ])
    == [
      `a.html:3: A, step 3: still paused: "pause a" is still in effect at the ending in A, step 5 (line 5)`,
      `  path: A: 1 → 2 → 3 → "pause a" → end`,
      `  misses: "resume a" in A, step 4 (line 4)`,
    ]
}

test "a skip that's outside the steps, or in the step itself, is for every reader" {
  last = each(
    "Run {resume}.</ol><p>On staging, skip step 2.",
    "Run {resume}. Skip this step on staging.",
    "<ol type=a><li>Run {resume}.<li>Look.</ol>On staging, skip step 2a.",
  )
  expect count_paused(check_steps([pause, last])) == 1
}

test "a reader knows of a skip that comes later in the step that they leave from" {
  last = each(
    "Repeat steps 1 to 3, but skip step 2.",
    "Repeat steps 1 to 3.<p>Skip step 2 this time.",
    "If so, go back to step 1. Skip step 2 this time.",
  )
  expect count_paused(check_steps([pause, "Run {resume}.", "Look.", last])) == 1
}

test "a reader who skips past the end of repeated steps comes back" {
  found = check_steps([
    "{pause} If so, skip steps 2-3.",
    "Run {resume}.",
    "Look.",
    "Run {resume}.",
    "Repeat steps 1-2.",
  ])
  expect found[1] == `  path: A: 1 → 4 → 5 → "Repeat steps 1-2" → 1 → "pause a" → end`
}

test "a step that's only done on request isn't unreachable" {
  expect check_steps([pause, "Do step 4.", "Stop.", "Run {resume}."]) == []
}

table Fragment | html: Str {
  item         | "<li>"
  list         | "<ol>"
  letters      | "<ol type=a>"
  list_end     | "</ol>"
  bullets      | "<ul><li>"
  heading      | "</ol><h2 id=x>Undo</h2>"
  code         | "<pre>pause a\n</pre>"
  anchor       | "<a id=y></a>"
  link         | "<a href=#x>"
  other_link   | "<a href=#y>"
  link_end     | "</a>"
  condition    | "If so "
  otherwise    | "otherwise "
  go           | "go to "
  skip         | "skip "
  repeat       | "repeat "
  step         | "step 1 "
  steps        | "steps 1-2 "
  next         | "the next step "
  title        | "of Undo "
  stop         | "stop "
  undo         | "resume a "
  either       | "or "
  period       | ". "
  colon        | ": "
  aside        | "("
}

test "any mix of markup and phrases can be checked" (fragments: List<Fragment>) {
  _ = check_steps([fragments.map(fragment => fragment.html).join("")])
}

// Lines that are complete in themselves, so they have no say in whether the next one is run.
table Line    | code: Str {
  command     | "ls"
  comment     | "# page if it's down || in case of doubt"
  remark      | "ls  # only if it's up"
  closed_if   | "if check; then\n  page\nelse\n  wait\nfi"
  closed_case | "case $x in\n  a) page;;\nesac"
  fallback    | "check || page"
  fallbacks   | "check || \{\n  page\n  exit\n}"
  message     | "echo ready"
  sql         | "drop table if exists t;"
  sql_comment | "-- see if it's up"
}

// What a command is inside. Whole lines can come between `head` and it only if `has_body`.
table Setting    | head: Str                     | tail: Str           | has_body: Bool | always_runs: Bool {
  alone          | ""                            | ""                  | true           | true
  after_and      | "cd /srv &&\n"                | ""                  | false          | true
  in_group       | "\{\n"                        | "\n}"               | true           | true
  in_loop        | "for x in a b; do\n"          | "\ndone"            | true           | true
  for_real       | ""                            | " --dry-run=false"  | true           | true
  in_if          | "if check; then\n"            | "\nfi"              | true           | false
  in_else        | "if check\nthen page\nelse\n" | "\nfi"              | true           | false
  in_case        | "case $x in\na)\n"            | ";;\nesac"          | true           | false
  after_or       | "check || "                   | ""                  | false          | false
  below_or       | "check ||  # it's down\n"     | ""                  | false          | false
  in_or_group    | "check || \{\n"               | "\n}"               | true           | false
  in_or_subshell | "check || (page; "            | ")"                 | false          | false
  commented      | "ls\n# "                      | ""                  | false          | false
  sql_commented  | "-- "                         | ";"                 | false          | false
  rehearsed      | ""                            | " --dry-run=client" | true           | false
}

test "an undo in a script counts exactly when the script always runs it" (
  above: List<Line>,
  setting: Setting,
  inside: List<Line>,
) {
  body = if setting.has_body { inside.map(line => "{line.code}\n").join("") } else { "" }
  script =
    above.map(line => "{line.code}\n").join("") + "{setting.head}{body}resume a{setting.tail}"
  expect check_steps([pause, "<pre>{script}</pre>"]).is_empty() == setting.always_runs
}

table Condition | words: Str {
  bare          | "If so"
  not_running   | "If it's not running"
  terse         | "If Redis not running"
  no_run        | "If the jobs do not run"
  no_answer     | "If the answer is no"
  unless        | "Unless it's not in use"
  hour          | "If it's after 5 p.m."
  country       | "If it's in the U.S."
  unit          | "If the lag is over 5 s."
  minutes       | "If it takes 5 min."
}

// The pause is in step 1, and the condition is in step 2.
table Order | words: Str                         | later_step: Str                               | paused_endings: Int {
  jump      | "go to step 4."                    | "Run <code>resume a</code>."                  | 1
  skip      | "skip step 3."                     | "Run <code>resume a</code>."                  | 1
  stop      | "stop."                            | "Run <code>resume a</code>."                  | 1
  no_jump   | "do not go to step 4."             | "Run <code>resume a</code>."                  | 0
  no_stop   | "never stop."                      | "Run <code>resume a</code>."                  | 0
  no_need   | "no need to go to step 4."         | "Run <code>resume a</code>."                  | 0
  undo      | "run <code>resume a</code>."       | "Wait."                                       | 1
  code      | "run this.<pre>resume a</pre>"     | "Wait."                                       | 1
  list      | "do these steps.<ol type=a><li>Run <code>resume a</code>.</ol>" | "Wait."          | 1
  arm       | "page. Run <code>resume a</code>. Otherwise, wait." | "Wait."                      | 1
  both_arms | "page. Run <code>resume a</code>. Otherwise, run <code>resume a</code>." | "Wait." | 0
  sequel    | "page. Run <code>resume a</code>." | "Wait."                                       | 0
}

test "an instruction means the same after any condition, with or without a comma" {
  (condition, comma, order) = (each(Condition.all), each(",", ""), each(Order.all))
  found = check_steps([pause, "{condition.words}{comma} {order.words}", order.later_step, "Look."])
  expect count_paused(found) == order.paused_endings
}

test "the label Optional means the same with a period as with a colon" {
  label = each(
    "Optional@",
    "OPTIONAL@",
    "<b>Optional@</b>",
    "<b>Optional</b>@",
    "(Optional@)",
    "Wait. Optional@",
    "Alerts: optional@",
  )
  rest = each(
    " Run {resume}.",
    " {resume}",
    "<br>Run {resume}.",
    "<p>Run {resume}.",
    "<pre>resume a</pre>",
    "<ol type=a><li>Wait.<li>Run {resume}.</ol>",
    " Wait. Run {resume}.",
    " Stop.<li>Run {resume}.",
  )
  expect check_steps([pause, label.replace("@", ".") + rest])
    == check_steps([pause, label.replace("@", ":") + rest])
}

expect check_steps([pause, "The reboot is optional. Run {resume}."]) == []

test "a step means the same in every spelling, after every phrase" {
  spelling = each("step (@)", "Step@", "#@", "(@)", "step number @", "step no. @", "Step No.@")
  sentence = each(
    "If so, go to X.",
    "If so go back to X and wait.",
    "If so, continue with X of A.",
    "If so, skip to <a href=#last>X</a>.",
    "Go to Y or X.",
    "Do not go to X.",
    "If so, skip X.",
    "If so, skip Y and X.",
    "If so, skip Y to X.",
    "Repeat X until it's up.",
    "Run X.",
    "Follow Y through X.",
  )
  number = each("1", "4", "9")
  plain = ("step 3", "step {number}")
  spelled = (spelling.replace("@", "3"), spelling.replace("@", number))
  reports = [plain, spelled].map(((other, named)) => {
    step = sentence.replace("Y", other).replace("X", named)
    check_steps([pause, step, "Run {resume}.", "<a id=last></a>Look."]).join("\n")
  })

  // A report quotes the spelling that's there.
  expect reports[1].replace(spelled.0, plain.0).replace(spelled.1, plain.1) == reports[0]
}

test "other numbers and names after those phrases aren't steps" {
  step = each(
    "Go to #ops.",
    "Go to #9-alerts.",
    "Go to the #9 channel.",
    "Go to <a href=https://tracker/9>#9</a>.",
    "Retry (9) times.",
    "Retry (9 times).",
    "Retry (30s).",
    "Run step9.sh.",
    "Look at run #9.",
    "Repeat the step(s) that failed.",
    "See ticket #9 (9).",
  )
  expect check_steps([pause, step, "Run {resume}."]) == []
}

test "a title or a link that starts with a number is still followed" {
  place = each("(9) Undo", "<a href=#undo>#9 Undo</a>")
  expect check_steps([pause, "Go to {place}.</ol><h2 id=undo>9. Undo</h2><ol><li>Run {resume}."])
    == []
}

test "a picture's host is reported in its step, and the picture changes nothing else" {
  steps = each(
    "@",
    "@Look.",
    "<p>@<p id=x>Look.",
    "@<ol type=a><li id=x>Look.</ol>",
    "<pre>ls@</pre>",
    "If so:@<ul><li>Run {resume}.</ul>",
    "If so, stop.<p>@<p>Otherwise go to step 4.",
  )
  pictured = each("<img src=//db1/a.png>", "<iframe src=//db1></iframe>")
  reports = ["", pictured].map(picture => {
    check_steps([
      pause,
      "If so, go to <a href=#x>it</a>.",
      steps.replace("@", picture),
      "<a id=x></a>Look.",
    ])
  })

  at = reports[1].find("a.html:3: A, step 3: retired host: db1, which db7 replaces")
    else panic("no host")
  expect reports[1][at + 1].ends_with("→ 3")
  expect reports[1][..at] + reports[1][at + 2..] == reports[0]
}

// The ways to write what a reader fills in, and how a report shows them.
table Blank  | written: Str  | shown: Str {
  angle      | "&lt;@>"      | "<@>"
  square     | "[@]"         | "[@]"
  braces     | `{{ @ }}`     | `{{ @ }}`
  command    | "$(@)"        | "$(@)"
  backquoted | "`@`"         | "`@`"
  double     | `"@"`         | "@"
  single     | "'@'"         | "@"
  curly      | "“@”"         | "@"
  quoted     | `"$(@)"`      | "$(@)"
  in_word    | "pool/&lt;@>" | "pool/<@>"
  suffixed   | "[@].prod"    | "[@].prod"
  twice      | "[a b]-$(@)"  | "[a b]-$(@)"
}

table Filler | text: Str {
  old_word   | "old"
  node       | "node"
  keyword    | "tool"
  option     | "x -f"
  number     | "2 x"
  piped      | "a | b"
  listed     | "a, b"
  joined     | "a & b"
  remark     | "(the first) one"
  nested     | "$(ls [a b])"
}

// Where the blank is in a command, whose verb is the #.
table Usage | pattern: Str        | written: Str           | shown: Str {
  last      | `# {x}`             | "# @"                  | "# @"
  repeated  | `# {x...}`          | "# @"                  | "# @"
  first     | `tool {x} #`        | "tool @ #"             | "tool @ #"
  flagged   | `# {x}`             | "# -q @"               | "# -q @"
  option    | `# --on={x}`        | "# --on=@"             | "# --on=@"
  spaced    | `# --on={x} --to=0` | "# --on @ --to=0"      | "# --on @ --to=0"
  remote    | `ssh {host} # {x}`  | "ssh &lt;db host> # @" | "ssh <db host> # @"
}

type Fillers = List<Filler> where 1 <= it.size <= 6

fn words_of(fillers: [Filler]) -> Text { fillers.map(filler => filler.text).join(" ") }

test "an undo ends a pause only of the same blank, and a report quotes all of it" (
  blank: Blank,
  usage: Usage,
  common: Fillers,
  ends: (Filler, Filler),
  in_code: (Bool, Bool),
) {
  (held, freed) = (words_of(common + [ends.0]), words_of(common + [ends.1]))
  steps = [("hold", held, in_code.0), ("free", freed, in_code.1)].map(((verb, words, is_code)) => {
    command = usage.written.replace("#", verb).replace("@", blank.written.replace("@", words))
    if is_code { "Run <code>{command}</code>." } else { "Run {command}." }
  })

  declared = "{usage.pattern.replace("#", "hold")} => {usage.pattern.replace("#", "free")}"
  shown = usage.shown.replace("#", "hold").replace("@", blank.shown.replace("@", held))
  found = check_steps(steps.map(step => step[..]), declared)
  expect found.any(line => line.contains("step 1: still paused: \"{shown}\" is")) == (held != freed)
}
