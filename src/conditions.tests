import ./helpers { check_page, check_steps, count_paused, pause, read_runbooks, resume }

// Each part's guard and instructions. A ? marks one that isn't sure, and … a part that leads on.
fn parts(source: Str) -> Text {
  runbooks = read_runbooks([source])
  block = runbooks[0].outline.page.blocks[0]
  read(block, Titles.of([]), Pairs.new(), runbooks, Spot { runbook: 0, block: 0 })
    .map(part => {
      quotes =
        part.instructions.map(each => if each.is_sure { each.quote } else { "{each.quote}?" })
      "{part.guard.name}[{quotes.join(", ").lower_ascii()}]{if part.leads_on { "…" } else { "" }}"
    })
    .join(" ")
}

test "a jump with no condition is always taken" {
  expect parts(
    each("Go to step 4.", "Check if it's up, then go to step 4.", "Once it's up, go to step 4")
  ) == "always[go to step 4]"
}

test "a condition can come before or after" {
  expect parts(
    each(
      "If it fails, go to step 4.",
      "Go to step 4 if it fails.",
      "Go to step 4 (if it fails) and wait.",
      "Go to step 4, if it fails, and wait.",
      "Go to step 4, unless it's up.",
      "On failure, go to step 4.",
      "If it takes 5 min. or more, go to step 4.",
      "Replica down: go to step 4.",
      "For replicas, go to step 4.",
      "<ul><li>Go to step 4.",
      "<table><tr><td>Down<td>Go to step 4.",
    )
  ) == "maybe[go to step 4]"
}

test "\"otherwise\" and its like go with the condition before them" {
  expect parts(
    each(
      "If so, stop. Otherwise, go to step 4.",
      "If so, stop; else go to step 4.",
      "If yes, stop. If not, go to step 4.",
      "Yes: stop. No: go to step 4.",
    )
  ) == "maybe[stop] otherwise[go to step 4]"
  expect parts("If so, stop. Otherwise, if it's up, stop.") == "maybe[stop] otherwise_maybe[stop]"
  expect parts("If so, stop. If no errors remain, stop.") == "maybe[stop] maybe[stop]"
}

test "an \"or\" between instructions is a choice of one" {
  expect parts("Go to step 4 or stop.") == "maybe[go to step 4] otherwise[stop]"
  expect parts("Go to step 3, or step 4 if it's down.") == "maybe[go to step 3] otherwise[step 4]"
  expect parts("If so, go to step 4 or stop.") == "maybe[go to step 4?, stop]"
}

test "a hedged jump needn't be taken" {
  expect parts(
    each("Go to step 4 until it's up.", "You can go to step 4.", "To retry, go to step 4.")
  ) == "always[go to step 4?]"
}

test "a condition lasts until the reader leaves" {
  expect parts("If it fails, page. Wait. Stop. Look.") == "maybe[] same[] same[stop] always[]"
  expect parts("If it fails, page. Wait.") == "maybe[] always[]"
  expect parts("Is it up? Go to step 4.") == "maybe[] maybe[go to step 4]"
}

test "an unfinished sentence leads on" {
  expect parts(each("If it fails:", "If it fails")) == "maybe[]…"
  expect parts("If it fails,<br>wait.") == "maybe[]… always[]"
}

test "a condition on something else leaves an instruction alone" {
  expect parts(each("Go to step 4, and page if it fails.", "Go to step 4 (if it fails, page)."))
    == "always[go to step 4] maybe[]"
}

expect parts("If it fails, stop and go to step 4.") == "maybe[go to step 4]"

// The report on a pause, a step with these words, and a last step. Only the words vary.
fn report_on(words: Str) -> List<Text> {
  check_page("<h1>A</h1><ol><li>Run pause a.<li>{words}<li>Look.<li id=s>Look.</ol>")
}

const orders: List<Text> = ["run <code>resume a</code>", "stop", "go to step 4"]

test "a condition after an instruction counts as a plain \"only if\" does, however it's worded" {
  order = orders[each(0..3)]
  opening = each(
    ", if",
    ", only if",
    ", unless",
    ", except if",
    ", but only if",
    " but only if",
    "; but only if",
    " - but not if",
    ", and only if",
    ", but do this only if",
  )
  condition = each("it is up", "db2 or db3 is up", "db2, db3 and db4 (all) are up", "step 1 passed")
  closing = each(".", "", "; otherwise page.", ", otherwise page.", ", and then wait.")
  expect report_on("{order}{opening} {condition}{closing}")
    == report_on("{order} if it is up{closing}")
}

test "a condition after an undo counts in parentheses, after an otherwise, and beside its pause" {
  words = each(
    "Run resume a (but only if it is up).",
    "Run resume a (if db2 or db3 is up).",
    "If so, run resume a. Otherwise run resume a, but only if it is up.",
    "If so, run resume a. Otherwise run resume a, unless it is down.",
    "Run resume a. Run pause a, wait and run resume a, but only if it is up.",
    "Run resume a, but only if:<ul><li>it is up</ul>",
  )
  expect report_on(words).first() is some(line) and line.contains("still paused")
}

test "a condition that has its own instruction leaves the one before it certain" {
  order = orders[each(0..3)]
  joiner = each(", and", ", but", " and,", ", then", ";", ",")
  sequel = each(
    "if it fails, page the DBA.",
    "if db2 or db3 is down, page the DBA and wait.",
    "if it fails then page the DBA; otherwise wait.",
    "page the DBA if db2 or db3 is down.",
    "if it fails:<ul><li>Page the DBA.</ul>",
  )
  expect report_on("{order}{joiner} {sequel}") == report_on("{order}.")
}

test "an \"unless\" that's set apart with its own instruction leaves the one before it certain" {
  joiner = each(", and", ", but", " and,", ";")
  expect report_on("Run resume a{joiner} unless it is up, page the DBA.") == []
}

test "a pause that every route undoes isn't a problem" {
  last = each(
    "Run {resume}.",
    "Run {resume} and stop.",
    "Stop and run {resume}.",
    "Run:<pre>sudo resume a</pre>",
    "When it's up, run {resume}.",
    "Before you finish, run {resume}.",
    "You can now run {resume}.",
    "If so, run {resume}. Otherwise wait, and run {resume}.",
    "If so, run {resume} and stop. Run {resume}.",
    "If so, run {resume}. Page. Stop.<li>Run {resume}.",
    "<ul><li>Wait<li>Run {resume}</ul>",
    "Run {resume}. Never run <code>sudo pause a</code>.",
    "Run:</ol><pre>echo a || b\nresume a</pre>",
    "Run {resume} (if it fails, page).",
    "Run {resume}.<li>If so, go back to step 1.",
  )
  expect check_steps([pause, last]) == []
}

test "an undo that a reader may not run doesn't count" {
  last = each(
    "If so, run {resume}.",
    "Run {resume} if needed.",
    "If so, run:<pre>resume a</pre>",
    "Do not run {resume}.",
    "Do not ever try {resume}.",
    "You will run {resume} in the morning.",
    "Wait (undo with {resume}).",
    "To undo it, run {resume}.",
    "Undo:<pre>resume a</pre>",
    "<del>Run {resume}.</del>",
    "<span style='text-decoration: line-through'>Run {resume}.</span>",
    "<table><tr><td>Primary</td><td>Run {resume}.</td></tr></table>",
    "<p hidden>Run {resume}.",
    "<pre>ls\n# resume a</pre>",
    "<pre>resume a --dry-run</pre>",
    "<pre>resume --dry-run a</pre>",
    "<pre>resume -n prod a 2>&1 --dry-run client</pre>",
    "<pre>check || resume a</pre>",
    "Run <code>resume b</code>.",
    "Run {resume} or wait.",
    "If so, stop. Run {resume}.",
    "Run {resume}, then <code>pause a</code>.",
    "If so:<ul><li>Wait.<li>Run {resume}.</ul>",
    "If so, see the <a href=other.html>other page</a>. Run {resume}.",
    "Run {resume}.</ol><h2>B</h2><ol><li>{pause}",
    "</ol><h2>B</h2><ol><li>Run {resume}.",
    "If so, run:</ol><pre>resume a</pre>",
    "Did you run {resume}?",
  )
  expect count_paused(check_steps([pause, last])) == 1
}

test "an undo that's forbidden or put off doesn't count" {
  last = each(
    "Do not run:<pre>resume a</pre>",
    "You can undo this with:<pre>resume a</pre>",
    "You shouldn't run {resume} yet.",
    "Instead of {resume}, wait.",
    "Wait rather than run {resume}.",
  )
  expect count_paused(check_steps([pause, last])) == 1
}

test "a pause that a reader may run does count" {
  step = each(
    "If so, run <code>pause a</code>.",
    "Do not run <code>pause a</code> unless it's down.",
    "<pre># pause a</pre>",
    "Run <code>pause a</code>, and if it fails, run {resume} and stop.",
    "Stop after running <code>pause a</code>.",
  )
  expect count_paused(check_steps([step])) == 1
}

table LeadIn | words: Str                     | is_plain: Bool {
  run        | "Run"                          | true
  can_now    | "You can now run"              | true
  after_wait | "Wait until it's up, then run" | true
  before_end | "Before you finish, run"       | true
  do_not     | "Do not run"                   | false
  never_run  | "Never run"                    | false
  should_not | "You shouldn't run"            | false
  cannot     | "You cannot run"               | false
  need_not   | "You won't need to run"        | false
  avoid      | "Avoid running"                | false
  will       | "You will run"                 | false
  can        | "You can use"                  | false
  later      | "Later, run"                   | false
  remember   | "Remember to run"              | false
}

test "the words before an undo decide whether it counts, however it's laid out" {
  lead_in = each(LeadIn.all)
  rest = each(
    " {resume}.",
    ": {resume}.",
    ":<br>{resume}",
    ":<p>{resume}",
    "<pre>resume a</pre>",
    ":<pre>ls\nresume a</pre>",
    " the following:<ul><li>Wait.<li>{resume}</ul>",
    " these commands.<ul><li>{resume}</ul>",
  )
  expect check_steps([pause, "{lead_in.words}{rest}"]).is_empty() == lead_in.is_plain
}

test "words that only explain an undo don't put it in doubt" {
  lead_in = each("This will resume it", "Run this before you finish", "So that we don't miss any")
  expect check_steps([pause, "{lead_in}:<pre>resume a</pre>"]) == []
  expect check_steps(["You can run:<pre>pause a\nls\nresume a</pre>"]) == []
}

test "a condition's own words don't hide the jump or the stop after it" {
  step = each(
    "If it's not running go to step 4.",
    "If the answer is no go to step 4.",
    "If it's not running stop.",
  )
  expect count_paused(check_steps([pause, step, "Run {resume}.", "Look."])) == 1
}

test "a condition isn't cut short of its undo" {
  last = each(
    "If it's after 5 p.m., run {resume}.",
    "If so, do the following.<ol type=a><li>Run {resume}.</ol>",
    "If so, page. Run {resume}. Otherwise, wait.",
  )
  expect count_paused(check_steps([pause, last])) == 1
}

table Condition | words: Str {
  bare          | "If so"
  not_running   | "If it's not running"
  terse         | "If Redis not running"
  no_run        | "If the jobs do not run"
  no_answer     | "If the answer is no"
  unless        | "Unless it's not in use"
  hour          | "If it's after 5 p.m."
  country       | "If it's in the U.S."
  unit          | "If the lag is over 5 s."
  minutes       | "If it takes 5 min."
}

// The pause is in step 1, and the condition is in step 2.
table Order | words: Str                         | later_step: Str                               | paused_endings: Int {
  jump      | "go to step 4."                    | "Run <code>resume a</code>."                  | 1
  skip      | "skip step 3."                     | "Run <code>resume a</code>."                  | 1
  stop      | "stop."                            | "Run <code>resume a</code>."                  | 1
  no_jump   | "do not go to step 4."             | "Run <code>resume a</code>."                  | 0
  no_stop   | "never stop."                      | "Run <code>resume a</code>."                  | 0
  no_need   | "no need to go to step 4."         | "Run <code>resume a</code>."                  | 0
  undo      | "run <code>resume a</code>."       | "Wait."                                       | 1
  code      | "run this.<pre>resume a</pre>"     | "Wait."                                       | 1
  list      | "do these steps.<ol type=a><li>Run <code>resume a</code>.</ol>" | "Wait."          | 1
  arm       | "page. Run <code>resume a</code>. Otherwise, wait." | "Wait."                      | 1
  both_arms | "page. Run <code>resume a</code>. Otherwise, run <code>resume a</code>." | "Wait." | 0
  sequel    | "page. Run <code>resume a</code>." | "Wait."                                       | 0
}

test "an instruction means the same after any condition, with or without a comma" {
  (condition, comma, order) = (each(Condition.all), each(",", ""), each(Order.all))
  found = check_steps([pause, "{condition.words}{comma} {order.words}", order.later_step, "Look."])
  expect count_paused(found) == order.paused_endings
}

test "the label Optional means the same with a period as with a colon" {
  label = each(
    "Optional@",
    "OPTIONAL@",
    "<b>Optional@</b>",
    "<b>Optional</b>@",
    "(Optional@)",
    "Wait. Optional@",
    "Alerts: optional@",
  )
  rest = each(
    " Run {resume}.",
    " {resume}",
    "<br>Run {resume}.",
    "<p>Run {resume}.",
    "<pre>resume a</pre>",
    "<ol type=a><li>Wait.<li>Run {resume}.</ol>",
    " Wait. Run {resume}.",
    " Stop.<li>Run {resume}.",
  )
  expect check_steps([pause, label.replace("@", ".") + rest])
    == check_steps([pause, label.replace("@", ":") + rest])
}

expect check_steps([pause, "The reboot is optional. Run {resume}."]) == []
