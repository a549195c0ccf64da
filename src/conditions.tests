import ./helpers { check_page, read_runbooks }

// Each part's guard and instructions. A ? marks one that isn't sure, and … a part that leads on.
fn parts(source: Str) -> Text {
  runbooks = read_runbooks([source])
  block = runbooks[0].outline.page.blocks[0]
  read(block, Titles.of([]), Pairs.new(), runbooks, Spot { runbook: 0, block: 0 })
    .map(part => {
      quotes =
        part.instructions.map(each => if each.is_sure { each.quote } else { "{each.quote}?" })
      "{part.guard.name}[{quotes.join(", ").lower_ascii()}]{if part.leads_on { "…" } else { "" }}"
    })
    .join(" ")
}

test "a jump with no condition is always taken" {
  expect parts(
    each("Go to step 4.", "Check if it's up, then go to step 4.", "Once it's up, go to step 4")
  ) == "always[go to step 4]"
}

test "a condition can come before or after" {
  expect parts(
    each(
      "If it fails, go to step 4.",
      "Go to step 4 if it fails.",
      "Go to step 4 (if it fails) and wait.",
      "Go to step 4, if it fails, and wait.",
      "Go to step 4, unless it's up.",
      "On failure, go to step 4.",
      "If it takes 5 min. or more, go to step 4.",
      "Replica down: go to step 4.",
      "For replicas, go to step 4.",
      "<ul><li>Go to step 4.",
      "<table><tr><td>Down<td>Go to step 4.",
    )
  ) == "maybe[go to step 4]"
}

test "otherwise" {
  expect parts(
    each(
      "If so, stop. Otherwise, go to step 4.",
      "If so, stop; else go to step 4.",
      "If yes, stop. If not, go to step 4.",
      "Yes: stop. No: go to step 4.",
    )
  ) == "maybe[stop] otherwise[go to step 4]"
  expect parts("If so, stop. Otherwise, if it's up, stop.") == "maybe[stop] otherwise_maybe[stop]"
  expect parts("If so, stop. If no errors remain, stop.") == "maybe[stop] maybe[stop]"
}

test "or" {
  expect parts("Go to step 4 or stop.") == "maybe[go to step 4] otherwise[stop]"
  expect parts("Go to step 3, or step 4 if it's down.") == "maybe[go to step 3] otherwise[step 4]"
  expect parts("If so, go to step 4 or stop.") == "maybe[go to step 4?, stop]"
}

test "a hedged jump needn't be taken" {
  expect parts(
    each("Go to step 4 until it's up.", "You can go to step 4.", "To retry, go to step 4.")
  ) == "always[go to step 4?]"
}

test "a condition lasts until the reader leaves" {
  expect parts("If it fails, page. Wait. Stop. Look.") == "maybe[] same[] same[stop] always[]"
  expect parts("If it fails, page. Wait.") == "maybe[] always[]"
  expect parts("Is it up? Go to step 4.") == "maybe[] maybe[go to step 4]"
}

test "an unfinished sentence leads on" {
  expect parts(each("If it fails:", "If it fails")) == "maybe[]…"
  expect parts("If it fails,<br>wait.") == "maybe[]… always[]"
}

test "a condition on something else leaves an instruction alone" {
  expect parts(each("Go to step 4, and page if it fails.", "Go to step 4 (if it fails, page)."))
    == "always[go to step 4] maybe[]"
}

expect parts("If it fails, stop and go to step 4.") == "maybe[go to step 4]"

// The report on a pause, a step with these words, and a last step. Only the words vary.
fn report_on(words: Str) -> List<Text> {
  check_page("<h1>A</h1><ol><li>Run pause a.<li>{words}<li>Look.<li id=s>Look.</ol>")
}

const orders: List<Text> = ["run <code>resume a</code>", "stop", "go to step 4"]

test "a condition after an instruction counts as a plain \"only if\" does, however it's worded" {
  order = orders[each(0..3)]
  opening = each(
    ", if",
    ", only if",
    ", unless",
    ", except if",
    ", but only if",
    " but only if",
    "; but only if",
    " - but not if",
    ", and only if",
    ", but do this only if",
  )
  condition = each("it is up", "db2 or db3 is up", "db2, db3 and db4 (all) are up", "step 1 passed")
  closing = each(".", "", "; otherwise page.", ", otherwise page.", ", and then wait.")
  expect report_on("{order}{opening} {condition}{closing}")
    == report_on("{order} if it is up{closing}")
}

test "so it does in parentheses, after an otherwise, and in the sentence that has the pause" {
  words = each(
    "Run resume a (but only if it is up).",
    "Run resume a (if db2 or db3 is up).",
    "If so, run resume a. Otherwise run resume a, but only if it is up.",
    "If so, run resume a. Otherwise run resume a, unless it is down.",
    "Run resume a. Run pause a, wait and run resume a, but only if it is up.",
    "Run resume a, but only if:<ul><li>it is up</ul>",
  )
  expect report_on(words).first() is some(line) and line.contains("still paused")
}

test "a condition that has its own instruction leaves the one before it certain" {
  order = orders[each(0..3)]
  joiner = each(", and", ", but", " and,", ", then", ";", ",")
  sequel = each(
    "if it fails, page the DBA.",
    "if db2 or db3 is down, page the DBA and wait.",
    "if it fails then page the DBA; otherwise wait.",
    "page the DBA if db2 or db3 is down.",
    "if it fails:<ul><li>Page the DBA.</ul>",
  )
  expect report_on("{order}{joiner} {sequel}") == report_on("{order}.")
}

test "so does one that starts with \"unless\", if it's set apart" {
  joiner = each(", and", ", but", " and,", ";")
  expect report_on("Run resume a{joiner} unless it is up, page the DBA.") == []
}
