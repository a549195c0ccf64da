import ./destinations { Spot }
import ./helpers { check_steps, read_runbooks, read_words }

// Each cue's verb and words.
pub fn found(source: Str) -> Text {
  words = read_words(source)
  runbooks = read_runbooks(["<h1>Rollback</h1>"])
  titles = destinations.titles_of(runbooks, 0)
  find(words, Viewpoint { runbooks, spot: Spot { runbook: 0, block: 0 }, titles }, Pairs.new())
    .map(cue => {
      verb = if cue.action is :refer(named, _) { named.name } else { "stop" }
      "{verb}: {quote(words[cue.start..cue.end])}"
    })
    .join("; ")
}

test "each phrase that jumps is read as a jump" {
  phrase = each(
    "Go to step 4",
    "go straight back to step 4",
    "skip to step 4",
    "continue with Rollback",
    "repeat from step 4",
    "proceed to the next step",
    "goto step 4",
  )
  expect found("If it fails, {phrase} now.") == "go: {phrase}"
  expect found("<a href=#a>If so, go to step 4</a>") == "go: go to step 4"
  expect found("If not go to step 4") == "go: go to step 4"
}

test "words that only look like a stop or a jump are neither" {
  expect found(
    each(
      "Stop the service.",
      "Stop and start nginx.",
      "Do not stop here.",
      "The writes should stop now that it's down.",
      "The writes must stop.",
      "You must not stop.",
      "If you need to stop, page.",
      "Stop: nginx.",
      "If so, stop: <code>nginx</code>",
      "Click <b>Stop</b>.",
      "Type <code>stop</code>.",
      "When done, wait.",
      "Wait until you are done.",
      "If the procedure is complete, relax.",
      "Do not proceed until it's green.",
      "If the writes stop, wait.",
      "Go to the dashboard.",
      "Wait for the lag to go to 0.",
      "Go to 3 replicas.",
      "Run each step 3 times.",
      "<code>go to step 4</code>",
    )
  ) == ""
}

test "a place that's only mentioned isn't a route" {
  expect found(
    each(
      "Do not go to step 4.",
      "Before you go to step 4, wait.",
      "Use the id from step 4.",
      "Wait (see <a href=#a>why</a>).",
      "Use the id from <a href=#a>step 4</a>.",
      "See <a href=#a>Lag</a> for details.",
      "Go to <a href='https://example.com'>Graphs</a>.",
    )
  ).starts_with("mention: ")
}

test "a link or a step that's offered may be followed" {
  expect found("On failure see <a href=#a>Undo</a> or step 4.") == "see: Undo; see: step 4"
  expect found("Follow the steps in <a href=undo.html>Undo</a>.") == "see: Undo"
  expect found("Go to the <a href='https://example.com'>DR runbook</a>.")
    == "go: Go to the DR runbook"
}

expect found("If so, go to 4; otherwise skip to 12.") == "go: go to 4; go: skip to 12"

test "a step a time names no step, though there can be a step a" {
  opening = each("One", "Patch one", "Go a", "Repeat the", "Take it:")
  closing = each("", ".", ", and wait.", " until it's up.")
  expect found("{opening} step a time{closing}") == ""
  expect found("{opening} step a{closing}").ends_with("step a")
}

test "a jump that's forbidden isn't taken" {
  expect check_steps(["You shouldn't go to step 3 yet.", "Wait.", "Look."]) == []
}
