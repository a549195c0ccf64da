import ./destinations { Runbook }
import ./helpers { read_outline }
import ./report

// Checks a procedure named A that has these steps, and returns the report without its last line.
fn check(steps: [Str]) -> List<Text> {
  source = "<h1>A</h1><ol>{steps.map(step => "<li>{step}").join("\n")}</ol>"
  runbooks: List<Runbook> = [Runbook.of("a.html", read_outline(source))]
  built = Flow.of(runbooks)
  text = report.list_problems(runbooks, built, find(built))
  var lines = text.lines().map(line => "{line}")
  _ = lines.pop()
  lines
}

test "a jump to a missing step is a dead end" {
  expect check(["If so, go to step 3.", "Stop.", "If so, go to step 9."]) == [
    `a.html:3: A, step 3: dead end: "go to step 9" names a step that isn't there`,
    `  path: A: 1 → "go to step 3" → 3 → "go to step 9"`,
  ]
}

test "a reference is checked even if it isn't followed" {
  expect check([
    "Use the id from step 7.",
    "Wait (<a href=#gone>why</a>).",
    "See step 3 of the vendor's guide.",
  ])
    == [
      `a.html:1: A, step 1: dead end: "step 7" names a step that isn't there`,
      `  path: A: 1`,
      `a.html:2: A, step 2: dead end: "why" links to an anchor that isn't there`,
      `  path: A: 1 → 2`,
    ]
}

test "a link whose number is stale" {
  expect check(["If so, go to <a href=#c>step 2</a>.", "Wait.", "<a id=c></a>Look."]) == [
    `a.html:1: A, step 1: wrong number: "go to step 2" links to A, step 3 (line 3)`,
    `  path: A: 1 → "go to step 2"`,
  ]
}

test "a loop is a dead end only if it has no way out" {
  expect check(["Look.", "If it's down, go back to step 1."]) == []
  expect check(["If it's up, stop.", "Go back to step 1."]) == []
  expect check(["If it's up, stop.", "Wait.", "Go back to step 2."]) == [
    `a.html:3: A, step 3: dead end: "Go back to step 2" closes a loop that has no way out`,
    `  path: A: 1 → 2 → 3 → "Go back to step 2" → 2 → 3 → "Go back to step 2"`,
  ]
}

test "steps that no route gets to are shown by the route that goes past them" {
  expect check(["Go to step 4.", "Wait.", "Go to step 9.", "Look."]) == [
    `a.html:2: A, step 2: unreachable: no route gets to this step, or the 1 step after it`,
    `  path: A: 1 → "Go to step 4"`,
    `a.html:3: A, step 3: dead end: "Go to step 9" names a step that isn't there`,
    `  path: none, since no route gets here`,
  ]
}

test "a path shows a restart, and leaves out the middle of a long run" {
  expect check(["a", "b", "c", "d", "e</ol><ol><li>Go to step 9."])[1]
    == `  path: A: 1 → … → 5 → A (list 2): 1 → "Go to step 9"`
}
