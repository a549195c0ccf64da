// Jumps, skips and repeats.
import server/scenarios { CommandResult }
import ../main { check, clean, mute, procedure, report_of, text_of, unmute, with_tool }

test "a step's number is read in other spellings" with scenarios {
  steps: List<Str> = [
    mute,
    "If it is healthy, go to #6.",
    "If it is slow, go to Step9.",
    "If it is stuck, go to step number 5.",
    unmute,
    "Close the incident.",
  ]
  with_tool(() => {
    expect check(procedure("Patch", steps)) == report_of([
      `a.html:3: Patch, step 1: still paused: "alertctl mute orders" is still in effect at the ending in Patch, step 6 (line 8)`,
      `  path: Patch: 1 → "alertctl mute orders" → 2 → "go to #6" → 6 → end`,
      `  misses: "alertctl unmute orders" in Patch, step 5 (line 7)`,
      `a.html:5: Patch, step 3: dead end: "go to Step9" names a step that isn't there`,
      `  path: Patch: 1 → 2 → 3 → "go to Step9"`,
      "2 problems in 6 steps",
    ])
  })
}

test "a loop with no way out is reported with a path that goes round it" with scenarios {
  page =
    procedure("Drain", ["If the queue is empty, stop.", "Wait a minute.", "Go back to step 2."])
  with_tool(() => {
    expect check(page) == report_of([
      `a.html:5: Drain, step 3: dead end: "Go back to step 2" closes a loop that has no way out`,
      `  path: Drain: 1 → 2 → 3 → "Go back to step 2" → 2 → 3 → "Go back to step 2"`,
      "1 problem in 3 steps",
    ])
  })
}

test "steps that are jumped over are unreachable, and a dead end among them has no path"
    with scenarios {
  page = procedure("Drain", [
    "Go to step 5.",
    "Wait.",
    "If it fails, go to step 9.",
    "Look.",
    "Close the ticket.",
  ])
  with_tool(() => {
    expect check(page) == report_of([
      "a.html:4: Drain, step 2: unreachable: no route gets to this step, or the 2 steps after it",
      `  path: Drain: 1 → "Go to step 5"`,
      `a.html:5: Drain, step 3: dead end: "go to step 9" names a step that isn't there`,
      "  path: none, since no route gets here",
      "2 problems in 5 steps",
    ])
  })
}

test "a jump to a number that two steps have is ambiguous" with scenarios {
  page = text_of([
    "<h1>Drain</h1>",
    "<ol>",
    "<li>If it is slow, go to step 3.</li>",
    "<li>Wait.</li>",
    "<li>Look.</li>",
    `<li value="3">Look again.</li>`,
    "</ol>",
  ])
  with_tool(() => {
    expect check(page) == report_of([
      `a.html:3: Drain, step 1: ambiguous: "go to step 3" could mean Drain, step 3 (line 5) or Drain, step 3 (line 6)`,
      `  path: Drain: 1 → "go to step 3"`,
      "1 problem in 4 steps",
    ])
  })
}

test "a jump in a table's row can miss an undo that both an if and its otherwise have"
    with scenarios {
  undo = "run <code>alertctl unmute orders</code>"
  page = procedure("Patch", [
    mute,
    "<table><tr><td>Healthy</td><td>Go to step 4.</td></tr><tr><td>Lagging</td><td>Wait.</td></tr></table>",
    "If it is up, {undo}. Otherwise page the DBA, and {undo}.",
    "Close the ticket.",
  ])
  with_tool(() => {
    expect check(page) == report_of([
      `a.html:3: Patch, step 1: still paused: "alertctl mute orders" is still in effect at the ending in Patch, step 4 (line 6)`,
      `  path: Patch: 1 → "alertctl mute orders" → 2 → "Go to step 4" → 4 → end`,
      `  misses: "alertctl unmute orders" in Patch, step 3 (line 5)`,
      "1 problem in 4 steps",
    ])
  })
}

test "an undo may be skipped by the readers who have already run it" with scenarios {
  page = procedure("Patch", [
    mute,
    "If it is patched, run <code>alertctl unmute orders</code> and skip step 4.",
    "Check the graphs.",
    unmute,
  ])
  with_tool(() => { expect check(page) == clean(steps: 4) })
}

test "repeating a pause after its undo leaves it in effect" with scenarios {
  with_tool(() => {
    expect check(procedure("Patch", [mute, unmute, "If it is noisy, repeat step 1."]))
      == report_of([
        `a.html:3: Patch, step 1: still paused: "alertctl mute orders" is still in effect at the ending in Patch, step 3 (line 5)`,
        `  path: Patch: 1 → 2 → 3 → "repeat step 1" → 1 → "alertctl mute orders" → end`,
        "1 problem in 3 steps",
      ])
  })
}

const repeats_refusal = CommandResult {
  exit_code: 2,
  stderr: "runbook-check: there are too many repeats inside one another to follow them all\n",
}

test "a runbook with too many repeats inside one another is refused" with scenarios {
  repeats = List.filled(9, "If needed, repeat steps 1 to 10."[..])
  with_tool(() => {
    expect check(procedure("Patch", ["Look at the graphs."] + repeats + ["Close the incident."]))
      == repeats_refusal
  })
}

test "however many repeats there are, a pause that's left in effect isn't clean" with scenarios {
  set_time_limit(120s)
  tangled = each(0, 3, 6, 7, 12)

  // Each of these steps repeats the one before it, and each is undone straight away but the last.
  // So only a reader who follows all of them, one inside another, ends with the pause in effect.
  var steps: List<Text> = [mute, unmute]
  for _ in 0..8 { steps.append(["Repeat step {steps.size - 1}.", unmute]) }
  _ = steps.pop()
  first = steps.size + 1
  steps.grow_by(tangled, "If needed, repeat steps {first} to {first + tangled - 1}.")

  with_tool(() => {
    ended = check(procedure("Patch", steps.map(step => step[..])))
    if tangled <= 6 {
      expect ended.exit_code == 1 and ended.stdout.contains("still paused") and ended.stderr == ""
    } else {
      expect ended == repeats_refusal
    }
  })
}
