// Jumps, skips and repeats.
import server/scenarios { CommandResult }
import ../main { check, mute, procedure, report_of, unmute, with_tool }

test "a step's number is read in other spellings" with scenarios {
  steps: List<Str> = [
    mute,
    "If it is healthy, go to #6.",
    "If it is slow, go to Step9.",
    "If it is stuck, go to step number 5.",
    unmute,
    "Close the incident.",
  ]
  with_tool(() => {
    expect check(procedure("Patch", steps)) == report_of([
      `a.html:3: Patch, step 1: still paused: "alertctl mute orders" is still in effect at the ending in Patch, step 6 (line 8)`,
      `  path: Patch: 1 → "alertctl mute orders" → 2 → "go to #6" → 6 → end`,
      `  misses: "alertctl unmute orders" in Patch, step 5 (line 7)`,
      `a.html:5: Patch, step 3: dead end: "go to Step9" names a step that isn't there`,
      `  path: Patch: 1 → 2 → 3 → "go to Step9"`,
      "2 problems in 6 steps",
    ])
  })
}

const repeats_refusal = CommandResult {
  exit_code: 2,
  stderr: "runbook-check: there are too many repeats inside one another to follow them all\n",
}

test "a runbook with too many repeats inside one another is refused" with scenarios {
  repeats = List.filled(9, "If needed, repeat steps 1 to 10."[..])
  with_tool(() => {
    expect check(procedure("Patch", ["Look at the graphs."] + repeats + ["Close the incident."]))
      == repeats_refusal
  })
}

test "however many repeats there are, a pause that's left in effect isn't clean" with scenarios {
  set_time_limit(120s)
  tangled = each(0, 3, 6, 7, 12)

  // Each of these steps repeats the one before it, and each is undone straight away but the last.
  // So only a reader who follows all of them, one inside another, ends with the pause in effect.
  var steps: List<Text> = [mute, unmute]
  for _ in 0..8 { steps.append(["Repeat step {steps.size - 1}.", unmute]) }
  _ = steps.pop()
  first = steps.size + 1
  steps.grow_by(tangled, "If needed, repeat steps {first} to {first + tangled - 1}.")

  with_tool(() => {
    ended = check(procedure("Patch", steps.map(step => step[..])))
    if tangled <= 6 {
      expect ended.exit_code == 1 and ended.stdout.contains("still paused") and ended.stderr == ""
    } else {
      expect ended == repeats_refusal
    }
  })
}
