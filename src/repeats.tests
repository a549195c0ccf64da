import ./helpers { check_steps, count_paused, pause, resume }

test "a repeated step can pause again" {
  expect check_steps([pause, "Run {resume}.", "If so, repeat step 1."]) == [
    `a.html:1: A, step 1: still paused: "pause a" is still in effect at the ending in A, step 3 (line 3)`,
    `  path: A: 1 → 2 → 3 → "repeat step 1" → 1 → "pause a" → end`,
  ]
  expect check_steps([pause, "Run {resume}.", "If so, repeat steps 1-2."]) == []
}

test "a repeat among repeated steps can pause again" {
  expect check_steps([pause, "Run {resume}.", "Repeat step 1.", "Run {resume}.", "Repeat step 3."])
    == [
      `a.html:1: A, step 1: still paused: "pause a" is still in effect at the ending in A, step 5 (line 5)`,
      `  path: A: 1 → 2 → 3 → "Repeat step 1" → 1 → 4 → 5 → "Repeat step 3" → 3 → "Repeat step 1" → 1 → "pause a" → end`,
    ]
}

test "a repeat among repeated steps can undo a pause" {
  expect check_steps([pause, "Do step 5.", "If so, repeat steps 1-2.", "Stop.", "Run {resume}."])
    == []
}

test "an ambiguous repeat or skip is followed to each step that it could mean" {
  steps = each(
    "Look.<li value=1>{pause}<li>Run {resume}.<li>Repeat step 1.",
    "{pause} If so, skip step 2.<li>Look.<li value=2>Run {resume}.",
  )
  expect count_paused(check_steps([steps])) == 1
}

test "a reader who skips past the end of repeated steps comes back" {
  found = check_steps([
    "{pause} If so, skip steps 2-3.",
    "Run {resume}.",
    "Look.",
    "Run {resume}.",
    "Repeat steps 1-2.",
  ])
  expect found[1] == `  path: A: 1 → 4 → 5 → "Repeat steps 1-2" → 1 → "pause a" → end`
}

test "a step that's only done on request isn't unreachable" {
  expect check_steps([pause, "Do step 4.", "Stop.", "Run {resume}."]) == []
}
