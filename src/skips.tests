import ./helpers { check_steps, count_paused, pause, resume }

// Node 1 is an instruction to skip node 3, and a reader can go round it.
const next: List<List<Size>> = [[1, 2], [2], [3], [4], [5], []]
const originals: List<Size> = [0, 1, 2, 3, 4, 5]
const shortcut = Shortcut { from: 2, to: 4, told_at: 1 }

test "only the nodes between a skip and its step are copied" {
  expect for_told_readers(next, originals, [shortcut], limit: 1)
    == Routes { next: [[1, 2], [6], [3], [4], [5], [], [3, 4]], copied: [2] }
}

test "the nodes that are copied for skips have a limit" {
  expect for_told_readers(next, originals, [shortcut], limit: 0) is none
}

test "only a reader who was told to skip a step can skip it" {
  expect check_steps([pause, "If so, run {resume} and skip step 4.", "Wait.", "Run {resume}."])
    == []
  expect check_steps([pause, "Run {resume}.", "If so, skip step 2 and go to step 2."]) == []
  expect check_steps([pause, "If so, skip step 4.", "Wait.", "Run {resume}."])[1]
    == `  path: A: 1 → "pause a" → 2 → 3 → end`
}

test "a skip is no way out of a loop for a reader who wasn't told" {
  expect check_steps(["Look.", "Go to step 1.", "Skip step 2."])[0].contains("closes a loop")
  expect check_steps(["If so, skip step 3.", "Look.", "Go to step 2."])[0].contains("closes a loop")
}

test "a reader remembers several skips, and a pause between a skip and its step" {
  expect check_steps([
    "If so, skip step 4.",
    "If so, skip step 5.",
    pause,
    "Run {resume}.",
    "Run {resume}.",
  ])
    == [
      `a.html:3: A, step 3: still paused: "pause a" is still in effect at the ending in A, step 5 (line 5)`,
      `  path: A: 1 → 2 → 3 → "pause a" → end`,
      `  misses: "resume a" in A, step 4 (line 4)`,
    ]
}

test "a skip that's outside the steps, or in the step itself, is for every reader" {
  last = each(
    "Run {resume}.</ol><p>On staging, skip step 2.",
    "Run {resume}. Skip this step on staging.",
    "<ol type=a><li>Run {resume}.<li>Look.</ol>On staging, skip step 2a.",
  )
  expect count_paused(check_steps([pause, last])) == 1
}

test "a reader knows of a skip that comes later in the step that they leave from" {
  last = each(
    "Repeat steps 1 to 3, but skip step 2.",
    "Repeat steps 1 to 3.<p>Skip step 2 this time.",
    "If so, go back to step 1. Skip step 2 this time.",
  )
  expect count_paused(check_steps([pause, "Run {resume}.", "Look.", last])) == 1
}
