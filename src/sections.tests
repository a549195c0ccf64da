import ./helpers { check_page }

// Where each ending is that a pause lasts until.
fn paused_at(source: Str) -> List<Text> {
  check_page(source).filter_map(line => {
    "{(try line.cut_text("at the ending in ").1).cut_text(" (line").0}"
  })
}

const patch = "<h1>A</h1><h2>Step 1: Run pause a</h2><h2>Step 2</h2>"

test "an undo in a section inside a step can be missed" {
  section = each(
    "<h3>If it fails</h3><pre>resume a</pre>",
    "<h3>Notes</h3><ol><li>Run resume a.</ol>",
    "<h3>Notes</h3><p>Step 2.1: Run resume a.",
    "<h3>Notes</h3><h4>Step 1: Run resume a</h4>",
    "<h3>Notes</h3><h4>More</h4><p>Look.<h4>Yet more</h4><p>Run resume a.",
    "<h3>Step 2.1</h3><h4>Notes</h4><p>Run resume a.",
  )
  expect paused_at("{patch}{section}<h2>Step 3</h2>") == ["A, step 3"]
}

test "what comes after a section inside a step is still read" {
  after = each("<h3>Step 2.2</h3>", "<h2>Step 2.2</h2>", "<h2>Step 3</h2>")
  section = each("<h3>Notes</h3>", "<h3>Step 2.1</h3><h4>Notes</h4>")
  expect check_page("{patch}{section}<p>Look.{after}<p>Run resume a.") == []
}

test "a section may also be followed, and nothing below a stop in it is unreachable" {
  expect check_page("{patch}<h3>If it fails</h3><p>Stop.<h2>Step 3: Run resume a</h2>")[..2] == [
    `a.html:1: A, step 1: still paused: "pause a" is still in effect at the ending in A, step 2 (line 1)`,
    `  path: A: 1 → "pause a" → 2 → "Stop"`,
  ]
  expect check_page("{patch}<h3>If it fails</h3><p>Run resume a and stop.<h2>Step 3: Run resume a")
    == []
}

test "each section is passed over by itself" {
  expect paused_at("<h2>Step 1</h2><h3>A</h3>Run pause a.<h3>B</h3>Run resume a.").size == 1
  expect paused_at("<h2>Step 1</h2><h3>A</h3>Run pause a.<h4>B</h4>Look.<h2>Step 2: Run resume a")
    == []
}

test "a reader who's sent to a section follows it" {
  words = each("Cleanup", "<a href=#x>the undo</a>")
  expect check_page(
    "<h2>Step 1: Run pause a and go to {words}</h2><h2>Step 2</h2><h3 id=x>Cleanup</h3>Run resume a."
  ).filter(line => line.contains("still paused")) == []
}

test "a reader who passes over a section while repeating steps comes back" {
  source = "<h2>Step 1</h2><p>1. Run pause a.<h3>Notes</h3><p>2. Run resume a.<p>3. Look."
    + "<h2>Step 2: Run resume a</h2><h2>Step 3: Repeat steps 1.1 to 1.2</h2><h2>Step 4</h2>"
  expect paused_at(source) == ["(untitled), step 4"]
}

const pause = "<ol><li>Run pause a.</ol>"
const resume = "<ol><li>Run resume a.</ol>"
const look = "<ol><li>Look.</ol>"

test "a phase leads to the next of its level, if that has the same word and a higher number" {
  (first, second) = each(
    ("Phase 1", "Phase 2"),
    ("PART 0: Prepare", "part&nbsp;7 - Finish"),
    ("Stage 9.", "Stage10"),
    ("<a href=#>#</a> Phase 01", "<a href=#>Phase 2</a>"),
  )
  between =
    each("", "<h2>Rollback</h2>{look}", "<h3>Notes</h3>{look}", "<h2>Notes</h2><h3>More</h3>")
  expect check_page("<h2>{first}</h2>{pause}{between}<h2>{second}</h2>{resume}") == []
}

test "a phase that leads to no other phase is an ending" {
  next = each(
    "<h2>Part 3</h2>",
    "<h2>Phase 2</h2>",
    "<h2>Phase 1</h2>",
    "<h2>Phase 2.5</h2>",
    "<h2>Phase 3a</h2>",
    "<h2>Phase III</h2>",
    "<h2>Phases 3 and 4</h2>",
    "<h2>Rollback</h2>",
    "<h1>Phase 3</h1>",
    "<h1>Other</h1><h2>Phase 3</h2>",
    "<h2>Other</h2><h3>Phase 3</h3>",
    "<h2>Part 1</h2>{look}<h2>Phase 3</h2>",
  )
  expect paused_at("<h2>Phase 2</h2>{pause}{next}{resume}") == ["Phase 2, step 1"]
}

test "an undo in a section between two phases doesn't count, however they're numbered" {
  source = each(
    "{resume}<h2>Phase 2</h2>{look}",
    "<p>Run resume a.<h2>Phase 2</h2><ol start=2><li>Look.",
    "<ol start=2><li>Run resume a.</ol><h2>Phase 2</h2><ol start=3><li>Look.",
  )
  found = check_page("<h2>Phase 1</h2>{pause}<h2>Rollback</h2>{source}")
  expect found.size == 3 and found[0].contains("still paused")
}

test "the reader carries on from the last phase if the numbering does" {
  last = each("{pause}", "{pause}<h3>Notes</h3><p>Look.", "<h3>Stage 1</h3>{pause}")
  next = each(
    "<h2>Verify</h2>",
    "<h1>Verify</h1>",
    "<h2>Verify</h2><h3>Alerts</h3>",
    "<h2>Notes</h2><p>Look.<h2>Verify</h2>",
    "<h2>Part 1</h2>",
  )
  above = "<h2>Phase 2</h2>{last}{next}"
  expect check_page("{above}<ol start=2><li>Run resume a.") == []
  expect paused_at("{above}<ol start=2><li>Look.").map(at => at.ends_with(", step 2")) == [true]
  expect paused_at("{above}<ol start=3><li>Run resume a.").size == 1
}

test "the numbering carries a reader on from the last phase as it does from any section" {
  last = each("Look.", "Stop.", "If so, stop.", "If so, go to step 4.", "Go to the next step.")
  first = each("Look.", "Run resume a.", "Otherwise, run resume a.", "Repeat steps 1 to 2.")
  source = "<h2>@</h2><ol><li>Run pause a.<li>{last}</ol><h2>Verify</h2><ol start=3><li>{first}<li>"
  expect check_page(source.replace("@", "Phase 1"))
    == check_page(source.replace("@", "Patch")).map(line => line.replace("Patch", "Phase 1"))
}

test "a phase inside another ends at one that it doesn't lead to, however they're numbered" {
  outer = each("Part 1", "Step 1")
  expect paused_at(
    "<h2>{outer}</h2><h3>Stage 2</h3>{pause}<h3>Stage 1</h3><ol start=2><li>Run resume a."
  ).size == 1
}

test "a stop between two phases is met if the numbering goes through it" {
  expect paused_at(
    "<h2>Phase 1</h2>{pause}<h2>Check</h2><ol start=2><li>If so, stop.</ol>"
      + "<h2>Phase 2</h2><ol start=3><li>Run resume a."
  ) == ["Phase 1, step 2"]
}

test "a reader may start at any phase" {
  second = each(look, "<ol start=2><li>Look.</ol>", "<p>Run resume a.")
  expect check_page("<h2>Phase 1</h2><ol><li>Stop.</ol><h2>Phase 2</h2>{second}") == []
}

test "a phase may have typed steps, or none" {
  first = each(
    "<p>Run pause a.",
    "<p>1. Run pause a.",
    "<h3>Step 1: Run pause a</h3>",
    "<h2>Step 1: Run pause a</h2>",
  )
  second = each("<p>If so, look.<p>Run resume a.", "<h3>Notes</h3><h3>Step 1: Run resume a</h3>")
  expect check_page("<h2>Phase 1</h2>{first}<h2>Phase 2</h2>{second}") == []
  expect paused_at("<h2>Phase 1</h2>{first}<h2>Phase 2</h2>{look}") == ["Phase 2, step 1"]
}

test "a section inside a phase may be passed over, and isn't in the path if it is" {
  prose = each("", "<p>If so, look.")
  source = "<h2>Phase 1</h2>{pause}{prose}<h3>If it fails</h3>{resume}{prose}<h3>Notes</h3>{prose}"
  expect check_page("{source}<h2>Phase 2</h2>{look}")[1]
    == `  path: Phase 1: 1 → "pause a" → Phase 2: 1 → end`
  expect check_page("{source}<h2>Phase 2</h2>{resume}") == []
  expect paused_at(source).size == 1
}

test "a route ends above the last phase's sections, unless it goes into them" {
  sections = "<h3>If it fails</h3>\n{resume}<h3>Notes</h3>\n<p>Look."
  expect check_page("<h2>Phase 1</h2>{pause}{sections}") == [
    `a.html:1: Phase 1, step 1: still paused: "pause a" is still in effect at the ending in Phase 1, step 1 (line 1)`,
    `  path: Phase 1: 1 → "pause a" → end`,
    `  misses: "resume a" in If it fails, step 1 (line 2)`,
  ]
  expect paused_at("<h2>Phase 1</h2>{look}<h3>If it fails</h3>{pause}") == ["If it fails, step 1"]
}

test "a pause in a section inside a phase lasts into the next phase" {
  source = "<h2>Phase 1</h2>{look}<h3>If it fails</h3>{pause}<h2>Phase 2</h2>"
  expect check_page(source + resume) == [] and paused_at(source + look) == ["Phase 2, step 1"]
}

test "phases inside a phase or a step lead on to the rest of that" {
  (outer, next) = each(("Part 1", "Part 2"), ("Step 1", "Step 2"))
  after = each("", "<h3>Notes</h3>{look}")
  first = "<h2>{outer}</h2><h3>Stage 1</h3>{pause}"
  expect check_page("{first}{after}<h3>Stage 2</h3>{resume}") == []
  expect check_page("{first}<h3>Stage 2</h3>{look}{after}<h2>{next}</h2>{resume}") == []
  expect paused_at("{first}<h3>Rollback</h3>{resume}<h2>{next}</h2>{look}").size == 1
  expect paused_at("{first}{after}<h3>Stage 1</h3>{resume}<h2>{next}</h2>{look}").size == 1
}

test "a retired host in a phase's heading has a path to it" {
  expect check_page("<h2>Phase 1</h2>{look}<h2>Phase 2: db1</h2>{look}")
    == ["a.html:1: Phase 2: db1: retired host: db1", "  path: Phase 2: db1"]
}

// Three phases, where only the second has the undo. The words are in step 2 of the first.
fn phases(words: Str) -> Text {
  "<h1>Patch</h1><h2>Phase 1: Mute</h2><ol><li>Run pause a.<li>{words}</ol>"
    + "<h2 id=two>Phase 02: Unmute</h2><ol><li>Run resume a.<li>Look.</ol>"
    + "<h2 id=three>Phase 3</h2>{look}"
}

test "a phase is named by its word and number, wherever a title can be" {
  words = each(
    "go to Phase 3",
    "continue with the phase 03",
    "skip to <a href=#three>Phase 3: Close</a>",
    "go to Phase 3 below",
    "go to Phase 3 of Patch",
    "go to Phase 2 or 3",
    "go to step 1 of Phase 3",
    "go to step 2 in Phase 2",
    "go to Phase 2, step 2",
    "skip Phase 02: Unmute step 1",
    "go to step 2 of Phase 02: Unmute",
  )
  expect paused_at(phases("If so, {words}.")) == ["Phase 3, step 1"]
  expect check_page(phases(each("Go to Phase 2.", "Go to Phase 02: Unmute."))) == []
}

test "a phase that isn't there is a dead end after a phrase that jumps, skips or repeats" {
  words = each(
    "go to Phase 4",
    "go to Stage 2",
    "go to Phase 3 above",
    "go to step 1 of Phase 4",
    "go to step 1 in Phase 4",
    "skip Phase 4",
    "repeat Phase 4",
    "repeat Phases 1 to 4",
    "follow step 1 of Part 1",
  )
  expect check_page(phases("If so, {words}."))[0]
    .ends_with("dead end: \"{words}\" names a heading that isn't there")
}

test "a phase that's only talked about, or that's somewhere else, is no route and no dead end" {
  words = each(
    "Phase 4 is next week.",
    "Do not skip Phase 2.",
    "Do not go to Phase 4.",
    "If so, repeat Phase 4 of the DNS runbook.",
    "Go to <a href=//ci/7>stage 4</a>.",
    "Skip part of the output.",
  )
  expect check_page(phases(words)) == []
  expect check_page("<ol><li>Go to Phase 2.<li>Skip Phase 3.<li>Go to step 4 in Phase 2.<li>") == []
}

test "two phases with one number are ambiguous, unless more is said" {
  book =
    "</ol><h1>Undo</h1><h2>Phase 3: Restore</h2><ol><li>Run resume a.</ol><h1>Rest</h1><ol><li>"
  expect check_page(phases("If so, go to Phase 3.{book}")).any(line => line.contains("ambiguous"))
  words = each("Phase 3: Restore", "Phase 3 of Undo")
  expect check_page(phases("Go to {words}.{book}")) == []
}

test "a phase that's skipped is left out whole, and isn't in the path" {
  words = each(
    "skip Phase 2",
    "omit phase 02: Unmute",
    "skip <a href=#two>Phase 2</a>",
    "skip Phases 2 and 3",
    "skip Phase 3 and Phase 2",
    "skip <a href=#two>Phases 2-3</a>",
  )
  found = check_page(phases("If so, {words}."))
  expect found[0].contains("still paused") and not found[1].contains("Unmute") and found.size == 3
  expect check_page(phases("If so, skip Phase 3.")) == []
}

test "only a reader who was told to skips a phase" {
  expect check_page(phases("If so, run resume a and skip Phase 2.")) == []
}

test "a phase can say to skip itself, or the rest of itself" {
  expect paused_at(
    "<h2>Phase 1</h2>{pause}<h2>Phase 2</h2><ol><li>Run resume a.<li>Skip Phase 2."
  ).size == 1
  expect paused_at(
    "<h2>Phase 1</h2><ol><li>Run pause a.<li>If so, skip Phase 1.<li>Run resume a."
  ).size == 1
}

test "a reader who repeats a phase comes back at its end" {
  inside = each("", "<h3>Notes</h3>{look}", "<h3>Stage 1</h3>{look}<h3>Stage 2</h3>{look}")
  source = "<h2>Phase 1</h2>{pause}{inside}<h2>Phase 2</h2>{resume}"
    + "<h2>Phase 3</h2><ol><li>If so, repeat @.<li>Look.</ol>"
  expect paused_at(source.replace("@", "Phase 1")) == ["Phase 3, step 2"]
  expect check_page(source.replace("@", each("Phases 1 and 2", "Phase 1 to Phase 2"))) == []
  expect check_page(source.replace("@", "Phase 1").replace("Look.", "Run resume a.")) == []
}

test "text outside the steps can send a reader back to a phase" {
  words = each("Phase 1", "<a href=#one>Phase 1</a>")
  source = "<h2 id=one>Phase 1</h2>{look}<h2>Phase 2</h2>{look}<p>Go back to {words}."
  expect check_page(source)[0].ends_with("closes a loop that has no way out")
}
