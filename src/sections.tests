import ./helpers { check_page }

// Where each ending is that a pause lasts until.
fn paused_at(source: Str) -> List<Text> {
  check_page(source).filter_map(line => {
    "{(try line.cut_text("at the ending in ").1).cut_text(" (line").0}"
  })
}

const patch = "<h1>A</h1><h2>Step 1: Run pause a</h2><h2>Step 2</h2>"

test "an undo in a section inside a step can be missed" {
  section = each(
    "<h3>If it fails</h3><pre>resume a</pre>",
    "<h3>Notes</h3><ol><li>Run resume a.</ol>",
    "<h3>Notes</h3><p>Step 2.1: Run resume a.",
    "<h3>Notes</h3><h4>Step 1: Run resume a</h4>",
    "<h3>Notes</h3><h4>More</h4><p>Look.<h4>Yet more</h4><p>Run resume a.",
    "<h3>Step 2.1</h3><h4>Notes</h4><p>Run resume a.",
  )
  expect paused_at("{patch}{section}<h2>Step 3</h2>") == ["A, step 3"]
}

test "what comes after the section is still read" {
  after = each("<h3>Step 2.2</h3>", "<h2>Step 2.2</h2>", "<h2>Step 3</h2>")
  section = each("<h3>Notes</h3>", "<h3>Step 2.1</h3><h4>Notes</h4>")
  expect check_page("{patch}{section}<p>Look.{after}<p>Run resume a.") == []
}

test "a section may also be followed, and nothing below a stop in it is unreachable" {
  expect check_page("{patch}<h3>If it fails</h3><p>Stop.<h2>Step 3: Run resume a</h2>")[..2] == [
    `a.html:1: A, step 1: still paused: "pause a" is still in effect at the ending in A, step 2 (line 1)`,
    `  path: A: 1 → "pause a" → 2 → "Stop"`,
  ]
  expect check_page("{patch}<h3>If it fails</h3><p>Run resume a and stop.<h2>Step 3: Run resume a")
    == []
}

test "each section is passed over by itself" {
  expect paused_at("<h2>Step 1</h2><h3>A</h3>Run pause a.<h3>B</h3>Run resume a.").size == 1
  expect paused_at("<h2>Step 1</h2><h3>A</h3>Run pause a.<h4>B</h4>Look.<h2>Step 2: Run resume a")
    == []
}

test "a reader who's sent to a section follows it" {
  words = each("Cleanup", "<a href=#x>the undo</a>")
  expect check_page(
    "<h2>Step 1: Run pause a and go to {words}</h2><h2>Step 2</h2><h3 id=x>Cleanup</h3>Run resume a."
  ).filter(line => line.contains("still paused")) == []
}

test "a reader who passes over a section while repeating steps comes back" {
  source = "<h2>Step 1</h2><p>1. Run pause a.<h3>Notes</h3><p>2. Run resume a.<p>3. Look."
    + "<h2>Step 2: Run resume a</h2><h2>Step 3: Repeat steps 1.1 to 1.2</h2><h2>Step 4</h2>"
  expect paused_at(source) == ["(untitled), step 4"]
}

const pause = "<ol><li>Run pause a.</ol>"
const resume = "<ol><li>Run resume a.</ol>"
const look = "<ol><li>Look.</ol>"

test "a phase leads to the next of its level, if that has the same word and a higher number" {
  (first, second) = each(
    ("Phase 1", "Phase 2"),
    ("PART 0: Prepare", "part&nbsp;7 - Finish"),
    ("Stage 9.", "Stage10"),
    ("<a href=#>#</a> Phase 01", "<a href=#>Phase 2</a>"),
  )
  between =
    each("", "<h2>Rollback</h2>{look}", "<h3>Notes</h3>{look}", "<h2>Notes</h2><h3>More</h3>")
  expect check_page("<h2>{first}</h2>{pause}{between}<h2>{second}</h2>{resume}") == []
}

test "otherwise its end is an ending" {
  next = each(
    "<h2>Part 3</h2>",
    "<h2>Phase 2</h2>",
    "<h2>Phase 1</h2>",
    "<h2>Phase 2.5</h2>",
    "<h2>Phase 3a</h2>",
    "<h2>Phase III</h2>",
    "<h2>Phases 3 and 4</h2>",
    "<h2>Rollback</h2>",
    "<h1>Phase 3</h1>",
    "<h1>Other</h1><h2>Phase 3</h2>",
    "<h2>Other</h2><h3>Phase 3</h3>",
    "<h2>Part 1</h2>{look}<h2>Phase 3</h2>",
  )
  expect paused_at("<h2>Phase 2</h2>{pause}{next}{resume}") == ["Phase 2, step 1"]
}

test "an undo in a section between two phases doesn't count, however they're numbered" {
  source = each(
    "{resume}<h2>Phase 2</h2>{look}",
    "<p>Run resume a.<h2>Phase 2</h2><ol start=2><li>Look.",
    "<ol start=2><li>Run resume a.</ol><h2>Phase 2</h2><ol start=3><li>Look.",
    "<ol start=2><li>Run resume a.</ol>",
  )
  found = check_page("<h2>Phase 1</h2>{pause}<h2>Rollback</h2>{source}")
  expect found.size == 3 and found[0].contains("still paused")
}

test "a stop between two phases is met if the numbering goes through it" {
  expect paused_at(
    "<h2>Phase 1</h2>{pause}<h2>Check</h2><ol start=2><li>If so, stop.</ol>"
      + "<h2>Phase 2</h2><ol start=3><li>Run resume a."
  ) == ["Phase 1, step 2"]
}

test "a reader may start at any phase" {
  second = each(look, "<ol start=2><li>Look.</ol>", "<p>Run resume a.")
  expect check_page("<h2>Phase 1</h2><ol><li>Stop.</ol><h2>Phase 2</h2>{second}") == []
}

test "a phase may have typed steps, or none" {
  first = each(
    "<p>Run pause a.",
    "<p>1. Run pause a.",
    "<h3>Step 1: Run pause a</h3>",
    "<h2>Step 1: Run pause a</h2>",
  )
  second = each("<p>If so, look.<p>Run resume a.", "<h3>Notes</h3><h3>Step 1: Run resume a</h3>")
  expect check_page("<h2>Phase 1</h2>{first}<h2>Phase 2</h2>{second}") == []
  expect paused_at("<h2>Phase 1</h2>{first}<h2>Phase 2</h2>{look}") == ["Phase 2, step 1"]
}

test "a section inside a phase may be passed over, and isn't in the path if it is" {
  prose = each("", "<p>If so, look.")
  source = "<h2>Phase 1</h2>{pause}{prose}<h3>If it fails</h3>{resume}{prose}<h3>Notes</h3>{prose}"
  expect check_page("{source}<h2>Phase 2</h2>{look}")[1]
    == `  path: Phase 1: 1 → "pause a" → Phase 2: 1 → end`
  expect check_page("{source}<h2>Phase 2</h2>{resume}") == []
  expect paused_at(source).size == 1
}

test "a pause in a section inside a phase lasts into the next phase" {
  source = "<h2>Phase 1</h2>{look}<h3>If it fails</h3>{pause}<h2>Phase 2</h2>"
  expect check_page(source + resume) == [] and paused_at(source + look) == ["Phase 2, step 1"]
}

test "phases inside a phase or a step lead on to the rest of that" {
  (outer, next) = each(("Part 1", "Part 2"), ("Step 1", "Step 2"))
  after = each("", "<h3>Notes</h3>{look}")
  first = "<h2>{outer}</h2><h3>Stage 1</h3>{pause}"
  expect check_page("{first}{after}<h3>Stage 2</h3>{resume}") == []
  expect check_page("{first}<h3>Stage 2</h3>{look}{after}<h2>{next}</h2>{resume}") == []
  expect paused_at("{first}<h3>Rollback</h3>{resume}<h2>{next}</h2>{look}").size == 1
  expect paused_at("{first}{after}<h3>Stage 1</h3>{resume}<h2>{next}</h2>{look}").size == 1
}

test "a retired host in a phase's heading has a path to it" {
  expect check_page("<h2>Phase 1</h2>{look}<h2>Phase 2: db1</h2>{look}")
    == ["a.html:1: Phase 2: db1: retired host: db1", "  path: Phase 2: db1"]
}
