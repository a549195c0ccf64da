import ./helpers { check_page }

// Where each ending is that a pause lasts until.
fn paused_at(source: Str) -> List<Text> {
  check_page(source).filter_map(line => {
    "{(try line.cut_text("at the ending in ").1).cut_text(" (line").0}"
  })
}

const patch = "<h1>A</h1><h2>Step 1: Run pause a</h2><h2>Step 2</h2>"

test "an undo in a section inside a step can be missed" {
  section = each(
    "<h3>If it fails</h3><pre>resume a</pre>",
    "<h3>Notes</h3><ol><li>Run resume a.</ol>",
    "<h3>Notes</h3><p>Step 2.1: Run resume a.",
    "<h3>Notes</h3><h4>Step 1: Run resume a</h4>",
    "<h3>Notes</h3><h4>More</h4><p>Look.<h4>Yet more</h4><p>Run resume a.",
    "<h3>Step 2.1</h3><h4>Notes</h4><p>Run resume a.",
  )
  expect paused_at("{patch}{section}<h2>Step 3</h2>") == ["A, step 3"]
}

test "what comes after the section is still read" {
  after = each("<h3>Step 2.2</h3>", "<h2>Step 2.2</h2>", "<h2>Step 3</h2>")
  section = each("<h3>Notes</h3>", "<h3>Step 2.1</h3><h4>Notes</h4>")
  expect check_page("{patch}{section}<p>Look.{after}<p>Run resume a.") == []
}

test "a section may also be followed, and nothing below a stop in it is unreachable" {
  expect check_page("{patch}<h3>If it fails</h3><p>Stop.<h2>Step 3: Run resume a</h2>")[..2] == [
    `a.html:1: A, step 1: still paused: "pause a" is still in effect at the ending in A, step 2 (line 1)`,
    `  path: A: 1 → "pause a" → 2 → "Stop"`,
  ]
  expect check_page("{patch}<h3>If it fails</h3><p>Run resume a and stop.<h2>Step 3: Run resume a")
    == []
}

test "each section is passed over by itself" {
  expect paused_at("<h2>Step 1</h2><h3>A</h3>Run pause a.<h3>B</h3>Run resume a.").size == 1
  expect paused_at("<h2>Step 1</h2><h3>A</h3>Run pause a.<h4>B</h4>Look.<h2>Step 2: Run resume a")
    == []
}

test "a reader who's sent to a section follows it" {
  words = each("Cleanup", "<a href=#x>the undo</a>")
  expect check_page(
    "<h2>Step 1: Run pause a and go to {words}</h2><h2>Step 2</h2><h3 id=x>Cleanup</h3>Run resume a."
  ).filter(line => line.contains("still paused")) == []
}

test "a reader who passes over a section while repeating steps comes back" {
  source = "<h2>Step 1</h2><p>1. Run pause a.<h3>Notes</h3><p>2. Run resume a.<p>3. Look."
    + "<h2>Step 2: Run resume a</h2><h2>Step 3: Repeat steps 1.1 to 1.2</h2><h2>Step 4</h2>"
  expect paused_at(source) == ["(untitled), step 4"]
}
