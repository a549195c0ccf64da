import ./helpers { read_runbooks }

// Lists every route from the first procedure, by its steps and how it ends. There mustn't be a
// loop.
fn routes_of(source: Str) -> List<Text> {
  runbooks = read_runbooks([source])
  flow = Flow.of(runbooks, Pairs.new())
  var finished = Set<Text>(), pending: List<(Size, Text)> = [(flow.graph.starts[0], "")]
  while pending.pop() is some((node, before)) {
    route = match flow.nodes[node].kind {
      :step(step) => "{before}{runbooks[0].outline.steps[step].name} "
      :ending(ending) => "{before}{ending.name}"
      else => before
    }

    if flow.graph.next[node].is_empty() { finished.add(route) }
    for next in flow.graph.next[node] { pending.push((next, route)) }
  }

  finished.keys().sorted()
}

test "steps follow one another, into substeps and across a restart" {
  expect routes_of(
    "<ol><li><ol type=a><li><li></ol><li></ol>Next:<ol><li></ol><h2>B</h2><ol><li></ol>"
  ) == ["1 1.a 1.b 2 1 last_step"]
}

test "a condition forks the route" {
  expect routes_of("<ol><li>If so, go to step 3.<li>Stop.<li></ol>")
    == ["1 2 stop", "1 3 last_step"]
}

test "nobody falls through an if and an otherwise" {
  first = each(
    "If so, stop. Otherwise go to step 3.",
    "<p>If so:<p>Stop.<p>If not:<p>Go to step 3.",
    "Is it up?<ul><li>Yes: stop<li>No: go to step 3</ul>",
    "If so, run:<pre>x</pre>Then stop.<p>Otherwise go to step 3.",
  )
  expect routes_of("<ol><li>{first}<li><li></ol>") == ["1 3 last_step", "1 stop"]
  expect routes_of("<ol><li>If so, stop.<li>Otherwise go to step 4.<li><li></ol>")
    == ["1 2 4 last_step", "1 stop"]
}

test "a linked picture doesn't change the routes" {
  picture = "<p><a href=load.png><img src=load.png></a></p>"
  expect routes_of(
    "{picture}<ol><li>If so, stop.{picture}<li>{picture}Otherwise go to step 4.<li><li></ol>"
  ) == ["1 2 4 last_step", "1 stop"]
}

test "a condition covers the list that it leads into" {
  expect routes_of("<ol><li>If so:<ol><li><li></ol>Otherwise:<ol type=a><li></ol><li></ol>")
    == ["1 1.1 1.2 2 last_step", "1 1.a 2 last_step"]
  expect routes_of("<ol><li>If so, wait.<ol><li></ol></ol>") == ["1 1.1 last_step"]
  expect routes_of("<ol><li>If so:<li>Stop.</ol>") == ["1 2 stop"]
}

test "links lead to other procedures, or out of the runbook" {
  expect routes_of(
    "<ol><li>If so, see <a href=#b>B</a>.<li>Continue with <a href=c.html>C</a>.</ol><h2 id=b>B</h2><ol type=a><li></ol>"
  ) == ["1 2 hand_off", "1 a last_step"]
}

test "links for getting around the page aren't steps" {
  expect routes_of(
    "<a href=#m>Skip to content</a> Skip to <a href=#m>content</a><h1 id=m>A</h1><ol><li></ol>Return to <a href=#m>top</a>"
  ) == ["1 last_step"]
}

test "a jump to a missing step leaves the reader stuck" {
  expect routes_of("<ol><li>If so, go to step 9.<li></ol>") == ["1 ", "1 2 last_step"]
}

test "steps can be skipped" {
  expect routes_of("<ol><li>If so, skip steps 3-4.<li><li><li><ol><li></ol><li></ol>")
    == ["1 2 3 4 4.1 5 last_step", "1 2 5 last_step"]
  source = each("If so, skip the next step.<li>", "<li>Skip this step if it's up.")
  expect routes_of("<ol><li>{source}<li></ol>") == ["1 2 3 last_step", "1 3 last_step"]
  expect routes_of("<ol><li>If so, skip the next two steps.<li><li><li></ol>")
    == ["1 2 3 4 last_step", "1 4 last_step"]
  expect routes_of("<ol><li>Do not skip step 2.<li></ol>") == ["1 2 last_step"]
}

test "a reader who repeats steps comes back" {
  expect routes_of("<ol><li><li><li>Repeat steps 1 and 2.<li></ol>") == ["1 2 3 1 2 4 last_step"]
  expect routes_of("<ol><li><li>Repeat steps 1-2 until it's up.</ol>")
    == ["1 2 1 2 last_step", "1 2 last_step"]
  expect routes_of(
    "<ol><li>Follow steps a to b of B.<li></ol><h2>B</h2><ol type=a><li>If so, stop.<li><li></ol>"
  ) == ["1 a b 2 last_step", "1 a stop"]
}

test "a repeat inside another is followed, but isn't started again from inside itself" {
  expect routes_of("<ol><li><li>Repeat step 1.<li>Repeat step 2.</ol>") == ["1 2 1 3 2 1 last_step"]
  expect routes_of("<ol><li><li>Repeat steps 1 and 2.</ol>") == ["1 2 1 2 last_step"]
}

// Five steps, of which the first has these words.
fn routes_after(words: Str) -> List<Text> {
  routes_of("<ol><li>{words}<li id=s2><li id=s3><li id=s4><li id=s5></ol>")
}

// Writes the steps 2 and 4 with the joiner between them, in each of the ways that an author might.
fn spellings(joiner: Str) -> List<Text> {
  [
    "steps 2 {joiner} 4",
    "step 2 {joiner} step 4",
    "steps<br>2 {joiner} 4",
    "<a href=#s2>steps 2 {joiner} 4</a>",
    "<a href=#s2>steps 2</a> {joiner} 4",
    "steps 2 {joiner} <a href=#s4>4</a>",
    "steps <a href=#s2>2</a> {joiner} <a href=#s4>4</a>",
    "<a href=#s2>step 2</a> {joiner} <a href=#s4>step 4</a>",
  ]
}

test "several steps mean the same however they're written" {
  (verb, joiner, middles) = each(
    ("Do", "to", "2 3 4 2 3 4"),
    ("Do", "thru", "2 3 4 2 3 4"),
    ("Do", "and", "2 4 2 3 4"),
    ("Do", "&amp;", "2 4 2 3 4"),
    ("Do", "or", "2 2 3 4/4 2 3 4"),
    ("Skip", "through", "2 3 4/"),
    ("Skip", "and", "2 3/2 3 4/3/3 4"),
    ("Go to", "or", "2 3 4/4"),
    ("Go<br>to<br>", "or", "2 3 4/4"),
  )
  expected = middles.split('/').map(middle => "1 {middle} 5 last_step".replace("  ", " ")).sorted()
  steps = spellings(joiner)[each(0..8)]
  expect routes_after("{verb} {steps}.") == expected
}

test "the next two steps are counted from the reader, even in a link" {
  steps = each("the next two steps", "<a href=#s2>the next two steps</a>")
  expect routes_after("Skip {steps}.") == ["1 2 3 4 5 last_step", "1 4 5 last_step"]
}
