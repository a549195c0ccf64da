import ./helpers { check_linked, check_page }

// The report on a procedure whose second step has the words. Step 1 of either Rollback is an undo.
fn report_on(words: Str) -> List<Text> {
  steps = "<ol><li>Run resume a.<li id=s2>Look.<li>Look.<li>Look.<li>Stop.</ol>"
  github = "<div><h2>Back out</h2><a id=user-content-out href=#out></a></div>{steps}"
  check_linked([
    "<h2>A</h2><ol><li>Run pause a.<li>{words}<li>Run resume a.</ol>"
      + "<h2 id=r>Rollback</h2>{steps}{github}<h2>Phase 2: Undo</h2>{steps}",
    "<h1 id=r>Recovery</h1>{steps}",
  ])
}

fn without_quotes(report: [Text]) -> List<Text> {
  report.map(line => line.split('"').list().chunks(2).map(pair => pair[0]).join("…"))
}

test "a title followed by a step gets the problems of that step \"of\" the title" {
  verb = each("If so, go to", "If so, repeat", "If so, see", "Use the id from", "Do not go to")
  title = each(
    "Rollback",
    "the Rollback procedure",
    "<a href=#r>Rollback</a>",
    "the <a href=#r>other</a> procedure",
    "<a href=#out>Back out</a>",
    "<a href=b.html>Recovery</a>",
    "<a href=b.html#r>Recovery</a>",
    "<a href=c.html>Elsewhere</a>",
    "Phase 2",
  )
  step = each("step 2", "step 5", "step 9", "steps 2 to 3")
  expected = without_quotes(report_on("{verb} {step} of {title}."))
  for written in [", {step}", " {step}", " ({step})", " at {step}"] {
    expect without_quotes(report_on("{verb} {title}{written}.")) == expected
  }
}

test "a title and a step in one link get the problems of that step \"of\" the title" {
  verb = each("If so, go to", "If so, repeat", "If so, see", "Use the id from")
  (address, title) =
    each(("#r", "Rollback"), ("#s2", "Rollback"), ("b.html", "Recovery"), ("b.html#r", "Recovery"))
  step = each("step 2", "step 5", "step 9")
  expected = without_quotes(report_on("{verb} <a href={address}>{step} of {title}</a>."))
  for written in [", {step}", " {step}", " ({step})", " at {step}"] {
    expect without_quotes(report_on("{verb} <a href={address}>{title}{written}</a>.")) == expected
  }
}

test "a title and its step are quoted as they're written" {
  phrase = each("go to Rollback (step 9)", "skip Rollback at step 9", "Rollback, step 9")
  expect report_on("If so, {phrase}.")[0].contains("dead end: \"{phrase}\" names a step")
}

test "after a jump, a word in place of the number is a dead end if it's set apart" {
  expect report_on("If so, go to Rollback, step TBD.")[0].contains("names a step that isn't there")
  expect report_on("If so, go to {each("Rollback, step by step", "the Rollback step now")}.") == []
}

test "a step isn't a title's just because it comes after other words or another link" {
  words = each(
    "Open <a href=//graphs>the graphs</a> (step 5).",
    "After <a href=#s2>the check</a>, step 5 is quick.",
    "Run the upgrade procedure (step 5).",
    "After Rollback, step 5 of A is quick.",
    "Read Rollback (step 5 is quick).",
  )
  expect report_on(words).any(line => line.contains("dead end: \"step 5"))
}

// The report on five steps, whose second has the words, and a section with `count` steps. A route
// into that section gets a pause reported.
fn report_beside(words: Str, count: Size, heading: Str = "Verify") -> List<Text> {
  check_page(
    "<h2>A</h2><ol><li>Run pause a.<li>{words}<li>Run resume a.<li>Look.<li>Look.</ol>"
      + "<h2 id=v>{heading}</h2><ol>{"<li>Look.".repeat(count)}</ol>"
  )
}

test "steps that a title lacks are read as if it were no title, so long as all are then found" {
  opening = each("", "If so, ", "If so: ", "Use the id for the ", "Skip step 4 and ")
  (steps, highest) = each(
    ("step 1", 1),
    ("step 4", 4),
    ("step 7", 7),
    ("steps 1 and 4", 4),
    ("steps 4 to 7", 7),
    ("step 7 or 1", 7),
  )
  count = each(0, 1, 4, 7)
  for written in [", {steps}", " {steps}", " ({steps})", " at {steps}"] {
    words = "{opening}verify{written}."
    report = report_beside(words, count)
    if count < highest <= 5 {
      expect report == report_beside(words, count, heading: "Other")
      expect report == []
    } else {
      expect without_quotes(report)
        == without_quotes(report_beside("{opening}{steps} of Verify.", count))
      expect report.any(line => line.contains("verify{written}\" names a step"))
        == (count < highest)
    }
  }
}

test "a title keeps steps that it lacks if it's a link or a phase, or follows \"see\" or a phrase" {
  (opening, title, heading) = each(
    ("If so, see", "Verify", "Verify"),
    ("If so, see", "the Verify section", "Verify"),
    ("If so, go to", "Verify", "Verify"),
    ("Do not go to", "Verify", "Verify"),
    ("If so, skip", "Verify", "Verify"),
    ("If so, repeat", "the Verify procedure", "Verify"),
    ("Use the id from", "<a href=#v>Verify</a>", "Verify"),
    ("Skip step 5 and", "<a href=#v>Verify</a>", "Verify"),
    ("Use the id from", "Phase 2", "Phase 2: Verify"),
    ("Use the id from", "Stage 2: Verify", "Stage 2: Verify"),
    ("Skip step 5 and", "Phase 2", "Phase 2"),
  )
  count = each(1, 4)
  expected = without_quotes(report_beside("{opening} step 4 of {title}.", count, heading))
  expect expected.any(line => line.contains("dead end")) == (count < 4)
  for written in [", step 4", " step 4", " (step 4)", " at step 4"] {
    expect without_quotes(report_beside("{opening} {title}{written}.", count, heading)) == expected
  }
}

test "a step that its title lacks is looked for where the words after it say" {
  (words, is_found) = each(
    ("step 4 below", true),
    ("step 4 above", false),
    ("step 4 of this procedure", true),
    ("step 4 of the guide", false),
  )
  expect report_beside("Verify {words}.", count: 1).is_empty() == is_found
}

test "a step that its title lacks is looked for under a shorter title that this one ends in" {
  (step, is_found) = each((2, true), (4, true), (5, false))
  report = check_page(
    "<h2>A</h2><ol start=4><li>Use the id from Full rollback, step {step}.</ol>"
      + "<h2>Full rollback</h2><ol><li>Look.</ol><h2>Rollback</h2><ol><li>Look.<li>Look.</ol>"
  )
  expect report.is_empty() == is_found
}

test "a title that lacks its step may be a heading step's, and may be named in a footnote" {
  (step, is_found) = each((1, true), (3, false))
  page = each(
    "<h2>Step 1: Promote</h2><h2>Step 2: Verify</h2><p>Verify step {step} worked.",
    "<h2>A</h2><ol><li>Look.<a href=#n>1</a></ol><h2>Verify</h2><p>Look.</p>"
      + "<ol class=footnotes><li id=n>Verify step {step} worked.</ol>",
  )
  expect check_page(page).is_empty() == is_found
}
