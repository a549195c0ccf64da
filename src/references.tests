import ./helpers { check_linked, read_words }

fn destination(source: Str) -> Reference? {
  read_destination(read_words(source), 0, Titles.of(["roll back", "roll back and retry"]))
}

fn show(which: Which) -> Text {
  if which is :labeled(parts) { parts.join("/") } else { "{which}" }
}

fn steps(source: Str) -> Text? {
  (try destination(source)).ranges
    .map(range => {
      if range.first == range.last {
        show(range.first)
      } else {
        "{show(range.first)} to {show(range.last)}"
      }
    })
    .join(", ")
}

test "a label can be written in several ways" {
  expect steps(each("step 3b", "Step 3.B.", "step 3(b)", "step #03b", "step <code>3b</code>"))
    == "3/b"
  expect steps("step three") == "3" and steps("step IV") == "iv" and steps("step -1") == "-1"
  expect steps("step TBD") == "tbd" and steps("step 3 (DBA)") == "3"
}

test "ranges and lists of steps" {
  expect steps(each("steps 2-4", "steps 2–4", "steps 2 to 4", "step 2 through step 4")) == "2 to 4"
  expect steps("steps 1, 3-4, and 6 and wait") == "1, 3 to 4, 6"
  expect steps("step 2 to finish") == "2"
}

test "a step can be in another place" {
  expect destination("step 2 above")?.place == :above
  expect destination("step 2 of the Roll Back procedure")?.place == :titled("roll back")
  expect destination("step 2 of Cleanup, then wait")?.place == :titled("cleanup")
  expect destination("step 2 in <a href=#r>that list</a>")?.place == :within_link("#r")
  expect destination("step <a href=#r>2</a>")?.place == :link("#r")
  expect destination(each("step 2 in that case", "step 2 of this procedure", "step 2 of 5"))?.place
    == :here
}

test "a place needn't be a step" {
  expect destination("Roll back and retry now")
    == Reference { place: :titled("roll back and retry"), end: 4 }
  expect destination("the <a href=#r>other list</a> now")
    == Reference { place: :link("#r"), end: 3 }
  expect destination("the cleanup procedure")?.place == :titled("cleanup")
  expect destination("the dashboard") is none
}

// The report on a procedure whose second step has the words. Step 1 of either Rollback is an undo.
fn report_on(words: Str) -> List<Text> {
  steps = "<ol><li>Run resume a.<li id=s2>Look.<li>Look.<li>Look.<li>Stop.</ol>"
  github = "<div><h2>Back out</h2><a id=user-content-out href=#out></a></div>{steps}"
  check_linked([
    "<h2>A</h2><ol><li>Run pause a.<li>{words}<li>Run resume a.</ol>"
      + "<h2 id=r>Rollback</h2>{steps}{github}<h2>Phase 2: Undo</h2>{steps}",
    "<h1 id=r>Recovery</h1>{steps}",
  ])
}

fn without_quotes(report: [Text]) -> List<Text> {
  report.map(line => line.split('"').list().chunks(2).map(pair => pair[0]).join("…"))
}

test "a title followed by a step gets the problems of that step \"of\" the title" {
  verb = each("If so, go to", "If so, repeat", "If so, see", "Use the id from", "Do not go to")
  title = each(
    "Rollback",
    "the Rollback procedure",
    "<a href=#r>Rollback</a>",
    "the <a href=#r>other</a> procedure",
    "<a href=#out>Back out</a>",
    "<a href=b.html>Recovery</a>",
    "<a href=b.html#r>Recovery</a>",
    "<a href=c.html>Elsewhere</a>",
    "Phase 2",
  )
  step = each("step 2", "step 5", "step 9", "steps 2 to 3")
  expected = without_quotes(report_on("{verb} {step} of {title}."))
  for written in [", {step}", " {step}", " ({step})", " at {step}"] {
    expect without_quotes(report_on("{verb} {title}{written}.")) == expected
  }
}

test "so it does when both are in one link" {
  verb = each("If so, go to", "If so, repeat", "If so, see", "Use the id from")
  (address, title) =
    each(("#r", "Rollback"), ("#s2", "Rollback"), ("b.html", "Recovery"), ("b.html#r", "Recovery"))
  step = each("step 2", "step 5", "step 9")
  expected = without_quotes(report_on("{verb} <a href={address}>{step} of {title}</a>."))
  for written in [", {step}", " {step}", " ({step})", " at {step}"] {
    expect without_quotes(report_on("{verb} <a href={address}>{title}{written}</a>.")) == expected
  }
}

test "the phrase is quoted as it's written" {
  phrase = each("go to Rollback (step 9)", "skip Rollback at step 9", "Rollback, step 9")
  expect report_on("If so, {phrase}.")[0].contains("dead end: \"{phrase}\" names a step")
}

test "after a jump, a word in place of the number is a dead end if it's set apart" {
  expect report_on("If so, go to Rollback, step TBD.")[0].contains("names a step that isn't there")
  expect report_on("If so, go to {each("Rollback, step by step", "the Rollback step now")}.") == []
}

test "a step isn't a title's just because it comes after other words or another link" {
  words = each(
    "Open <a href=//graphs>the graphs</a> (step 5).",
    "After <a href=#s2>the check</a>, step 5 is quick.",
    "Run the upgrade procedure (step 5).",
    "After Rollback, step 5 of A is quick.",
    "Read Rollback (step 5 is quick).",
  )
  expect report_on(words).any(line => line.contains("dead end: \"step 5"))
}
