import ./helpers { check_steps, pause, read_words, resume }

fn destination(source: Str) -> Reference? {
  read_destination(read_words(source), 0, Titles.of(["roll back", "roll back and retry"]))
}

fn show(which: Which) -> Text {
  if which is :labeled(parts) { parts.join("/") } else { "{which}" }
}

fn steps(source: Str) -> Text? {
  (try destination(source)).ranges
    .map(range => {
      if range.first == range.last {
        show(range.first)
      } else {
        "{show(range.first)} to {show(range.last)}"
      }
    })
    .join(", ")
}

test "a label can be written in several ways" {
  expect steps(each("step 3b", "Step 3.B.", "step 3(b)", "step #03b", "step <code>3b</code>"))
    == "3/b"
  expect steps("step three") == "3" and steps("step IV") == "iv" and steps("step -1") == "-1"
  expect steps("step TBD") == "tbd" and steps("step 3 (DBA)") == "3"
}

test "several steps can be named by ranges and lists" {
  expect steps(each("steps 2-4", "steps 2–4", "steps 2 to 4", "step 2 through step 4")) == "2 to 4"
  expect steps("steps 1, 3-4, and 6 and wait") == "1, 3 to 4, 6"
  expect steps("step 2 to finish") == "2"
}

test "a step can be in another place" {
  expect destination("step 2 above")?.place == :above
  expect destination("step 2 of the Roll Back procedure")?.place == :titled("roll back")
  expect destination("step 2 of Cleanup, then wait")?.place == :titled("cleanup")
  expect destination("step 2 in <a href=#r>that list</a>")?.place == :within_link("#r")
  expect destination("step <a href=#r>2</a>")?.place == :link("#r")
  expect destination(each("step 2 in that case", "step 2 of this procedure", "step 2 of 5"))?.place
    == :here
}

test "a place needn't be a step" {
  expect destination("Roll back and retry now")
    == Reference { place: :titled("roll back and retry"), end: 4 }
  expect destination("the <a href=#r>other list</a> now")
    == Reference { place: :link("#r"), end: 3 }
  expect destination("the cleanup procedure")?.place == :titled("cleanup")
  expect destination("the dashboard") is none
}

test "every step of a list is read" {
  words =
    each("Go to step 2 or 9.", "Repeat steps 2 or 9.", "Skip step 2 and 9.", "Go to step<br>9.")
  expect check_steps([words, "Look."])[0].contains("names a step that isn't there")
  skip = "If so, skip step 3 and step 4."
  expect check_steps([pause, skip, "Look.", "Run {resume}."])[0].contains("still paused")
}

test "a count after a list of steps isn't one of them" {
  expect check_steps(["Look.", "Wait.", "Repeat steps 1 and 2, {each("10", "a few")} times."]) == []
}

test "a step means the same in every spelling, after every phrase" {
  spelling = each("step (@)", "Step@", "#@", "(@)", "step number @", "step no. @", "Step No.@")
  sentence = each(
    "If so, go to X.",
    "If so go back to X and wait.",
    "If so, continue with X of A.",
    "If so, skip to <a href=#last>X</a>.",
    "Go to Y or X.",
    "Do not go to X.",
    "If so, skip X.",
    "If so, skip Y and X.",
    "If so, skip Y to X.",
    "Repeat X until it's up.",
    "Run X.",
    "Follow Y through X.",
  )
  number = each("1", "4", "9")
  plain = ("step 3", "step {number}")
  spelled = (spelling.replace("@", "3"), spelling.replace("@", number))
  reports = [plain, spelled].map(((other, named)) => {
    step = sentence.replace("Y", other).replace("X", named)
    check_steps([pause, step, "Run {resume}.", "<a id=last></a>Look."]).join("\n")
  })

  // A report quotes the spelling that's there.
  expect reports[1].replace(spelled.0, plain.0).replace(spelled.1, plain.1) == reports[0]
}

test "a channel, a ticket or a count isn't a step, even after a phrase that jumps or repeats" {
  step = each(
    "Go to #ops.",
    "Go to #9-alerts.",
    "Go to the #9 channel.",
    "Go to <a href=https://tracker/9>#9</a>.",
    "Retry (9) times.",
    "Retry (9 times).",
    "Retry (30s).",
    "Run step9.sh.",
    "Look at run #9.",
    "Repeat the step(s) that failed.",
    "See ticket #9 (9).",
  )
  expect check_steps([pause, step, "Run {resume}."]) == []
}

test "a title or a link that starts with a number is still followed" {
  place = each("(9) Undo", "<a href=#undo>#9 Undo</a>")
  expect check_steps([pause, "Go to {place}.</ol><h2 id=undo>9. Undo</h2><ol><li>Run {resume}."])
    == []
}
