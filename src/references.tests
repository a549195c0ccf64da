import ./helpers { read_words }

fn destination(source: Str) -> Reference? {
  read_destination(read_words(source), 0, Titles.of(["roll back", "roll back and retry"]))
}

fn show(which: Which) -> Text {
  if which is :labeled(parts) { parts.join("/") } else { "{which}" }
}

fn steps(source: Str) -> Text? {
  (try destination(source)).ranges
    .map(range => {
      if range.first == range.last {
        show(range.first)
      } else {
        "{show(range.first)} to {show(range.last)}"
      }
    })
    .join(", ")
}

test "a label can be written in several ways" {
  expect steps(each("step 3b", "Step 3.B.", "step 3(b)", "step #03b", "step <code>3b</code>"))
    == "3/b"
  expect steps("step three") == "3" and steps("step IV") == "iv" and steps("step -1") == "-1"
  expect steps("step TBD") == "tbd" and steps("step 3 (DBA)") == "3"
}

test "ranges and lists of steps" {
  expect steps(each("steps 2-4", "steps 2–4", "steps 2 to 4", "step 2 through step 4")) == "2 to 4"
  expect steps("steps 1, 3-4, and 6 and wait") == "1, 3 to 4, 6"
  expect steps("step 2 to finish") == "2"
}

test "a step can be in another place" {
  expect destination("step 2 above")?.place == :above
  expect destination("step 2 of the Roll Back procedure")?.place == :titled("roll back")
  expect destination("step 2 of Cleanup, then wait")?.place == :titled("cleanup")
  expect destination("step 2 in <a href=#r>that list</a>")?.place == :within_link("#r")
  expect destination("step <a href=#r>2</a>")?.place == :link("#r")
  expect destination(each("step 2 in that case", "step 2 of this procedure", "step 2 of 5"))?.place
    == :here
}

test "a place needn't be a step" {
  expect destination("Roll back and retry now")
    == Reference { place: :titled("roll back and retry"), end: 4 }
  expect destination("the <a href=#r>other list</a> now")
    == Reference { place: :link("#r"), end: 3 }
  expect destination("the cleanup procedure")?.place == :titled("cleanup")
  expect destination("the dashboard") is none
}
