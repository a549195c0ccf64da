import ./helpers { read_outline }

// Each part's guard and instructions. A ? marks one that isn't sure, and … a part that leads on.
fn parts(source: Str) -> Text {
  read(read_outline(source).page.blocks[0], Titles.of([]), Pairs.new())
    .map(part => {
      quotes =
        part.instructions.map(each => if each.is_sure { each.quote } else { "{each.quote}?" })
      "{part.guard.name}[{quotes.join(", ").lower_ascii()}]{if part.leads_on { "…" } else { "" }}"
    })
    .join(" ")
}

test "a jump with no condition is always taken" {
  expect parts(
    each("Go to step 4.", "Check if it's up, then go to step 4.", "Once it's up, go to step 4")
  ) == "always[go to step 4]"
}

test "a condition can come before or after" {
  expect parts(
    each(
      "If it fails, go to step 4.",
      "Go to step 4 if it fails.",
      "Go to step 4 (if it fails) and wait.",
      "Go to step 4, if it fails, and wait.",
      "Go to step 4, unless it's up.",
      "On failure, go to step 4.",
      "If it takes 5 min. or more, go to step 4.",
      "Replica down: go to step 4.",
      "For replicas, go to step 4.",
      "<ul><li>Go to step 4.",
      "<table><tr><td>Down<td>Go to step 4.",
    )
  ) == "maybe[go to step 4]"
}

test "otherwise" {
  expect parts(
    each(
      "If so, stop. Otherwise, go to step 4.",
      "If so, stop; else go to step 4.",
      "If yes, stop. If not, go to step 4.",
      "Yes: stop. No: go to step 4.",
    )
  ) == "maybe[stop] otherwise[go to step 4]"
  expect parts("If so, stop. Otherwise, if it's up, stop.") == "maybe[stop] otherwise_maybe[stop]"
  expect parts("If so, stop. If no errors remain, stop.") == "maybe[stop] maybe[stop]"
}

test "or" {
  expect parts("Go to step 4 or stop.") == "maybe[go to step 4] otherwise[stop]"
  expect parts("Go to step 3, or step 4 if it's down.") == "maybe[go to step 3] otherwise[step 4]"
  expect parts("If so, go to step 4 or stop.") == "maybe[go to step 4?, stop]"
}

test "a hedged jump needn't be taken" {
  expect parts(
    each("Go to step 4 until it's up.", "You can go to step 4.", "To retry, go to step 4.")
  ) == "always[go to step 4?]"
}

test "a condition lasts until the reader leaves" {
  expect parts("If it fails, page. Wait. Stop. Look.") == "maybe[] same[] same[stop] always[]"
  expect parts("If it fails, page. Wait.") == "maybe[] always[]"
  expect parts("Is it up? Go to step 4.") == "maybe[] maybe[go to step 4]"
}

test "an unfinished sentence leads on" {
  expect parts(each("If it fails:", "If it fails")) == "maybe[]…"
  expect parts("If it fails,<br>wait.") == "maybe[]… always[]"
}

test "a condition on something else leaves an instruction alone" {
  expect parts(each("Go to step 4, and page if it fails.", "Go to step 4 (if it fails, page)."))
    == "always[go to step 4] maybe[]"
}

expect parts("If it fails, stop and go to step 4.") == "maybe[go to step 4]"
