import ./helpers { read_runbooks }
import ./references

// Looks up the words after the page's @, and names what's found.
fn look_up(source: Str) -> Text {
  runbooks = read_runbooks([source])
  outline = runbooks[0].outline
  block = outline.page.blocks.find_where(each => each.text().starts_with("@")) else panic("no @")
  titles = titles_of(runbooks, 0)
  reference = references.read_destination(words.split(outline.page.blocks[block].spans), 1, titles)
    else panic("no reference")
  found =
    find(runbooks, Spot { runbook: 0, block }, reference.ranges.first()?.first, reference.place)
  var names = found.spots.map(spot => {
    if outline.owners[spot.block].step is some(step) {
      outline.step_name(step)
    } else {
      outline.page.blocks[spot.block].text()
    }
  })

  if found.is_outside { names.push("outside") }
  if found.fault is some(fault) { names.push(fault.name) }
  names.join("; ")
}

test "a number means the reader's own list first" {
  expect look_up("<h2>A</h2><ol><li><li></ol><ol><li>@ step 2<li></ol>") == "A (list 2), step 2"
  expect look_up("<h2>A</h2><ol><li><li></ol><ol><li>@ step 2</ol>") == "A, step 2"
  expect look_up("<h2>A</h2><ol><li>@ step 2 below<li value=9></ol><ol><li><li></ol>")
    == "A (list 2), step 2"
  expect look_up("<h2>A</h2><ol><li><li></ol><ol><li>@ step 2 above<li></ol>") == "A, step 2"
}

test "a number isn't looked for in another procedure, or among another step's substeps" {
  expect look_up("<h2>A</h2><ol><li>@ step 2</ol><h2>B</h2><ol><li><li></ol>") == "missing_step"
  expect look_up("<ol><li>@ step 3<li><ol><li><li><li></ol></ol>") == "missing_step"
}

test "a number that fits two steps is ambiguous" {
  expect look_up("<h2>A</h2><ol><li>@ step 2<li><li value=2></ol>")
    == "A, step 2; A, step 2; ambiguous"
  expect look_up("<h2>A</h2><ol><li><ol><li>@ step 2<li></ol><li></ol>")
    == "A, step 1.2; A, step 2; ambiguous"
  expect look_up("<h2>A</h2><ol><li><li></ol><ol><li><li></ol><ol><li>@ step 2</ol>")
    == "A, step 2; A (list 2), step 2; ambiguous"
}

test "a substep, or the next, previous or last step, is found from where the reader is" {
  (words, name) = each(
    ("step 2b", "2.b"),
    ("step a", "2.a"),
    ("step 3", "3"),
    ("the next step", "3"),
    ("the previous step", "2.a"),
    ("the last step", "4"),
  )
  expect look_up("<h2>A</h2><ol><li><li><ol type=a><li><li>@ {words}</ol><li><li></ol>")
    == "A, step {name}"
}

test "a title or a link leads to its heading or its step, or has a fault" {
  (words, name) = each(
    ("Undo", "2. Undo¶"),
    ("step 2 of Undo", "2. Undo¶, step 2"),
    ("step 3 of Undo", "missing_step"),
    ("step 1 of Redo", "missing_heading"),
    ("<a href=#u>step 2</a>", "2. Undo¶, step 2"),
    ("<a href=#%C3%A9>it</a>", "2. Undo¶, step 2"),
    ("<a href=#U>it</a>", "broken_link"),
    ("<a href=#é>step 1</a>", "2. Undo¶, step 2; A, step 1; wrong_number"),
    ("<a href=b.html#u>it</a>", "outside"),
  )
  expect look_up(
    "<h2>A</h2><ol><li>@ {words}</ol><h2 id=u>2. Undo<a href=#u>¶</a></h2><ol><li><li><a name=é></a>x</ol>"
  ) == name
}
