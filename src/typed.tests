import ./helpers { check_page, read_outline }

// Each step's name and its first words.
fn steps(source: Str) -> List<Text> {
  outline = read_outline(source)
  List.filled_by(outline.steps.size, step => "{outline.steps[step].name}: {outline.summary(step)}")
}

// The text of each block that has any, after the name of its step.
fn owners(source: Str) -> List<Text> {
  outline = read_outline(source)
  var found = List<Text>()
  for at, block in outline.page.blocks {
    name = if outline.owners[at].step is some(step) { outline.steps[step].name } else { "-" }
    if not block.text().is_empty() { found.push("{name} {block.text()}") }
  }

  found
}

test "a paragraph or a line that starts with a number is a step" {
  marker =
    each("Step 3:", "step 3.", "STEP&nbsp;3 -", "Step 3 –", "3.", "3)", "<b>3</b>.", "\u{200b} 3.")
  opening = each("<p>", "<div>\n", "<p>First:<br>", "<p><a href=#x>Top</a><br>\n")
  gap = each(" ", "&nbsp;&nbsp; ", "<br>", "<p>")
  expect steps("{opening}{marker}{gap}Look.") == ["3: Look."]
}

test "a paragraph that doesn't start with a step's marker isn't a step" {
  text = each(
    "Step 3 takes a while.",
    "Step 3",
    "Step 3:30",
    "1.5 GB",
    "1.5. Look.",
    "Step 3.1 takes a while.",
    "3: Look.",
    "3 - 1 is 2.",
    "3.<code>x</code>",
    "Steps 3. Look.",
    "See step 3. Look.",
    "99999999999999999999. Look.",
    "<code>3. Look.</code>",
    "<a href=#x>Step 3: Look</a>.",
    "<a href=#x>1. Look</a><br><a href=#y>2. Wait</a>",
    "<h2>2. Rollback</h2>",
  )
  expect steps("<div>{text}") == []
}

test "a number in a list, a table, code or a footnote isn't a step" {
  opening = each(
    "<ul><li>",
    "<ul><li><p>",
    "<table><tr><td><p>",
    "<table><caption>",
    "<pre>",
    "<div class=footnote><p>",
    "<ol class=footnotes><li>",
  )
  expect steps("{opening}1. Look.<br>2. Wait.") == []
  expect steps("<ol><li><p>2. Look.") == ["1: 2. Look."]
}

test "a number is named as it was typed" {
  expect steps("<p>09. a<p>10. b<p>9223372036854775807. c<p>1. d")
    == ["09: a", "10: b", "9223372036854775807: c", "1: d"]
}

test "a paragraph step lasts until the next one or a heading, and has substeps" {
  expect owners("<p>a<br>1. b<br>c<p>d<ol type=a><li>e</ol><p>f<br>2) g<h6>h</h6><p>i")
    == ["- a", "1 b c", "1 d", "1.a e", "1 f", "2 g", "- h", "- i"]
}

test "code after a step's list is the step's, unless the list leads into it" {
  expect owners("<p>1. a<ol><li>b.</ol><pre>c</pre><pre>d</pre>") == ["1 a", "1.1 b.", "1 c", "1 d"]
  expect owners("<p>1. a<ol><li>b:</ol><pre>c</pre><pre>d</pre>")
    == ["1 a", "1.1 b:", "1.1 c", "1.1 d"]
}

test "footnotes below the last step are no part of it" {
  expect owners("<p>1. a<ol class=footnotes><li>b</ol><p>c<ol class=footnotes><li>d</ol>")
    == ["1 a", "1 b", "1 c", "- d"]
}

test "a 1 restarts, and numbering carries on past a heading or from a list" {
  outline = read_outline("<h2>A</h2><ol><li></ol><p>2. a<h2>B</h2><p>3. a<p>1. a<h2>C</h2><p>1. a")
  expect List.filled_by(5, step => outline.step_name(step))
    == ["A, step 1", "A, step 2", "A, step 3", "A (list 2), step 1", "C, step 1"]
}

test "a link leads to the line that has its anchor" {
  third = each("<a id=x></a>3. Look.", "<span id=x>3.</span> Look.", "3. Look.<a id=x></a>")
  expect check_page("<p>1. Go to <a href=#x>step 3</a>.<br>\n2. Wait.<br>\n{third}<br>") == [
    `a.html:2: (untitled), step 2: unreachable: no route gets to this step`,
    `  path: (untitled): 1 → "Go to step 3"`,
  ]
}

test "a retired host is found in a link or a picture at the number" {
  opening = each("<a href=//db1>1.</a>", "<img src=//db1/a.png>1.")
  expect check_page("<p>{opening} Look.")[0] == "a.html:1: (untitled), step 1: retired host: db1"
}

test "a heading that starts with Step and a number is that step" {
  marker = each("Step 3:", "STEP 3 -", "step 3", "Step3.", "Step&nbsp;3 —", "Step 3)", "Step 3<br>")
  expect steps("<h2>{marker} Look</h2>") == ["3: Look"]
  expect steps("<h2>{marker}</h2><p>Look") == ["3: Look"]
}

test "a heading that doesn't start with a step's marker isn't a step" {
  heading = each(
    "<h2>Steps 1 to 3",
    "<h2>Step IV",
    "<h2>Before step 3",
    "<h2><code>Step 3</code>",
    "<h2><a href=#x>Step 3: Look</a></h2><p id=x>",
    "<ul><li><h2>Step 3",
    "<table><tr><td><h2>Step 3",
    "<div class=footnotes><h2>Step 3",
  )
  expect steps(heading) == []
}

test "a heading step lasts until a heading of its level or higher" {
  expect owners(
    "<h3>Step 1</h3>a<h4>b</h4><ol><li>c</ol><p>2. d<h4>e</h4>f<h4>Step 3: g</h4><p>1) h<h3>i</h3>j"
  ) == ["1 a", "1 b", "1.1 c", "1.2 d", "1 e", "1 f", "1.3 g", "1.3.1 h", "- i", "- j"]
  expect owners("<p>1. a<h3>Step 2: b</h3><h2>Step 3: c</h2><h1>d</h1>")
    == ["1 a", "2 b", "3 c", "- d"]
}

test "a heading inside a step starts no procedure and names none" {
  outline =
    read_outline("<h1>A</h1><h2>Step 1</h2><h3>B</h3><ol><li></ol><h2>C</h2><h2>Step 1</h2>")
  expect outline.procedures.map(procedure => procedure.title) == ["A", "C"]
}

test "a heading step's words are instructions, whatever links to itself it has" {
  words = "Step 2: If so, stop"
  heading = each(
    "<h2>{words}</h2>",
    "<h2 id=s>{words}<a href=#s>¶</a></h2>",
    "<h2 id=s><a href=#s>#</a> {words}</h2>",
    "<h2 id=s><a href=#s>{words}</a></h2>",
    "<section id=s><h2><a href=#contents>{words}</a><a href=#s>¶</a></h2></section>",
  )
  expect check_page(
    "<h1 id=contents>A</h1><h2>Step 1: Run pause a</h2>\n{heading}\n<h2>Step 3: Run resume a</h2>"
  )
    == [
      `a.html:1: A, step 1: still paused: "pause a" is still in effect at the ending in A, step 2 (line 2)`,
      `  path: A: 1 → "pause a" → 2 → "stop"`,
      `  misses: "resume a" in A, step 3 (line 3)`,
    ]
}

test "a footnote's number isn't taken for part of a step's" {
  source = "<h2>Step 1<sup><a href=#n>2</a></sup></h2><ol class=footnotes><li id=n>Ask db1.</ol>"
  expect check_page(source)[0] == "a.html:1: (untitled), step 1: retired host: db1"
}

test "a link to a heading step, or a jump to its title, leads to it" {
  words = each("<a href=#x>the last part</a>", "Close the ticket", "Step 3: Close the ticket")
  found = check_page(
    "<h2>Step 1: If so, go to {words}. Otherwise stop.</h2><h2>Step 2</h2>\n<h2 id=x>Step 3: Close the ticket</h2>Ask db1."
  )
  expect found[0].ends_with("step 2: unreachable: no route gets to this step")
  expect found[3].ends_with("\" → 3")
}

test "a step of a title is a substep of that step, or of that section inside one" {
  (title, ending) = each(("Drain", "2.1"), ("Evict", "3.1"))
  found = check_page(
    "<h2>Step 1</h2>If so, go to step 1 of {title}. Otherwise stop.<h2>Step 2: Drain</h2><p>1. Ask db1."
      + "<h2>Step 3</h2><h3>Cordon</h3><p>1. a<h3>Evict</h3><p>1. Ask db1."
  )
  expect found.has("  path: (untitled): 1 → \"go to step 1 of {title}\" → {ending}")
  expect not found.any(line => line.contains("ambiguous"))
}

test "a step with a dot or a letter is a substep of the step above" {
  (outer, inner) = (each("<p>", "<h2>"), each("<p>", "<h2>", "<h3>"))
  (first, second, names) = each(
    ("3.1", "3.2", ["3", "3.1", "3.2"]),
    ("3a", "3.B", ["3", "3.a", "3.B"]),
    ("3.1", "3.1a", ["3", "3.1", "3.1.a"]),
  )
  closer = "</p></h2>"
  outline = read_outline(
    "{outer}Step 3: a{closer}{inner}Step {first}: b{closer}{inner}Step {second}. c{closer}<h2>Step 4"
  )
  expect outline.steps.map(step => step.name[..]) == [names[0], names[1], names[2], "4"]
  expect outline.steps[1].parent == 0 and outline.steps[0].end_block == outline.steps[3].first_block
}

test "a substep's number may start with its parent's own, or with all of its parent's name" {
  expect steps("<h2>Step 2</h2><p>Step 1: a<p>Step 1a: b<p>Step 2.1b: c<p>Step 2.2: d")
    == ["2: ", "2.1: a", "2.1.a: b", "2.1.b: c", "2.2: d"]
}

test "a step such as 3.1 that isn't inside step 3 keeps its number" {
  expect steps("<h2>Step 2</h2><h3>Step 3.1</h3><ol type=a><li>a</ol><h2>Step 4b: b</h2>")
    == ["2: ", "3.1: ", "3.1.a: a", "4.b: b"]
  outline = read_outline("<h2>A</h2><p>3. a<h2>B</h2><p>Step 3a: b<h2>C</h2><p>4. c<p>Step 5.1: d")
  expect List.filled_by(4, step => outline.step_name(step))
    == ["A, step 3", "A, step 3.a", "A, step 4", "A, step 5.1"]
}

test "a step such as 3.1 that isn't inside step 3 can be jumped to" {
  words = each("step 2.2", "step 2.2 of Patch", "<a href=#x>step 2.2</a>", "step 1.2", "step 2.2a")
  expect check_page(
    "<h2>1. Prepare</h2><p>Step 1.1: If so, go to {words}.<p>Step 1.2: Look."
      + "<h2>2. Patch</h2><p>Step 2.1: Look.<p id=x>Step 2.2: Look.<ol type=a><li>Wait.</ol>"
  ) == []
  expect check_page("<p>Step 1.1: Go to step 1.2.")[0].ends_with("names a step that isn't there")
}

// What's wrong with a page that has a paragraph for each of these markers.
fn faults(labels: Str, above: Str = "") -> List<Text> {
  check_page(above + labels.words().map(label => "<p>Step {label}: Look.").join(""))
    .filter_map(line => "{try line.cut_text("wrong number: ").1}")
}

test "a typed number has to be 1, or one more than the previous step's" {
  expect faults(each("7 8 9", "0 1 2", "1 2 1 2", "1 1", "09 10", "1 1.4 1.5 2 2a 2b 2a 3")) == []
  expect faults("1 2 4 5") == ["step 4 follows step 2"]
  expect faults("1 2 2 0") == ["step 2 follows step 2", "step 0 follows step 2"]
  expect faults("1 1a 1c 2 2.1 2.3") == ["step 1.c follows step 1.a", "step 2.3 follows step 2.1"]
  expect faults("9223372036854775807 2") == ["step 2 follows step 9223372036854775807"]
}

test "the previous step is at the same level and in the same procedure, and may be in a list" {
  expect faults("4", above: "<ol><li><li><ol><li><li><li></ol></ol>") == ["step 4 follows step 2"]
  expect faults("3", above: "<p>2. a<ol><li><li value=9></ol>") == []
  expect faults("4", above: "<p>2. a<h2>Other</h2>") == []
  expect faults("5 7", above: "<h2>Step 1</h2>") == ["step 1.7 follows step 1.5"]
}

test "a step such as 3.1 that isn't inside step 3 is checked by its whole number" {
  expect faults("1.1 1.2 2.1 2.2 3 4a 5") == []
  expect faults("1.1 2.2 4") == ["step 2.2 follows step 1.1", "step 4 follows step 2.2"]
  expect faults("2.1 3.2", above: "<h2>Step 2</h2>") == ["step 3.2 follows step 2.1"]
}

test "a wrong number doesn't restart the steps, and is reported even if no route gets to it" {
  expect check_page("<h2>A</h2><p>3. Stop.\n<p>2. Look.") == [
    "a.html:2: A, step 2: wrong number: step 2 follows step 3",
    "  path: none, since no route gets here",
    "a.html:2: A, step 2: unreachable: no route gets to this step",
    `  path: A: 3 → "Stop"`,
  ]
}

test "a typed step's text is read as an item's is, however it's laid out" {
  (opening, closer) = each(("<h2>Step @: ", "</h2>"), ("<p>@. ", "</p>"), ("<p>Step @ - ", "</p>"))
  (words, below) = each(
    ("If so:", "<pre>resume a</pre>"),
    ("If it fails", "<p>Run resume a."),
    ("If so, do the following.", "<ol><li>Run resume a.<li>Stop.</ol>"),
    ("Is it up?", "<ul><li>Yes: stop<li>No: run resume a</ul>"),
    ("Look.", "<ul><li>If so, wait.</ul><pre>resume a</pre>"),
    ("Look.", "<table><tr><td>Up<td>Go to step 4</table><p>Run resume a."),
    ("Optional.", "<p>Run resume a."),
    ("If so, skip this step.", "<ol><li>Run resume a.</ol>"),
    ("If so, go to the next step.", "<ol><li>Run resume a.</ol>"),
    ("If so, run resume a and go to step 4.", ""),
    ("Wait.<a href=#n>1</a>", "<p>Run resume a."),
  )
  third = each("Look.", "Otherwise, run resume a.")
  intro = "<h1>A</h1>" + each("", "<p>If so:</p>")
  notes = "<ol class=footnotes><li id=n>If so, stop.<li>Ask db1.</ol>"
  var typed = copy intro, listed = "{intro}<ol>"
  for at, text in ["Run pause a.", words, third, "Look."] {
    rest = if at == 1 { below } else { "" }
    typed += "\n{opening.replace("@", "{at + 1}")}{text}{closer}{rest}"
    listed += "\n<li>{text}{rest}"
  }

  expect check_page(typed + notes) == check_page("{listed}</ol>{notes}")
}

test "GitHub's anchor after a heading leads to that step or phase" {
  (word, between) =
    each(("Step", ""), ("Step", "<p>Look."), ("Phase", "<h3>Notes</h3>Run resume a."))
  heading = `<div><h2>@</h2><a id=user-content-x href=#x><svg></svg></a></div>`
  source =
    "<h2>{word} 1</h2>Run pause a and go to <a href=#x>{word} 2</a>.@{between}<h2>{word} 3</h2>"
  found = check_page(source.replace("@", heading.replace("@", "{word} 2")))
  expect found == check_page(source.replace("@", "<h2 id=x>{word} 2</h2>"))
  expect found[0].contains("still paused")
}

test "wrong numbers and dead ends on one line are reported in the order of the text" {
  report = check_page("<p>1. If so, go to step 9.<p>3. If so, go to step 8.<p>5. Look.")
  expect report.chunks(2).map(entry => entry[0].split(':').list()[3].trim())
    == ["dead end", "wrong number", "dead end", "wrong number"]
}
