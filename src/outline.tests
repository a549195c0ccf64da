import ./helpers { read_outline }

fn names(source: Str) -> List<Text> {
  outline = read_outline(source)
  List.filled_by(outline.steps.size, step => outline.step_name(step))
}

test "a heading starts a procedure" {
  expect names("<ol><li></ol><h1>Book</h1><h2>A</h2><ol><li></ol><h3>B</h3><ol><li></ol>")
    == ["(untitled), step 1", "A, step 1", "B, step 1"]
}

test "a heading with no steps introduces the one below it, but not the one beside it" {
  outline = read_outline("<h1>Book</h1>x<h2>A</h2><ol><li></ol><h2>B</h2>x<h2>C</h2><ol><li></ol>")
  expect outline.procedures.map(procedure => procedure.title) == ["A", "B", "C"]
}

test "numbering that carries on past a heading keeps the procedure going" {
  expect names("<h2>A</h2><ol><li><ol><li><li></ol></ol><h2>B</h2><h2>C</h2><ol start=2><li></ol>")
    == ["A, step 1", "A, step 1.1", "A, step 1.2", "A, step 2"]
}

test "a list that restarts is told apart" {
  expect names("<h2>A</h2><ol><li></ol>x<ol start=2><li></ol>x<ol><li><ol type=a><li></ol></ol>")
    == ["A, step 1", "A, step 2", "A (list 2), step 1", "A (list 2), step 1.a"]
}

test "a step has its bullets, and a code block just after its list" {
  outline = read_outline("<ol><li>a<ul><li>b</ul></ol><pre>c</pre><p>d<pre>e</pre>")
  expect outline.owners.map(owner => owner.step) == [0, 0, 0, 0, none, none]
}

test "a linked picture isn't a step's summary" {
  outline =
    read_outline("<ol><li><p><a href=load.png><img src=load.png></a><p>Look.<li><ol><li>Wait.")
  expect outline.summary(0) == "Look." and outline.summary(1) == ""
}
