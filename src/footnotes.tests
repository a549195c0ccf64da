import ./helpers { pause, resume, whole_report }

// How exporters write a citation, and a footnote whose text is the @.
table Export | citation: Str                            | notes: Str {
  pandoc     | "<a href=#n id=r><sup>1</sup></a>"       | "<section class='x footnotes'><hr><ol><li id=n><p>@<a href=#r>↩︎</a></ol></section>"
  python     | "<sup id=r><a href=#n%3A1>[1]</a></sup>" | "<div class=footnote><ol><li id=n:1>@&#160;<a href=#r>&#8617;</a></ol></div>"
  github     | "<sup><a href=#n id=r>1</a></sup>"       | "<ol class=footnotes><li>Unused.<li id=user-content-n>@ <a href=#r>Return to text</a></ol>"
  mirrored   | "<a href=a.html#n id=r>*</a>"            | "<div class=footnotes><ul><li><p><a name=n href=a.html#r>^</a> @</ul></div>"
  icon       | "<a href=#n></a>"                        | "<div class=footnote id=n><ol><li><ol><li>@</ol></ol></div>"
}

// A procedure of these steps, which cites the footnote at each ¹. It's all on one line.
fn page_of(steps: Str, note: Str, export: Export = :pandoc) -> Text {
  "<h1>A</h1><ol><li>{steps.replace("¹", export.citation)}</ol>{export.notes.replace("@", note)}"
}

test "a footnote is read as if it stood in parentheses where it's cited" {
  export = each(Export.all)
  note = each(
    "It takes a while.",
    "Run <code>pause b</code> first.",
    "It was on db1.",
    "See <a href=//db1>the graphs</a>.",
    "Run {resume}.",
    "If it's up, go to step 4.",
    "If it's up, go to <a href=#last>step 4</a>.",
    "If it's up, stop.",
    "If it's up, skip step 3.",
    "If it's up, go to step 3. Otherwise, repeat step 1.",
    "Use the id from step 9.",
    "See <a href=#gone>why</a>.",
    "See <a href=#last>the end</a>.",
  )
  step = each("Wait.¹", "Wait¹.", "Wait¹ and look.", "<p>¹ Wait.")
  steps = "{pause}<li>{step}<li>Run {resume}.<li id=last>Look."
  expect whole_report([page_of(steps, note, export)])
    == whole_report(["<h1>A</h1><ol><li>{steps.replace("¹", " ({note}) ")}</ol>"])
}

test "a footnote that asks for nothing changes nothing, wherever it's cited" {
  step = each(
    "If so, run {resume}.",
    "If so, run: <pre>resume a</pre>",
    "If so: <ul><li>Run {resume}.</ul>",
    "If so, page. Then run {resume}.",
    "If so, run {resume} and stop. Otherwise, run {resume}.",
    "If so, go to step 3. Run {resume}.",
    "Do not run {resume}.",
    "Run {resume} and stop.<li>Wait.",
    "Run {resume}. Done.",
  )
  note = each(
    "It takes a while.",
    "It's slow. You can wait, or page. See <a href=//wiki>why</a>.",
    "If it's slow, see <a href=#last>the end</a>.",
    "Go to <a href=#last>the summary</a>.",
  )
  words = step.split(' ').list()
  at = each(0..words.size)
  cited = "{words[..at + 1].join(" ")}¹ {words[at + 1..].join(" ")}"
  if cited.contains("resume¹") { return }
  expect whole_report([page_of("{pause}<li>{cited}<li id=last>Look.", note)])
    == whole_report(["<h1>A</h1><ol><li>{pause}<li>{step}<li>Look.</ol>"])
}

test "a pause or a retired host in a cited footnote is reported, wherever it's cited" {
  export = each(Export.all)
  steps = each(
    "Look.¹",
    "Stop.¹",
    "If so, go to step 2.¹<li>Look.",
    "<pre>ls ¹</pre>",
    "<table><tr><td>a<td>b¹</table>",
    "Look.</ol><h2>B¹</h2><ol><li>Look.",
    "Look.</ol><p>Notes¹<ol>",
  )
  note =
    each("{pause} Ask db1.", "Ask db1.<pre>pause a</pre>", "If so:<ul><li>{pause}<li>Ask db1.</ul>")
  found = whole_report([page_of(steps, note, export)])
  expect found.any(line => line.contains(`still paused: "pause a"`))
  expect found.count(line => line.contains("retired host: db1")) == 1
}

test "a footnote is reported at its own line, in each step that cites it" {
  expect whole_report([page_of("Look.¹<li>Wait.<li>Look.¹", "\nAsk db1.")]) == [
    "a.html:2: A, step 1: retired host: db1",
    "  path: A: 1",
    "a.html:2: A, step 3: retired host: db1",
    "  path: A: 1 → 2 → 3",
    "2 problems in 3 steps",
  ]
}

test "a footnote that's never cited is only searched for hosts" {
  note = "{pause} Go to step 9, or <a href=#gone>here</a>. Ask db1."
  expect whole_report([page_of("Look.", note, each(Export.all))])
    == ["a.html:1: A: retired host: db1", "  path: A: 1", "1 problem in 1 step"]
}

test "a footnote may be cited by another footnote, or from another runbook" {
  chained = "See<a href=#m>2</a>.<li id=m>{pause}<a href=#n>1</a>"
  expect whole_report([page_of("Look.¹", chained)])[0].contains("step 1: still paused")
  expect whole_report([
    "<h1>B</h1>\n<ol><li>Look.<a href=b.html#n>1</a></ol>",
    page_of("Look.<a id=r></a>", chained),
  ])
    == [
      `a.html:2: B, step 1: still paused: "pause a" is still in effect at the ending in B, step 1 (line 2)`,
      `  path: B: 1 → "pause a" → end`,
      "1 problem in 2 steps",
    ]
}

test "a footnote can put a condition on the words that cite it" {
  note = each("Only if needed.", "Optional.", "You can do that later")
  expect whole_report([page_of("{pause}<li>Run {resume}¹.", note)])[0].contains("still paused")
}

test "a citation's own words are still read" {
  expect whole_report([page_of("Ask <a href=#n>db1</a>.", "It's slow.")])[0]
    .contains("retired host")
}

test "only the classes footnote and footnotes make footnotes" {
  class = each("footnote-list", "notes", "Footnotes")
  expect whole_report(["<div class={class}><ol><li>Look.</ol></div>"]) == ["0 problems in 1 step"]
}
