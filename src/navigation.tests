import random { Rng }
import ./drawn { Drawn, Style }
import ./helpers { check_linked, check_page }

// Each way to mark navigation, whose contents are the @.
table Wrapper | html: Str {
  nav         | "<nav>@</nav>"
  footer      | "<footer>@</footer>"
  role        | "<div role=Navigation>@</div>"
  class       | "<div class='x breadcrumb'>@</div>"
  classes     | "<section class=breadcrumbs>@</section>"
  id          | "<div id=breadcrumb>@</div>"
  list        | "<ol id=breadcrumbs><li>@</ol>"
}

// Outside navigation, each of these would change a report.
table Content | html: Str {
  heading     | "<h1>Alpha</h1><h2>Phase 10</h2>"
  list        | "<ol><li>Home<li>Here</ol>"
  typed       | "<p>Step 1: Home<h2>Step 7</h2>"
  undo        | "Run <code>resume a</code>.<pre>resume b</pre>"
  stop        | "Stop here."
  condition   | "If so:"
  link        | "<a href=a.html>Home</a> <a href=b.html>Next</a> <a href=b.html><img src=next.png></a>"
  jump        | "Continue to <a href=b.html>B</a>. Continue with <a href=//wiki>the wiki</a>."
  title       | "Go to Alpha. Go to step 99, or <a href=a.html>step 98</a>."
}

fn wrapped(wrapper: Wrapper, content: Content) -> Text { wrapper.html.replace("@", content.html) }

fn draw_navigation(edit rng: Rng) -> Text {
  wrapped(Wrapper.all[rng.below(Wrapper.all.size)], Content.all[rng.below(Content.all.size)])
}

// Puts navigation before some of the tags and at the end. In a paragraph it would end that, and
// in a broken link it would be one too.
fn with_navigation(html: Str, edit rng: Rng) -> Text {
  var changed = "", is_in_paragraph = false
  for piece in html.split('<').list()[1..] {
    is_in_broken_link = changed.ends_with("#lost>Lost")
    if not is_in_paragraph and not is_in_broken_link and rng.chance(0.3) {
      changed.add(draw_navigation(edit rng))
    }

    if piece.starts_with("p") or piece.starts_with("/p") { is_in_paragraph = piece[0] == 'p' }
    changed.add("<{piece}")
  }

  changed + draw_navigation(edit rng)
}

fn check_all(pages: [Text]) -> List<Text> { check_linked(pages.map(page => page[..])) }

test "navigation changes nothing in a report, wherever it's put" (
  seed: u32,
  has_phases: Bool,
  style: Style,
) {
  var rng = random.new(Int(seed))
  pages = Drawn.new(Int(seed), has_phases)
    .pages(style)
    .values()
    .map(html => html.replace("undo ", "resume "))
  expect check_all(pages.map(html => with_navigation(html, edit rng))) == check_all(pages)
}

test "navigation doesn't change which of two runs of a pause has the shorter path" {
  page = "<ol><li>Run pause a.¦<li>Go to step 1 of C.</ol><h2>B</h2><ol><li>Run pause a.<li>Look."
    + "<li>Go to step 1 of C.</ol><h2>C</h2><ol><li>Look.</ol>"
  expect check_page(page.replace("¦", wrapped(:nav, :link).repeat(9)))
    == check_page(page.replace("¦", ""))
}

test "navigation doesn't come between things that belong together" {
  page = each(
    "<ol><li>Run pause a.<li>If so, run this.¦<pre>resume a</pre></ol>",
    "<ol><li>Run pause a.<li>If so:¦<ul>¦<li>Look.</li>¦<li>Run resume a.</ul></ol>",
    "<ol><li>Run pause a.<li>Run resume a¦ if so.</ol>",
    "<ol><li>Run pause a.<li>If so, run resume a.¦<p>Otherwise run resume a.</p></ol>",
    "<ol><li>Run pause a.<li>If so, stop.¦</li>¦<li>¦Otherwise go to step 1.<li>Look.</ol>",
    "<ol><li>Run pause a.<li>If so, skip this step.</ol>¦<pre>resume a</pre>",
    "<ol><li>Run pause a.<li>Go to <a href=#s>it</a>.<li>¦<p id=s>Look.</ol>",
    "<ol><li>Run pause a.<li>Go to <a href=#end>the end</a>.</ol><a id=end></a>¦",
    "<ol><li>Run pause a.<li>Go to step 1 of <a href=#b>B</a>.</ol><div id=b>¦<h2>B</h2><h3>C</h3><ol><li></ol>",
    "<h2>Phase 1</h2><ol><li>Run pause a.</ol>¦<h3>If it fails</h3><ol><li>Run resume a.</ol>¦",
    "¦<ol><li>Run pause a.<li>Go to step 2 of <a href=b.html>B</a>.</ol>",
  )
  other = "¦<h1>B</h1>¦<ol><li>Look.<li>Look.</ol><h1>C</h1><ol><li>Look.</ol>¦"
  navigation = wrapped(each(Wrapper.all), each(Content.all))
  expect check_all([page, other].map(html => html.replace("¦", navigation)))
    == check_all([page, other].map(html => html.replace("¦", "")))
}

test "retired hosts, broken links and pauses in navigation are reported" {
  (html, problem) = each(
    ("<h2>db1</h2>", "retired host: db1"),
    ("<ol><li><a href=//db1><img src=a.png></a></ol>", "retired host: db1"),
    ("<img src=//db1/a.png>", "retired host: db1"),
    ("Go to <a href=#gone>B</a>.", `dead end: "Go to B" links to an anchor that isn't there`),
    ("Run pause a. Run resume a.", `still paused: "pause a"`),
  )
  page = each(
    "¦<h1>A</h1><ol><li>Look.</ol>",
    "<h1>A</h1><ol><li>Look.</ol>¦",
    "<h1>A</h1><ol><li>Look.</ol><p>If so, stop.</p>¦",
    "<h1>A</h1><ol><li>Look.</ol><p>If so, look. Otherwise stop.</p>¦",
  )
  found = check_page(page.replace("¦", each(Wrapper.all).html.replace("@", html)))
  expect found.size == 2 and found[0].starts_with("a.html:1: A: {problem}")
  expect found[1].starts_with("  path: A")
}

test "footnotes in navigation are read as they are elsewhere" {
  notes = each(
    "<div class=footnotes><ol><li id=n>@</ol></div>",
    "<div class=footnote id=n><ol><li>@</ol></div>",
  ).replace("@", each("Run pause b on db1.", "If so, stop.", "If so, go to step 9."))
  steps = "<h1>A</h1><ol><li>Run pause a.<a href=#n>1</a><li>Run resume a.</ol>Look."
  found = check_page("{steps}{each(Wrapper.all).html.replace("@", notes)}")
  expect not found.is_empty() and found == check_page("{steps}{notes}")
}

test "an item that's navigation still takes its number, and other classes aren't navigation" {
  expect check_page("<ol><li>Go to step 3.<li class=breadcrumb>Home<li>Look.</ol>") == []
  attribute = each("class=nav", "class=breadcrumb-item", "id=footer", "role=main")
  expect check_page("<div {attribute}><ol><li>Run pause a.</ol></div>")[0].contains("step 1: still")
}
