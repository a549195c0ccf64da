// Generated pages of sections, most of which have no steps, are compared with a plain reader.
import ./helpers { check_linked, check_page }

type Level = Int where 1 <= it <= 3

table Act | words: Str {
  look    | "Look."
  pause   | "Run pause b."
  undo_a  | "Run resume a."
  undo_b  | "Run resume b."
}

type Section { level: Level, has_steps: Bool, is_prose: Bool, act: Act }
type Sections = List<Section> where 1 <= it.size <= 7

fn Section.is_numbered(self) -> Bool { @has_steps and not @is_prose }

// Each section has a line of its own.
fn html_of(sections: [Section]) -> Text {
  var html = ""
  for at, section in sections {
    tag = if section.is_numbered() { "<ol><li>" } else { "<p>" }
    html.add("<h{section.level} id=s{at}>Title</h{section.level}>{tag}{section.act.words}</ol>\n")
  }

  html
}

// The last section that's read by someone who's sent to a heading, or else to the page.
fn last_read(sections: [Section], heading: Size?) -> Size {
  first = heading else 0
  for at in first..sections.size {
    if heading is not none and at > first and sections[at].level <= sections[first].level { break }
    if sections[at].is_numbered() { return at }
  }

  // There are no steps to go on to, so a heading only introduces the one below it.
  var last = first
  while sections.get(last + 1) is some(next) and next.level > sections[last].level { last += 1 }
  last
}

// Each pause that the reader leaves in effect, with the line that they end on.
fn left_paused(sections: [Section], heading: Size?, has_paused_a: Bool) -> List<Text> {
  var is_a = has_paused_a, is_b = false
  last = last_read(sections, heading)
  for section in sections[heading else 0..last + 1] {
    is_a = is_a and section.act != :undo_a
    is_b = (is_b or section.act == :pause) and section.act != :undo_b
  }

  [("a", is_a), ("b", is_b)].filter(each => each.1).map(each => "{each.0} at {last + 1}")
}

test "pauses are reported where a plain reader ends" (sections: Sections, target: Size?) {
  heading: Size? = target.map(at => at % sections.size)
  var expected = Set.of(left_paused(sections, heading, true) + left_paused(sections, none, false))

  // Someone may also start at each heading that no reader from above gets to.
  var next = last_read(sections, none) + 1
  while next < sections.size {
    expected.extend(left_paused(sections, next, false))
    next = last_read(sections, next) + 1
  }

  link = "<a href=b.html#{if heading is some(at) { "s{at}" } else { "" }}>B</a>"
  report = check_linked(["<ol><li>Run pause a.<li>Continue with {link}.</ol>", html_of(sections)])
  found = report.filter_map(line => {
    service = (try line.cut_text("still paused: \"pause ").1).cut('"').0
    "{service} at {(try line.cut_last(' ').1).trim_suffix(")")}"
  })

  expect found.sorted() == expected.keys().sorted()
}

const sender = "<h1>A</h1><ol><li>Run pause a.<li>Continue with @.</ol>"
const opening = "<h2 id=o>Overview</h2><p id=p>Words.<h2>Who</h2><p>Anyone.<h2>Steps</h2>"

test "a loop through a page's opening sections is reported" {
  report = check_linked([
    "<h1>A</h1><ol><li>Continue with <a href=b.html>B</a>.</ol>",
    "<h1>B</h1>{opening}<ol><li>Continue with <a href=a.html>A</a>.</ol>",
  ])
  expect report.size == 2 and report[0].contains("closes a loop that has no way out")
}

test "the first steps may be typed or in a phase, however the page starts" {
  (top, link) = each(
    ("", "<a href=b.html>B</a>"),
    ("", "step 1 of <a href=b.html>B</a>"),
    ("<nav>Home</nav>", "<a href=b.html#top>B</a>"),
    ("<h1>B</h1><p id=b>Words.", "<a href=b.html#b>B</a>"),
    ("<div><h1>B</h1><a id=user-content-b href=#b></a></div>", "<a href=b.html#b>B</a>"),
    ("<h1>B</h1><h2>Why</h2><p>See <a href=#w>below</a>.<p id=w>Words.", "<a href=b.html>B</a>"),
  )
  steps =
    each("<ol><li>Run resume a.</ol>", "<p>Step 1: Run resume a.", "<h2>Step 1: Run resume a</h2>")
  expect check_linked([sender.replace("@", link), "{top}{opening}{steps}"]) == []
  phases = "<h2>Phase 1</h2><p>Look.<h2>Phase 2</h2><ol><li>Run resume a.</ol>"
  expect check_linked([sender.replace("@", "<a href=b.html>B</a>"), "{top}{opening}{phases}"]) == []
}

test "a reader who's sent straight to an opening section ends there, whatever they do in it" {
  link = each("<a href=b.html#o>it</a>", "<a href=b.html#p>it</a>")
  words = each("Words.", "Repeat step 1 of Steps.", "See <a href=#w>below</a>.<p id=w>Words.")
  other = "<h1>B</h1>{opening.replace("Words.", words)}<ol><li>Look.<li>Run resume a.</ol>"
  report = check_linked([sender.replace("@", link), other])
  expect report.size == 2 and report[0].contains("at the ending in Overview")
}

test "a reader who's sent straight to an opening section repeats what it tells them to" {
  overview = "<h2>Overview</h2><p>Follow step 1 of Steps.<h2>Steps</h2><ol><li>Run resume a.</ol>"
  expect check_page("{sender.replace("@", "Overview")}<h1>B</h1>{overview}") == []
}

test "the last phase is an ending even if it has no steps" {
  report = check_page("<h2>Phase 1</h2><p>Run pause a.<h2>Rollback</h2><ol><li>Run resume a.</ol>")
  expect report[0].contains("at the ending in Phase 1")
}
