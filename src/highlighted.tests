// Writes generated scripts as highlighters do. Each has to get the report of the plain script.
import ./helpers { check_page }

table Line  | code: Str {
  look      | "uptime"
  blank     | ""
  log_in    | "db1"
  pause     | "pause a"
  continued | `pause \`
  rest      | " <b>b</b>"
  undo      | "resume a"
  comment   | "# resume a"
  echo      | "echo a"
  open_if   | "if up; then"
  close_if  | "fi"
}

// How a line is marked up, where # is its number and @ its code. `gap` comes between two lines.
table Layout | line: Str                            | gap: Str {
  plain      | "#@"                                 | "\n"
  breaks     | "#@"                                 | "<br>"
  spans      | "<span>#@</span>"                    | "\n"
  divs       | "<div>#@<br></div>"                  | ""
  nested     | "<div><div>#@</div></div>"           | ""
  apart      | "<div>#@</div>"                      | "\n"
  styled     | "<span class=line>#@</span>"         | ""
  flexible   | "<span style=display:flex>#<span>@</span></span>" | ""
  inline     | "<div style=display:inline>#@</div>" | "<br>"
  boxed      | "<i></i>#<i style=display:inline-block>@</i>" | "\n"
}

// How a number is marked up, where 0 is its digits.
table Numbering | html: Str {
  unnumbered    | ""
  pygments      | "<span class=linenos>0</span>"
  rouge         | "<span class=lineno> 0 </span>"
  chroma        | "<span class=ln id=L0><a href=a.html>0</a></span>"
  padded        | "<b class='x line-number'>&nbsp;0</b>"
  floated       | "<div class=ln>0</div>"
}

type Script = List<Line> where it.size <= 8

fn check_script(lead_in: Str, html: Str) -> List<Text> {
  style = `<style>.line { display: block }</style>`
  check_page("{style}<h1>A</h1><ol><li>Run pause a.<li>{lead_in}{html}<li>Look.</ol>")
}

test "a script gets the same report however its lines are marked up and numbered" (
  script: Script,
  layout: Layout,
  numbering: Numbering,
) {
  // A browser shows no line for an element with nothing in it, unless there's a break.
  shown = script.filter(line => line != :blank or layout is :plain | :breaks | :spans | :divs)
    + [:look]  // so that a \ always has a line to carry on to
  lines = List.filled_by(shown.size, at => {
    number = numbering.html.replace("0", "{at + 9}")
    layout.line.replace("#", number).replace("@", shown[at].code)
  })

  plain = shown.map(line => line.code).join(if layout.gap == "\n" { "\n" } else { "<br>" })
  expect check_script("Run:", "<pre><code>{lines.join(layout.gap)}</code></pre>")
    == check_script("Run:", "<pre>{plain}</pre>")
}

test "line numbers in a column of their own change nothing" {
  lead_in = each("Run:", "If so, run this.", "Do not run:")
  code = "<pre>resume a\ndb1</pre>"
  (before, after) = each(
    ("<table><tr><td class=linenos><div><pre>1<br>2</pre></div></td><td>", "</table>"),
    ("<table><tr><td class=line-number>1<br>2<td>", "</table>"),
    ("<div><div class=linenos>1 2</div>", "</div>"),
    ("<pre class=lineno>1<br>2</pre>", ""),
  )
  expect check_script(lead_in, "{before}{code}{after}") == check_script(lead_in, code)
}

test "an element that only resembles a line number is read" {
  html = each(
    "<pre><span class=ln>1 db1</span></pre>",
    "<pre><span class=ln>1 <img src=//db1></span></pre>",
    "<pre><span class=ln>1 <b>db1</pre>",
    "<pre>db<span class=lines>1</span></pre>",
    "Log in to db<span class=ln>1</span>.",
  )
  expect check_script("Run resume a.", html)[0].ends_with("retired host: db1")
}

test "a link to a line's number isn't broken" {
  expect check_script(
    "Run resume a (as in <a href=#L1>this line</a>).",
    "<pre><span class=ln><a id=L1 href=#L1>1</a></span>uptime</pre>",
  ) == []
}
