import ./tokens { HtmlParser }

fn read_page(source: Str) -> Page { Page.of(HtmlParser.tokenize(source)) }

// The markers in order, each with a > for every list around its own.
fn markers(source: Str) -> Text {
  read_page(source).blocks
    .filter_map(block => {
      :step(number) = block.kind else return none
      "{">".repeat(block.depth - 1)}{number.marker()}"
    })
    .join(" ")
}

fn texts(source: Str) -> List<Text> { read_page(source).blocks.map(block => block.text()) }

test "lists restart, carry on and count down" {
  expect markers("<ol><li><li></ol><ol><li></ol><ol start=' 7th'><li><li value=2><li></ol>")
    == "1 2 1 7 2 3"
  expect markers("<ol reversed type=I><li><li><ol><li></ol><li type=a></ol>") == "III II >1 a"
  expect markers("<ol start=x><li><li value=99999999999999999999><li value=-1></ol>") == "1 2 -1"
}

test "each kind of marker is the browser's" {
  (attribute, expected) = each(
    ("type=1", "4"),
    ("type=a", "d"),
    ("type=A", "D"),
    ("type=i", "iv"),
    ("type=I", "IV"),
    ("style=list-style:decimal-leading-zero", "04"),
    ("style=list-style:lower-alpha", "d"),
    ("style=list-style:lower-latin", "d"),
    ("style=list-style:upper-alpha", "D"),
    ("style=list-style:upper-latin", "D"),
    ("style=list-style:lower-roman", "iv"),
    ("style=list-style:upper-roman", "IV"),
    ("style=list-style:square", ""),
    ("style=list-style:inside", ""),
  )
  expect markers("<ol start=4 {attribute}><li></ol>") == expected
  expect markers("<ol type=A><li><ol style=list-style:inherit><li></ol></ol>") == "A >A"
  expect markers("<ol><li></li><div style=display:list-item></div><li></ol>") == "1 2 3"
}

test "an item that isn't displayed takes no number" {
  expect markers("<ol reversed><li><li hidden><li style='display:none'><ol><li></ol><li></ol>")
    == "2 1"
  expect markers("<ol><li><li class=old><li></ol><style>.old \{ display: block }</style>") == "1 2"
  expect markers("<ol><li><!-- <li> --><template><li></template><script>'<li>'</script><li></ol>")
    == "1 2"
}

test "an item with no marker, or that's struck out, still takes a number" {
  expect markers("<ol><li><li style='list-style:none'><li><del>a</del><li></ol>") == "1 3 4"
}

test "bullets aren't steps" {
  expect markers(
    "<ol><li><ul><li><li></ul><li></ol><ul start=5 style='list-style:decimal'><li></ul>"
  ) == "1 2 1"
}

test "tags that are missing or stray are repaired as in a browser" {
  expect markers("<ol><li><p><b>a<li></b></div><div><li></ol>") == "1 2 3"
  expect markers("<ol><li></li><ol><li></li></ol><li></li></ol>") == "1 >1 2"
  expect markers("<div><ol><li></div><ol><li></ol>") == "1 1"
  expect markers("<ol><li><table><td></ol></li><td></table><li></ol>") == "1 2"
  expect markers("<p hidden>a<ol><li hidden>b<li/>c</ol>") == "1"
}

test "numbers that the page draws itself are guessed, and noted" {
  source =
    `<style>ol{list-style:none} li:before{content:counter(k)}</style>` + "\n<ol start=4><li></ol>"
  expect markers(source) == "4" and read_page(source).uncertain_line == 2
  expect read_page("<ol><li></ol>").uncertain_line is none
}

test "a rule that a browser applies isn't dropped" {
  css = each(`<!-- ol { list-style: lower-alpha } -->`, `body > ol { list-style: lower-alpha }`)
  expect markers("<style>{css}</style><ol><li></ol>") == "a"
  expect markers(`<template><style>ol { list-style: none }</style></template><ol><li></ol>`) == "1"
  expect markers("<ol><li><li style=display:revert><li></ol>") == "1 2 3"
  expect read_page(
    `<style>ol { ol { list-style: lower-alpha } }</style><ol><li><ol><li>`
  ).uncertain_line == 1
}

// Places where a browser may apply a rule. `is_understood` says that there should be no warning.
table Surrounding | head: Str                        | tail: Str | is_understood: Bool {
  alone           | ""                               | ""        | true
  html_comment    | "<!--\n"                         | "\n-->"   | true
  after_others    | `@import "a"; @font-face { src: url(a;b) } @keyframes a { to { top: 0 } }` | "" | true
  after_nesting   | `p { b { color: red } top: 0 }`  | ""        | true
  on_screen       | "@media screen \{"               | "}"       | true
  when_wide       | "@media (min-width: 1px) \{"     | "}"       | false
  container       | "@container (min-width: 1px) \{" | "}"       | false
  scope           | "@scope (html) \{"               | "}"       | false
  layer           | "@layer base \{"                 | "}"       | false
  nested          | "html \{ color: red;"            | "}"       | false
}

test "wherever a rule is, it sets the numbers or there's a warning, and it can show text" {
  around = each(Surrounding.all)
  selector = each(".x", "body .x", "body > .x", "html body .x")
  body = each("", "<body>", "<html><head><title>a</title><body>")
  others = each("", "color: red;", `b { color: red }`)
  sheet = "<style>{around.head}{selector} \{ {others} @ }{around.tail}</style>"

  page = read_page("{body}{sheet.replace("@ ", "list-style: upper-roman ")}<ol class=x><li></ol>")
  expect (page.uncertain_line is none) == around.is_understood
  expect not around.is_understood
    or (page.blocks[0].kind is :step(number) and number.marker() == "I")

  hiding = `<style>.x { display: none }</style>`
  expect texts("{body}{hiding}{sheet.replace("@ ", "display: block ")}<p class=x>a") == ["a"]
}

test "a rule that isn't understood doesn't show what it couldn't" {
  css = each(
    `[class^=icon] { display: block }`,
    `p:hover { display: block }`,
    `@media print { .x { display: block } }`,
  )
  expect texts("<style>.x.x \{ display: none } {css}</style><p class=x>a<script>b</script>") == []
}

test "a tab that the reader can open is read" {
  expect texts(
    `<style>.tab { display: none } :checked + .tab { display: block }</style><p class=tab>a`
  ) == ["a"]
}

test "items that draw their own numbers are steps, whatever their display" {
  css = `li { display: flex } li:before { content: counter(k) }`
  expect markers("<style>{css}</style><ol><li><li></ol>") == "1 2"
}

test "text is split where the reader sees a new block" {
  expect texts(
    "<title>t</title><h1>A</h1>b<i>c</i> <s>d</s><p>e<table><tr><td>f<td>g<tr><td>h</table>"
  ) == ["A", "bc", "e", "f : g", "h"]
}

test "spans know their line, and whether they're code or a link" {
  expect read_page("<p>a\n<code>b<b>c</b></code><a href='#x'>d</a>").blocks[0].spans == [
    Span { text: "a ", line: 1 },
    Span { text: "bc", line: 2, is_code: true },
    Span { text: "d", line: 2, link: "#x" },
  ]
}

test "an anchor belongs to its block, or else to the next" {
  page = read_page("<p>a<i id=in></i></p><a name=before></a><ol><li id=item><li id=in></ol>")
  expect page.anchors == Map.of_pairs([("in", 0), ("before", 1), ("item", 1)])
}

table Piece      | html: Str {
  list           | "<ol>"
  list_end       | "</ol>"
  bullets        | "<ul>"
  item           | "<li>"
  hidden_item    | "<li hidden>"
  item_end       | "</li>"
  cell           | "<table><td>"
  row            | "<tr>"
  table_end      | "</table>"
  heading        | "<h2>"
  code           | "<pre>"
  line_break     | "<br>"
  link           | "<a id=a href=#a>"
  navigation     | "<nav>"
  navigation_end | "</nav>"
  line           | "<div>"
  line_number    | "<b class=ln>1"
  text           | "é\n"
}

test "any mix of tags can be read" (pieces: List<Piece>) {
  page = read_page(pieces.map(piece => piece.html).join(""))
  expect page.anchors.all((_, block) => block <= page.blocks.size)
}
