// These tests call the real Python, in its sandbox.

fn outline(source: Str) -> Text {
  HtmlParser.tokenize(source)
    .map(token => match token {
      :start(tag) => "<{tag.name}>"
      :end(tag) => "</{tag.name}>"
      :characters(characters) => characters.text
    })
    .join("")
}

test "tags have their attributes and their line" {
  [_, :start(tag)] = HtmlParser.tokenize("\r\n\r<OL Start=3 reversed start=9>") else panic("a tag")
  expect tag.name == "ol" and tag.line == 3
  expect tag.get("start") == "3" and tag.get("reversed") == "" and tag.get("type") is none
}

test "character references are decoded" {
  expect outline("a &amp;&amp; b&nbsp;&#xd800;") == "a && b\u{a0}\u{fffd}"
}

test "comments end where they do in a browser" {
  expect outline("a<!-->b<!-- <li> --!>c<!-- -- > <li> -->d<!-- <li>e") == "abcd"
  expect outline("<![if !lists]>a<![endif]><![odd[ x ]]>b") == "ab"
}

test "a slash doesn't close an item" { expect outline("<li/>a<svg/>") == "<li>a<svg></svg>" }

test "any text can be split" (source: Text) { _ = HtmlParser.tokenize(source) }
