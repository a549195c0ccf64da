table Line | text: Str {
  blank    | ""
  comment  | "# Hosts"
  entry    | "db1 retired"
}

table LineEnd | text: Str {
  lf          | "\n"
  cr_lf       | "\r\n"
  cr          | "\r"
}

test "every entry is read, with its line's number, however the lines end" (
  lines: List<(Line, LineEnd)>,
) {
  // The space keeps a CR from joining the LF of a blank line below it.
  source = lines.map(((line, end)) => " {line.text}{end.text}").join("")
  var expected = List<Entry>()
  for at, (line, _) in lines {
    if line == :entry { expected.push(Entry { line: at + 1, text: line.text }) }
  }

  expect entries(source) == expected
}
