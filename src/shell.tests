import ./helpers { check_steps, count_paused, pause }

test "an undo that a script may not run doesn't count" {
  script =
    each("check ||\n  resume a", "check || \{\n  page\n  resume a\n}", "-- resume a;\nSELECT 1;")
  expect count_paused(check_steps([pause, "<pre>{script}</pre>"])) == 1
}

test "an undo that a script always runs does count" {
  script = each(
    "# See if it's up\nresume a",
    "if check; then page; fi\nresume a",
    "resume a --dry-run=none",
  )
  expect check_steps([pause, "<pre>{script}</pre>"]) == []
}

// Lines that are complete in themselves, so they have no say in whether the next one is run.
table Line    | code: Str {
  command     | "ls"
  comment     | "# page if it's down || in case of doubt"
  remark      | "ls  # only if it's up"
  closed_if   | "if check; then\n  page\nelse\n  wait\nfi"
  closed_case | "case $x in\n  a) page;;\nesac"
  fallback    | "check || page"
  fallbacks   | "check || \{\n  page\n  exit\n}"
  message     | "echo ready"
  sql         | "drop table if exists t;"
  sql_comment | "-- see if it's up"
}

// What a command is inside. Whole lines can come between `head` and it only if `has_body`.
table Setting    | head: Str                     | tail: Str           | has_body: Bool | always_runs: Bool {
  alone          | ""                            | ""                  | true           | true
  after_and      | "cd /srv &&\n"                | ""                  | false          | true
  in_group       | "\{\n"                        | "\n}"               | true           | true
  in_loop        | "for x in a b; do\n"          | "\ndone"            | true           | true
  for_real       | ""                            | " --dry-run=false"  | true           | true
  in_if          | "if check; then\n"            | "\nfi"              | true           | false
  in_else        | "if check\nthen page\nelse\n" | "\nfi"              | true           | false
  in_case        | "case $x in\na)\n"            | ";;\nesac"          | true           | false
  after_or       | "check || "                   | ""                  | false          | false
  below_or       | "check ||  # it's down\n"     | ""                  | false          | false
  in_or_group    | "check || \{\n"               | "\n}"               | true           | false
  in_or_subshell | "check || (page; "            | ")"                 | false          | false
  commented      | "ls\n# "                      | ""                  | false          | false
  sql_commented  | "-- "                         | ";"                 | false          | false
  rehearsed      | ""                            | " --dry-run=client" | true           | false
}

test "an undo in a script counts exactly when the script always runs it" (
  above: List<Line>,
  setting: Setting,
  inside: List<Line>,
) {
  body = if setting.has_body { inside.map(line => "{line.code}\n").join("") } else { "" }
  script =
    above.map(line => "{line.code}\n").join("") + "{setting.head}{body}resume a{setting.tail}"
  expect check_steps([pause, "<pre>{script}</pre>"]).is_empty() == setting.always_runs
}
