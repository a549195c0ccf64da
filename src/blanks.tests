import ./helpers { check_steps }

// The ways to write what a reader fills in, and how a report shows them.
table Blank  | written: Str  | shown: Str {
  angle      | "&lt;@>"      | "<@>"
  square     | "[@]"         | "[@]"
  braces     | `{{ @ }}`     | `{{ @ }}`
  command    | "$(@)"        | "$(@)"
  backquoted | "`@`"         | "`@`"
  double     | `"@"`         | "@"
  single     | "'@'"         | "@"
  curly      | "“@”"         | "@"
  quoted     | `"$(@)"`      | "$(@)"
  in_word    | "pool/&lt;@>" | "pool/<@>"
  suffixed   | "[@].prod"    | "[@].prod"
  twice      | "[a b]-$(@)"  | "[a b]-$(@)"
}

table Filler | text: Str {
  old_word   | "old"
  node       | "node"
  keyword    | "tool"
  option     | "x -f"
  number     | "2 x"
  piped      | "a | b"
  listed     | "a, b"
  joined     | "a & b"
  remark     | "(the first) one"
  nested     | "$(ls [a b])"
}

// Where the blank is in a command, whose verb is the #.
table Usage | pattern: Str        | written: Str           | shown: Str {
  last      | `# {x}`             | "# @"                  | "# @"
  repeated  | `# {x...}`          | "# @"                  | "# @"
  first     | `tool {x} #`        | "tool @ #"             | "tool @ #"
  flagged   | `# {x}`             | "# -q @"               | "# -q @"
  option    | `# --on={x}`        | "# --on=@"             | "# --on=@"
  spaced    | `# --on={x} --to=0` | "# --on @ --to=0"      | "# --on @ --to=0"
  remote    | `ssh {host} # {x}`  | "ssh &lt;db host> # @" | "ssh <db host> # @"
}

type Fillers = List<Filler> where 1 <= it.size <= 6

fn words_of(fillers: [Filler]) -> Text { fillers.map(filler => filler.text).join(" ") }

test "an undo ends a pause only of the same blank, and a report quotes all of it" (
  blank: Blank,
  usage: Usage,
  common: Fillers,
  ends: (Filler, Filler),
  in_code: (Bool, Bool),
) {
  (held, freed) = (words_of(common + [ends.0]), words_of(common + [ends.1]))
  steps = [("hold", held, in_code.0), ("free", freed, in_code.1)].map(((verb, words, is_code)) => {
    command = usage.written.replace("#", verb).replace("@", blank.written.replace("@", words))
    if is_code { "Run <code>{command}</code>." } else { "Run {command}." }
  })

  declared = "{usage.pattern.replace("#", "hold")} => {usage.pattern.replace("#", "free")}"
  shown = usage.shown.replace("#", "hold").replace("@", blank.shown.replace("@", held))
  found = check_steps(steps.map(step => step[..]), declared)
  expect found.any(line => line.contains("step 1: still paused: \"{shown}\" is")) == (held != freed)
}
