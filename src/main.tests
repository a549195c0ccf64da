// These tests run the real main, and the real Python, on a simulated machine. Those here are about
// the command line and the files that it names. The others are in command/, and share these
// helpers.
import server/scenarios { CommandResult, run_command, write_file }

pub fn with_tool(scene: fn()) { scenarios.run(main, autostart: false, scene) }

pub const mute_pair = `alertctl mute {service} => alertctl unmute {service}`
pub const mute = "Run <code>alertctl mute orders</code>."
pub const unmute = "Run <code>alertctl unmute orders</code>."
pub const host_list = "db1.example.com retired db3.example.com\ndb3.example.com active\n"
pub const kubectl_pairs = """
  kubectl scale \{d} --replicas=0 => kubectl scale \{d} --replicas=\{n}
  kubectl drain \{node} => kubectl uncordon \{node}
  """

pub fn text_of(lines: [Str]) -> Text { "{lines.join("\n")}\n" }

// Its first step is on its third line.
pub fn procedure(title: Str, steps: [Str]) -> Text {
  "<h1>{title}</h1>\n<ol>\n{steps.map(step => "<li>{step}</li>\n").join("")}</ol>"
}

// Runs the tool with these two lists, on files that have been written.
pub fn check_files(files: Str, pairs: Str = mute_pair, hosts: Str = "") -> CommandResult {
  write_file("pairs.txt", pairs)
  write_file("hosts.txt", hosts)
  run_command("--pairs pairs.txt --hosts hosts.txt {files}")
}

// The same for one page, which is named a.html.
pub fn check(page: Str, pairs: Str = mute_pair, hosts: Str = "") -> CommandResult {
  write_file("a.html", page)
  check_files("a.html", pairs, hosts)
}

pub fn report_of(lines: [Str]) -> CommandResult {
  CommandResult { exit_code: 1, stdout: text_of(lines) }
}

pub fn clean(steps: Size) -> CommandResult {
  CommandResult { stdout: "0 problems in {steps} steps\n" }
}

test "steps are listed with the browser's numbers" with scenarios {
  with_tool(() => {
    write_file(
      "a.html",
      "<h1>Drain</h1>\n<ol start=4><li>Look.\n<ol type=a><li>Wait\x1b[2J.</ol></ol>",
    )
    expect run_command("--steps a.html") == CommandResult {
      stdout: "a.html:2: Drain, step 4: Look.\na.html:3: Drain, step 4.a: Wait\u{fffd}[2J.\n",
    }
  })
}

test "the listed numbers follow start, value, reversed, hidden items and CSS" with scenarios {
  page = text_of([
    `<style>ol ol { list-style: lower-roman }</style>`,
    "<h1>Drain</h1>",
    `<ol start="4">`,
    "<li>Look.</li>",
    "<li hidden>Gone.</li>",
    "<li>Wait.",
    "<ol><li>Count.</li>",
    "<li>Count again.</li></ol></li>",
    `<li value="9">Page.</li>`,
    "</ol>",
    "<ol reversed>",
    "<li>Cordon.</li>",
    "<li>Evict.</li>",
    "</ol>",
  ])
  listed = text_of([
    "a.html:4: Drain, step 4: Look.",
    "a.html:6: Drain, step 5: Wait.",
    "a.html:7: Drain, step 5.i: Count.",
    "a.html:8: Drain, step 5.ii: Count again.",
    "a.html:9: Drain, step 9: Page.",
    "a.html:12: Drain (list 2), step 2: Cordon.",
    "a.html:13: Drain (list 2), step 1: Evict.",
  ])
  with_tool(() => {
    write_file("a.html", page)
    expect run_command("--steps a.html") == CommandResult { stdout: listed }
  })
}

test "a page is read in the encoding that it declares" with scenarios {
  with_tool(() => {
    write_file("a.html", concat(["<meta charset=windows-1252><ol><li>Caf", [0xe9]]))
    expect run_command("--steps a.html").stdout == "a.html:1: (untitled), step 1: Café\n"
  })
}

test "a runbook that can't be read is an error" with scenarios {
  with_tool(() => {
    write_file("bad.html", concat(["<ol><li>", [0xe9]]))
    expect run_command("bad.html") == CommandResult {
      exit_code: 2,
      stderr: "runbook-check: bad.html: it isn't valid in the encoding that it declares, or else in UTF-8\n",
    }

    expect run_command("x")
      == CommandResult { exit_code: 2, stderr: "runbook-check: x: no such file or folder\n" }
    expect run_command("").exit_code == 2
  })
}

test "numbers that may not be the browser's get a warning" with scenarios {
  with_tool(() => {
    write_file("a.html", "<ol style='list-style: lower-greek'><li>Look.")
    expect run_command("a.html").stderr
      .starts_with("runbook-check: warning: a.html:1: this list has CSS")
  })
}

test "the exit code says whether there are problems" with scenarios {
  with_tool(() => {
    write_file("good.html", "<ol><li>Look.</ol>")
    write_file("bad.html", "<ol><li>Go to step 2.</ol>")
    write_file("none.html", "<p>Look.")
    expect run_command("good.html") == CommandResult { stdout: "0 problems in 1 step\n" }
    expect run_command("good.html bad.html").exit_code == 1
    expect run_command("good.html missing.html").exit_code == 2
    expect run_command("none.html").exit_code == 2
  })
}

test "nothing is reported if any file can't be read" with scenarios {
  (before, after) =
    each(("", " a.html"), ("a.html ", ""), ("--hosts ", " a.html"), ("--pairs ", " a.html"))
  unreadable = each("missing", "folder", "latin1")
  with_tool(() => {
    write_file("a.html", "<ol><li>Look.</ol>")
    write_file("folder/a.txt", "<ol><li>Look.</ol>")
    write_file("latin1", concat(["# Caf", [0xe9]]))
    ended = run_command("{before}{unreadable}{after}")
    expect ended.exit_code == 2 and ended.stdout == ""
    expect ended.stderr.starts_with("runbook-check: {unreadable}: ")
  })
}

test "pairs come from a file, and a mistake in it is an error" with scenarios {
  with_tool(() => {
    write_file("a.html", "<ol><li>Run <code>mute</code>.</ol>")
    write_file("pairs", "mute => unmute\n")
    write_file("bad", "mute => unmute\ndrain\n")
    expect run_command("--pairs pairs a.html").stdout.contains("still paused")
    expect run_command("--pairs bad a.html")
      == CommandResult { exit_code: 2, stderr: "runbook-check: bad:2: expected PAUSE => UNDO\n" }
  })
}

test "hosts come from a file" with scenarios {
  with_tool(() => {
    write_file("a.html", "<ol><li>Log in to db1.</ol>")
    write_file("hosts", "db1 retired\n")
    expect run_command("--hosts hosts a.html") == CommandResult {
      exit_code: 1,
      stdout: "a.html:1: (untitled), step 1: retired host: db1\n  path: (untitled): 1\n1 problem in 1 step\n",
    }

    expect run_command("--hosts missing a.html").exit_code == 2
  })
}

test "a list with CR line ends is read past its first comment" with scenarios {
  with_tool(() => {
    expect check(procedure("Patch", [mute]), pairs: "# Pairs\r{mute_pair}\r").stdout
      .contains("still paused")
    expect check(procedure("Patch", ["Ask db1."]), hosts: "# Hosts\rdb1 retired\r").stdout
      .contains("retired")
  })
}

test "a pair whose halves share no placeholder is refused" with scenarios {
  declared = "{kubectl_pairs}\n" + `alertctl mute {svc} => alertctl unmute {service}`
  with_tool(() => {
    ended = check(procedure("Patch", [mute, "Run <code>alertctl unmute billing</code>."]), declared)
    expect ended.exit_code == 2 and ended.stdout == ""
    expect ended.stderr.starts_with("runbook-check: pairs.txt:3: ")
  })
}
