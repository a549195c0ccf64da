// These tests run the real main, and the real Python, on a simulated machine.
import random
import server/scenarios { CommandResult, main_host, run_command, write_file }
import ./drawn { Drawn, Spelling, Style }
import ./printed { expect_true_report }

fn with_tool(scene: fn()) { scenarios.run(main, autostart: false, scene) }

const mute_pair = `alertctl mute {service} => alertctl unmute {service}`
const mute = "Run <code>alertctl mute orders</code>."
const unmute = "Run <code>alertctl unmute orders</code>."
const host_list = "db1.example.com retired db3.example.com\ndb3.example.com active\n"

fn text_of(lines: [Str]) -> Text { "{lines.join("\n")}\n" }

// Its first step is on its third line.
fn procedure(title: Str, steps: [Str]) -> Text {
  "<h1>{title}</h1>\n<ol>\n{steps.map(step => "<li>{step}</li>\n").join("")}</ol>"
}

// Runs the tool with these two lists, on files that have been written.
fn check_files(files: Str, pairs: Str = mute_pair, hosts: Str = "") -> CommandResult {
  write_file("pairs.txt", pairs)
  write_file("hosts.txt", hosts)
  run_command("--pairs pairs.txt --hosts hosts.txt {files}")
}

// The same for one page, which is named a.html.
fn check(page: Str, pairs: Str = mute_pair, hosts: Str = "") -> CommandResult {
  write_file("a.html", page)
  check_files("a.html", pairs, hosts)
}

fn report_of(lines: [Str]) -> CommandResult {
  CommandResult { exit_code: 1, stdout: text_of(lines) }
}

fn clean(steps: Size) -> CommandResult { CommandResult { stdout: "0 problems in {steps} steps\n" } }

test "steps are listed with the browser's numbers" with scenarios {
  with_tool(() => {
    write_file(
      "a.html",
      "<h1>Drain</h1>\n<ol start=4><li>Look.\n<ol type=a><li>Wait\x1b[2J.</ol></ol>",
    )
    expect run_command("--steps a.html") == CommandResult {
      stdout: "a.html:2: Drain, step 4: Look.\na.html:3: Drain, step 4.a: Wait\u{fffd}[2J.\n",
    }
  })
}

test "a page is read in the encoding that it declares" with scenarios {
  with_tool(() => {
    write_file("a.html", concat(["<meta charset=windows-1252><ol><li>Caf", [0xe9]]))
    expect run_command("--steps a.html").stdout == "a.html:1: (untitled), step 1: Café\n"
  })
}

test "a runbook that can't be read is an error" with scenarios {
  with_tool(() => {
    write_file("bad.html", concat(["<ol><li>", [0xe9]]))
    expect run_command("bad.html") == CommandResult {
      exit_code: 2,
      stderr: "runbook-check: bad.html: it isn't valid in the encoding that it declares, or else in UTF-8\n",
    }

    expect run_command("x")
      == CommandResult { exit_code: 2, stderr: "runbook-check: x: no such file or folder\n" }
    expect run_command("").exit_code == 2
  })
}

test "numbers that may not be the browser's get a warning" with scenarios {
  with_tool(() => {
    write_file("a.html", "<ol style='list-style: lower-greek'><li>Look.")
    expect run_command("a.html").stderr
      .starts_with("runbook-check: warning: a.html:1: this list has CSS")
  })
}

test "the exit code says whether there are problems" with scenarios {
  with_tool(() => {
    write_file("good.html", "<ol><li>Look.</ol>")
    write_file("bad.html", "<ol><li>Go to step 2.</ol>")
    write_file("none.html", "<p>Look.")
    expect run_command("good.html") == CommandResult { stdout: "0 problems in 1 step\n" }
    expect run_command("good.html bad.html").exit_code == 1
    expect run_command("good.html missing.html").exit_code == 2
    expect run_command("none.html").exit_code == 2
  })
}

test "nothing is reported if any file can't be read" with scenarios {
  (before, after) =
    each(("", " a.html"), ("a.html ", ""), ("--hosts ", " a.html"), ("--pairs ", " a.html"))
  unreadable = each("missing", "folder", "latin1")
  with_tool(() => {
    write_file("a.html", "<ol><li>Look.</ol>")
    write_file("folder/a.txt", "<ol><li>Look.</ol>")
    write_file("latin1", concat(["# Caf", [0xe9]]))
    ended = run_command("{before}{unreadable}{after}")
    expect ended.exit_code == 2 and ended.stdout == ""
    expect ended.stderr.starts_with("runbook-check: {unreadable}: ")
  })
}

test "pairs come from a file, and a mistake in it is an error" with scenarios {
  with_tool(() => {
    write_file("a.html", "<ol><li>Run <code>mute</code>.</ol>")
    write_file("pairs", "mute => unmute\n")
    write_file("bad", "mute => unmute\ndrain\n")
    expect run_command("--pairs pairs a.html").stdout.contains("still paused")
    expect run_command("--pairs bad a.html")
      == CommandResult { exit_code: 2, stderr: "runbook-check: bad:2: expected PAUSE => UNDO\n" }
  })
}

test "hosts come from a file" with scenarios {
  with_tool(() => {
    write_file("a.html", "<ol><li>Log in to db1.</ol>")
    write_file("hosts", "db1 retired\n")
    expect run_command("--hosts hosts a.html") == CommandResult {
      exit_code: 1,
      stdout: "a.html:1: (untitled), step 1: retired host: db1\n  path: (untitled): 1\n1 problem in 1 step\n",
    }

    expect run_command("--hosts missing a.html").exit_code == 2
  })
}

test "a link is followed into another runbook, if that's being checked too" with scenarios {
  with_tool(() => {
    write_file("pairs", "mute => unmute")
    write_file(
      "db/a.html",
      "<h1>A</h1><ol><li>Run mute.<li>Continue with <a href='../b%201.html#s'>B</a>.",
    )
    write_file(
      "b 1.html",
      "<h1>B</h1><ol><li>Stop if it's up.<li id=s>Run unmute.<li>Go to step 9.",
    )
    expect run_command("--pairs pairs db/a.html").stdout.contains("still paused")
    expect run_command("--pairs pairs db/a.html './b 1.html'").stdout == """
      ./b 1.html:1: B, step 3: dead end: "Go to step 9" names a step that isn't there
        path: B: 1 → 2 → 3 → "Go to step 9"
      1 problem in 5 steps

      """
  })
}

test "a runbook that's empty has no step to go to" with scenarios {
  with_tool(() => {
    write_file("a.html", "<ol><li>Go to step 2 of <a href=b.html>B</a>.")
    write_file("b.html", "")
    expect run_command("a.html b.html").stdout.contains("names a step that isn't there")
  })
}

test "a path names each runbook that it enters" with scenarios {
  with_tool(() => {
    write_file("pairs", "mute => unmute")
    write_file("a.html", "<h1>A</h1><ol><li>Run mute.<li>Go to step 2 of <a href=b.html>B</a>.")
    write_file("b.html", "<h1>B</h1><ol><li>Run unmute.<li>Look.")
    expect run_command("--pairs pairs a.html b.html").stdout == """
      a.html:1: A, step 1: still paused: "mute" is still in effect at the ending in B, step 2 (b.html, line 1)
        path: A: 1 → "mute" → 2 → "Go to step 2 of B" → B in b.html: 2 → end
      1 problem in 4 steps

      """
  })
}

fn run_drawn(drawn: Drawn, style: Style = :lists) -> CommandResult {
  pages = drawn.pages(style)
  for file, html in pages { write_file(file, html) }
  check_files(pages.keys().join(" "), `pause {name} => undo {name}`, "db1 retired")
}

fn check_drawn(drawn: Drawn) {
  ended = run_drawn(drawn)
  expect ended.stderr == ""
  expect_true_report(drawn, ended.stdout, ended.exit_code)
}

test "the report says just what simulated readers meet, by paths that they can follow" (seed: u32)
    with scenarios {
  with_tool(() => for round in 0..5 { check_drawn(Drawn.new(Int(seed) * 5 + round)) })
}

test "it says just that of runbooks with phases too" (seed: u32) with scenarios {
  set_time_limit(120s)
  with_tool(
    () => for round in 0..5 {
      check_drawn(Drawn.new(Int(seed) * 5 + round, has_phases: true))
    }
  )
}

test "it says just that when titles come before their steps" (seed: u32, has_phases: Bool)
    with scenarios {
  set_time_limit(120s)
  drawn = Drawn.new(Int(seed), has_phases)
  with_tool(() => for spelling in Spelling.all[1..] { check_drawn(Drawn { ..drawn, spelling }) })
}

test "typed steps get the report that the same steps get in a list" (seed: u32, has_phases: Bool)
    with scenarios {
  drawn = Drawn.new(Int(seed), has_phases)
  with_tool(() => {
    listed = run_drawn(drawn)
    for style in Style.all[1..] { expect run_drawn(drawn, style) == listed }
  })
}

const kubectl_pairs = """
  kubectl scale \{d} --replicas=0 => kubectl scale \{d} --replicas=\{n}
  kubectl drain \{node} => kubectl uncordon \{node}
  """

test "a pause is reported when its option comes first" with scenarios {
  steps: List<Str> = [
    "Run <code>kubectl scale --replicas=0 deployment/api</code>.",
    "If the queue is empty, go to step 4.",
    "Run <code>kubectl scale --replicas=3 deployment/api</code>.",
    "Close the ticket.",
  ]
  with_tool(() => {
    expect check(procedure("Drain", steps), kubectl_pairs) == report_of([
      `a.html:3: Drain, step 1: still paused: "kubectl scale --replicas=0 deployment/api" is still in effect at the ending in Drain, step 4 (line 6)`,
      `  path: Drain: 1 → "kubectl scale --replicas=0 deployment/api" → 2 → "go to step 4" → 4 → end`,
      `  misses: "kubectl scale --replicas=3 deployment/api" in Drain, step 3 (line 5)`,
      "1 problem in 4 steps",
    ])
  })
}

test "a pause is reported when its option has a space before the value" with scenarios {
  steps: List<Str> = [
    "Run <code>kubectl scale deployment/api --replicas 0</code>.",
    "Run <code>kubectl scale --replicas 3 deployment/web</code>.",
  ]
  with_tool(() => {
    expect check(procedure("Drain", steps), kubectl_pairs) == report_of([
      `a.html:3: Drain, step 1: still paused: "kubectl scale deployment/api --replicas 0" is still in effect at the ending in Drain, step 2 (line 4)`,
      `  path: Drain: 1 → "kubectl scale deployment/api --replicas 0" → 2 → end`,
      "1 problem in 2 steps",
    ])
  })
}

test "an option that the pair names tells two pauses apart" with scenarios {
  declared = `kubectl scale {d} -n={ns} --replicas=0 => kubectl scale {d} -n={ns} --replicas={n}`
  steps: List<Str> = [
    "Run <code>kubectl -n prod scale deployment/api --replicas=0</code>.",
    "Run <code>kubectl scale deployment/api --replicas=3 -n staging</code>.",
  ]
  with_tool(() => {
    expect check(procedure("Drain", steps), declared) == report_of([
      `a.html:3: Drain, step 1: still paused: "kubectl -n prod scale deployment/api --replicas=0" is still in effect at the ending in Drain, step 2 (line 4)`,
      `  path: Drain: 1 → "kubectl -n prod scale deployment/api --replicas=0" → 2 → end`,
      "1 problem in 2 steps",
    ])
  })
}

test "another option's value doesn't make two pauses the same" with scenarios {
  steps: List<Str> = [
    "Run <code>kubectl scale -n prod deployment/api --replicas=0</code>.",
    "Run <code>kubectl scale -n prod deployment/web --replicas=3</code>.",
  ]
  with_tool(() => {
    expect check(procedure("Drain", steps), kubectl_pairs) == report_of([
      `a.html:3: Drain, step 1: still paused: "kubectl scale -n prod deployment/api --replicas=0" is still in effect at the ending in Drain, step 2 (line 4)`,
      `  path: Drain: 1 → "kubectl scale -n prod deployment/api --replicas=0" → 2 → end`,
      "1 problem in 2 steps",
    ])
  })
}

test "another option's value doesn't part a pause from its undo" with scenarios {
  (pause, undo) = each(
    ("kubectl drain --timeout 60s node1", "kubectl uncordon node1"),
    (
      "kubectl scale deployment/api --replicas=0",
      "kubectl scale --replicas 3 -n prod deployment/api",
    ),
  )
  page = procedure("Drain", ["Run <code>{pause}</code>.", "Run <code>{undo}</code>."])
  with_tool(() => { expect check(page, kubectl_pairs) == clean(steps: 2) })
}

test "the word after an option is used if there's no other" with scenarios {
  steps: List<Str> = [
    "Run <code>kubectl drain --ignore-daemonsets node1 &gt; drain.log</code>.",
    "Run <code>kubectl drain --force node2 --timeout 60s</code>.",
    "Run kubectl drain --force node3 and wait.",
    "Run <code>kubectl uncordon node1; kubectl uncordon node3</code>.",
  ]
  with_tool(() => {
    expect check(procedure("Drain", steps), kubectl_pairs) == report_of([
      `a.html:4: Drain, step 2: still paused: "kubectl drain --force node2" is still in effect at the ending in Drain, step 4 (line 6)`,
      `  path: Drain: 1 → 2 → "kubectl drain --force node2" → 3 → 4 → end`,
      "1 problem in 4 steps",
    ])
  })
}

test "a placeholder that repeats takes the word after an option" with scenarios {
  steps: List<Str> = [
    "Run <code>systemctl stop --no-block api worker</code>.",
    "Run <code>systemctl start worker</code>.",
  ]
  with_tool(() => {
    expect check(procedure("Drain", steps), `systemctl stop {unit...} => systemctl start {unit...}`)
      == report_of([
        `a.html:3: Drain, step 1: still paused: "systemctl stop --no-block api" is still in effect at the ending in Drain, step 2 (line 4)`,
        `  path: Drain: 1 → "systemctl stop --no-block api" → 2 → end`,
        "1 problem in 2 steps",
      ])
  })
}

test "a list with CR line ends is read past its first comment" with scenarios {
  with_tool(() => {
    expect check(procedure("Patch", [mute]), pairs: "# Pairs\r{mute_pair}\r").stdout
      .contains("still paused")
    expect check(procedure("Patch", ["Ask db1."]), hosts: "# Hosts\rdb1 retired\r").stdout
      .contains("retired")
  })
}

test "a pair whose halves share no placeholder is refused" with scenarios {
  declared = "{kubectl_pairs}\n" + `alertctl mute {svc} => alertctl unmute {service}`
  with_tool(() => {
    ended = check(procedure("Patch", [mute, "Run <code>alertctl unmute billing</code>."]), declared)
    expect ended.exit_code == 2 and ended.stdout == ""
    expect ended.stderr.starts_with("runbook-check: pairs.txt:3: ")
  })
}

test "skipping the rest of the procedure is an ending" with scenarios {
  with_tool(() => {
    expect check(procedure("Patch", [
      mute,
      "If it is healthy, skip the rest of the procedure.",
      unmute,
    ]))
      == report_of([
        `a.html:3: Patch, step 1: still paused: "alertctl mute orders" is still in effect at the ending in Patch, step 2 (line 4)`,
        `  path: Patch: 1 → "alertctl mute orders" → 2 → "skip the rest of the procedure"`,
        `  misses: "alertctl unmute orders" in Patch, step 3 (line 5)`,
        "1 problem in 3 steps",
      ])
  })
}

test "an undo after \"Optional.\" doesn't count" with scenarios {
  with_tool(() => {
    expect check(procedure("Patch", [mute, "Optional. {unmute}", "Close the incident."]))
      == report_of([
        `a.html:3: Patch, step 1: still paused: "alertctl mute orders" is still in effect at the ending in Patch, step 3 (line 5)`,
        `  path: Patch: 1 → "alertctl mute orders" → 2 → 3 → end`,
        `  misses: "alertctl unmute orders" in Patch, step 2 (line 4)`,
        "1 problem in 3 steps",
      ])
  })
}

test "plain English isn't taken for a step or an ending" with scenarios {
  step = each("Apply the patches one step a time.", "Stop and drain the node.", "Stop and mask it.")
  with_tool(() => {
    expect check(procedure("Patch", [mute, step, unmute])) == clean(steps: 3)
  })
}

const repeats_refusal = CommandResult {
  exit_code: 2,
  stderr: "runbook-check: there are too many repeats inside one another to follow them all\n",
}

test "a runbook with too many repeats inside one another is refused" with scenarios {
  repeats = List.filled(9, "If needed, repeat steps 1 to 10."[..])
  with_tool(() => {
    expect check(procedure("Patch", ["Look at the graphs."] + repeats + ["Close the incident."]))
      == repeats_refusal
  })
}

test "however many repeats there are, a pause that's left in effect isn't clean" with scenarios {
  set_time_limit(120s)
  tangled = each(0, 3, 6, 7, 12)

  // Each of these steps repeats the one before it, and each is undone straight away but the last.
  // So only a reader who follows all of them, one inside another, ends with the pause in effect.
  var steps: List<Text> = [mute, unmute]
  for _ in 0..8 { steps.append(["Repeat step {steps.size - 1}.", unmute]) }
  _ = steps.pop()
  first = steps.size + 1
  steps.grow_by(tangled, "If needed, repeat steps {first} to {first + tangled - 1}.")

  with_tool(() => {
    ended = check(procedure("Patch", steps.map(step => step[..])))
    if tangled <= 6 {
      expect ended.exit_code == 1 and ended.stdout.contains("still paused") and ended.stderr == ""
    } else {
      expect ended == repeats_refusal
    }
  })
}

test "a step's number is read in other spellings" with scenarios {
  steps: List<Str> = [
    mute,
    "If it is healthy, go to #6.",
    "If it is slow, go to Step9.",
    "If it is stuck, go to step number 5.",
    unmute,
    "Close the incident.",
  ]
  with_tool(() => {
    expect check(procedure("Patch", steps)) == report_of([
      `a.html:3: Patch, step 1: still paused: "alertctl mute orders" is still in effect at the ending in Patch, step 6 (line 8)`,
      `  path: Patch: 1 → "alertctl mute orders" → 2 → "go to #6" → 6 → end`,
      `  misses: "alertctl unmute orders" in Patch, step 5 (line 7)`,
      `a.html:5: Patch, step 3: dead end: "go to Step9" names a step that isn't there`,
      `  path: Patch: 1 → 2 → 3 → "go to Step9"`,
      "2 problems in 6 steps",
    ])
  })
}

test "a retired host is found in a picture's address" with scenarios {
  steps: List<Str> = ["Look.", `Look at the lag. <img src="https://graphs1.example.com/lag.png">`]
  with_tool(() => {
    expect check(procedure("Patch", steps), hosts: "graphs1.example.com retired") == report_of([
      "a.html:4: Patch, step 2: retired host: graphs1.example.com",
      "  path: Patch: 1 → 2",
      "1 problem in 2 steps",
    ])
  })
}

test "a retired host is found by a name that's cut short at any dot" with scenarios {
  steps: List<Str> = [
    "Run <code>ssh db1.prod</code>.",
    `Look at the lag. <img src="https://graphs1.example.com/lag.png">`,
    "Run <code>ssh db2.prod</code>.",
  ]
  listed = [
    "# Hosts",
    "db1.prod.example.com retired db3.prod.example.com",
    "graphs1.example.com retired",
    "db2.prod.example.com retired",
    "db2.prod.example.net active",
  ]
  with_tool(() => {
    expect check(procedure("Patch", steps), hosts: listed.join("\r")) == report_of([
      "a.html:3: Patch, step 1: retired host: db1.prod, which db3.prod.example.com replaces",
      "  path: Patch: 1",
      "a.html:4: Patch, step 2: retired host: graphs1.example.com",
      "  path: Patch: 1 → 2",
      "2 problems in 3 steps",
    ])
  })
}

test "an undo of one blank doesn't end the pause of another" with scenarios {
  steps: List<Str> = [
    "Run <code>kubectl drain &lt;old node&gt;</code>.",
    "Run <code>kubectl drain $(cat a)</code>.",
    `Run <code>kubectl drain {{ spare }}; kubectl uncordon {{ spare }}</code>.`,
    "Run <code>kubectl uncordon &lt;old replica&gt;; kubectl uncordon $(cat b)</code>.",
  ]
  with_tool(() => {
    expect check(procedure("Drain", steps), kubectl_pairs) == report_of([
      `a.html:3: Drain, step 1: still paused: "kubectl drain <old node>" is still in effect at the ending in Drain, step 4 (line 6)`,
      `  path: Drain: 1 → "kubectl drain <old node>" → 2 → 3 → 4 → end`,
      `a.html:4: Drain, step 2: still paused: "kubectl drain $(cat a)" is still in effect at the ending in Drain, step 4 (line 6)`,
      `  path: Drain: 1 → 2 → "kubectl drain $(cat a)" → 3 → 4 → end`,
      "2 problems in 4 steps",
    ])
  })
}

test "a footnote between a pause and its undo is no route past the undo" with scenarios {
  steps: List<Str> = [
    mute,
    `Stop and drain the node.<sup><a href="#fn1" id="ref1">1</a></sup>`,
    "Apply the patches one step a time.",
    unmute,
  ]
  below = """
    <section class="footnotes">
    <hr>
    <ol>
    <li id="fn1"><p>This takes a while. <a href="#ref1">↩</a></p></li>
    </ol>
    </section>
    """
  with_tool(() => {
    expect check(text_of([procedure("Patch", steps), below])) == clean(steps: 4)
  })
}

test "headings that are steps are checked as a list is" with scenarios {
  page = text_of([
    "<h1>Patch</h1>",
    "<h2>Step 1: Mute alerts</h2>",
    "<pre>alertctl mute orders</pre>",
    "<h2>Step 2: Check db1</h2>",
    `<p>If it's healthy, go to <a href="#close">step 3</a>.</p>`,
    "<h2>Step 3: Unmute alerts</h2>",
    "<pre>alertctl unmute orders</pre>",
    `<h2 id="close">Step 4: Close the ticket</h2>`,
    "<h2>Rollback</h2>",
    "<ol><li>{unmute}</li></ol>",
  ])
  with_tool(() => {
    expect check(page, hosts: host_list) == report_of([
      `a.html:3: Patch, step 1: still paused: "alertctl mute orders" is still in effect at the ending in Patch, step 4 (line 8)`,
      `  path: Patch: 1 → "alertctl mute orders" → 2 → "go to step 3" → 4 → end`,
      `  misses: "alertctl unmute orders" in Patch, step 3 (line 7)`,
      "a.html:4: Patch, step 2: retired host: db1, which db3.example.com replaces",
      "  path: Patch: 1 → 2",
      `a.html:5: Patch, step 2: wrong number: "go to step 3" links to Patch, step 4 (line 8)`,
      `  path: Patch: 1 → 2 → "go to step 3"`,
      "3 problems in 5 steps",
    ])
  })
}

test "typed steps are listed without their markers" with scenarios {
  page = text_of([
    "<h1>Patch</h1>",
    `<p><a href="#drain">Step 2: Drain the node</a></p>`,
    "<h2>STEP 1 - Mute alerts</h2>",
    "<p>Step 2 takes a while.</p>",
    `<h2 id="drain">Step 2: Drain the node</h2>`,
    `<ol type="a"><li>Cordon it.</li>`,
    "<li>Evict the pods.</li></ol>",
    "<h2>Step 3</h2>",
    "<p>1.5 GB has to be free.</p>",
    "<h3>Step 3.1: Install the patch</h3>",
    "<h2>4. Rollback</h2>",
    "<p>1) Restore the snapshot.</p>",
    "<p><b>Step 2.</b> Reboot.</p>",
  ])
  listed = """
    a.html:3: Patch, step 1: Mute alerts
    a.html:5: Patch, step 2: Drain the node
    a.html:6: Patch, step 2.a: Cordon it.
    a.html:7: Patch, step 2.b: Evict the pods.
    a.html:8: Patch, step 3: 1.5 GB has to be free.
    a.html:10: Patch, step 3.1: Install the patch
    a.html:12: 4. Rollback, step 1: Restore the snapshot.
    a.html:13: 4. Rollback, step 2: Reboot.

    """
  with_tool(() => {
    write_file("a.html", page)
    expect run_command("--steps a.html") == CommandResult { stdout: listed }
  })
}

test "a gap in typed numbers is a wrong number, and a jump into it is a dead end" with scenarios {
  page = text_of([
    "<h2>Restart</h2>",
    "<p>1. Check the queue.</p>",
    "<p>2. If it's empty, go to step 3.</p>",
    "<p>4. Flush the queue.<br>",
    "5. Restart the worker.</p>",
  ])
  with_tool(() => {
    expect check(page) == report_of([
      `a.html:3: Restart, step 2: dead end: "go to step 3" names a step that isn't there`,
      `  path: Restart: 1 → 2 → "go to step 3"`,
      "a.html:4: Restart, step 4: wrong number: step 4 follows step 2",
      "  path: Restart: 1 → 2 → 4",
      "2 problems in 4 steps",
    ])
  })
}

test "an undo under a deeper heading in a step can be missed" with scenarios {
  page = text_of([
    "<h1>Patch</h1>",
    "<h2>Step 1: Mute alerts</h2>",
    "<pre>alertctl mute orders</pre>",
    "<h2>Step 2: Install the patch</h2>",
    "<h3>If it fails</h3>",
    "<pre>alertctl unmute orders</pre>",
    "<h2>Step 3: Close the ticket</h2>",
  ])
  with_tool(() => {
    expect check(page) == report_of([
      `a.html:3: Patch, step 1: still paused: "alertctl mute orders" is still in effect at the ending in Patch, step 3 (line 7)`,
      `  path: Patch: 1 → "alertctl mute orders" → 2 → 3 → end`,
      `  misses: "alertctl unmute orders" in Patch, step 2 (line 6)`,
      "1 problem in 3 steps",
    ])
  })
}

test "a pause that only a rollback undoes lasts until the end of the last phase" with scenarios {
  page = text_of([
    "<h1>Patch a node</h1>",
    "<h2>Part 1</h2><ol>",
    "<li>{mute}</li>",
    "<li>Run <code>kubectl drain n1</code>.</li></ol>",
    "<h2>Part 2</h2><ol>",
    "<li>Install the patch.</li>",
    "<li>Run <code>kubectl uncordon n1</code>.</li></ol>",
    "<h2>Rollback</h2><ol>",
    "<li>Restore the snapshot.</li>",
    "<li>{unmute}</li></ol>",
  ])
  with_tool(() => {
    expect check(page, "{mute_pair}\n{kubectl_pairs}") == report_of([
      `a.html:3: Part 1, step 1: still paused: "alertctl mute orders" is still in effect at the ending in Part 2, step 2 (line 7)`,
      `  path: Part 1: 1 → "alertctl mute orders" → 2 → Part 2: 1 → 2 → end`,
      `  misses: "alertctl unmute orders" in Rollback, step 2 (line 10)`,
      "1 problem in 6 steps",
    ])
  })
}

test "a later phase undoes the pauses of an earlier one" with scenarios {
  page = text_of([
    "<h1>Patch a node</h1>",
    "<h2>Phase 1: Prepare</h2><ol>",
    "<li>{mute}</li>",
    "<li>If it's already patched, go to step 2 of Phase 3.</li>",
    "<li>Run <code>kubectl drain n1</code>.</li></ol>",
    "<h2>Phase 2: Patch</h2><ol>",
    "<li>Install the patch.</li>",
    "<li>Reboot.</li></ol>",
    "<h2>Phase 3: Finish</h2><ol>",
    "<li>Run <code>kubectl uncordon n1</code>.</li>",
    "<li>If the check fails, repeat Phase 2.</li>",
    "<li>{unmute}</li></ol>",
    "<h2>Rollback</h2><ol>",
    "<li>Restore the snapshot.</li></ol>",
  ])
  with_tool(() => {
    expect check(page, "{mute_pair}\n{kubectl_pairs}") == clean(steps: 9)
  })
}

test "a stop ends the route through all the phases, and a missing phase is a dead end"
    with scenarios {
  page = text_of([
    "<h1>Patch a node</h1>",
    "<h2>Phase 1: Prepare</h2><ol>",
    "<li>{mute}</li>",
    "<li>Take a snapshot.</li></ol>",
    "<h2>Phase 2: Patch</h2><ol>",
    "<li>If the patch is missing, go to Phase 5.</li>",
    "<li>If it fails, page the owner and stop.</li></ol>",
    "<h2>Phase 3: Finish</h2><ol>",
    "<li>{unmute}</li></ol>",
  ])
  with_tool(() => {
    expect check(page) == report_of([
      `a.html:3: Phase 1: Prepare, step 1: still paused: "alertctl mute orders" is still in effect at the ending in Phase 2: Patch, step 2 (line 7)`,
      `  path: Phase 1: Prepare: 1 → "alertctl mute orders" → 2 → Phase 2: Patch: 1 → 2 → "stop"`,
      `  misses: "alertctl unmute orders" in Phase 3: Finish, step 1 (line 9)`,
      `a.html:6: Phase 2: Patch, step 1: dead end: "go to Phase 5" names a heading that isn't there`,
      `  path: Phase 2: Patch: 1 → "go to Phase 5"`,
      "2 problems in 5 steps",
    ])
  })
}

test "an undo in a phase that's skipped is missed" with scenarios {
  page = text_of([
    "<h1>Patch a node</h1>",
    "<h2>Phase 1: Prepare</h2><ol>",
    "<li>{mute}</li>",
    "<li>If it's already patched, skip Phase 2.</li></ol>",
    "<h2>Phase 2: Patch</h2><ol>",
    "<li>Install the patch.</li>",
    "<li>{unmute}</li></ol>",
    "<h2>Phase 3: Finish</h2><ol>",
    "<li>Close the ticket.</li></ol>",
  ])
  with_tool(() => {
    expect check(page) == report_of([
      `a.html:3: Phase 1: Prepare, step 1: still paused: "alertctl mute orders" is still in effect at the ending in Phase 3: Finish, step 1 (line 9)`,
      `  path: Phase 1: Prepare: 1 → "alertctl mute orders" → 2 → Phase 3: Finish: 1 → end`,
      `  misses: "alertctl unmute orders" in Phase 2: Patch, step 2 (line 7)`,
      "1 problem in 5 steps",
    ])
  })
}

test "an undo counts after the last phase if the numbering carries on" with scenarios {
  page = text_of([
    "<h2>Phase 1</h2><ol>",
    "<li>{mute}</li></ol>",
    `<h2>Phase 2</h2><ol start="2">`,
    "<li>Promote the replica.</li></ol>",
    `<h2>Verify</h2><ol start="3">`,
    "<li>{unmute}</li></ol>",
  ])
  with_tool(() => { expect check(page) == clean(steps: 3) })
}

// A runbook with the title, whose first step may jump to one that isn't there.
fn faulty(title: Str) -> Text { procedure(title, ["If it fails, go to step 9.", "Look."]) }

test "a runbook that's named twice is checked once, where and as it's first named" with scenarios {
  names: List<Str> = ["db/a.html", "./db/a.html", "db/../db//a.html", "/here/db/a.html"]
  (first, again) = (each(names), each(names))
  with_tool(() => {
    write_file("db/a.html", faulty("A"))
    write_file("copy.html", faulty("A"))
    once = run_command("{first} copy.html")
    expect once.stdout.starts_with("{first}:3: ")
      and once.stdout.ends_with("2 problems in 4 steps\n")
    expect run_command("{first} copy.html {again}") == once
    expect run_command("--steps {first} {again}") == run_command("--steps {first}")
  })
}

const look_page = "<ol><li>Look.</ol>"

test "a folder stands for its pages, and for nothing else in it" with scenarios {
  with_tool(() => {
    write_file("docs/db/failover.html", procedure("Failover", [
      mute,
      `If it fails, continue with <a href="../rollback.html">the rollback</a>.`,
      unmute,
    ]))
    write_file("docs/rollback.html", procedure("Rollback", [
      "Log in to db1.example.com.",
      "If it is healthy, stop.",
      unmute,
    ]))
    for other in ["site.css", "notes.txt", ".old/failover.html", ".draft.html"] {
      write_file("docs/{other}", faulty("Other"))
    }

    expect check_files("docs", hosts: host_list) == report_of([
      `docs/db/failover.html:3: Failover, step 1: still paused: "alertctl mute orders" is still in effect at the ending in Rollback, step 2 (docs/rollback.html, line 4)`,
      `  path: Failover: 1 → "alertctl mute orders" → 2 → "continue with the rollback" → Rollback in docs/rollback.html: 1 → 2 → "stop"`,
      `  misses: "alertctl unmute orders" in Failover, step 3 (line 5)`,
      "docs/rollback.html:3: Rollback, step 1: retired host: db1.example.com, which db3.example.com replaces",
      "  path: Rollback: 1",
      "2 problems in 6 steps",
    ])
  })
}

test "a folder's pages are in the byte order of their paths" with scenarios {
  listed = """
    docs/Zones.HTM:3: Zones, step 1: List the zones.
    docs/api.htm:3: API, step 1: Check the API.
    docs/web.html:3: Web, step 1: Check the site.
    docs/web/restart.html:3: Restart, step 1: Restart it.

    """
  with_tool(() => {
    write_file("docs/web/restart.html", procedure("Restart", ["Restart it."]))
    write_file("docs/web.html", procedure("Web", ["Check the site."]))
    write_file("docs/Zones.HTM", procedure("Zones", ["List the zones."]))
    write_file("docs/api.htm", procedure("API", ["Check the API."]))
    expect run_command("--steps docs/") == CommandResult { stdout: listed }
  })
}

test "they take its place among the arguments, unless they've been reached" with scenarios {
  with_tool(() => {
    write_file("docs/a.html", procedure("Drain", ["If it fails, go to step 7.", "Look."]))
    write_file("docs/b.html", procedure("Restore", ["If it fails, go to step 8.", "Look."]))
    write_file("extra.txt", faulty("Extra"))
    expect run_command("./docs/b.html docs extra.txt docs/a.html") == report_of([
      `./docs/b.html:3: Restore, step 1: dead end: "go to step 8" names a step that isn't there`,
      `  path: Restore: 1 → "go to step 8"`,
      `docs/a.html:3: Drain, step 1: dead end: "go to step 7" names a step that isn't there`,
      `  path: Drain: 1 → "go to step 7"`,
      `extra.txt:3: Extra, step 1: dead end: "go to step 9" names a step that isn't there`,
      `  path: Extra: 1 → "go to step 9"`,
      "3 problems in 6 steps",
    ])
  })
}

test "a folder with no pages is an error" with scenarios {
  other = each("graph.svg", ".a.html", ".old/a.html", "a.html/b.txt")
  with_tool(() => {
    write_file("a.html", look_page)
    write_file("pictures/{other}", look_page)
    expect run_command("a.html pictures") == CommandResult {
      exit_code: 2,
      stderr: "runbook-check: pictures: it has no .html or .htm pages\n",
    }
  })
}

test "nothing is reported if a part of a folder can't be read, unless that's passed over"
    with scenarios {
  (denied, exit_code) = each(("docs", 2), ("docs/db", 2), ("docs/db/b.html", 2), ("docs/.git", 0))
  with_tool(() => {
    for page in ["a.html", "db/b.html", ".git/c.html"] { write_file("docs/{page}", look_page) }
    main_host().edit_disk(disk => { disk.denied = [denied] })
    ended = run_command("docs")
    expect ended.exit_code == exit_code and ended.stdout.is_empty() == (exit_code == 2)
    expect ended.stderr.starts_with("runbook-check: {denied}: ") == (exit_code == 2)
  })
}

// The pages are in the byte order of their paths.
table Exported | path: Str         | is_page: Bool {
  capital      | "Z.HTM"           | true
  spaced       | "a b.Html"        | true
  dashed       | "a-b/index.html"  | true
  plain        | "a.html"          | true
  nested       | "a/b/c.htm"       | true
  beside       | "a/index.html"    | true
  in_page_like | "b.html/c.html"   | true
  accented     | "é.html"          | true
  backup       | "a.html.bak"      | false
  undotted     | "a/html"          | false
  longer       | "a/b.xhtml"       | false
  draft        | "a/.draft.html"   | false
  bare         | ".html"           | false
  in_hidden    | "a/.old/b/c.html" | false
}

test "a folder gets the report that naming each of its pages once would" (seed: u32)
    with scenarios {
  var rng = random.new(Int(seed))
  files = Exported.all.filter(file => file == :plain or rng.chance(0.6))
  pages = files.filter(file => file.is_page)
  (folder, prefix) = rng.choice([
    (".site/docs", ".site/docs/"),
    ("./.site/docs/", "./.site/docs/"),
    ("/here/.site/docs//", "/here/.site/docs//"),
    (".site/docs/.", ".site/docs/./"),
  ]) else panic("there's a choice")
  again = ["", ".site", "./.site/docs/a.html"][rng.below(3)]
  with_tool(() => {
    write_file("pairs", mute_pair)
    for file in files {
      up = "../".repeat(file.path.count("/"))
      link = "Continue with <a href='{up}{pages[rng.below(pages.size)].path}'>that</a>."
      steps: List<Str> = [mute, unmute, link, "If so, go to step 9."]
      write_file(
        ".site/docs/{file.path}",
        procedure(file.name, List.filled_by(2, _ => steps[rng.below(4)])),
      )
    }

    names = pages.map(page => "'{prefix}{page.path}'").join(" ")
    for option in ["--steps", "--pairs pairs"] {
      named = run_command("{option} {names}")
      expect named.exit_code != 2 and run_command("{option} {folder} {again}") == named
    }
  })
}

test "a link to a folder leads to its index.html" with scenarios {
  with_tool(() => {
    write_file("site/failover/index.html", procedure("Failover", [
      mute,
      `If it fails, continue with <a href="../rollback/">the rollback</a>.`,
      `If it is slow, continue with <a href="../rollback#unmute">the unmuting</a>.`,
      unmute,
    ]))
    write_file("site/rollback/index.html", procedure("Rollback", [
      "Demote the replica.",
      "<a id=unmute></a>{unmute}",
    ]))
    expect check_files("site") == clean(steps: 6)
  })
}

test "its anchor is looked for there, however the page was named" with scenarios {
  rollback = each("site/rollback/index.html", "/here/site/rollback/index.html", "./site/rollback/")
  with_tool(() => {
    write_file("site/failover/index.html", procedure("Failover", [
      `If it fails, go to <a href="../rollback/#demote">the demotion</a>.`,
      "Look.",
    ]))
    write_file("site/rollback/index.html", procedure("Rollback", ["Demote the replica."]))
    expect run_command("site/failover/index.html {rollback}") == report_of([
      `site/failover/index.html:3: Failover, step 1: dead end: "go to the demotion" links to an anchor that isn't there`,
      `  path: Failover: 1 → "go to the demotion"`,
      "1 problem in 3 steps",
    ])
  })
}

// Checks a page whose second step has the words, with an index.html that has no undo.
fn check_link(words: Str, address: Str, index: Str) -> CommandResult {
  write_file("db/a.html", procedure("A", [
    mute,
    words.replace("@", "<a href='{address}'>"),
    unmute,
  ]))
  write_file(index, procedure("B", ["Look.", "<a id=s></a>Look again."]))
  check_files("db/a.html '{index}'")
}

test "a link to a folder is a route wherever a link to its page is" with scenarios {
  words = each(
    "If so, go to @that</a>.",
    "If so, see @that</a>.",
    "If so, continue with @that</a>.",
    "If so, go to step 2 of @that</a>.",
  )
  (address, index) = each(
    ("../undo/", "undo/index.html"),
    ("../undo?v=2", "undo/index.html"),
    ("a%20b#s", "db/a b/index.html"),
    ("./", "db/index.html"),
    (".", "db/index.html"),
    ("../#s", "index.html"),
    ("..", "index.html"),
  )
  with_tool(() => {
    ended = check_link(words, address, index)
    expect ended.stdout.contains("in effect at the ending in B, step 2")
    expect ended == check_link(words, "../{index}#{address.cut('#').1 else ""}", index)
  })
}

test "a link to a folder whose index.html isn't being checked is a link to another site"
    with scenarios {
  words = each("Go to @that</a>.", "If so, see @that</a>.", "If so, continue with @that</a>.")
  (address, index) = each(
    ("../undo/", "undo/index.htm"),
    ("../undo/", "undo/more/index.html"),
    ("undo/", "undo/index.html"),
    ("/undo/", "undo/index.html"),
  )
  with_tool(() => {
    expect check_link(words, address, index) == check_link(words, "https://example.com/", index)
  })
}

test "line numbers hide no command and no host" with scenarios {
  page = text_of([
    "<h1>Failover</h1>",
    "<ol>",
    `<li>Run:<pre><span class="linenos">1</span>alertctl mute orders`,
    `<span class="linenos">2</span>db1.example.com</pre></li>`,
    `<li>Run:<pre><span class="ln"> 9</span>alertctl mute billing`,
    `<span class="ln">10</span>uptime</pre></li>`,
    "<li>Run <code>alertctl unmute billing</code>.</li>",
    "</ol>",
  ])
  with_tool(() => {
    expect check(page, hosts: "db1.example.com retired") == report_of([
      `a.html:3: Failover, step 1: still paused: "alertctl mute orders" is still in effect at the ending in Failover, step 3 (line 7)`,
      `  path: Failover: 1 → "alertctl mute orders" → 2 → 3 → end`,
      "a.html:4: Failover, step 1: retired host: db1.example.com",
      "  path: Failover: 1",
      "2 problems in 3 steps",
    ])
  })
}

test "a code block has the lines that a browser shows" with scenarios {
  page = text_of([
    `<style>.line{display:block}</style>`,
    procedure("Failover", [
      `Run:<pre><span class="line">cd /srv</span><span class="line">alertctl mute orders</span></pre>`,
      `Run:<pre><div>kubectl scale api \</div><div> --replicas=0</div></pre>`,
      "Run:<pre><div>uptime</div><div># alertctl unmute orders</div></pre>",
    ]),
  ])
  with_tool(() => {
    expect check(page, "{mute_pair}\n{kubectl_pairs}") == report_of([
      `a.html:4: Failover, step 1: still paused: "alertctl mute orders" is still in effect at the ending in Failover, step 3 (line 6)`,
      `  path: Failover: 1 → "alertctl mute orders" → 2 → 3 → end`,
      `  misses: "alertctl unmute orders" in Failover, step 3 (line 6)`,
      `a.html:5: Failover, step 2: still paused: "kubectl scale api --replicas=0" is still in effect at the ending in Failover, step 3 (line 6)`,
      `  path: Failover: 1 → 2 → "kubectl scale api --replicas=0" → 3 → end`,
      "2 problems in 3 steps",
    ])
  })
}

test "a condition counts when it comes after an undo, a stop or a jump" with scenarios {
  page = text_of([
    procedure("Failover", [
      mute,
      "Run <code>alertctl mute billing</code>.",
      "Run <code>alertctl mute search</code>.",
      "Run <code>alertctl unmute orders</code>, but only if the replica is healthy.",
      "Run <code>alertctl unmute billing</code>, unless db2 or db3 is down.",
      "Run <code>alertctl unmute search</code>, and if it fails, page the DBA.",
    ]),
    procedure("Checks", [
      "Stop, but only if it fails.",
      "Go to step 4, but only if it is slow.",
      "Read the log.",
      "Close the ticket.",
    ]),
  ])
  with_tool(() => {
    expect check(page) == report_of([
      `a.html:3: Failover, step 1: still paused: "alertctl mute orders" is still in effect at the ending in Failover, step 6 (line 8)`,
      `  path: Failover: 1 → "alertctl mute orders" → 2 → … → 6 → end`,
      `  misses: "alertctl unmute orders" in Failover, step 4 (line 6)`,
      `a.html:4: Failover, step 2: still paused: "alertctl mute billing" is still in effect at the ending in Failover, step 6 (line 8)`,
      `  path: Failover: 1 → 2 → "alertctl mute billing" → 3 → 4 → 5 → 6 → end`,
      `  misses: "alertctl unmute billing" in Failover, step 5 (line 7)`,
      "2 problems in 10 steps",
    ])
  })
}

test "a title followed by a step leads to that step" with scenarios {
  page = text_of([
    "<h2>Failover</h2>",
    "<ol>",
    "<li>{mute}</li>",
    "<li>If it fails, go to Rollback, step 2.</li>",
    "<li>If it is slow, continue with Rollback at step 3.</li>",
    "<li>{unmute}</li>",
    "</ol>",
    "<h2>Rollback</h2>",
    "<ol>",
    "<li>{unmute}</li>",
    "<li>Demote the replica.</li>",
    "</ol>",
  ])
  with_tool(() => {
    expect check(page) == report_of([
      `a.html:3: Failover, step 1: still paused: "alertctl mute orders" is still in effect at the ending in Rollback, step 2 (line 11)`,
      `  path: Failover: 1 → "alertctl mute orders" → 2 → "go to Rollback, step 2" → Rollback: 2 → end`,
      `  misses: "alertctl unmute orders" in Failover, step 4 (line 6)`,
      `a.html:5: Failover, step 3: dead end: "continue with Rollback at step 3" names a step that isn't there`,
      `  path: Failover: 1 → 2 → 3 → "continue with Rollback at step 3"`,
      "2 problems in 6 steps",
    ])
  })
}

test "navigation is no way out of a page, but its hosts are reported" with scenarios {
  with_tool(() => {
    write_file("docs/index.html", text_of(["<h1>Home</h1>", "<p>Our runbooks.</p>"]))
    write_file("docs/a/index.html", text_of([
      `<ol id="breadcrumbs"><li><a href="../">Home</a></li><li>A</li></ol>`,
      procedure("A", [mute, `Continue with <a href="../b/">B</a>.`]),
    ]))
    write_file("docs/b/index.html", text_of([
      `<nav><ol class="breadcrumb"><li><a href="../">Home</a></li><li>B</li></ol></nav>`,
      `<div role="navigation"><a href="../">Home</a> <a href="http://db1.example.com/">Graphs</a></div>`,
      procedure("B", [unmute]),
    ]))
    expect check_files("docs", hosts: "db1.example.com retired") == CommandResult {
      ..report_of([
        "docs/b/index.html:2: B: retired host: db1.example.com",
        "  path: B",
        "1 problem in 3 steps",
      ]),
      stderr: "runbook-check: warning: docs/index.html: it has no numbered steps\n",
    }
  })
}

test "a footer sends nobody to an undo" with scenarios {
  with_tool(() => {
    write_file("docs/a/index.html", text_of([
      procedure("A", [mute, "Promote the replica."]),
      `<p>Last reviewed in March.</p><footer><a href="../b/">Continue to B</a></footer>`,
    ]))
    write_file("docs/b/index.html", procedure("B", [unmute]))
    expect check_files("docs") == report_of([
      `docs/a/index.html:3: A, step 1: still paused: "alertctl mute orders" is still in effect at the ending in A (line 6)`,
      `  path: A: 1 → "alertctl mute orders" → 2 → end`,
      "1 problem in 3 steps",
    ])
  })
}

test "a reader goes through a page's opening sections to its steps" with scenarios {
  with_tool(() => {
    write_file("a.html", text_of([
      "<h1>A</h1>",
      "<h2>Before you start</h2>",
      "<p>{mute}</p>",
      "<h2>Steps</h2>",
      "<ol>",
      "<li>Promote the replica.</li>",
      `<li>Continue with <a href="b.html">B</a>.</li>`,
      "</ol>",
    ]))
    write_file("b.html", text_of([
      "<h1>B</h1>",
      "<h2>Overview</h2>",
      "<p>This turns the alerts back on.</p>",
      "<h2>Who can do it</h2>",
      "<p>Anyone on call.</p>",
      "<h2>Steps</h2>",
      "<ol>",
      "<li>{unmute}</li>",
      "</ol>",
    ]))
    expect check_files("a.html b.html") == clean(steps: 3)
  })
}

test "one who's sent straight to a section with no steps ends there" with scenarios {
  page = text_of([
    "<h2>Escalation</h2>",
    "<p>Page the DBA.</p>",
    "<h2>Failover</h2>",
    "<ol>",
    "<li>{mute}</li>",
    "<li>If it fails, go to Escalation.</li>",
    "<li>If it is slow, go to Handover.</li>",
    "<li>{unmute}</li>",
    "</ol>",
    "<h2>Handover</h2>",
    "<p>Tell the next shift.</p>",
    "<h2>Cleanup</h2>",
    "<ol>",
    "<li>{unmute}</li>",
    "</ol>",
  ])
  with_tool(() => {
    expect check(page) == report_of([
      `a.html:5: Failover, step 1: still paused: "alertctl mute orders" is still in effect at the ending in Escalation (line 2)`,
      `  path: Failover: 1 → "alertctl mute orders" → 2 → "go to Escalation" → Escalation: end`,
      `  misses: "alertctl unmute orders" in Failover, step 4 (line 8)`,
      `a.html:5: Failover, step 1: still paused: "alertctl mute orders" is still in effect at the ending in Handover (line 11)`,
      `  path: Failover: 1 → "alertctl mute orders" → 2 → 3 → "go to Handover" → Handover: end`,
      `  misses: "alertctl unmute orders" in Failover, step 4 (line 8)`,
      "2 problems in 5 steps",
    ])
  })
}

test "\"stop only if\" is an ending" with scenarios {
  page = procedure("Failover", [mute, "Stop only if the replica is healthy.", unmute])
  with_tool(() => {
    expect check(page) == report_of([
      `a.html:3: Failover, step 1: still paused: "alertctl mute orders" is still in effect at the ending in Failover, step 2 (line 4)`,
      `  path: Failover: 1 → "alertctl mute orders" → 2 → "Stop"`,
      `  misses: "alertctl unmute orders" in Failover, step 3 (line 5)`,
      "1 problem in 3 steps",
    ])
  })
}

test "so are the other phrases, with \"only\" before them or after them" with scenarios {
  page = procedure("Failover", [
    mute,
    "You are done only if the lag is zero.",
    "Only stop if the promotion fails.",
    "Skip the rest only when the queue is empty.",
    unmute,
  ])
  with_tool(() => {
    expect check(page) == report_of([
      `a.html:3: Failover, step 1: still paused: "alertctl mute orders" is still in effect at the ending in Failover, step 2 (line 4)`,
      `  path: Failover: 1 → "alertctl mute orders" → 2 → "You are done"`,
      `  misses: "alertctl unmute orders" in Failover, step 5 (line 7)`,
      `a.html:3: Failover, step 1: still paused: "alertctl mute orders" is still in effect at the ending in Failover, step 3 (line 5)`,
      `  path: Failover: 1 → "alertctl mute orders" → 2 → 3 → "stop"`,
      `  misses: "alertctl unmute orders" in Failover, step 5 (line 7)`,
      `a.html:3: Failover, step 1: still paused: "alertctl mute orders" is still in effect at the ending in Failover, step 4 (line 6)`,
      `  path: Failover: 1 → "alertctl mute orders" → 2 → 3 → 4 → "Skip the rest"`,
      `  misses: "alertctl unmute orders" in Failover, step 5 (line 7)`,
      "3 problems in 5 steps",
    ])
  })
}

test "stopping only a service is no ending" with scenarios {
  page = procedure("Failover", [
    mute,
    "Stop only the replica if it is down.",
    "Only stop the cache if it is full.",
    unmute,
    "Stop here only if the graphs are flat.",
    "Page the DBA.",
  ])
  with_tool(() => { expect check(page) == clean(steps: 6) })
}

const short_sections = text_of([
  "<h2>Verify</h2>",
  "<ol>",
  "<li>Check the graphs.</li>",
  "</ol>",
  `<h2 id="rollback">Rollback</h2>`,
  "<ol>",
  "<li>Demote the replica.</li>",
  "</ol>",
])

test "a step that its title lacks is the reader's own" with scenarios {
  page = text_of([
    procedure("Failover", [
      mute,
      "Note the id for the rollback (step 5).",
      "Promote the replica.",
      "Verify step 3 worked. If it fails, rollback step 3.",
      unmute,
    ]),
    short_sections,
  ])
  with_tool(() => { expect check(page) == clean(steps: 7) })
}

test "one that both of them lack is a dead end" with scenarios {
  page = text_of([
    procedure("Failover", [
      "Promote the replica.",
      "Verify step 1 worked.",
      "Verify steps 1 and 2 worked.",
      "Verify step 9 worked.",
    ]),
    short_sections,
  ])
  with_tool(() => {
    expect check(page) == report_of([
      `a.html:6: Failover, step 4: dead end: "Verify step 9" names a step that isn't there`,
      "  path: Failover: 1 → 2 → 3 → 4",
      "1 problem in 6 steps",
    ])
  })
}

test "so is one that the title lacks, after a jump or \"see\", or where the title is a link"
    with scenarios {
  page = text_of([
    procedure("Failover", [
      "If it is down, go to Rollback, step 3.",
      "If it is slow, see Rollback, step 3.",
      `The id is in <a href="#rollback">Rollback</a>, step 3.`,
    ]),
    short_sections,
  ])
  with_tool(() => {
    expect check(page) == report_of([
      `a.html:3: Failover, step 1: dead end: "go to Rollback, step 3" names a step that isn't there`,
      `  path: Failover: 1 → "go to Rollback, step 3"`,
      `a.html:4: Failover, step 2: dead end: "Rollback, step 3" names a step that isn't there`,
      "  path: Failover: 1 → 2",
      `a.html:5: Failover, step 3: dead end: "Rollback, step 3" names a step that isn't there`,
      "  path: Failover: 1 → 2 → 3",
      "3 problems in 5 steps",
    ])
  })
}

test "a step that only the title has is found" with scenarios {
  page = text_of([
    procedure("Failover", [
      "Promote the replica.",
      "Keep the id, since Rollback, step 3 needs it.",
    ]),
    "<h2>Rollback</h2>",
    "<ol>",
    "<li>Demote the replica.</li>",
    "<li>Check the lag.</li>",
    "<li>Enter the id.</li>",
    "</ol>",
  ])
  with_tool(() => { expect check(page) == clean(steps: 5) })
}
