// These tests run the real main, and the real Python, on a simulated machine.
import server/scenarios { CommandResult, run_command, write_file }

fn with_tool(scene: fn()) { scenarios.run(main, autostart: false, scene) }

test "steps are listed with the browser's numbers" with scenarios {
  with_tool(() => {
    write_file(
      "a.html",
      "<h1>Drain</h1>\n<ol start=4><li>Look.\n<ol type=a><li>Wait\x1b[2J.</ol></ol>",
    )
    expect run_command("--steps a.html") == CommandResult {
      stdout: "a.html:2: Drain, step 4: Look.\na.html:3: Drain, step 4.a: Wait\u{fffd}[2J.\n",
    }
  })
}

test "a page is read in the encoding that it declares" with scenarios {
  with_tool(() => {
    write_file("a.html", concat(["<meta charset=windows-1252><ol><li>Caf", [0xe9]]))
    expect run_command("--steps a.html").stdout == "a.html:1: (untitled), step 1: Café\n"
  })
}

test "a runbook that can't be read is an error" with scenarios {
  with_tool(() => {
    write_file("bad.html", concat(["<ol><li>", [0xe9]]))
    expect run_command("bad.html") == CommandResult {
      exit_code: 2,
      stderr: "runbook-check: bad.html: it isn't valid in the encoding that it declares, or else in UTF-8\n",
    }

    expect run_command("x")
      == CommandResult { exit_code: 2, stderr: "runbook-check: x: no such file or folder\n" }
    expect run_command("").exit_code == 2
  })
}

test "numbers that may not be the browser's get a warning" with scenarios {
  with_tool(() => {
    write_file("a.html", "<ol style='list-style: lower-greek'><li>Look.")
    expect run_command("a.html").stderr
      .starts_with("runbook-check: warning: a.html:1: this list has CSS")
  })
}

test "the exit code says whether there are problems" with scenarios {
  with_tool(() => {
    write_file("good.html", "<ol><li>Look.</ol>")
    write_file("bad.html", "<ol><li>Go to step 2.</ol>")
    write_file("none.html", "<p>1. Look.")
    expect run_command("good.html") == CommandResult { stdout: "0 problems in 1 step\n" }
    expect run_command("good.html bad.html").exit_code == 1
    expect run_command("good.html missing.html").exit_code == 2
    expect run_command("none.html").exit_code == 2
  })
}

test "pairs come from a file, and a mistake in it is an error" with scenarios {
  with_tool(() => {
    write_file("a.html", "<ol><li>Run <code>mute</code>.</ol>")
    write_file("pairs", "mute => unmute\n")
    write_file("bad", "mute => unmute\ndrain\n")
    expect run_command("--pairs pairs a.html").stdout.contains("still paused")
    expect run_command("--pairs bad a.html")
      == CommandResult { exit_code: 2, stderr: "runbook-check: bad:2: expected PAUSE => UNDO\n" }
  })
}

test "hosts come from a file" with scenarios {
  with_tool(() => {
    write_file("a.html", "<ol><li>Log in to db1.</ol>")
    write_file("hosts", "db1 retired\n")
    expect run_command("--hosts hosts a.html") == CommandResult {
      exit_code: 1,
      stdout: "a.html:1: (untitled), step 1: retired host: db1\n  path: (untitled): 1\n1 problem in 1 step\n",
    }

    expect run_command("--hosts missing a.html").exit_code == 2
  })
}

test "a link is followed into another runbook, if that's being checked too" with scenarios {
  with_tool(() => {
    write_file("pairs", "mute => unmute")
    write_file(
      "db/a.html",
      "<h1>A</h1><ol><li>Run mute.<li>Continue with <a href='../b%201.html#s'>B</a>.",
    )
    write_file(
      "b 1.html",
      "<h1>B</h1><ol><li>Stop if it's up.<li id=s>Run unmute.<li>Go to step 9.",
    )
    expect run_command("--pairs pairs db/a.html").stdout.contains("still paused")
    expect run_command("--pairs pairs db/a.html './b 1.html'").stdout == """
      ./b 1.html:1: B, step 3: dead end: "Go to step 9" names a step that isn't there
        path: B: 1 → 2 → 3 → "Go to step 9"
      1 problem in 5 steps

      """
  })
}

test "a path names each runbook that it enters" with scenarios {
  with_tool(() => {
    write_file("pairs", "mute => unmute")
    write_file("a.html", "<h1>A</h1><ol><li>Run mute.<li>Go to step 2 of <a href=b.html>B</a>.")
    write_file("b.html", "<h1>B</h1><ol><li>Run unmute.<li>Look.")
    expect run_command("--pairs pairs a.html b.html").stdout == """
      a.html:1: A, step 1: still paused: "mute" is still in effect at the ending in B, step 2 (b.html, line 1)
        path: A: 1 → "mute" → 2 → "Go to step 2 of B" → B in b.html: 2 → end
      1 problem in 4 steps

      """
  })
}
