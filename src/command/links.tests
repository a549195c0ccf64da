// Links between runbooks.
import server/scenarios { CommandResult, run_command, write_file }
import ../main { check_files, clean, mute, procedure, report_of, unmute, with_tool }

test "a link is followed into another runbook, if that's being checked too" with scenarios {
  with_tool(() => {
    write_file("pairs", "mute => unmute")
    write_file(
      "db/a.html",
      "<h1>A</h1><ol><li>Run mute.<li>Continue with <a href='../b%201.html#s'>B</a>.",
    )
    write_file(
      "b 1.html",
      "<h1>B</h1><ol><li>Stop if it's up.<li id=s>Run unmute.<li>Go to step 9.",
    )
    expect run_command("--pairs pairs db/a.html").stdout.contains("still paused")
    expect run_command("--pairs pairs db/a.html './b 1.html'").stdout == """
      ./b 1.html:1: B, step 3: dead end: "Go to step 9" names a step that isn't there
        path: B: 1 → 2 → 3 → "Go to step 9"
      1 problem in 5 steps

      """
  })
}

test "a runbook that's empty has no step to go to" with scenarios {
  with_tool(() => {
    write_file("a.html", "<ol><li>Go to step 2 of <a href=b.html>B</a>.")
    write_file("b.html", "")
    expect run_command("a.html b.html").stdout.contains("names a step that isn't there")
  })
}

test "a path names each runbook that it enters" with scenarios {
  with_tool(() => {
    write_file("pairs", "mute => unmute")
    write_file("a.html", "<h1>A</h1><ol><li>Run mute.<li>Go to step 2 of <a href=b.html>B</a>.")
    write_file("b.html", "<h1>B</h1><ol><li>Run unmute.<li>Look.")
    expect run_command("--pairs pairs a.html b.html").stdout == """
      a.html:1: A, step 1: still paused: "mute" is still in effect at the ending in B, step 2 (b.html, line 1)
        path: A: 1 → "mute" → 2 → "Go to step 2 of B" → B in b.html: 2 → end
      1 problem in 4 steps

      """
  })
}

test "a link to a folder leads to its index.html" with scenarios {
  with_tool(() => {
    write_file("site/failover/index.html", procedure("Failover", [
      mute,
      `If it fails, continue with <a href="../rollback/">the rollback</a>.`,
      `If it is slow, continue with <a href="../rollback#unmute">the unmuting</a>.`,
      unmute,
    ]))
    write_file("site/rollback/index.html", procedure("Rollback", [
      "Demote the replica.",
      "<a id=unmute></a>{unmute}",
    ]))
    expect check_files("site") == clean(steps: 6)
  })
}

test "a folder link's anchor is looked for in index.html, however that was named" with scenarios {
  rollback = each("site/rollback/index.html", "/here/site/rollback/index.html", "./site/rollback/")
  with_tool(() => {
    write_file("site/failover/index.html", procedure("Failover", [
      `If it fails, go to <a href="../rollback/#demote">the demotion</a>.`,
      "Look.",
    ]))
    write_file("site/rollback/index.html", procedure("Rollback", ["Demote the replica."]))
    expect run_command("site/failover/index.html {rollback}") == report_of([
      `site/failover/index.html:3: Failover, step 1: dead end: "go to the demotion" links to an anchor that isn't there`,
      `  path: Failover: 1 → "go to the demotion"`,
      "1 problem in 3 steps",
    ])
  })
}

// Checks a page whose second step has the words, with an index.html that has no undo.
fn check_link(words: Str, address: Str, index: Str) -> CommandResult {
  write_file("db/a.html", procedure("A", [
    mute,
    words.replace("@", "<a href='{address}'>"),
    unmute,
  ]))
  write_file(index, procedure("B", ["Look.", "<a id=s></a>Look again."]))
  check_files("db/a.html '{index}'")
}

test "a link to a folder is a route wherever a link to its page is" with scenarios {
  words = each(
    "If so, go to @that</a>.",
    "If so, see @that</a>.",
    "If so, continue with @that</a>.",
    "If so, go to step 2 of @that</a>.",
  )
  (address, index) = each(
    ("../undo/", "undo/index.html"),
    ("../undo?v=2", "undo/index.html"),
    ("a%20b#s", "db/a b/index.html"),
    ("./", "db/index.html"),
    (".", "db/index.html"),
    ("../#s", "index.html"),
    ("..", "index.html"),
  )
  with_tool(() => {
    ended = check_link(words, address, index)
    expect ended.stdout.contains("in effect at the ending in B, step 2")
    expect ended == check_link(words, "../{index}#{address.cut('#').1 else ""}", index)
  })
}

test "a link to a folder whose index.html isn't being checked is a link to another site"
    with scenarios {
  words = each("Go to @that</a>.", "If so, see @that</a>.", "If so, continue with @that</a>.")
  (address, index) = each(
    ("../undo/", "undo/index.htm"),
    ("../undo/", "undo/more/index.html"),
    ("undo/", "undo/index.html"),
    ("/undo/", "undo/index.html"),
  )
  with_tool(() => {
    expect check_link(words, address, index) == check_link(words, "https://example.com/", index)
  })
}
