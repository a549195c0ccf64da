// Steps whose numbers are typed.
import server/scenarios { CommandResult, run_command, write_file }
import ../main { check, host_list, report_of, text_of, unmute, with_tool }

test "headings that are steps are checked as a list is" with scenarios {
  page = text_of([
    "<h1>Patch</h1>",
    "<h2>Step 1: Mute alerts</h2>",
    "<pre>alertctl mute orders</pre>",
    "<h2>Step 2: Check db1</h2>",
    `<p>If it's healthy, go to <a href="#close">step 3</a>.</p>`,
    "<h2>Step 3: Unmute alerts</h2>",
    "<pre>alertctl unmute orders</pre>",
    `<h2 id="close">Step 4: Close the ticket</h2>`,
    "<h2>Rollback</h2>",
    "<ol><li>{unmute}</li></ol>",
  ])
  with_tool(() => {
    expect check(page, hosts: host_list) == report_of([
      `a.html:3: Patch, step 1: still paused: "alertctl mute orders" is still in effect at the ending in Patch, step 4 (line 8)`,
      `  path: Patch: 1 → "alertctl mute orders" → 2 → "go to step 3" → 4 → end`,
      `  misses: "alertctl unmute orders" in Patch, step 3 (line 7)`,
      "a.html:4: Patch, step 2: retired host: db1, which db3.example.com replaces",
      "  path: Patch: 1 → 2",
      `a.html:5: Patch, step 2: wrong number: "go to step 3" links to Patch, step 4 (line 8)`,
      `  path: Patch: 1 → 2 → "go to step 3"`,
      "3 problems in 5 steps",
    ])
  })
}

test "typed steps are listed without their markers" with scenarios {
  page = text_of([
    "<h1>Patch</h1>",
    `<p><a href="#drain">Step 2: Drain the node</a></p>`,
    "<h2>STEP 1 - Mute alerts</h2>",
    "<p>Step 2 takes a while.</p>",
    `<h2 id="drain">Step 2: Drain the node</h2>`,
    `<ol type="a"><li>Cordon it.</li>`,
    "<li>Evict the pods.</li></ol>",
    "<h2>Step 3</h2>",
    "<p>1.5 GB has to be free.</p>",
    "<h3>Step 3.1: Install the patch</h3>",
    "<h2>4. Rollback</h2>",
    "<p>1) Restore the snapshot.</p>",
    "<p><b>Step 2.</b> Reboot.</p>",
  ])
  listed = """
    a.html:3: Patch, step 1: Mute alerts
    a.html:5: Patch, step 2: Drain the node
    a.html:6: Patch, step 2.a: Cordon it.
    a.html:7: Patch, step 2.b: Evict the pods.
    a.html:8: Patch, step 3: 1.5 GB has to be free.
    a.html:10: Patch, step 3.1: Install the patch
    a.html:12: 4. Rollback, step 1: Restore the snapshot.
    a.html:13: 4. Rollback, step 2: Reboot.

    """
  with_tool(() => {
    write_file("a.html", page)
    expect run_command("--steps a.html") == CommandResult { stdout: listed }
  })
}

test "a gap in typed numbers is a wrong number, and a jump into it is a dead end" with scenarios {
  page = text_of([
    "<h2>Restart</h2>",
    "<p>1. Check the queue.</p>",
    "<p>2. If it's empty, go to step 3.</p>",
    "<p>4. Flush the queue.<br>",
    "5. Restart the worker.</p>",
  ])
  with_tool(() => {
    expect check(page) == report_of([
      `a.html:3: Restart, step 2: dead end: "go to step 3" names a step that isn't there`,
      `  path: Restart: 1 → 2 → "go to step 3"`,
      "a.html:4: Restart, step 4: wrong number: step 4 follows step 2",
      "  path: Restart: 1 → 2 → 4",
      "2 problems in 4 steps",
    ])
  })
}

test "an undo under a deeper heading in a step can be missed" with scenarios {
  page = text_of([
    "<h1>Patch</h1>",
    "<h2>Step 1: Mute alerts</h2>",
    "<pre>alertctl mute orders</pre>",
    "<h2>Step 2: Install the patch</h2>",
    "<h3>If it fails</h3>",
    "<pre>alertctl unmute orders</pre>",
    "<h2>Step 3: Close the ticket</h2>",
  ])
  with_tool(() => {
    expect check(page) == report_of([
      `a.html:3: Patch, step 1: still paused: "alertctl mute orders" is still in effect at the ending in Patch, step 3 (line 7)`,
      `  path: Patch: 1 → "alertctl mute orders" → 2 → 3 → end`,
      `  misses: "alertctl unmute orders" in Patch, step 2 (line 6)`,
      "1 problem in 3 steps",
    ])
  })
}
