// Phases, and sections that have no steps.
import server/scenarios { write_file }
import ../main {
  check, check_files, clean, kubectl_pairs, mute, mute_pair, report_of, text_of, unmute, with_tool,
}

test "a pause that only a rollback undoes lasts until the end of the last phase" with scenarios {
  page = text_of([
    "<h1>Patch a node</h1>",
    "<h2>Part 1</h2><ol>",
    "<li>{mute}</li>",
    "<li>Run <code>kubectl drain n1</code>.</li></ol>",
    "<h2>Part 2</h2><ol>",
    "<li>Install the patch.</li>",
    "<li>Run <code>kubectl uncordon n1</code>.</li></ol>",
    "<h2>Rollback</h2><ol>",
    "<li>Restore the snapshot.</li>",
    "<li>{unmute}</li></ol>",
  ])
  with_tool(() => {
    expect check(page, "{mute_pair}\n{kubectl_pairs}") == report_of([
      `a.html:3: Part 1, step 1: still paused: "alertctl mute orders" is still in effect at the ending in Part 2, step 2 (line 7)`,
      `  path: Part 1: 1 → "alertctl mute orders" → 2 → Part 2: 1 → 2 → end`,
      `  misses: "alertctl unmute orders" in Rollback, step 2 (line 10)`,
      "1 problem in 6 steps",
    ])
  })
}

test "a later phase undoes the pauses of an earlier one" with scenarios {
  page = text_of([
    "<h1>Patch a node</h1>",
    "<h2>Phase 1: Prepare</h2><ol>",
    "<li>{mute}</li>",
    "<li>If it's already patched, go to step 2 of Phase 3.</li>",
    "<li>Run <code>kubectl drain n1</code>.</li></ol>",
    "<h2>Phase 2: Patch</h2><ol>",
    "<li>Install the patch.</li>",
    "<li>Reboot.</li></ol>",
    "<h2>Phase 3: Finish</h2><ol>",
    "<li>Run <code>kubectl uncordon n1</code>.</li>",
    "<li>If the check fails, repeat Phase 2.</li>",
    "<li>{unmute}</li></ol>",
    "<h2>Rollback</h2><ol>",
    "<li>Restore the snapshot.</li></ol>",
  ])
  with_tool(() => {
    expect check(page, "{mute_pair}\n{kubectl_pairs}") == clean(steps: 9)
  })
}

test "a stop ends the route through all the phases, and a missing phase is a dead end"
    with scenarios {
  page = text_of([
    "<h1>Patch a node</h1>",
    "<h2>Phase 1: Prepare</h2><ol>",
    "<li>{mute}</li>",
    "<li>Take a snapshot.</li></ol>",
    "<h2>Phase 2: Patch</h2><ol>",
    "<li>If the patch is missing, go to Phase 5.</li>",
    "<li>If it fails, page the owner and stop.</li></ol>",
    "<h2>Phase 3: Finish</h2><ol>",
    "<li>{unmute}</li></ol>",
  ])
  with_tool(() => {
    expect check(page) == report_of([
      `a.html:3: Phase 1: Prepare, step 1: still paused: "alertctl mute orders" is still in effect at the ending in Phase 2: Patch, step 2 (line 7)`,
      `  path: Phase 1: Prepare: 1 → "alertctl mute orders" → 2 → Phase 2: Patch: 1 → 2 → "stop"`,
      `  misses: "alertctl unmute orders" in Phase 3: Finish, step 1 (line 9)`,
      `a.html:6: Phase 2: Patch, step 1: dead end: "go to Phase 5" names a heading that isn't there`,
      `  path: Phase 2: Patch: 1 → "go to Phase 5"`,
      "2 problems in 5 steps",
    ])
  })
}

test "an undo in a phase that's skipped is missed" with scenarios {
  page = text_of([
    "<h1>Patch a node</h1>",
    "<h2>Phase 1: Prepare</h2><ol>",
    "<li>{mute}</li>",
    "<li>If it's already patched, skip Phase 2.</li></ol>",
    "<h2>Phase 2: Patch</h2><ol>",
    "<li>Install the patch.</li>",
    "<li>{unmute}</li></ol>",
    "<h2>Phase 3: Finish</h2><ol>",
    "<li>Close the ticket.</li></ol>",
  ])
  with_tool(() => {
    expect check(page) == report_of([
      `a.html:3: Phase 1: Prepare, step 1: still paused: "alertctl mute orders" is still in effect at the ending in Phase 3: Finish, step 1 (line 9)`,
      `  path: Phase 1: Prepare: 1 → "alertctl mute orders" → 2 → Phase 3: Finish: 1 → end`,
      `  misses: "alertctl unmute orders" in Phase 2: Patch, step 2 (line 7)`,
      "1 problem in 5 steps",
    ])
  })
}

test "an undo counts after the last phase if the numbering carries on" with scenarios {
  page = text_of([
    "<h2>Phase 1</h2><ol>",
    "<li>{mute}</li></ol>",
    `<h2>Phase 2</h2><ol start="2">`,
    "<li>Promote the replica.</li></ol>",
    `<h2>Verify</h2><ol start="3">`,
    "<li>{unmute}</li></ol>",
  ])
  with_tool(() => { expect check(page) == clean(steps: 3) })
}

test "a reader goes through a page's opening sections to its steps" with scenarios {
  with_tool(() => {
    write_file("a.html", text_of([
      "<h1>A</h1>",
      "<h2>Before you start</h2>",
      "<p>{mute}</p>",
      "<h2>Steps</h2>",
      "<ol>",
      "<li>Promote the replica.</li>",
      `<li>Continue with <a href="b.html">B</a>.</li>`,
      "</ol>",
    ]))
    write_file("b.html", text_of([
      "<h1>B</h1>",
      "<h2>Overview</h2>",
      "<p>This turns the alerts back on.</p>",
      "<h2>Who can do it</h2>",
      "<p>Anyone on call.</p>",
      "<h2>Steps</h2>",
      "<ol>",
      "<li>{unmute}</li>",
      "</ol>",
    ]))
    expect check_files("a.html b.html") == clean(steps: 3)
  })
}

test "a reader who's sent straight to a section with no steps ends there" with scenarios {
  page = text_of([
    "<h2>Escalation</h2>",
    "<p>Page the DBA.</p>",
    "<h2>Failover</h2>",
    "<ol>",
    "<li>{mute}</li>",
    "<li>If it fails, go to Escalation.</li>",
    "<li>If it is slow, go to Handover.</li>",
    "<li>{unmute}</li>",
    "</ol>",
    "<h2>Handover</h2>",
    "<p>Tell the next shift.</p>",
    "<h2>Cleanup</h2>",
    "<ol>",
    "<li>{unmute}</li>",
    "</ol>",
  ])
  with_tool(() => {
    expect check(page) == report_of([
      `a.html:5: Failover, step 1: still paused: "alertctl mute orders" is still in effect at the ending in Escalation (line 2)`,
      `  path: Failover: 1 → "alertctl mute orders" → 2 → "go to Escalation" → Escalation: end`,
      `  misses: "alertctl unmute orders" in Failover, step 4 (line 8)`,
      `a.html:5: Failover, step 1: still paused: "alertctl mute orders" is still in effect at the ending in Handover (line 11)`,
      `  path: Failover: 1 → "alertctl mute orders" → 2 → 3 → "go to Handover" → Handover: end`,
      `  misses: "alertctl unmute orders" in Failover, step 4 (line 8)`,
      "2 problems in 5 steps",
    ])
  })
}
