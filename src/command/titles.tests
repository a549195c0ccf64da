// Whose step is meant after a title.
import server/scenarios
import ../main { check, clean, mute, procedure, report_of, text_of, unmute, with_tool }

test "a title followed by a step leads to that step" with scenarios {
  page = text_of([
    "<h2>Failover</h2>",
    "<ol>",
    "<li>{mute}</li>",
    "<li>If it fails, go to Rollback, step 2.</li>",
    "<li>If it is slow, continue with Rollback at step 3.</li>",
    "<li>{unmute}</li>",
    "</ol>",
    "<h2>Rollback</h2>",
    "<ol>",
    "<li>{unmute}</li>",
    "<li>Demote the replica.</li>",
    "</ol>",
  ])
  with_tool(() => {
    expect check(page) == report_of([
      `a.html:3: Failover, step 1: still paused: "alertctl mute orders" is still in effect at the ending in Rollback, step 2 (line 11)`,
      `  path: Failover: 1 → "alertctl mute orders" → 2 → "go to Rollback, step 2" → Rollback: 2 → end`,
      `  misses: "alertctl unmute orders" in Failover, step 4 (line 6)`,
      `a.html:5: Failover, step 3: dead end: "continue with Rollback at step 3" names a step that isn't there`,
      `  path: Failover: 1 → 2 → 3 → "continue with Rollback at step 3"`,
      "2 problems in 6 steps",
    ])
  })
}

const short_sections = text_of([
  "<h2>Verify</h2>",
  "<ol>",
  "<li>Check the graphs.</li>",
  "</ol>",
  `<h2 id="rollback">Rollback</h2>`,
  "<ol>",
  "<li>Demote the replica.</li>",
  "</ol>",
])

test "a step that its title lacks is the reader's own" with scenarios {
  page = text_of([
    procedure("Failover", [
      mute,
      "Note the id for the rollback (step 5).",
      "Promote the replica.",
      "Verify step 3 worked. If it fails, rollback step 3.",
      unmute,
    ]),
    short_sections,
  ])
  with_tool(() => { expect check(page) == clean(steps: 7) })
}

test "a step that only the title has is found" with scenarios {
  page = text_of([
    procedure("Failover", [
      "Promote the replica.",
      "Keep the id, since Rollback, step 3 needs it.",
    ]),
    "<h2>Rollback</h2>",
    "<ol>",
    "<li>Demote the replica.</li>",
    "<li>Check the lag.</li>",
    "<li>Enter the id.</li>",
    "</ol>",
  ])
  with_tool(() => { expect check(page) == clean(steps: 5) })
}

test "a step that both its title and the reader's procedure lack is a dead end" with scenarios {
  page = text_of([
    procedure("Failover", [
      "Promote the replica.",
      "Verify step 1 worked.",
      "Verify steps 1 and 2 worked.",
      "Verify step 9 worked.",
    ]),
    short_sections,
  ])
  with_tool(() => {
    expect check(page) == report_of([
      `a.html:6: Failover, step 4: dead end: "Verify step 9" names a step that isn't there`,
      "  path: Failover: 1 → 2 → 3 → 4",
      "1 problem in 6 steps",
    ])
  })
}

test "a step that its title lacks is a dead end after a jump or \"see\", or if that title is a link"
    with scenarios {
  page = text_of([
    procedure("Failover", [
      "If it is down, go to Rollback, step 3.",
      "If it is slow, see Rollback, step 3.",
      `The id is in <a href="#rollback">Rollback</a>, step 3.`,
    ]),
    short_sections,
  ])
  with_tool(() => {
    expect check(page) == report_of([
      `a.html:3: Failover, step 1: dead end: "go to Rollback, step 3" names a step that isn't there`,
      `  path: Failover: 1 → "go to Rollback, step 3"`,
      `a.html:4: Failover, step 2: dead end: "Rollback, step 3" names a step that isn't there`,
      "  path: Failover: 1 → 2",
      `a.html:5: Failover, step 3: dead end: "Rollback, step 3" names a step that isn't there`,
      "  path: Failover: 1 → 2 → 3",
      "3 problems in 5 steps",
    ])
  })
}
