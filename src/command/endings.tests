// The phrases that end a procedure, and the conditions on an ending, a jump or an undo.
import server/scenarios
import ../main { check, clean, mute, procedure, report_of, text_of, unmute, with_tool }

test "skipping the rest of the procedure is an ending" with scenarios {
  with_tool(() => {
    expect check(procedure("Patch", [
      mute,
      "If it is healthy, skip the rest of the procedure.",
      unmute,
    ]))
      == report_of([
        `a.html:3: Patch, step 1: still paused: "alertctl mute orders" is still in effect at the ending in Patch, step 2 (line 4)`,
        `  path: Patch: 1 → "alertctl mute orders" → 2 → "skip the rest of the procedure"`,
        `  misses: "alertctl unmute orders" in Patch, step 3 (line 5)`,
        "1 problem in 3 steps",
      ])
  })
}

test "\"stop only if\" is an ending" with scenarios {
  page = procedure("Failover", [mute, "Stop only if the replica is healthy.", unmute])
  with_tool(() => {
    expect check(page) == report_of([
      `a.html:3: Failover, step 1: still paused: "alertctl mute orders" is still in effect at the ending in Failover, step 2 (line 4)`,
      `  path: Failover: 1 → "alertctl mute orders" → 2 → "Stop"`,
      `  misses: "alertctl unmute orders" in Failover, step 3 (line 5)`,
      "1 problem in 3 steps",
    ])
  })
}

test "a phrase that ends may have \"only\" before it or after it" with scenarios {
  page = procedure("Failover", [
    mute,
    "You are done only if the lag is zero.",
    "Only stop if the promotion fails.",
    "Skip the rest only when the queue is empty.",
    unmute,
  ])
  with_tool(() => {
    expect check(page) == report_of([
      `a.html:3: Failover, step 1: still paused: "alertctl mute orders" is still in effect at the ending in Failover, step 2 (line 4)`,
      `  path: Failover: 1 → "alertctl mute orders" → 2 → "You are done"`,
      `  misses: "alertctl unmute orders" in Failover, step 5 (line 7)`,
      `a.html:3: Failover, step 1: still paused: "alertctl mute orders" is still in effect at the ending in Failover, step 3 (line 5)`,
      `  path: Failover: 1 → "alertctl mute orders" → 2 → 3 → "stop"`,
      `  misses: "alertctl unmute orders" in Failover, step 5 (line 7)`,
      `a.html:3: Failover, step 1: still paused: "alertctl mute orders" is still in effect at the ending in Failover, step 4 (line 6)`,
      `  path: Failover: 1 → "alertctl mute orders" → 2 → 3 → 4 → "Skip the rest"`,
      `  misses: "alertctl unmute orders" in Failover, step 5 (line 7)`,
      "3 problems in 5 steps",
    ])
  })
}

test "stopping only a service is no ending" with scenarios {
  page = procedure("Failover", [
    mute,
    "Stop only the replica if it is down.",
    "Only stop the cache if it is full.",
    unmute,
    "Stop here only if the graphs are flat.",
    "Page the DBA.",
  ])
  with_tool(() => { expect check(page) == clean(steps: 6) })
}

test "plain English isn't taken for a step or an ending" with scenarios {
  step = each("Apply the patches one step a time.", "Stop and drain the node.", "Stop and mask it.")
  with_tool(() => {
    expect check(procedure("Patch", [mute, step, unmute])) == clean(steps: 3)
  })
}

test "an undo after \"Optional.\" doesn't count" with scenarios {
  with_tool(() => {
    expect check(procedure("Patch", [mute, "Optional. {unmute}", "Close the incident."]))
      == report_of([
        `a.html:3: Patch, step 1: still paused: "alertctl mute orders" is still in effect at the ending in Patch, step 3 (line 5)`,
        `  path: Patch: 1 → "alertctl mute orders" → 2 → 3 → end`,
        `  misses: "alertctl unmute orders" in Patch, step 2 (line 4)`,
        "1 problem in 3 steps",
      ])
  })
}

test "a condition counts when it comes after an undo, a stop or a jump" with scenarios {
  page = text_of([
    procedure("Failover", [
      mute,
      "Run <code>alertctl mute billing</code>.",
      "Run <code>alertctl mute search</code>.",
      "Run <code>alertctl unmute orders</code>, but only if the replica is healthy.",
      "Run <code>alertctl unmute billing</code>, unless db2 or db3 is down.",
      "Run <code>alertctl unmute search</code>, and if it fails, page the DBA.",
    ]),
    procedure("Checks", [
      "Stop, but only if it fails.",
      "Go to step 4, but only if it is slow.",
      "Read the log.",
      "Close the ticket.",
    ]),
  ])
  with_tool(() => {
    expect check(page) == report_of([
      `a.html:3: Failover, step 1: still paused: "alertctl mute orders" is still in effect at the ending in Failover, step 6 (line 8)`,
      `  path: Failover: 1 → "alertctl mute orders" → 2 → … → 6 → end`,
      `  misses: "alertctl unmute orders" in Failover, step 4 (line 6)`,
      `a.html:4: Failover, step 2: still paused: "alertctl mute billing" is still in effect at the ending in Failover, step 6 (line 8)`,
      `  path: Failover: 1 → 2 → "alertctl mute billing" → 3 → 4 → 5 → 6 → end`,
      `  misses: "alertctl unmute billing" in Failover, step 5 (line 7)`,
      "2 problems in 10 steps",
    ])
  })
}
