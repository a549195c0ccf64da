// Finding the commands that pause and undo.
import server/scenarios
import ../main { check, clean, kubectl_pairs, mute, procedure, report_of, unmute, with_tool }

test "a pause is reported when its option comes first" with scenarios {
  steps: List<Str> = [
    "Run <code>kubectl scale --replicas=0 deployment/api</code>.",
    "If the queue is empty, go to step 4.",
    "Run <code>kubectl scale --replicas=3 deployment/api</code>.",
    "Close the ticket.",
  ]
  with_tool(() => {
    expect check(procedure("Drain", steps), kubectl_pairs) == report_of([
      `a.html:3: Drain, step 1: still paused: "kubectl scale --replicas=0 deployment/api" is still in effect at the ending in Drain, step 4 (line 6)`,
      `  path: Drain: 1 → "kubectl scale --replicas=0 deployment/api" → 2 → "go to step 4" → 4 → end`,
      `  misses: "kubectl scale --replicas=3 deployment/api" in Drain, step 3 (line 5)`,
      "1 problem in 4 steps",
    ])
  })
}

test "a pause is reported when its option has a space before the value" with scenarios {
  steps: List<Str> = [
    "Run <code>kubectl scale deployment/api --replicas 0</code>.",
    "Run <code>kubectl scale --replicas 3 deployment/web</code>.",
  ]
  with_tool(() => {
    expect check(procedure("Drain", steps), kubectl_pairs) == report_of([
      `a.html:3: Drain, step 1: still paused: "kubectl scale deployment/api --replicas 0" is still in effect at the ending in Drain, step 2 (line 4)`,
      `  path: Drain: 1 → "kubectl scale deployment/api --replicas 0" → 2 → end`,
      "1 problem in 2 steps",
    ])
  })
}

test "an option that the pair names tells two pauses apart" with scenarios {
  declared = `kubectl scale {d} -n={ns} --replicas=0 => kubectl scale {d} -n={ns} --replicas={n}`
  steps: List<Str> = [
    "Run <code>kubectl -n prod scale deployment/api --replicas=0</code>.",
    "Run <code>kubectl scale deployment/api --replicas=3 -n staging</code>.",
  ]
  with_tool(() => {
    expect check(procedure("Drain", steps), declared) == report_of([
      `a.html:3: Drain, step 1: still paused: "kubectl -n prod scale deployment/api --replicas=0" is still in effect at the ending in Drain, step 2 (line 4)`,
      `  path: Drain: 1 → "kubectl -n prod scale deployment/api --replicas=0" → 2 → end`,
      "1 problem in 2 steps",
    ])
  })
}

test "another option's value doesn't make two pauses the same" with scenarios {
  steps: List<Str> = [
    "Run <code>kubectl scale -n prod deployment/api --replicas=0</code>.",
    "Run <code>kubectl scale -n prod deployment/web --replicas=3</code>.",
  ]
  with_tool(() => {
    expect check(procedure("Drain", steps), kubectl_pairs) == report_of([
      `a.html:3: Drain, step 1: still paused: "kubectl scale -n prod deployment/api --replicas=0" is still in effect at the ending in Drain, step 2 (line 4)`,
      `  path: Drain: 1 → "kubectl scale -n prod deployment/api --replicas=0" → 2 → end`,
      "1 problem in 2 steps",
    ])
  })
}

test "another option's value doesn't part a pause from its undo" with scenarios {
  (pause, undo) = each(
    ("kubectl drain --timeout 60s node1", "kubectl uncordon node1"),
    (
      "kubectl scale deployment/api --replicas=0",
      "kubectl scale --replicas 3 -n prod deployment/api",
    ),
  )
  page = procedure("Drain", ["Run <code>{pause}</code>.", "Run <code>{undo}</code>."])
  with_tool(() => { expect check(page, kubectl_pairs) == clean(steps: 2) })
}

test "the word after an option is used if there's no other" with scenarios {
  steps: List<Str> = [
    "Run <code>kubectl drain --ignore-daemonsets node1 &gt; drain.log</code>.",
    "Run <code>kubectl drain --force node2 --timeout 60s</code>.",
    "Run kubectl drain --force node3 and wait.",
    "Run <code>kubectl uncordon node1; kubectl uncordon node3</code>.",
  ]
  with_tool(() => {
    expect check(procedure("Drain", steps), kubectl_pairs) == report_of([
      `a.html:4: Drain, step 2: still paused: "kubectl drain --force node2" is still in effect at the ending in Drain, step 4 (line 6)`,
      `  path: Drain: 1 → 2 → "kubectl drain --force node2" → 3 → 4 → end`,
      "1 problem in 4 steps",
    ])
  })
}

test "a placeholder that repeats takes the word after an option" with scenarios {
  steps: List<Str> = [
    "Run <code>systemctl stop --no-block api worker</code>.",
    "Run <code>systemctl start worker</code>.",
  ]
  with_tool(() => {
    expect check(procedure("Drain", steps), `systemctl stop {unit...} => systemctl start {unit...}`)
      == report_of([
        `a.html:3: Drain, step 1: still paused: "systemctl stop --no-block api" is still in effect at the ending in Drain, step 2 (line 4)`,
        `  path: Drain: 1 → "systemctl stop --no-block api" → 2 → end`,
        "1 problem in 2 steps",
      ])
  })
}

test "an undo of one blank doesn't end the pause of another" with scenarios {
  steps: List<Str> = [
    "Run <code>kubectl drain &lt;old node&gt;</code>.",
    "Run <code>kubectl drain $(cat a)</code>.",
    `Run <code>kubectl drain {{ spare }}; kubectl uncordon {{ spare }}</code>.`,
    "Run <code>kubectl uncordon &lt;old replica&gt;; kubectl uncordon $(cat b)</code>.",
  ]
  with_tool(() => {
    expect check(procedure("Drain", steps), kubectl_pairs) == report_of([
      `a.html:3: Drain, step 1: still paused: "kubectl drain <old node>" is still in effect at the ending in Drain, step 4 (line 6)`,
      `  path: Drain: 1 → "kubectl drain <old node>" → 2 → 3 → 4 → end`,
      `a.html:4: Drain, step 2: still paused: "kubectl drain $(cat a)" is still in effect at the ending in Drain, step 4 (line 6)`,
      `  path: Drain: 1 → 2 → "kubectl drain $(cat a)" → 3 → 4 → end`,
      "2 problems in 4 steps",
    ])
  })
}

test "an undo doesn't count after ||, in a dry run, or if it's struck out" with scenarios {
  page = procedure("Patch", [
    mute,
    "<pre>healthcheck || alertctl unmute orders</pre>",
    "<pre>alertctl unmute orders --dry-run</pre>",
    "<del>{unmute}</del> Close the ticket.",
  ])
  with_tool(() => {
    expect check(page) == report_of([
      `a.html:3: Patch, step 1: still paused: "alertctl mute orders" is still in effect at the ending in Patch, step 4 (line 6)`,
      `  path: Patch: 1 → "alertctl mute orders" → 2 → 3 → 4 → end`,
      `  misses: "alertctl unmute orders" in Patch, step 2 (line 4)`,
      "1 problem in 4 steps",
    ])
  })
}
