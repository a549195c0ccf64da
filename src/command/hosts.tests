// Finding retired hosts.
import server/scenarios
import ../main { check, procedure, report_of, with_tool }

test "a retired host is found in a picture's address" with scenarios {
  steps: List<Str> = ["Look.", `Look at the lag. <img src="https://graphs1.example.com/lag.png">`]
  with_tool(() => {
    expect check(procedure("Patch", steps), hosts: "graphs1.example.com retired") == report_of([
      "a.html:4: Patch, step 2: retired host: graphs1.example.com",
      "  path: Patch: 1 → 2",
      "1 problem in 2 steps",
    ])
  })
}

test "a retired host is found by a name that's cut short at any dot" with scenarios {
  steps: List<Str> = [
    "Run <code>ssh db1.prod</code>.",
    `Look at the lag. <img src="https://graphs1.example.com/lag.png">`,
    "Run <code>ssh db2.prod</code>.",
  ]
  listed = [
    "# Hosts",
    "db1.prod.example.com retired db3.prod.example.com",
    "graphs1.example.com retired",
    "db2.prod.example.com retired",
    "db2.prod.example.net active",
  ]
  with_tool(() => {
    expect check(procedure("Patch", steps), hosts: listed.join("\r")) == report_of([
      "a.html:3: Patch, step 1: retired host: db1.prod, which db3.prod.example.com replaces",
      "  path: Patch: 1",
      "a.html:4: Patch, step 2: retired host: graphs1.example.com",
      "  path: Patch: 1 → 2",
      "2 problems in 3 steps",
    ])
  })
}
