// What an export puts round the steps: footnotes, line numbers and navigation.
import server/scenarios { CommandResult, write_file }
import ../main {
  check, check_files, clean, kubectl_pairs, mute, mute_pair, procedure, report_of, text_of, unmute,
  with_tool,
}

test "a footnote between a pause and its undo is no route past the undo" with scenarios {
  steps: List<Str> = [
    mute,
    `Stop and drain the node.<sup><a href="#fn1" id="ref1">1</a></sup>`,
    "Apply the patches one step a time.",
    unmute,
  ]
  below = """
    <section class="footnotes">
    <hr>
    <ol>
    <li id="fn1"><p>This takes a while. <a href="#ref1">↩</a></p></li>
    </ol>
    </section>
    """
  with_tool(() => {
    expect check(text_of([procedure("Patch", steps), below])) == clean(steps: 4)
  })
}

test "line numbers hide no command and no host" with scenarios {
  page = text_of([
    "<h1>Failover</h1>",
    "<ol>",
    `<li>Run:<pre><span class="linenos">1</span>alertctl mute orders`,
    `<span class="linenos">2</span>db1.example.com</pre></li>`,
    `<li>Run:<pre><span class="ln"> 9</span>alertctl mute billing`,
    `<span class="ln">10</span>uptime</pre></li>`,
    "<li>Run <code>alertctl unmute billing</code>.</li>",
    "</ol>",
  ])
  with_tool(() => {
    expect check(page, hosts: "db1.example.com retired") == report_of([
      `a.html:3: Failover, step 1: still paused: "alertctl mute orders" is still in effect at the ending in Failover, step 3 (line 7)`,
      `  path: Failover: 1 → "alertctl mute orders" → 2 → 3 → end`,
      "a.html:4: Failover, step 1: retired host: db1.example.com",
      "  path: Failover: 1",
      "2 problems in 3 steps",
    ])
  })
}

test "a code block has the lines that a browser shows" with scenarios {
  page = text_of([
    `<style>.line{display:block}</style>`,
    procedure("Failover", [
      `Run:<pre><span class="line">cd /srv</span><span class="line">alertctl mute orders</span></pre>`,
      `Run:<pre><div>kubectl scale api \</div><div> --replicas=0</div></pre>`,
      "Run:<pre><div>uptime</div><div># alertctl unmute orders</div></pre>",
    ]),
  ])
  with_tool(() => {
    expect check(page, "{mute_pair}\n{kubectl_pairs}") == report_of([
      `a.html:4: Failover, step 1: still paused: "alertctl mute orders" is still in effect at the ending in Failover, step 3 (line 6)`,
      `  path: Failover: 1 → "alertctl mute orders" → 2 → 3 → end`,
      `  misses: "alertctl unmute orders" in Failover, step 3 (line 6)`,
      `a.html:5: Failover, step 2: still paused: "kubectl scale api --replicas=0" is still in effect at the ending in Failover, step 3 (line 6)`,
      `  path: Failover: 1 → 2 → "kubectl scale api --replicas=0" → 3 → end`,
      "2 problems in 3 steps",
    ])
  })
}

test "navigation is no way out of a page, but its hosts are reported" with scenarios {
  with_tool(() => {
    write_file("docs/index.html", text_of(["<h1>Home</h1>", "<p>Our runbooks.</p>"]))
    write_file("docs/a/index.html", text_of([
      `<ol id="breadcrumbs"><li><a href="../">Home</a></li><li>A</li></ol>`,
      procedure("A", [mute, `Continue with <a href="../b/">B</a>.`]),
    ]))
    write_file("docs/b/index.html", text_of([
      `<nav><ol class="breadcrumb"><li><a href="../">Home</a></li><li>B</li></ol></nav>`,
      `<div role="navigation"><a href="../">Home</a> <a href="http://db1.example.com/">Graphs</a></div>`,
      procedure("B", [unmute]),
    ]))
    expect check_files("docs", hosts: "db1.example.com retired") == CommandResult {
      ..report_of([
        "docs/b/index.html:2: B: retired host: db1.example.com",
        "  path: B",
        "1 problem in 3 steps",
      ]),
      stderr: "runbook-check: warning: docs/index.html: it has no numbered steps\n",
    }
  })
}

test "a footer sends nobody to an undo" with scenarios {
  with_tool(() => {
    write_file("docs/a/index.html", text_of([
      procedure("A", [mute, "Promote the replica."]),
      `<p>Last reviewed in March.</p><footer><a href="../b/">Continue to B</a></footer>`,
    ]))
    write_file("docs/b/index.html", procedure("B", [unmute]))
    expect check_files("docs") == report_of([
      `docs/a/index.html:3: A, step 1: still paused: "alertctl mute orders" is still in effect at the ending in A (line 6)`,
      `  path: A: 1 → "alertctl mute orders" → 2 → end`,
      "1 problem in 3 steps",
    ])
  })
}
