import ./helpers { check_steps, pause, read_outline, resume }

const listed = """
  # Databases
  DB1.example.com. retired db7.example.com
  db2.example.com,retired
  db2.example.net  active  # moved
  backup.example.com retired
  cache retired
  cache.example.net active
  10.0.0.1 retired
  web-1 retired
  """

fn retired(source: Str) -> List<Text> {
  Hosts.parse(listed).retired_in(read_outline(source).page.blocks[0]).map(host => host.name)
}

test "a retired host is found however it's written" {
  source = each(
    "Ask Db1.Example.com.",
    "<pre>ssh root@db1.example.com:22",
    "<code>--host=<b>db1</b>.example.com.</code>",
    "<a href='https://db1.example.com/x'>graphs</a>",
    "<a href='/x?at=a%2Cdb1.example.com'>db1.example.com’s page</a>",
  )
  expect retired(source) == ["db1.example.com"]
}

test "a retired host isn't hidden by markup, or by what it's run together with" {
  source = each(
    "db1.ex&shy;ample.com",
    "db1.exam&#8203;ple.com",
    "d<code>b</code>1.example.com",
    "<a href=x>db</a>1.example.com",
    "<code>db9</code><a href=x>db1.example.com</a>",
    "<code>mysql -hdb1.example.com</code>",
    "Wait...db1.example.com is slow.",
    "Ask db1.example.com--the old one.",
    "<a href='https://consul/#/nodes/db1.example.com'>health</a>",
    "<a href='/x?load=100%&at=a%2Cdb1.example.com'>graphs</a>",
    "<a href='https://db1.example.com/x'><img src=load.png></a>",
  )
  expect retired(source) == ["db1.example.com"]
}

test "a retired host is found behind an icon, in a printed address and in a range" {
  expect retired("Look. <a href='https://db1.example.com/x'><i class=icon></i></a>")
    == ["db1.example.com"]
  expect retired("<pre>curl 'http://graphs/x?at=a%2Cdb1.example.com'") == ["db1.example.com"]
  expect retired("Drain 10.0.0.1-10.0.0.5.") == ["10.0.0.1"]
}

test "an address names the same hosts, whether it's printed or linked from anything" {
  host = each("db1.example.com", "10.0.0.1")
  address = each("https://@/x", "//graphs/?at=a%2C@", "//graphs/?at=100%&b=%22@%22", "//graphs/#/@")
    .replace("@", host)
  source = each(
    "@",
    "<code>curl '@'</code>",
    "<a href='@'>graphs</a>",
    "<a href='@'><img src=a.png></a>",
    "<a href='@'><svg></svg></a>",
    "<a href='@'> <i class=icon></i> </a>",
    "<a href='@'><span hidden>graphs</span></a>",
    "<a href='@'><i class=icon>",
    "<img src='@'>",
    "<a href=#x><img src=' @ '></a>",
    "<iframe src='@'>Ask cache.</iframe>",
    "<frame src='@'>",
  )
  blocks = read_outline(
    each("", "<p>Look. ", "<ol><li>", "<h2>") + source.replace("@", address)
  ).page.blocks
  expect blocks.flat_map(block => Hosts.parse(listed).retired_in(block)).map(found => found.name)
    == [host]
}

test "a hyphen that doesn't break is still a hyphen" { expect retired("web&#8209;1") == ["web-1"] }

test "a short name and a full one stand for each other" {
  expect retired("db1, cache.example.com, 10.0.0.1:80") == ["db1", "cache.example.com", "10.0.0.1"]
  expect retired("db1.example db1.example.com.au") == ["db1.example", "db1.example.com.au"]
}

test "a name that isn't a retired host's isn't reported" {
  expect retired(
    "db10 old-db1 db1.example.org 10.0.0.10 10 backup db2 cache.example.net <a href=#db1>x</a>"
  ) == []
}

test "a picture that's struck out isn't read" {
  expect retired("Look. <del><a href=//db1><img src=load.png></a></del>") == []
}

test "a line that isn't understood is refused" {
  line = each("b", "b gone", "b active c", "b/24 retired", ". retired", "A retired")
  expect Hosts.parse("a active\n{line}") fails InvalidLine { line: 2, .. }
}

table Short | text: Str {
  db1       | "db1"
  db10      | "db10"
  backup    | "backup"
}

table Domain | text: Str {
  bare       | ""
  com        | ".example.com"
  net        | ".example.net"
  cut        | ".example"
  longer     | ".example.com.au"
  lookalike  | ".exam"
}

type Host { short: Short, domain: Domain }

fn Host.text(self) -> Text { "{@short.text}{@domain.text}" }

// The rule as README.md and NOTES.md give it.
fn should_report(is_retired: Map<Host, Bool>, host: Host) -> Bool {
  if is_retired.get(host) is some(answer) { return answer }
  if host == Host { short: :backup, domain: :bare } { return false }
  meant = is_retired.keys().filter(other => {
    other.text().starts_with("{host.text()}.") or host.text().starts_with("{other.text()}.")
  })

  not meant.is_empty() and meant.all(other => is_retired.get(other) == true)
}

test "the hosts that are reported are those that the list retires" (
  entries: List<(Host, Bool)>,
  named: List<Host>,
) {
  is_retired = Map.of_pairs(entries)
  lines =
    is_retired.map((host, is_gone) => "{host.text()} {if is_gone { "retired" } else { "active" }}")
  block = read_outline("Ask {named.map(host => host.text()).join(", ")}.").page.blocks[0]
  expect Hosts.parse(lines.join("\n")).retired_in(block).map(host => host.name)
    == Set.of(named).keys().filter(host => should_report(is_retired, host)).map(host => host.text())
}

test "a picture that isn't shown, or that's in the page itself, names no host" {
  picture = each(
    "<del><img src=//db1></del>",
    "<img hidden src=//db1>",
    "<iframe style=display:none src=//db1></iframe>",
    "<img src='data:image/png;base64,AA/db1+AA'>",
  )
  expect retired("Look. {picture}") == []
}

expect retired("10.0 10.0.0 10.0.0.1.5") == []

test "a retired host is reported in a step that's only a linked picture" {
  expect check_steps(["Look.", "<a href=//db1/load><img src=load.png></a>"])
    == [`a.html:2: A, step 2: retired host: db1, which db7 replaces`, `  path: A: 1 → 2`]
}

test "a picture's host is reported in its step, and the picture changes nothing else" {
  steps = each(
    "@",
    "@Look.",
    "<p>@<p id=x>Look.",
    "@<ol type=a><li id=x>Look.</ol>",
    "<pre>ls@</pre>",
    "If so:@<ul><li>Run {resume}.</ul>",
    "If so, stop.<p>@<p>Otherwise go to step 4.",
  )
  pictured = each("<img src=//db1/a.png>", "<iframe src=//db1></iframe>")
  reports = ["", pictured].map(picture => {
    check_steps([
      pause,
      "If so, go to <a href=#x>it</a>.",
      steps.replace("@", picture),
      "<a id=x></a>Look.",
    ])
  })

  at = reports[1].find("a.html:3: A, step 3: retired host: db1, which db7 replaces")
    else panic("no host")
  expect reports[1][at + 1].ends_with("→ 3")
  expect reports[1][..at] + reports[1][at + 2..] == reports[0]
}
