// Which pages are checked, and in what order.
import random
import server/scenarios { CommandResult, main_host, run_command, write_file }
import ../main { check_files, host_list, mute, mute_pair, procedure, report_of, unmute, with_tool }

// A runbook with the title, whose first step may jump to one that isn't there.
fn faulty(title: Str) -> Text { procedure(title, ["If it fails, go to step 9.", "Look."]) }

test "a runbook that's named twice is checked once, where and as it's first named" with scenarios {
  names: List<Str> = ["db/a.html", "./db/a.html", "db/../db//a.html", "/here/db/a.html"]
  (first, again) = (each(names), each(names))
  with_tool(() => {
    write_file("db/a.html", faulty("A"))
    write_file("copy.html", faulty("A"))
    once = run_command("{first} copy.html")
    expect once.stdout.starts_with("{first}:3: ")
      and once.stdout.ends_with("2 problems in 4 steps\n")
    expect run_command("{first} copy.html {again}") == once
    expect run_command("--steps {first} {again}") == run_command("--steps {first}")
  })
}

const look_page = "<ol><li>Look.</ol>"

test "a folder stands for its pages, and for nothing else in it" with scenarios {
  with_tool(() => {
    write_file("docs/db/failover.html", procedure("Failover", [
      mute,
      `If it fails, continue with <a href="../rollback.html">the rollback</a>.`,
      unmute,
    ]))
    write_file("docs/rollback.html", procedure("Rollback", [
      "Log in to db1.example.com.",
      "If it is healthy, stop.",
      unmute,
    ]))
    for other in ["site.css", "notes.txt", ".old/failover.html", ".draft.html"] {
      write_file("docs/{other}", faulty("Other"))
    }

    expect check_files("docs", hosts: host_list) == report_of([
      `docs/db/failover.html:3: Failover, step 1: still paused: "alertctl mute orders" is still in effect at the ending in Rollback, step 2 (docs/rollback.html, line 4)`,
      `  path: Failover: 1 → "alertctl mute orders" → 2 → "continue with the rollback" → Rollback in docs/rollback.html: 1 → 2 → "stop"`,
      `  misses: "alertctl unmute orders" in Failover, step 3 (line 5)`,
      "docs/rollback.html:3: Rollback, step 1: retired host: db1.example.com, which db3.example.com replaces",
      "  path: Rollback: 1",
      "2 problems in 6 steps",
    ])
  })
}

test "a folder's pages are in the byte order of their paths" with scenarios {
  listed = """
    docs/Zones.HTM:3: Zones, step 1: List the zones.
    docs/api.htm:3: API, step 1: Check the API.
    docs/web.html:3: Web, step 1: Check the site.
    docs/web/restart.html:3: Restart, step 1: Restart it.

    """
  with_tool(() => {
    write_file("docs/web/restart.html", procedure("Restart", ["Restart it."]))
    write_file("docs/web.html", procedure("Web", ["Check the site."]))
    write_file("docs/Zones.HTM", procedure("Zones", ["List the zones."]))
    write_file("docs/api.htm", procedure("API", ["Check the API."]))
    expect run_command("--steps docs/") == CommandResult { stdout: listed }
  })
}

test "a folder's pages take its place among the arguments, unless they've been reached"
    with scenarios {
  with_tool(() => {
    write_file("docs/a.html", procedure("Drain", ["If it fails, go to step 7.", "Look."]))
    write_file("docs/b.html", procedure("Restore", ["If it fails, go to step 8.", "Look."]))
    write_file("extra.txt", faulty("Extra"))
    expect run_command("./docs/b.html docs extra.txt docs/a.html") == report_of([
      `./docs/b.html:3: Restore, step 1: dead end: "go to step 8" names a step that isn't there`,
      `  path: Restore: 1 → "go to step 8"`,
      `docs/a.html:3: Drain, step 1: dead end: "go to step 7" names a step that isn't there`,
      `  path: Drain: 1 → "go to step 7"`,
      `extra.txt:3: Extra, step 1: dead end: "go to step 9" names a step that isn't there`,
      `  path: Extra: 1 → "go to step 9"`,
      "3 problems in 6 steps",
    ])
  })
}

test "a folder with no pages is an error" with scenarios {
  other = each("graph.svg", ".a.html", ".old/a.html", "a.html/b.txt")
  with_tool(() => {
    write_file("a.html", look_page)
    write_file("pictures/{other}", look_page)
    expect run_command("a.html pictures") == CommandResult {
      exit_code: 2,
      stderr: "runbook-check: pictures: it has no .html or .htm pages\n",
    }
  })
}

test "nothing is reported if a part of a folder can't be read, unless that's passed over"
    with scenarios {
  (denied, exit_code) = each(("docs", 2), ("docs/db", 2), ("docs/db/b.html", 2), ("docs/.git", 0))
  with_tool(() => {
    for page in ["a.html", "db/b.html", ".git/c.html"] { write_file("docs/{page}", look_page) }
    main_host().edit_disk(disk => { disk.denied = [denied] })
    ended = run_command("docs")
    expect ended.exit_code == exit_code and ended.stdout.is_empty() == (exit_code == 2)
    expect ended.stderr.starts_with("runbook-check: {denied}: ") == (exit_code == 2)
  })
}

// The pages are in the byte order of their paths.
table Exported | path: Str         | is_page: Bool {
  capital      | "Z.HTM"           | true
  spaced       | "a b.Html"        | true
  dashed       | "a-b/index.html"  | true
  plain        | "a.html"          | true
  nested       | "a/b/c.htm"       | true
  beside       | "a/index.html"    | true
  in_page_like | "b.html/c.html"   | true
  accented     | "é.html"          | true
  backup       | "a.html.bak"      | false
  undotted     | "a/html"          | false
  longer       | "a/b.xhtml"       | false
  draft        | "a/.draft.html"   | false
  bare         | ".html"           | false
  in_hidden    | "a/.old/b/c.html" | false
}

test "a folder gets the report that naming each of its pages once would" (seed: u32)
    with scenarios {
  var rng = random.new(Int(seed))
  files = Exported.all.filter(file => file == :plain or rng.chance(0.6))
  pages = files.filter(file => file.is_page)
  (folder, prefix) = rng.choice([
    (".site/docs", ".site/docs/"),
    ("./.site/docs/", "./.site/docs/"),
    ("/here/.site/docs//", "/here/.site/docs//"),
    (".site/docs/.", ".site/docs/./"),
  ]) else panic("there's a choice")
  again = ["", ".site", "./.site/docs/a.html"][rng.below(3)]
  with_tool(() => {
    write_file("pairs", mute_pair)
    for file in files {
      up = "../".repeat(file.path.count("/"))
      link = "Continue with <a href='{up}{pages[rng.below(pages.size)].path}'>that</a>."
      steps: List<Str> = [mute, unmute, link, "If so, go to step 9."]
      write_file(
        ".site/docs/{file.path}",
        procedure(file.name, List.filled_by(2, _ => steps[rng.below(4)])),
      )
    }

    names = pages.map(page => "'{prefix}{page.path}'").join(" ")
    for option in ["--steps", "--pairs pairs"] {
      named = run_command("{option} {names}")
      expect named.exit_code != 2 and run_command("{option} {folder} {again}") == named
    }
  })
}
