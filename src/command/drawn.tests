// Generated runbooks, whose reports are held to what simulated readers meet.
import server/scenarios { CommandResult, write_file }
import ../drawn { Drawn, Spelling, Style }
import ../main { check_files, with_tool }
import ../printed { expect_true_report }

fn run_drawn(drawn: Drawn, style: Style = :lists) -> CommandResult {
  pages = drawn.pages(style)
  for file, html in pages { write_file(file, html) }
  check_files(pages.keys().join(" "), `pause {name} => undo {name}`, "db1 retired")
}

fn check_drawn(drawn: Drawn) {
  ended = run_drawn(drawn)
  expect ended.stderr == ""
  expect_true_report(drawn, ended.stdout, ended.exit_code)
}

test "the report says just what simulated readers meet, by paths that they can follow" (seed: u32)
    with scenarios {
  with_tool(() => for round in 0..5 { check_drawn(Drawn.new(Int(seed) * 5 + round)) })
}

test "the report says just what simulated readers meet in phases" (seed: u32) with scenarios {
  set_time_limit(480s)
  with_tool(
    () => for round in 0..5 {
      check_drawn(Drawn.new(Int(seed) * 5 + round, has_phases: true))
    }
  )
}

test "the report says just what simulated readers meet if titles come before steps" (
  seed: u32,
  has_phases: Bool,
) with scenarios {
  set_time_limit(120s)
  drawn = Drawn.new(Int(seed), has_phases)
  with_tool(() => for spelling in Spelling.all[1..] { check_drawn(Drawn { ..drawn, spelling }) })
}

test "typed steps get the report that the same steps get in a list" (seed: u32, has_phases: Bool)
    with scenarios {
  drawn = Drawn.new(Int(seed), has_phases)
  with_tool(() => {
    listed = run_drawn(drawn)
    for style in Style.all[1..] { expect run_drawn(drawn, style) == listed }
  })
}
