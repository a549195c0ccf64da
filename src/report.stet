// Puts what was found into words.
import printf
import ./destinations { Runbook, Spot }
import ./flow { BadReference, Flow }
import ./problems { Problem }

// A runbook's text could otherwise move the cursor, or pass for a line of the report.
fn printable_line(line: Str) -> Text { "{printf.replace_control_chars(line)}\n" }

pub fn list_steps(runbooks: [Runbook]) -> Text {
  var text = ""
  for runbook in runbooks {
    outline = runbook.outline
    for step in 0..outline.steps.size {
      text.add(
        printable_line(
          "{runbook.file}:{outline.line_of(step)}: {outline.step_name(step)}: {outline.summary(step)}"
        )
      )
    }
  }

  text
}

type Report { runbooks: [Runbook], flow: read Flow }

pub fn list_problems(runbooks: [Runbook], flow: Flow, problems: [Problem]) -> Text {
  // Every problem has its entry, in order, and only the totals come after them.
  claim result.bytes
    == problems.flat_map(problem => entry(runbooks, flow, problem).bytes)
      + totals(runbooks, problems).bytes

  var text = ""
  for problem in problems { text.add(entry(runbooks, flow, problem)) }
  text + totals(runbooks, problems)
}

fn totals(runbooks: [Runbook], problems: [Problem]) -> Text {
  steps = runbooks.sum(runbook => runbook.outline.steps.size)
  printable_line(
    "{problems.size.with_noun("problem", "problems")} in {steps.with_noun("step", "steps")}"
  )
}

fn entry(runbooks: [Runbook], flow: Flow, problem: Problem) -> Text {
  // Whatever its kind, it says where and what the problem is, and then gives the path.
  claim result.starts_with(
    Report { runbooks, flow }.headline(problem) + Report { runbooks, flow }.path_line(problem)
  )

  report = Report { runbooks, flow }
  var text = report.headline(problem) + report.path_line(problem)
  if problem.kind is :still_paused(some(undo)) {
    text.add(
      printable_line("  misses: \"{flow.nodes[undo].quote}\" in {report.node_place(undo, problem)}")
    )
  }

  text
}

fn Report.headline(self, problem: Problem) -> Text {
  spot = @flow.nodes[problem.node].spot
  printable_line(
    "{@runbooks[spot.runbook].file}:{problem.line}: {@place(spot)}: {@message(problem)}"
  )
}

fn Report.path_line(self, problem: Problem) -> Text {
  path = if problem.route is some(route) {
    @path(route, problem.node)
  } else {
    "none, since no route gets here"
  }

  printable_line("  path: {path}")
}

fn Report.place(self, spot: Spot) -> Text {
  outline = @runbooks[spot.runbook].outline
  owner = outline.owners[spot.block]
  if owner.step is some(step) {
    outline.step_name(step)
  } else {
    outline.procedures[owner.procedure].name()
  }
}

// Names the file too, unless it's the problem's own.
fn Report.place_and_line(self, spot: Spot, line: Size, problem: Problem) -> Text {
  is_elsewhere = spot.runbook != @flow.nodes[problem.node].spot.runbook
  file = if is_elsewhere { "{@runbooks[spot.runbook].file}, " } else { "" }
  "{@place(spot)} ({file}line {line})"
}

fn Report.node_place(self, node: Size, problem: Problem) -> Text {
  @place_and_line(@flow.nodes[node].spot, @flow.nodes[node].line, problem)
}

fn Report.message(self, problem: Problem) -> Text {
  node = @flow.nodes[problem.node]
  match problem.kind {
    :still_paused(_) => {
      ending = @last_place(problem.route else panic("a pause is reported with its route"))
      "still paused: \"{node.quote}\" is still in effect at the ending in {@node_place(ending, problem)}"
    }
    :retired_host(host) => {
      advice = if host.replacement is some(replacement) {
        ", which {replacement} replaces"
      } else {
        ""
      }

      "retired host: {host.name}{advice}"
    }
    :bad_reference(bad) => @reference_message(bad, problem)
    :misnumbered(step) => "wrong number: step {step.name} follows step {step.previous_name}"
    :endless_loop => "dead end: \"{node.quote}\" closes a loop that has no way out"
    :unreachable(more) => {
      what = if node.kind is :step(_) { "this step" } else { "\"{node.quote}\"" }
      others = if more == 0 { "" } else { ", or the {more.with_noun("step", "steps")} after it" }
      "unreachable: no route gets to {what}{others}"
    }
  }
}

// The node that says where a route ends. A reader who passes over the last sections of a phase ends
// above them, though the phase's ending is below.
fn Report.last_place(self, route: [Size]) -> Size {
  last = route[route.size - 1]
  if @flow.nodes[last].kind != :ending(:last_step) { return last }
  ending = @flow.nodes[last].spot
  outline = @runbooks[ending.runbook].outline
  for at in reverse route[..route.size - 1] {
    node = @flow.nodes[at]
    if node.spot.runbook == ending.runbook
        and outline.page.blocks[node.spot.block].kind == :navigation {
      continue
    }

    if outline.owners[node.spot.block].procedure != outline.owners[ending.block].procedure
        and node.kind != :border {
      return at
    }

    if node.kind != :border or outline.phase_at(node.spot.block) is not none { break }
  }

  last
}

fn Report.reference_message(self, bad: BadReference, problem: Problem) -> Text {
  places = bad.spots.map(
    spot => @place_and_line(
      spot,
      @runbooks[spot.runbook].outline.page.blocks[spot.block].line,
      problem,
    )
  )
  match bad.fault {
    :missing_step => "dead end: \"{bad.quote}\" names a step that isn't there"
    :missing_heading => "dead end: \"{bad.quote}\" names a heading that isn't there"
    :broken_link => "dead end: \"{bad.quote}\" links to an anchor that isn't there"
    :ambiguous => "ambiguous: \"{bad.quote}\" could mean {places.join(" or ")}"
    :wrong_number => "wrong number: \"{bad.quote}\" links to {places[0]}"
  }
}

// A stop on a path. `is_routine` says that it's just the next step down the page.
type Waypoint { text: Text, is_routine: Bool = false }

// Shows a route as its steps, with the words that turn it, as in `Drain: 1 → "go to step 3" → 3`.
// `culprit` is the problem's node. It's the only command that's shown, and its file goes unnamed.
fn Report.path(self, route: [Size], culprit: Size) -> Text {
  var waypoints = List<Waypoint>()
  var runbook = @flow.nodes[culprit].spot.runbook
  var list: (Size, Size)? = none
  var previous_step: Size? = none
  var heading = ""
  for position, at in route {
    node = @flow.nodes[at]
    if node.kind == :border and position < route.size - 1 { continue }
    outline = @runbooks[node.spot.runbook].outline
    shown_at = if position == route.size - 1 { @last_place(route) } else { at }
    owner = outline.owners[@flow.nodes[shown_at].spot.block]
    restarts = if owner.step is some(step) { outline.steps[step].restarts } else { 0 }
    is_elsewhere = node.spot.runbook != runbook or list?.0 != owner.procedure
    if is_elsewhere or (owner.step is not none and list?.1 != restarts) {
      if not heading.is_empty() { waypoints.push(Waypoint { text: heading }) }
      heading = if owner.step is some(step) {
        outline.list_name(step)
      } else {
        outline.procedures[owner.procedure].name()
      }

      if node.spot.runbook != runbook {
        heading = "{heading} in {@runbooks[node.spot.runbook].file}"
      }

      runbook = node.spot.runbook
      list = (owner.procedure, restarts)
    }

    var waypoint = match node.kind {
      :passage | :border => continue
      :run(_) if at != culprit => continue
      :step(step) => Waypoint {
        text: outline.steps[step].name,
        is_routine: previous_step == step - 1,
      }
      :ending(:last_step) => Waypoint { text: "end" }
      :jump(_) | :run(_) | :ending(_) => Waypoint { text: "\"{node.quote}\"" }
    }

    previous_step = if node.kind is :step(step) { step } else { none }
    if not heading.is_empty() {
      waypoint = Waypoint { text: "{replace(edit heading, "")}: {waypoint.text}" }
    }

    waypoints.push(waypoint)
  }

  if not heading.is_empty() { waypoints.push(Waypoint { text: heading }) }
  abridge(waypoints).join(" → ")
}

// Leaves out the middle of a run of five or more steps that follow one another.
fn abridge(waypoints: [Waypoint]) -> List<Text> {
  var texts = List<Text>()
  for run in waypoints.chunks_by(waypoint => waypoint.is_routine) {
    if run[0].is_routine and run.size >= 4 {
      texts.append(["…", run[run.size - 1].text])
    } else {
      texts.append(run.map(waypoint => waypoint.text))
    }
  }

  texts
}
