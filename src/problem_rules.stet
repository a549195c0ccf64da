// The terms that the claims in problems.stet are written in. None of this is compiled.
part of problems

spec fn command_at(flow: Flow, node: Size) -> Command? {
  if flow.nodes.get(node)?.kind is some(:run(command)) { command } else { none }
}

spec fn is_undo_of(flow: Flow, node: Size, pause: Command) -> Bool {
  command_at(flow, node) is some(command) and pairs.is_undone_by(pause, command)
}

spec fn is_run_of(flow: Flow, node: Size, pause: Command) -> Bool {
  command_at(flow, node) is some(command) and not command.is_undo and command == pause
}

// A reader can follow the route to an ending. They run the pause, and nothing undoes it afterwards.
spec fn ends_paused(flow: Flow, route: [Size], pause: Command) -> Bool {
  routes.is_route(flow.graph, route)
    and flow.nodes[route[route.size - 1]].kind is :ending(_)
    and any at in 0..route.size {
      is_run_of(flow, route[at], pause)
        and every later in at + 1..route.size { not is_undo_of(flow, route[later], pause) }
    }
}

spec fn tells_of_pause(flow: Flow, problem: Problem, pause: Command, ending: Size) -> Bool {
  problem.kind is :still_paused(_)
    and is_run_of(flow, problem.node, pause)
    and problem.route is some(shown)
    and shown.last() == ending
}

spec fn reports_pause(flow: Flow, problems: [Problem], pause: Command) -> Bool {
  every route: [Size] {
    if ends_paused(flow, route, pause) {
      any problem in problems { tells_of_pause(flow, problem, pause, route[route.size - 1]) }
    }
  }
}

// Equal commands may have their placeholders in different orders.
proof fn equal_pause_is_reported(flow: Flow, problems: [Problem], pause: Command, equal: Command) {
  require pause == equal, reports_pause(flow, problems, pause)
  claim reports_pause(flow, problems, equal)

  prove every node: Size { is_run_of(flow, node, pause) == is_run_of(flow, node, equal) }
  prove every node: Size {
    is_undo_of(flow, node, pause) == is_undo_of(flow, node, equal)
  }

  prove every route: [Size] {
    if ends_paused(flow, route, equal) { ends_paused(flow, route, pause) }
  }
}
