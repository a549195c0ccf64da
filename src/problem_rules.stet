// The terms that the claims in problems.stet are written in. None of this is compiled.
part of problems

spec fn command_at(flow: Flow, node: Size) -> Command? {
  if flow.nodes.get(node)?.kind is some(:run(command)) { command } else { none }
}

spec fn is_undo_of(flow: Flow, node: Size, pause: Command) -> Bool {
  command_at(flow, node) is some(command) and pairs.is_undone_by(pause, command)
}

spec fn is_run_of(flow: Flow, node: Size, pause: Command) -> Bool {
  command_at(flow, node) is some(command) and not command.is_undo and command == pause
}

// It has every ending, and no other node.
spec fn are_endings(flow: Flow, nodes: [Size]) -> Bool {
  every node in nodes { flow.nodes.get(node)?.kind is some(:ending(_)) }
    and every at, node in flow.nodes {
      if node.kind is :ending(_) { nodes.has(at) }
    }
}

// A reader can follow the route to an ending. They run the pause, and nothing undoes it afterwards.
spec fn ends_paused(flow: Flow, route: [Size], pause: Command) -> Bool {
  routes.is_route(flow.graph, route)
    and flow.nodes[route[route.size - 1]].kind is :ending(_)
    and any at in 0..route.size {
      is_run_of(flow, route[at], pause)
        and every later in at + 1..route.size { not is_undo_of(flow, route[later], pause) }
    }
}

spec fn tells_of_pause(flow: Flow, problem: Problem, pause: Command, ending: Size) -> Bool {
  problem.kind is :still_paused(_)
    and is_run_of(flow, problem.node, pause)
    and problem.route is some(shown)
    and shown.last() == ending
}

spec fn reports_pause(flow: Flow, problems: [Problem], pause: Command) -> Bool {
  every route: [Size] {
    if ends_paused(flow, route, pause) {
      any problem in problems { tells_of_pause(flow, problem, pause, route[route.size - 1]) }
    }
  }
}

// Equal commands may have their placeholders in different orders.
proof fn equal_pause_is_reported(flow: Flow, problems: [Problem], pause: Command, equal: Command) {
  require pause == equal, reports_pause(flow, problems, pause)
  claim reports_pause(flow, problems, equal)

  prove every node: Size { is_run_of(flow, node, pause) == is_run_of(flow, node, equal) }
  prove every node: Size {
    is_undo_of(flow, node, pause) == is_undo_of(flow, node, equal)
  }
}

// It searches the whole graph, and keeps track of no pause.
spec fn is_plain_search(flow: Flow, search: Search) -> Bool {
  search.graph == flow.graph and every effect in search.effects { effect == :nothing }
}

// The loop has no way out, and the route goes into it and round it.
spec fn shows_loop(flow: Flow, problem: Problem) -> Bool {
  loops.is_trap(flow.graph, problem.node)
    and problem.route is some(shown)
    and routes.is_route(flow.graph, shown)
    and shown[shown.size - 1] == problem.node
    and any at in 0..shown.size - 1 { shown[at] == problem.node }
}

spec fn tells_of_loop(flow: Flow, problems: [Problem], original: Size) -> Bool {
  any problem in problems {
    problem.kind is :endless_loop
      and problem.node < flow.nodes.size
      and flow.original(problem.node) == original
  }
}

spec fn ends_or_is_told(flow: Flow, problems: [Problem], node: Size) -> Bool {
  any last in 0..flow.nodes.size {
    loops.leads_to(flow.graph, node, last)
      and (flow.graph.next[last].size == 0 or tells_of_loop(flow, problems, flow.original(last)))
  }
}

spec fn reports_loops(flow: Flow, problems: [Problem]) -> Bool {
  every route: [Size] {
    if routes.is_route(flow.graph, route) { ends_or_is_told(flow, problems, route[route.size - 1]) }
  }
}

spec fn reports_reference(problems: [Problem], bad: BadReference) -> Bool {
  any problem in problems {
    problem.kind is :bad_reference(told)
      and told == bad
      and problem.node == bad.node
      and problem.line == bad.line
  }
}

spec fn reports_number(problems: [Problem], outline: Outline, step: Size) -> Bool {
  if outline.is_misnumbered(step) returns true {
    outline.steps.get(step) is some(wrong) and any problem in problems {
      problem.kind is :misnumbered(told)
        and told.name == wrong.name
        and outline.page.blocks.get(wrong.first_block)?.line == problem.line
    }
  }
}

spec fn reports_numbers(problems: [Problem], outline: Outline) -> Bool {
  opaque

  every step in 0..outline.steps.size { reports_number(problems, outline, step) }
}

spec fn tells_of_host(flow: Flow, problems: [Problem], spot: Spot, name: Str, line: Size) -> Bool {
  any problem in problems {
    problem.kind is :retired_host(host)
      and host.name == name
      and problem.line == line
      and flow.entries.get(spot) == problem.node
  }
}

spec fn reports_hosts(
  flow: Flow,
  listed: Hosts,
  problems: [Problem],
  spot: Spot,
  names: [Name],
) -> Bool {
  opaque

  every name in names {
    if listed.is_retired(name.text) { tells_of_host(flow, problems, spot, name.text, name.line) }
  }
}

spec fn shows(flow: Flow, problem: Problem) -> Bool {
  match problem.kind {
    :still_paused(_) => shows_pause(flow, problem)
    :retired_host(_) | :bad_reference(_) | :misnumbered(_) =>
      is_way_to(flow, problem.route, problem.node)
    :endless_loop => shows_loop(flow, problem)
    :unreachable(_) => shows_way_past(flow, problem.route, problem.node)
  }
}

// The route runs a pause at this position, and nothing undoes it afterwards.
spec fn stays_paused(flow: Flow, route: [Size], at: Int) -> Bool {
  route.get(at) is some(node)
    and command_at(flow, node) is some(pause)
    and not pause.is_undo
    and every later in at + 1..route.size { not is_undo_of(flow, route[later], pause) }
}

proof fn pause_stays(flow: Flow, route: [Size], at: Size, pause: Command) {
  require at < route.size, is_run_of(flow, route[at], pause)
  require every later in at + 1..route.size { not is_undo_of(flow, route[later], pause) }
  claim stays_paused(flow, route, at)
}

spec fn shows_pause(flow: Flow, problem: Problem) -> Bool {
  problem.route is some(shown)
    and routes.is_route(flow.graph, shown)
    and flow.nodes[shown[shown.size - 1]].kind is :ending(_)
    and any at, node in shown { node == problem.node and stays_paused(flow, shown, at) }
}

// No route gets to the node, or to a copy of it.
spec fn is_cut_off(flow: Flow, node: Int) -> Bool {
  every route: [Size] {
    if routes.is_route(flow.graph, route) { flow.original(route[route.size - 1]) != node }
  }
}

// The route ends at the node or at a copy of it, and is none only if no route does.
spec fn is_way_to(flow: Flow, route: List<Size>?, node: Int) -> Bool {
  if route is some(shown) {
    routes.is_route(flow.graph, shown) and flow.original(shown[shown.size - 1]) == node
  } else {
    is_cut_off(flow, node)
  }
}

// The node is cut off, and the route ends at the nearest one above it that isn't.
spec fn shows_way_past(flow: Flow, route: List<Size>?, node: Size) -> Bool {
  is_cut_off(flow, node) and any above in 0..node + 1 {
    is_way_to(flow, route, above) and every between in above + 1..node { is_cut_off(flow, between) }
  }
}

spec fn maps_reached(flow: Flow, search: Search, reached: Reached) -> Bool {
  is_plain_search(flow, search)
    and every original, node in reached {
      search.has_found(node, false) and flow.original(node) == original
    }
    and every node: Size { reached.has(node) or is_cut_off(flow, node) }
}

proof fn walk_is_followed(flow: Flow, search: Search, nodes: [Size], from: Size, to: Size) {
  require is_plain_search(flow, search),
    search.has_found(from, false),
    loops.is_walk(flow.graph, nodes, from, to)
  claim search.has_found(to, false)
  decreases nodes.size

  if nodes.size > 1 {
    walk_is_followed(flow, search, nodes[..nodes.size - 1], from, nodes[nodes.size - 2])
  }
}

proof fn reached_traps_suffice(flow: Flow, search: Search, traps: [Size], problems: [Problem]) {
  require is_plain_search(flow, search)
  require every node in 0..flow.graph.next.size { loops.ends_or_meets(flow.graph, node, traps) }
  require every trap in traps {
    if search.has_found(trap, false) { tells_of_loop(flow, problems, flow.original(trap)) }
  }

  claim reports_loops(flow, problems)

  prove every node: Size {
    if search.has_found(node, false) { ends_or_is_told(flow, problems, node) }
  } by {
    prove every to: Size {
      if loops.leads_to(flow.graph, node, to) { search.has_found(to, false) }
    } by {
      prove every walk: Walk {
        if loops.is_walk(flow.graph, walk.nodes, node, to) { search.has_found(to, false) }
      } by {
        walk_is_followed(flow, search, walk.nodes, node, to)
      }
    }
  }

  prove every route: [Size] {
    if routes.is_route(flow.graph, route) { search.has_found(route[route.size - 1], false) }
  }
}
