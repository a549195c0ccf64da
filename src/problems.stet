// Finds what's wrong in a graph of runbooks, with a route that shows each problem.
part problem_rules

import graph
import ./destinations { Runbook, Spot }
import ./flow { BadReference, Flow, Node }
import ./hosts { Hosts, Name, Retired, names_in }
import ./loops { Walk }
import ./outline { Outline }
import ./pairs { Command }
import ./routes { Effect, Search }

// A step whose typed number can't follow that of the step before it.
pub data Misnumbered { name: Text, previous_name: Text }

pub type Kind =
  | still_paused(Size?)  // the route goes on to an ending, and this is an undo that it misses
  | retired_host(Retired)
  | bad_reference(BadReference)
  | misnumbered(Misnumbered)
  | endless_loop  // the route goes round it once
  // the route goes past it, and this counts the steps after it that are cut off too
  | unreachable(Size)

// The problem is at `node`. The route is none if no reader can get there.
pub data Problem { kind: Kind, node: Size, line: Size, route: List<Size>? }

// Returns the problems in the order of the text.
pub fn find(runbooks: [Runbook], flow: Flow, hosts: Hosts) -> List<Problem> {
  // Every pause is reported at every ending that it can last until.
  claim every pause: Command { reports_pause(flow, result, pause) }

  // Wherever a route has got to, the reader can finish or else can get to a loop that's reported.
  claim reports_loops(flow, result)

  claim every bad in flow.bad_references { reports_reference(result, bad) }

  // No wrong number is dropped, even if no route gets to it.
  claim every runbook in runbooks { reports_numbers(result, runbook.outline) }

  // No block of any runbook is left out of the search for hosts, even if no route gets to it.
  claim every index, runbook in runbooks {
    every at, block in runbook.outline.page.blocks {
      reports_hosts(flow, hosts, result, Spot { runbook: index, block: at }, names_in(block))
    }
  }

  // Every route can be followed from the start of a procedure, and shows its problem.
  claim every problem in result { shows(flow, problem) }

  no_effects = List.filled(flow.nodes.size, Effect.nothing)
  search = Search.new(flow.graph, no_effects)
  reached = reached_nodes(flow, search)
  var problems = bad_references_and_numbers(runbooks, flow, search, reached)
  problems.append(retired_hosts(runbooks, flow, hosts, search, reached))
  problems.append(pauses_left(flow))
  problems.append(endless_loops(flow, search))
  problems.append(unreachable_text(flow, search, reached))
  problems.sort_by(problem => (flow.nodes[problem.node].spot.runbook, problem.line))
  problems
}

// Maps each node of the text that a route gets to, to itself or else to the copy that it gets to.
type Reached = Map<Size, Size>

fn reached_nodes(flow: Flow, search: Search) -> Reached {
  proved require is_plain_search(flow, search)
  claim maps_reached(flow, search, result)

  var reached = Reached()
  for at in 0..flow.nodes.size {
    invariant every node in 0..at {
      if search.has_found(node, false) { reached.has(flow.original(node)) }
    }

    if search.reaches(at) { _ = reached.get_or_insert(flow.original(at), at) }
  }

  prove every route: [Size] {
    if routes.is_route(flow.graph, route) { search.has_found(route[route.size - 1], false) }
  } by {
    routes.every_route_is_found(search, route)
  }

  reached
}

fn route_to(search: Search, reached: Reached, node: Size) -> List<Size>? {
  search.route_to(try reached.get(node))
}

// They're in the order of the text, even where several share a line.
fn bad_references_and_numbers(
  runbooks: [Runbook],
  flow: Flow,
  search: Search,
  reached: Reached,
) -> List<Problem> {
  proved require maps_reached(flow, search, reached)
  claim every bad in flow.bad_references { reports_reference(result, bad) }
  claim every runbook in runbooks { reports_numbers(result, runbook.outline) }
  claim every problem in result { shows(flow, problem) }

  var problems = bad_references(flow, search, reached)
  for index, runbook in runbooks {
    problems.append(misnumbered_steps(runbook.outline, index, flow, search, reached))
  }

  problems.sort_by(problem => problem.node)
  problems
}

// The outline is that of the runbook at `index`.
fn misnumbered_steps(
  outline: Outline,
  index: Size,
  flow: Flow,
  search: Search,
  reached: Reached,
) -> List<Problem> {
  proved require maps_reached(flow, search, reached)
  claim reports_numbers(result, outline)
  claim every problem in result { shows(flow, problem) }

  var problems = List<Problem>()
  for at, step in outline.steps {
    if not outline.is_misnumbered(at) { continue }
    previous = outline.steps[step.previous else panic("the first step may have any number")]
    node = flow.step_node(Spot { runbook: index, block: step.first_block })
    problems.push(Problem {
      kind: :misnumbered(Misnumbered { name: step.name, previous_name: previous.name }),
      node,
      line: outline.line_of(at),
      route: route_to(search, reached, node),
    })
  }

  problems
}

fn bad_references(flow: Flow, search: Search, reached: Reached) -> List<Problem> {
  proved require maps_reached(flow, search, reached)
  claim every bad in flow.bad_references { reports_reference(result, bad) }
  claim every problem in result { shows(flow, problem) }

  var problems = List<Problem>()
  for bad in flow.bad_references {
    invariant every problem in problems { shows(flow, problem) }

    route = route_to(search, reached, bad.node)
    problems.push(Problem { kind: :bad_reference(bad), node: bad.node, line: bad.line, route })
  }

  problems
}

fn retired_hosts(
  runbooks: [Runbook],
  flow: Flow,
  hosts: Hosts,
  search: Search,
  reached: Reached,
) -> List<Problem> {
  proved require maps_reached(flow, search, reached)
  claim every index, runbook in runbooks {
    every at, block in runbook.outline.page.blocks {
      reports_hosts(flow, hosts, result, Spot { runbook: index, block: at }, names_in(block))
    }
  }

  claim every problem in result { shows(flow, problem) }

  var problems = List<Problem>()
  for index, runbook in runbooks {
    invariant every done in 0..index {
      every at, block in runbooks[done].outline.page.blocks {
        reports_hosts(flow, hosts, problems, Spot { runbook: done, block: at }, names_in(block))
      }
    }

    blocks = runbook.outline.page.blocks
    var found = List<Problem>()
    for at, block in blocks {
      invariant every done in 0..at {
        reports_hosts(
          flow,
          hosts,
          found,
          Spot { runbook: index, block: done },
          names_in(blocks[done]),
        )
      }

      spot = Spot { runbook: index, block: at }
      found.append(host_problems(flow, search, reached, spot, hosts.retired_in(block)))
    }

    problems.append(found)
  }

  problems
}

fn host_problems(
  flow: Flow,
  search: Search,
  reached: Reached,
  spot: Spot,
  retired: [Retired],
) -> List<Problem> {
  proved require maps_reached(flow, search, reached)
  claim every host in retired { tells_of_host(flow, result, spot, host.name, host.line) }
  claim every problem in result { shows(flow, problem) }

  if retired.is_empty() { return [] }
  node = flow.entries.get(spot) else panic("every block has a node")
  route = route_to(search, reached, node)
  retired.map(host => Problem { kind: :retired_host(host), node, line: host.line, route })
}

fn effect_on(pause: Command, node: Node) -> Effect {
  :run(command) = node.kind else return :nothing
  if command == pause { :pause } else if command.undoes(pause) { :undo } else { :nothing }
}

fn effects_on(pause: Command, flow: Flow) -> List<Effect> {
  proved require not pause.is_undo
  claim result.size == flow.nodes.size
  claim every at, effect in result { (effect == :pause) == is_run_of(flow, at, pause) }
  claim every at, effect in result { (effect == :undo) == is_undo_of(flow, at, pause) }

  flow.nodes.map(node => effect_on(pause, node))
}

// Each pause that the runbooks have, once.
fn distinct_pauses(flow: Flow) -> List<Command> {
  claim every pause in result { not pause.is_undo }
  claim every node in flow.nodes {
    if node.kind is :run(command) and not command.is_undo { result.has(command) }
  }

  var pauses = List<Command>()
  for node in flow.nodes {
    if node.kind is :run(command) and not command.is_undo { _ = pauses.push_unique(command) }
  }

  pauses
}

// In the order of the text. An opening section's is among the copies.
fn endings_of(flow: Flow) -> List<Size> {
  claim are_endings(flow, result)

  List
    .filled_by(flow.nodes.size, node => Size(node))
    .filter(node => flow.nodes[node].kind is :ending(_))
    .sorted_by(node => flow.original(node))
}

// Pauses don't affect one another, so each is searched for by itself.
fn pauses_left(flow: Flow) -> List<Problem> {
  claim every pause: Command { reports_pause(flow, result, pause) }
  claim every problem in result { shows(flow, problem) }

  pauses = distinct_pauses(flow)
  endings = endings_of(flow)
  var problems = List<Problem>()
  for done, pause in pauses {
    invariant every at in 0..done { reports_pause(flow, problems, pauses[at]) }

    problems.append(left_in_effect(flow, endings, pause))
  }

  prove every pause: Command { reports_pause(flow, problems, pause) } by {
    if pauses.find(pause) is some(at) { equal_pause_is_reported(flow, problems, pauses[at], pause) }
  }

  problems
}

// Reports one pause, once for each ending that it can last until.
fn left_in_effect(flow: Flow, endings: [Size], pause: Command) -> List<Problem> {
  proved require are_endings(flow, endings), not pause.is_undo

  // No ending is left out of the search, and nothing that it finds is dropped.
  claim reports_pause(flow, result, pause)

  claim every problem in result {
    problem.kind is :still_paused(_) and shows_pause(flow, problem)
  }

  effects = effects_on(pause, flow)
  prove every route: [Size] {
    if ends_paused(flow, route, pause) {
      endings.has(route[route.size - 1])
        and routes.arrives(flow.graph, effects, route, route[route.size - 1], true)
    }
  }

  var problems = List<Problem>()
  found = routes.paused_endings(flow.graph, effects, endings)
  for done, route in found {
    invariant problems.size == done and every at in 0..done {
      problems[at].route == found[at] and is_run_of(flow, problems[at].node, pause)
    }

    invariant every problem in problems {
      problem.kind is :still_paused(_) and shows_pause(flow, problem)
    }

    place =
      route.find_last_where(each => effects[each] == :pause) else panic("the route has a pause")
    node = route[place]
    proof pause_stays(flow, route, place, pause)
    missed = next_undo(flow, effects, node)
    problems.push(Problem { kind: :still_paused(missed), node, line: flow.nodes[node].line, route })
  }

  problems
}

// The first undo below the pause in its runbook, which is likely the one that the author meant.
fn next_undo(flow: Flow, effects: [Effect], pause: Size) -> Size? {
  if flow.nodes[pause].is_repeated { return none }
  original = flow.original(pause)
  undo = original + try effects[original..].find(:undo)
  is_below = flow.nodes[undo].copy_of is none
    and flow.nodes[undo].spot.runbook == flow.nodes[pause].spot.runbook
  if is_below { undo } else { none }
}

// Reports each loop with no way out that a route gets into, at its last jump. A loop among steps
// that are repeated is in the graph more than once.
fn endless_loops(flow: Flow, search: Search) -> List<Problem> {
  proved require is_plain_search(flow, search)
  claim reports_loops(flow, result)
  claim every problem in result { problem.kind is :endless_loop and shows_loop(flow, problem) }

  jumps = List
    .filled_by(flow.nodes.size, node => Size(node))
    .filter(node => flow.nodes[node].kind is :jump(_))
  in_order = jumps.sorted_by(node => (flow.nodes[node].is_repeated, flow.original(node)))
  traps = loops.traps(flow.graph, preferred: in_order.reversed())
  edges = graph.Graph.of_lists(flow.graph.next.map(targets => targets.map(target => Int(target))))
  var problems = List<Problem>(), reported = Set<Size>()
  for node in traps {
    invariant every original in reported { tells_of_loop(flow, problems, original) }

    if reported.has(flow.original(node)) { continue }
    way_in = search.route_to(node) else continue
    problems.push(go_round(flow, edges, way_in, node))
    reported.add(flow.original(node))
  }

  proof reached_traps_suffice(flow, search, traps, problems)
  problems
}

// Carries a route that gets to a trap on, until it's back there.
fn go_round(flow: Flow, edges: graph.Graph, way_in: [Size], node: Size) -> Problem {
  proved require routes.is_route(flow.graph, way_in),
    way_in.last() == node,
    loops.is_trap(flow.graph, node)
  claim result.kind is :endless_loop and result.node == node and shows_loop(flow, result)

  way_round =
    edges.shortest_path(flow.graph.next[node][0], each => each == node) else panic("it's a loop")

  // The library doesn't claim that this is a path, so it's checked.
  var route = copy way_in
  for next in way_round {
    invariant routes.is_route(flow.graph, route)
      and route.size >= way_in.size
      and route[way_in.size - 1] == node

    if not flow.graph.next[route[route.size - 1]].has(Size(next)) {
      panic("the path follows edges")
    }

    route.push(Size(next))
  }

  if route.size == way_in.size or route.last() != node { panic("the path comes back") }
  Problem { kind: :endless_loop, node, line: flow.nodes[node].line, route }
}

fn is_meant_to_be_read(node: Node) -> Bool { node.kind is :step(_) | :jump(:go) | :run(_) }

// Reports each stretch of text that no route gets to.
fn unreachable_text(flow: Flow, search: Search, reached: Reached) -> List<Problem> {
  proved require maps_reached(flow, search, reached)
  claim every problem in result {
    problem.kind is :unreachable(_) and shows_way_past(flow, problem.route, problem.node)
  }

  var problems = List<Problem>(), last_reached = 0, is_reported = false
  for at, node in flow.nodes {
    invariant 0 <= last_reached <= at
      and every each in last_reached + 1..at { is_cut_off(flow, each) }

    if node.copy_of is not none { break }
    if reached.has(at) {
      last_reached = at
      is_reported = false
    } else if is_meant_to_be_read(node) and not is_reported {
      route = route_to(search, reached, last_reached)
      prove is_way_to(flow, route, last_reached)
      problems.push(Problem { kind: :unreachable(0), node: at, line: node.line, route })
      is_reported = true
    } else if node.kind is :step(_)
        and edit problems[problems.size - 1].kind is :unreachable(more) {
      more += 1
    }
  }

  problems
}
