// The terms and lemmas behind the claims in loops.stet. None of this is compiled.
part of loops

proof fn walk_leads(graph: Graph, nodes: [Size], from: Size, to: Size) {
  require is_walk(graph, nodes, from, to)
  claim leads_to(graph, from, to)
}

proof fn leads_on(graph: Graph, from: Size, via: Size, to: Size) {
  require leads_to(graph, from, via), leads_to(graph, via, to)
  claim leads_to(graph, from, to)

  prove every first: Walk {
    every second: Walk {
      if is_walk(graph, first.nodes, from, via) and is_walk(graph, second.nodes, via, to) {
        leads_to(graph, from, to)
      }
    }
  } by {
    walk_leads(graph, first.nodes + second.nodes[1..], from, to)
  }
}

proof fn edge_leads(graph: Graph, from: Size, via: Size, to: Size) {
  require from < graph.next.size, graph.next[from].has(via), leads_to(graph, via, to)
  claim leads_to(graph, from, to)

  walk_leads(graph, [from, via], from, via)
  leads_on(graph, from, via, to)
}

spec fn is_reverse_of(graph: Graph, sources: [List<Size>]) -> Bool {
  sources.size == graph.next.size
    and every to, nodes in sources {
      every from in nodes { from < graph.next.size and graph.next[from].has(to) }
    }
    and every from, nodes in graph.next {
      every to in nodes { sources[to].has(from) }
    }
}

// A node's rank is the position of a goal that it leads to.
spec fn ranks_lead(graph: Graph, goals: [Size], ranks: [Size?]) -> Bool {
  ranks.size == graph.next.size and every node, rank in ranks {
    if rank is some(at) { at < goals.size and leads_to(graph, node, goals[at]) }
  }
}

spec fn has_rank_within(ranks: [Size?], node: Size, limit: Int) -> Bool {
  node < ranks.size and ranks[node] is some(rank) and rank <= limit
}

// Following an edge never brings an earlier goal within reach.
spec fn ranks_rise(graph: Graph, ranks: [Size?]) -> Bool {
  ranks.size == graph.next.size and every from, targets in graph.next {
    every to in targets {
      if ranks[to] is some(rank) { has_rank_within(ranks, from, rank) }
    }
  }
}

proof fn ranks_rise_along(graph: Graph, ranks: [Size?], nodes: [Size], from: Size, to: Size) {
  require ranks_rise(graph, ranks), is_walk(graph, nodes, from, to)
  claim if ranks[to] is some(rank) { has_rank_within(ranks, from, rank) }
  decreases nodes.size

  if nodes.size > 1 {
    ranks_rise_along(graph, ranks, nodes[..nodes.size - 1], from, nodes[nodes.size - 2])
  }
}

proof fn ranks_rise_between(graph: Graph, ranks: [Size?], from: Size, to: Size) {
  require ranks_rise(graph, ranks), leads_to(graph, from, to)
  claim if ranks[to] is some(rank) { has_rank_within(ranks, from, rank) }

  prove every walk: Walk {
    if is_walk(graph, walk.nodes, from, to) and ranks[to] is some(rank) {
      has_rank_within(ranks, from, rank)
    }
  } by {
    ranks_rise_along(graph, ranks, walk.nodes, from, to)
  }
}

// A reader who's at an exit has finished, or can leave its group.
spec fn is_exit(graph: Graph, groups: [Size?], node: Size) -> Bool {
  graph.next.get(node) is some(targets)
    and (targets.size == 0 or any next in targets { groups.get(next) != groups.get(node) })
}

proof fn stays_in_group(
  graph: Graph,
  groups: [Size?],
  ways_out: [Size?],
  nodes: [Size],
  from: Size,
  to: Size,
) {
  require groups.size == graph.next.size,
    ranks_rise(graph, ways_out),
    is_walk(graph, nodes, from, to),
    ways_out[from] is none
  require every node in 0..graph.next.size {
    if is_exit(graph, groups, node) { ways_out[node] is not none }
  }

  claim groups[to] == groups[from] and ways_out[to] is none
  decreases nodes.size

  if nodes.size > 1 {
    stays_in_group(graph, groups, ways_out, nodes[..nodes.size - 1], from, nodes[nodes.size - 2])
  }
}

proof fn goal_is_trap(graph: Graph, goals: [Size], groups: [Size?], ways_out: [Size?], goal: Size) {
  require ranks_lead(graph, goals, groups), ranks_rise(graph, ways_out), goal < graph.next.size
  require every node in 0..graph.next.size {
    if is_exit(graph, groups, node) { ways_out[node] is not none }
  }

  require ways_out[goal] is none and groups[goal] is some(at) and goals[at] == goal
  claim is_trap(graph, goal)

  prove every other: Size {
    every walk: Walk {
      if is_walk(graph, walk.nodes, goal, other) {
        groups[other] == groups[goal] and ways_out[other] is none
      }
    }
  } by {
    stays_in_group(graph, groups, ways_out, walk.nodes, goal, other)
  }
}

// Each exit that a reader takes puts them in a later group, so they can't take them forever.
proof fn no_trap_is_missed(
  graph: Graph,
  goals: [Size],
  groups: [Size?],
  exits: [Size],
  ways_out: [Size?],
  found: [Size],
  from: Size,
) {
  require ranks_lead(graph, goals, groups),
    ranks_rise(graph, groups),
    ranks_lead(graph, exits, ways_out)
  require every group in groups { group is not none }, from < graph.next.size
  require every node in exits { node < graph.next.size and is_exit(graph, groups, node) }
  require every node in 0..graph.next.size {
    if ways_out[node] is none and groups[node] is some(at) and goals[at] == node { found.has(node) }
  }

  require every at, goal in goals { has_rank_within(groups, goal, at) }
  claim ends_or_meets(graph, from, found)
  decreases goals.size - (groups[from] else 0)

  spec goal = goals[groups[from] else 0]
  ranks_rise_between(graph, groups, from, goal)
  if ways_out[goal] is some(way) {
    spec exit = exits[way]
    leads_on(graph, from, goal, exit)
    ranks_rise_between(graph, groups, from, exit)
    if graph.next[exit].first_where(each => groups[each] != groups[exit]) is some(next) {
      no_trap_is_missed(graph, goals, groups, exits, ways_out, found, next)
      prove every last: Size {
        if leads_to(graph, next, last) { leads_to(graph, from, last) }
      } by {
        edge_leads(graph, exit, next, last)
      }
    }
  }
}
