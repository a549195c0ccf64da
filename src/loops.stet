// Finds the loops in a graph that have no way out, in time that's proportional to its size.
part loop_proofs

import ./routes { Graph }

// Some nodes in turn. Unlike a list in the code, it can be any length.
pub spec data Walk { nodes: List<Size> }

pub spec fn is_walk(graph: Graph, nodes: [Size], from: Size, to: Size) -> Bool {
  nodes.size > 0
    and nodes[0] == from
    and nodes[nodes.size - 1] == to
    and every node in nodes { node < graph.next.size }
    and every at in 1..nodes.size { graph.next[nodes[at - 1]].has(nodes[at]) }
}

// A node also leads to itself.
pub spec fn leads_to(graph: Graph, from: Size, to: Size) -> Bool {
  opaque

  claim if result { from < graph.next.size and to < graph.next.size }

  any walk: Walk { is_walk(graph, walk.nodes, from, to) }
}

// Wherever a reader goes from this node, they have to go on, and can come back to it.
pub spec fn is_trap(graph: Graph, node: Size) -> Bool {
  node < graph.next.size and every other: Size {
    if leads_to(graph, node, other) { graph.next[other].size > 0 and leads_to(graph, other, node) }
  }
}

// Lists the nodes that have an edge to each node.
fn sources_of(graph: Graph) -> List<List<Size>> {
  claim is_reverse_of(graph, result)

  var sources = List.filled(graph.next.size, List<Size>())
  for from, targets in graph.next {
    invariant every to, nodes in sources {
      every each in nodes { each < graph.next.size and graph.next[each].has(to) }
    }

    for target in targets { sources[target].push(from) }
  }

  sources
}

// For each node, returns the position of the first of `goals` that it leads to.
fn first_goals(graph: Graph, sources: [List<Size>], goals: [Size]) -> List<Size?> {
  proved require is_reverse_of(graph, sources), every goal in goals { goal < graph.next.size }
  claim ranks_lead(graph, goals, result) and ranks_rise(graph, result)
  claim every at, goal in goals { has_rank_within(result, goal, at) }

  var ranks: List<Size?> = List.filled(graph.next.size, none)
  for rank, goal in goals {
    if ranks[goal] is none { spread_rank(graph, sources, goal, rank, edit ranks) }
  }

  ranks
}

// Gives the rank to the goal, and to each node that leads to it and has none yet.
fn spread_rank(
  graph: Graph,
  sources: [List<Size>],
  goal: Size,
  rank: Size,
  edit ranks: List<Size?>,
) {
  proved require is_reverse_of(graph, sources), ranks_rise(graph, ranks)
  proved require goal < ranks.size and ranks[goal] is none
  proved require every each in ranks {
    if each is some(at) { at < rank }
  }

  claim ranks_rise(graph, ranks) and ranks[goal] == rank
  claim every node, before in old ranks {
    ranks[node] == before
      or (before is none and ranks[node] == rank and leads_to(graph, node, goal))
  }

  proof walk_leads(graph, [goal], goal, goal)
  ranks[goal] = rank
  var found: List<Size> = [goal], done = 0
  while done < found.size {
    to = found[done]
    for seen, source in sources[to] {
      invariant every node in found { node < ranks.size and ranks[node] == rank }
      invariant every node, before in old ranks {
        ranks[node] == before
          or (before is none
            and ranks[node] == rank
            and leads_to(graph, node, goal)
            and found.has(node))
      }

      invariant every at in 0..done {
        every from in sources[found[at]] { ranks[from] is not none }
      }

      invariant every from in sources[to][..seen] { ranks[from] is not none }

      if ranks[source] is none {
        proof edge_leads(graph, source, to, goal)
        ranks[source] = rank
        found.push(source)
      }
    }

    done += 1
  }
}

// A reader who's at this node can get to one with nothing after it, or to one of `traps`.
pub spec fn ends_or_meets(graph: Graph, node: Size, traps: [Size]) -> Bool {
  any last: Size {
    leads_to(graph, node, last) and (graph.next[last].size == 0 or traps.has(last))
  }
}

// Returns one node of each loop that has no way out, which is its first in `preferred` if it has
// any.
//
// Nodes are grouped by the first goal that they lead to, and every node is a goal. So if a group's
// goal leads to no exit, all that it does lead to leads back to it.
pub fn traps(graph: Graph, preferred: [Size]) -> List<Size> {
  proved require every node in preferred { node < graph.next.size }
  claim every node in result { is_trap(graph, node) }
  claim every node in 0..graph.next.size { ends_or_meets(graph, node, result) }

  nodes = List.filled_by(graph.next.size, node => Size(node))
  goals = preferred + nodes
  sources = sources_of(graph)
  groups = first_goals(graph, sources, goals)
  exits = nodes.filter(node => {
    graph.next[node].is_empty() or graph.next[node].any(next => groups[next] != groups[node])
  })

  ways_out = first_goals(graph, sources, exits)
  found =
    nodes.filter(node => ways_out[node] is none and groups[node] is some(at) and goals[at] == node)

  prove every node in found { is_trap(graph, node) } by {
    goal_is_trap(graph, goals, groups, ways_out, node)
  }

  prove every node in 0..graph.next.size { ends_or_meets(graph, node, found) } by {
    no_trap_is_missed(graph, goals, groups, exits, ways_out, found, node)
  }

  found
}
