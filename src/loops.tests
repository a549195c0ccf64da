test "a loop is a trap only if no edge leaves it" {
  expect traps(Graph { starts: [0], next: [[1], [0, 2], []] }, []) == []
  expect traps(Graph { starts: [0], next: [[1], [0, 2], [3], [2]] }, [1, 3, 2]) == [3]
  expect traps(Graph { starts: [], next: [] }, []) == []
}

type Node = Int where 0 <= it < 6

fn reached_from(graph: Graph, node: Size) -> Set<Size> {
  var reached = Set.of(graph.next[node])
  for _ in graph.next {
    for each in reached.keys() { reached.extend(graph.next[each]) }
  }

  reached
}

test "each trap is found once, by its most preferred node" (
  edges: List<(Node, Node)>,
  wanted: List<Node>,
) {
  var next = List.filled(6, List<Size>())
  for (from, to) in edges { next[from].push(to) }
  graph = Graph { starts: [], next }
  preferred = wanted.map(node => Size(node))

  var expected = Set<Size>()
  for node in 0..6 {
    members = reached_from(graph, node)
    if members.all(member => reached_from(graph, member).has(node))
        and members.keys().min() is some(first) {
      expected.add(preferred.first_where(each => members.has(each)) else first)
    }
  }

  expect traps(graph, preferred) == expected.keys().sorted()
}
