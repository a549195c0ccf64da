test "a branch that skips the undo is found" {
  graph = Graph { starts: [0], next: [[1], [2, 3], [3], []] }
  expect paused_endings(graph, [:pause, :nothing, :undo, :nothing], [3]) == [[0, 1, 3]]
  expect paused_endings(graph, [:pause, :undo, :nothing, :nothing], [3]) == []
}

test "a route may have to go round a loop" {
  graph = Graph { starts: [0], next: [[1, 2], [0], []] }
  expect paused_endings(graph, [:nothing, :pause, :nothing], [2]) == [[0, 1, 0, 2]]
}

test "the route that's shown is a shortest one" {
  graph = Graph { starts: [0], next: [[1, 3], [2], [3], [], [3]] }
  effects = List.filled(5, Effect.nothing)
  search = Search.new(graph, effects)
  expect search.route_to(3) == [0, 3] and search.route_to(4) is none
}
