// Searches all the routes through a graph, while keeping track of one pause.
//
// There may be infinitely many routes, but all that matters of one is the node that it's at and
// whether the pause is in effect. So a breadth-first search of those states covers them all.

// What passing through a node does to the pause.
pub type Effect = nothing | pause | undo

// `next[n]` lists the nodes that a reader can go to from node n.
pub data Graph { starts: List<Size>, next: List<List<Size>> }
  where starts.all(node => node < next.size),
    next.all(targets => targets.all(node => node < next.size))

pub spec fn is_route(graph: Graph, route: [Size]) -> Bool {
  route.size > 0
    and graph.starts.has(route[0])
    and every node in route { node < graph.next.size }
    and every at in 1..route.size { graph.next[route[at - 1]].has(route[at]) }
}

// The route has passed a pause, and no undo since.
pub spec fn leaves_paused(effects: [Effect], route: [Size]) -> Bool {
  any at in 0..route.size {
    effects.get(route[at]) == :pause
      and every later in at + 1..route.size { effects.get(route[later]) != :undo }
  }
}

pub spec fn arrives(
  graph: Graph,
  effects: [Effect],
  route: [Size],
  node: Int,
  is_paused: Bool,
) -> Bool {
  is_route(graph, route)
    and route[route.size - 1] == node
    and leaves_paused(effects, route) == is_paused
}

table is_paused_after(was_paused: Bool, effect: Effect) -> Bool {
  _     | :pause   => true
  _     | :undo    => false
  true  | :nothing => true
  false | :nothing => false
}

// A state that the search has reached, and the visit that it came from.
type Visit { node: Size, is_paused: Bool, from: Size? }

fn slot(node: Size, is_paused: Bool) -> Int {
  2 * node + if is_paused { 1 } else { 0 }
}

spec fn follows(graph: Graph, effects: [Effect], visits: [Visit], visit: Visit, at: Int) -> Bool {
  visit.node < graph.next.size
    and visit.node < effects.size
    and if visit.from is some(from) {
      from < at
        and from < visits.size
        and visits[from].node < graph.next.size
        and graph.next[visits[from].node].has(visit.node)
        and visit.is_paused == is_paused_after(visits[from].is_paused, effects[visit.node])
    } else {
      graph.starts.has(visit.node)
        and visit.is_paused == is_paused_after(false, effects[visit.node])
    }
}

// `places` has, in each state's slot, where it is in `visits`.
type Frontier { visits: List<Visit>, places: List<Size?> }

spec fn is_sound(graph: Graph, effects: [Effect], found: Frontier) -> Bool {
  effects.size == graph.next.size
    and found.places.size == 2 * effects.size
    and every at, visit in found.visits { follows(graph, effects, found.visits, visit, at) }
    and every index, place in found.places {
      if place is some(at) {
        at < found.visits.size and slot(found.visits[at].node, found.visits[at].is_paused) == index
      }
    }
}

spec fn has_entered(effects: [Effect], places: [Size?], nodes: [Size], was_paused: Bool) -> Bool {
  every node in nodes {
    node < effects.size
      and places.get(slot(node, is_paused_after(was_paused, effects[node]))) is some(some(_))
  }
}

// The first `done` visits have had all their edges followed.
spec fn is_closed(graph: Graph, effects: [Effect], found: Frontier, done: Int) -> Bool {
  has_entered(effects, found.places, graph.starts, false) and every at, visit in found.visits {
    if at < done {
      visit.node < graph.next.size
        and has_entered(effects, found.places, graph.next[visit.node], visit.is_paused)
    }
  }
}

fn Frontier.enter(edit self, graph: Graph, effects: [Effect], from: Size?) {
  proved require is_sound(graph, effects, self)
  proved require if from is some(at) { at < @visits.size }
  claim is_sound(graph, effects, self)
  claim @visits.size >= old @visits.size
  claim every at, visit in old @visits { @visits[at] == visit }
  claim every index, place in old @places {
    if place is not none { @places[index] == place }
  }

  claim if from is some(at) {
    has_entered(effects, @places, graph.next[@visits[at].node], @visits[at].is_paused)
  } else {
    has_entered(effects, @places, graph.starts, false)
  }

  was_paused = from is some(at) and @visits[at].is_paused
  nodes = if from is some(at) { graph.next[@visits[at].node][..] } else { graph.starts[..] }
  for done, node in nodes {
    invariant has_entered(effects, @places, nodes[..done], was_paused)

    is_paused = is_paused_after(was_paused, effects[node])
    if @places[slot(node, is_paused)] is none {
      @places[slot(node, is_paused)] = @visits.size
      @visits.push(Visit { node, is_paused, from })
    }
  }
}

pub type Search { pub readonly graph: read Graph, pub readonly effects: [Effect], found: Frontier }
  claim is_sound(@graph, @effects, @found)
  claim is_closed(@graph, @effects, @found, @found.visits.size)

// `effects` has an item for each node.
pub fn Search.new(graph: Graph, effects: [Effect]) -> Search {
  require effects.size == graph.next.size
  claim result.graph == graph and result.effects == effects

  var found = Frontier { visits: [], places: List.filled(2 * effects.size, none) }, done = 0
  found.enter(graph, effects, none)
  while done < found.visits.size {
    invariant is_sound(graph, effects, found) and is_closed(graph, effects, found, done)

    found.enter(graph, effects, done)
    done += 1
  }

  Search { graph, effects, found }
}

pub proof fn every_route_is_found(search: Search, route: [Size]) {
  require is_route(search.graph, route)
  claim search.has_found(route[route.size - 1], leaves_paused(search.effects, route))
  decreases route.size

  if route.size > 1 { every_route_is_found(search, route[..route.size - 1]) }
}

// The nodes on the way to a visit.
spec fn trail(visits: [Visit], at: Int) -> [Size] {
  decreases max(at, 0)

  visit = visits.get(at) else return []
  if visit.from is some(from) and from < at {
    trail(visits, from) + [visit.node]
  } else {
    [visit.node]
  }
}

proof fn trail_arrives(search: Search, at: Size) {
  require at < search.found.visits.size
  claim arrives(
    search.graph,
    search.effects,
    trail(search.found.visits, at),
    search.found.visits[at].node,
    search.found.visits[at].is_paused,
  )
  decreases at

  spec visit = search.found.visits[at]
  if visit.from is some(from) { trail_arrives(search, from) }
}

pub spec fn Search.has_found(self, node: Size, is_paused: Bool) -> Bool {
  node < @effects.size and @found.places[slot(node, is_paused)] is not none
}

pub proof fn edge_is_followed(search: Search, from: Size, to: Size) {
  require search.has_found(from, false),
    search.graph.next[from].has(to),
    search.effects[to] == :nothing
  claim search.has_found(to, false)
}

// Whether any route gets to `node` with the pause in that state.
pub fn Search.reaches(self, node: Size, is_paused: Bool = false) -> Bool {
  require node < @effects.size
  claim result == @has_found(node, is_paused)
  claim if not result {
    every route: [Size] { not arrives(@graph, @effects, route, node, is_paused) }
  }

  prove every route: [Size] {
    if arrives(@graph, @effects, route, node, is_paused) {
      @found.places[slot(node, is_paused)] is not none
    }
  } by {
    every_route_is_found(self, route)
  }

  @found.places[slot(node, is_paused)] is not none
}

// Returns a shortest route that gets to `node` with the pause in that state.
pub fn Search.route_to(self, node: Size, is_paused: Bool = false) -> List<Size>? {
  require node < @effects.size
  claim (result is not none) == @reaches(node, is_paused)
  claim if result is some(route) { arrives(@graph, @effects, route, node, is_paused) }

  last = try @found.places[slot(node, is_paused)]
  proof trail_arrives(self, last)
  var backwards = List<Size>(), place: Size? = last
  while place is some(at) {
    invariant if place is some(rest) {
      rest < @found.visits.size
        and trail(@found.visits, last) == trail(@found.visits, rest) + backwards.reversed()
    } else {
      trail(@found.visits, last) == backwards.reversed()
    }

    backwards.push(@found.visits[at].node)
    place = @found.visits[at].from
  }

  backwards.reversed()
}

// Returns a route for each of `endings` that a reader can get to with the pause in effect.
pub fn paused_endings(graph: Graph, effects: [Effect], endings: [Size]) -> List<List<Size>> {
  require effects.size == graph.next.size, endings.all(ending => ending < effects.size)

  // No route is missed, however long it is and however often it loops.
  claim every ending in endings {
    every route: [Size] {
      if arrives(graph, effects, route, ending, true) {
        result.any(shown => shown.last() == ending)
      }
    }
  }

  // Every route that's shown can be followed, and does end with the pause in effect.
  claim every shown in result {
    is_route(graph, shown) and endings.has(shown[shown.size - 1]) and leaves_paused(effects, shown)
  }

  search = Search.new(graph, effects)
  var routes = List<List<Size>>()
  for ending in endings {
    if search.route_to(ending, is_paused: true) is some(route) { routes.push(route) }
  }

  routes
}
