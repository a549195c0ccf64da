// Adds the routes that skip steps to a graph.
//
// Only a reader who was told to skip a step may do so. An edge can't say that, so the nodes that
// such a reader goes on through are copied, once for each set of skips that they could have been
// told of.
import graph

// An edge past some steps. It's for readers who have come through the node `told_at`, or a copy of
// that node, and for all readers if that's none.
pub data Shortcut { from: Size, to: Size, told_at: Size? }

// The graph's own nodes come first in `next`, and then a copy of each of `copied`.
pub data Routes { next: List<List<Size>>, copied: List<Size> = [] }

// A reader at a node. `told` is in order, and has the skips that they may still have a use for.
type State { node: Size, told: List<Size> = [] }

// `originals` has each node's position in the text. Returns none if the copies would stand for more
// than `limit` skips in all.
pub fn for_told_readers(
  next: [List<Size>],
  originals: [Size],
  shortcuts: [Shortcut],
  limit: Size,
) -> Routes? {
  if shortcuts.all(shortcut => shortcut.told_at is none) { return for_all_readers(next, shortcuts) }

  earliest = earliest_ahead(for_all_readers(next, shortcuts).next, originals)
  leaving = shortcuts.group_by(shortcut => shortcut.from)
  var last_use = Map<Size, Size>()
  for shortcut in shortcuts {
    told_at = shortcut.told_at else continue
    last_use[told_at] = max(last_use.get(told_at) else 0, originals[shortcut.from])
  }

  var states = List.filled_by(next.size, node => State { node })
  var copies = Map<State, Size>(), edges = List<List<Size>>(), spent = 0
  while edges.size < states.size {
    State { node, told: earlier } = copy states[edges.size]
    var told = earlier, targets = copy next[node]
    if last_use.has(originals[node]) {
      told.push_unique(originals[node])
      told.sort()
    }

    for shortcut in leaving.get(node) else [] {
      is_barred = shortcut.told_at is some(told_at) and not told.has(told_at)
      if not is_barred { targets.push(shortcut.to) }
    }

    for edit target in targets {
      useful = told.filter(told_at => last_use[told_at] >= earliest[target])

      // An ending isn't copied, since a pause is reported once for each.
      if useful.is_empty() or next[target].is_empty() { continue }
      state = State { node: target, told: useful }
      target = copies.get_or_insert(state, states.size)
      if target == states.size {
        spent += state.told.size
        states.push(state)
      }
    }

    if spent > limit { return none }
    edges.push(targets)
  }

  Routes { next: edges, copied: states[next.size..].map(state => state.node) }
}

// This has every route that `for_told_readers` has, and may have some that nobody would take.
pub fn for_all_readers(next: [List<Size>], shortcuts: [Shortcut]) -> Routes {
  var routes = Routes { next }
  for shortcut in shortcuts { routes.next[shortcut.from].push(shortcut.to) }
  routes
}

// For each node, returns the earliest position in the text that it leads to.
fn earliest_ahead(next: [List<Size>], originals: [Size]) -> List<Size> {
  edges = graph.Graph.of_lists(next.map(targets => targets.map(target => Int(target))))
  in_order = List.filled_by(next.size, node => Int(node)).sorted_by(node => originals[node])

  // allow(slow-guard): it runs once, and the search itself visits every node.
  edges.first_goal(in_order)
    .map(goal => originals[in_order[goal else panic("each node is a goal")]])
}
