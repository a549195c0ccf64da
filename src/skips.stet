// Adds the routes that skip steps to a graph.
//
// Only a reader who was told to skip a step may do so. An edge can't say that, so the nodes that
// such a reader goes on through are copied, once for each set of skips that they could have been
// told of.
import graph
import ./destinations { Spot }
import ./draft { Draft }
import ./extents { Extent }
import ./flow { Node }

// An edge past some steps. It's for readers who have come through the node `told_at`, or a copy of
// that node, and for all readers if that's none.
pub data Shortcut { from: Size, to: Size, told_at: Size? }

// `told_at` is the node at which a reader learns of it, or none if it's for every reader. `from` is
// the node that they leave from, unless that's the first of the extent.
type Skip { extent: Extent, told_at: Size?, from: Size? = none }

// What may be left out. It's kept until every block has a node.
pub type Skips { sections: List<Shortcut> = [], wanted: List<Skip> = [] }

pub fn Skips.new() -> Skips { Skips {} }

// Lets every reader pass over the section between these two nodes.
pub fn Skips.add_section(edit self, from: Size, to: Size) {
  @sections.push(Shortcut { from, to, told_at: none })
}

// Notes an instruction at `node` to skip these steps or phases.
pub fn Skips.add(edit self, draft: Draft, node: Size, meant: [Extent], are_phases: Bool) {
  reader = draft.nodes[node].spot
  for extent in meant {
    @wanted.append(tellers(draft, node, extent).map(told_at => Skip { extent, told_at }))

    // A reader who's already in the phase leaves out the rest of it.
    if are_phases and extent.is_under_way(draft.runbooks, reader, reader.block) {
      @wanted.push(Skip { extent, told_at: none, from: node })
    }
  }
}

// Returns where a reader learns of the skip at `node`.
fn tellers(draft: Draft, node: Size, skipped: Extent) -> List<Size?> {
  reader = draft.nodes[node].spot
  outline = draft.runbooks[reader.runbook].outline

  // A reader may look at a note that's outside the steps at any time.
  own = outline.steps[outline.owners[reader.block].step else return [none]]

  // They read a step before they do it, so they see "skip this step" in time, and likewise a skip
  // of the substeps above.
  if skipped.is_under_way(draft.runbooks, reader, own.first_block) { return [none] }

  // They also know of it when they leave, as in "Repeat steps 1 to 4, but skip step 3".
  var found: List<Size?> = [node]
  for earlier in draft.entry(Spot { ..reader, block: own.first_block })..node {
    if draft.nodes[earlier].kind is :jump(_) { found.push(earlier) }
  }

  found
}

pub fn Skips.shortcuts(self, draft: Draft) -> List<Shortcut> {
  @sections + @wanted.map(skip => Shortcut {
    from: skip.from else draft.entry(skip.extent.first),
    to: draft.exit(skip.extent.last),
    told_at: skip.told_at,
  })
}

// Each skip that a reader may or may not have been told of can double the copies. This keeps them
// to a fraction of a second.
const max_remembered_skips = 500_000

// Adds the shortcuts to the draft. Returns false if every reader had to be given every one.
pub fn connect(edit draft: Draft, shortcuts: [Shortcut]) -> Bool {
  if shortcuts.is_empty() { return true }
  originals: List<Size> =
    List.filled_by(draft.nodes.size, node => draft.nodes[node].copy_of else node)
  exact = for_told_readers(draft.next, originals, shortcuts, max_remembered_skips) else {
    draft.next = for_all_readers(draft.next, shortcuts).next
    return false
  }

  for node in exact.copied {
    draft.nodes.push(Node { ..draft.nodes[node], copy_of: originals[node] })
  }

  draft.next = exact.next
  true
}

// The graph's own nodes come first in `next`, and then a copy of each of `copied`.
data Routes { next: List<List<Size>>, copied: List<Size> = [] }

// A reader at a node. `told` is in order, and has the skips that they may still have a use for.
type State { node: Size, told: List<Size> = [] }

// `originals` has each node's position in the text. Returns none if the copies would stand for more
// than `limit` skips in all.
fn for_told_readers(
  next: [List<Size>],
  originals: [Size],
  shortcuts: [Shortcut],
  limit: Size,
) -> Routes? {
  if shortcuts.all(shortcut => shortcut.told_at is none) { return for_all_readers(next, shortcuts) }

  earliest = earliest_ahead(for_all_readers(next, shortcuts).next, originals)
  leaving = shortcuts.group_by(shortcut => shortcut.from)
  var last_use = Map<Size, Size>()
  for shortcut in shortcuts {
    told_at = shortcut.told_at else continue
    last_use[told_at] = max(last_use.get(told_at) else 0, originals[shortcut.from])
  }

  var states = List.filled_by(next.size, node => State { node })
  var copies = Map<State, Size>(), edges = List<List<Size>>(), spent = 0
  while edges.size < states.size {
    State { node, told: earlier } = copy states[edges.size]
    var told = earlier, targets = copy next[node]
    if last_use.has(originals[node]) {
      told.push_unique(originals[node])
      told.sort()
    }

    for shortcut in leaving.get(node) else [] {
      is_barred = shortcut.told_at is some(told_at) and not told.has(told_at)
      if not is_barred { targets.push(shortcut.to) }
    }

    for edit target in targets {
      useful = told.filter(told_at => last_use[told_at] >= earliest[target])

      // An ending isn't copied, since a pause is reported once for each.
      if useful.is_empty() or next[target].is_empty() { continue }
      state = State { node: target, told: useful }
      target = copies.get_or_insert(state, states.size)
      if target == states.size {
        spent += state.told.size
        states.push(state)
      }
    }

    if spent > limit { return none }
    edges.push(targets)
  }

  Routes { next: edges, copied: states[next.size..].map(state => state.node) }
}

// This has every route that `for_told_readers` has, and may have some that nobody would take.
fn for_all_readers(next: [List<Size>], shortcuts: [Shortcut]) -> Routes {
  var routes = Routes { next }
  for shortcut in shortcuts { routes.next[shortcut.from].push(shortcut.to) }
  routes
}

// For each node, returns the earliest position in the text that it leads to.
fn earliest_ahead(next: [List<Size>], originals: [Size]) -> List<Size> {
  edges = graph.Graph.of_lists(next.map(targets => targets.map(target => Int(target))))
  in_order = List.filled_by(next.size, node => Int(node)).sorted_by(node => originals[node])

  // allow(slow-guard): it runs once, and the search itself visits every node.
  edges.first_goal(in_order)
    .map(goal => originals[in_order[goal else panic("each node is a goal")]])
}
