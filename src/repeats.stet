// Adds the routes that repeat steps to a graph.
//
// An edge can't say where to come back to, so each repeat has its own copy of the steps. So does a
// repeat that's among those copies, unless it's one that the reader is already carrying out.
import ./draft { Draft }
import ./extents { Extent }
import ./flow { Node }
import ./skips { Shortcut }

// The reader goes from the node `from` through the extent, and comes back to the node `to`.
// `instruction` is the same for all the repeats that one phrase calls for.
type Request { instruction: Size, from: Size, to: Size, extent: Extent }

// The repeats that are called for. They're kept until every block has a node.
pub type Repeats { wanted: List<Request> = [] }

pub fn Repeats.new() -> Repeats { Repeats {} }

// The reader may be meant to repeat any one of the extents.
pub fn Repeats.add(edit self, instruction: Size, from: Size, to: Size, meant: [Extent]) {
  for extent in meant { @wanted.push(Request { instruction, from, to, extent }) }
}

// Calls for each repeat from the copy of its nodes too, if they have one.
pub fn Repeats.add_copies(edit self, copies: Map<Size, Size>) {
  @wanted.append(@wanted.filter_map(request => {
    Request { ..request, from: try copies.get(request.from), to: copies[request.to] }
  }))
}

// Repeats that each take in the others can be carried out in any order, so their copies multiply.
const max_inner_repeat_nodes = 200_000

// Adds them to the draft, and adds the shortcuts that lead through the copies.
pub fn Repeats.connect(self, edit draft: Draft, edit shortcuts: List<Shortcut>) {
  if @wanted.is_empty() { return }
  repeats = @wanted.map(request => Repeat {
    instruction: request.instruction,
    from: request.from,
    to: request.to,
    first: draft.entry(request.extent.first),
    last: draft.exit(request.extent.last),
  })

  var endings = Set<Size>()
  for at, node in draft.nodes {
    if node.kind is :ending(_) { endings.add(at) }
  }

  repeated = unroll(draft.next, endings, shortcuts, repeats, max_inner_repeat_nodes)
  for node in repeated.copied {
    draft.nodes.push(Node { ..draft.nodes[node], copy_of: node, is_repeated: true })
  }

  draft.next = repeated.next
  shortcuts = repeated.shortcuts
}

// A request whose extent is the nodes `first..=last`.
type Repeat { instruction: Size, from: Size, to: Size, first: Size, last: Size }

// The graph's own nodes come first in `next`, and then a copy of each of `copied`.
type Routes { next: List<List<Size>>, shortcuts: List<Shortcut>, copied: List<Size> = [] }

// A graph without some of its routes could hide a pause, so none is made.
pub data TooMany {}

// One copy of a repeat's steps, whose nodes are `offset` past the originals. `outer` is the copy
// that the reader came from.
type Round { repeat: Repeat, offset: Int, outer: Size? }

// Fails if more than `limit` nodes would be copied for repeats inside others.
fn unroll(
  next: [List<Size>],
  endings: Set<Size>,
  shortcuts: [Shortcut],
  repeats: [Repeat],
  limit: Size,
) -> Routes {
  var routes = Routes { next, shortcuts }, rounds = List<Round>(), spent = 0
  leaving = shortcuts.group_by(shortcut => shortcut.from)
  starting = repeats.group_by(repeat => repeat.from)
  var pending: List<(Repeat, Size?)> = repeats.map(repeat => (repeat, none))
  while pending.get(rounds.size) is some((waiting, came_from)) {
    round = Round { repeat: waiting, offset: routes.next.size - waiting.first, outer: came_from }
    rounds.push(round)
    (repeat, offset) = (round.repeat, round.offset)
    under_way = rounds_under_way(rounds)
    outer_offset = under_way.get(1)?.offset else 0
    for node in repeat.first..=repeat.last {
      routes.copied.push(node)
      routes.next.push(
        if node == repeat.last {
          [repeat.to + outer_offset]
        } else {
          // An ending isn't copied, since a pause is reported once for each.
          next[node].map(target => if endings.has(target) {
            target
          } else {
            copy_in(under_way, target)
          })
        }
      )

      // A reader who skips past the last of the steps has finished repeating them.
      for shortcut in leaving.get(node) else [] {
        routes.shortcuts.push(Shortcut {
          ..shortcut,
          from: node + offset,
          to: min(shortcut.to, repeat.last) + offset,
        })
      }

      inner = starting.get(node) else continue
      if under_way.any(each => each.repeat.instruction == inner[0].instruction) { continue }
      spent += inner.sum(each => each.last - each.first + 1)
      if spent > limit { fail TooMany {} }
      for each in inner { pending.push((each, rounds.size - 1)) }
    }
  }

  departures = rounds.map(round => {
    outer_offset = if round.outer is some(at) { rounds[at].offset } else { 0 }
    (round.repeat.from + outer_offset, round.repeat.first + round.offset)
  })

  for (from, _) in departures { routes.next[from].clear() }
  for (from, copied_first) in departures { routes.next[from].push(copied_first) }
  routes
}

// The latest round, and then each one that it's inside.
fn rounds_under_way(rounds: [Round]) -> List<Round> {
  var found = List<Round>(), next: Size? = Size.of(rounds.size - 1)
  while next is some(at) {
    found.push(rounds[at])
    next = rounds[at].outer
  }

  found
}

// A reader who's sent out of the steps that they're repeating doesn't come back, but may still be
// among those of an outer repeat.
fn copy_in(under_way: [Round], node: Size) -> Size {
  round =
    under_way.first_where(each => each.repeat.first <= node <= each.repeat.last) else return node
  node + round.offset
}
