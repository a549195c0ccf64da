// A graph that's being written, a node at a time and in the order of the text.
import ./destinations { Runbook, Spot }
import ./flow { Kind, Node }

pub data Draft {
  runbooks: [Runbook],
  nodes: List<Node> = [],
  next: List<List<Size>> = [],
  starts: List<Size> = [],
  entries: Map<Spot, Size> = Map(),  // each block's first node
  exits: Map<Spot, Size> = Map(),  // the last node of each step and each phase
  detours: Map<Size, Size> = Map(),  // the last node of the latest detour from each of these
  tail: Size? = none,  // the node that leads to the next one, unless the reader has left
}

pub fn Draft.entry(self, spot: Spot) -> Size {
  @entries.get(spot) else panic("every block has a node")
}

pub fn Draft.exit(self, spot: Spot) -> Size {
  @exits.get(spot) else panic("every step and every phase has an exit")
}

// Adds a node that nothing leads to yet.
pub fn Draft.add(edit self, take node: Node) -> Size {
  at = @nodes.size
  @nodes.push(node)
  @next.push([])
  at
}

// Adds a node that the tail leads to. The tail stays where it is.
pub fn Draft.branch(edit self, take node: Node) -> Size {
  at = @add(node)
  if @tail is some(tail) { @next[tail].push(at) }
  at
}

// Adds a node that the reader passes through.
pub fn Draft.pass(edit self, spot: Spot, take kind: Kind = :passage) -> Size {
  line = @runbooks[spot.runbook].outline.page.blocks[spot.block].line
  at = @branch(Node { kind, spot, line })
  @tail = at
  at
}

// Nodes that a reader may go through, and then go on as if they hadn't.
pub data Detour { first: Size, last: Size }

// It comes after any others from the same node.
pub fn Draft.add_detour(edit self, from: Size, detour: Detour) {
  @next[@detours.get(from) else from].push(detour.first)
  @detours[from] = detour.last
}

// Leads each detour on to wherever the node that it's from leads, once that's known. `copies` has
// the copy of each node that has one.
pub fn Draft.end_detours(edit self, copies: Map<Size, Size>) {
  for from, last in @detours {
    @next[last] = @next[from]
    if copies.get(from) is some(copied) { @next[copies[last]] = @next[copied] }
  }
}
