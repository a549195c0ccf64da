// The edges to other blocks, which are added to a draft once every block has a node.
//
// A reader goes through opening sections to the first steps, unless they're sent straight to one.
// An edge can't say which, so such a reader has a copy of the nodes, in which each section ends.
import ./destinations { Runbook, Spot }
import ./draft { Draft }
import ./flow { Node }

type Jump { from: Size, to: Spot, is_to_page: Bool }

pub type Jumps {
  wanted: List<Jump> = [],
  opening_ends: List<Size> = [],  // the last node of each opening section
}

pub fn Jumps.new() -> Jumps { Jumps {} }

// `is_to_page` says that the spot is only where the page that's linked to starts.
pub fn Jumps.add(edit self, from: Size, to: Spot, is_to_page: Bool = false) {
  @wanted.push(Jump { from, to, is_to_page })
}

pub fn Jumps.note_opening_end(edit self, node: Size) { @opening_ends.push(node) }

// Adds the edges, and returns the copy of each node that has one.
pub fn Jumps.connect(self, edit draft: Draft) -> Map<Size, Size> {
  copies = @copy_openings(edit draft)
  for jump in @wanted {
    entry = draft.entry(jump.to)
    target = if jump.is_straight(draft.runbooks) { copies.get(entry) else entry } else { entry }
    is_diverted = target != entry and not jump.stays_in_section(draft)
    draft.next[jump.from].push(if is_diverted { target } else { entry })
    if copies.get(jump.from) is some(from) { draft.next[from].push(target) }
  }

  copies
}

fn opening_section(runbooks: [Runbook], spot: Spot) -> Size? {
  runbooks[spot.runbook].outline.opening_section(spot.block)
}

// Whether it's to an opening section, and not to the page or the heading that this opens.
fn Jump.is_straight(self, runbooks: [Runbook]) -> Bool {
  not @is_to_page and opening_section(runbooks, @to) is not none
}

// A link further down the same section doesn't change where its reader is going.
fn Jump.stays_in_section(self, draft: Draft) -> Bool {
  from = draft.nodes[@from].spot
  from.runbook == @to.runbook
    and opening_section(draft.runbooks, from) == opening_section(draft.runbooks, @to)
}

// Copies the openings of each runbook that has a section that a reader is sent straight to.
fn Jumps.copy_openings(self, edit draft: Draft) -> Map<Size, Size> {
  runbooks = draft.runbooks
  visited = Set.of(@wanted.filter(jump => jump.is_straight(runbooks)).map(jump => jump.to.runbook))
  var copies = Map<Size, Size>()
  for at, node in draft.nodes {
    // An ending isn't copied, since a pause is reported once for each.
    if visited.has(node.spot.runbook)
        and runbooks[node.spot.runbook].outline.openings.has(node.spot.block)
        and node.kind is not :ending(_) {
      copies[at] = draft.nodes.size + copies.size
    }
  }

  for original, _ in copies {
    copied = draft.add(Node { ..draft.nodes[original], copy_of: original })
    draft.next[copied] = draft.next[original].map(target => copies.get(target) else target)
  }

  for last in @opening_ends {
    copied = copies.get(last) else continue
    ending = draft.add(Node { ..draft.nodes[copied], kind: :ending(:last_step) })
    draft.next[copied] = [ending]
  }

  copies
}
