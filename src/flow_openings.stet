// A reader goes through opening sections to the first steps, unless they're sent straight to one.
// An edge can't say which, so such a reader has a copy of the nodes, in which each section ends.
part of flow

fn Builder.opening_section(self, spot: Spot) -> Size? {
  @runbooks[spot.runbook].outline.opening_section(spot.block)
}

// Whether it's to an opening section, and not to the page or the heading that this opens.
fn Builder.is_straight(self, jump: Jump) -> Bool {
  not jump.is_to_page and @opening_section(jump.to) is not none
}

// A link further down the same section doesn't change where its reader is going.
fn Builder.stays_in_section(self, jump: Jump) -> Bool {
  from = @draft.nodes[jump.from].spot
  from.runbook == jump.to.runbook and @opening_section(from) == @opening_section(jump.to)
}

// Returns the copy of each node that has one.
fn Builder.copy_openings(edit self) -> Map<Size, Size> {
  visited = Set.of(@jumps.filter(jump => @is_straight(jump)).map(jump => jump.to.runbook))
  var copies = Map<Size, Size>()
  for at, node in @draft.nodes {
    // An ending isn't copied, since a pause is reported once for each.
    if visited.has(node.spot.runbook)
        and @runbooks[node.spot.runbook].outline.openings.has(node.spot.block)
        and node.kind is not :ending(_) {
      copies[at] = @draft.nodes.size + copies.size
    }
  }

  for original, _ in copies {
    @draft.nodes.push(Node { ..@draft.nodes[original], copy_of: original })
    @draft.next.push(
      if @section_endings.get(original) is some(ending) {
        [ending]
      } else {
        @draft.next[original].map(target => copies.get(target) else target)
      }
    )
  }

  @errands.append(@errands.filter_map(errand => {
    Errand { ..errand, from: try copies.get(errand.from), to: copies[errand.to] }
  }))

  copies
}
