// Finds the whole steps or phases that a skip or a repeat is about.
import ./destinations { Destination, Runbook, Spot }

// The steps or the phases from the one that starts at `first` through the one that starts at
// `last`.
pub data Extent { first: Spot, last: Spot }

// If the numbers are ambiguous, each step that could be the first goes with the nearest last one,
// which is below it if any is.
pub fn between(
  runbooks: [Runbook],
  first: Destination,
  last: Destination,
  are_phases: Bool,
) -> List<Extent> {
  ends = last.spots
    .filter_map(spot => start_of(runbooks, spot, are_phases))
    .sorted_by(spot => spot.block)
  first.spots.filter_map(spot => {
    from = try start_of(runbooks, spot, are_phases)
    if ends.first_where(end => end.block >= from.block) is some(to) {
      Extent { first: from, last: to }
    } else {
      Extent { first: try ends.last(), last: from }
    }
  })
}

// A link may go to the middle of a step or a phase.
fn start_of(runbooks: [Runbook], spot: Spot, is_phase: Bool) -> Spot? {
  outline = runbooks[spot.runbook].outline
  if not is_phase {
    return Spot { ..spot, block: outline.steps[try outline.owners[spot.block].step].first_block }
  }

  for block in reverse 0..=spot.block {
    section = outline.sections.get(block) else continue
    if section.phase is not none and spot.block < section.end_block {
      return Spot { ..spot, block }
    }
  }

  none
}

// Whether a reader has come to it, and it lasts past the block of their runbook.
pub fn Extent.is_under_way(self, runbooks: [Runbook], reader: Spot, block: Size) -> Bool {
  if @first.runbook != reader.runbook or @first.block > reader.block { return false }
  outline = runbooks[reader.runbook].outline
  if outline.sections.get(@last.block) is some(phase) { return block < phase.end_block }
  outline.owners[@last.block].step is some(last) and block < outline.steps[last].end_block
}
