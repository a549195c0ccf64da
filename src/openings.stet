// Finds the sections with no steps that a page opens with, or a heading that has subsections.
import ./outline { Outline }

// What a block that comes before the first steps is under.
pub type Opening =
  | introduction   // no heading, or one whose section has those steps
  | section(Size)  // this heading, whose section has none

// Returns them by their blocks. The procedure that has the first steps isn't among them.
pub fn find(outline: Outline) -> Map<Size, Opening> {
  var found = Map<Size, Opening>()
  var free = 0  // the first block past the latest phase, and the latest procedure that has steps
  for at, block in outline.page.blocks {
    // A phase has its own rules for where it leads, even if it has no steps.
    is_phase = outline.phase_at(at) is not none
    if block.kind is not :step(_) and not is_phase { continue }

    procedure = outline.owners[at].procedure
    if free < outline.procedures[procedure].first_block { add(edit found, outline, free, at) }
    free = max(free, outline.procedures.get(procedure + 1)?.first_block else outline.owners.size)
    if is_phase { free = max(free, outline.sections[at].end_block) }
  }

  found
}

// Adds those from `free` on that lead up to the step or the phase at `goal`.
fn add(edit found: Map<Size, Opening>, outline: Outline, free: Size, goal: Size) {
  blocks = outline.page.blocks
  var around = List<Size>()  // the headings whose sections have the goal, innermost first
  var level = blocks[goal].heading_level() else 7
  for at in reverse free..goal {
    if blocks[at].heading_level() is some(own) and own < level {
      around.push(at)
      level = own
    }
  }

  first = if free == 0 { 0 } else { around.last() else return }
  var opening = Opening.introduction
  for at in first..outline.procedures[outline.owners[goal].procedure].first_block {
    if blocks[at].kind is :heading(_) {
      opening = if around.has(at) { :introduction } else { :section(at) }
    }

    found[at] = opening
  }
}
