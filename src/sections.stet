// Finds the headings that change a reader's route.
import ./markers { Phase }
import ./outline { ends_step }
import ./page { Block }

// Where a reader goes from the end of a section.
pub type Sequel =
  | text_below   // since it's inside a phase or a step
  | phase(Size)  // the heading of the next phase
  | procedure    // the rest of it, which is nothing unless the numbering carries on
  | ending

// The text from a heading to just before `end_block`. If it isn't a phase, then it's inside one or
// inside a step, and may be followed or passed over.
pub data Section { first_block: Size, end_block: Size, phase: Phase?, sequel: Sequel }

// Returns them by their headings' blocks.
pub fn find(blocks: [Block]) -> Map<Size, Section> {
  var found = Map<Size, Section>()
  var ends = List<Size>()  // those of the sections that the block is in, outermost first
  for at, block in blocks {
    level = block.heading_level() else continue
    while ends.last() is some(end) and end <= at { _ = ends.pop() }
    is_inside = not ends.is_empty() or block.kind is :inner_heading(_)
    around = blocks[..ends.last() else blocks.size]
    var section = Section {
      first_block: at,
      end_block: end_of(around, at),
      phase: markers.of_phase(block.spans),
      sequel: :text_below,
    }

    if section.phase is some(phase) {
      section.sequel = sequel_of(around, at, phase, is_inside)
    } else if not is_inside {
      continue
    } else if blocks[at..section.end_block].find_where(
      each => is_step_beside(each, level, block.depth)
    ) is some(size) {
      section.end_block = at + size
    }

    ends.push(section.end_block)
    found[at] = section
  }

  found
}

fn sequel_of(blocks: [Block], heading: Size, phase: Phase, is_inside: Bool) -> Sequel {
  first = blocks[heading]
  var at = end_of(blocks, heading)
  while blocks.get(at) is some(block) and block.kind == first.kind and block.depth == first.depth {
    if markers.of_phase(block.spans) is some(next) {
      if next.word != phase.word or next.number <= phase.number {
        return if is_inside { :ending } else { :procedure }
      }

      return if is_inside { :text_below } else { :phase(at) }
    }

    at = end_of(blocks, at)
  }

  if is_inside { :text_below } else { :procedure }
}

// Returns where the text under a heading ends. Steps count as a list's items would, even if they
// have headings.
pub fn end_of(blocks: [Block], heading: Size) -> Size {
  first = blocks[heading]
  level = first.heading_level() else panic("it's a heading")
  is_inner = first.kind is :inner_heading(_)
  below = blocks[heading + 1..]
  size = below.find_where(block => match block.kind {
    :heading(other) => is_inner or other <= level
    :inner_heading(other) if is_inner and block.depth == first.depth => other <= level
    else => is_inner and ends_step(block, first.depth)
  })

  heading + 1 + (size else below.size)
}

// Whether the block starts a step whose heading is no deeper than a section's.
fn is_step_beside(block: Block, level: Int, depth: Size) -> Bool {
  block.depth == depth + 1
    and block.kind is :step(number)
    and number.heading() is some(heading)
    and heading.level <= level
}
