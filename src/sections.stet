// Finds the headings that change a reader's route.
import ./outline { ends_step }
import ./page { Block }

// The text from a heading to just before `end_block`. It may be followed or passed over.
pub data Section { first_block: Size, end_block: Size }

// Returns them by their headings' blocks.
pub fn find(blocks: [Block]) -> Map<Size, Section> {
  var found = Map<Size, Section>()
  for at, block in blocks {
    :inner_heading(level) = block.kind else continue
    under = blocks[at + 1..end_of(blocks, at)]
    size = under.find_where(each => is_step_beside(each, level, block.depth)) else under.size
    found[at] = Section { first_block: at, end_block: at + 1 + size }
  }

  found
}

// Returns where the text under a heading ends. Steps count as a list's items would, even if they
// have headings.
pub fn end_of(blocks: [Block], heading: Size) -> Size {
  first = blocks[heading]
  level = first.heading_level() else panic("it's a heading")
  is_inner = first.kind is :inner_heading(_)
  below = blocks[heading + 1..]
  size = below.find_where(block => match block.kind {
    :heading(other) => is_inner or other <= level
    :inner_heading(other) if is_inner and block.depth == first.depth => other <= level
    else => is_inner and ends_step(block, first.depth)
  })

  heading + 1 + (size else below.size)
}

// Whether the block starts a step whose heading is no deeper than a section's.
fn is_step_beside(block: Block, level: Int, depth: Size) -> Bool {
  block.depth == depth + 1
    and block.kind is :step(number)
    and number.heading() is some(heading)
    and heading.level <= level
}
