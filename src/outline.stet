// Groups a page's blocks into procedures and steps.
import ./markers { Phase }
import ./navigation
import ./openings { Opening }
import ./page { Block, Number, Page }
import ./sections { Section }
import ./typed

pub data Step {
  number: Number,
  name: Text,       // its marker, after those of the steps that it's in, as in "3.b"
  path: List<Int>,  // the ordinal of each part of its name
  parent: Size?,
  previous: Size?,  // the latest step above it with the same parent, in its procedure
  series: Size,  // the first of the steps that are numbered with it, which may be in several lists
  restarts: Size,  // how often the procedure's numbering has restarted before it
  procedure: Size,
  first_block: Size,
  end_block: Size,  // just past its last block, including those of its substeps
}

pub data Procedure { title: Text, first_block: Size, steps: List<Size> = [] }

// `step` is the innermost one.
pub data Owner { procedure: Size, step: Size? }

pub data Outline {
  page: Page,
  procedures: List<Procedure> = [],
  steps: List<Step> = [],
  owners: List<Owner> = [],              // one for each block
  sections: Map<Size, Section> = Map(),  // by their headings' blocks
  openings: Map<Size, Opening> = Map(),
}

pub fn Outline.of(take page: Page) -> Outline {
  var outline = Outline { page: navigation.put_back(typed.find_steps(page)) }
  outline.sections = sections.find(outline.page.blocks)
  starts = procedure_starts(outline.page.blocks)
  for at, first in starts {
    outline.add_procedure(first, end: starts.get(at + 1) else outline.page.blocks.size)
  }

  outline.openings = openings.find(outline)
  outline
}

// A heading starts a procedure, unless it's below one that has no steps yet, or the numbering
// carries on past it.
fn procedure_starts(blocks: [Block]) -> List<Size> {
  var starts: List<Size> = [0], level = 0, has_steps = false
  var previous: (Size, Number)? = none  // the latest step that isn't inside another
  var open_depth: Size? = none          // that step's depth, until it ends
  for at, block in blocks {
    if open_depth is some(depth) and ends_step(block, depth) { open_depth = none }
    if block.kind is :heading(next_level) {
      if has_steps or next_level <= level { starts.push(at) }
      level = next_level
      has_steps = false
    } else if block.kind is :step(number) and open_depth is none {
      if previous is some((before_at, before)) and carries_on(before, number) {
        starts.truncate(starts.partition_point(start => start <= before_at))
      }

      previous = (at, number)
      open_depth = block.depth
      has_steps = true
    }
  }

  starts
}

fn carries_on(before: Number, number: Number) -> Bool {
  (above, own) = (before.parts(), number.parts())
  is_alike = above.size > own.size or before.format == number.format
  is_next(above, own) and (above.size < own.size or (is_alike and number.ordinal != 1))
}

// Whether a path is one more than the path above it, as 4 is after 3 or 3.2, or is a substep of it.
fn is_next(above: [Int], path: [Int]) -> Bool {
  level = path.size - 1
  above.first_items(level) == path[..level]
    and (above.size == level or above[level] == path[level] - 1)
}

// Whether the block is past the end of a step at this depth.
pub fn ends_step(block: Block, depth: Size) -> Bool {
  block.depth < depth or (block.depth == depth and block.kind is :step(_))
}

fn Outline.add_procedure(edit self, first: Size, end: Size) {
  procedure = @procedures.size
  @procedures.push(Procedure { title: "", first_block: first })
  var open = List<Size>(), latest_child = Map<Size?, Size>()
  for at in first..end {
    block = @page.blocks[at]
    while open.last() is some(step)
        and ends_step(block, @page.blocks[@steps[step].first_block].depth) {
      _ = open.pop()
    }

    if block.kind is :heading(_) and @procedures[procedure].steps.is_empty() {
      @procedures[procedure].title = block.text()
    } else if block.kind is :step(number) {
      parent: Size? = open.last()
      step = @steps.size
      @steps.push(@next_step(number, at, parent, previous: latest_child.get(parent)))
      @procedures[procedure].steps.push(step)
      latest_child[parent] = step
      open.push(step)
    }

    for step in open { @steps[step].end_block = at + 1 }
    @owners.push(Owner { procedure, step: open.last() })
  }
}

fn Outline.next_step(self, number: Number, block: Size, parent: Size?, previous: Size?) -> Step {
  var step = Step {
    number,
    name: number.marker(),
    path: number.parts(),
    parent,
    previous,
    series: @steps.size,
    restarts: 0,
    procedure: @procedures.size - 1,
    first_block: block,
    end_block: block + 1,
  }

  if parent is some(outer) and not number.is_stray() {
    step.name = "{@steps[outer].name}.{step.name}"
    step.path = @steps[outer].path + step.path
  }

  if previous is some(before) {
    step.restarts = @steps[before].restarts
    if continues(@steps[before], step) {
      step.series = @steps[before].series
    } else {
      step.restarts += 1
    }
  }

  if parent is some(outer) { step.restarts = @steps[outer].restarts }

  step
}

fn continues(above: Step, step: Step) -> Bool {
  (before, number) = (above.number, step.number)
  if number.origin is :typed(_) { return number.ordinal != 1 or step.path > above.path }
  number.origin == before.origin
    or (number.format == before.format and number.ordinal > before.ordinal)
}

// Whether the step's number was typed, and can't follow that of the previous step.
pub fn Outline.is_misnumbered(self, at: Size) -> Bool {
  // A list's own numbers are never wrong, and nor is a first step or a restart.
  claim if result {
    @steps[at].number.origin is :typed(_)
      and @steps[at].previous is not none
      and @steps[at].number.ordinal != 1
  }

  // Any other plain number is wrong unless it's one more than the number above it.
  claim if @steps[at].number.origin is :typed(_)
      and @steps[at].number.ordinal != 1
      and @steps[at].path is [own]
      and @steps[at].previous is some(previous)
      and @steps[previous].path is [above] {
    result == (own != above + 1)
  }

  step = @steps[at]
  previous = step.previous else return false
  step.number.origin is :typed(_)
    and step.number.ordinal != 1
    and not is_next(@steps[previous].path, step.path)
}

// The phase that the block is the heading of.
pub fn Outline.phase_at(self, block: Size) -> Phase? { @sections.get(block)?.phase }

// The heading of the opening section that the block is in, if that section has no steps.
pub fn Outline.opening_section(self, block: Size) -> Size? {
  if @openings.get(block) is some(:section(heading)) { heading } else { none }
}

pub fn Outline.line_of(self, step: Size) -> Size { @page.blocks[@steps[step].first_block].line }

pub fn Procedure.name(self) -> Text {
  if @title.is_empty() { "(untitled)" } else { @title }
}

// Names the list that a step is in, such as "Failover", or "Failover (list 2)" after a restart.
pub fn Outline.list_name(self, step: Size) -> Text {
  name = @procedures[@steps[step].procedure].name()
  if @steps[step].restarts == 0 { name } else { "{name} (list {@steps[step].restarts + 1})" }
}

pub fn Outline.step_name(self, step: Size) -> Text {
  "{@list_name(step)}, step {@steps[step].name}"
}

// The step's first paragraph, apart from one that's only a picture or is navigation.
pub fn Outline.summary(self, step: Size) -> Text {
  blocks = @page.blocks[@steps[step].first_block + 1..@steps[step].end_block]
  blocks
      .first_where(
        block => block.kind is :step(_)
          or (block.kind != :navigation and not block.text().is_empty())
      )
      ?.text()
    else ""
}
