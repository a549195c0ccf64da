// Turns runbooks into one graph of everything that a reader can do next.
part flow_rules

import ./choices { Choices }
import ./conditions { Instruction, Part }
import ./cues { Verb }
import ./destinations { Destination, Fault, Runbook, Spot }
import ./draft { Detour, Draft }
import ./extents { Extent }
import ./jumps { Jumps }
import ./page { Block }
import ./pairs { Command, Pairs }
import ./references { Place, Reference, Titles, Which }
import ./repeats { Repeats }
import ./routes { Graph }
import ./sections { Section }
import ./skips { Skips }

pub type Ending = stop | last_step | hand_off

pub type Kind =
  | passage     // text, a fork or a join
  | border      // the start or the end of a section, for a reader who may not go into it
  | step(Size)  // the start of a step
  | jump(Verb)  // if it leads nowhere, the reader is stuck
  | run(Command)
  | ending(Ending)

pub data Node {
  kind: Kind,
  spot: Spot,
  line: Size,
  quote: Text = "",       // the words that call for it, if any do
  copy_of: Size? = none,  // nodes are copied for readers whose way on isn't the usual one
  is_repeated: Bool = false,
}

// A reference at this node doesn't lead to exactly one place.
pub data BadReference { node: Size, quote: Text, line: Size, fault: Fault, spots: List<Spot> }

// The nodes are in the order of the text, and then come the copies. The graph starts at each
// procedure and each phase.
pub data Flow {
  graph: Graph,
  nodes: List<Node>,
  entries: Map<Spot, Size>,  // each block's first node
  bad_references: List<BadReference>,
  has_open_skips: Bool,  // there were too many to keep track of, so any reader may take any skip
}
  where nodes.size == graph.next.size,
    // A reader is never left with nowhere to go, except at an ending or a dead end that's reported.
    every at, node in nodes {
      not graph.next[at].is_empty()
        or node.kind is :ending(_)
        or bad_references.any(bad => bad.node == (node.copy_of else at))
    }

// The node of the text that this one is, or is a copy of.
pub fn Flow.original(self, node: Size) -> Size { @nodes[node].copy_of else node }

// The node of the step whose first block is at the spot.
pub fn Flow.step_node(self, spot: Spot) -> Size {
  entry = @entries.get(spot) else panic("every block has a node")
  entry + (@nodes[entry..].find_where(node => node.kind is :step(_)) else panic("it's a step"))
}

// `entry` is the node from which a reader may pass it over, unless it's a phase.
type OpenSection { section: Section, depth: Size, entry: Size }

// Goes through the blocks in order. Jumps, skips and repeats may be to any block, so they're only
// gathered on the way.
type Builder {
  runbooks: [Runbook],
  pairs: read Pairs,
  draft: Draft,
  spot: Spot = Spot { runbook: 0, block: 0 },  // the block that's being added
  choices: Choices = Choices.new(),
  sections: List<OpenSection> = [],  // those that are open, outermost first
  jumps: Jumps = Jumps.new(),
  skips: Skips = Skips.new(),
  repeats: Repeats = Repeats.new(),
  bad_references: List<BadReference> = [],
}

pub fn Flow.of(runbooks: [Runbook], pairs: Pairs) -> Flow {
  // No reference to a missing step or phase is dropped, whatever its verb and even if no route gets
  // to it.
  claim if succeeds {
    every index in 0..runbooks.size { notes_runbook(runbooks, pairs, index, result.bad_references) }
  }

  var builder = Builder { runbooks, pairs, draft: Draft { runbooks } }
  for index in 0..runbooks.size { builder.add_runbook(index) }

  // Each of these may copy nodes, along with the routes that have been added before it.
  copies = builder.jumps.connect(edit builder.draft)
  builder.draft.end_detours(copies)
  builder.repeats.add_copies(copies)
  var shortcuts = builder.skips.shortcuts(builder.draft)
  builder.repeats.connect(edit builder.draft, edit shortcuts)
  has_open_skips = not skips.connect(edit builder.draft, shortcuts)
  Flow {
    graph: Graph { starts: builder.draft.starts, next: builder.draft.next },
    nodes: builder.draft.nodes,
    entries: builder.draft.entries,
    bad_references: builder.bad_references,
    has_open_skips,
  }
}

fn Builder.pass(edit self, take kind: Kind = :passage) -> Size { @draft.pass(@spot, kind) }

// Adds the node of an instruction, which the reader needn't pass through.
fn Builder.branch(edit self, take kind: Kind, instruction: Instruction) -> Size {
  @draft.branch(Node { kind, spot: @spot, line: instruction.line, quote: instruction.quote })
}

fn Builder.close_choices(edit self, from_depth: Size) {
  @choices.close(edit @draft, @spot, from_depth)
}

fn Builder.add_runbook(edit self, index: Size) {
  claim identical(@runbooks, old @runbooks) and identical(@pairs, old @pairs)
  claim (old @bad_references).is_prefix_of(@bad_references)
  claim notes_runbook(@runbooks, @pairs, index, @bad_references)

  runbooks = @runbooks
  outline = runbooks[index].outline
  titles = destinations.titles_of(runbooks, index)
  for block, owner in outline.owners {
    invariant every done in 0..block {
      notes_block(@runbooks, @pairs, titles, Spot { runbook: index, block: done }, @bad_references)
    }

    @spot = Spot { runbook: index, block }
    if outline.sections.get(block) is some(section) { @begin_section(section) }
    if block == outline.procedures[owner.procedure].first_block
        or outline.phase_at(block) is not none {
      @add_start()
    }

    @add_block(titles)

    @end_block()
  }
}

fn Builder.add_start(edit self) { @draft.starts.push(@pass(:border)) }

// Ends all that this is the last block of.
fn Builder.end_block(edit self) {
  @end_steps()
  @end_sections(from_depth: 0)
  runbooks = @runbooks
  outline = runbooks[@spot.runbook].outline
  if @ends_procedure() and @sections.is_empty() {
    if outline.openings.has(@spot.block) { @end_opening() } else { @add_ending() }
  }

  // A choice that ended under the next heading would show that heading in every path.
  if outline.sections.has(@spot.block + 1) {
    @close_choices(from_depth: outline.page.blocks[@spot.block + 1].depth)
  }
}

fn Builder.ends_procedure(self) -> Bool {
  owners = @runbooks[@spot.runbook].outline.owners
  owners.get(@spot.block + 1)?.procedure != owners[@spot.block].procedure
}

fn Builder.add_block(edit self, titles: Titles) {
  claim (old @bad_references).is_prefix_of(@bad_references)
  claim notes_block(@runbooks, @pairs, titles, @spot, @bad_references)

  runbooks = @runbooks
  outline = runbooks[@spot.runbook].outline
  block = outline.page.blocks[@spot.block]
  match block.kind {
    :heading(_) | :inner_heading(_) => {
      @close_choices(from_depth: if block.kind is :heading(_) { 0 } else { block.depth })

      // A reader who skips a phase leaves from its entry, before the phase itself.
      @draft.entries[@spot] =
        @pass(if outline.phase_at(@spot.block) is none { :passage } else { :border })
      if outline.phase_at(@spot.block) is not none { _ = @pass() }
      @add_heading_footnotes(block, titles)
    }
    :footnote => @draft.entries[@spot] = @pass()
    :navigation => @add_navigation(conditions.read(block, titles, @pairs, @runbooks, @spot))
    :step(_) => {
      step = outline.owners[@spot.block].step else panic("a step owns its first block")
      @close_choices(from_depth: block.depth)
      _ = @choices.settle(edit @draft, @spot, :always, block.depth)

      // A reader who skips the step leaves from its entry, before the step itself.
      @draft.entries[@spot] = @pass()
      _ = @pass(:step(step))
    }
    :paragraph | :bullet | :row | :code => {
      parts = conditions.read(block, titles, @pairs, @runbooks, @spot)
      if parts.is_empty() { @draft.entries[@spot] = @pass() }
      for at, part in parts {
        invariant every done in 0..at {
          notes_instructions(@runbooks, @spot, parts[done].instructions, @bad_references)
        }

        @add_part(part, block.depth, is_first: at == 0)
      }
    }
  }
}

// Navigation is a detour that a reader may take, so it makes no other route longer.
fn Builder.add_navigation(edit self, parts: [Part]) {
  claim (old @bad_references).is_prefix_of(@bad_references)
  claim every part in parts {
    notes_instructions(@runbooks, @spot, part.instructions, @bad_references)
  }

  tail = @draft.tail.take()
  first = @pass()
  @draft.entries[@spot] = first
  for part in parts { @add_instructions(part.instructions) }
  detour = Detour { first, last: @draft.tail else panic("navigation sends nobody away") }
  if tail is some(from) {
    @draft.add_detour(from, detour)
    @draft.tail = from
  } else if @choices.is_any_open() {
    // After "If so, stop", it's there for the readers who go on.
    @choices.put_off(detour)
    @draft.tail = none
  }
}

// A heading gives no instructions, but a footnote that it cites may.
fn Builder.add_heading_footnotes(edit self, heading: Block, titles: Titles) {
  claim (old @bad_references).is_prefix_of(@bad_references)

  for part in conditions.read(Block { ..heading, spans: [] }, titles, @pairs, @runbooks, @spot) {
    @add_part(part, heading.depth, is_first: false)
  }
}

// Ends each step whose last block this is, and the sections and choices in it.
fn Builder.end_steps(edit self) {
  runbooks = @runbooks
  outline = runbooks[@spot.runbook].outline
  var innermost = outline.owners[@spot.block].step
  while innermost is some(step) and outline.steps[step].end_block == @spot.block + 1 {
    block = outline.steps[step].first_block
    @end_sections(from_depth: outline.page.blocks[block].depth)
    @close_choices(from_depth: outline.page.blocks[block].depth)
    @draft.exits[Spot { ..@spot, block }] = @pass()
    innermost = outline.steps[step].parent
  }
}

fn Builder.begin_section(edit self, section: Section) {
  depth = @runbooks[@spot.runbook].outline.page.blocks[@spot.block].depth
  entry = @pass(:border)
  @sections.push(OpenSection { section, depth, entry })
}

// Ends the sections whose last block this is.
fn Builder.end_sections(edit self, from_depth: Size) {
  while @sections.last() is some(last)
      and last.section.end_block == @spot.block + 1
      and last.depth >= from_depth {
    open = @sections.pop() else panic("a section is open")
    @close_choices(from_depth: open.depth)
    exit = @pass(:border)
    if open.section.sequel != :procedure { @choices.forget_departure() }
    if open.section.phase is none {
      @skips.add_section(from: open.entry, to: exit)
    } else {
      @draft.exits[Spot { ..@spot, block: open.section.first_block }] = exit
    }

    match open.section.sequel {
      :text_below | :procedure => {}
      :phase(block) => {
        @jumps.add(from: exit, to: Spot { ..@spot, block })
        if @ends_procedure() { @draft.tail = none }
      }
      :ending => {
        @add_ending()

        // What's below stays apart, even if the numbering carries on.
        if not @ends_procedure() { @add_start() }
      }
    }
  }
}

fn Builder.add_ending(edit self) {
  _ = @end_procedure(:ending(:last_step))
  @draft.tail = none
}

// The reader goes on from here, unless they were sent straight to this opening section.
fn Builder.end_opening(edit self) { @jumps.note_opening_end(@end_procedure(:border)) }

// Closes every choice, and adds a last node at the procedure's last words.
fn Builder.end_procedure(edit self, take kind: Kind) -> Size {
  spot = @last_words()
  @choices.close(edit @draft, spot, from_depth: 0)
  @choices.forget_departure()
  @draft.pass(spot, kind)
}

// The procedure's latest block that isn't a footnote or navigation, or else its first.
fn Builder.last_words(self) -> Spot {
  outline = @runbooks[@spot.runbook].outline
  first = outline.procedures[outline.owners[@spot.block].procedure].first_block
  offset = outline.page.blocks[first..@spot.block + 1].find_last_where(
    block => block.kind is not :footnote | :navigation
  )
  Spot { ..@spot, block: first + (offset else 0) }
}

fn Builder.add_part(edit self, part: Part, depth: Size, is_first: Bool) {
  claim (old @bad_references).is_prefix_of(@bad_references)
  claim notes_instructions(@runbooks, @spot, part.instructions, @bad_references)

  needs_choice = @choices.settle(edit @draft, @spot, part.guard, depth)
  if is_first { @draft.entries[@spot] = @pass() }
  if needs_choice { @choices.start(edit @draft, @spot, depth) }
  @add_instructions(part.instructions)
  @choices.end_part(@draft, part, depth)
}

fn Builder.add_instructions(edit self, instructions: [Instruction]) {
  claim (old @bad_references).is_prefix_of(@bad_references)
  claim notes_instructions(@runbooks, @spot, instructions, @bad_references)

  for instruction in instructions {
    match instruction.action {
      :stop => _ = @leave(:ending(:stop), instruction, instruction.is_sure)
      :refer(verb, reference) => if verb is :skip | :repeat {
        @add_skip_or_repeat(verb, reference, instruction)
      } else {
        @add_reference(verb, reference, instruction)
      }
      :run(command) => @add_command(command, instruction)
    }
  }
}

fn Builder.add_command(edit self, command: Command, instruction: Instruction) {
  node = @branch(:run(command), instruction)
  if instruction.is_sure {
    @draft.tail = node
  } else {
    join = @pass()
    @draft.next[node].push(join)
  }
}

// Adds a node that doesn't lead on to the text after it.
fn Builder.leave(edit self, kind: Kind, instruction: Instruction, is_sure: Bool) -> Size {
  node = @branch(kind, instruction)
  if is_sure { @draft.tail = none }
  node
}

fn Builder.add_reference(edit self, verb: Verb, reference: Reference, instruction: Instruction) {
  claim (old @bad_references).is_prefix_of(@bad_references)
  claim if names_missing_step(@runbooks, @spot, verb, reference) {
    is_noted(@bad_references, instruction)
  }

  leading = reference.ranges.first()?.first
  place = if leading is some(which) { reference.place_of(which) } else { reference.place }
  first = destinations.find(@runbooks, @spot, leading, place)
  node = @add_jump(verb, first, instruction, is_numbered: not reference.ranges.is_empty())
  @note_fault(node, verb, first, instruction)

  // The other steps of a range or a list only have to exist, unless the reader may go to any.
  for at, range in reference.ranges {
    for side, which in [range.first, range.last] {
      invariant side < 1
        or is_noted(@bad_references, instruction)
        or may_exist(@runbooks, @spot, verb, reference, range.first)
      invariant side < 2
        or is_noted(@bad_references, instruction)
        or may_exist(@runbooks, @spot, verb, reference, range.last)

      if at == 0 and which == range.first { continue }
      other = destinations.find(@runbooks, @spot, which, reference.place_of(which))
      is_option = reference.is_choice and side == 0 and @draft.nodes[node].kind is :jump(_)
      if other.fault != first.fault and (is_option or other.fault != :ambiguous) {
        @note_fault(node, verb, other, instruction)
      }

      if is_option {
        for spot in other.spots { @jumps.add(from: node, to: spot) }
      }
    }
  }
}

fn Builder.add_skip_or_repeat(
  edit self,
  verb: Verb,
  reference: Reference,
  instruction: Instruction,
) {
  claim (old @bad_references).is_prefix_of(@bad_references)
  claim if names_missing_step(@runbooks, @spot, verb, reference) {
    is_noted(@bad_references, instruction)
  }

  first_node = @draft.nodes.size
  are_phases = reference.names_phase()
  var meant = List<Extent>()
  for at, range in reference.ranges {
    first = destinations.find(@runbooks, @spot, range.first, reference.place_of(range.first))
    last = destinations.find(@runbooks, @spot, range.last, reference.place_of(range.last))
    node = @pass()
    @note_fault(node, verb, first, instruction)
    if last.fault != first.fault { @note_fault(node, verb, last, instruction) }
    meant.append(extents.between(@runbooks, first, last, are_phases))

    // A choice of steps is one instruction, which may mean any of them.
    if reference.is_choice and at < reference.ranges.size - 1 { continue }
    if verb == :skip {
      @skips.add(@draft, node, meant, are_phases)
    } else if not meant.is_empty() {
      @add_repeat(instruction, first_node, meant)
    }

    meant.clear()
  }
}

// The instruction goes by its first node.
fn Builder.add_repeat(edit self, instruction: Instruction, first_node: Size, meant: [Extent]) {
  from = @branch(:jump(:repeat), instruction)
  if instruction.is_sure { @draft.tail = from }
  to = @pass()
  if not instruction.is_sure { @draft.next[from].push(to) }
  @repeats.add(first_node, from, to, meant)
}

// Returns the node that stands for the reference.
fn Builder.add_jump(
  edit self,
  verb: Verb,
  destination: Destination,
  instruction: Instruction,
  is_numbered: Bool,
) -> Size {
  runbooks = @runbooks
  outline = runbooks[@spot.runbook].outline

  // Outside the steps, links such as "Return to top" and "Skip to content" are for getting around.
  is_furniture = not is_numbered and outline.owners[@spot.block].step is none
  is_back_link = is_furniture
    and destination.spots.any(spot => spot.runbook == @spot.runbook and spot.block <= @spot.block)
  is_before_steps =
    is_furniture and outline.steps.first() is some(step) and @spot.block < step.first_block
  is_sure = instruction.is_sure and not is_before_steps

  // A link to a page that isn't being checked is an ending if the reader is sent there.
  if destination.is_outside and (verb == :go or (verb == :see and @choices.is_any_open())) {
    return @leave(:ending(:hand_off), instruction, is_sure)
  }

  is_followed = not destination.spots.is_empty() or (verb == :go and destination.fault is not none)
  if verb == :mention or is_back_link or not is_followed { return @pass() }

  node = @leave(:jump(verb), instruction, is_sure)
  for spot in destination.spots {
    @jumps.add(node, spot, is_to_page: destination.is_whole_page)
  }

  node
}

fn Builder.note_fault(
  edit self,
  node: Size,
  verb: Verb,
  destination: Destination,
  instruction: Instruction,
) {
  claim (old @bad_references).is_prefix_of(@bad_references)
  claim if is_dead_end(verb, destination.fault) { is_noted(@bad_references, instruction) }

  fault = destination.fault else return

  // "See step 3 of the vendor's guide" is about another document, and a passing mention needn't
  // single a step out.
  if (fault == :missing_heading and verb is :see | :mention)
      or (fault == :ambiguous and verb == :mention) {
    return
  }

  bad = BadReference {
    node,
    quote: instruction.quote,
    line: instruction.line,
    fault,
    spots: destination.spots,
  }

  // "Steps 1, 8 and 9" is one problem, however many of them are missing.
  if @bad_references.last() != bad { @bad_references.push(bad) }
}
