// Turns runbooks into one graph of everything that a reader can do next.
part flow_instructions, flow_rules, flow_sections

import ./choices { Choices }
import ./conditions { Instruction, Part }
import ./cues { Verb }
import ./destinations { Destination, Fault, Runbook, Spot }
import ./draft { Detour, Draft }
import ./extents { Extent }
import ./jumps { Jumps }
import ./page { Block }
import ./pairs { Command, Pairs }
import ./references { Place, Reference, Titles, Which }
import ./repeats { Repeats }
import ./routes { Graph }
import ./sections { Section }
import ./skips { Skips }

pub type Ending = stop | last_step | hand_off

pub type Kind =
  | passage     // text, a fork or a join
  | border      // the start or the end of a section, for a reader who may not go into it
  | step(Size)  // the start of a step
  | jump(Verb)  // if it leads nowhere, the reader is stuck
  | run(Command)
  | ending(Ending)

pub data Node {
  kind: Kind,
  spot: Spot,
  line: Size,
  quote: Text = "",       // the words that call for it, if any do
  copy_of: Size? = none,  // nodes are copied for readers whose way on isn't the usual one
  is_repeated: Bool = false,
}

// A reference at this node doesn't lead to exactly one place.
pub data BadReference { node: Size, quote: Text, line: Size, fault: Fault, spots: List<Spot> }

// The nodes are in the order of the text, and then come the copies. The graph starts at each
// procedure and each phase.
pub data Flow {
  graph: Graph,
  nodes: List<Node>,
  entries: Map<Spot, Size>,  // each block's first node
  bad_references: List<BadReference>,
  has_open_skips: Bool,  // there were too many to keep track of, so any reader may take any skip
}
  where nodes.size == graph.next.size,
    // A reader is never left with nowhere to go, except at an ending or a dead end that's reported.
    every at, node in nodes {
      not graph.next[at].is_empty()
        or node.kind is :ending(_)
        or bad_references.any(bad => bad.node == (node.copy_of else at))
    }

// The node of the text that this one is, or is a copy of.
pub fn Flow.original(self, node: Size) -> Size { @nodes[node].copy_of else node }

// The node of the step whose first block is at the spot.
pub fn Flow.step_node(self, spot: Spot) -> Size {
  entry = @entries.get(spot) else panic("every block has a node")
  entry + (@nodes[entry..].find_where(node => node.kind is :step(_)) else panic("it's a step"))
}

// Goes through the blocks in order. Jumps, skips and repeats may be to any block, so they're only
// gathered on the way.
type Builder {
  runbooks: [Runbook],
  pairs: read Pairs,
  draft: Draft,
  spot: Spot = Spot { runbook: 0, block: 0 },  // the block that's being added
  choices: Choices = Choices.new(),
  sections: List<OpenSection> = [],  // those that are open, outermost first
  jumps: Jumps = Jumps.new(),
  skips: Skips = Skips.new(),
  repeats: Repeats = Repeats.new(),
  bad_references: List<BadReference> = [],
}

pub fn Flow.of(runbooks: [Runbook], pairs: Pairs) -> Flow {
  // No reference to a missing step or phase is dropped, whatever its verb and even if no route gets
  // to it.
  claim if succeeds {
    every index in 0..runbooks.size { notes_runbook(runbooks, pairs, index, result.bad_references) }
  }

  var builder = Builder { runbooks, pairs, draft: Draft { runbooks } }
  for index in 0..runbooks.size {
    invariant every done in 0..index {
      notes_runbook(runbooks, pairs, done, builder.bad_references)
    }

    builder.add_runbook(index)
  }

  has_open_skips = not builder.connect()
  Flow {
    graph: Graph { starts: builder.draft.starts, next: builder.draft.next },
    nodes: builder.draft.nodes,
    entries: builder.draft.entries,
    bad_references: builder.bad_references,
    has_open_skips,
  }
}

// Adds the routes that were gathered. Each kind may copy nodes, along with the routes that were
// added before it. Returns false if every reader had to be given every skip.
fn Builder.connect(edit self) -> Bool {
  claim identical(@bad_references, old @bad_references)

  copies = @jumps.connect(edit @draft)
  @draft.end_detours(copies)
  @repeats.add_copies(copies)
  var shortcuts = @skips.shortcuts(@draft)
  @repeats.connect(edit @draft, edit shortcuts)
  skips.connect(edit @draft, shortcuts)
}

fn Builder.pass(edit self, take kind: Kind = :passage) -> Size { @draft.pass(@spot, kind) }

fn Builder.close_choices(edit self, from_depth: Size) {
  @choices.close(edit @draft, @spot, from_depth)
}

fn Builder.add_runbook(edit self, index: Size) {
  claim identical(@runbooks, old @runbooks) and identical(@pairs, old @pairs)
  claim (old @bad_references).is_prefix_of(@bad_references)
  claim notes_runbook(@runbooks, @pairs, index, @bad_references)

  runbooks = @runbooks
  outline = runbooks[index].outline
  titles = destinations.titles_of(runbooks, index)
  for block in 0..outline.owners.size {
    invariant every done in 0..block {
      notes_block(@runbooks, @pairs, titles, Spot { runbook: index, block: done }, @bad_references)
    }

    @spot = Spot { runbook: index, block }
    @begin_block()
    @add_block(titles)
    @end_block()
  }
}

fn Builder.add_block(edit self, titles: Titles) {
  claim (old @bad_references).is_prefix_of(@bad_references)
  claim notes_block(@runbooks, @pairs, titles, @spot, @bad_references)

  runbooks = @runbooks
  outline = runbooks[@spot.runbook].outline
  block = outline.page.blocks[@spot.block]
  match block.kind {
    :heading(_) | :inner_heading(_) => {
      @close_choices(from_depth: if block.kind is :heading(_) { 0 } else { block.depth })

      // A reader who skips a phase leaves from its entry, before the phase itself.
      @draft.entries[@spot] =
        @pass(if outline.phase_at(@spot.block) is none { :passage } else { :border })
      if outline.phase_at(@spot.block) is not none { _ = @pass() }
      @add_heading_footnotes(block, titles)
    }
    :footnote => @draft.entries[@spot] = @pass()
    :navigation => @add_navigation(conditions.read(block, titles, @pairs, @runbooks, @spot))
    :step(_) => {
      step = outline.owners[@spot.block].step else panic("a step owns its first block")
      @close_choices(from_depth: block.depth)
      _ = @choices.settle(edit @draft, @spot, :always, block.depth)

      // A reader who skips the step leaves from its entry, before the step itself.
      @draft.entries[@spot] = @pass()
      _ = @pass(:step(step))
    }
    :paragraph | :bullet | :row | :code => {
      parts = conditions.read(block, titles, @pairs, @runbooks, @spot)
      if parts.is_empty() { @draft.entries[@spot] = @pass() }
      for at, part in parts {
        invariant every done in 0..at {
          notes_instructions(@runbooks, @spot, parts[done].instructions, @bad_references)
        }

        @add_part(part, block.depth, is_first: at == 0)
      }
    }
  }
}

// Navigation is a detour that a reader may take, so it makes no other route longer.
fn Builder.add_navigation(edit self, parts: [Part]) {
  claim (old @bad_references).is_prefix_of(@bad_references)
  claim every part in parts {
    notes_instructions(@runbooks, @spot, part.instructions, @bad_references)
  }

  tail = @draft.tail.take()
  first = @pass()
  @draft.entries[@spot] = first
  for part in parts { @add_instructions(part.instructions) }
  detour = Detour { first, last: @draft.tail else panic("navigation sends nobody away") }
  if tail is some(from) {
    @draft.add_detour(from, detour)
    @draft.tail = from
  } else if @choices.is_any_open() {
    // After "If so, stop", it's there for the readers who go on.
    @choices.put_off(detour)
    @draft.tail = none
  }
}

// A heading gives no instructions, but a footnote that it cites may.
fn Builder.add_heading_footnotes(edit self, heading: Block, titles: Titles) {
  claim (old @bad_references).is_prefix_of(@bad_references)

  for part in conditions.read(Block { ..heading, spans: [] }, titles, @pairs, @runbooks, @spot) {
    @add_part(part, heading.depth, is_first: false)
  }
}

fn Builder.add_part(edit self, part: Part, depth: Size, is_first: Bool) {
  claim (old @bad_references).is_prefix_of(@bad_references)
  claim notes_instructions(@runbooks, @spot, part.instructions, @bad_references)

  needs_choice = @choices.settle(edit @draft, @spot, part.guard, depth)
  if is_first { @draft.entries[@spot] = @pass() }
  if needs_choice { @choices.start(edit @draft, @spot, depth) }
  @add_instructions(part.instructions)
  @choices.end_part(@draft, part, depth)
}
