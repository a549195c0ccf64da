// Adds the nodes at which steps, sections, phases and procedures begin and end.
part of flow

// `entry` is the node from which a reader may pass it over, unless it's a phase.
type OpenSection { section: Section, depth: Size, entry: Size }

// Begins any section, phase or procedure that this is the first block of.
fn Builder.begin_block(edit self) {
  runbooks = @runbooks
  outline = runbooks[@spot.runbook].outline
  if outline.sections.get(@spot.block) is some(section) { @begin_section(section) }
  procedure = outline.procedures[outline.owners[@spot.block].procedure]
  if @spot.block == procedure.first_block or outline.phase_at(@spot.block) is not none {
    @add_start()
  }
}

fn Builder.add_start(edit self) { @draft.starts.push(@pass(:border)) }

fn Builder.begin_section(edit self, section: Section) {
  depth = @runbooks[@spot.runbook].outline.page.blocks[@spot.block].depth
  entry = @pass(:border)
  @sections.push(OpenSection { section, depth, entry })
}

// Ends all that this is the last block of.
fn Builder.end_block(edit self) {
  @end_steps()
  @end_sections(from_depth: 0)
  runbooks = @runbooks
  outline = runbooks[@spot.runbook].outline
  if @ends_procedure() and @sections.is_empty() {
    if outline.openings.has(@spot.block) { @end_opening() } else { @add_ending() }
  }

  // A choice that ended under the next heading would show that heading in every path.
  if outline.sections.has(@spot.block + 1) {
    @close_choices(from_depth: outline.page.blocks[@spot.block + 1].depth)
  }
}

fn Builder.ends_procedure(self) -> Bool {
  owners = @runbooks[@spot.runbook].outline.owners
  owners.get(@spot.block + 1)?.procedure != owners[@spot.block].procedure
}

// Ends each step whose last block this is, and the sections and choices in it.
fn Builder.end_steps(edit self) {
  runbooks = @runbooks
  outline = runbooks[@spot.runbook].outline
  var innermost = outline.owners[@spot.block].step
  while innermost is some(step) and outline.steps[step].end_block == @spot.block + 1 {
    block = outline.steps[step].first_block
    @end_sections(from_depth: outline.page.blocks[block].depth)
    @close_choices(from_depth: outline.page.blocks[block].depth)
    @draft.exits[Spot { ..@spot, block }] = @pass()
    innermost = outline.steps[step].parent
  }
}

// Ends the sections whose last block this is.
fn Builder.end_sections(edit self, from_depth: Size) {
  while @sections.last() is some(last)
      and last.section.end_block == @spot.block + 1
      and last.depth >= from_depth {
    open = @sections.pop() else panic("a section is open")
    @close_choices(from_depth: open.depth)
    exit = @pass(:border)
    if open.section.sequel != :procedure { @choices.forget_departure() }
    if open.section.phase is none {
      @skips.add_section(from: open.entry, to: exit)
    } else {
      @draft.exits[Spot { ..@spot, block: open.section.first_block }] = exit
    }

    match open.section.sequel {
      :text_below | :procedure => {}
      :phase(block) => {
        @jumps.add(from: exit, to: Spot { ..@spot, block })
        if @ends_procedure() { @draft.tail = none }
      }
      :ending => {
        @add_ending()

        // What's below stays apart, even if the numbering carries on.
        if not @ends_procedure() { @add_start() }
      }
    }
  }
}

fn Builder.add_ending(edit self) {
  _ = @end_procedure(:ending(:last_step))
  @draft.tail = none
}

// The reader goes on from here, unless they were sent straight to this opening section.
fn Builder.end_opening(edit self) { @jumps.note_opening_end(@end_procedure(:border)) }

// Closes every choice, and adds a last node at the procedure's last words.
fn Builder.end_procedure(edit self, take kind: Kind) -> Size {
  spot = @last_words()
  @choices.close(edit @draft, spot, from_depth: 0)
  @choices.forget_departure()
  @draft.pass(spot, kind)
}

// The procedure's latest block that isn't a footnote or navigation, or else its first.
fn Builder.last_words(self) -> Spot {
  outline = @runbooks[@spot.runbook].outline
  first = outline.procedures[outline.owners[@spot.block].procedure].first_block
  offset = outline.page.blocks[first..@spot.block + 1].find_last_where(
    block => block.kind is not :footnote | :navigation
  )
  Spot { ..@spot, block: first + (offset else 0) }
}
