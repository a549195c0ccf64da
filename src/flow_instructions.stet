// Adds the nodes for what a sentence tells the reader to do, and notes its bad references.
part of flow

fn Builder.add_instructions(edit self, instructions: [Instruction]) {
  claim (old @bad_references).is_prefix_of(@bad_references)
  claim notes_instructions(@runbooks, @spot, instructions, @bad_references)

  for instruction in instructions {
    match instruction.action {
      :stop => _ = @leave(:ending(:stop), instruction, instruction.is_sure)
      :refer(verb, reference) => if verb is :skip | :repeat {
        @add_skip_or_repeat(verb, reference, instruction)
      } else {
        @add_reference(verb, reference, instruction)
      }
      :run(command) => @add_command(command, instruction)
    }
  }
}

fn Builder.add_command(edit self, command: Command, instruction: Instruction) {
  node = @branch(:run(command), instruction)
  if instruction.is_sure {
    @draft.tail = node
  } else {
    join = @pass()
    @draft.next[node].push(join)
  }
}

// Adds the node of an instruction, which the reader needn't pass through.
fn Builder.branch(edit self, take kind: Kind, instruction: Instruction) -> Size {
  @draft.branch(Node { kind, spot: @spot, line: instruction.line, quote: instruction.quote })
}

// Adds a node that doesn't lead on to the text after it.
fn Builder.leave(edit self, kind: Kind, instruction: Instruction, is_sure: Bool) -> Size {
  node = @branch(kind, instruction)
  if is_sure { @draft.tail = none }
  node
}

fn Builder.add_reference(edit self, verb: Verb, reference: Reference, instruction: Instruction) {
  claim (old @bad_references).is_prefix_of(@bad_references)
  claim if names_missing_step(@runbooks, @spot, verb, reference) {
    is_noted(@bad_references, instruction)
  }

  leading = reference.ranges.first()?.first
  place = if leading is some(which) { reference.place_of(which) } else { reference.place }
  first = destinations.find(@runbooks, @spot, leading, place)
  node = @add_jump(verb, first, instruction, is_numbered: not reference.ranges.is_empty())
  @note_fault(node, verb, first, instruction)

  // The other steps of a range or a list only have to exist, unless the reader may go to any.
  for at, range in reference.ranges {
    for side, which in [range.first, range.last] {
      invariant side < 1
        or is_noted(@bad_references, instruction)
        or may_exist(@runbooks, @spot, verb, reference, range.first)
      invariant side < 2
        or is_noted(@bad_references, instruction)
        or may_exist(@runbooks, @spot, verb, reference, range.last)

      if at == 0 and which == range.first { continue }
      other = destinations.find(@runbooks, @spot, which, reference.place_of(which))
      is_option = reference.is_choice and side == 0 and @draft.nodes[node].kind is :jump(_)
      if other.fault != first.fault and (is_option or other.fault != :ambiguous) {
        @note_fault(node, verb, other, instruction)
      }

      if is_option {
        for spot in other.spots { @jumps.add(from: node, to: spot) }
      }
    }
  }
}

// Returns the node that stands for the reference.
fn Builder.add_jump(
  edit self,
  verb: Verb,
  destination: Destination,
  instruction: Instruction,
  is_numbered: Bool,
) -> Size {
  runbooks = @runbooks
  outline = runbooks[@spot.runbook].outline

  // Outside the steps, links such as "Return to top" and "Skip to content" are for getting around.
  is_furniture = not is_numbered and outline.owners[@spot.block].step is none
  is_back_link = is_furniture
    and destination.spots.any(spot => spot.runbook == @spot.runbook and spot.block <= @spot.block)
  is_before_steps =
    is_furniture and outline.steps.first() is some(step) and @spot.block < step.first_block
  is_sure = instruction.is_sure and not is_before_steps

  // A link to a page that isn't being checked is an ending if the reader is sent there.
  if destination.is_outside and (verb == :go or (verb == :see and @choices.is_any_open())) {
    return @leave(:ending(:hand_off), instruction, is_sure)
  }

  is_followed = not destination.spots.is_empty() or (verb == :go and destination.fault is not none)
  if verb == :mention or is_back_link or not is_followed { return @pass() }

  node = @leave(:jump(verb), instruction, is_sure)
  for spot in destination.spots {
    @jumps.add(node, spot, is_to_page: destination.is_whole_page)
  }

  node
}

fn Builder.add_skip_or_repeat(
  edit self,
  verb: Verb,
  reference: Reference,
  instruction: Instruction,
) {
  claim (old @bad_references).is_prefix_of(@bad_references)
  claim if names_missing_step(@runbooks, @spot, verb, reference) {
    is_noted(@bad_references, instruction)
  }

  first_node = @draft.nodes.size
  are_phases = reference.names_phase()
  var meant = List<Extent>()
  for at, range in reference.ranges {
    first = destinations.find(@runbooks, @spot, range.first, reference.place_of(range.first))
    last = destinations.find(@runbooks, @spot, range.last, reference.place_of(range.last))
    node = @pass()
    @note_fault(node, verb, first, instruction)
    if last.fault != first.fault { @note_fault(node, verb, last, instruction) }
    meant.append(extents.between(@runbooks, first, last, are_phases))

    // A choice of steps is one instruction, which may mean any of them.
    if reference.is_choice and at < reference.ranges.size - 1 { continue }
    if verb == :skip {
      @skips.add(@draft, node, meant, are_phases)
    } else if not meant.is_empty() {
      @add_repeat(instruction, first_node, meant)
    }

    meant.clear()
  }
}

// The instruction goes by its first node.
fn Builder.add_repeat(edit self, instruction: Instruction, first_node: Size, meant: [Extent]) {
  from = @branch(:jump(:repeat), instruction)
  if instruction.is_sure { @draft.tail = from }
  to = @pass()
  if not instruction.is_sure { @draft.next[from].push(to) }
  @repeats.add(first_node, from, to, meant)
}

fn Builder.note_fault(
  edit self,
  node: Size,
  verb: Verb,
  destination: Destination,
  instruction: Instruction,
) {
  claim (old @bad_references).is_prefix_of(@bad_references)
  claim if is_dead_end(verb, destination.fault) { is_noted(@bad_references, instruction) }

  fault = destination.fault else return

  // "See step 3 of the vendor's guide" is about another document, and a passing mention needn't
  // single a step out.
  if (fault == :missing_heading and verb is :see | :mention)
      or (fault == :ambiguous and verb == :mention) {
    return
  }

  bad = BadReference {
    node,
    quote: instruction.quote,
    line: instruction.line,
    fault,
    spots: destination.spots,
  }

  // "Steps 1, 8 and 9" is one problem, however many of them are missing.
  if @bad_references.last() != bad { @bad_references.push(bad) }
}
