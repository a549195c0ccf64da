// The terms that this module's claims are written in. None of this is compiled.
part of flow

// A title that isn't there may be another document's, if the reader needn't act on it.
spec fn is_dead_end(verb: Verb, fault: Fault?) -> Bool {
  fault is some(:missing_step | :broken_link)
    or (fault == :missing_heading and verb is :go | :skip | :repeat)
}

spec fn may_exist(
  runbooks: [Runbook],
  from: Spot,
  verb: Verb,
  reference: Reference,
  which: Which,
) -> Bool {
  if destinations.find(runbooks, from, which, reference.place_of(which)) returns found {
    not is_dead_end(verb, found.fault)
  }
}

spec fn names_missing_step(
  runbooks: [Runbook],
  from: Spot,
  verb: Verb,
  reference: Reference,
) -> Bool {
  any range in reference.ranges {
    not may_exist(runbooks, from, verb, reference, range.first)
      or not may_exist(runbooks, from, verb, reference, range.last)
  }
}

spec fn is_noted(noted: [BadReference], instruction: Instruction) -> Bool {
  any bad in noted {
    bad.fault is :missing_step | :missing_heading | :broken_link
      and bad.quote == instruction.quote
      and bad.line == instruction.line
  }
}

spec fn notes_instructions(
  runbooks: [Runbook],
  from: Spot,
  instructions: [Instruction],
  noted: [BadReference],
) -> Bool {
  every instruction in instructions {
    if instruction.action is :refer(verb, reference)
        and names_missing_step(runbooks, from, verb, reference) {
      is_noted(noted, instruction)
    }
  }
}

// Every reference in the block to a step or a phase that isn't there has been noted.
spec fn notes_block(
  runbooks: [Runbook],
  declared: Pairs,
  titles: Titles,
  spot: Spot,
  noted: [BadReference],
) -> Bool {
  opaque

  if runbooks.get(spot.runbook) is some(runbook)
      and runbook.outline.page.blocks.get(spot.block) is some(block) {
    block.kind is :heading(_) | :inner_heading(_) | :step(_) | :footnote
      or if conditions.read(block, titles, declared, runbooks, spot) returns parts {
        every each in parts { notes_instructions(runbooks, spot, each.instructions, noted) }
      }
  }
}

spec fn notes_runbook(
  runbooks: [Runbook],
  declared: Pairs,
  index: Size,
  noted: [BadReference],
) -> Bool {
  if runbooks.get(index) is some(runbook) {
    if destinations.titles_of(runbooks, index) returns titles {
      every block in 0..runbook.outline.owners.size {
        notes_block(runbooks, declared, titles, Spot { runbook: index, block }, noted)
      }
    }
  }
}
