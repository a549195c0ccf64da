// Finds the step or heading that a reference means.

import ./links { Links, path_of }
import ./outline { Outline, Step }
import ./references { Place, Reference, Titles, Which, label_key, title_key }
import ./sections
import ./words

pub data Runbook {
  file: Text,
  outline: Outline,
  links: Links,
  headings: Map<Text, List<Size>>,          // the blocks that have each title
  markers: Map<(Size?, Text), List<Size>>,  // the steps that have each parent and marker
  strays: Map<List<Text>, List<Size>>,      // the strays and their substeps that have each label
}

pub fn Runbook.of(take file: Text, take outline: Outline, take links: Links) -> Runbook {
  claim result.file == old file

  var headings = Map<Text, List<Size>>(), markers = Map<(Size?, Text), List<Size>>()
  for at, block in outline.page.blocks {
    if block.kind is :step(number) and number.heading() is some(heading) {
      for title in heading.titles { headings.get_or_insert(title, []).push(at) }
    }

    if block.heading_level() is none { continue }
    key = title_key(words.split(block.spans))
    if not key.is_empty() { headings.get_or_insert(key, []).push(at) }

    if outline.phase_at(at) is some(phase) and phase.key() != key {
      headings.get_or_insert(phase.key(), []).push(at)
    }

    // "2. Rollback" is also called "Rollback".
    if key.cut(' ') is (number, some(rest)) and number.bytes.all(byte => byte is '0'..='9' | '.') {
      headings.get_or_insert(rest, []).push(at)
    }
  }

  var strays = Map<List<Text>, List<Size>>(), stray_end = 0
  for at, step in outline.steps {
    if step.number.is_stray() { stray_end = max(stray_end, step.end_block) }
    if step.first_block < stray_end { strays.get_or_insert(label_of(step), []).push(at) }
    markers.get_or_insert((step.parent, label_key(step.number.marker())), []).push(at)
  }

  Runbook { file, outline, links, headings, markers, strays }
}

fn label_of(step: Step) -> List<Text> { step.name.split('.').map(label_key) }

pub fn titles_of(runbooks: [Runbook], index: Size) -> Titles {
  runbook = runbooks[index]
  var step_links = Set<Text>()
  for block in runbook.outline.page.blocks {
    for span in block.spans + block.citations.flat_map(citation => copy citation.spans) {
      if span.link is some(link) and leads_into_step(runbooks, index, link) { step_links.add(link) }
    }
  }

  Titles.of(
    runbook.headings.keys(),
    has_phases: runbook.outline.sections.any((_, each) => each.phase is not none),
    folder_links: runbook.links.to_folders,
    step_links,
  )
}

// Whether the link's anchor is in a step, and isn't a heading's.
fn leads_into_step(runbooks: [Runbook], from: Size, link: Str) -> Bool {
  if not link.has('#') { return false }
  (spot, id) = anchor_at(runbooks, from, link) else return false
  outline = runbooks[spot.runbook].outline
  block = outline.page.blocks.get(spot.block) else return false
  is_heading = outline.page.heading_ids.has(id)
    or block.heading_level() is not none
    or (block.kind is :step(number) and number.heading() is not none)
  outline.owners[spot.block].step is not none and not is_heading
}

// A block of one of the runbooks. A step's is its first.
pub data Spot { runbook: Size, block: Size }

pub type Fault =
  | missing_step
  | missing_heading
  | broken_link
  | ambiguous     // the spots are all that it could mean
  | wrong_number  // the first spot is where the link goes, and any others have the number

// If `is_outside`, it's in a page that isn't being checked.
// If `is_whole_page`, its spot is only where that page starts.
pub data Destination {
  spots: List<Spot> = [],
  is_outside: Bool = false,
  is_whole_page: Bool = false,
  fault: Fault? = none,
}

pub fn find(runbooks: [Runbook], from: Spot, which: Which?, place: Place) -> Destination {
  // A step that's named is found, or is reported, unless it's in a page that isn't being checked.
  claim if which is not none and result.spots.is_empty() {
    result.is_outside or result.fault is some(:missing_step | :missing_heading | :broken_link)
  }

  claim if which is not none and result.is_outside {
    match place {
      :here | :above | :below => false
      :titled(key) => not runbooks[from.runbook].headings.has(key) and key.contains("runbook")
      :link(link) | :within_link(link) => linked_runbook(runbooks, from.runbook, link) is none
    }
  }

  match place {
    :here | :above | :below => {
      named = which else panic("only a step or a phase can be above or below")
      find_near(runbooks[from.runbook], from, named, place)
    }
    :titled(key) => find_titled(runbooks[from.runbook], from.runbook, which, key)
    :link(link) | :within_link(link) => {
      index = linked_runbook(runbooks, from.runbook, link)
        else return Destination { is_outside: true }
      target = runbooks[index]
      linked = follow(target.outline, index, from, link)
      if linked.fault is not none { return linked }
      is_own_link = place is :link(_)
      match which {
        none => linked
        some(:phase(key)) => find_linked_phase(target, index, linked, key, is_own_link)
        some(step) => find_linked_step(target, index, linked, step, is_own_link, from)
      }
    }
  }
}

fn find_near(runbook: Runbook, from: Spot, which: Which, side: Place) -> Destination {
  :phase(key) = which else return steps_destination(
    runbook,
    from.runbook,
    runbook.steps_near(from.block, which, side),
  )
  headings = runbook.headings.get(key) else []
  headings_destination(from.runbook, headings.filter(at => is_on_side(at, from.block, side)))
}

// Looks under each heading that has the title, in the runbook at `index`.
fn find_titled(runbook: Runbook, index: Size, which: Which?, title: Str) -> Destination {
  blocks = runbook.headings.get(title) else return unknown_title(title)
  match which {
    none => headings_destination(index, blocks)
    some(:phase(key)) =>
      headings_destination(index, blocks.flat_map(block => runbook.headings_under(block, key)))
    some(step) => steps_destination(
      runbook,
      index,
      blocks.flat_map(block => runbook.steps_of_title(block, step)),
    )
  }
}

// `linked` is where a link goes in `target`, which is the runbook at `index`. `is_own_link` says
// that the link is on the phase's own words, and not on those of a place that has it.
fn find_linked_phase(
  target: Runbook,
  index: Size,
  linked: Destination,
  key: Str,
  is_own_link: Bool,
) -> Destination {
  if is_own_link and linked.spots.size == 1 { return linked }
  under = linked.spots.flat_map(spot => target.headings_under(spot.block, key))
  headings_destination(
    index,
    if under.is_empty() { target.headings.get(key) else [] } else { under },
  )
}

// The same for a step.
fn find_linked_step(
  target: Runbook,
  index: Size,
  linked: Destination,
  step: Which,
  is_own_link: Bool,
  from: Spot,
) -> Destination {
  outline = target.outline
  reader: Size? = if index == from.runbook { from.block } else { none }

  // A link to "#", or to the very end of a page, leaves the reader to look for the number.
  [spot] = linked.spots else {
    near = reader else outline.page.block_before(outline.owners.size)
    steps = if near is some(block) { target.steps_near(block, step, :here) } else { [] }
    return steps_destination(target, index, steps)
  }

  if is_own_link and outline.owners[spot.block].step is some(linked_step) {
    return compare_number(target, spot, linked_step, step, reader else spot.block)
  }

  // A page that opens with "Overview" has its own steps under a later heading.
  start = if linked.is_whole_page
      and outline.opening_section(spot.block) is not none
      and outline.steps.first() is some(first) {
    outline.procedures[first.procedure].first_block
  } else {
    spot.block
  }

  steps_destination(target, index, target.steps_under(start, step))
}

// Where a reader is, and the titles that they can be sent to from there.
pub data Viewpoint { runbooks: [Runbook], spot: Spot, titles: read Titles }

// Whether each step that the reference names is there. A range names its first and its last.
pub fn Viewpoint.finds_steps(self, reference: Reference) -> Bool {
  var named = reference.ranges.flat_map(range => [range.first, range.last])
  named.dedup()
  named.all(which => not find(@runbooks, @spot, which, reference.place_of(which)).spots.is_empty())
}

fn unknown_title(key: Str) -> Destination {
  if key.contains("runbook") {
    Destination { is_outside: true }
  } else {
    Destination { fault: :missing_heading }
  }
}

// Exactly one of the spots is wanted. `missing` is the fault if there are none.
fn Destination.among(take spots: List<Spot>, missing: Fault) -> Destination {
  fault: Fault? = match spots.size {
    0 => missing
    1 => none
    else => :ambiguous
  }

  Destination { spots, fault }
}

fn headings_destination(index: Size, blocks: [Size]) -> Destination {
  Destination.among(blocks.map(block => Spot { runbook: index, block }), :missing_heading)
}

fn steps_destination(runbook: Runbook, index: Size, steps: [Size]) -> Destination {
  Destination.among(step_spots(runbook, index, steps), :missing_step)
}

fn step_spots(runbook: Runbook, index: Size, steps: [Size]) -> List<Spot> {
  steps.map(step => Spot { runbook: index, block: runbook.outline.steps[step].first_block })
}

// The headings with this key that are in the block's section, if it's a heading.
fn Runbook.headings_under(self, block: Size, key: Str) -> List<Size> {
  blocks = @outline.page.blocks
  if blocks[block].heading_level() is none { return [] }
  end = sections.end_of(blocks, block)
  (@headings.get(key) else []).filter(at => block <= at < end)
}

// A link that says "step 4" and goes to step 5 sends some readers to each.
fn compare_number(
  runbook: Runbook,
  spot: Spot,
  linked_step: Size,
  which: Which,
  from: Size,
) -> Destination {
  :labeled(label) = which else return Destination { spots: [spot] }
  markers = label_of(runbook.outline.steps[linked_step])
  if markers.last_items(label.size) == label[..] or markers.first_items(label.size) == label[..] {
    return Destination { spots: [spot] }
  }

  numbered = step_spots(runbook, spot.runbook, runbook.steps_near(from, which, :here))
  Destination { spots: [spot] + numbered, fault: :wrong_number }
}

fn linked_runbook(runbooks: [Runbook], from: Size, link: Str) -> Size? {
  if path_of(link).is_empty() { from } else { runbooks[from].links.targets.get(link) }
}

// Returns where the anchor is that a link in the runbook at `from` goes to, and its id.
pub fn anchor_at(runbooks: [Runbook], from: Size, link: Str) -> (Spot, Text)? {
  runbook = try linked_runbook(runbooks, from, link)
  page = runbooks[runbook].outline.page
  id = try page.anchor_id(link)
  (Spot { runbook, block: page.anchors[id] }, id)
}

// Returns the footnote that a link in the runbook at `from` cites.
pub fn footnote_at(runbooks: [Runbook], from: Size, link: Str) -> Spot? {
  (spot, id) = try anchor_at(runbooks, from, link)
  page = runbooks[spot.runbook].outline.page
  if page.footnote_ids.has(id) and page.blocks.get(spot.block)?.kind == :footnote {
    spot
  } else {
    none
  }
}

// Follows a link into the runbook at `index`.
fn follow(outline: Outline, index: Size, from: Spot, link: Str) -> Destination {
  anchor = outline.page.anchor_id(link)
  block = anchor.map(id => outline.page.anchors[id]) else {
    // These go to the top of the page. In the same page, that's only for finding one's way.
    name = link.cut('#').1 else ""
    if name.lower_ascii() is not "" | "top" { return Destination { fault: :broken_link } }
    if index == from.runbook { return Destination {} }
    outline.page.top()
  }

  // Nothing that's being checked comes after an anchor at the very end.
  if block == outline.page.blocks.size { return Destination { is_outside: true } }

  // An anchor in a step's first paragraph stands for the step.
  above = outline.page.block_before(block) else block
  starts_step = outline.page.blocks[above].kind is :step(_)
    and outline.page.blocks[block].kind is not :inner_heading(_)
    and outline.owners[block].step == outline.owners[above].step
  Destination {
    spots: [Spot { runbook: index, block: if starts_step { above } else { block } }],
    is_whole_page: anchor is none,
  }
}

// The steps that a step is in, outermost first, and then the step.
fn Runbook.lineage(self, step: Size?) -> List<Size> {
  var steps = List<Size>(), next = step
  while next is some(each) {
    steps.push(each)
    next = @outline.steps[each].parent
  }

  steps.reversed()
}

// The steps below `parent` that have this label, or at the top level if it's none.
fn Runbook.labeled(self, parent: Size?, label: [Text]) -> List<Size> {
  var parents: List<Size?> = [parent]
  for part in label {
    parents = parents.flat_map(each => (@markers.get((each, part)) else []).map(step => some(step)))
  }

  parents.filter_map(step => step)
}

// A reader looks first in the lists that they're in, and then in the rest of the procedure.
fn Runbook.steps_near(self, block: Size, which: Which, side: Place) -> List<Size> {
  owner = @outline.owners[block]
  :labeled(label) = which
    else return if @relative_step(block, which) is some(step) { [step] } else { [] }
  steps = @outline.steps
  var found = List<Size>()
  for current in @lineage(owner.step) {
    for step in @labeled(steps[current].parent, label) {
      outer = @lineage(step)
      if steps[outer[outer.size - label.size]].series == steps[current].series { found.push(step) }
    }
  }

  found.retain(step => is_on_side(steps[step].first_block, block, side))
  if not found.is_empty() { return found.sorted() }

  // Text that's apart from every procedure, such as a closing note, can mean any of them.
  is_apart = @outline.procedures[owner.procedure].steps.is_empty()
  var others =
    @labeled(none, label).filter(step => is_apart or steps[step].procedure == owner.procedure)
  for current in @lineage(owner.step) { others.append(@labeled(current, label)) }

  // A stray's number may start with that of its section, so it can be named from another.
  strays = @strays.get(label) else []
  others.append(strays.filter(step => steps[step].procedure == owner.procedure))
  if others.is_empty() { others.extend(strays) }
  others.filter(step => is_on_side(steps[step].first_block, block, side)).sorted()
}

fn is_on_side(block: Size, reader: Size, side: Place) -> Bool {
  is_below = block > reader
  if side is :above { not is_below } else { is_below or side is not :below }
}

fn Runbook.relative_step(self, block: Size, which: Which) -> Size? {
  owner = @outline.owners[block]
  steps = @outline.steps
  candidates = @outline.procedures[owner.procedure].steps
  current = owner.step.map(step => steps[step])
  start = current?.first_block else block
  end = current?.end_block else block
  parent = current?.parent

  match which {
    :this => owner.step
    :ahead(count) => {
      var found = owner.step, after = end
      for _ in 0..count {
        next = try candidates.first_where(step => steps[step].first_block >= after)
        found = next
        after = steps[next].end_block
      }

      found
    }
    :previous => candidates.last_where(
      step => steps[step].end_block <= start and steps[step].parent == parent
    ) else parent
    :last => candidates.last_where(step => steps[step].parent is none)
    :labeled(_) | :phase(_) => none
  }
}

// If the title is a step's, these are its substeps.
fn Runbook.steps_of_title(self, block: Size, which: Which) -> List<Size> {
  if which is :labeled(label) and @outline.page.blocks[block].kind is :step(_) {
    @labeled(@outline.owners[block].step, label)
  } else {
    @steps_under(block, which)
  }
}

// The steps under a heading, or else those in the list or procedure that starts at the block.
fn Runbook.steps_under(self, block: Size, which: Which) -> List<Size> {
  :labeled(label) = which else return @steps_near(block, which, :here)
  blocks = @outline.page.blocks
  if blocks[block].heading_level() is none { return @steps_near(block, which, :here) }
  end = sections.end_of(blocks, block)
  found = (@labeled(@outline.owners[block].step, label) + (@strays.get(label) else [])).filter(
    step => block < @outline.steps[step].first_block < end
  )

  // The heading's own steps come before those of a procedure below it.
  own = found.filter(step => @outline.steps[step].procedure == @outline.owners[block].procedure)
  if own.is_empty() { found } else { own }
}
