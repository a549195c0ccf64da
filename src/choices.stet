// Forks a draft where a condition starts, and joins it again where the condition ends.
import ./conditions { Guard, Part }
import ./destinations { Spot }
import ./draft { Detour, Draft }

// What a choice can still take in.
type Reach =
  | anything  // its sentence isn't finished
  | its_list  // it's in the list that its sentence led into
  | sequel    // only text that says it carries on, such as a code block
  | nothing   // the reader has left

// An if, with any otherwise. `arm_ends` has the last node of each earlier arm that didn't leave.
type Choice {
  depth: Size,
  fork: Size,
  arm_ends: List<Size> = [],
  has_otherwise: Bool = false,
  reach: Reach = :sequel,
  detours: List<Detour> = [],  // those that wait for its arms to join
}

pub type Choices {
  open: List<Choice> = [],          // outermost first
  follows_departure: Bool = false,  // the latest part was an if whose reader leaves
}

pub fn Choices.new() -> Choices { Choices {} }

pub fn Choices.is_any_open(self) -> Bool { not @open.is_empty() }

// An "otherwise" that comes after this isn't the other arm of an if that the reader left by.
pub fn Choices.forget_departure(edit self) { @follows_departure = false }

// Closes the choices that text with this guard and depth is past. Returns whether it needs a choice
// of its own.
pub fn Choices.settle(edit self, edit draft: Draft, spot: Spot, guard: Guard, depth: Size) -> Bool {
  is_otherwise = guard is :otherwise | :otherwise_maybe
  while edit @open.last() is some(choice) {
    if choice.depth < depth and choice.reach is :anything | :its_list {
      choice.reach = :its_list
      break
    }

    if choice.depth == depth {
      if is_otherwise and not choice.has_otherwise {
        if draft.tail is some(end) { choice.arm_ends.push(end) }
        choice.has_otherwise = guard == :otherwise
        draft.tail = choice.fork
        return false
      }

      if choice.takes_in(guard) { return false }
    }

    @close_innermost(edit draft, spot)
  }

  // After "If so, go to step 9" in one step, only the other readers get to "Otherwise" in the next.
  guard is :maybe | :otherwise_maybe or (guard == :otherwise and not @follows_departure)
}

fn Choice.takes_in(self, guard: Guard) -> Bool {
  match guard {
    :same => @reach != :nothing
    :then => @reach != :nothing and not @has_otherwise
    :always => @reach == :anything
    :maybe | :otherwise | :otherwise_maybe => false
  }
}

pub fn Choices.start(edit self, edit draft: Draft, spot: Spot, depth: Size) {
  @open.push(Choice { depth, fork: draft.pass(spot) })
}

// Notes how much more a choice can take in, now that a part at this depth has been added.
pub fn Choices.end_part(edit self, draft: Draft, part: Part, depth: Size) {
  @forget_departure()
  if edit @open.last() is some(choice) and choice.depth == depth {
    choice.reach = if draft.tail is none {
      :nothing
    } else if part.leads_on {
      :anything
    } else {
      :sequel
    }
  }
}

// Keeps the detour for the readers who go on when the innermost choice closes.
pub fn Choices.put_off(edit self, detour: Detour) { @open[@open.size - 1].detours.push(detour) }

pub fn Choices.close(edit self, edit draft: Draft, spot: Spot, from_depth: Size) {
  while @open.last() is some(choice) and choice.depth >= from_depth {
    @close_innermost(edit draft, spot)
  }
}

fn Choices.close_innermost(edit self, edit draft: Draft, spot: Spot) {
  choice = @open.pop() else panic("a choice is open")
  @follows_departure =
    draft.tail is none and choice.arm_ends.is_empty() and not choice.has_otherwise
  join = draft.pass(spot)
  for end in choice.arm_ends { draft.next[end].push(join) }
  if not choice.has_otherwise { draft.next[choice.fork].push(join) }
  for detour in choice.detours { draft.add_detour(join, detour) }
}
