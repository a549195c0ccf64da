// A plain simulation of someone who follows drawn runbooks, by the rules in README.md and NOTES.md.
// It shares no code with the checker.
import ./drawn { Drawn, Range, Service, Target }

pub type Phase = at_heading | arriving | reading | past_last_step | stopped | finished | stuck

// The steps from `first` to just before `end`.
pub data Stretch { first: Size, end: Size }

// The reader is repeating these steps, and will come back to the step `home`. If they're a whole
// phase, its heading is among them.
pub data Errand { steps: Stretch, home: Size, has_heading: Bool = false }

pub data Reader {
  at: Size,
  phase: Phase = :arriving,
  paused: List<Size?> = [none, none],  // the step that last ran each pause that's in effect
  errands: List<Errand> = [],          // the outermost is first
  told: List<Size> = [],               // the steps that have told the reader to skip others
}

pub fn Reader.paused_at(self, service: Service) -> Size? { @paused[Int(service)] }

// `shown` is what a path has for the move, if anything. A step is shown by its position.
data Move { reader: Reader, shown: Text? = none }

fn steps_named(drawn: Drawn, procedure: Size, name: Str) -> List<Size> {
  var found = List<Size>()
  for at, step in drawn.steps {
    if step.procedure == procedure and step.name == name { found.push(at) }
  }

  found
}

// The steps that a reader at `from` could take the target to mean.
pub fn meanings(drawn: Drawn, from: Size, target: Target) -> List<Size> {
  match target {
    :linked(step) => [step]
    :titled(name, procedure) =>
      steps_named(drawn, procedure, name).filter(at => not drawn.steps[at].is_under_verify)
    :number(name) => {
      found = steps_named(drawn, drawn.steps[from].procedure, name)
      own = found.filter(at => drawn.steps[at].list == drawn.steps[from].list)
      if own.is_empty() { found } else { own }
    }
  }
}

// Each step that could be the first goes with the nearest last one below it, or else above it.
fn stretches(drawn: Drawn, from: Size, range: Range) -> List<Stretch> {
  lasts = meanings(drawn, from, range.last)
  meanings(drawn, from, range.first).filter_map(first => {
    last = try (lasts.filter(each => each >= first).min() else lasts.max())
    Stretch { first: min(first, last), end: drawn.steps[max(first, last)].end }
  })
}

fn Stretch.has(self, at: Size) -> Bool { @first <= at < @end }

pub fn starters(drawn: Drawn) -> List<Reader> {
  Set.of(drawn.steps.map(step => step.procedure))
    .map(procedure => Reader { at: drawn.first_step(procedure), phase: :at_heading })
}

// Those under the procedure's own heading.
fn all_steps(drawn: Drawn, procedure: Size) -> Stretch {
  first = drawn.first_step(procedure)
  Stretch {
    first,
    end: first
      + drawn.steps.count(step => step.procedure == procedure and not step.is_under_verify),
  }
}

// The phase that a reader goes on to from the end of this procedure.
fn next_phase(drawn: Drawn, procedure: Size) -> Size? {
  (word, number) = try drawn.phase(procedure)
  later = try drawn.steps.first_where(step => {
    step.procedure > procedure
      and drawn.file(step.procedure) == drawn.file(procedure)
      and drawn.phase(step.procedure) is not none
  })

  (later_word, later_number) = try drawn.phase(later.procedure)
  if later_word == word and later_number > number { later.procedure } else { none }
}

// The reader is done with all that's above position `next`.
fn carry_on(drawn: Drawn, reader: Reader, next: Size) -> Reader {
  if reader.errands.last() is some(errand) and next >= errand.steps.end {
    errands = reader.errands.first_items(reader.errands.size - 1)
    return carry_on(drawn, Reader { ..reader, errands }, errand.home + 1)
  }

  if drawn.steps.get(next)?.procedure == drawn.steps[next - 1].procedure {
    Reader { ..reader, at: next, phase: :arriving }
  } else if next_phase(drawn, drawn.steps[next - 1].procedure) is some(procedure) {
    Reader { ..reader, at: drawn.first_step(procedure), phase: :at_heading }
  } else {
    Reader { ..reader, at: next - 1, phase: :past_last_step }
  }
}

fn moves(drawn: Drawn, reader: Reader) -> List<Move> {
  match reader.phase {
    :at_heading =>
      phase_skips(drawn, reader) + [Move { reader: Reader { ..reader, phase: :arriving } }]
    :arriving => skips(drawn, reader)
      + [Move { reader: Reader { ..reader, phase: :reading }, shown: "{reader.at}" }]
    :reading => {
      var found = obey(drawn, reader)
      if drawn.steps[reader.at].is_optional {
        found.push(Move { reader: carry_on(drawn, reader, reader.at + 1) })
      }

      found
    }
    :past_last_step => [
      Move {
        reader: Reader { ..reader, phase: :finished },
        shown: "end of {drawn.steps[reader.at].procedure}",
      },
    ]
    :stopped | :finished | :stuck => []
  }
}

// A reader may skip steps once they've been told to, or if one of those steps says so itself.
fn skips(drawn: Drawn, reader: Reader) -> List<Move> {
  var found = List<Move>()
  for teller, step in drawn.steps {
    :skip(range) = step.act else continue
    for steps in stretches(drawn, teller, range) {
      if steps.first == reader.at and (reader.told.has(teller) or steps.has(teller)) {
        found.push(Move { reader: carry_on(drawn, reader, steps.end) })
      }
    }
  }

  found
}

// The same goes for a phase, for a reader who comes to it by its heading.
fn phase_skips(drawn: Drawn, reader: Reader) -> List<Move> {
  procedure = drawn.steps[reader.at].procedure
  steps = all_steps(drawn, procedure)
  for teller, step in drawn.steps {
    if step.act == :skip_phase(procedure) and (reader.told.has(teller) or steps.has(teller)) {
      return [Move { reader: carry_on(drawn, reader, steps.end) }]
    }
  }

  []
}

fn obey(drawn: Drawn, before: Reader) -> List<Move> {
  var reader = copy before
  step = drawn.steps[reader.at]
  if step.undo is some(service) { reader.paused[Int(service)] = none }
  if step.act is :pause(service) { reader.paused[Int(service)] = reader.at }
  if step.act is :skip(_) | :skip_phase(_) and not reader.told.has(reader.at) {
    reader.told = (reader.told + [reader.at]).sorted()
  }

  match step.act {
    :skip_phase(procedure) if all_steps(drawn, procedure).has(reader.at) => [
      reader.at + 1,
      all_steps(drawn, procedure).end,
    ].map(next => Move { reader: carry_on(drawn, reader, next) })
    :look | :log_in | :pause(_) | :skip(_) | :skip_phase(_) => [
      Move { reader: carry_on(drawn, reader, reader.at + 1) },
    ]
    :stop | :hand_off => [
      Move { reader: Reader { ..reader, phase: :stopped }, shown: drawn.quote(reader.at) },
    ]
    :go(target) => jump(drawn, reader, meanings(drawn, reader.at, target))
    :go_to_procedure(procedure) => jump(drawn, reader, [drawn.first_step(procedure)], :at_heading)
    :go_to_lost_anchor => jump(drawn, reader, [])
    :repeat(range) => repeat(drawn, reader, stretches(drawn, reader.at, range))
    :repeat_phase(procedure) => repeat(drawn, reader, [all_steps(drawn, procedure)], :at_heading)
  }
}

fn jump(drawn: Drawn, reader: Reader, targets: [Size], phase: Phase = :arriving) -> List<Move> {
  shown = drawn.quote(reader.at)
  if targets.is_empty() {
    return [Move { reader: Reader { ..reader, phase: :stuck }, shown }]
  }

  // Someone who's sent out of the steps that they're repeating doesn't come back.
  targets.map(at => {
    var errands = copy reader.errands
    while errands.last() is some(errand)
        and not (errand.steps.has(at) and (errand.has_heading or phase != :at_heading)) {
      _ = errands.pop()
    }

    Move { reader: Reader { ..reader, at, phase, errands }, shown }
  })
}

fn repeat(drawn: Drawn, reader: Reader, meant: [Stretch], phase: Phase = :arriving) -> List<Move> {
  shown = drawn.quote(reader.at)
  onward = carry_on(drawn, reader, reader.at + 1)
  if meant.is_empty() { return [Move { reader: onward }] }

  // Someone who comes to the very repeat that they're carrying out doesn't start it again.
  if reader.errands.any(errand => errand.home == reader.at) {
    return [Move { reader: onward, shown }]
  }

  meant.map(steps => {
    errands =
      reader.errands + [Errand { steps, home: reader.at, has_heading: phase == :at_heading }]
    Move { reader: Reader { ..reader, at: steps.first, phase, errands }, shown }
  })
}

// All that these readers can become. If `is_silent`, they only make moves that a path doesn't show.
pub fn futures(drawn: Drawn, readers: [Reader], is_silent: Bool = false) -> List<Reader> {
  var seen = Set.of(readers), pending = copy readers
  while pending.pop() is some(reader) {
    for move in moves(drawn, reader) {
      if (move.shown is none or not is_silent) and seen.add(move.reader) {
        pending.push(move.reader)
      }
    }
  }

  seen.keys()
}

// The readers who have just followed exactly this path from the start of a procedure.
pub fn followers(drawn: Drawn, path: [Text]) -> List<Reader> {
  var readers = starters(drawn)
  for shown in path {
    next = futures(drawn, readers, is_silent: true).flat_map(reader => moves(drawn, reader))
    readers = next.filter(move => move.shown == shown).map(move => move.reader)
  }

  readers
}
