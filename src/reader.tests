// A plain simulation of someone who follows drawn runbooks, by the rules in README.md and NOTES.md.
// It shares no code with the checker.
import ./drawn { Drawn, Service, Target }

pub type Phase = arriving | reading | past_last_step | stopped | finished | stuck

// `paused` has the step that last ran each pause that's in effect.
pub data Reader { at: Size, phase: Phase = :arriving, paused: List<Size?> = [none, none] }

pub fn Reader.paused_at(self, service: Service) -> Size? { @paused[Int(service)] }

// `shown` is what a path has for the move, if anything. A step is shown by its position.
data Move { reader: Reader, shown: Text? = none }

fn steps_named(drawn: Drawn, procedure: Size, name: Str) -> List<Size> {
  var found = List<Size>()
  for at, step in drawn.steps {
    if step.procedure == procedure and step.name == name { found.push(at) }
  }

  found
}

// The steps that a reader at `from` could take the target to mean.
pub fn meanings(drawn: Drawn, from: Size, target: Target) -> List<Size> {
  match target {
    :linked(step) => [step]
    :titled(name, procedure) => steps_named(drawn, procedure, name)
    :number(name) => {
      found = steps_named(drawn, drawn.steps[from].procedure, name)
      own = found.filter(at => drawn.steps[at].list == drawn.steps[from].list)
      if own.is_empty() { found } else { own }
    }
  }
}

fn first_step(drawn: Drawn, procedure: Size) -> Size? {
  drawn.steps.find_where(step => step.procedure == procedure)
}

pub fn starters(drawn: Drawn) -> List<Reader> {
  [0, 1, 2, 3].filter_map(procedure => first_step(drawn, procedure)).map(at => Reader { at })
}

// The reader is done with all that's above position `next`.
fn carry_on(drawn: Drawn, reader: Reader, next: Size) -> Reader {
  if drawn.steps.get(next)?.procedure == drawn.steps[next - 1].procedure {
    Reader { ..reader, at: next, phase: :arriving }
  } else {
    Reader { ..reader, at: next - 1, phase: :past_last_step }
  }
}

fn moves(drawn: Drawn, reader: Reader) -> List<Move> {
  match reader.phase {
    :arriving => [Move { reader: Reader { ..reader, phase: :reading }, shown: "{reader.at}" }]
    :reading => {
      var found = obey(drawn, reader)
      if drawn.steps[reader.at].is_optional {
        found.push(Move { reader: carry_on(drawn, reader, reader.at + 1) })
      }

      found
    }
    :past_last_step => [Move { reader: Reader { ..reader, phase: :finished }, shown: "end" }]
    :stopped | :finished | :stuck => []
  }
}

fn obey(drawn: Drawn, before: Reader) -> List<Move> {
  var reader = copy before
  step = drawn.steps[reader.at]
  if step.undo is some(service) { reader.paused[Int(service)] = none }
  if step.act is :pause(service) { reader.paused[Int(service)] = reader.at }
  match step.act {
    :look | :log_in | :pause(_) => [Move { reader: carry_on(drawn, reader, reader.at + 1) }]
    :stop | :hand_off => [
      Move { reader: Reader { ..reader, phase: :stopped }, shown: drawn.quote(reader.at) },
    ]
    :go(target) => jump(drawn, reader, meanings(drawn, reader.at, target))
    :go_to_procedure(procedure) =>
      jump(drawn, reader, [first_step(drawn, procedure) else panic("it has steps")])
    :go_to_lost_anchor => jump(drawn, reader, [])
  }
}

fn jump(drawn: Drawn, reader: Reader, targets: [Size]) -> List<Move> {
  shown = drawn.quote(reader.at)
  if targets.is_empty() {
    return [Move { reader: Reader { ..reader, phase: :stuck }, shown }]
  }

  targets.map(at => Move { reader: Reader { ..reader, at, phase: :arriving }, shown })
}

// All that these readers can become. If `is_silent`, they only make moves that a path doesn't show.
pub fn futures(drawn: Drawn, readers: [Reader], is_silent: Bool = false) -> List<Reader> {
  var seen = Set.of(readers), pending = copy readers
  while pending.pop() is some(reader) {
    for move in moves(drawn, reader) {
      if (move.shown is none or not is_silent) and seen.add(move.reader) {
        pending.push(move.reader)
      }
    }
  }

  seen.keys()
}

// The readers who have just followed exactly this path from the start of a procedure.
pub fn followers(drawn: Drawn, path: [Text]) -> List<Reader> {
  var readers = starters(drawn)
  for shown in path {
    next = futures(drawn, readers, is_silent: true).flat_map(reader => moves(drawn, reader))
    readers = next.filter(move => move.shown == shown).map(move => move.reader)
  }

  readers
}
