// Writes runbooks from generated steps, and compares what's found in the HTML with a plain
// simulation of readers who follow those steps. The simulation shares no code with the checker.
import ./flow { Flow }
import ./helpers { read_runbooks }
import ./hosts { Hosts }
import ./pairs { Pairs }
import ./problems

type Service = a | b
type Target = Int where 0 <= it <= 7
type Start = Int where 1 <= it <= 30

type Move =
  | log_in
  | pause(Service)
  | undo(Service)
  | maybe_undo(Service)
  | go(Target)
  | maybe_go(Target)
  | either(Target, Target)
  | undo_and_go(Service, Target)
  | stop
  | maybe_stop

type Step { move: Move, starts_list: Bool }

// Each step has a line of its own. A plain one comes last, so that no step has two endings.
fn html_for(steps: [Step], start: Start) -> Text {
  var html = "<ol start={start}>"
  for at, step in steps {
    if step.starts_list {
      html.add("</ol><p>Next.</p><ol start={start + at}><li hidden>Stop.")
    }

    text = match step.move {
      :log_in => "Log in to db1."
      :pause(service) => "Run:<pre>pause {service.name}</pre>"
      :undo(service) => "Run <code>undo {service.name}</code>."
      :maybe_undo(service) => "If it's up, run <code>undo {service.name}</code>."
      :go(to) => "Go to step {start + to}."
      :maybe_go(to) => "Skip to step {start + to} if it's up."
      :either(to, other) =>
        "If it's up, go to step {start + to}; otherwise go to step {start + other}."
      :undo_and_go(service, to) =>
        "If so, run <code>undo {service.name}</code> and go to step {start + to}."
      :stop => "Stop here."
      :maybe_stop => "If it's up, you're done."
    }

    html.add("<li>{text}\n")
  }

  html + "<li>Look.</ol>"
}

// A reader who is about to do a step. `ended` is a place too, and so is any missing step.
type Reader { at: Int, is_paused: Bool }

const ended = -1

fn after(steps: [Step], service: Service, reader: Reader) -> List<Reader> {
  if reader.at == steps.size { return [Reader { ..reader, at: ended }] }
  step = steps.get(reader.at) else return []
  next = Reader { ..reader, at: reader.at + 1 }
  match step.move {
    :log_in => [next]
    :pause(which) => [Reader { ..next, is_paused: reader.is_paused or which == service }]
    :undo(which) => [Reader { ..next, is_paused: reader.is_paused and which != service }]
    :maybe_undo(which) => [
      next,
      Reader { ..next, is_paused: reader.is_paused and which != service },
    ]
    :go(at) => [Reader { ..reader, at }]
    :maybe_go(at) => [next, Reader { ..reader, at }]
    :either(at, other) => [Reader { ..reader, at }, Reader { ..reader, at: other }]
    :undo_and_go(which, at) => [
      next,
      Reader { at, is_paused: reader.is_paused and which != service },
    ]
    :stop => [Reader { ..reader, at: ended }]
    :maybe_stop => [next, Reader { ..reader, at: ended }]
  }
}

fn readers_from(steps: [Step], service: Service, at: Int) -> Set<Reader> {
  var readers = Set.of([Reader { at, is_paused: false }]), before = 0
  while readers.size > before {
    before = readers.size
    for reader in readers.keys() { readers.extend(after(steps, service, reader)) }
  }

  readers
}

fn expected_problems(steps: [Step]) -> Set<Text> {
  var expected = Set<Text>()
  for service in Service.all {
    for reader in readers_from(steps, service, 0) {
      if after(steps, service, reader).has(Reader { at: ended, is_paused: true }) {
        expected.add("pause {service.name} until {reader.at}")
      }
    }
  }

  reached = readers_from(steps, :a, 0).map(reader => reader.at)
  for at in 0..=steps.size {
    if steps.get(at)?.move == :log_in { expected.add("host at {at}") }
    if not reached.has(at) and reached.has(at - 1) { expected.add("unreachable at {at}") }
    if after(steps, :a, Reader { at, is_paused: false }).any(next => next.at > steps.size) {
      expected.add("missing at {at}")
    }

    if reached.has(at) and readers_from(steps, :a, at).all(reader => 0 <= reader.at <= steps.size) {
      expected.add("loop")
    }
  }

  expected
}

// Whether a reader can take these steps in turn, and then end with the service paused if one is
// given.
fn can_follow(steps: [Step], path: [Size], paused: Service?) -> Bool {
  service = paused else :a
  var readers: List<Reader> = [Reader { at: 0, is_paused: false }]
  for at in path {
    readers = Set.of(
      readers.filter(reader => reader.at == at).flat_map(reader => after(steps, service, reader))
    ).keys()
    if readers.is_empty() { return false }
  }

  paused is none or readers.has(Reader { at: ended, is_paused: true })
}

test "the problems are those that a simulated reader meets" (steps: List<Step>, start: Start) {
  runbooks = read_runbooks([html_for(steps, start)])
  built = Flow.of(runbooks, Pairs.parse(`pause {name} => undo {name}`))
  var found = Set<Text>()
  for problem in problems.find(runbooks, built, Hosts.parse("db1 retired")) {
    route = problem.route else []
    path = route.filter_map(node => if built.nodes[node].kind is :step(step) { step } else { none })
    quote = built.nodes[problem.node].quote
    found.add(match problem.kind {
      :still_paused(_) => "{quote} until {path[path.size - 1]}"
      :retired_host(_) => "host at {problem.line - 1}"
      :bad_reference(_) => "missing at {problem.line - 1}"
      :misnumbered(_) => "wrong number at {problem.line - 1}"
      :unreachable(_) => "unreachable at {problem.line - 1}"
      :endless_loop => "loop"
    })

    paused = if problem.kind is :still_paused(_) {
      Service.from_name(quote.trim_prefix("pause "))
    } else {
      none
    }

    expect can_follow(steps, path, paused)
  }

  expect found == expected_problems(steps)
}
