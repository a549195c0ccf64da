// Reads a printed report back, and holds it to what simulated readers meet in the same runbooks.
import ./drawn { Drawn, Service, Target }
import ./reader { Reader, followers, futures, meanings, starters }

// A problem at a step. Its path has each step as a position, and nothing left out.
data Entry { at: Size, message: Text, path: List<Text>? }

fn list_name(drawn: Drawn, at: Size) -> Text {
  step = drawn.steps[at]
  drawn.titles[step.procedure] + if step.list == 0 { "" } else { " (list {step.list + 1})" }
}

fn step_name(drawn: Drawn, at: Size) -> Text {
  "{list_name(drawn, at)}, step {drawn.steps[at].name}"
}

fn file_of(drawn: Drawn, at: Size) -> Text { drawn.file(drawn.steps[at].procedure) }

// How a problem at `from` names another step.
fn place(drawn: Drawn, from: Size, at: Size) -> Text {
  file = if file_of(drawn, at) == file_of(drawn, from) { "" } else { "{file_of(drawn, at)}, " }
  "{step_name(drawn, at)} ({file}line {drawn.line(at)})"
}

fn positions(drawn: Drawn) -> List<Size> { List.filled_by(drawn.steps.size, at => Size(at)) }

fn read_entry(drawn: Drawn, headline: Str, path_line: Str) -> Entry {
  for at in positions(drawn) {
    message = headline.strip_prefix(
      "{file_of(drawn, at)}:{drawn.line(at)}: {step_name(drawn, at)}: "
    ) else continue
    path = path_line.strip_prefix("  path: ") else panic("a problem has no path")
    if path == "none, since no route gets here" { return Entry { at, message, path: none } }
    return Entry { at, message, path: read_path(drawn, path, file_of(drawn, at)) }
  }

  panic("a problem is at a step that isn't there")
}

fn read_path(drawn: Drawn, text: Str, first_file: Str) -> List<Text> {
  var path = List<Text>()
  var file: Text = first_file
  var list = List<Size>()
  var previous = 0
  var is_abridged = false
  for waypoint in text.split_text(" → ") {
    (heading, after) = waypoint.cut_text(": ")
    if drawn.titles.any(title => heading.starts_with(title)) {
      (name, named_file) = heading.cut_text(" in ")
      if named_file is some(other) { file = other }
      list =
        positions(drawn).filter(at => list_name(drawn, at) == name and file_of(drawn, at) == file)
      if after is none { continue }
    }

    shown = after else waypoint
    if list.first_where(at => drawn.steps[at].name == shown) is some(at) {
      first = if is_abridged { previous + 1 } else { at }
      for each in first..=at { path.push("{each}") }
      previous = at
    } else if shown == "end" {
      path.push("end of {drawn.steps[list[0]].procedure}")
    } else if shown != "…" {
      expect shown.starts_with("\"")
      path.push(shown)
    }

    is_abridged = shown == "…"
  }

  path
}

// What's wrong with a step's own words, whether or not anyone gets to it.
fn faults(drawn: Drawn, at: Size) -> List<Text> {
  quote = drawn.quote(at)
  targets: List<Target> = match drawn.steps[at].act {
    :log_in => return ["retired host: db1"]
    :go_to_lost_anchor => return ["dead end: {quote} links to an anchor that isn't there"]
    :go(target) => [target]
    :repeat(range) | :skip(range) => [range.first, range.last]
    :look
      | :pause(_)
      | :stop
      | :hand_off
      | :go_to_procedure(_)
      | :repeat_phase(_)
      | :skip_phase(_) => return []
  }

  found = targets.map(target => meanings(drawn, at, target))
  var messages = List<Text>()
  if found.has([]) {
    messages.push("dead end: {quote} names a step that isn't there")
  }

  if found.first_where(steps => steps.size > 1) is some(steps) {
    messages.push(
      "ambiguous: {quote} could mean {steps.map(step => place(drawn, at, step)).join(" or ")}"
    )
  }

  messages
}

fn left_paused(service: Service, reader: Reader) -> Text {
  "{service.name} is paused when {reader.phase.name} at {reader.at}"
}

// All that a report has to say, apart from loops.
fn expected_findings(drawn: Drawn, readers: [Reader]) -> List<Text> {
  var findings = Set<Text>()
  for at in positions(drawn) {
    findings.extend(faults(drawn, at).map(message => "{at}: {message}"))
    if not has_read(readers, at) { findings.add("{at} is unreachable") }
  }

  for reader in readers.filter(each => each.phase is :stopped | :finished) {
    for service in Service.all {
      if reader.paused_at(service) is not none { findings.add(left_paused(service, reader)) }
    }
  }

  findings.keys().sorted()
}

fn has_read(readers: [Reader], at: Size) -> Bool {
  readers.any(reader => reader.at == at and reader.phase == :reading)
}

fn has_ended(readers: [Reader]) -> Bool {
  readers.any(reader => reader.phase is :stopped | :finished | :stuck)
}

// Expects that a reader can follow the entry's path and meets its problem. Returns what it says.
fn confirm(drawn: Drawn, readers: [Reader], entry: Entry) -> List<Text> {
  path = entry.path else {
    expect not has_read(readers, entry.at)
    return ["{entry.at}: {entry.message}"]
  }

  arrived = followers(drawn, path.filter(shown => not shown.starts_with("\"pause")))
  expect not arrived.is_empty()
  if entry.message.starts_with("still paused") {
    :pause(service) = drawn.steps[entry.at].act else panic("the step has no pause")
    quote = "\"pause {service.name}\""
    ending = place(drawn, entry.at, arrived[0].at)
    expect entry.message == "still paused: {quote} is still in effect at the ending in {ending}"
    expect " {path.join(" ")}".contains(" {entry.at} {quote}")
    expect arrived.any(reader => reader.paused_at(service) == entry.at)
    [left_paused(service, arrived[0])]
  } else if is_loop(drawn, entry) {
    expect path.last_items(2) == ["{entry.at}", drawn.quote(entry.at)]
    expect path.count(shown => shown == "{entry.at}") >= 2
    expect arrived.any(reader => not has_ended(futures(drawn, [reader])))
    []
  } else if entry.message.strip_prefix("unreachable: no route gets to this step") is some(rest) {
    more = rest.words().filter_map(word => word.to_int()).sum()
    List.filled_by(more + 1, offset => "{entry.at + offset} is unreachable")
  } else {
    expect path.last_where(shown => shown != drawn.quote(entry.at)) == "{entry.at}"
    ["{entry.at}: {entry.message}"]
  }
}

fn is_loop(drawn: Drawn, entry: Entry) -> Bool {
  entry.message == "dead end: {drawn.quote(entry.at)} closes a loop that has no way out"
}

pub fn expect_true_report(drawn: Drawn, report: Str, exit_code: Int) {
  var lines = report.lines().filter(line => not line.starts_with("  misses: "))
  totals = lines.pop()
  entries = lines.chunks(2).map(pair => read_entry(drawn, pair[0], pair[1]))
  expect totals
    == "{entries.size.with_noun("problem", "problems")} in {drawn.steps.size.with_noun("step", "steps")}"
  expect exit_code == min(entries.size, 1)

  readers = futures(drawn, starters(drawn))
  expect entries.flat_map(entry => confirm(drawn, readers, entry)).sorted()
    == expected_findings(drawn, readers)

  // Whoever can't finish comes to a loop that's reported. What they've paused makes no difference.
  loops = entries.filter(entry => is_loop(drawn, entry))
  for reader in Set.of(readers.map(each => Reader { ..each, paused: [none, none] })) {
    later = futures(drawn, [reader])
    expect has_ended(later) or loops.any(entry => has_read(later, entry.at))
  }
}
