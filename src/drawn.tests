// Draws runbooks at random, and writes them as HTML. They have up to two files and four procedures,
// which may be phases, with substeps and lists that restart.
import random { Rng }

pub type Service = a | b

pub type Target =
  | number(Text)  // "step 2.b"
  // that number in a procedure, whose title is a link if it's in the other file
  | titled(Text, Size)
  | linked(Size)  // a link to a step, with its number for the words

// Both ends are written in the same way.
pub data Range { first: Target, last: Target }

pub type Act =
  | look
  | log_in
  | pause(Service)
  | stop
  | hand_off
  | go(Target)
  | go_to_procedure(Size)
  | go_to_lost_anchor
  | repeat(Range)
  | skip(Range)
  | repeat_phase(Size)
  | skip_phase(Size)

// `end` is the position just past its substeps. Any undo comes before the act, under the same
// condition.
pub data Step {
  procedure: Size,
  list: Size,
  name: Text,
  end: Size,
  is_under_verify: Bool = false,  // it's past the end of the last phase, but numbered on from it
  is_optional: Bool = false,
  undo: Service? = none,
  act: Act = :look,
}

// How a step of another procedure is named, where # is the step and @ the title.
pub table Spelling | pattern: Str {
  of               | "# of @"
  comma            | "@, #"
  space            | "@ #"
  parentheses      | "@ (#)"
  at               | "@ at #"
}

// The steps are in the order of the text. The procedures from `split` on are in the second file.
pub data Drawn {
  steps: List<Step> = [],
  split: Size,
  titles: List<Text> = ["Alpha", "Bravo", "Charlie", "Delta"],
  spelling: Spelling = :of,
}

const max_skips = 3          // Each can double the number of readers to simulate.
const max_phase_repeats = 2  // Many more inside one another would get the runbook refused.

pub fn Drawn.new(seed: Int, has_phases: Bool = false) -> Drawn {
  var rng = random.new(seed)
  procedures = rng.between(1, 4)
  var drawn = Drawn { split: rng.between(1, procedures) }
  if has_phases { drawn.draw_phases(edit rng) }
  for procedure in 0..procedures {
    for list in 0..max(1, rng.between(0, 3)) {
      start = if drawn.steps.is_empty() { rng.between(1, 3) } else { 1 }
      for number in start..start + rng.between(1, 8 / procedures) {
        letters = ["a", "b"].first_items(max(0, rng.between(-4, 2)))
        end = drawn.steps.size + 1 + letters.size
        drawn.steps.push(Step { procedure, list, name: "{number}", end })
        for letter in letters {
          drawn.steps.push(Step {
            procedure,
            list,
            name: "{number}.{letter}",
            end: drawn.steps.size + 1,
          })
        }
      }
    }
  }

  if has_phases { drawn.draw_verify(edit rng) }
  for at in 0..drawn.steps.size {
    drawn.steps[at].act = drawn.draw_act(edit rng, at)
    drawn.steps[at].is_optional = rng.chance(0.6)
    if rng.chance(0.3) { drawn.steps[at].undo = rng.choice(Service.all) }
  }

  drawn
}

// Most of them lead to the next, but some have another word or a lower number.
fn Drawn.draw_phases(edit self, edit rng: Rng) {
  for at, edit title in @titles {
    match rng.below(8) {
      0 => {}
      1 => title = "Part {10 + at}"
      2 => title = "Phase {at}"
      else => title = "Phase {10 + 2 * at}"
    }
  }
}

// Often puts a "Verify" heading in the middle of one of the last procedure's lists.
fn Drawn.draw_verify(edit self, edit rng: Rng) {
  first = @first_step(@steps[@steps.size - 1].procedure)
  at = rng.between(first, @steps.size - 1)
  if is_same_list(@steps.get(at - 1), @steps[at]) and not @steps[at].name.has('.') {
    for edit step in @steps[at..] { step.is_under_verify = true }
  }
}

// The word and the number in a procedure's title, if it's a phase.
pub fn Drawn.phase(self, procedure: Size) -> (Str, Int)? {
  (word, number) = @titles[procedure].cut(' ')
  (word, try (try number).to_int())
}

fn Drawn.draw_act(self, edit rng: Rng, at: Size) -> Act {
  may_skip = @steps.count(step => step.act is :skip(_) | :skip_phase(_)) < max_skips
  phases = @steps
    .map(step => step.procedure)
    .filter(each => @phase(each) is not none and @file(each) == @file(@steps[at].procedure))
  if not phases.is_empty() and rng.chance(0.15) {
    phase = phases[rng.below(phases.size)]
    if may_skip and rng.chance(0.6) { return :skip_phase(phase) }
    if @steps.count(step => step.act is :repeat_phase(_)) < max_phase_repeats {
      return :repeat_phase(phase)
    }
  }

  match rng.below(18) {
    0 => :log_in
    1 => :stop
    2 => if rng.chance(0.5) { :hand_off } else { :go_to_lost_anchor }
    3 => :go_to_procedure(@steps[rng.below(@steps.size)].procedure)
    4..=6 => :pause(if rng.chance(0.5) { :a } else { :b })
    7..=10 => :go(@draw_target(edit rng, at))
    11..=12 => :repeat(@draw_range(edit rng, at))
    13..=15 if may_skip => :skip(@draw_range(edit rng, at))
    else => :look
  }
}

fn Drawn.draw_target(self, edit rng: Rng, at: Size) -> Target {
  other = rng.below(@steps.size)
  match rng.below(4) {
    0 => :linked(other)
    1 => :titled(@draw_name(edit rng, other), @steps[other].procedure)
    else => :number(@draw_name(edit rng, at))
  }
}

fn Drawn.draw_range(self, edit rng: Rng, at: Size) -> Range {
  first = @draw_target(edit rng, at)
  is_long = rng.chance(0.5)
  last: Target = match first {
    :number(_) if is_long => :number(@draw_name(edit rng, at))
    :titled(_, procedure) if is_long =>
      :titled(@draw_name(edit rng, @first_step(procedure)), procedure)
    else => first
  }

  Range { first, last }
}

pub fn Drawn.first_step(self, procedure: Size) -> Size {
  @steps.find_where(step => step.procedure == procedure) else panic("every procedure has a step")
}

// It's usually the name of a step in the same procedure as `near`.
fn Drawn.draw_name(self, edit rng: Rng, near: Size) -> Text {
  if rng.chance(0.1) {
    return "{rng.between(1, 9)}{if rng.chance(0.3) { ".b" } else { "" }}"
  }

  neighbors = @steps.filter(step => step.procedure == @steps[near].procedure)
  neighbors[rng.below(neighbors.size)].name
}

pub fn Drawn.file(self, procedure: Size) -> Text {
  if procedure < @split { "a.html" } else { "b.html" }
}

// Each step has a line of its own.
pub fn Drawn.line(self, at: Size) -> Size {
  @steps[..at + 1].count(step => @file(step.procedure) == @file(@steps[at].procedure))
}

// How the steps' numbers get onto the page.
pub type Style = lists | headings | paragraphs | lines | mixed

// Each file's name and its HTML.
pub fn Drawn.pages(self, style: Style = :lists) -> Map<Text, Text> {
  var pages = Map<Text, Text>()
  for at, step in @steps {
    edit html = pages.get_or_insert(@file(step.procedure), "")
    (previous, next) = (@steps.get(at - 1), @steps.get(at + 1))
    title = @titles[step.procedure]
    if previous?.procedure != step.procedure { html.add("<h2 id=p{step.procedure}>{title}</h2>") }
    if step.is_under_verify and previous?.is_under_verify == false { html.add("<h2>Verify</h2>") }
    if style != :lists {
      html.add("{@typed_step(at, style)}\n")
      continue
    }

    if not is_same_list(previous, step) { html.add("<ol start={step.name}>") }
    if step.name.ends_with(".a") { html.add("<ol type=a>") }
    html.add("<li id=s{at}>{@sentence(at)}\n")
    if step.name.has('.') and next?.name.ends_with(".b") != true { html.add("</ol>") }
    if not is_same_list(next, step) { html.add("</ol>") }
  }

  pages
}

fn Drawn.typed_step(self, at: Size, style: Style) -> Text {
  (number, letter) = @steps[at].name.cut('.')
  name = "{number}{letter else ""}"
  words = @sentence(at)
  match (style, letter) {
    (:headings, none) => "<h3 id=s{at}>Step {name}: {words}</h3>"
    (:headings, _) => "<h4 id=s{at}>STEP {name} - {words}</h4>"
    (:paragraphs, none) => "<p id=s{at}>{name}. {words}</p>"
    (:paragraphs, _) => "<p id=s{at}><b>Step {name}.</b> {words}</p>"
    (:lines, _) => "<a id=s{at}></a>Step {name}: {words}<br>"
    (_, none) => "<h3 id=s{at}>Step {name}</h3><p>{words}</p>"
    else => "<ol type=a start={if letter == "a" { 1 } else { 2 }}><li id=s{at}>{words}</ol>"
  }
}

fn is_same_list(other: Step?, step: Step) -> Bool {
  other?.procedure == step.procedure
    and other?.list == step.list
    and other?.is_under_verify == step.is_under_verify
}

fn Drawn.sentence(self, at: Size) -> Text {
  step = @steps[at]
  condition = if step.is_optional { "If so, " } else { "" }
  undo = if step.undo is some(service) { "run <code>undo {service.name}</code> and " } else { "" }
  "{condition}{undo}{@phrase(at)}."
}

fn Drawn.phrase(self, at: Size) -> Text {
  match @steps[at].act {
    :look => "look"
    :log_in => "log in to db1"
    :pause(service) => "run <code>pause {service.name}</code>"
    :stop => "stop here"
    :hand_off => "continue with <a href=other.html>Other</a>"
    :go(target) => "go to {@reference(at, target)}"
    :go_to_procedure(procedure) => "continue with {@title(at, procedure)}"
    :go_to_lost_anchor => "go to <a href=#lost>Lost</a>"
    :repeat(range) => "repeat {@range_reference(at, range)}"
    :skip(range) => "skip {@range_reference(at, range)}"
    :repeat_phase(procedure) => "repeat {@titles[procedure]}"
    :skip_phase(procedure) => "skip {@titles[procedure]}"
  }
}

// The step's phrase as a report quotes it.
pub fn Drawn.quote(self, at: Size) -> Text {
  "\"{@phrase(at).split('<').map(piece => piece.cut('>').1 else piece).join("")}\""
}

fn Drawn.reference(self, from: Size, target: Target) -> Text {
  match target {
    :number(name) => "step {name}"
    :titled(name, procedure) => @steps_of(from, procedure, "step {name}")
    :linked(to) => @link(from, @steps[to].procedure, "s{to}", "step {@steps[to].name}")
  }
}

fn Drawn.range_reference(self, from: Size, range: Range) -> Text {
  match (range.first, range.last) {
    (:number(first), :number(last)) if first != last => "steps {first} to {last}"
    (:titled(first, procedure), :titled(last, _)) if first != last =>
      @steps_of(from, procedure, "steps {first} to {last}")
    else => @reference(from, range.last)
  }
}

fn Drawn.steps_of(self, from: Size, procedure: Size, steps: Str) -> Text {
  @spelling.pattern.replace("#", steps).replace("@", @title(from, procedure))
}

fn Drawn.title(self, from: Size, procedure: Size) -> Text {
  title = @titles[procedure]
  if @file(procedure) == @file(@steps[from].procedure) {
    title
  } else {
    @link(from, procedure, "p{procedure}", title)
  }
}

fn Drawn.link(self, from: Size, procedure: Size, anchor: Str, words: Str) -> Text {
  page = if @file(procedure) == @file(@steps[from].procedure) { "" } else { @file(procedure) }
  "<a href={page}#{anchor}>{words}</a>"
}
