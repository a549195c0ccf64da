// Finds the set phrases in a sentence, such as "go to step 4" and "stop here", and the declared
// commands.
import ./destinations { Viewpoint }
import ./pairs { Command, Pairs }
import ./references { Reference, Titles, names_runbook }
import ./stops
import ./words { Word, key_at, quote }

pub type Verb =
  | go       // the reader goes there
  | see      // the reader may go there
  | skip     // the reader may leave those steps out
  | repeat   // the reader does those steps, and comes back
  | mention  // the reader stays, but the place still has to exist

pub type Action = stop | refer(Verb, Reference) | run(Command)

// Where and how a report quotes a cue.
pub data Wording { line: Size, quote: Text }

pub fn Wording.of(words: [Word]) -> Wording { Wording { line: words[0].line, quote: quote(words) } }

// The words from `start` up to `end` call for the action. It has a wording if a report doesn't
// quote exactly those words.
pub data Cue { action: Action, start: Size, end: Size, wording: Wording? = none }

pub fn find(words: [Word], viewpoint: Viewpoint, pairs: Pairs) -> List<Cue> {
  titles = viewpoint.titles
  var cues = List<Cue>(), at = 0
  last_step = words.find_last_where(word => word.key is "step" | "steps") else 0
  while at < words.size {
    if (read_order(words, at, titles)
          else read_sequel(words, at, viewpoint, cues.last())
          else read_mention(words, at, titles)
          else if at < last_step { read_titled_mention(words, at, viewpoint) } else { none })
        is some(cue) {
      at = cue.end
      cues.push(cue)
    } else {
      at += 1
    }
  }

  cues.append(plain_links(words, cues, titles))
  for start in 0..words.size {
    for found in pairs.read(words, start) {
      if not is_forbidden(words, start) {
        wording = Wording { line: words[start].line, quote: found.quote }
        cues.push(Cue { action: :run(found.command), start, end: found.end, wording })
      }
    }
  }

  cues.sort_by(cue => cue.start)
  cues
}

fn read_order(words: [Word], at: Size, titles: Titles) -> Cue? {
  stops.read(words, at)
    else read_jump(words, at, titles)
    else read_skip_or_repeat(words, at, titles)
}

// Whether the words before the verb at `at` say not to do it, as "do not" and "no need to" do.
pub fn is_negated(words: [Word], at: Size) -> Bool {
  var before: Int = at - 1
  while key_at(words, before) is "need" | "to" | "ever" { before -= 1 }

  match key_at(words, before) {
    "never" | "don't" | "shouldn't" | "mustn't" | "without" => key_at(words, before - 1) != "if"
    // They may be the end of a condition that has no comma, as in "if the answer is no go to 4".
    "not" | "no" => before < at - 1
      or key_at(words, before - 1) is "do" | "should" | "must"
      or not is_in_condition(words, at)
    else => false
  }
}

// Whether an "if" comes before `at`, with no punctuation between them.
fn is_in_condition(words: [Word], at: Size) -> Bool {
  words[..at].last_where(word => word.is_mark or word.key is "if" | "unless") is some(found)
    and not found.is_mark
}

// Whether the words before a command or a link say not to use it, as "never run" does.
fn is_ruled_out(words: [Word], at: Size) -> Bool {
  has_verb = key_at(words, at - 1) is "run" | "running" | "use" | "execute"
  is_negated(words, if has_verb { at - 1 } else { at })
}

// "Never run X" forbids a command, but "never run X before Y" expects it to be run.
fn is_forbidden(words: [Word], at: Size) -> Bool {
  prose_end = words[..at].find_last_where(word => not word.is_code) else return false
  is_ruled_out(words, prose_end + 1)
    and not words.any(
      word => word.key is "unless" | "until" | "before" | "without" | "except" | "if"
    )
}

pub fn starts_clause(words: [Word], at: Size) -> Bool {
  at == 0
    or words[at - 1].is_mark
    or key_at(words, at - 1) is "then" | "and" | "or" | "otherwise" | "else" | "can" | "may" | "so"
      | "just" | "please"
}

// A verb, any adverbs and a preposition, as in "go straight back to". Returns where they end.
fn read_jump_phrase(words: [Word], at: Size) -> Size? {
  verb = key_at(words, at)
  if verb == "goto" { return at + 1 }
  if verb is not "go" | "jump" | "skip" | "proceed" | "continue" | "return" | "move" | "resume"
      | "restart" | "repeat" | "retry" | "start" | "loop" | "switch" | "carry" {
    return none
  }

  var end = at + 1
  while key_at(words, end) is "back" | "on" | "ahead" | "forward" | "directly" | "straight"
      | "immediately" | "again" | "over" {
    end += 1
  }

  preposition = key_at(words, end)
  if preposition is "to" | "at" | "from"
      or (preposition == "with" and verb is "continue" | "proceed" | "carry") {
    end + 1
  } else {
    none
  }
}

fn read_jump(words: [Word], at: Size, titles: Titles) -> Cue? {
  after = try read_jump_phrase(words, at)

  // "Wait for the lag to go to 0" isn't a jump.
  bare = if starts_clause(words, at) and key_at(words, after - 1) == "to" {
    references.read_bare_number(words, after)
  } else {
    none
  }

  reference = try (bare else references.read_destination(words, after, titles))

  // "Go to the dashboard" doesn't leave the runbook, nor does going to a ticket such as #4512,
  // though "continue with" always does.
  is_visit = reference.place is :link(link)
    and (reference.ranges.is_empty()
      or reference.names_phase()
      or key_at(words, after).starts_with("#"))
    and not names_runbook(link, words[after..reference.end], titles)
    and key_at(words, after - 1) != "with"
  is_in_passing = key_at(words, at - 1) == "you" and key_at(words, at - 2) is "before" | "after"
  verb: Verb = if is_visit or is_in_passing or is_negated(words, at) { :mention } else { :go }
  Cue { start: at, end: reference.end, action: :refer(verb, reference) }
}

// A verb that's about whole steps, as in "skip steps 2 to 4".
fn read_skip_or_repeat(words: [Word], at: Size, titles: Titles) -> Cue? {
  verb: Verb = match key_at(words, at) {
    "skip" | "omit" => :skip
    "repeat" | "redo" | "rerun" | "re-run" | "retry" | "do" | "follow" | "perform" | "run" =>
      :repeat
    else => return none
  }

  // In "look at run #4", it isn't a verb.
  is_noun = key_at(words, at) == "run"
    and key_at(words, at - 1) is "a" | "the" | "that" | "if" | "at" | "in" | "of" | "for" | "from"
  reference = try references.read_step_reference(
    words,
    at + 1,
    titles,
    if is_noun { :mention } else { :verb },
  )
  is_in_passing = key_at(words, at - 1) == "you" or is_negated(words, at)
  Cue {
    start: at,
    end: reference.end,
    action: :refer(if is_in_passing { :mention } else { verb }, reference),
  }
}

// A step that shares the verb of the cue before it, as in "skip step 3 and step 4".
fn read_sequel(words: [Word], at: Size, viewpoint: Viewpoint, previous: Cue?) -> Cue? {
  cue = try previous
  :refer(verb, _) = cue.action else return none
  joiner = key_at(words, at - 1)
  is_next = at == cue.end + 1 or (at == cue.end + 2 and key_at(words, cue.end) == ",")
  shares_verb = match verb {
    :go => joiner == "or"
    :skip | :repeat => joiner is "," | "and" | "&" | "or"
    :see | :mention => false
  }

  if not is_next or not shares_verb { return none }
  reference = try references.read_further_steps(words, at, viewpoint)
  Cue { start: at, end: reference.end, action: :refer(verb, reference) }
}

// A step that's named without a phrase such as "go to".
fn read_mention(words: [Word], at: Size, titles: Titles) -> Cue? {
  if key_at(words, at) is not "step" | "steps" { return none }
  if key_at(words, at - 1) is "each" | "every" | "this" | "that" | "next" | "previous" | "last" {
    return none
  }

  reference = try references.read_step_reference(words, at, titles, :mention)
  mention_of(reference, words, at, is_link: reference.place is :link(_))
}

// The same where its title comes first, as in "see Rollback, step 2".
fn read_titled_mention(words: [Word], at: Size, viewpoint: Viewpoint) -> Cue? {
  reference = try references.read_titled_steps(words, at, viewpoint)

  // What looks like a title may have a phrase in it, as a link that says "Now repeat step 2" does.
  for inner in at + 1..reference.end {
    if read_order(words, inner, viewpoint.titles) is not none { return none }
  }

  is_link = reference.place is :link(_)
    or words[at..reference.end].any(word => word.key is "step" | "steps" and word.link is not none)
  mention_of(reference, words, at, is_link)
}

// `is_link` says that the step's own words are one.
fn mention_of(reference: Reference, words: [Word], at: Size, is_link: Bool) -> Cue {
  is_offered = is_link or key_at(words, at - 1) is "see" | ":" | "or" | "otherwise" | "else"
  verb: Verb = if is_offered and not is_background(words, at, reference.end) {
    :see
  } else {
    :mention
  }

  Cue { start: at, end: reference.end, action: :refer(verb, reference) }
}

// The links that aren't part of any cue.
fn plain_links(words: [Word], cues: [Cue], titles: Titles) -> List<Cue> {
  var links = List<Cue>()
  for start, word in words {
    link = word.link else continue
    if start > 0 and words[start - 1].link == link { continue }
    end = references.link_end(words, start)
    if cues.any(cue => cue.action is :refer(_, _) and cue.start < end and start < cue.end) {
      continue
    }

    is_route =
      names_runbook(link, words[start..end], titles) and not is_background(words, start, end)
    verb: Verb = if is_route { :see } else { :mention }
    links.push(Cue { start, end, action: :refer(verb, Reference { place: :link(link), end }) })
  }

  links
}

// Whether a reference only gives background, as in "the alerts from step 2" or "see X for details".
fn is_background(words: [Word], start: Size, end: Size) -> Bool {
  before = start - if key_at(words, start - 1) == "the" { 2 } else { 1 }
  follows_preposition = key_at(words, before) is "in" | "from" | "of" | "at" | "before" | "after"
      | "during"
    and key_at(words, before - 1) is not "steps" | "instructions" | "procedure"
  is_remark = words[start].is_aside and not words.any(word => word.is_aside and word.key == "if")
  is_for_reading = key_at(words, end) == "for"
    and key_at(words, end + 1) is "details" | "background" | "more" | "context"
  follows_preposition or is_remark or is_for_reading or is_ruled_out(words, start)
}
