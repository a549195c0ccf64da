// Works out which of a paragraph's instructions depend on a condition. No condition is evaluated,
// and where the wording leaves doubt, the reader is taken to have a choice.
import ./arguments
import ./cues { Action, Cue, Wording }
import ./destinations { Runbook, Spot, Viewpoint }
import ./navigation
import ./page { Block, Citation, Span }
import ./pairs { Pairs }
import ./references { Titles, is_shorthand, starts_with_digit }
import ./shell
import ./stops
import ./words { Word, key_at, split }

// If `is_sure` is false, the reader may leave it out even where the part's condition holds. One
// that's cited is from a footnote, and has no say in how the sentence around it is read.
pub data Instruction {
  action: Action,
  is_sure: Bool,
  line: Size,
  quote: Text,
  is_cited: Bool = false,
}

pub type Guard =
  | always
  | maybe            // it has a condition of its own
  | otherwise        // it's done if the condition before it fails
  | otherwise_maybe  // and it has a condition of its own too
  | same             // it goes with the part before it
  | then             // the same, except that it follows both halves of an if and otherwise

// Instructions that are all followed, or all passed over. `leads_on` says that the sentence isn't
// finished, as in "If it fails:", so the text or list that comes next is under its guard.
pub data Part { guard: Guard, instructions: List<Instruction> = [], leads_on: Bool = false }

// Whether the reader doesn't come back for what follows.
fn Instruction.leaves(self) -> Bool { @action is :stop | :refer(:go, _) and not @is_cited }

fn Part.leaves(self) -> Bool { @instructions.any(instruction => instruction.leaves()) }

// Whether it has no condition of its own, and isn't an arm of one.
fn Part.is_unconditional(self) -> Bool { @guard is :always | :then }

fn Part.is_bare(self) -> Bool { @instructions.all(instruction => instruction.is_cited) }

// Reads the block for a reader who's at `from`.
pub fn read(
  block: Block,
  titles: Titles,
  declared: Pairs,
  runbooks: [Runbook],
  from: Spot,
) -> List<Part> {
  viewpoint = Viewpoint { runbooks, spot: from, titles }
  read_block(block, sentence => cues.find(sentence, viewpoint, declared))
}

fn read_block(block: Block, find: fn([Word]) -> List<Cue>) -> List<Part> {
  notes = block.citations.map(citation => read_footnote(citation, find))
  var parts = read_text(prepare(block.spans), notes, find)
  if block.kind == :navigation {
    instructions = parts.flat_map(part => part.instructions.flat_map(navigation.disarmed))
    return [Part { guard: :always, instructions }]
  }

  if block.kind == :code and not parts.is_empty() { parts[0].guard = :same }

  // A table's row is one of several cases, and so is a bullet that sends the reader elsewhere.
  if block.kind == :row {
    for edit part in parts {
      if part.guard == :always { part.guard = :maybe }
    }
  } else if block.kind == :bullet
      and parts.any(part => part.leaves())
      and parts[0].guard == :always {
    parts[0].guard = :maybe
  }

  extend_conditions(edit parts)
  parts
}

fn prepare(spans: [Span]) -> List<Word> {
  var words = join_wrapped_lines(split(spans))
  mark_optional_labels(edit words)
  words
}

fn read_text(words: [Word], notes: [Note], find: fn([Word]) -> List<Cue>) -> List<Part> {
  var parts = List<Part>(), start = 0, follows_question = false, unread = notes
  for at, word in words {
    if not ends_sentence(words, at) { continue }
    sentence = words[start..at + 1]
    start = at + 1
    if sentence.all(each => each.is_mark) { continue }

    cited = notes_before(unread, words, start)
    unread = unread[cited.size..]
    var found = read_sentence(sentence, find(sentence), cited)
    if found[0].guard == :always and (word.key == "?" or follows_question) {
      found[0].guard = :maybe
    }

    follows_question = word.key == "?"
    parts.append(found)
  }

  // These are cited where there are no words.
  instructions = unread.flat_map(note => note.instructions)
  if not instructions.is_empty() { parts.push(Part { guard: :always, instructions }) }
  parts
}

// What a footnote adds to the sentence that cites it. It's read by itself, since its own sentences
// would cut that one short. `is_condition` says that it only qualifies it, as "If needed" does.
type Note { at: Size, instructions: List<Instruction>, is_condition: Bool }

fn notes_before(notes: [Note], words: [Word], end: Size) -> [Note] {
  next = words.get(end) else return notes
  notes[..notes.partition_point(note => note.at <= next.start)]
}

fn read_footnote(citation: Citation, find: fn([Word]) -> List<Cue>) -> Note {
  var words = prepare(citation.spans)
  for edit word in words { word.is_aside = true }
  var parts = read_text(words, [], sentence => find(sentence).map(without_route))
  extend_conditions(edit parts)

  var instructions = List<Instruction>(), is_reached = true, is_covered = false
  for at, part in parts {
    is_reached = not is_covered and match part.guard {
      :always => true
      :same | :then => is_reached
      :otherwise => at > 0 and parts[at - 1].leaves()
      :maybe | :otherwise_maybe => false
    }

    if part.leads_on and not is_reached { is_covered = true }
    for each in part.instructions {
      instructions.push(Instruction {
        ..each,
        is_sure: each.is_sure and is_reached,
        is_cited: true,
      })
    }
  }

  rest = words[words.find_where(word => not word.is_mark) else words.size..]
  opening = rest[..rest.find_where(word => word.is_mark) else rest.size]
  is_condition = (has_condition(opening) or opening.any(word => word.key == "later"))
    and rest.get(opening.size)?.text is some("." | "\n")
    and parts[0].instructions.is_empty()
  Note { at: citation.at, instructions, is_condition }
}

// A footnote's link is no route, though a phrase such as "go to step 4" is one even if it's linked.
fn without_route(cue: Cue) -> Cue {
  if cue.action is :refer(verb, reference)
      and reference.place is :link(_) | :within_link(_)
      and (verb == :see or reference.ranges.is_empty()) {
    Cue { ..cue, action: :refer(:mention, reference) }
  } else {
    cue
  }
}

// An export may keep its source's line breaks, even in the middle of "go to step 4".
fn join_wrapped_lines(words: [Word]) -> List<Word> {
  var joined = List<Word>()
  for at, word in words {
    (previous, next) = (key_at(words, at - 1), key_at(words, at + 1))
    is_wrap = word.key == "\n" and match previous {
      "go" | "jump" | "proceed" | "return" | "back" => next == "to"
      "to" | "with" | "from" | "repeat" | "skip" =>
        next is "step" | "steps" | "to" or is_shorthand(words, at + 1)
      "step" | "steps" =>
        starts_with_digit(next) or next is "number" | "no" or is_shorthand(words, at + 1)
      else => false
    }

    if not is_wrap { joined.push(word) }
  }

  joined
}

// "Optional." is a label for what follows, as "Optional:" is. "The reboot is optional." isn't one.
fn mark_optional_labels(edit words: List<Word>) {
  for at in 1..words.size {
    is_label = words[at - 1].key == "optional" and (at == 1 or words[at - 2].is_mark)
    if is_label and words[at].key == "." { words[at].key = ":" }
  }
}

fn ends_sentence(words: [Word], at: Size) -> Bool {
  next = words.get(at + 1) else return true
  carries_on = next.key == ","
    or (is_abbreviation(key_at(words, at - 1)) and next.text == next.text.lower_ascii())
    or (key_at(words, at - 2) is "step" | "steps"
      and key_at(words, at - 1) == "no"
      and starts_with_digit(next.text))
  words[at].key is "!" | "?" | "\n" or (words[at].key == "." and not carries_on)
}

// The word comes without its last period, as "p.m" does.
fn is_abbreviation(word: Str) -> Bool {
  word is "s" | "ms" | "sec" | "secs" | "min" | "mins" | "hr" | "hrs" | "approx" | "etc" | "vs"
    or (word.has('.') and word.split('.').all(part => part.size == 1 and part[0].is_letter()))
}

// In "If it fails, page the DBA. Undo the pause. Stop.", the condition lasts until the reader
// leaves. It also lasts until an "otherwise".
fn extend_conditions(edit parts: List<Part>) {
  var condition: Size? = none
  for at in 0..parts.size {
    if parts[at].guard is :otherwise | :otherwise_maybe and condition is some(first) {
      for covered in first + 1..at { parts[covered].guard = :same }
      condition = none
    } else if not parts[at].is_unconditional() {
      condition = if parts[at].guard == :maybe and not parts[at].leaves() { at } else { none }
    } else if parts[at].leaves() and condition is some(first) {
      for covered in first + 1..=at { parts[covered].guard = :same }
      condition = none
    }
  }
}

// In "stop and undo the pause", the undo is done before the reader leaves. "Stop and go to step 9"
// isn't an ending at all.
fn Part.put_in_order(edit self) {
  @instructions.sort_by(instruction => instruction.leaves())
  if @instructions.any(each => each.is_sure and each.leaves() and each.action is not :stop) {
    @instructions.retain(each => not (each.is_sure and each.leaves() and each.action is :stop))
  }
}

// A stretch of a sentence up to a comma, an "and" or the like, with the footnotes that it cites.
type Clause { start: Size, end: Size, cues: List<Cue> = [], notes: [Note] = [] }

fn clauses(words: [Word], found: [Cue], notes: [Note]) -> List<Clause> {
  var list: List<Clause> = [Clause { start: 0, end: 0 }], next_cue = 0, cue_end = 0
  for at in 0..words.size {
    starts_clause = key_at(words, at - 1) is "," | ";" | ":" | "-"
      or key_at(words, at) is "(" | "and" | "or" | "but" | "then" | "otherwise" | "else"
    if starts_clause and at > 0 and at >= cue_end { list.push(Clause { start: at, end: at }) }

    edit clause = list[list.size - 1]
    clause.end = at + 1
    while found.get(next_cue) is some(cue) and cue.start == at {
      clause.cues.push(cue)
      cue_end = max(cue_end, cue.end)
      next_cue += 1
    }
  }

  var unread = notes
  for edit clause in list {
    clause.notes = notes_before(unread, words, clause.end)
    unread = unread[clause.notes.size..]
  }

  list
}

fn has_condition(clause: [Word]) -> Bool {
  if key_at(clause, 0) is "yes" | "should" { return true }
  for at, word in clause {
    next = key_at(clause, at + 1)
    is_condition = match word.key {
      "if" => key_at(clause, at - 1) is not "check" | "see" | "even"
      "unless" | "optional" | "optionally" => true
      "in" => next == "case"
      "to" => at == 0 and next is "undo" | "revert" | "reverse" | "cancel" | "roll" | "rollback"
      "undo" | "rollback" => at == 0 and next == ":"
      "on" | "upon" => next is "failure" | "error" | "success" | "timeout"
      "as" | "when" | "where" => next is "needed" | "necessary" | "required"
      else => false
    }

    if is_condition { return true }
  }

  false
}

fn is_otherwise(words: [Word], clause: Clause, found: [Cue]) -> Bool {
  // "If not" is one only when no condition is spelled out after it.
  rest = clause.start + 2
  is_bare = key_at(words, rest) is "," | ":" | "-" or clause.cues.any(cue => cue.start == rest)
  match (key_at(words, clause.start), key_at(words, clause.start + 1)) {
    ("otherwise" | "else", _) | ("failing", "that") | ("no", ":" | "," | "-") => true
    ("if", "no" | "not") => is_bare
    else => stops.starts_otherwise(words, clause.start, found)
  }
}

// An "or" is a choice between instructions only if it's next to one.
fn is_alternative(words: [Word], clause: Clause, found: [Cue]) -> Bool {
  key_at(words, clause.start) == "or" and found.any(cue => {
    clause.start - 1 <= cue.end <= clause.start or clause.start < cue.start <= clause.start + 2
  })
}

// Words such as "until" may be a condition on a jump, or may only say when to take it.
fn has_hedge(words: [Word]) -> Bool {
  key_at(words, 0) is "to" | "on" | "in"
    or words.any(word => word.key is "when" | "whenever" | "until" | "while" | "can" | "may")
}

// So may "for" and "on" just after one, as in "go to step 4 on staging".
fn Clause.has_hedge(self, words: [Word]) -> Bool {
  @cues.any(cue => key_at(words, cue.end) is "for" | "on")
}

// A label can stand for a condition, as in "Replica down: go to step 4" or "For replicas, stop".
// Returns the first word that's under one, or the end of the sentence if it has none.
fn labeled_from(words: [Word]) -> Size {
  if key_at(words, 0) == "for" { return 0 }
  words.find_where(word => word.key is ":" | "-").map(mark => mark + 1) else words.size
}

fn read_sentence(words: [Word], found: [Cue], notes: [Note]) -> List<Part> {
  var parts: List<Part> = [
    Part { guard: if key_at(words, 0) is "then" | "and" { :then } else { :always } },
  ]
  var previous_count = 0  // how many instructions the previous clause had
  is_sentence_hedged = has_hedge(words)
  first_labeled = labeled_from(words)
  for clause in clauses(words, found, notes) {
    was_unconditional = parts[parts.size - 1].is_unconditional()
    choose_guard(edit parts, words, clause, found, previous_count)

    edit part = parts[parts.size - 1]
    may_hedge = was_unconditional and part.is_unconditional()
    is_hedged = may_hedge and (is_sentence_hedged or clause.has_hedge(words))
    instructions = instructions_in(words, clause, is_hedged)
    previous_count = instructions.size
    part.instructions.append(instructions)
    if clause.start >= first_labeled and part.is_unconditional() and part.leaves() {
      part.guard = :maybe
    }
  }

  if parts.size > 1 and parts[0].is_unconditional() and parts[0].instructions.is_empty() {
    _ = parts.remove(0)
  }

  for edit part in parts { part.put_in_order() }

  edit last = parts[parts.size - 1]
  last.leads_on = leads_on(words, last)
  parts
}

// Leaves the last of the parts as the one that the clause's instructions go in, with its guard.
// `previous_count` is how many instructions the clause before it had.
fn choose_guard(
  edit parts: List<Part>,
  words: [Word],
  clause: Clause,
  found: [Cue],
  previous_count: Size,
) {
  text = words[clause.start..clause.end]
  last = parts.size - 1

  // In "go to step 3, or step 4 if it's down", the condition only says which of them to take.
  is_other_way = parts[last].is_unconditional()
    and parts[last].leaves()
    and not clause.cues.is_empty()
    and is_alternative(words, clause, found)
  if is_otherwise(words, clause, found) {
    has_own_condition = key_at(text, 0) != "if" and has_condition(text)
    parts.push(Part { guard: if has_own_condition { :otherwise_maybe } else { :otherwise } })
  } else if has_condition(text) and not is_other_way {
    // After another condition it makes no difference, and finding out may take the whole sentence.
    is_first = parts[last].is_unconditional() or parts[last].guard == :otherwise
    add_condition(edit parts, is_first and is_trailing(words, clause))
  } else if is_doubtful_lead_in(words, clause) {
    if parts[last].guard != :maybe { add_condition(edit parts, is_trailing: false) }
  } else if is_alternative(words, clause, found) {
    add_alternative(edit parts, previous_count)
  } else if key_at(words, clause.start - 1) == ";" and parts[last].leaves() {
    parts.push(Part { guard: :always })
  }
}

// Whether the sentence isn't finished by its last part.
fn leads_on(words: [Word], last: Part) -> Bool {
  end = words.size - if key_at(words, words.size - 1) == "\n" { 2 } else { 1 }
  ending = key_at(words, end)
  ending is ":" | ","
    or (last.is_bare() and (ending is not "." | "!" | "?" or points_ahead(words, end)))
}

// Whether the words before `end` stand for what comes next, as "the following steps" does.
fn points_ahead(words: [Word], end: Int) -> Bool {
  match (key_at(words, end - 2), key_at(words, end - 1)) {
    ("the", "following") | ("following" | "these", "steps" | "commands") => true
    ("steps" | "commands", "below") => true
    else => false
  }
}

// Whether a condition is on what came before it, as in "stop, unless it's green".
fn is_trailing(words: [Word], clause: Clause) -> Bool {
  if is_only_condition(words, clause) { return true }
  text = words[clause.start..clause.end]
  if not clause.cues.is_empty() or is_conjunction(key_at(text, 0)) { return false }
  ending = key_at(text, text.size - 1)
  (clause.end == words.size and ending != ":")
    or (ending == "," and key_at(words, clause.end) == "and")
    or (key_at(text, 0) == "(" and text.any(word => word.key == ")"))
}

fn is_conjunction(key: Str) -> Bool { key is "and" | "but" | "then" }

fn restricts(key: Str) -> Bool {
  key is "only" | "not" | "never" | "don't" | "except" | "skip"
}

// Whether the clause starts a condition that has no instruction of its own, before it or after it.
fn is_only_condition(words: [Word], clause: Clause) -> Bool {
  first = clause.start + if key_at(words, clause.start) == "(" { 1 } else { 0 }

  // These are words such as "but do this only".
  lead = words[first..clause.end].find_where(word => {
    not (is_conjunction(word.key)
      or restricts(word.key)
      or word.key is "do" | "run" | "so" | "this" | "it")
  }) else return false

  opener = key_at(words, first + lead)
  if opener is not "if" | "unless" | "in" | "on" | "upon" | "as" | "when" | "where" { return false }

  joiner = if is_conjunction(key_at(words, first)) {
    key_at(words, first)
  } else if key_at(words, first - 1) == "," and is_conjunction(key_at(words, first - 2)) {
    key_at(words, first - 2)
  } else {
    key_at(words, first - 1)
  }

  is_restricted = words[first..first + lead].any(word => restricts(word.key))
  if (is_conjunction(joiner) or joiner == ";") and not is_restricted { return false }
  if joiner is "but" | "," | "-" and (is_restricted or opener == "unless") { return true }

  // A condition may name a step or have a link, as in "if step 3 passed".
  is_naming = clause.cues.all(
    cue => cue.action is :refer(:mention | :see, _) and key_at(words, cue.start - 1) != "see"
  )
  is_naming and not leads_to_instruction(words, first + lead)
}

// Whether the condition at `start` is followed by what to do if it holds.
fn leads_to_instruction(words: [Word], start: Size) -> Bool {
  var parentheses = 0
  for at in start..words.size {
    next = key_at(words, at + 1)
    match words[at].key {
      ";" | "otherwise" | "else" => return false
      "(" => parentheses += 1
      ")" if parentheses == 0 => return false
      ")" => parentheses -= 1
      _ if parentheses > 0 => {}
      ":" => return true
      "then" => return key_at(words, at - 1) != "and"
      "," | "-" if next != "or" and not is_in_list(words, start, at) =>
        return next is not "and" | "but" | "otherwise" | "else" | "because" | "since"
      else => {}
    }
  }

  false
}

// Whether the comma at `at` is between single words, as in "if db2, db3 and db4 are up".
fn is_in_list(words: [Word], condition: Size, at: Size) -> Bool {
  (at == condition + 2 or key_at(words, at - 2) == ",")
    and key_at(words, at + 2) is "," | "and" | "or"
}

fn add_condition(edit parts: List<Part>, is_trailing: Bool) {
  edit part = parts[parts.size - 1]
  if is_trailing { part.doubt_own_undos() }
  if part.guard == :otherwise and (is_trailing or part.is_bare()) {
    part.guard = :otherwise_maybe
  } else if is_trailing and part.is_unconditional() {
    part.guard = :maybe
  } else {
    parts.push(Part { guard: :maybe })
  }
}

// In "pause it, wait and undo that, but only if it's up", the condition may be on the undo alone.
fn Part.doubt_own_undos(edit self) {
  commands = @instructions.filter_map(each => if each.action is :run(run) { run } else { none })
  pauses = commands.filter(command => not command.is_undo)
  for edit instruction in @instructions {
    if instruction.action is :run(undo) and pauses.any(pause => undo.undoes(pause)) {
      instruction.is_sure = false
    }
  }
}

// In "do this or do that", the reader does one of the two. `count` is how many instructions the
// first has.
fn add_alternative(edit parts: List<Part>, count: Size) {
  edit part = parts[parts.size - 1]
  first = part.instructions.size - count
  if part.is_unconditional() {
    instructions = part.instructions.split_off(first)
    parts.push(Part { guard: :maybe, instructions })
    parts.push(Part { guard: :otherwise })
  } else {
    for edit instruction in part.instructions[first..] { instruction.is_sure = false }
  }
}

// Whether this word of prose keeps the rest of its clause from being a plain order.
fn casts_doubt(words: [Word], at: Size) -> Bool {
  match key_at(words, at) {
    "can" | "may" => key_at(words, at + 1) != "now"
    "not" => key_at(words, at - 1) != "if"
    "instead" => key_at(words, at + 1) == "of"
    "rather" => key_at(words, at + 1) == "than"
    "could" | "might" | "will" | "you'll" | "before" | "until" | "never" | "cannot" | "without"
      | "avoid" | "remember" => true
    else => key_at(words, at).ends_with("n't")
  }
}

// Whether the clause brings in commands without plainly asking for them, as "Do not run:" does. It
// then covers them as a condition would.
fn is_doubtful_lead_in(words: [Word], clause: Clause) -> Bool {
  ending = key_at(words, clause.end - 1)
  is_unfinished = ending == ":"
    or (clause.end == words.size and ending is not "." | "!" | "?")
    or (ending == "." and points_ahead(words, clause.end - 1))
  if not is_unfinished or not clause.cues.is_empty() { return false }

  var is_doubted = words.any(word => word.key == "later")
  for at in clause.start..clause.end {
    is_verb = key_at(words, at) is "run" | "running" | "execute" | "use" | "using" | "undo"
      | "undone" | "revert" | "reverted"
    if is_verb and is_doubted { return true }
    if casts_doubt(words, at) { is_doubted = true }
  }

  false
}

// Whether a command may only be talked about, as in "you will run X later", or may do nothing.
fn is_doubtful(words: [Word], clause: Clause, cue: Cue) -> Bool {
  for at in clause.start..cue.start {
    if casts_doubt(words, at) { return true }
  }

  words[cue.start].is_aside
    or shell.may_pass_over(words, cue.start)
    or arguments.is_rehearsal(words, cue.start)
    or words.any(word => word.key == "later")
}

// The clause's own instructions, with those of each footnote at the place that cites it.
fn instructions_in(words: [Word], clause: Clause, is_hedged: Bool) -> List<Instruction> {
  last = words[words.size - 1]
  is_qualified =
    clause.notes.any(note => note.is_condition and (note.at <= last.start or not last.is_mark))
  var placed = clause.notes.flat_map(note => note.instructions.map(each => (note.at, each)))
  for cue in clause.cues {
    var instruction = instruction_for(words, clause, cue, is_hedged)
    if is_qualified { instruction.is_sure = false }
    placed.push((words[cue.start].start, instruction))
  }

  placed.sorted_by(each => each.0).map(each => each.1)
}

fn instruction_for(words: [Word], clause: Clause, cue: Cue, is_hedged: Bool) -> Instruction {
  is_sure = match cue.action {
    :stop | :refer(:go | :repeat, _) => not is_hedged
    :refer(:see | :skip | :mention, _) => false
    :run(_) => not is_doubtful(words, clause, cue)
  }

  wording = cue.wording else Wording.of(words[cue.start..cue.end])
  Instruction { action: cue.action, is_sure, line: wording.line, quote: wording.quote }
}
