// Reads the phrases that end a procedure, such as "stop here".
//
// A stop with a condition means the same with "only" as without, whether that's before its phrase,
// as in "Only stop if", or before its condition, as in "Stop only if" and "Only if not, stop".
import ./cues { Cue, Wording, is_negated, starts_clause }
import ./words { Word, key_at }

// A longer phrase comes before any that it starts with.
const stop_phrases: List<Text> = [
  "stop here",
  "stop there",
  "stop the procedure",
  "stop this procedure",
  "stop",
  "abort the procedure",
  "abort",
  "end the procedure",
  "end of procedure",
  "end of the procedure",
  "end of runbook",
  "end here",
  "the procedure is complete",
  "this procedure is complete",
  "procedure complete",
  "exit the procedure",
  "the procedure ends here",
  "you are done",
  "you're done",
  "you are finished",
  "you're finished",
  "we are done",
  "we're done",
  "all done",
  "no further action is needed",
  "no further action is required",
  "do not continue",
  "do not proceed",
  "go no further",
  "go to the end",
  "skip to the end",
  "skip the remaining steps",
  "skip the rest of the procedure",
  "skip the rest of the steps",
  "skip the rest",
]

// These have so many other uses that they count only as the whole of a sentence's last clause.
const bare_endings: List<Text> = ["done", "finished", "end"]

// Whether the verb is one that's done to a service or a node. "Stop and drain the node" stops the
// node, and isn't an ending as "stop and page the DBA" is.
fn shares_object_with_stop(verb: Str) -> Bool {
  verb is "start" | "restart" | "disable" | "remove" | "delete" | "drain" | "mask"
}

pub fn read(words: [Word], at: Size) -> Cue? {
  phrase_start = past_only(words, at)
  verb = key_at(words, phrase_start)
  is_emphatic = verb == "stop" and key_at(words, phrase_start + 1) is "here" | "now"
  is_order = starts_clause(words, at) or is_emphatic or follows_you_must(words, at)
  if not is_order and verb is not "stop" | "abort" { return none }
  end = try (read_whole_phrase(words, at) else read_bare_ending(words, at))

  // These come last, since they may look through the whole sentence.
  if not (is_order or follows_condition(words, at)) or is_negated(words, at) { return none }
  Cue { action: :stop, start: at, end, wording: Wording.of(words[phrase_start..end]) }
}

fn past_only(words: [Word], at: Size) -> Size {
  if key_at(words, at) == "only" { at + 1 } else { at }
}

// Returns where the phrase ends. It has to be a whole clause, so "stop the service" has none.
fn read_whole_phrase(words: [Word], at: Size) -> Size? {
  phrase_start = past_only(words, at)
  for phrase in stop_phrases {
    var end = read_phrase(words, phrase_start, phrase) else continue
    if key_at(words, end) is "here" | "now" | "immediately" { end += 1 }

    // Without a condition, "only stop" is no ending.
    if starts_condition(words, end) or (phrase_start == at and ends_clause(words, end)) {
      return end
    }
  }

  none
}

// Returns where the phrase ends, if it starts at `at`.
fn read_phrase(words: [Word], at: Size, phrase: Str) -> Size? {
  var end = at
  for word in phrase.words() {
    if key_at(words, end) != word { return none }
    end += 1
  }

  end
}

fn read_bare_ending(words: [Word], at: Size) -> Size? {
  is_ending =
    bare_endings.has(words[at].key) and starts_clause(words, at) and ends_sentence(words, at + 1)
  if is_ending { at + 1 } else { none }
}

// Whether "if" or "when" follows a phrase that ends at `end`. It's taken to join two verbs as "and"
// does, so "stop if drain fails" is no ending.
fn starts_condition(words: [Word], end: Size) -> Bool {
  opener = past_only(words, end)
  key_at(words, opener) is "if" | "when" and not shares_object_with_stop(key_at(words, opener + 1))
}

fn ends_sentence(words: [Word], end: Size) -> Bool {
  end == words.size or key_at(words, end) is "." | "!" | "\n" | ";" | ")"
}

fn ends_clause(words: [Word], end: Size) -> Bool {
  second = key_at(words, end + 1)
  match key_at(words, end) {
    "," | "-" | "(" | "and" | "unless" => not shares_object_with_stop(second)
    "but" => second is "only" | "not"
    "because" => true
    // It may bring in a reason, but "Stop:" may also be a label, or lead into a command.
    ":" => end > 1 and second is not "" | "\n"
    else => ends_sentence(words, end)
  }
}

// Whether a clause starts with "you must" or the like, just before `at`.
fn follows_you_must(words: [Word], at: Size) -> Bool {
  subject = match (key_at(words, at - 2), key_at(words, at - 1)) {
    (_, "must" | "should") => at - 2
    ("need" | "have", "to") => at - 3
    else => return false
  }

  key_at(words, subject) is "you" | "we" and starts_clause(words, subject)
}

// As in "if it fails stop", whose comma was left out.
fn follows_condition(words: [Word], at: Size) -> Bool {
  (key_at(words, past_only(words, 0)) == "if" or key_at(words, 0) == "unless")
    and not words[..at].any(word => word.is_mark)
    and key_at(words, at - 1) is not "to" | "not" | "won't" | "doesn't"
    and not words[at + 1..].any(word => word.key == ",")
}

// Whether "only if not," starts at `at`, and a stop is among the cues after it. That's an
// "otherwise", as "if not," is. As a new condition it would cut the one before it short, so an undo
// between them would count for every reader, and "only" would hide a pause.
pub fn starts_otherwise(words: [Word], at: Size, found: [Cue]) -> Bool {
  opener = past_only(words, at)
  opener > at
    and key_at(words, opener) == "if"
    and key_at(words, opener + 1) is "no" | "not"
    and key_at(words, opener + 2) is "," | ":" | "-"
    and found.any(cue => cue.action is :stop and cue.start > opener + 1)
}
