// Reads steps that come after a title, and decides whose they are.
//
// "Rollback, step 2" is step 2 of Rollback. But a title may be just a word of its sentence, as in
// "Verify step 3 worked". It's a false title if it lacks one of the steps, and they're all found by
// reading on past it. No title is false if it's a link or a phase, or if it comes straight after
// "see" or a phrase that jumps, skips or repeats.
part of references

// `may_be_false` says that it starts with a title that isn't a link or a phase.
type Reading { reference: Reference, may_be_false: Bool = false }

// Reads the steps or the phases that come straight after a phrase, or that start with "step".
pub fn read_step_reference(words: [Word], from: Size, titles: Titles, lead: Lead) -> Reference? {
  read_any_order(words, from, titles, lead)?.reference
}

// Reads more steps for an earlier phrase, as after the "and" of "skip step 3 and Rollback, step 4".
// Returns none at a false title.
pub fn read_further_steps(words: [Word], from: Size, viewpoint: Viewpoint) -> Reference? {
  reading = try read_any_order(words, from, viewpoint.titles, :verb)
  if not ends_reference(words, reading.reference.end) { return none }
  if has_false_title(reading, words, from, viewpoint) { none } else { reading.reference }
}

// Reads a title and its steps where no phrase comes before them. Returns none at a false title.
pub fn read_titled_steps(words: [Word], from: Size, viewpoint: Viewpoint) -> Reference? {
  reading = try read_title_first(words, from, viewpoint.titles, :mention)
  if has_false_title(reading, words, from, viewpoint) { none } else { reading.reference }
}

fn has_false_title(reading: Reading, words: [Word], from: Size, viewpoint: Viewpoint) -> Bool {
  if not is_in_doubt(reading, words, from) or viewpoint.finds_steps(reading.reference) {
    return false
  }

  for at in from + 1..reading.reference.end {
    // The title may end in a shorter one, as "Full rollback" does.
    rest = read_any_order(words, at, viewpoint.titles, :mention) else continue
    if rest.reference.ranges != reading.reference.ranges { continue }
    if viewpoint.finds_steps(rest.reference) { return true }
    if not is_in_doubt(rest, words, at) { return false }
  }

  false
}

fn is_in_doubt(reading: Reading, words: [Word], from: Size) -> Bool {
  reading.may_be_false and key_at(words, from - 1) != "see"
}

fn read_any_order(words: [Word], from: Size, titles: Titles, lead: Lead) -> Reading? {
  at = skip_article(words, from)
  if read_steps_first(words, at, titles, lead) is some(reference) { return Reading { reference } }
  read_title_first(words, from, titles, lead)
    else Reading { reference: try read_phases(words, at, titles) }
}

fn read_title_first(words: [Word], from: Size, titles: Titles, lead: Lead) -> Reading? {
  var at = skip_article(words, from)
  if key_at(words, at) is "section" | "procedure" { at += 1 }
  link = (try words.get(at)).link else return read_plain_title_first(words, at, titles, lead)
  is_mid_link = words.get(from - 1)?.link == link
  Reading { reference: try read_linked_title_first(words, at, link, is_mid_link, titles, lead) }
}

fn read_plain_title_first(words: [Word], at: Size, titles: Titles, lead: Lead) -> Reading? {
  title = try read_leading_title(words, at, titles)

  // Only a jump can be sure that "the upgrade procedure" is meant as a heading.
  if lead != :jump and not titles.has_heading(title) { return none }
  steps = try steps_after_title(words, title.end, titles, lead)
  if steps.place is :link(_) { return Reading { reference: steps } }
  Reading {
    reference: Reference { ..steps, place: title.place },
    may_be_false: read_phase(words, at, titles) is none,
  }
}

// `is_mid_link` says that the link began before these words.
fn read_linked_title_first(
  words: [Word],
  at: Size,
  link: Str,
  is_mid_link: Bool,
  titles: Titles,
  lead: Lead,
) -> Reference? {
  var earliest_end = at + 1
  if read_leading_title(words, at, titles) is some(title) and titles.has_heading(title) {
    if steps_after_title(words, title.end, titles, lead) is some(steps) {
      return under_link(steps, link, titles)
    }

    earliest_end = title.end
  }

  if titles.step_links.has(link) or (is_mid_link and lead != :jump) { return none }
  under_link(try steps_after_link(words, at, earliest_end, titles, lead), link, titles)
}

// The steps are looked for where their title's link goes, unless they're linked to by themselves.
fn under_link(take steps: Reference, link: Str, titles: Titles) -> Reference {
  if steps.place is :link(own) and (own != link or titles.step_links.has(link)) { return steps }
  Reference { ..steps, place: :within_link(link), links: [] }
}

// It can't start with punctuation, or with a word that titles are compared without.
fn read_leading_title(words: [Word], at: Size, titles: Titles) -> Reference? {
  if title_key([words[at]]).is_empty() { none } else { read_title(words, at, titles) }
}

// A link's words may be any page's title, so that ends where a step is named, from `earliest` on.
fn steps_after_link(
  words: [Word],
  start: Size,
  earliest: Size,
  titles: Titles,
  lead: Lead,
) -> Reference? {
  var last = link_end(words, start)
  if lead != :jump and not names_runbook(try words[start].link, words[start..last], titles) {
    return none
  }

  if key_at(words, last) is "procedure" | "section" { last += 1 }
  for end in earliest..=last {
    is_unfinished = (words[end - 1].is_mark and key_at(words, end - 1) != ")")
      or key_at(words, end - 1) is "to" | "from" | "of" | "in" | "with" | "see" | "and" | "or"
        | "before" | "after"
    if not is_unfinished and steps_after_title(words, end, titles, lead) is some(steps) {
      return steps
    }
  }

  none
}

// Reads ", step 2", " step 2", " (step 2)" or " at step 2" where a title ends.
fn steps_after_title(words: [Word], end: Size, titles: Titles, lead: Lead) -> Reference? {
  var at = end
  if key_at(words, at) is "," | "(" { at += 1 }
  if key_at(words, at) == "at" { at += 1 }
  if not key_at(words, at).starts_with("step") { return none }

  // "Go to Rollback, step TBD" names a step, but "go to the Rollback step now" doesn't.
  takes_any_word = lead == :jump and at > end and ends_reference(words, at + 2)
  spelling: Lead = if lead == :jump and not takes_any_word { :verb } else { lead }
  found = try read_numbered(words, at, spelling, "step")
  is_elsewhere = match read_qualifier(words, found.end, titles)?.place {
    some(:titled(key)) => titles.has(key)
    some(:within_link(_)) => true
    else => false
  }

  if is_elsewhere { return none }
  steps = as_linked(found, words, at) else found
  if key_at(words, end) != "(" { return steps }
  if key_at(words, steps.end) == ")" { Reference { ..steps, end: steps.end + 1 } } else { none }
}

// Reads the rest of "Phase 2, step 3".
fn steps_of_phase(phase: Reference, words: [Word], titles: Titles) -> Reference? {
  steps = try steps_after_title(words, phase.end, titles, :mention)
  Reference { ..steps, place: :titled(try phase.only_phase()) }
}
