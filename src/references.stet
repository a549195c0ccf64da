// Reads the words that name a place in a runbook, such as "step 3b of Rollback", or a link.
part titled_steps

import unicode
import ./destinations { Viewpoint }
import ./markers { Phase, phase_words }
import ./words { Word, key_at, quote }

// A label has a part for each level, so "3b" and "3.b" are both ["3", "b"]. `ahead(1)` is the next
// step. A phase goes by the key of its heading, which may not exist.
pub type Which = labeled(List<Text>) | this | ahead(Size) | previous | last | phase(Text)

pub data Range { first: Which, last: Which }

// Where the steps are, or the place itself if no step is named.
pub type Place =
  | here
  | above
  | below
  | link(Text)         // the words themselves are a link
  | within_link(Text)  // as in "step 3 of" and then a link
  | titled(Text)       // the key of a heading, which may not exist

// `end` is just past its last word.
pub data Reference {
  ranges: List<Range> = [],
  place: Place,
  end: Size,
  is_choice: Bool = false,          // only one of the ranges is meant, as in "step 3 or 4"
  links: List<(Which, Text)> = [],  // each link among the words, and the step that it starts at
}

pub fn Reference.names_phase(self) -> Bool { @ranges.first()?.first is some(:phase(_)) }

// Where to look for one of the reference's steps. A link can go to only one step, so in a link that
// says "steps 2-4", step 4 is looked for near step 2.
pub fn Reference.place_of(self, which: Which) -> Place {
  if which is not :labeled(_) {
    return if which is :ahead(count) and count > 1 and @place is :link(_) { :here } else { @place }
  }

  if @links.first_where(each => each.0 == which) is some((_, link)) { return :link(link) }
  if @place is :link(link) and not @links.is_empty() { :within_link(link) } else { @place }
}

// Titles are compared without their case and punctuation, or words such as "the" and "procedure".
pub fn title_key(title: [Word]) -> Text {
  title
    .filter(
      word => word.text.chars.any(char => char.is_digit() or unicode.is_letter(char))
        and word.key is not "the" | "procedure" | "section"
    )
    .map(word => if word.is_code { word.text.lower_ascii() } else { word.key })
    .join(" ")
}

// The keys of a runbook's headings. They're in order, so that the start of one can be looked up.
// `folder_links` are its links that lead to a runbook by naming that one's folder.
// `step_links` lead into a step, and not to a heading.
pub type Titles {
  keys: List<Text>,
  has_phases: Bool,
  folder_links: Set<Text>,
  step_links: Set<Text>,
}

pub fn Titles.of(
  keys: [Text],
  has_phases: Bool = false,
  take folder_links: Set<Text> = Set(),
  take step_links: Set<Text> = Set(),
) -> Titles {
  Titles { keys: keys.sorted(), has_phases, folder_links, step_links }
}

fn Titles.first_from(self, key: Str) -> Str? {
  try @keys.get(@keys.partition_point(each => each < key))
}

fn Titles.has(self, key: Str) -> Bool { @first_from(key) == key }

fn Titles.has_heading(self, named: Reference) -> Bool { named.place is :titled(key) and @has(key) }

fn Titles.has_start(self, start: Str) -> Bool {
  @first_from(start) is some(key) and key.starts_with(start)
}

// A link with a scheme or a host could lead to anything, so it has to say that it's a runbook.
pub fn names_runbook(link: Str, text: [Word], titles: Titles) -> Bool {
  (address, _) = link.cut('#')
  is_beside = not address.contains(":")
    and not address.starts_with("//")
    and (address.ends_with(".html") or address.ends_with(".htm"))
  description = "{link} {quote(text)}".lower_ascii()
  address.is_empty()
    or is_beside
    or titles.folder_links.has(link)
    or ["runbook", "playbook", "procedure"].any(word => description.contains(word))
}

// "07" and "7" are the same step, and so are "B" and "b".
pub fn label_key(marker: Str) -> Text {
  if marker.to_int() is some(number) { "{number}" } else { marker.lower_ascii() }
}

const number_words: List<Text> =
  "zero one two three four five six seven eight nine ten eleven twelve".words()
    .map(word => "{word}")

fn label_parts(label: Str) -> List<Text> {
  if number_words.find(label) is some(number) { return ["{number}"] }
  var parts = List<Text>()
  for part in without_sign(label).split('.') {
    digits = part.skip(0, digit_bytes)
    if 0 < digits < part.size {
      parts.append([label_key(part[..digits]), label_key(part[digits..])])
    } else {
      parts.push(label_key(part))
    }
  }

  parts
}

// Returns "4" for "#4", "step4" and "no.4".
fn without_sign(label: Str) -> Str {
  for sign in ["step", "steps", "no."] {
    if label.strip_prefix(sign) is some(rest) and starts_with_digit(rest) { return rest }
  }

  label.trim_prefix("#")
}

pub fn starts_with_digit(text: Str) -> Bool { text.get(0) is some(first) and first.is_digit() }

const digit_bytes = ascii_set("-0123456789")

fn looks_like_label(text: Str) -> Bool {
  text.bytes.any(byte => byte.is_digit())
    or number_words.has(text)
    or text.size == 1
    or text.bytes.all(byte => byte is 'i' | 'v' | 'x')
}

// Whether it's a number such as 4, 4b or 2-4, and not a name or a measure such as 4-alerts or 30s.
fn is_step_number(text: Str) -> Bool {
  text.split('-').all(label => {
    starts_with_digit(without_sign(label))
      and label_parts(label)
        .all(part => looks_like_label(part) and part is not "s" | "m" | "h" | "x")
  })
}

fn is_parenthesized_number(words: [Word], at: Size) -> Bool {
  key_at(words, at) == "("
    and key_at(words, at + 2) == ")"
    and is_step_number(words[at + 1].text.lower_ascii())
    and not is_count(words, at + 3)
}

// Whether it's Step4, #4 or (4), which need no "step" before them.
pub fn is_shorthand(words: [Word], at: Size) -> Bool {
  key = key_at(words, at)
  is_parenthesized_number(words, at)
    or ((key.starts_with("#") or key.starts_with("step")) and is_step_number(key))
}

// The words that come before a reference. The more that they promise a step, the more spellings
// count: "#4" does after a verb, and even "step TBD" does after a jump.
pub type Lead = mention | verb | jump

// Reads a label, which after a verb may also be "(4)", "number 4" or "no. 4".
fn read_spelled_label(
  words: [Word],
  from: Size,
  lead: Lead,
  accepts_any_word: Bool,
) -> (Range, Size)? {
  if lead == :mention { return read_label(words, from, accepts_any_word) }
  at = from + match (key_at(words, from), key_at(words, from + 1)) {
    ("no", ".") => 2
    ("no" | "number", _) => 1
    else => 0
  }

  if is_parenthesized_number(words, at) {
    return read_label(words, at + 1, accepts_any_word: false, width: 2)
  }

  read_label(words, at, accepts_any_word: false) else read_label(words, from, accepts_any_word)
}

// Reads "4", "4(b)" or "4-6", and returns where it ends. `width` is 2 if a ) closes the number.
fn read_label(words: [Word], at: Size, accepts_any_word: Bool, width: Size = 1) -> (Range, Size)? {
  word = try words.get(at)
  text = word.text.lower_ascii()
  if word.is_mark or not (looks_like_label(text) or (accepts_any_word and word.link is none)) {
    return none
  }

  if text.cut('-') is (first, some(last)) and not first.is_empty() and not last.is_empty() {
    return (
      Range { first: :labeled(label_parts(first)), last: :labeled(label_parts(last)) },
      at + width,
    )
  }

  var parts = label_parts(text), end = at + width
  while key_at(words, end) == "("
      and key_at(words, end + 2) == ")"
      and key_at(words, end + 1).size <= 3
      and looks_like_label(key_at(words, end + 1)) {
    parts.push(label_key(key_at(words, end + 1)))
    end += 3
  }

  (Range { first: :labeled(parts), last: :labeled(parts) }, end)
}

table relative_step(word: Str) -> Which? {
  "this"                => :this
  "next" or "following" => :ahead(1)
  "previous"            => :previous
  "last" or "final"     => :last
  else                  => none
}

// Reads "step 4", "steps 2 to 4 and 6" or "next two steps".
fn read_steps(words: [Word], at: Size, lead: Lead) -> Reference? {
  if relative_step(key_at(words, at)) is some(which) and key_at(words, at + 1) == "step" {
    return Reference { ranges: [Range { first: which, last: which }], place: :here, end: at + 2 }
  }

  if key_at(words, at) == "next" and key_at(words, at + 2) == "steps" {
    count = try Size.of(try label_parts(key_at(words, at + 1))[0].to_int())
    return Reference {
      ranges: [Range { first: :ahead(1), last: :ahead(count) }],
      place: :here,
      end: at + 3,
    }
  }

  read_numbered(words, at, lead, "step")
}

// Reads the noun, such as "step", and one or more numbers.
fn read_numbered(words: [Word], at: Size, lead: Lead, noun: Str) -> Reference? {
  is_short = lead != :mention and is_shorthand(words, at) and key_at(words, at - 1) != "the"
  if not is_short and key_at(words, at).trim_suffix("s") != noun { return none }
  if key_at(words, at + 1) == "a" and key_at(words, at + 2) == "time" { return none }
  is_plural = key_at(words, at).starts_with("{noun}s")
  label = if is_short { at } else { at + 1 }
  (first, after_first) =
    try read_spelled_label(words, label, lead, accepts_any_word: lead == :jump and not is_plural)
  var ranges: List<Range> = [first], end = after_first, is_choice = false
  loop {
    joiner = key_at(words, end)
    second = key_at(words, end + 1)
    names_step = second == noun or (lead != :mention and is_shorthand(words, end + 1))
    is_range = joiner is "through" | "thru" or (joiner is "-" | "to" and (is_plural or names_step))
    if not is_range and joiner is not "," | "and" | "&" | "or" { break }

    // In "step 3 and step 4", each is a reference of its own. "Step 3, 4" needs an "and" or an
    // "or".
    has_more = second is "and" | "or" or key_at(words, end + 2) is "," | "and" | "or"
    if not is_range
        and not is_plural
        and (second == noun or (is_short and names_step) or (joiner == "," and not has_more)) {
      break
    }

    start = end + if second == noun or second is "and" | "or" { 2 } else { 1 }
    (range, after) = read_spelled_label(words, start, lead, accepts_any_word: false) else break
    is_step =
      ends_reference(words, after) or ((is_plural or is_range) and not is_count(words, after))
    if not is_step { break }

    if is_range { ranges[ranges.size - 1].last = range.last } else { ranges.push(range) }
    if key_at(words, start - 1) == "or" or joiner == "or" { is_choice = true }
    end = after
  }

  Reference { ranges, place: :here, end, is_choice }
}

// Reads "Phase 2", with any more of its title, or several as in "Phases 2 and 3".
fn read_phases(words: [Word], at: Size, titles: Titles) -> Reference? {
  word = key_at(words, at).trim_suffix("s")
  if not titles.has_phases or not phase_words.has(word) { return none }
  var phases = try read_numbered(words, at, :mention, word)
  for edit range in phases.ranges {
    range = Range { first: try as_phase(word, range.first), last: try as_phase(word, range.last) }
  }

  if read_title(words, at, titles) is some(titled)
      and titled.end > phases.end
      and titled.place is :titled(key)
      and titles.has(key) {
    range = Range { first: :phase(key), last: :phase(key) }
    phases = Reference { ranges: [range], place: :here, end: titled.end }
  }

  // A link can go to only one of them, so several are looked for in the runbook that it leads to.
  link = words[at..phases.end].last_where(each => each.link is not none)?.link
    else return steps_of_phase(phases, words, titles) else qualified(phases, words, titles)
  is_cut = words[phases.end - 1].link is not none
  Reference {
    ..phases,
    place: if phases.only_phase() is not none { :link(link) } else { :within_link(link) },
    end: if is_cut { link_end(words, phases.end - 1) } else { phases.end },
  }
}

fn Reference.only_phase(self) -> Text? {
  [range] = @ranges else return none
  if range.first == range.last and range.first is :phase(key) { key } else { none }
}

fn as_phase(word: Str, which: Which) -> Which? {
  :labeled([number]) = which else return none
  :phase(Phase { word, number: try number.parse_digits(10) }.key())
}

// Whether a reference could end at `at`, as "step 4" can't in "step 4 will pass".
pub fn ends_reference(words: [Word], at: Size) -> Bool {
  word = words.get(at) else return true
  word.is_mark
    or word.key is "and" | "or" | "if" | "unless" | "otherwise" | "until" | "again" | "as"
      | "depending" | "of" | "in" | "above" | "below"
}

// Whether the number before `at` counts something else, as in "steps 1 and 2, 10 times".
fn is_count(words: [Word], at: Size) -> Bool {
  key_at(words, at) is "time" | "times" | "more" | "few" | "second" | "seconds" | "minute"
    | "minutes"
}

// Pairs each link in `start..end` with the first step that's named from there on.
fn linked_steps(words: [Word], start: Size, end: Size) -> List<(Which, Text)> {
  var found = List<(Which, Text)>(), waiting: Text? = none
  for at in start..end {
    if words[at].link is some(link) and (at == start or words[at - 1].link != link) {
      waiting = link
    }

    if read_label(words, at, accepts_any_word: false) is some((range, _))
        and waiting.take() is some(link) {
      found.push((range.first, link))
    }
  }

  found
}

// Returns where the link at `at` ends.
pub fn link_end(words: [Word], at: Size) -> Size {
  at + (words[at..].find_where(word => word.link != words[at].link) else words.size - at)
}

// Reads the "Phase 2" that a title starts with.
fn read_phase(words: [Word], at: Size, titles: Titles) -> Phase? {
  if not titles.has_phases or not phase_words.has(key_at(words, at)) { return none }
  Phase { word: words[at].key, number: try key_at(words, at + 1).parse_digits(10) }
}

// Finds the longest title that starts at `at`, or else a phase or a name that ends in "procedure".
fn read_title(words: [Word], at: Size, titles: Titles) -> Reference? {
  var found: Reference? = none, key = ""
  if read_phase(words, at, titles) is some(phase) {
    found = Reference { place: :titled(phase.key()), end: at + 2 }
  }

  for end in at + 1..=words.size {
    last = words[end - 1]
    if last.key is "," | ";" { break }
    if last.is_mark { continue }
    word = title_key([last])
    if not key.is_empty() and not word.is_empty() { key.add(" ") }
    key.add(word)
    is_short = end - at <= 4
    if not is_short and not titles.has_start(key) { break }

    is_named = found is none and last.key == "procedure" and is_short and key is not "" | "this"
    if titles.has(key) or is_named { found = Reference { place: :titled(key), end } }
  }

  found
}

fn skip_article(words: [Word], at: Size) -> Size {
  if key_at(words, at) == "the" { at + 1 } else { at }
}

// Reads what follows a step's number, such as "above" or "of Rollback".
fn read_qualifier(words: [Word], at: Size, titles: Titles) -> Reference? {
  joiner = key_at(words, at)
  if joiner == "above" { return Reference { place: :above, end: at + 1 } }
  if joiner == "below" { return Reference { place: :below, end: at + 1 } }
  if joiner is not "of" | "in" | "under" { return none }

  start = skip_article(words, at + 1)
  word = try words.get(start)
  if word.link is some(link) {
    return Reference { place: :within_link(link), end: link_end(words, start) }
  }

  if word.key is "this" | "same" or word.key.to_int() is not none { return none }
  if read_title(words, start, titles) is some(titled) { return titled }
  if joiner != "of" { return none }

  // It's not this procedure's step, whichever is meant, unless it's just "of the runbook".
  end = start + (words[start..].find_where(each => each.is_mark) else words.size - start)
  key = title_key(words[start..end])
  if key is "" | "runbook" { none } else { Reference { place: :titled(key), end } }
}

// Reads steps that come before any words that say where they are, as in "step 2 of Rollback".
fn read_steps_first(words: [Word], at: Size, titles: Titles, lead: Lead) -> Reference? {
  steps = try read_steps(words, at, lead)
  as_linked(steps, words, at) else qualified(steps, words, titles)
}

// Returns none unless there's a link among the steps' words, which start at `start`.
fn as_linked(steps: Reference, words: [Word], start: Size) -> Reference? {
  link = try words[start..steps.end].last_where(word => word.link is not none)?.link
  Reference { ..steps, place: :link(link), links: linked_steps(words, start, steps.end) }
}

fn qualified(steps: Reference, words: [Word], titles: Titles) -> Reference {
  qualifier = read_qualifier(words, steps.end, titles) else return steps
  Reference { ..steps, place: qualifier.place, end: qualifier.end }
}

// Reads the number in "go to 4", which has to end its clause.
pub fn read_bare_number(words: [Word], at: Size) -> Reference? {
  number = key_at(words, at)
  ends_clause = at + 1 == words.size
    or key_at(words, at + 1) is "." | "," | ";" | ")" | "\n" | "if" | "otherwise"
  if number.parse_digits(10) is none or not ends_clause { return none }
  which: Which = :labeled([label_key(number)])
  Reference { ranges: [Range { first: which, last: which }], place: :here, end: at + 1 }
}

// Reads the place after a phrase such as "go to": steps, a link or a heading's title.
pub fn read_destination(words: [Word], from: Size, titles: Titles) -> Reference? {
  steps = read_step_reference(words, from, titles, :jump)
    else return read_link_or_title(words, from, titles)

  // A number may only be the start of a name, as in "(2) Rollback".
  if is_shorthand(words, from) and read_link_or_title(words, from, titles) is some(named) {
    is_name = if named.place is :titled(key) { titles.has(key) } else { named.end > steps.end }
    if is_name { return named }
  }

  steps
}

fn read_link_or_title(words: [Word], from: Size, titles: Titles) -> Reference? {
  var at = skip_article(words, from)
  if key_at(words, at) is "step" | "section" | "procedure" { at += 1 }
  word = try words.get(at)
  link = word.link else return read_title(words, at, titles)
  Reference { place: :link(link), end: link_end(words, at) }
}
