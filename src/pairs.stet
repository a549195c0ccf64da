// The declared pairs of commands, such as `systemctl stop {unit} => systemctl start {unit}`, and
// where they appear in a runbook. They're only ever compared with its words.
import ./lists { InvalidLine }
import ./page { Span }
import ./words { Word, split }

// A placeholder can be part of a word, as in `--host={name}`.
type Placeholder { before: Text, name: Text, after: Text, repeats: Bool }
type Piece = literal(Text) | placeholder(Placeholder)

// Either half of a pair. `pause` tells one declared pause from another.
type Pattern { pause: Size, is_undo: Bool, pieces: List<Piece> }

pub type Pairs { patterns: List<Pattern> = [] }

pub fn Pairs.new() -> Pairs { Pairs {} }

// A pause or its undo, with what stood for each placeholder.
pub data Command { pause: Size, is_undo: Bool, values: Map<Text, Text> }

// An undo ends a pause of its own pair, unless they give a placeholder different values.
pub fn Command.undoes(self, paused: Command) -> Bool {
  claim result
    == (@is_undo and @pause == paused.pause and every name, value in @values {
      if paused.values.get(name) is some(other) { other == value }
    })

  @is_undo
    and @pause == paused.pause
    and not @values.any((name, value) => paused.values.get(name) is some(other) and other != value)
}

pub fn Pairs.parse(source: Str) -> Pairs {
  var pairs = Pairs {}
  for entry in lists.entries(source) {
    [pause_text, undo_text] = entry.text.split_text("=>").list()
      else fail InvalidLine { line: entry.line, reason: "expected PAUSE => UNDO" }

    pieces = parse_pattern(pause_text, entry.line)
    undo = parse_pattern(undo_text, entry.line)
    if pieces == undo {
      fail InvalidLine { line: entry.line, reason: "a command can't undo itself" }
    }

    // A pause that's declared twice has two undos.
    known = pairs.patterns.find_where(pattern => not pattern.is_undo and pattern.pieces == pieces)
    pause = known else pairs.patterns.size
    if known is none {
      pairs.patterns.push(Pattern { pause, is_undo: false, pieces })
    }

    pairs.patterns.push(Pattern { pause, is_undo: true, pieces: undo })
  }

  pairs
}

fn parse_pattern(text: Str, line: Size) -> List<Piece> {
  var pieces = List<Piece>()
  for word in split([Span { text: text.trim().trim_suffix(";"), line, is_code: true }]) {
    if word.is_mark {
      fail InvalidLine { line, reason: "expected one command, without \"{word.text}\"" }
    }

    if pieces.last() is some(:placeholder(last)) and last.repeats {
      fail InvalidLine { line, reason: "only the last word can repeat" }
    }

    piece = parse_piece(word.text) else fail InvalidLine {
      line,
      reason: "expected one placeholder, such as \{name}, in {word.text}",
    }

    pieces.push(piece)
  }

  if pieces.first() is not some(:literal(_)) {
    fail InvalidLine { line, reason: "expected a command's name on each side of =>" }
  }

  pieces
}

fn parse_piece(word: Str) -> Piece? {
  (before, some(rest)) = word.cut('{') else return :literal(word)
  (inside, some(after)) = rest.cut('}') else return none
  name = inside.trim_suffix("...")
  if name.is_empty() or after.has('{') { return none }
  :placeholder(Placeholder { before, name, after, repeats: name != inside })
}

// `end` is just past the command's last word.
pub data Found { command: Command, end: Size }

// Returns the commands that start at `start`.
pub fn Pairs.read(self, words: [Word], start: Size) -> List<Found> {
  var found = List<Found>()
  for pattern in @patterns {
    if not is_program(words[start], pattern.pieces[0]) { continue }

    // With `scale --to=0 => scale --to={n}`, the pause fits the undo's pattern too.
    if pattern.is_undo and found.any(each => each.command.pause == pattern.pause) { continue }
    found.append(pattern.read(words, start))
  }

  found
}

// A program may be named by its path, and SQL may be in either case.
fn is_program(word: Word, piece: Piece) -> Bool {
  :literal(name) = piece else return false
  (_, last) = word.text.cut_last('/')
  word.text.equals_no_case_ascii(name) or last == name
}

fn is_option(text: Str) -> Bool { text.starts_with("-") }

// Returns what stands for the placeholder, or "" for a literal, if the word fits.
fn Piece.value_in(self, word: Str) -> Str? {
  match self {
    :literal(text) => if word == text or (not is_option(text) and word.equals_no_case_ascii(text)) {
      ""
    } else {
      none
    }
    :placeholder(placeholder) => {
      if is_option(word) and placeholder.before.is_empty() { return none }
      value = try (try word.strip_prefix(placeholder.before)).strip_suffix(placeholder.after)
      if value.is_empty() { none } else { value }
    }
  }
}

// The places of the words after `start` that can belong to the same command.
fn arguments(words: [Word], start: Size) -> List<Size> {
  var places = List<Size>()
  for at in start + 1..words.size {
    if words[at].key is "(" | ")" { continue }
    if words[at].is_mark or words[at].is_code != words[start].is_code { break }
    places.push(at)
  }

  places
}

fn Pattern.read(self, words: [Word], start: Size) -> List<Found> {
  places = arguments(words, start)
  texts = places.map(at => words[at].text[..])
  var command = Command { pause: @pause, is_undo: @is_undo, values: Map() }, next = 0
  for piece in @pieces[1..] {
    (at, value) = find_piece(texts, next, piece) else return []
    next = at + 1
    :placeholder(placeholder) = piece else continue
    if command.values.get_or_insert(placeholder.name, value) != value { return [] }
  }

  var found: List<Found> = [
    Found { command, end: 1 + if next == 0 { start } else { places[next - 1] } },
  ]

  // In prose, nothing shows where a command's arguments end.
  last = @pieces[@pieces.size - 1]
  if last is :placeholder(placeholder) and placeholder.repeats and words[start].is_code {
    for at in next..texts.size {
      if texts[at].has('>') { break }
      command.values[placeholder.name] = last.value_in(texts[at]) else continue
      found.push(Found { command, end: places[at] + 1 })
    }
  }

  found
}

// Passes over options that the pattern doesn't name. Before a literal, each may have a value.
fn find_piece(texts: [Str], from: Size, piece: Piece) -> (Size, Text)? {
  for at in from..texts.size {
    if piece.value_in(texts[at]) is some(value) { return (at, value) }
    is_value = at > from and is_option(texts[at - 1]) and piece is :literal(_)
    if not is_option(texts[at]) and not is_value { break }
  }

  none
}

// Whether the command at `start` has an option that keeps it from doing anything.
pub fn is_rehearsal(words: [Word], start: Size) -> Bool {
  arguments(words, start)
    .any(at => words[at].text == "--help" or words[at].text.starts_with("--dry-run"))
}
