// The declared pairs of commands, such as `systemctl stop {unit} => systemctl start {unit}`, and
// where they appear in a runbook. They're only ever compared with its words.
import ./arguments { Argument, is_option }
import ./blanks { Depth, Joined }
import ./lists { InvalidLine }
import ./page { Span }
import ./words { Word, quote, split }

// A placeholder can be part of a word, as in `--host={name}`.
type Placeholder { before: Text, name: Text, after: Text, repeats: Bool }
type Piece = literal(Text) | placeholder(Placeholder)

// The pieces come in order, starting with the program's name. The options are those that are
// written with =, which can come anywhere after it. A shape such as `echo 0 > {file}` has a
// redirection of its own to fit.
type Shape { pieces: List<Piece>, options: List<Piece>, redirects: Bool }

// Either half of a pair. `pause` tells one declared pause from another.
type Pattern { pause: Size, is_undo: Bool, shape: Shape }

pub type Pairs { patterns: List<Pattern> = [] }

pub fn Pairs.new() -> Pairs { Pairs {} }

// A pause or its undo, with what stood for each placeholder.
pub data Command { pause: Size, is_undo: Bool, values: Map<Text, Text> }

// An undo ends a pause of its own pair, unless they give a placeholder different values.
pub spec fn is_undone_by(paused: Command, undo: Command) -> Bool {
  undo.is_undo and undo.pause == paused.pause and every name, value in undo.values {
    if paused.values.get(name) is some(other) { other == value }
  }
}

pub fn Command.undoes(self, paused: Command) -> Bool {
  claim result == is_undone_by(paused, self)

  @is_undo
    and @pause == paused.pause
    and not @values.any((name, value) => paused.values.get(name) is some(other) and other != value)
}

pub fn Pairs.parse(source: Str) -> Pairs {
  var pairs = Pairs {}
  for entry in lists.entries(source) {
    [pause_text, undo_text] = entry.text.split_text("=>").list()
      else fail InvalidLine { line: entry.line, reason: "expected PAUSE => UNDO" }

    pieces = parse_pattern(pause_text, entry.line)
    undo = parse_pattern(undo_text, entry.line)
    if pieces == undo {
      fail InvalidLine { line: entry.line, reason: "a command can't undo itself" }
    }

    // Any undo would fit, whatever it was an undo of.
    (pause_names, undo_names) = (placeholder_names(pieces), placeholder_names(undo))
    if not pause_names.is_empty()
        and not undo_names.is_empty()
        and not pause_names.has_any(undo_names) {
      fail InvalidLine {
        line: entry.line,
        reason: "both sides of => have placeholders, but they share none",
      }
    }

    // A pause that's declared twice has two undos.
    shape = Shape.of(pieces)
    known = pairs.patterns.find_where(pattern => not pattern.is_undo and pattern.shape == shape)
    pause = known else pairs.patterns.size
    if known is none {
      pairs.patterns.push(Pattern { pause, is_undo: false, shape })
    }

    pairs.patterns.push(Pattern { pause, is_undo: true, shape: Shape.of(undo) })
  }

  pairs
}

fn placeholder_names(pieces: [Piece]) -> Set<Text> {
  Set.of(pieces.filter_map(piece => if piece is :placeholder(found) { found.name } else { none }))
}

fn parse_pattern(text: Str, line: Size) -> List<Piece> {
  var pieces = List<Piece>()
  for word in split([Span { text: text.trim().trim_suffix(";"), line, is_code: true }]) {
    if word.is_mark {
      fail InvalidLine { line, reason: "expected one command, without \"{word.text}\"" }
    }

    for part in arguments.parts_of(word) {
      if pieces.last() is some(last) and last.repeats() {
        fail InvalidLine { line, reason: "only the last word can repeat" }
      }

      piece = parse_piece(part) else fail InvalidLine {
        line,
        reason: "expected one placeholder, such as \{name}, in {word.text}",
      }

      pieces.push(piece)
    }
  }

  if pieces.first() is not some(:literal(_)) {
    fail InvalidLine { line, reason: "expected a command's name on each side of =>" }
  }

  pieces
}

fn parse_piece(word: Str) -> Piece? {
  (before, some(rest)) = word.cut('{') else return :literal(word)
  (inside, some(after)) = rest.cut('}') else return none
  name = inside.trim_suffix("...")
  if name.is_empty() or after.has('{') { return none }
  :placeholder(Placeholder { before, name, after, repeats: name != inside })
}

fn Shape.of(written: [Piece]) -> Shape {
  redirects = written.any(piece => piece.text().has('>') or piece.text().has('<'))
  var shape = Shape { pieces: [written[0]], options: [], redirects }
  for piece in written[1..] {
    if piece.option_name() is none { shape.pieces.push(piece) } else { shape.options.push(piece) }
  }

  // Where two have the same name, the more exact one gets the first pick.
  shape.options.sort_by(option => {
    (option.repeats(), option is :placeholder(_), -option.prefix().size, option.prefix())
  })

  shape
}

// The text before any placeholder.
fn Piece.prefix(self) -> Str {
  match self {
    :literal(text) => text
    :placeholder(placeholder) => placeholder.before
  }
}

fn Piece.repeats(self) -> Bool { self is :placeholder(placeholder) and placeholder.repeats }

fn Piece.text(self) -> Text {
  match self {
    :literal(text) => text
    :placeholder(placeholder) => "{placeholder.before}\{}{placeholder.after}"
  }
}

// Returns none unless it's an option that's written with =.
fn Piece.option_name(self) -> Text? {
  text = @text()
  (name, some(_)) = text.cut('=') else return none
  if is_option(name) { name } else { none }
}

// `end` is just past the command's last word in its sentence.
pub data Found { command: Command, end: Size, quote: Text }

// Returns the commands that start at `start`.
pub fn Pairs.read(self, words: [Word], start: Size) -> List<Found> {
  var found = List<Found>()
  for pattern in @patterns {
    if not is_program(words[start], pattern.shape.pieces[0]) { continue }

    // With `scale --to=0 => scale --to={n}`, the pause fits the undo's pattern too.
    if pattern.is_undo and found.any(each => each.command.pause == pattern.pause) { continue }
    found.append(pattern.read(words, start))
  }

  found
}

// A program may be named by its path, and SQL may be in either case.
fn is_program(word: Word, piece: Piece) -> Bool {
  :literal(name) = piece else return false
  (_, last) = word.text.cut_last('/')
  word.text.equals_no_case_ascii(name)
    or last == name
    or (word.quoted is some(quoted) and quoted.equals_no_case_ascii(name))
}

// Returns what stands for the placeholder, or "" for a literal, if the word fits.
fn Piece.value_in(self, word: Str) -> Str? {
  match self {
    :literal(text) => if word == text or (not is_option(text) and word.equals_no_case_ascii(text)) {
      ""
    } else {
      none
    }
    :placeholder(placeholder) => {
      if is_option(word) and placeholder.before.is_empty() { return none }
      value = try (try word.strip_prefix(placeholder.before)).strip_suffix(placeholder.after)
      if value.is_empty() { none } else { value }
    }
  }
}

// An option and its value, as `--name=value` however the runbook writes them. `place` is the
// value's.
type Setting { text: Text, place: Size }

// Returns the arguments that are among the shape's options, and keeps them from any other use.
fn Shape.take_settings(self, edit given: List<Argument>) -> List<Setting> {
  var settings = List<Setting>()
  for at in 0..given.size {
    if given[at].role != :option { continue }
    last = if given[at].may_have_value() { at + 1 } else { at }
    if last == given.size or given[last].role == :redirection { continue }
    text = given[at..last + 1].map(argument => argument.text).join("=")
    (name, _) = text.cut('=')

    // Another option is taken for the value only if the pair spells that value out.
    has_value = last == at or given[last].role == :value
    is_declared = @options.any(option => {
      fits = option.value_in(text) is not none
      if has_value { fits or option.option_name() == name } else { fits and option is :literal(_) }
    })

    if not is_declared { continue }
    settings.push(Setting { text, place: given[last].place })
    for edit argument in given[at..last + 1] { argument.role = :declared }
  }

  settings
}

// What stands for each placeholder.
type Values = Map<Text, Text>

// Returns false if the word doesn't fit, or the placeholder already stands for something else.
fn Piece.bind(self, word: Str, edit values: Values) -> Bool {
  value = @value_in(word) else return false
  :placeholder(placeholder) = self else return true
  values.get_or_insert(placeholder.name, value) == value
}

fn Piece.bound_value(self, values: Values) -> Text? {
  :placeholder(placeholder) = self else return none
  values.get(placeholder.name)
}

// The arguments that a shape's pieces have taken so far, after its program's name. `guesses` counts
// those that may not be the command's own words.
type Fit { taken: List<Size> = [], values: Values, guesses: Size = 0 }

// Of two fits, the one with the lower rank is used.
fn Fit.rank(self) -> (Size, [Size]) { (@guesses, @taken[..]) }

// Returns what the fit can become at this argument, by taking it for the piece or passing over it.
fn Fit.advance(self, piece: Piece, given: [Argument], at: Size, is_code: Bool) -> List<Fit> {
  argument = given[at]
  follows_option = given.get(at - 1) is some(previous)
    and previous.role is :option | :value
    and is_option(previous.text)
    and @taken.last() != at - 1
  is_value = follows_option and argument.role == :value

  // Before a literal, even the word after `--option=value` can be passed over.
  is_passable = is_option(argument.text)
    or is_value
    or (piece is :literal(_) and (follows_option or arguments.is_runner(argument.text)))

  // A program that another one runs may be named by its path too.
  text = if piece is :literal(name) and argument.text.ends_with("bin/{name}") {
    name[..]
  } else {
    argument.text
  }

  if piece.value_in(text) is none {
    return if is_passable { [self] } else { [] }
  }

  // In prose, and for a piece that repeats, the first word that fits is the one.
  has_choice = is_value and is_code and not piece.repeats()
  var fits: List<Fit> = if has_choice { [self] } else { [] }
  var longer = copy self
  longer.taken.push(at)
  if has_choice or argument.is_remark { longer.guesses += 1 }
  if piece.bind(text, edit longer.values) { fits.push(longer) }
  fits
}

// Finds an argument for each piece, in order, with the fewest guesses and then the earliest words.
fn best_fit(pieces: [Piece], given: [Argument], take values: Values, is_code: Bool) -> Fit? {
  if pieces.is_empty() { return Fit { values } }
  var open: List<Fit> = [Fit { values }], whole = List<Fit>()
  for at, argument in given {
    if open.is_empty() { break }
    if argument.role is :declared | :redirection { continue }

    var advanced = open.flat_map(fit => fit.advance(pieces[fit.taken.size], given, at, is_code))
    advanced.sort_by(fit => fit.rank())
    open.clear()

    // Of the fits that would go on alike only the best is kept, so they don't multiply.
    var seen = Set<(Size, Bool, List<Text>)>()
    for fit in take advanced {
      rest = pieces[fit.taken.size..]
      needed = rest.filter_map(piece => piece.bound_value(fit.values))
      if rest.is_empty() {
        whole.push(fit)
      } else if seen.add((rest.size, fit.taken.last() == at, needed)) {
        open.push(fit)
      }
    }
  }

  whole.min_by(fit => fit.rank())
}

// Whether the word could be one that the shape spells out, in whole or in part.
fn Shape.has_word(self, word: Str) -> Bool {
  arguments.is_runner(word)
    or @pieces[1..].any(piece => {
      piece.text() != `{}`
        and (piece.value_in(word) is not none or word.ends_with("/{piece.text()}"))
    })
    or @options.any(option => {
      option.value_in(word) is not none or option.text().split('=').has(word)
    })
}

// The last try looks as deep as there is, so that the tries don't multiply.
const depths_to_try: [Depth; 4] = [:at_most(0), :at_most(1), :at_most(2), :unlimited]

// Each blank is one word, unless the pattern can be fitted only by looking inside it.
fn Pattern.read(self, words: [Word], start: Size) -> List<Found> {
  for depth in depths_to_try {
    joined = blanks.join(words[start..], depth, word => @shape.has_word(word))
    matches = @shape.matches(joined)
    if matches.is_empty() and joined.has_more { continue }
    return matches.map(each => Found {
      command: Command { pause: @pause, is_undo: @is_undo, values: each.values },
      end: start + joined.ends[each.last_place],
      quote: quote(joined.words[..each.last_place + 1]),
    })
  }

  []
}

// One reading of a command. `last_place` is that of the last joined word that it uses.
type Match { values: Values = Map(), last_place: Size = 0 }

// There's one for each word of a last `{name...}`, and otherwise one at most.
fn Shape.matches(self, command: Joined) -> List<Match> {
  is_code = command.words[0].is_code
  var given = arguments.of(command, finds_redirections: not @redirects)
  var settings = @take_settings(edit given)
  options = @match_options(edit settings) else return []
  fit = best_fit(@pieces[1..], given, options.values, is_code) else return []

  last_piece = if fit.taken.last() is some(at) { given[at].place } else { 0 }
  first = Match { values: fit.values, last_place: max(options.last_place, last_piece) }
  rest = given.filter(argument => argument.place > last_piece and argument.role != :declared)
  if not is_code {
    return if @runs_into_next_command(first, rest, command.words) { [] } else { [first] }
  }

  later = @later_matches(first, settings, rest, command.words)
  [first] + later
}

// Uses up a setting for each of the shape's options. Returns none if an option has none.
fn Shape.match_options(self, edit settings: List<Setting>) -> Match? {
  var found = Match {}
  for option in @options {
    at = try settings.find_where(setting => option.bind(setting.text, edit found.values))
    found.last_place = max(found.last_place, settings.remove(at).place)
  }

  found
}

// In prose, nothing shows where a command's arguments end, but an option that comes after the
// program is named again is another command's. `rest` is what follows the shape's pieces.
fn Shape.runs_into_next_command(self, found: Match, rest: [Argument], words: [Word]) -> Bool {
  rest.any(each => {
    each.place <= found.last_place
      and each.role == :plain
      and is_program(words[each.place], @pieces[0])
  })
}

// The matches for the other words of a last `{name...}`, among what the first match left unused.
fn Shape.later_matches(
  self,
  first: Match,
  settings: [Setting],
  rest: [Argument],
  words: [Word],
) -> List<Match> {
  if @options.last() is some(option) and option.repeats() {
    return settings.filter_map(setting => first.again(option, setting.text, setting.place))
  }

  piece = @pieces[@pieces.size - 1]
  if not piece.repeats() { return [] }
  rest[..rest.find_where(argument => redirects_output(argument, words)) else rest.size].filter_map(
    argument => {
      if argument.role == :redirection {
        none
      } else {
        first.again(piece, argument.text, argument.place)
      }
    }
  )
}

// A blank such as "lag>5" doesn't, unless it's the redirection's file.
fn redirects_output(argument: Argument, words: [Word]) -> Bool {
  is_blank = words[argument.place].is_blank and argument.role != :redirection
  argument.text.has('>') and not argument.text.has('<') and not is_blank
}

// The same match with another word for a piece that repeats, if the word fits.
fn Match.again(self, piece: Piece, word: Str, place: Size) -> Match? {
  :placeholder(placeholder) = piece else return none
  var values = copy @values
  values[placeholder.name] = try piece.value_in(word)
  Match { values, last_place: max(@last_place, place) }
}
