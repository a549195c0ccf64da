// Pairs up the brackets and quotation marks in a block's text. Each pair has to be on one line.
import unicode
import ./page { Span }
import ./words { as_seen }

// A character that the reader sees.
pub data Letter {
  char: Char,
  is_code: Bool,
  closer: Size? = none,  // if it opens a stretch, where that stretch's last letter is
  is_closer: Bool = false,
  is_quote: Bool = false,  // it's a quotation mark, and not an apostrophe
}

// What's open, by the character that opened it. An escaped " goes by its backslash.
type Open {
  places: Map<Char, List<Size>> = Map(),
  last_operator: Int = -1,  // the latest ;, &&, || or redirection of output
  last_joiner: Int = -1,    // the latest | or &, which a blank may have too
}

// Returns -1 if none is open.
fn Open.innermost(self, kind: Char) -> Int { @places.get(kind)?.last() else -1 }

fn Open.add(edit self, kind: Char, at: Size) { @places.get_or_insert(kind, []).push(at) }

// Whatever was left open inside the stretch is never closed.
fn Open.close(edit self, kind: Char, at: Size, edit letters: List<Letter>) {
  start = Size.of(@innermost(kind)) else return
  for _, edit places in @places {
    while places.last() is some(last) and last >= start { _ = places.pop() }
  }

  // Plain parentheses are counted only to find the end of a $(.
  if letters[start].char == '(' { return }
  letters[start].closer = at
  letters[at].is_closer = true
}

pub fn letters_of(spans: [Span]) -> List<Letter> {
  var letters = List<Letter>()
  for span in spans {
    for written in span.text.chars {
      var char = straightened(as_seen(written) else continue)

      // A backslash carries a command on to the next line.
      if char == '\n' and span.is_code and edit letters.last() is some(last) and last.char == '\\' {
        last.char = ' '
        char = ' '
      }

      letters.push(Letter { char, is_code: span.is_code })
    }
  }

  var in_prose = Open {}, in_code = Open {}
  for at in 0..letters.size {
    if letters[at].char == '\n' {
      in_prose.places.clear()
      in_code.places.clear()
    } else if letters[at].is_code {
      in_code.read(at, edit letters)
    } else {
      in_code.places.clear()
      in_prose.read(at, edit letters)
    }
  }

  letters
}

table straightened(char: Char) -> Char {
  '“' or '”' => '"'
  '‘' or '’' => '\''
  else       => char
}

// Returns a line break outside the text.
pub fn char_at(letters: [Letter], at: Int) -> Char { letters.get(at)?.char else '\n' }

fn is_alphanumeric(char: Char) -> Bool { char.is_digit() or unicode.is_letter(char) }

fn Open.read(edit self, at: Size, edit letters: List<Letter>) {
  (char, previous) = (letters[at].char, char_at(letters, at - 1))
  match char {
    '<' | '[' => @add(char, at)
    '{' if previous == '{' => @add(char, at - 1)
    '(' => @add(char, if previous == '$' { at - 1 } else { at })
    '>' => if @is_redirection(letters, at) {
      @last_operator = at
    } else {
      @close('<', at, edit letters)
    }
    ']' => @close('[', at, edit letters)
    '}' if previous == '}' => @close('{', at, edit letters)
    ')' if not @is_quoted_in('(') => @close('(', at, edit letters)
    ';' => @last_operator = at
    '|' | '&' => if previous == char { @last_operator = at } else { @last_joiner = at }
    '\'' if @is_apostrophe(letters, at) => {}
    '"' | '\'' | '`' => @read_quote(at, edit letters)
    else => {}
  }
}

// Whether a quotation has been opened inside the innermost stretch of this kind.
fn Open.is_quoted_in(self, kind: Char) -> Bool {
  max(@innermost('"'), @innermost('\'')) > @innermost(kind)
}

// A shell has no apostrophes, but the words in <the node's name> aren't for a shell.
fn Open.is_apostrophe(self, letters: [Letter], at: Size) -> Bool {
  is_alphanumeric(char_at(letters, at - 1))
    and is_alphanumeric(char_at(letters, at + 1))
    and (not letters[at].is_code or max(@innermost('<'), @innermost('[')) > @innermost('\''))
}

// The same mark opens and closes, and its partner may be missing or on another line. So its place
// in a word counts too.
fn Open.read_quote(edit self, at: Size, edit letters: List<Letter>) {
  (char, previous, next) = (letters[at].char, char_at(letters, at - 1), char_at(letters, at + 1))
  letters[at].is_quote = char != '`'
  kind = if char == '"' and previous == '\\' { previous } else { char }
  starts_word = previous.is_space() and is_alphanumeric(next)

  // In code, an option's value may be a space, as in -d' '.
  ends_word = is_alphanumeric(previous)
    and (not letters[at].is_code
      or (char_at(letters, at - 2) != '-' and (next.is_space() or next is ';' | '|' | '&')))

  // Quoting starts afresh inside $(…).
  is_nested =
    kind == '"' and @innermost('(') > @innermost(kind) and char_at(letters, @innermost('(')) == '$'
  if @innermost(kind) >= 0 and not starts_word and not is_nested {
    @close(kind, at, edit letters)
  } else if not ends_word {
    @add(kind, at)
  }
}

// Whether this > is a redirection or an arrow, and doesn't close a <. It has to be written as one,
// and to have a file after it.
fn Open.is_redirection(self, letters: [Letter], at: Size) -> Bool {
  is_arrow = char_at(letters, at - 1) is '-' | '='
  (is_arrow or (letters[at].is_code and @is_shell_like(letters, at)))
    and (@is_quoted_in('<') or has_file(letters, at + 1))
}

fn Open.is_shell_like(self, letters: [Letter], at: Size) -> Bool {
  start = Size.of(@innermost('<')) else return true
  previous = char_at(letters, at - 1)
  if @last_operator > start or previous.is_space() or letters[start + 1].char.is_space() {
    return true
  }

  // With a space after them, <primary|replica> and <old node 2> are blanks, but <list 2> isn't.
  is_stream = previous is '2' | '&' and char_at(letters, at - 2).is_space()
  if not char_at(letters, at + 1).is_space() { return is_stream or @last_joiner > start }
  is_stream and letters[start..at].find_where(each => each.char.is_space()) == at - 2 - start
}

fn has_file(letters: [Letter], at: Size) -> Bool {
  (first, second) = (char_at(letters, at), char_at(letters, at + 1))
  if first == '>' or (first == '&' and second != '&') { return true }
  letters[at..].first_where(
    each => each.char == '\n' or not (each.char.is_space() or each.char is '"' | '\'')
  ) is some(next)
    and next.is_code == letters[at - 1].is_code
    and next.char is not '\n' | ';' | '|' | '&' | '#' | ')' | '`' | '-' | '<' | '>'
}
