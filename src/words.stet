// Splits prose and shell code into words and punctuation.
import unicode
import ./page { Span }
import ./stretches { Letter }

pub data Word {
  text: Text,
  key: Text,  // the text in lower case, or "" for code, which is never part of a phrase
  line: Size,
  is_code: Bool,
  is_mark: Bool,  // punctuation, a line break or a shell operator
  is_blank: Bool = false,  // it's been joined with the rest of a blank
  is_aside: Bool,  // it's in a remark in parentheses, or in a shell comment
  redirection: Size?,  // in code, its first < or > that's neither quoted nor part of an arrow
  quoted: Text?,  // what follows a quote that it leaves open, as STOP does in -e'STOP SLAVE'
  link: Text?,
  letters: Frozen<List<Letter>>,  // the whole text that it's from, where it has `start..end`
  start: Size,
  end: Size,
}

// Returns "" for code, and outside the sentence.
pub fn key_at(words: [Word], at: Int) -> Str {
  if words.get(at) is some(word) { word.key } else { "" }
}

type Splitter {
  letters: Frozen<List<Letter>>,
  at: Size = 0,     // the letter that's being read
  start: Size = 0,  // the pending word's first letter
  words: List<Word> = [],
  pending: Text = "",
  parentheses: Size = 0,
  is_in_comment: Bool = false,
  open_quote: Size? = none,  // where a quote that isn't closed yet was in the pending word
  redirection: Size? = none,
}

pub fn split(spans: [Span]) -> List<Word> {
  var splitter = Splitter { letters: Frozen.of(stretches.letters_of(spans)) }
  has_root_prompts = has_root_prompts(spans)
  for span in spans {
    if not span.is_code { splitter.is_in_comment = false }
    for written in span.text.chars {
      char = as_seen(written) else continue
      if splitter.pending.is_empty() { splitter.start = splitter.at }
      if span.is_code {
        splitter.add_code(char, span, has_root_prompts)
      } else {
        splitter.add_prose(char, span)
      }

      splitter.at += 1
    }

    splitter.end_word(span)
  }

  splitter.words
}

// An export may put a soft hyphen in a long name, or a hyphen that keeps it on one line.
pub fn as_seen(char: Char) -> Char? {
  if unicode.is_default_ignorable(char) { return none }
  if char is '\u{2010}' | '\u{2011}' { '-' } else { char }
}

// If every line starts with #, those are a root shell's prompts and not comments.
fn has_root_prompts(spans: [Span]) -> Bool {
  code = spans.filter(span => span.is_code).map(span => span.text).join("")
  code.replace("\\\n", "").lines().all(line => line.is_blank() or line.trim().starts_with("# "))
}

fn Splitter.add_code(edit self, char: Char, span: Span, has_root_prompts: Bool) {
  match char {
    '"' | '\'' | '“' | '”' | '‘' | '’' => @open_quote = if @open_quote is none {
      @pending.size
    } else {
      none
    }
    '<' | '>' => {
      is_arrow = @pending.ends_with("-") or @pending.ends_with("=")
      if @open_quote is none and not is_arrow { @redirection = @redirection else @pending.size }
      @pending.push_char(char)
    }
    '\n' if @pending.ends_with("\\") => {
      _ = @pending.pop()
      @end_word(span)
    }
    '\n' => {
      @add_mark("\n", span)
      @is_in_comment = false
    }
    ';' | '|' | '&' => @add_mark("{char}", span)
    '#' if @pending.is_empty() => {
      is_prompt = has_root_prompts
        and not (@words.last() is some(last) and last.is_code and last.text != "\n")
      @add_mark("#", span)
      if not is_prompt { @is_in_comment = true }
    }
    '(' | ')' | '`' => @end_word(span)
    else => if char.is_space() { @end_word(span) } else { @pending.push_char(char) }
  }
}

fn Splitter.add_prose(edit self, char: Char, span: Span) {
  match char {
    '"' | '“' | '”' | '`' => {}
    '‘' | '’' => @pending.push('\'')
    '(' | '[' => {
      @add_mark("(", span)
      @parentheses += 1
    }
    ')' | ']' => {
      @add_mark(")", span)
      if @parentheses > 0 { @parentheses -= 1 }
    }
    '\n' | ',' | ';' => @add_mark("{char}", span)
    '–' | '—' => @add_mark("-", span)
    '→' | '⇒' => @add_mark(":", span)
    else => if char.is_space() { @end_word(span) } else { @pending.push_char(char) }
  }
}

fn Splitter.add_mark(edit self, mark: Str, span: Span) {
  @end_word(span)
  @push(mark, span, end: @at + 1, is_mark: true)
}

fn Splitter.end_word(edit self, span: Span) {
  text = replace(edit @pending, "")
  quoted: Text? = if @open_quote.take() is some(at) and at < text.size {
    "{text[at..]}"
  } else {
    none
  }

  if span.is_code or text.lower_ascii() is "e.g." | "i.e." {
    return @push(text, span, end: @at, is_mark: false, quoted)
  }

  if text is "->" | "=>" { return @push(":", span, end: @at, is_mark: true) }
  if text is "-" | "--" { return @push("-", span, end: @at, is_mark: true) }

  var end = text.size
  while end > 0 and text[end - 1] is '.' | ':' | '!' | '?' | '\'' { end -= 1 }
  @push(text[..end].trim_chars("'"), span, end: @at - (text.size - end), is_mark: false)
  @push(text[end..].trim_chars("'").last_bytes(1), span, end: @at, is_mark: true)
}

fn Splitter.push(edit self, text: Str, span: Span, end: Size, is_mark: Bool, quoted: Text? = none) {
  if text.is_empty() { return }
  @words.push(Word {
    text,
    key: if span.is_code { "" } else { unicode.lower(text) },
    line: span.line,
    is_code: span.is_code,
    is_mark,
    is_aside: @parentheses > 0 or @is_in_comment,
    redirection: @redirection.take(),
    quoted,
    link: span.link,
    letters: @letters,
    start: replace(edit @start, end),
    end,
  })
}

// Puts words together again.
pub fn quote(words: [Word]) -> Text {
  var text = ""
  for word in words {
    if word.text == "\n" { continue }
    hugs = word.is_mark and not word.is_code and word.text is not "(" | "-"
    if not text.is_empty() and not hugs and not text.ends_with("(") { text.add(" ") }
    text.add(word.text)
  }

  text
}
