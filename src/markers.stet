// Reads a number that was typed at the start of a line, such as "Step 3:".
import unicode
import ./numbering { Format }
import ./page { Span }
import ./words { as_seen }

// A number or a letter as it was typed, and its value.
pub data Numeral { text: Text, format: Format, ordinal: Int }

// "Step 3a" has two numerals. `size` counts the letters that come before the line's own words.
pub data Marker { numerals: List<Numeral>, size: Size } where numerals.size > 0

const digits = ascii_set("0123456789")
const letters = ascii_set_where(byte => byte.is_letter())

// Reads "Step 3:", "Step 3.", "Step 3 -", "3." or "3)", if a space or the end comes next.
pub fn of_line(spans: [Span]) -> Marker? {
  text = shape(spans)
  after_word = skip_word(text, "step")
  marker = try read_number(text, after_word else text.skip(0, " "))
  if after_word is none and marker.numerals.size > 1 { return none }
  sign = text.skip(marker.size, " ")
  is_closed = match try text.get(sign) {
    '.' => sign == marker.size
    ':' => sign == marker.size and after_word is not none
    ')' => sign == marker.size and after_word is none
    '-' => sign > marker.size and after_word is not none
    else => false
  }

  if not is_closed or (text.get(sign + 1) else ' ') != ' ' { return none }
  Marker { ..marker, size: text.skip(sign + 1, " ") }
}

// Reads "Step 3", and any punctuation between that and the title.
pub fn of_heading(spans: [Span]) -> Marker? {
  text = shape(spans)
  marker = try read_number(text, try skip_word(text, "step"))
  sign = text.skip(marker.size, " ")
  end = if text.get(sign) is some(':' | '.' | ')') { sign + 1 } else { text.skip(sign, "-") }
  Marker { ..marker, size: text.skip(end, " ") }
}

// The word is in lower case.
pub data Phase { word: Text, number: Int }

// The key of its title, if it had no other words.
pub fn Phase.key(self) -> Text { "{@word} {@number}" }

pub const phase_words: List<Text> = ["phase", "part", "stage"]

// Reads "Phase 2" at the start of a heading, or after the sign of a link to it.
pub fn of_phase(spans: [Span]) -> Phase? {
  start = try spans.find_where(
    span => has_words(span) or (span.link is none and not span.text.is_blank())
  )
  text = shape(spans[start..])
  for word in phase_words {
    after_word = skip_word(text, word) else continue
    [numeral] = (try read_number(text, after_word)).numerals else return none
    return Phase { word, number: numeral.ordinal }
  }

  none
}

// Returns where the text goes on, if it starts with the word in any case.
fn skip_word(text: Str, word: Str) -> Size? {
  start = text.skip(0, " ")
  if not text[start..].first_bytes(word.size).equals_no_case_ascii(word) { return none }
  text.skip(start + word.size, " ")
}

// Reads "3", "3.1", "3a" or "3.1.a".
fn read_number(text: Str, start: Size) -> Marker? {
  first = try read_digits(text, start)
  var end = start + first.text.size
  var numerals: List<Numeral> = [first]
  loop {
    next = if text.get(end) == '.' { end + 1 } else { end }
    numeral = (read_digits(text, next) else read_letter(text, next)) else break
    end = next + numeral.text.size
    numerals.push(numeral)
  }

  Marker { numerals, size: end }
}

fn read_digits(text: Str, start: Size) -> Numeral? {
  written = text[start..text.skip(start, digits)]
  Numeral { text: written, format: :decimal, ordinal: try written.parse_digits(10) }
}

fn read_letter(text: Str, start: Size) -> Numeral? {
  if text.skip(start, letters) != start + 1 { return none }
  letter = text[start]
  Numeral {
    text: text[start..start + 1],
    format: if letter is 'a'..='z' { :lower_alpha } else { :upper_alpha },
    ordinal: Int(letter.lower_ascii() - 'a') + 1,
  }
}

// The text with one byte for each letter that the reader sees, and a ? for one that can't be part
// of a marker. A link after the number can't be, since it may cite a footnote.
fn shape(spans: [Span]) -> Text {
  var text = "", has_number = false
  for span in spans {
    is_apart = span.is_code or (has_number and span.link is not none)
    for char in span.text.chars.filter_map(as_seen) {
      if char.is_digit() { has_number = true }
      text.push_char(match char {
        _ if char.is_space() => ' '
        _ if is_apart => '?'
        '–' | '—' => '-'
        '!'..='~' => char
        else => '?'
      })
    }
  }

  text
}

pub fn has_words(span: Span) -> Bool {
  span.text.chars.any(char => char.is_digit() or unicode.is_letter(char))
}

// The line without its marker. A link or a picture that's left with no text may still name a host.
pub fn Marker.rest_of(self, spans: [Span]) -> List<Span> {
  var rest = List<Span>(), left = @size
  for span in spans {
    var text = ""
    for char in span.text.chars {
      if left == 0 { text.push_char(char) } else if as_seen(char) is not none { left -= 1 }
    }

    if not text.is_empty() {
      rest.push(Span { ..span, text })
    } else if span.link is not none or span.source is not none {
      rest.push(Span { ..span, text: " " })
    }
  }

  rest
}
