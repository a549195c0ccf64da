// Makes one word of each blank in a command, such as <old node>, $(cat a) or "old node".
//
// The words of a sentence are split without regard to blanks, since one may hold a command itself.
import ./arguments { is_option }
import ./stretches { Letter, char_at }
import ./words { Word }

// The words of one command. `ends` says how many of the original words each of them goes through.
pub data Joined {
  words: List<Word> = [],
  ends: List<Size> = [],
  has_more: Bool = false,  // a greater depth would leave more of the words apart
}

// How many stretches may be left as separate words, one inside another.
pub type Depth = at_most(Size) | unlimited

fn Depth.allows(self, count: Size) -> Bool { not (self is :at_most(limit) and count > limit) }

// Reads the command that the words start with. A stretch that holds a wanted word is left as
// separate words, as in ssh db1 "systemctl stop api", if the depth allows.
pub fn join(words: [Word], depth: Depth, is_wanted: fn(Str) -> Bool) -> Joined {
  var joined = Joined { words: [words[0]], ends: [1] }, at = 1
  var open_ends = List<Size>()  // where the stretches that are being left apart end
  while words.get(at) is some(first) and not arguments.is_past_command(joined.words) {
    var word = copy first, size = 1
    while open_ends.last() is some(end) and end <= first.start { _ = open_ends.pop() }
    if whole_word(first, after: words[at - 1].end) is some(whole) {
      inside = words[at..at + words[at..].partition_point(each => each.start < whole.end)]

      // The brackets in "drain [--force] node1" only say that the option may be left out.
      is_bracketed_option = inside.first_where(each => not each.is_mark) is some(head)
        and is_option(head.text)
        and not is_option(whole.text)

      // Apart, the words of <old node> would be redirections.
      may_part = first.redirection is none and inside.any(each => is_wanted(each.text))
      if may_part and depth.allows(open_ends.size + 1) {
        open_ends.push(whole.end)
      } else if not is_bracketed_option and not inside.is_empty() {
        joined.has_more = joined.has_more or may_part
        size = inside.size
        word = whole
      }
    }

    at += size
    joined.words.push(word)
    joined.ends.push(at)
  }

  joined
}

// The word with all of each stretch that opens in it, or between `after` and it. Returns none if
// there's no such stretch.
fn whole_word(word: Word, after: Size) -> Word? {
  letters = word.letters.value[..]
  gap = letters[after..word.start]
  start =
    after + (gap.find_where(each => each.closer is some(at) and at >= word.start) else gap.size)
  var end = start, has_stretch = false, redirection: Size? = none
  while letters.get(end) is some(letter) and letter.is_code == word.is_code {
    previous = char_at(letters, end - 1)

    // In prose, node1[2] is a name and a remark.
    is_remark = letter.char == '['
      and not letter.is_code
      and end > start
      and previous is not '/' | '=' | '-' | '_' | ':' | '@'
    if letter.closer is some(closer) and not is_remark {
      has_stretch = true
      end = closer + 1
    } else if ends_word(letter) {
      break
    } else {
      if letter.is_code and letter.char is '<' | '>' and previous is not '-' | '=' {
        redirection = redirection else end
      }

      end += 1
    }
  }

  if not has_stretch { return none }

  // A sentence's punctuation may be inside the quotation marks.
  while not word.is_code and end > start and is_punctuation(letters[end - 1]) { end -= 1 }
  text = text_of(letters[start..end])
  if text.is_empty() { return none }
  Word {
    ..word,
    text,
    key: "",
    is_mark: false,
    is_blank: true,
    end,
    redirection: redirection.map(at => text_of(letters[start..at]).size),
  }
}

fn ends_word(letter: Letter) -> Bool {
  letter.char.is_space()
    or letter.char is '(' | ')' | ';' | '`'
    or (letter.is_closer and not letter.is_quote)
    or if letter.is_code {
      letter.char is '|' | '&'
    } else {
      letter.char is '[' | ']' | ',' | '–' | '—' | '→' | '⇒'
    }
}

fn is_punctuation(letter: Letter) -> Bool {
  letter.is_quote or letter.char is '.' | ',' | ';' | ':' | '!' | '?'
}

// Leaves out the quotation marks, and has one space between words.
fn text_of(letters: [Letter]) -> Text {
  var text = ""
  for letter in letters {
    if not letter.is_quote {
      text.push_char(if letter.char.is_space() { ' ' } else { letter.char })
    }
  }

  text.words().list().join(" ")
}
