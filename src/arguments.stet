// The words of a command that come after its program's name, and what each looks to be.
import ./blanks { Depth, Joined }
import ./words { Word }

pub type Role =
  | plain
  | option
  | value        // it's straight after an option that has no =
  | redirection  // or the file that it names
  | declared     // it's an option that the pair writes with =, or that option's value

// `place` is its position among the command's words. A remark is in parentheses that the
// command's name isn't in.
pub data Argument { text: Str, place: Size, role: Role, is_remark: Bool }

pub fn is_option(text: Str) -> Bool { text.starts_with("-") }

// Whether it's a program that only runs the one after it.
pub fn is_runner(text: Str) -> Bool { text is "sudo" | "doas" | "nohup" | "exec" }

// Whether the last of these words is sure to be past the end of the command that they start with.
pub fn is_past_command(words: [Word]) -> Bool {
  last = words[words.size - 1]
  words.size > 1
    and last.key is not "(" | ")"
    and (last.is_code != words[0].is_code or (last.is_mark and last.text != "&"))
}

// Returns the arguments of a command whose blanks have been joined. If `finds_redirections` is
// false, they're read as ordinary words.
pub fn of(command: Joined, finds_redirections: Bool = true) -> List<Argument> {
  words = command.words[..]
  var found = List<Argument>(), is_file_next = false
  for place in 1..words.size {
    word = words[place]
    if is_past_command(words[..place + 1]) { break }
    if word.key is "(" | ")" { continue }
    if word.is_mark {
      // The & of 2>&1 or &>log doesn't end the command.
      is_before_output = words.get(place + 1) is some(next) and next.text.starts_with(">")
      if is_file_next or is_before_output { continue }
      break
    }

    text = if is_file_next {
      ""
    } else if finds_redirections {
      before_redirection(word)
    } else {
      word.text[..]
    }

    is_remark = word.is_aside and not words[0].is_aside
    parts: List<Str> = if finds_redirections { [text] } else { parts_of(word) }
    for part in parts {
      if not part.is_empty() {
        found.push(Argument { text: part, place, role: role_of(part, found.last()), is_remark })
      }
    }

    redirection = word.text[text.size..]
    if not redirection.is_empty() {
      found.push(Argument { text: redirection, place, role: :redirection, is_remark })
    }

    is_file_next = finds_redirections
      and word.redirection is some(at)
      and word.text.skip(at, angle_brackets) == word.text.size
  }

  found
}

const angle_brackets = ascii_set("<>")

// Returns "node1" for node1>log, and "" for 2>log.
fn before_redirection(word: Word) -> Str {
  text = word.text[..word.redirection else return word.text]
  if text.bytes.all(byte => byte.is_digit()) { "" } else { text }
}

// Splits off>log into off, > and log, so that the spaces round a redirection make no difference.
pub fn parts_of(word: Word) -> List<Str> {
  text = word.text[..]
  start = word.redirection else return [text]
  is_numbered = start > 0 and before_redirection(word).is_empty()
  is_bracketed = text[start] == '<' and text.has('>')
  if is_numbered or is_bracketed { return [text] }
  end = start + (text.bytes[start..].find_where(byte => byte != text[start]) else text.size - start)
  [text[..start], text[start..end], text[end..]].filter(part => not part.is_empty())
}

fn role_of(text: Str, previous: Argument?) -> Role {
  // A value can start with a dash too, as -1 does.
  has_name = is_option(text) and text.trim_chars("-").get(0) is some(first) and not first.is_digit()
  if previous is some(option) and option.may_have_value() and not has_name { return :value }
  if is_option(text) { :option } else { :plain }
}

pub fn Argument.may_have_value(self) -> Bool {
  @role == :option and not @text.has('=') and @text is not "-" | "--"
}

// Whether the command at `start` has an option that keeps it from doing anything.
pub fn is_rehearsal(words: [Word], start: Size) -> Bool {
  // It may come after a blank, or be inside the quotation marks of a command that ssh runs.
  [Depth.at_most(0), :unlimited].any(depth => {
    of(blanks.join(words[start..], depth, is_rehearsal_option))
      .any(each => is_rehearsal_option(each.text))
  })
}

fn is_rehearsal_option(text: Str) -> Bool {
  is_dry_run = text.starts_with("--dry-run") and text is not "--dry-run=false" | "--dry-run=none"
  is_dry_run or text == "--help"
}
