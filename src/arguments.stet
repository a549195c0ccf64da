// The words of a command that come after its program's name, and what each looks to be.
import ./words { Word }

pub type Role =
  | plain
  | option
  | value        // it's straight after an option that has no =
  | redirection  // or the file that it names
  | declared     // it's an option that the pair writes with =, or that option's value

// `place` is its position among the sentence's words. A remark is in parentheses that the
// command's name isn't in.
pub data Argument { text: Str, place: Size, role: Role, is_remark: Bool }

pub fn is_option(text: Str) -> Bool { text.starts_with("-") }

// Whether it's a program that only runs the one after it.
pub fn is_runner(text: Str) -> Bool { text is "sudo" | "doas" | "nohup" | "exec" }

// Returns the arguments of the command at `start`. If `finds_redirections` is false, they're read
// as ordinary words.
pub fn after(words: [Word], start: Size, finds_redirections: Bool = true) -> List<Argument> {
  var found = List<Argument>(), is_file_next = false, brackets_end = 0
  for place in start + 1..words.size {
    word = words[place]
    if word.key is "(" | ")" { continue }
    if word.is_code != words[start].is_code { break }
    if word.is_mark {
      // The & of 2>&1 or &>log doesn't end the command.
      is_before_output = words.get(place + 1) is some(next) and next.text.starts_with(">")
      if word.text == "&" and (is_file_next or is_before_output) { continue }
      break
    }

    if end_of_brackets(words, place) is some(end) { brackets_end = end }
    text = if is_file_next {
      ""
    } else if finds_redirections and word.may_redirect and place >= brackets_end {
      before_redirection(word.text)
    } else {
      word.text[..]
    }

    is_remark = word.is_aside and not words[start].is_aside
    parts: List<Str> = if finds_redirections or place < brackets_end {
      [text]
    } else {
      parts_of(word)
    }

    for part in parts {
      if not part.is_empty() {
        found.push(Argument { text: part, place, role: role_of(part, found.last()), is_remark })
      }
    }

    redirection = word.text[text.size..]
    if not redirection.is_empty() {
      found.push(Argument { text: redirection, place, role: :redirection, is_remark })
    }

    is_file_next =
      place >= brackets_end and (redirection.ends_with(">") or redirection.ends_with("<"))
  }

  found
}

const angle_brackets = ascii_set("<>")

// Returns "node1" for node1>log, and "" for 2>log.
fn before_redirection(word: Str) -> Str {
  text = word[..word.find_in(angle_brackets) else word.size]
  if text.bytes.all(byte => byte.is_digit()) { "" } else { text }
}

// Splits off>log into off, > and log, so that the spaces round a redirection make no difference.
pub fn parts_of(word: Word) -> List<Str> {
  text = word.text[..]
  start = text.find_in(angle_brackets) else return [text]
  is_numbered = start > 0 and before_redirection(text).is_empty()
  is_bracketed = text[start] == '<' and text.has('>')
  if not word.may_redirect or is_numbered or is_bracketed { return [text] }
  end = text.skip(start, angle_brackets)
  [text[..start], text[start..end], text[end..]].filter(part => not part.is_empty())
}

// Runbooks put what the reader fills in between angle brackets, as in <node> or <node name>. If
// those open in the word at `place`, returns the place just past the word that closes them.
fn end_of_brackets(words: [Word], place: Size) -> Size? {
  (_, some(inside)) = words[place].text.cut('<') else return none
  if inside.is_empty() { return none }
  if inside.has('>') { return place + 1 }
  for later in place + 1..words.size {
    if words[later].is_mark or words[later].text.has('<') { break }
    (name, some(_)) = words[later].text.cut('>') else continue
    return if name is "" | "2" { none } else { later + 1 }
  }

  none
}

fn role_of(text: Str, previous: Argument?) -> Role {
  // A value can start with a dash too, as -1 does.
  has_name = is_option(text) and text.trim_chars("-").get(0) is some(first) and not first.is_digit()
  if previous is some(option) and option.may_have_value() and not has_name { return :value }
  if is_option(text) { :option } else { :plain }
}

pub fn Argument.may_have_value(self) -> Bool {
  @role == :option and not @text.has('=') and @text is not "-" | "--"
}

// Whether the command at `start` has an option that keeps it from doing anything.
pub fn is_rehearsal(words: [Word], start: Size) -> Bool {
  after(words, start).any(each => {
    is_dry_run =
      each.text.starts_with("--dry-run") and each.text is not "--dry-run=false" | "--dry-run=none"
    is_dry_run or each.text == "--help"
  })
}
