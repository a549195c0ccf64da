// The words of a command that come after its program's name, and what each looks to be.
import ./words { Word }

pub type Role =
  | plain
  | option
  | value     // it's straight after an option that has no =
  | declared  // it's an option that the pair writes with =, or that option's value

// `place` is its position among the sentence's words.
pub data Argument { text: Str, place: Size, role: Role }

pub fn is_option(text: Str) -> Bool { text.starts_with("-") }

// Returns the arguments of the command at `start`.
pub fn after(words: [Word], start: Size) -> List<Argument> {
  var found = List<Argument>()
  for place in start + 1..words.size {
    word = words[place]
    if word.key is "(" | ")" { continue }
    if word.is_mark or word.is_code != words[start].is_code { break }
    found.push(Argument { text: word.text, place, role: role_of(word.text, found.last()) })
  }

  found
}

fn role_of(text: Str, previous: Argument?) -> Role {
  // A value can start with a dash too, as -1 does.
  has_name = is_option(text) and text.trim_chars("-").get(0) is some(first) and not first.is_digit()
  if previous is some(option) and option.may_have_value() and not has_name { return :value }
  if is_option(text) { :option } else { :plain }
}

pub fn Argument.may_have_value(self) -> Bool {
  @role == :option and not @text.has('=') and @text is not "-" | "--"
}

// Whether the command at `start` has an option that keeps it from doing anything.
pub fn is_rehearsal(words: [Word], start: Size) -> Bool {
  after(words, start).any(each => each.text == "--help" or each.text.starts_with("--dry-run"))
}
