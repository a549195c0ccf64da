// Finds the line numbers that a highlighter has put in or beside a code block.
import html
import ./nesting
import ./tokens { StartTag, Token }
import ./words { as_seen }

// An open element that has had only digits and spaces so far. `depth` counts those around it.
type Candidate { token: Size, depth: Size }

// Returns where their start tags are among the tokens.
pub fn find(tokens: [Token]) -> Set<Size> {
  var found = Set<Size>(), open = List<StartTag>(), candidates = List<Candidate>()
  if not tokens.any(token => token is :start(tag) and is_marked(tag)) { return found }

  for at, token in tokens {
    open.truncate(match token {
      :start(tag) => nesting.open_before_start(open, tag.name)
      :end(tag) => nesting.open_after_end(open, tag.name)
      :characters(_) => open.size
    })

    while candidates.last() is some(last) and last.depth >= open.size {
      found.add(last.token)
      _ = candidates.pop()
    }

    if not fits_number(token) { candidates.clear() }
    if token is :start(tag) and not html.is_void(tag.name) {
      open.push(tag)
      if is_marked(tag) and not is_in_sentence(open) {
        candidates.push(Candidate { token: at, depth: open.size - 1 })
      }
    }
  }

  found.extend(candidates.map(candidate => candidate.token))
  found
}

fn is_marked(tag: StartTag) -> Bool {
  tag.has_class(name => name is "linenos" | "lineno" | "ln" | "line-number")
}

// Whether the innermost element is among words of prose, where its digits could be a step's number.
fn is_in_sentence(open: [StartTag]) -> Bool {
  name = open[open.size - 1].name
  not (nesting.is_block(name) or name is "td" | "th" or open.any(tag => nesting.is_code(tag.name)))
}

fn fits_number(token: Token) -> Bool {
  match token {
    :start(tag) => tag.get("src") is none
    :end(_) => true
    :characters(characters) =>
      characters.text.chars.filter_map(as_seen).all(char => char.is_digit() or char.is_space())
  }
}
