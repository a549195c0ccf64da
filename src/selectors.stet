// CSS selectors, as far as exported pages use them on lists.
import html/css_syntax
import ./tokens { StartTag }

type Test = tag(Text) | class(Text) | attribute(Text, Text?)

// The tests on one element, such as `ol.steps`. `is_child` says that a `>` came before them.
type Compound { tests: List<Test> = [], is_child: Bool = false }

pub type Selector {
  compounds: List<Compound> = [],
  // A part such as `:first-child` or `+` was passed over, so the selector may match too much.
  pub readonly is_partial: Bool = false,
  // It selects a `::before`, a `::marker` or the like, and not the element itself.
  pub readonly is_pseudo_element: Bool = false,
}

pub fn Selector.parse(source: Str) -> Selector {
  var selector = Selector {}, compound = Compound {}, rest = source.trim()
  while rest.get(0) is some(first) {
    after = rest.trim_start()
    if first.is_space() or first is '>' | '+' | '~' {
      if not compound.tests.is_empty() {
        selector.compounds.push(replace(edit compound, Compound {}))
      }

      if first == '>' { compound.is_child = true }
      if first is '+' | '~' {
        selector.compounds.clear()
        selector.is_partial = true
      }

      rest = if first.is_space() { after } else { rest[1..] }
    } else {
      (test, size) = selector.read_test(rest)
      compound.tests.push(test)
      rest = rest[size..]
    }
  }

  selector.compounds.push(compound)
  selector
}

// Returns the test that `text` starts with, and how many bytes it takes.
fn Selector.read_test(edit self, text: Str) -> (Test, Size) {
  require not text.is_empty()

  if text.strip_prefix("[") is some(inside) {
    (body, after) = css_syntax.cut_outside(inside, "]")
    size = text.size - (after?.size else 0)
    (name, value) = body.cut('=')
    if css_syntax.name_size(name) == name.size {
      unquoted = value.map(given => given.trim_chars(quotes))
      return (:attribute(name.lower_ascii(), unquoted), size)
    }

    @is_partial = true
    return (:tag("*"), size)
  }

  start = text.skip(0, prefixes)
  end = start + css_syntax.name_size(text[start..])
  name = text[start..end]
  match text[..start] {
    "" if end > 0 => return (:tag(name.lower_ascii()), end)
    "." => return (:class(name), end)
    "#" => return (:attribute("id", name), end)
    "*" => {}
    "::" => @is_pseudo_element = true
    ":" if name is "before" | "after" => @is_pseudo_element = true
    else => @is_partial = true
  }

  if text[end..].strip_prefix("(") is some(arguments) {
    (_, after) = css_syntax.cut_outside(arguments, ")")
    return (:tag("*"), text.size - (after?.size else 0))
  }

  // What's left is ASCII, since any other character can be part of a name.
  (:tag("*"), max(end, 1))
}

const prefixes = ascii_set(".#:*")
const quotes = ascii_set("\"'")

// Whether it asks anything that's understood of the element itself.
pub fn Selector.is_specific(self) -> Bool {
  @compounds.last() is some(last) and last.tests.any(test => test != :tag("*"))
}

fn Compound.matches(self, element: StartTag) -> Bool {
  @tests.all(test => match test {
    :tag(name) => name == "*" or name == element.name
    :class(name) => element.get("class") is some(classes) and classes.words().has(name)
    :attribute(name, value) =>
      element.get(name) is some(found) and (value is none or value == found)
  })
}

// `lineage` is the element's ancestors, outermost first, and then the element.
pub fn Selector.matches(self, lineage: [StartTag]) -> Bool {
  require not lineage.is_empty()

  if @compounds.last() is some(last) and not last.matches(lineage[lineage.size - 1]) {
    return false
  }

  // The places in `lineage` where the next compound, from the right, is allowed to match.
  var places: List<Int> = [lineage.size - 1]
  for compound in reverse @compounds {
    places.retain(place => place >= 0 and compound.matches(lineage[place]))
    innermost = places.last() else return false
    places = if compound.is_child {
      places.map(place => place - 1)
    } else {
      List.filled_by(innermost, place => place)
    }
  }

  true
}
