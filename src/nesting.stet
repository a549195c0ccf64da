// Which open elements a tag closes. html.parser leaves that to its caller, and a page that omits
// `</li>` or has a stray `</div>` is numbered by it. Each function takes the open elements,
// outermost first, and returns how many of them stay open.
import ./tokens { StartTag }

pub fn heading_level(name: Str) -> Int? {
  level = try (try name.strip_prefix("h")).to_int()
  if 1 <= level <= 6 { level } else { none }
}

// Whether the element is on lines of its own.
pub fn is_block(name: Str) -> Bool {
  heading_level(name) is not none
    or name is "address" | "article" | "aside" | "blockquote" | "caption" | "center" | "dd"
      | "details" | "div" | "dl" | "dt" | "fieldset" | "figcaption" | "figure" | "footer" | "header"
      | "hr" | "li" | "main" | "menu" | "nav" | "ol" | "p" | "pre" | "section" | "summary" | "table"
      | "tbody" | "tfoot" | "thead" | "tr" | "ul"
}

pub fn is_code(name: Str) -> Bool { name is "pre" | "code" | "kbd" | "tt" | "samp" }

// Only a table's own tags can close anything outside a cell.
fn is_barrier(name: Str) -> Bool { name is "table" | "td" | "th" | "caption" | "template" }

fn is_table_part(name: Str) -> Bool {
  name is "td" | "th" | "tr" | "tbody" | "thead" | "tfoot" | "caption"
}

// Closes the innermost target, unless a stop is open inside it.
fn close(open: [StartTag], is_target: fn(Str) -> Bool, is_stop: fn(Str) -> Bool) -> Size {
  at = open.find_last_where(tag => is_target(tag.name) or is_stop(tag.name)) else return open.size
  if is_target(open[at].name) { at } else { open.size }
}

fn shields_item(name: Str) -> Bool {
  is_barrier(name) or (is_block(name) and name is not "address" | "div" | "p")
}

pub fn open_before_start(open: [StartTag], name: Str) -> Size {
  kept = match name {
    "li" => close(open, each => each == "li", shields_item)
    "dd" | "dt" => close(open, each => each is "dd" | "dt", shields_item)
    "td" | "th" => close(open, each => each is "td" | "th", is_barrier)
    "tr" => close(open, each => each == "tr", each => each == "table")
    "a" => close(open, each => each == "a", is_block)
    else => open.size
  }

  if is_block(name) { close(open[..kept], each => each == "p", is_barrier) } else { kept }
}

pub fn open_after_end(open: [StartTag], name: Str) -> Size {
  if name is "body" | "html" {
    open.size
  } else if name is "table" | "template" {
    close(open, each => each == name, _ => false)
  } else if is_table_part(name) {
    close(open, each => each == name, each => each == "table")
  } else if name == "li" {
    close(open, each => each == name, each => is_barrier(each) or each is "ol" | "ul")
  } else if heading_level(name) is not none {
    close(open, each => heading_level(each) is not none, is_barrier)
  } else if is_block(name) {
    close(open, each => each == name, is_barrier)
  } else {
    close(open, each => each == name, each => is_barrier(each) or is_block(each))
  }
}
