// Works out how an element's contents are read, from its tag, its style and the elements round it.
import ./navigation
import ./nesting
import ./page { Kind }
import ./style { Display, Marker, Style }
import ./tokens { StartTag }

// What ends where an element starts, and again where it ends.
pub type Edge = nothing | line_of_code | block | block_of_navigation

// What an element passes on to its contents.
pub data Context {
  edge: Edge = :nothing,  // this one is the element's own
  kind: Kind = :paragraph,
  depth: Size = 0,
  list: Size = 0,
  marker: Marker = :bullet,
  link: Text? = none,
  is_code: Bool = false,
  is_hidden: Bool = false,
  is_struck: Bool = false,
  is_line_number: Bool = false,
  is_navigation: Bool = false,
  is_in_table: Bool = false,
  holds_footnotes: Bool = false,   // it's on or in an element whose class says so
  is_footnote_list: Bool = false,  // the innermost list is in such an element
  footnote: Size? = none,          // the block of the footnote that it's in
}

pub fn Context.is_plain(self) -> Bool { @depth == 0 and not @is_in_table and not @holds_footnotes }

pub fn Context.is_read(self) -> Bool { not (@is_hidden or @is_struck or @is_line_number) }

pub fn Context.starts_footnote(self, tag: StartTag) -> Bool {
  tag.name == "li" and @is_footnote_list and @footnote is none
}

// The context of an element that starts in this one.
pub fn Context.inside(self, tag: StartTag, style: Style, is_line_number: Bool) -> Context {
  var inner = Context {
    ..self,
    edge: :nothing,
    marker: style.marker else @marker,
    is_code: @is_code or nesting.is_code(tag.name),
    is_hidden: @is_hidden or style.display == :hidden,
    is_struck: @is_struck or style.is_struck,
    is_line_number: @is_line_number or is_line_number,
    // A footnote is read as usual, even in a footer.
    is_navigation: not @starts_footnote(tag) and (@is_navigation or navigation.is_marked(tag)),
    holds_footnotes: @holds_footnotes or tag.has_class(name => name is "footnote" | "footnotes"),
  }

  if not inner.is_hidden and not inner.is_line_number {
    inner.edge = edge_of(tag.name, style.display, inner)
  }

  inner
}

fn edge_of(name: Str, display: Display, context: Context) -> Edge {
  if context.is_navigation {
    return if nesting.is_block(name) { :block_of_navigation } else { :nothing }
  }

  if nesting.is_block(name) and not (context.is_code and name is "div" | "p") { return :block }
  if context.is_code and display is :block | :list_item { :line_of_code } else { :nothing }
}

// A menu's list doesn't put its contents inside a step.
pub fn Context.enter_list(edit self, list: Size) {
  @list = list
  if @holds_footnotes or not @is_navigation { @depth += 1 }
  @is_footnote_list = @holds_footnotes
}
