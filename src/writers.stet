// Gathers what a page shows into blocks. Its own text and its navigation each have a writer.
import ./contexts { Context, Edge }
import ./page { Block, NavigationBlock, Span }

pub type Content =
  | words(Str)
  | filler(Str)       // such as a space, which can separate words but doesn't start a block
  | picture(Str)      // the address of a picture or a frame
  | end_of_link(Str)  // it may have had no words, and still name a host or cite a footnote

// Writes the page's own text.
pub type TextWriter {
  pub blocks: List<Block> = [],
  pub readonly is_open: Bool = false,  // whether more text goes into the last block
  pub readonly breaks: Size = 0,       // how many <br>s that block has
  is_between_lines: Bool = false,      // an element that's a line of code has just ended
  waiting: List<Span> = [],            // pictures and links with no words, which have no block yet
}

pub fn TextWriter.new() -> TextWriter { TextWriter {} }

pub fn TextWriter.add(edit self, content: Content, line: Size, context: Context) {
  match content {
    :words(text) => @add_text(text, line, context)
    :filler(text) => if @is_open and not (@is_between_lines and context.is_code) {
      @add_text(text, line, context)
    }
    :picture(source) => @add_wordless(Span { text: " ", line, source }, context)
    :end_of_link(link) => if not ends_in_link(@blocks.last(), link) {
      @add_wordless(Span { text: " ", line, link }, context)
    }
  }
}

fn TextWriter.add_text(edit self, text: Str, line: Size, context: Context) {
  if not @is_open { @open(line, context) }
  @is_between_lines = false
  if text == "\n" { @breaks += 1 }
  append_text(edit @blocks[@blocks.size - 1].spans, text, line, context)
}

// Starts a block of text, or the next paragraph of a footnote.
fn TextWriter.open(edit self, line: Size, context: Context) {
  @is_open = true
  if context.footnote is some(block) { return @blocks[block].spans.push(Span { text: "\n", line }) }

  // Markdown converters often close a list just before a step's code block.
  follows_list = context.kind == :code and @blocks.last() is some(last) and last.depth > 0
  depth = if follows_list { max(context.depth, 1) } else { context.depth }
  spans = replace(edit @waiting, [])
  @blocks.push(Block { kind: context.kind, depth, line, spans, is_plain: context.is_plain() })
  @breaks = 0
}

// It joins any text before it, since a block of its own would come between an "if" and its
// "otherwise". If there's none, it waits for the text after it.
fn TextWriter.add_wordless(edit self, take span: Span, context: Context) {
  if edit @blocks.last() is some(block)
      and block.kind is not :step(_)
      and (block.kind == :footnote) == (context.footnote is not none) {
    block.spans.push(Span { ..span, is_code: context.is_code })
  } else {
    @waiting.push(span)
  }
}

// Gives the waiting spans a block of their own, since their step has no text for them to join.
pub fn TextWriter.place_waiting(edit self) {
  line = @waiting.first()?.line else return
  depth = @blocks.last()?.depth else 0
  @blocks.push(Block { kind: :paragraph, depth, line, spans: replace(edit @waiting, []) })
}

// Adds the block that a step or a footnote starts with, and returns where it is.
pub fn TextWriter.add_block(edit self, take block: Block) -> Size {
  at = @blocks.size
  @blocks.push(block)
  @is_open = false
  at
}

// Crosses the edge at the start of an element.
pub fn TextWriter.enter(edit self, edge: Edge) {
  if edge is :block | :line_of_code { @is_between_lines = false }
  if edge == :block { @is_open = false }

  // A line that's empty so far isn't ended, since a browser shows no line for it.
  if edge == :line_of_code
      and @is_open
      and edit @blocks[@blocks.size - 1].spans.last() is some(last)
      and last.is_code
      and not last.text.ends_with("\n") {
    last.text.add("\n")
  }
}

// The same at its end.
pub fn TextWriter.leave(edit self, edge: Edge) {
  @enter(edge)
  if edge == :line_of_code { @is_between_lines = true }
}

pub type NavigationWriter {
  pub readonly blocks: List<NavigationBlock> = [],
  is_open: Bool = false,  // whether more goes into the last block
}

pub fn NavigationWriter.new() -> NavigationWriter { NavigationWriter {} }

// `before` is the next block of the page's own text.
pub fn NavigationWriter.add(
  edit self,
  content: Content,
  line: Size,
  context: Context,
  before: Size,
) {
  if content is :filler(_) and not @is_open { return }
  if content is :end_of_link(link) and ends_in_link(@blocks.last()?.block, link) { return }
  if not @is_open {
    block = Block { kind: :navigation, depth: context.depth, line }
    @blocks.push(NavigationBlock { before, block })
    @is_open = true
  }

  edit spans = @blocks[@blocks.size - 1].block.spans
  match content {
    :words(text) | :filler(text) => append_text(edit spans, text, line, context)
    :picture(source) => spans.push(Span { text: " ", line, source })
    :end_of_link(link) => spans.push(Span { text: " ", line, link })
  }
}

// Crosses the edge at either end of an element.
pub fn NavigationWriter.cross(edit self, edge: Edge) {
  if edge is :block | :block_of_navigation { @end_block() }
}

pub fn NavigationWriter.end_block(edit self) { @is_open = false }

// Whether the block's last span that isn't a picture has the link.
fn ends_in_link(block: read Block?, link: Str) -> Bool {
  block is some(last) and last.spans.last_where(span => span.source is none)?.link == link
}

// Markup such as syntax highlighting mustn't split a word.
fn append_text(edit spans: List<Span>, text: Str, line: Size, context: Context) {
  if spans.last() is some(last)
      and last.is_code == context.is_code
      and last.link == context.link
      and (last.line == line or not last.text[last.text.size - 1].is_space()) {
    spans[spans.size - 1].text.add(text)
  } else {
    spans.push(Span { text, line, is_code: context.is_code, link: context.link })
  }
}
