// A page as its reader sees it: a flat list of headings, step numbers and paragraphs.
import html
import html/appearance
import ./contexts { Context }
import ./line_numbers
import ./nesting
import ./numbering { Counting, Format }
import ./style { Sheet, Style }
import ./tokens { Characters, StartTag, Token }
import ./writers { Content, NavigationWriter, TextWriter }

// Text from one line of the source. A line break in it is one that the reader sees.
// `source` is the address of a picture or a frame that's there.
pub data Span {
  text: Text,
  line: Size,
  is_code: Bool = false,
  link: Text? = none,
  source: Text? = none,
}

// The heading that a step was typed in. `titles` has its keys, with the number and without it.
pub data Heading { level: Int, titles: List<Text> }

// A number that's part of the page's text. typed.stet finds those. A "Step 3.1" that's in no step 3
// is a stray. Its marker is all of "3.1", and `outer` has the 3.
pub data Typed { marker: Text, outer: List<Int> = [], heading: Heading? = none }

// `list` tells one list on the page from another.
pub type Origin = list(Size) | typed(Typed)

pub data Number { origin: Origin, format: Format, ordinal: Int }

pub fn Number.heading(self) -> Heading? {
  if @origin is :typed(typed) { typed.heading } else { none }
}

// It has more than the ordinal only for a stray.
pub fn Number.parts(self) -> List<Int> {
  if @origin is :typed(typed) { typed.outer + [@ordinal] } else { [@ordinal] }
}

pub fn Number.is_stray(self) -> Bool { @origin is :typed(typed) and not typed.outer.is_empty() }

pub fn Number.marker(self) -> Text {
  if @origin is :typed(typed) { typed.marker } else { @format.marker(@ordinal) }
}

// A step has no text of its own. That's in the blocks that follow it. A footnote is one block,
// with a line break between its paragraphs.
pub type Kind =
  | heading(Int)
  | inner_heading(Int)  // it's inside a typed step, so it starts no procedure
  | step(Number)
  | paragraph
  | bullet
  | row
  | code
  | footnote
  | navigation

// The text of a footnote that a block cites. `at` counts the block's letters that come before it.
pub data Citation { at: Size, spans: List<Span> }

// `depth` counts the lists and typed steps that the block is in. footnotes.stet fills in the
// citations.
pub data Block {
  kind: Kind,
  depth: Size,
  line: Size,
  spans: List<Span> = [],
  citations: List<Citation> = [],
  is_plain: Bool = false,  // its text is outside lists, tables and footnotes
}

// Some navigation, and the block that it comes before.
pub data NavigationBlock { before: Size, block: Block }

pub data Page {
  blocks: List<Block> = [],
  navigation: List<NavigationBlock> = [],  // until navigation.stet puts it among the blocks
  anchors: Map<Text, Size> = Map(),  // the block for each id, or the number of blocks for the end
  anchor_lines: Map<Text, Size> = Map(),  // how many <br>s are above an id in its paragraph
  heading_ids: Set<Text> = Set(),  // the ids that are just after a heading, but stand for it
  uncertain_line: Size? = none,  // the first list whose numbers may not be the browser's
  footnote_ids: Set<Text> = Set(),  // the ids that are on or in an element for footnotes
}

// `blocks` has each item's block, or none for an item that's counted but shows no number.
type OpenList { counting: Counting = Counting {}, blocks: List<Size?> = [] }

type Reader {
  sheet: Sheet,
  page: Page = Page {},  // all but its blocks, which the writers have until the end
  text: TextWriter = TextWriter.new(),
  navigation: NavigationWriter = NavigationWriter.new(),
  open: List<StartTag> = [],
  contexts: List<Context> = [Context {}],  // the page's, and then one for each open element
  lists: List<OpenList> = [OpenList {}],   // the first is for items that are in no list
}

pub fn Page.of(tokens: [Token]) -> Page {
  var reader = Reader { sheet: style_sheet(tokens) }

  // A browser has one of each of these, whether or not the page writes them.
  for name in ["html", "body"] { reader.start(first_tag(tokens, name)) }
  numbers = line_numbers.find(tokens)
  for at, token in tokens {
    match token {
      :start(tag) => if tag.name is not "html" | "head" | "body" {
        reader.start(tag, is_line_number: numbers.has(at))
      }
      :end(tag) => reader.close_to(nesting.open_after_end(reader.open, tag.name))
      :characters(characters) => reader.add_characters(characters)
    }
  }

  reader.close_to(0)
  reader.text.place_waiting()
  for list in reader.lists {
    for at, ordinal in list.counting.ordinals() {
      block = list.blocks[at] else continue
      if edit reader.text.blocks[block].kind is :step(number) { number.ordinal = ordinal }
    }
  }

  Page { ..take reader.page, blocks: take reader.text.blocks, navigation: reader.navigation.blocks }
}

fn first_tag(tokens: [Token], name: Str) -> StartTag {
  for token in tokens {
    if token is :start(tag) and tag.name == name { return tag }
  }

  StartTag { name, attributes: [], line: 1 }
}

// A `<style>` applies to the whole page, wherever it is, unless that's in a template.
fn style_sheet(tokens: [Token]) -> Sheet {
  var sheet = Sheet.new(), open_templates = 0
  for at, token in tokens {
    if token is :start(opened) and opened.name == "template" { open_templates += 1 }
    if token is :end(closed) and closed.name == "template" and open_templates > 0 {
      open_templates -= 1
    }

    if token is :start(tag)
        and tag.name == "style"
        and open_templates == 0
        and tokens.get(at + 1) is some(:characters(css)) {
      sheet.add(css.text, tag.get("media") else "")
    }
  }

  sheet
}

fn Reader.context(self) -> read Context { @contexts[@contexts.size - 1] }

fn Reader.write(edit self, content: Content, line: Size, context: Context) {
  if not context.is_read() { return }
  if context.is_navigation {
    @navigation.add(content, line, context, before: @text.blocks.size)
  } else {
    @text.add(content, line, context)
  }
}

// Whether a step's text may start or end with the element.
fn bounds_step(tag: StartTag, context: Context) -> Bool {
  tag.name is "ol" | "li" and not context.is_navigation
}

fn Reader.close_to(edit self, kept: Size) {
  for at in reverse kept..@open.size {
    if @open[at].name == "a" { @end_link(@open[at].line, copy @contexts[at + 1]) }
    if bounds_step(@open[at], @contexts[at + 1]) { @text.place_waiting() }
  }

  for context in @contexts[kept + 1..] {
    @text.leave(context.edge)
    @navigation.cross(context.edge)
  }

  @open.truncate(kept)
  @contexts.truncate(kept + 1)
}

// A browser ignores a number that doesn't fit in 32 bits.
fn integer_attribute(tag: StartTag, name: Str) -> i32? {
  i32.of(try appearance.parse_integer(try tag.get(name)))
}

fn Reader.start(edit self, tag: StartTag, is_line_number: Bool = false) {
  @close_to(nesting.open_before_start(@open, tag.name))
  @open.push(tag)
  style = @sheet.style_of(@open)
  var context = @context().inside(tag, style, is_line_number)
  if context.is_navigation and not @context().is_navigation { @start_navigation(tag.line, context) }
  if not context.is_hidden {
    // A line's number isn't read, though a link may lead to it.
    if context.is_line_number {
      @add_anchors(tag, context)
    } else {
      @show(tag, style, edit context)
    }
  }

  if html.is_void(tag.name) { _ = @open.pop() } else { @contexts.push(context) }
}

// It keeps the words on either side apart, but doesn't end their sentence.
fn Reader.start_navigation(edit self, line: Size, context: Context) {
  if context.is_read() { @text.add(:filler(" "), line, context) }
  @navigation.end_block()
}

// Starts an element that's displayed.
fn Reader.show(edit self, tag: StartTag, style: Style, edit context: Context) {
  @text.enter(context.edge)
  @navigation.cross(context.edge)
  if bounds_step(tag, context) { @text.place_waiting() }
  @add_anchors(tag, context)
  @enter(tag, edit context)
  if context.starts_footnote(tag) {
    context.footnote =
      @text.add_block(Block { kind: :footnote, depth: context.depth - 1, line: tag.line })
  }

  if context.is_footnote_list { return }

  is_item = style.display == :list_item or (tag.name == "li" and style.uses_counters)
  if is_item { @count_item(tag, edit context) }

  // Navigation has no steps, so its numbers don't matter.
  if context.is_navigation { return }
  if is_item and @format_of(style, context) is some(format) { @add_step(tag, format, edit context) }
  if @has_unclear_number(tag, style, context) {
    @page.uncertain_line = @page.uncertain_line else tag.line
  }
}

fn Reader.add_anchors(edit self, tag: StartTag, context: Context) {
  // A link to a place in navigation leads to the text that comes after it.
  is_in_block = @text.is_open and not context.is_navigation
  block = context.footnote else (@text.blocks.size - if is_in_block { 1 } else { 0 })
  for written in [tag.get("id"), if tag.name == "a" { tag.get("name") } else { none }] {
    id = written else continue
    if @page.anchors.has(id) { continue }
    @page.anchors[id] = block
    if is_in_block and @text.blocks[block].kind == :paragraph and @text.blocks[block].is_plain {
      @page.anchor_lines[id] = @text.breaks
    }

    if @is_after_heading(tag, id) { @page.heading_ids.add(id) }
    if context.holds_footnotes { @page.footnote_ids.add(id) }
  }
}

// GitHub puts a heading in a <div>, and then a link that has the heading's id.
fn Reader.is_after_heading(self, tag: StartTag, id: Str) -> Bool {
  id.starts_with("user-content-")
    and tag.get("href") is not none
    and @open.get(@open.size - 2)?.name == "div"
    and not @text.is_open
    and @text.blocks.last()?.kind is some(:heading(_))
}

fn Reader.enter(edit self, tag: StartTag, edit context: Context) {
  match tag.name {
    "ol" | "ul" | "menu" => {
      var list = OpenList {}
      if tag.name == "ol" {
        list.counting.start = integer_attribute(tag, "start")
        list.counting.is_reversed = tag.get("reversed") is not none
      }

      context.enter_list(@lists.size)
      @lists.push(list)
    }
    "pre" => context.kind = :code
    "a" => context.link = tag.get("href")?.trim()
    "img" | "frame" => @add_picture(tag, context)
    "iframe" => {
      @add_picture(tag, context)
      context.is_hidden = true  // Its contents are only for browsers that have no frames.
    }
    "table" => context.is_in_table = true
    "tr" => context.kind = :row
    "td" | "th" => @write(:filler(" : "), tag.line, Context { ..context, is_code: false })
    "br" => @write(:filler("\n"), tag.line, context)
    else => if nesting.heading_level(tag.name) is some(level) and context.depth == 0 {
      context.kind = :heading(level)
    }
  }
}

fn Reader.add_picture(edit self, tag: StartTag, context: Context) {
  source = tag.get("src")?.trim() else return
  if source.first_bytes(5).equals_no_case_ascii("data:") { return }
  @write(:picture(source), tag.line, context)
}

fn Reader.end_link(edit self, line: Size, context: Context) {
  if context.link is some(link) { @write(:end_of_link(link), line, context) }
}

// Every item takes a number, but it's read as a bullet unless it's then made a step.
fn Reader.count_item(edit self, tag: StartTag, edit context: Context) {
  edit list = @lists[context.list]
  list.counting.values.push(integer_attribute(tag, "value"))
  list.blocks.push(none)
  context.kind = :bullet
}

fn Reader.is_in_numbered_list(self) -> Bool { @open.any(each => each.name == "ol") }

// Returns none if the item shows no number. Where the page draws the markers itself, the list's own
// numbers are the best guess.
fn Reader.format_of(self, style: Style, context: Context) -> Format? {
  match context.marker {
    :number(format) => format
    :unknown if @is_in_numbered_list() => :decimal
    :blank if style.uses_counters => :decimal
    :unknown | :blank | :bullet => none
  }
}

// Whether CSS that isn't understood may change the numbers of this list or item.
fn Reader.has_unclear_number(self, tag: StartTag, style: Style, context: Context) -> Bool {
  (style.uses_counters or style.is_uncertain or context.marker == :unknown)
    and tag.name is "ol" | "li"
    and @is_in_numbered_list()
}

// Makes a step of the item that's just been counted.
fn Reader.add_step(edit self, tag: StartTag, format: Format, edit context: Context) {
  context.depth = max(context.depth, 1)
  context.kind = :paragraph

  // The ordinal is set at the end, since a reversed list's depends on the items still to come.
  number = Number { origin: :list(context.list), format, ordinal: 0 }
  edit items = @lists[context.list].blocks
  items[items.size - 1] =
    @text.add_block(Block { kind: :step(number), depth: context.depth, line: tag.line })
}

fn Reader.add_characters(edit self, characters: Characters) {
  context = copy @context()
  line_end = if context.kind == :code { "\n" } else { " " }
  lines = characters.text.split('\n').list()
  for at, line in lines {
    text = if at < lines.size - 1 { "{line}{line_end}" } else { "{line}" }
    if text.is_empty() { continue }
    @write(
      if line.is_blank() { :filler(text) } else { :words(text) },
      characters.line + at,
      context,
    )
  }
}

pub fn Block.heading_level(self) -> Int? {
  if @kind is :heading(level) | :inner_heading(level) { level } else { none }
}

// The block's text on one line.
pub fn Block.text(self) -> Text {
  @spans.map(span => span.text).join("").replace("\u{a0}", " ").words().list().join(" ")
}

// The first block that isn't navigation, or else the end of the page.
pub fn Page.top(self) -> Size {
  @blocks.find_where(block => block.kind != :navigation) else @blocks.size
}

// The last block before `end` that isn't navigation.
pub fn Page.block_before(self, end: Size) -> Size? {
  @blocks[..end].find_last_where(block => block.kind != :navigation)
}

// Returns the id of the anchor that the link names, if the link is to this page.
pub fn Page.anchor_id(self, link: Str) -> Text? {
  name = link.cut('#').1 else ""
  decoded = name.percent_decode() else name

  // GitHub puts a prefix on each id, and has a script take it off.
  ids: List<Text> = [name, decoded, "user-content-{decoded}"]
  ids.first_where(id => @anchors.has(id))
}
