// Gives the steps whose numbers are typed the blocks that a list's items would have, so that the
// rest of the program reads both in the same way.
import ./markers { Marker, has_words }
import ./page { Block, Heading, NavigationBlock, Number, Page, Span, Typed }
import ./references { title_key }
import ./words

// `level` is that of its heading, if it has one. A "Step 1" inside step 2 is `typed` as 1, and its
// `path` is 2, 1.
type OpenStep { level: Int?, typed: List<Int>, path: List<Int> }

type Writer {
  blocks: List<Block> = [],
  open: List<OpenStep> = [],  // the typed steps that the next block is in, outermost first
}

pub fn find_steps(take page: Page) -> Page {
  var writer = Writer {}
  var places = List<List<Size>>()  // for each of the page's blocks, where each of its lines went
  var navigation = List<NavigationBlock>()
  for at in 0..=page.blocks.size {
    while page.navigation.get(navigation.size) is some(piece) and piece.before == at {
      depth = piece.block.depth + writer.open.size
      navigation.push(NavigationBlock {
        before: writer.blocks.size,
        block: Block { ..piece.block, depth },
      })
    }

    block = page.blocks.get(at) else break
    if block.kind is :heading(level) {
      places.push([writer.add_heading(page, at, level)])
    } else if block.kind == :paragraph and block.is_plain {
      places.push(writer.add_paragraph(block))
    } else {
      places.push([writer.add(block)])
    }
  }

  writer.close_to(0)
  var anchors = Map<Text, Size>()
  for id, block in page.anchors {
    anchors[id] = if page.heading_ids.has(id) and writer.leads_elsewhere(places[block - 1][0]) {
      places[block - 1][0]
    } else if places.get(block) is some(lines) {
      lines[page.anchor_lines.get(id) else 0]
    } else {
      writer.blocks.size
    }
  }

  Page { ..page, blocks: writer.blocks, navigation, anchors, anchor_lines: Map() }
}

// Whether a link to the heading means more than one to the block after it would.
fn Writer.leads_elsewhere(self, heading: Size) -> Bool {
  has_subsection = @blocks[heading].kind is :heading(level)
    and @blocks.get(heading + 1)?.kind is some(:heading(next))
    and next > level
  has_subsection
    or @blocks[heading].kind is :step(_)
    or markers.of_phase(@blocks[heading].spans) is not none
}

// Puts the block inside the open steps, and returns where it is.
fn Writer.add(edit self, take block: Block) -> Size {
  var depth = block.depth + @open.size

  // A typed step has its own code, unless the list just above it leads into that.
  if block.kind == :code and block.is_plain and not @open.is_empty() {
    last = @blocks[@blocks.size - 1]
    is_finished = last.kind != :code and last.text().last_bytes(1) is "." | "!" | "?"
    if is_finished or last.depth == @open.size { depth = @open.size }
  }

  @blocks.push(Block { ..block, depth })
  @blocks.size - 1
}

fn Writer.close_to(edit self, kept: Size) {
  if kept == @open.size { return }
  @open.truncate(kept)

  // Footnotes below a step are no part of it.
  for edit block in reverse @blocks {
    if block.kind != :footnote { break }
    block.depth = min(block.depth, kept)
  }
}

// Ends the steps that don't last past a heading of this level, or past a paragraph step.
fn Writer.close_for(edit self, level: Int?) {
  around = @open.find_last_where(step => step.level is some(own) and own < (level else own + 1))
  @close_to(if around is some(at) { at + 1 } else { 0 })
}

// Returns where it went.
fn Writer.add_heading(edit self, page: Page, at: Size, level: Int) -> Size {
  block = page.blocks[at]
  place = @blocks.size
  spans = without_permalinks(page, at)
  if block.is_plain
      and not is_contents_entry(page, at)
      and markers.of_heading(spans) is some(marker) {
    titles = [spans, marker.rest_of(spans)].map(title => title_key(words.split(title)))
    @add_step(marker, spans, Heading { level, titles: titles.filter(key => not key.is_empty()) })
  } else {
    @close_for(level)
    _ = @add(Block {
      ..block,
      kind: if @open.is_empty() { block.kind } else { :inner_heading(level) },
    })
  }

  place
}

fn linked_block(page: Page, span: Span) -> Size? { page.anchors[try page.anchor_id(try span.link)] }

// A step's own heading may be all one link too, but that leads to itself or back to the contents.
fn is_contents_entry(page: Page, heading: Size) -> Bool {
  spans = page.blocks[heading].spans
  is_all_links(spans)
    and spans.any(span => has_words(span) and linked_block(page, span) is some(to) and to > heading)
}

// The heading's spans, where the links that are only for finding one's way aren't routes. Their
// addresses may still name a host.
fn without_permalinks(page: Page, heading: Size) -> List<Span> {
  spans = page.blocks[heading].spans
  opening = spans.first_where(has_words)?.link
  spans.map(span => {
    is_permalink = linked_block(page, span) is some(to)
      and (to == heading or (to < heading and span.link == opening))
    if not is_permalink { return span }
    text = if has_words(span) { span.text } else { " " }
    Span { ..span, text, link: none, source: span.source else span.link }
  })
}

// Returns where each of its lines went.
fn Writer.add_paragraph(edit self, block: Block) -> List<Size> {
  lines = lines_of(block.spans)
  found = lines.map(line => if is_all_links(line) { none } else { markers.of_line(line) })
  var places = List<Size>()
  while places.size < lines.size {
    first = places.size
    end = first
      + 1
      + (found[first + 1..].find_where(each => each is not none) else lines.size - first - 1)
    spans = lines[first..end].flat_map(line => copy line)
    places.grow_to(end, @blocks.size)
    if found[first] is some(marker) {
      @add_step(marker, spans, none)
    } else {
      _ = @add(Block { ..block, spans })
    }
  }

  places
}

// Splits a paragraph after each <br>.
fn lines_of(spans: [Span]) -> List<List<Span>> {
  var lines: List<List<Span>> = [[]]
  for span in spans {
    for text in span.text.split_inclusive('\n') {
      lines[lines.size - 1].push(Span { ..span, text })
      if text.ends_with("\n") { lines.push([]) }
    }
  }

  lines
}

// As an entry in the contents is.
fn is_all_links(spans: [Span]) -> Bool {
  spans.all(span => span.link is not none or not has_words(span))
}

// Ends the steps that this one isn't in, and returns its number.
fn Writer.open_step(edit self, marker: Marker, take heading: Heading?) -> Number {
  typed = marker.numerals.map(numeral => numeral.ordinal)
  outer = typed[..typed.size - 1]
  parent = @open.find_last_where(step => step.path == outer)
    else @open.find_last_where(step => step.typed == outer)
  if parent is some(at) { @close_to(at + 1) } else { @close_for(heading?.level) }

  own = marker.numerals[outer.size]
  is_stray = parent is none and not outer.is_empty()
  path = if not is_stray and @open.last() is some(step) { step.path + [own.ordinal] } else { typed }
  @open.push(OpenStep { level: heading?.level, typed, path })
  written = if is_stray {
    Typed { marker: marker.numerals.map(numeral => numeral.text).join("."), outer, heading }
  } else {
    Typed { marker: own.text, heading }
  }

  Number { origin: :typed(written), format: own.format, ordinal: own.ordinal }
}

// `spans` has the marker and the step's first words.
fn Writer.add_step(edit self, marker: Marker, spans: [Span], take heading: Heading?) {
  line = spans.first_where(has_words)?.line else panic("a marker has a number")
  number = @open_step(marker, heading)
  _ = @add(Block { kind: :step(number), depth: 0, line })
  rest = marker.rest_of(spans)
  if rest.is_empty() { return }
  words_line = rest.first_where(span => not span.text.is_blank())?.line else line
  _ = @add(Block { kind: :paragraph, depth: 0, line: words_line, spans: rest })
}
