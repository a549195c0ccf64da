// Gives the steps whose numbers are typed the blocks that a list's items would have, so that the
// rest of the program reads both in the same way.
import ./markers { Marker, has_words }
import ./page { Block, Number, Page, Span, Typed }

type Writer {
  blocks: List<Block> = [],
  open: List<Marker> = [],  // the typed steps that the next block is in, outermost first
}

pub fn find_steps(take page: Page) -> Page {
  var writer = Writer {}
  var places = List<List<Size>>()  // for each of the page's blocks, where each of its lines went
  for block in page.blocks {
    if block.kind is :heading(_) { writer.close_to(0) }
    if block.kind == :paragraph and block.is_plain {
      places.push(writer.add_paragraph(block))
    } else {
      places.push([writer.add(block)])
    }
  }

  writer.close_to(0)
  var anchors = Map<Text, Size>()
  for id, block in page.anchors {
    anchors[id] = if places.get(block) is some(lines) {
      lines[page.anchor_lines.get(id) else 0]
    } else {
      writer.blocks.size
    }
  }

  Page { ..page, blocks: writer.blocks, anchors, anchor_lines: Map() }
}

// Puts the block inside the open steps, and returns where it is.
fn Writer.add(edit self, take block: Block) -> Size {
  var depth = block.depth + @open.size

  // A typed step has its own code, unless the list just above it leads into that.
  if block.kind == :code and block.is_plain and not @open.is_empty() {
    last = @blocks[@blocks.size - 1]
    is_finished = last.kind != :code and last.text().last_bytes(1) is "." | "!" | "?"
    if is_finished or last.depth == @open.size { depth = @open.size }
  }

  @blocks.push(Block { ..block, depth })
  @blocks.size - 1
}

fn Writer.close_to(edit self, kept: Size) {
  if kept == @open.size { return }
  @open.truncate(kept)

  // Footnotes below a step are no part of it.
  for edit block in reverse @blocks {
    if block.kind != :footnote { break }
    block.depth = min(block.depth, kept)
  }
}

// Returns where each of its lines went.
fn Writer.add_paragraph(edit self, block: Block) -> List<Size> {
  lines = lines_of(block.spans)
  found = lines.map(line => if is_all_links(line) { none } else { markers.of_line(line) })
  var places = List<Size>()
  while places.size < lines.size {
    first = places.size
    end = first
      + 1
      + (found[first + 1..].find_where(each => each is not none) else lines.size - first - 1)
    spans = lines[first..end].flat_map(line => copy line)
    places.grow_to(end, @blocks.size)
    if found[first] is some(marker) {
      @close_to(0)
      @add_step(marker, spans)
    } else {
      _ = @add(Block { ..block, spans })
    }
  }

  places
}

// Splits a paragraph after each <br>.
fn lines_of(spans: [Span]) -> List<List<Span>> {
  var lines: List<List<Span>> = [[]]
  for span in spans {
    for text in span.text.split_inclusive('\n') {
      lines[lines.size - 1].push(Span { ..span, text })
      if text.ends_with("\n") { lines.push([]) }
    }
  }

  lines
}

// As an entry in the contents is.
fn is_all_links(spans: [Span]) -> Bool {
  spans.all(span => span.link is not none or not has_words(span))
}

// `spans` has the marker and the step's first words.
fn Writer.add_step(edit self, marker: Marker, spans: [Span]) {
  line = spans.first_where(has_words)?.line else panic("a marker has a number")
  number = Number {
    origin: :typed(Typed { marker: marker.numeral.text }),
    format: :decimal,
    ordinal: marker.numeral.ordinal,
  }

  @open.push(marker)
  _ = @add(Block { kind: :step(number), depth: 0, line })
  rest = marker.rest_of(spans)
  if rest.is_empty() { return }
  words_line = rest.first_where(span => not span.text.is_blank())?.line else line
  _ = @add(Block { kind: :paragraph, depth: 0, line: words_line, spans: rest })
}
