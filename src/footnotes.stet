// Moves each footnote to the places that cite it.
import unicode
import ./destinations { Runbook, Spot }
import ./page { Citation, Span }
import ./words

// Afterwards no link leads to a footnote, and only those that aren't cited have text of their own.
pub fn cite(runbooks: [Runbook]) -> List<Runbook> {
  // No runbook and no block is lost on the way to the check.
  claim result.size == runbooks.size and every index, runbook in runbooks {
    result[index].file == runbook.file
      and result[index].outline.page.blocks.size == runbook.outline.page.blocks.size
  }

  var changed = copy runbooks, cited = Set<Spot>()
  if runbooks.all(runbook => runbook.outline.page.footnote_ids.is_empty()) { return changed }

  for index, runbook in runbooks {
    for at, block in runbook.outline.page.blocks {
      if block.kind == :footnote { continue }
      text = unlink(runbooks, index, block.spans)
      edit citing = changed[index].outline.page.blocks[at]
      citing.spans = text.spans
      for link in text.links {
        spans = footnote_text(runbooks, index, link, edit cited)
        citing.citations.push(Citation { at: link.at, spans })
      }
    }
  }

  for spot in cited {
    changed[spot.runbook].outline.page.blocks[spot.block].spans.clear()
  }

  changed
}

// A link to a footnote. `at` counts the letters before it.
type Link { footnote: Spot, at: Size, line: Size }

type Unlinked { spans: List<Span> = [], links: List<Link> = [] }

// Takes the links to footnotes out of some text in the runbook at `index`.
fn unlink(runbooks: [Runbook], index: Size, spans: [Span]) -> Unlinked {
  var text = Unlinked {}, letters = 0
  runs = spans.chunks_by(span => span.link)
  footnotes = runs.map(run => destinations.footnote_at(runbooks, index, try run[0].link))
  for at, run in runs {
    // As in ¹,².
    is_separator = footnotes.get(at - 1) is some(some(_))
      and footnotes.get(at + 1) is some(some(_))
      and text_of(run) == ","

    kept: List<Span> = if is_separator or (footnotes[at] is not none and is_marker(run)) {
      [Span { text: " ", line: run[0].line, is_code: run[0].is_code }]
    } else if footnotes[at] is not none {
      run.map(span => Span { ..span, link: none })
    } else {
      run
    }

    letters += kept.sum(span => span.text.chars.filter_map(words.as_seen).size)
    text.spans.append(kept)
    if footnotes[at] is some(footnote) {
      text.links.push(Link { footnote, at: letters, line: run[0].line })
    }
  }

  text
}

fn text_of(spans: [Span]) -> Text { spans.map(span => span.text).join("").trim() }

// Whether a link's text is only a sign such as 1, [a] or ↩, and so can't be a command or a host.
fn is_marker(link: [Span]) -> Bool {
  text = text_of(link).trim_chars(brackets)
  is_shown = link.any(span => span.source is not none)
  not is_shown and (text.size == 1 or not (text.has('.') or text.chars.any(unicode.is_letter)))
}

const brackets = ascii_set("[]().")

// The footnote's text, and then that of each one that it cites in turn, for a reader of the runbook
// at `index`.
fn footnote_text(
  runbooks: [Runbook],
  index: Size,
  link: Link,
  edit cited: Set<Spot>,
) -> List<Span> {
  var spans = List<Span>(), pending: List<Spot> = [link.footnote], seen = Set.of(pending)
  while pending.pop() is some(footnote) {
    cited.add(footnote)
    text = unlink(runbooks, footnote.runbook, without_ways_back(runbooks, footnote))
    for inner in reverse text.links {
      if seen.add(inner.footnote) { pending.push(inner.footnote) }
    }

    for span in text.spans {
      // Another runbook's lines and links would mean something else in this one.
      is_foreign = footnote.runbook != index
      spans.push(
        if is_foreign {
          Span { ..span, line: link.line, link: none, source: span.source else span.link }
        } else {
          span
        }
      )
    }

    spans.push(Span { text: "\n", line: link.line })
  }

  spans
}

// The footnote's spans, without its links back to where it's cited.
fn without_ways_back(runbooks: [Runbook], footnote: Spot) -> List<Span> {
  spans = runbooks[footnote.runbook].outline.page.blocks[footnote.block].spans
  spans.chunks_by(span => span.link).flat_map(run => {
    if text_of(run).starts_with("↩") and is_marker(run) { return [] }
    if not (run[0].link is some(link) and leads_back(runbooks, footnote, link)) { return copy run }

    // As code, "Return to step 2" is no phrase, but is still searched for commands and hosts.
    if is_marker(run) { [] } else { run.map(span => Span { ..span, is_code: true, link: none }) }
  })
}

fn leads_back(runbooks: [Runbook], footnote: Spot, link: Str) -> Bool {
  (spot, _) = destinations.anchor_at(runbooks, footnote.runbook, link) else return false
  block = runbooks[spot.runbook].outline.page.blocks.get(spot.block) else return false
  block.kind != :footnote and block.spans.any(span => {
    span.link is some(other) and destinations.footnote_at(runbooks, spot.runbook, other) == footnote
  })
}
