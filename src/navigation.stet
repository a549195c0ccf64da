// A site's menus, breadcrumbs and footers. They're kept out of a page until its steps have been
// found, so that they can't come between things that belong together.
import ./conditions { Instruction }
import ./page { Block, Page }
import ./references { Reference }
import ./tokens { StartTag }

pub fn is_marked(tag: StartTag) -> Bool {
  tag.name is "nav" | "footer"
    or (tag.get("role") else "").lower_ascii().words().has("navigation")
    or tag.has_class(name => name is "breadcrumb" | "breadcrumbs")
    or tag.get("id") is some("breadcrumb" | "breadcrumbs")
}

// Puts the page's navigation among its blocks, where it ends no step and no anchor leads to it.
pub fn put_back(take page: Page) -> Page {
  if page.navigation.is_empty() { return page }

  var blocks = List<Block>(), places = List<Size>()
  by_place = page.navigation.group_by(piece => piece.before)
  for at in 0..=page.blocks.size {
    next: read Block? = page.blocks.get(at)
    least_depth = (next?.depth else 0) - if next?.kind is some(:step(_)) { 1 } else { 0 }
    for piece in by_place.get(at) else [] {
      blocks.push(Block { ..piece.block, depth: max(piece.block.depth, least_depth) })
    }

    places.push(blocks.size)
    if next is some(block) { blocks.push(block) }
  }

  var anchors = copy page.anchors
  for _, edit block in anchors { block = places[block] }
  Page { ..page, blocks, anchors, navigation: [] }
}

// What's left of an instruction in navigation. A link still has to lead somewhere, whatever its
// words say, and a pause still counts.
pub fn disarmed(instruction: Instruction) -> List<Instruction> {
  match instruction.action {
    :stop => []
    :run(command) => if command.is_undo { [] } else { [instruction] }
    :refer(_, reference) => {
      var links = reference.links.map(each => each.1)
      if reference.place is :link(link) | :within_link(link) { _ = links.push_unique(link) }
      links.map(link => Instruction {
        ..instruction,
        action: :refer(:mention, Reference { place: :link(link), end: reference.end }),
      })
    }
  }
}
