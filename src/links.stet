// Finds the runbook that a relative address names. No file is opened because of a link.
import ./page { Page }

// `real_path` is the whole path with symbolic links resolved, if the file has one.
pub data Location { name: Text, real_path: Text? = none }

// The position of the runbook that's at each path.
pub type Site {
  by_name: Map<List<Text>, Size> = Map(),
  by_real_path: Map<List<Text>, Size> = Map(),
}

pub fn Site.new() -> Site { Site {} }

pub fn Site.add(edit self, location: Location, runbook: Size) {
  _ = @by_name.get_or_insert(path_names(location.name), runbook)
  if location.real_path is some(path) { _ = @by_real_path.get_or_insert(path_names(path), runbook) }
}

// A page's links that have a path, and lead to a runbook that's being checked.
pub data Links {
  targets: Map<Text, Size> = Map(),
  to_folders: Set<Text> = Set(),  // those that get there as a folder's index.html
}

pub fn Site.links_of(self, page: Page, from: Location) -> Links {
  var links = Links {}
  for block in page.blocks {
    for span in block.spans {
      link = span.link else continue
      path = path_of(link)
      if path.is_empty() or path.starts_with("/") or path.has(':') { continue }
      relative = path.percent_decode() else continue
      if @find(from, relative) is some(runbook) {
        links.targets[link] = runbook
      } else if @find(from, "{relative.trim_suffix("/")}/index.html") is some(runbook) {
        links.targets[link] = runbook
        links.to_folders.add(link)
      }
    }
  }

  links
}

// A link without its query and its anchor. If that's empty, it stays in its own page.
pub fn path_of(link: Str) -> Str { link.cut('#').0.cut('?').0 }

fn Site.find(self, from: Location, relative: Str) -> Size? {
  // The names that the files were given by come first, since a file may be a link to elsewhere.
  if @by_name.get(beside(from.name, relative)) is some(runbook) { return runbook }
  @by_real_path.get(beside(try from.real_path, relative))
}

// The names in a path that starts from the file's folder.
fn beside(file: Str, relative: Str) -> List<Text> {
  folder = if file.find_last('/') is some(slash) { file[..slash + 1] } else { "" }
  path_names("{folder}{relative}")
}

// Splits a path, and resolves its dots. An absolute one starts with "".
fn path_names(path: Str) -> List<Text> {
  var names = List<Text>()
  for name in path.split('/') {
    if name == "." or (name.is_empty() and not names.is_empty()) { continue }
    if name == ".." and names.last() is some(last) and last != ".." {
      _ = names.pop()
    } else {
      names.push(name)
    }
  }

  names
}
