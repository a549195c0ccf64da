// Finds the files that the command line stands for.
import cli
import io
import system
import ./links { Location, Site }

// It's the same however a file is named. A missing one is kept, and is an error when it's read.
pub type Identity = file(device: Int, inode: Int) | missing(name: Text)

pub data Source { path: Path, location: Location, identity: Identity }

pub data NoPages { folder: Text }

// Returns them in order, each as often as it's reached.
pub fn reach(named: [cli.File]) -> List<Source> {
  // No argument is left out. Each stands for something, and none of that is lost.
  claim if succeeds {
    every file in named {
      any sources_of(_, name) returned found {
        name == "{file}" and not found.is_empty() and every source in found {
          any each in result { identical(each, source) }
        }
      }
    }
  }

  // Nor is a folder that can't be listed passed over.
  claim if succeeds { sources_of never failed and io.list_names never failed }

  var reached = List<Source>()
  for file in named { reached.append(sources_of(file.path(), "{file}")) }
  reached
}

fn sources_of(path: Path, name: Str) -> List<Source> {
  stat = io.stat(path)
  if stat?.kind != :folder { return [Source.of(path, name, stat)] }
  pages = pages_in(path, name)
  if pages.is_empty() { fail NoPages { folder: name } }
  pages
}

fn pages_in(folder: Path, name: Str) -> List<Source> {
  prefix = if name.ends_with("/") { "{name}" } else { "{name}/" }
  var pages = List<Source>()
  for below in files_in(folder).filter(has_page_name).sorted_by(system.raw_name_bytes) {
    // A symbolic link counts as what it leads to. A broken one mustn't be passed over.
    path = inside(folder, below)
    stat = io.stat(path)
    if stat?.kind is none | some(:file) {
      // Odd characters are escaped, as they are in an argument.
      shown = system.unquoted_line("{prefix}{below}")
      pages.push(Source.of(path, "{shown}", stat))
    }
  }

  pages
}

// Returns their paths from the folder. Unlike io.walk, it never looks up a name that starts with a
// dot, so one that can't be read is passed over too.
fn files_in(folder: Path) -> List<Text> {
  var found = List<Text>(), pending = visible_names(folder)
  while pending.pop() is some(below) {
    path = inside(folder, below)
    if io.stat_no_follow(path)?.kind == :folder {
      pending.append(visible_names(path).map(name => "{below}/{name}"))
    } else {
      found.push(below)
    }
  }

  found
}

fn visible_names(folder: Path) -> List<Text> {
  io.list_names(folder).filter(name => not name.starts_with("."))
}

fn inside(folder: Path, below: Str) -> Path {
  folder.inside(below) else panic("a listing has only plain names")
}

fn has_page_name(path: Str) -> Bool {
  lower = path.lower_ascii()
  lower.ends_with(".html") or lower.ends_with(".htm")
}

fn Source.of(take path: Path, name: Str, stat: io.Stat?) -> Source {
  identity: Identity = if stat is some(found) {
    :file(found.device, found.inode)
  } else {
    :missing(name)
  }

  // A pipe can be read, but has no path for a link to lead to.
  real_path: Text? = io.real_path(path) catch _ { none }
  Source { path, location: Location { name, real_path }, identity }
}

// Keeps each file only where it's first reached.
pub fn distinct(reached: [Source]) -> List<Source> {
  // No file is there twice, and none is lost.
  claim every at, source in result {
    every before in 0..at { result[before].identity != source.identity }
  }

  claim every source in reached {
    any each in result { each.identity == source.identity }
  }

  var kept = List<Source>(), seen = Set<Identity>()
  for source in reached {
    if seen.add(source.identity) { kept.push(source) }
  }

  kept
}

// A link leads to a runbook that's kept by any of the names that it was reached by.
pub fn site_of(reached: [Source], kept: [Source]) -> Site {
  var positions = Map<Identity, Size>(), site = Site.new()
  for at, source in kept { positions[source.identity] = at }
  for source in reached { site.add(source.location, positions[source.identity]) }
  site
}
