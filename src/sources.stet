// Finds the files that the command line stands for.
import cli
import io
import ./links { Location, Site }

// It's the same however a file is named. A missing one is kept, and is an error when it's read.
pub type Identity = file(device: Int, inode: Int) | missing(name: Text)

pub data Source { path: Path, location: Location, identity: Identity }

// Returns them in order, each as often as it's reached.
pub fn reach(named: [cli.File]) -> List<Source> {
  named.map(file => Source.of(file.path(), "{file}", io.stat(file.path())))
}

fn Source.of(take path: Path, name: Str, stat: io.Stat?) -> Source {
  identity: Identity = if stat is some(found) {
    :file(found.device, found.inode)
  } else {
    :missing(name)
  }

  // A pipe can be read, but has no path for a link to lead to.
  real_path: Text? = io.real_path(path) catch _ { none }
  Source { path, location: Location { name, real_path }, identity }
}

// Keeps each file only where it's first reached.
pub fn distinct(reached: [Source]) -> List<Source> {
  var kept = List<Source>(), seen = Set<Identity>()
  for source in reached {
    if seen.add(source.identity) { kept.push(source) }
  }

  kept
}

// A link leads to a runbook that's kept by any of the names that it was reached by.
pub fn site_of(reached: [Source], kept: [Source]) -> Site {
  var positions = Map<Identity, Size>(), site = Site.new()
  for at, source in kept { positions[source.identity] = at }
  for source in reached { site.add(source.location, positions[source.identity]) }
  site
}
