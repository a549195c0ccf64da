// runbook-check [--hosts FILE] [--pairs FILE] [--steps] RUNBOOK...
//
// Exits with 0 if it finds no problems, with 1 if it finds some, and with 2 if it couldn't check.
import cli
import io
import system
import extra/mime
import ./destinations { Runbook }
import ./flow { Flow }
import ./footnotes
import ./hosts { Hosts }
import ./links { Site }
import ./lists
import ./pairs { Pairs }
import ./problems
import ./outline { Outline }
import ./page { Page }
import ./report
import ./sources { Source }
import ./tokens { HtmlParser }

// Checks the routes through runbooks that were exported as HTML.
data Options {
  runbooks: Files,   // a page, or a folder of them
  hosts: cli.File?,  // the host list, as NAME active or NAME retired on each line
  pairs: cli.File?,  // commands that undo each other, as PAUSE => UNDO on each line
  steps: Bool,       // only list the steps, with the numbers that a browser shows
}

type Files = List<cli.File> where it.size > 0

Options is cli.Cli {
  runbooks as "RUNBOOK", hosts as "--hosts FILE", pairs as "--pairs FILE"
}

// The runbooks couldn't be checked.
type Failure { message: Text }

fn warn(message: Str) { io.print_error("runbook-check: warning: {message}") }

fn read_list<T: Owned>(file: cli.File, parse: fn(Str) -> T fails lists.InvalidLine) -> T {
  source = io.read_text(file.path()) catch e { fail Failure { message: e.unquoted() } }
  parse(source) catch e { fail Failure { message: "{file}:{e.line}: {e.reason}" } }
}

fn read_runbook(source: Source, site: Site) -> Runbook {
  claim if succeeds { result.file == source.location.name }

  file = source.location.name
  bytes = io.read(source.path) catch e { fail Failure { message: e.unquoted() } }
  html = mime.decode_web_page_strict(bytes, "text/html") catch _ {
    fail Failure {
      message: "{file}: it isn't valid in the encoding that it declares, or else in UTF-8",
    }
  }

  tokens = HtmlParser.tokenize(html) catch e {
    fail Failure { message: "{file}: html.parser can't read it: {e.message}" }
  }

  outline = Outline.of(Page.of(tokens))
  if outline.steps.is_empty() { warn("{file}: it has no numbered steps") }
  if outline.page.uncertain_line is some(line) {
    warn(
      "{file}:{line}: this list has CSS that isn't understood, so a browser may number it differently"
    )
  }

  found = site.links_of(outline.page, source.location)
  Runbook.of(file, outline, found)
}

fn print(text: Str) {
  io.write_stdout(text) catch e { fail Failure { message: "the output is incomplete: {e}" } }
}

// Prints the report, and returns the exit code.
fn check_runbooks(written: [Runbook], pairs: Pairs, hosts: Hosts) -> u8 {
  spec cited = footnotes.cite(written)
  claim if succeeds {
    Flow.of(cited, pairs) returns whole_flow
      and io.printed()
        == report.list_problems(cited, whole_flow, problems.find(cited, whole_flow, hosts)).bytes
  }

  claim if succeeds {
    Flow.of(cited, pairs) returns whole_flow
      and result == if problems.find(cited, whole_flow, hosts).size == 0 { 0 } else { 1 }
  }

  // Nothing is reported unless every repeat was followed.
  claim before print(_) { Flow.of returned _ }

  runbooks = footnotes.cite(written)
  flow = Flow.of(runbooks, pairs) catch _ {
    fail Failure { message: "there are too many repeats inside one another to follow them all" }
  }

  if flow.has_open_skips {
    warn("there are too many skips to keep track of, so every reader is taken to know of them all")
  }

  found = problems.find(runbooks, flow, hosts)
  print(report.list_problems(runbooks, flow, found))
  if found.is_empty() { 0 } else { 1 }
}

fn run(options: Options) -> u8 {
  // A file that couldn't be read or understood is never passed.
  claim if succeeds {
    io.read never failed
      and io.read_text never failed
      and mime.decode_web_page_strict never failed
      and HtmlParser.tokenize never failed
      and Hosts.parse never failed
      and Pairs.parse never failed
      and read_runbook never failed
      and read_list never failed
  }

  // Every runbook that's reached is checked once, against the lists that were read.
  claim before check_runbooks(checked, _, _) {
    last sources.reach(named) returned found
      and identical(named, options.runbooks[..])
      and checked.size == sources.distinct(found).size
      and every at, source in sources.distinct(found) { checked[at].file == source.location.name }
      and every read_runbook returned runbook {
        any each in checked { identical(each, runbook) }
      }
  }

  claim before check_runbooks(_, declared, listed) {
    (options.pairs is none or any read_list<Pairs> returned parsed { identical(parsed, declared) })
      and (options.hosts is none
        or any read_list<Hosts> returned parsed { identical(parsed, listed) })
  }

  claim if succeeds and not options.steps { last check_runbooks returned code and code == result }

  hosts = if options.hosts is some(file) { read_list(file, Hosts.parse) } else { Hosts.new() }
  pairs = if options.pairs is some(file) { read_list(file, Pairs.parse) } else { Pairs.new() }
  reached = sources.reach(options.runbooks) catch e {
    fail Failure {
      message: match e {
        io.Error(error) => error.unquoted()
        sources.NoPages(empty) => "{empty.folder}: it has no .html or .htm pages"
      },
    }
  }

  kept = sources.distinct(reached)
  site = sources.site_of(reached, kept)
  var runbooks = List<Runbook>()
  for at, source in kept {
    invariant runbooks.size == at
      and every done in 0..at { runbooks[done].file == kept[done].location.name }

    runbooks.push(read_runbook(source, site))
  }

  // An export that lost its lists mustn't pass as clean.
  if runbooks.all(runbook => runbook.outline.steps.is_empty()) {
    fail Failure { message: "there are no numbered steps to check" }
  }

  if options.steps {
    print(report.list_steps(runbooks))
    return 0
  }

  check_runbooks(runbooks, pairs, hosts)
}

fn main() -> u8 {
  // Nothing in a runbook is ever run, and none of its links is fetched.
  claim never uses programs
  claim never uses network

  // The exit code is the check's, or 2 if it couldn't be made.
  claim after cli.read(_, _, _, _, _) returned _ { run called }
  claim every run returned code { result == code }
  claim if run failed _ { result == 2 }

  options = cli.read<Options>("runbook-check") catch e { return cli.report(e) }
  run(options) catch failure {
    io.report(2, "runbook-check: {system.unquoted_line(failure.message)}")
  }
}
