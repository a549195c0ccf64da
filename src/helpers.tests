import ./destinations { Runbook }
import ./flow { Flow }
import ./footnotes
import ./hosts { Hosts }
import ./links { Location, Site }
import ./outline { Outline }
import ./page { Page }
import ./pairs { Pairs }
import ./problems
import ./report
import ./tokens { HtmlParser }
import ./words { Word }

pub fn read_outline(source: Str) -> Outline { Outline.of(Page.of(HtmlParser.tokenize(source))) }

// Reads one or two pages, which are named a.html and b.html.
pub fn read_runbooks(sources: [Str]) -> List<Runbook> {
  locations = ["a.html", "b.html"].first_items(sources.size).map(name => Location { name })
  var site = Site.new()
  for at, location in locations { site.add(location, at) }
  List.filled_by(sources.size, at => {
    outline = read_outline(sources[at])
    found = site.links_of(outline.page, locations[at])
    Runbook.of(locations[at].name, outline, found)
  })
}

// The words of the page's first block, with any typed number.
pub fn read_words(source: Str) -> List<Word> {
  words.split(Page.of(HtmlParser.tokenize(source)).blocks[0].spans)
}

const pause_pair = `pause {name} => resume {name}`

// Checks one or two pages as main does, and returns the report's lines.
pub fn whole_report(
  sources: [Str],
  pairs: Str = pause_pair,
  hosts: Str = "db1 retired",
) -> List<Text> {
  runbooks = footnotes.cite(read_runbooks(sources))
  built = Flow.of(runbooks, Pairs.parse(pairs))
  found = problems.find(runbooks, built, Hosts.parse(hosts))
  report.list_problems(runbooks, built, found).lines().map(line => "{line}")
}

fn without_totals(lines: [Text]) -> List<Text> { lines[..lines.size - 1] }

// The problems in one or two pages.
pub fn check_linked(sources: [Str]) -> List<Text> { without_totals(whole_report(sources)) }

// The problems in a page named a.html.
pub fn check_page(source: Str) -> List<Text> { check_linked([source]) }

// The problems in a procedure named A, which has each of these steps on a line of its own.
pub fn check_steps(steps: [Str], pairs: Str = pause_pair) -> List<Text> {
  source = "<h1>A</h1><ol>{steps.map(step => "<li>{step}").join("\n")}</ol>"
  without_totals(whole_report([source], pairs, hosts: "db1 retired db7"))
}

// How many times a pause is reported as still in effect.
pub fn count_paused(lines: [Text]) -> Size { lines.count(line => line.contains("still paused")) }

// A step that pauses, and the command that undoes it.
pub const pause = "Run <code>pause a</code>."
pub const resume = "<code>resume a</code>"
