import ./destinations { Runbook }
import ./flow { Flow }
import ./footnotes
import ./hosts { Hosts }
import ./links { Location, Site }
import ./outline { Outline }
import ./page { Page }
import ./pairs { Pairs }
import ./problems
import ./report
import ./tokens { HtmlParser }
import ./words { Word }

pub fn read_outline(source: Str) -> Outline { Outline.of(Page.of(HtmlParser.tokenize(source))) }

// Reads one or two pages, which are named a.html and b.html.
pub fn read_runbooks(sources: [Str]) -> List<Runbook> {
  locations = ["a.html", "b.html"].first_items(sources.size).map(name => Location { name })
  var site = Site.new()
  for at, location in locations { site.add(location, at) }
  List.filled_by(sources.size, at => {
    outline = read_outline(sources[at])
    found = site.links_of(outline.page, locations[at])
    Runbook.of(locations[at].name, outline, found)
  })
}

// The words of the page's first block, with any typed number.
pub fn read_words(source: Str) -> List<Word> {
  words.split(Page.of(HtmlParser.tokenize(source)).blocks[0].spans)
}

// Checks a page named a.html, and returns the report without its last line.
pub fn check_page(source: Str) -> List<Text> { check_linked([source]) }

// The same for one or two pages.
pub fn check_linked(sources: [Str]) -> List<Text> {
  runbooks = footnotes.cite(read_runbooks(sources))
  built = Flow.of(runbooks, Pairs.parse(`pause {name} => resume {name}`))
  found = problems.find(runbooks, built, Hosts.parse("db1 retired"))
  var lines = report.list_problems(runbooks, built, found).lines().map(line => "{line}")
  _ = lines.pop()
  lines
}
