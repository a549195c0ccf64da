// runbook-check RUNBOOK...
import cli
import io
import system
import extra/mime
import ./outline { Outline }
import ./page { Page }
import ./report
import ./tokens { HtmlParser }

// Lists the steps of runbooks that were exported as HTML.
data Options { runbooks: Files }

type Files = List<cli.File> where it.size > 0

Options is cli.Cli { runbooks as "RUNBOOK" }

// The runbooks couldn't be checked.
type Failure { message: Text }

fn warn(message: Str) { io.print_error("runbook-check: warning: {message}") }

fn read_runbook(file: cli.File) -> Outline {
  bytes = io.read(file.path()) catch e { fail Failure { message: e.unquoted() } }
  source = mime.decode_web_page_strict(bytes, "text/html") catch _ {
    fail Failure {
      message: "{file}: it isn't valid in the encoding that it declares, or else in UTF-8",
    }
  }

  tokens = HtmlParser.tokenize(source) catch e {
    fail Failure { message: "{file}: html.parser can't read it: {e.message}" }
  }

  outline = Outline.of(Page.of(tokens))
  if outline.steps.is_empty() { warn("{file}: it has no numbered steps") }
  if outline.page.uncertain_line is some(line) {
    warn(
      "{file}:{line}: this list has CSS that isn't understood, so a browser may number it differently"
    )
  }

  outline
}

fn run(options: Options) -> u8 {
  var output = ""
  for file in options.runbooks { output.add(report.list_steps("{file}", read_runbook(file))) }
  io.write_stdout(output) catch e { fail Failure { message: "the output is incomplete: {e}" } }
  0
}

fn main() -> u8 {
  options = cli.read<Options>("runbook-check") catch e { return cli.report(e) }
  run(options) catch failure {
    io.report(2, "runbook-check: {system.unquoted_line(failure.message)}")
  }
}
