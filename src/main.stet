// ticketfinder SOURCE [TICKET]
//
// Exits with 0 for an answer, even an empty one, with 1 if part of the source couldn't be searched,
// and with 2 if there's no answer.
import cli
import io
import system
import ./ranking { Limit }
import ./report
import ./search { search }
import ./sources
import ./tickets { Ticket }

// The source is only read. It's never run or changed.
claim never uses files except [files.read]
claim never uses programs

// Ranks the functions most likely to lie behind a help desk ticket.
data Options {
  source: cli.File,  // the tool's folder, or one Python file
  ticket: Text?,     // the complaint, which is read from standard input if it's left out
  top: Limit = 5,    // how many functions to list
  tests: Bool,       // search test files too
}

Options is cli.Cli { source as "SOURCE", ticket as "TICKET", top as "-n --top" }

fn complain(message: Str) {
  io.print_error("ticketfinder: {system.unquoted_line(message)}")
}

fn report_skipped(skipped: sources.Skipped) { complain("skipped {skipped.path}: {skipped.why}") }

fn run(options: Options) -> u8 {
  // All that was skipped is named, even if there's no answer, and the exit code isn't 0.
  claim after sources.read returned source {
    every skipped in source.skipped { report_skipped(skipped) called }
  }

  claim if succeeds and result == 0 {
    any sources.read returned source { source.skipped.is_empty() }
  }

  found = sources.read(options.source.path(), options.tests)
  for skipped in found.skipped { report_skipped(skipped) }
  if found.codebase.files.is_empty() {
    complain("{options.source.text()} has no Python file that can be searched")
    if found.tests_left_out > 0 {
      complain(report.describe_tests_left_out(found.tests_left_out))
    }

    return 2
  }

  ticket = Ticket(options.ticket.map(text => system.raw_name_bytes(text)) else io.read_stdin())
  results = search(found.codebase, ticket, options.top)
  io.write_stdout(report.answer(found.codebase, results, found.skipped.size, found.tests_left_out))
  if found.skipped.is_empty() { 0 } else { 1 }
}

fn main() -> u8 {
  options = cli.read<Options>("ticketfinder") catch e { return cli.report(e) }
  run(options) catch e { io.report(2, "ticketfinder: {e}") }
}
