// windrow LOG
//
// Exits with 0 if every pile passes, 1 if any falls short, 2 if the log or the command line can't
// be used, and 3 if the report couldn't be written.
import cli
import io
import system
import ./entry
import ./report
import ./site { Site }

// Checks compost piles for 15 consecutive days above 55 °C with at least 5 turnings.
//
// The log has one event on each line, in the order that they happened:
//   2026-05-01 start A
//   2026-05-01 temp A 61.5 58
//   2026-05-02 turn A
//   2026-05-03 split A into B C
//   2026-05-04 merge B C into D
//
// Exits with 0 if every pile passes, 1 if any falls short, and 2 if the log can't be used.
data Options {
  log: cli.FileOrDash,  // the log to check, or - for standard input
}

Options is cli.Cli { log as "LOG" }

fn complain(exit_code: u8, message: Str) -> u8 {
  io.report(exit_code, "windrow: {system.unquoted_line(message)}")
}

fn main() -> u8 {
  options = cli.read<Options>("windrow") catch e { return cli.report(e) }
  var site = Site.new(), line_number = 0
  io.reader_or_stdin(options.log.path()).each_line(line => {
    line_number += 1
    parsed = entry.parse(line) else return
    site.apply(parsed, line_number)
    if parsed.has_doubtful_reading() {
      io.print_error("windrow: line {line_number}: warning: is a reading above 100 really Celsius?")
    }
  }) catch e {
    return match e {
      entry.Mistake(mistake) => complain(2, "line {line_number}: {mistake.message}")
      io.Error(reason) => complain(2, "{reason}")
    }
  }

  survey = site.finish() else return complain(2, "the log has no piles")
  io.write_stdout(report.write(survey)) catch e {
    return complain(3, "the report is incomplete: {e}")
  }

  if survey.passes() { 0 } else { 1 }
}
