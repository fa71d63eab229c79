// windrow [--as-of DATE | --load LOAD] LOG
import cli
import io
import system
import ./entry { Mistake }
import ./lemmas
import ./listing { pile_heading, shows }
import ./meaning { is_standing, pile_passed_on }
import ./reader { entries_read, log_has_no_mistake, read_site }
import ./report
import ./request { Refusal, Request }
import ./site { Site }

// Checks compost piles for 15 consecutive days above 55 °C with at least 5 turnings.
//
// The log has one event on each line, in the order that they happened:
//   2026-05-01 start A
//   2026-05-01 temp A 61.5 58
//   2026-05-02 turn A
//   2026-05-03 split A into B C
//   2026-05-04 merge B C into D
//   2026-06-01 ship D as T1
//   2026-06-02 recall T1 into E
//   2026-06-03 discard E
//
// Shipping or discarding a pile ends it and frees its name. To send part of a pile, split it first.
// A load number can be shipped once, and recalled once, under a free name and with its history.
//
// Exits with 0 if every standing pile and every unrecalled load passes, 1 if any falls short, and 2
// if the log can't be used.
//
// A load is judged at the end of the day before it left. With --load, exits with 0 if that load
// passed, 1 if it didn't, and 2 if the log can't be used or never ships it.
//
// With --as-of, entries after that date are left out of the report, its exit code and its warnings.
// A mistake anywhere in the log still gives exit code 2. It can't be used with --load.
data Options {
  as_of: Text?,         // show the site as it stood at the end of this date, such as 2026-05-15
  load: Text?,          // print just this load's certificate, for its buyer
  log: cli.FileOrDash,  // the log to check, or - for standard input
}

Options is cli.Cli { as_of as "--as-of DATE", load as "--load LOAD", log as "LOG" }

table ExitCode | number: u8 {
  passes       | 0  // All that's judged passes.
  falls_short  | 1
  unusable     | 2  // The log or the command line can't be used.
  output_lost  | 3
}

type OutputLost { cause: io.Error }

// Prints the answer to the request, and returns whether all that it judges passes.
fn judge(path: Path?, request: Request) -> Bool {
  // There's only a verdict on a log that was read to its end, and has no mistake.
  claim if succeeds { read_site returned _ and log_has_no_mistake() }

  // The verdict is the one that the log gives.
  claim if succeeds {
    request.has_answer_in(entries_read()) and result == request.passes_in(entries_read())
  }

  // What's printed is the report or the certificate of just the entries that count.
  claim if succeeds {
    any Site.finish(_) returned some(survey) {
      survey.log == request.entries_in(entries_read()) and match request {
        :report | :report_as_of(_) => io.printed() == report.write(survey)
        :certificate(number) => io.printed() == report.certify(survey, number)
      }
    }
  }

  // A report on an earlier date lists each pile with its verdict at the end of that date.
  claim if succeeds and request is :report_as_of(date) {
    every name: Text {
      if is_standing(request.entries_in(entries_read()), name) {
        passed = pile_passed_on(entries_read(), name, date.day_number())
        io.printed() is some(printed) and shows(printed, pile_heading(name, passed))
      }
    }
  }

  // Any log that has no mistake and has what's asked about gets a verdict, unless reading or
  // writing fails.
  claim succeeds
    or read_site failed _
    or not request.has_answer_in(entries_read())
    or io.write_stdout failed _

  answer = request.answer(read_site(path, request.as_of()))
  if request is :report_as_of(date) {
    proof lemmas.quiet_days_change_no_verdict(entries_read(), date.day_number())
  }

  io.write_stdout(answer.text) catch cause { fail OutputLost { cause } }
  answer.passes
}

fn complain(code: ExitCode, message: Str) -> ExitCode {
  _ = io.report(code.number, "windrow: {system.unquoted_line(message)}")
  code
}

// Gives the verdict as an exit code, or else says why there's none.
fn run(options: Options) -> ExitCode {
  passes = judge(options.log.path(), Request.from_options(options.as_of, options.load)) catch e {
    return match e {
      Refusal(refusal) => complain(:unusable, refusal.message())
      Mistake(mistake) => complain(:unusable, mistake.message)
      io.Error(cause) => complain(:unusable, "{cause}")
      OutputLost(lost) => complain(:output_lost, "the report is incomplete: {lost.cause}")
    }
  }

  if passes { :passes } else { :falls_short }
}

fn main() -> u8 {
  // A command line that can be used is judged once, as the request that it makes.
  claim cli.read<Options> failed _ or Request.from_options failed _ or judge.calls.size == 1
  claim before judge(_, request) { last Request.from_options returned request }

  // Scripts rely on these two numbers, so they're spelled out. Only a verdict gives either.
  claim cli.read<Options> failed _
    or ((result == 0) == (judge returned true) and (result == 1) == (judge returned false))

  options = cli.read<Options>("windrow") catch e { return cli.report(e) }
  run(options).number
}
