// windrow [--as-of DATE | --load LOAD] LOG
//
// Exits with 0 if all that's judged passes, 1 if any of it falls short, 2 if the log or the command
// line can't be used, and 3 if the report couldn't be written.
import cli
import io
import system
import time
import ./entry
import ./guarantees
import ./meaning {
  entries_by, is_plausible, is_standing, is_valid, load_passes, pile_passed_on, site_passed_on,
  site_passes, was_shipped,
}
import ./reader { entries_read, read_site }
import ./report
import ./site { Site }

// Checks compost piles for 15 consecutive days above 55 °C with at least 5 turnings.
//
// The log has one event on each line, in the order that they happened:
//   2026-05-01 start A
//   2026-05-01 temp A 61.5 58
//   2026-05-02 turn A
//   2026-05-03 split A into B C
//   2026-05-04 merge B C into D
//   2026-06-01 ship D as T1
//   2026-06-02 recall T1 into E
//   2026-06-03 discard E
//
// Shipping or discarding a pile ends it and frees its name. To send part of a pile, split it first.
// A load number can be shipped once, and recalled once, under a free name and with its history.
//
// Exits with 0 if every standing pile and every unrecalled load passes, 1 if any falls short, and 2
// if the log can't be used.
//
// A load is judged at the end of the day before it left. With --load, exits with 0 if that load
// passed, 1 if it didn't, and 2 if the log can't be used or never ships it.
//
// With --as-of, entries after that date are left out of the report, its exit code and its warnings.
// A mistake anywhere in the log still gives exit code 2. It can't be used with --load.
data Options {
  as_of: Text?,         // show the site as it stood at the end of this date, such as 2026-05-15
  load: Text?,          // print just this load's certificate, for its buyer
  log: cli.FileOrDash,  // the log to check, or - for standard input
}

Options is cli.Cli { as_of as "--as-of DATE", load as "--load LOAD", log as "LOG" }

fn complain(exit_code: u8, message: Str) -> u8 {
  io.report(exit_code, "windrow: {system.unquoted_line(message)}")
}

// Prints the log's report, or one load's certificate, and returns the exit code.
fn judge(path: Path?, load: Text?, as_of: Text?) -> u8 {
  // There's only a verdict on a log that was read to its end, and has no mistake.
  claim if result <= 1 {
    read_site returned _ and entry.parse never failed and is_valid(entries_read())
  }

  claim if result <= 1 and load is none and as_of is none {
    (result == 0) == site_passes(entries_read())
  }

  claim if result <= 1 and load is none and as_of is none {
    any Site.finish(_) returned some(survey) {
      survey.log == entries_read() and io.printed() == report.write(survey)
    }
  }

  claim if result <= 1 and load is some(number) {
    was_shipped(entries_read(), number) and (result == 0) == load_passes(entries_read(), number)
  }

  claim if result <= 1 and load is some(number) {
    any Site.finish(_) returned some(survey) {
      survey.log == entries_read() and io.printed() == report.certify(survey, number)
    }
  }

  // With a date, the report is that of just the entries up to it, and is never a certificate.
  claim if result <= 1 and as_of is some(text) {
    load is none
      and time.Date.parse(text) is some(date)
      and any Site.finish(_) returned some(survey) {
        survey.log == entries_by(entries_read(), date.day_number())
          and io.printed() == report.write(survey)
      }
  }

  // Its verdicts are those of the end of that date, even if its last entry was days before.
  claim if result <= 1 and as_of is some(text) and time.Date.parse(text) is some(date) {
    (result == 0) == site_passed_on(entries_read(), date.day_number())
  }

  claim if result <= 1 and as_of is some(text) and time.Date.parse(text) is some(date) {
    every name: Text {
      if is_standing(entries_by(entries_read(), date.day_number()), name) {
        io.printed() is some(printed)
          and report.lists(printed, name, pile_passed_on(entries_read(), name, date.day_number()))
      }
    }
  }

  // No verdict is ever given on a log with a reading above 100. This follows from the Reading
  // type, and so stops that from being widened.
  claim if result <= 1 {
    every parsed in entries_read() { is_plausible(parsed) }
  }

  // No verdict is ever given on a log with a line that holds a second entry.
  claim if result <= 1 {
    every entry.parse(line) returned _ { not entry.holds_second_entry(line.word_list()) }
  }

  // Nor on one where a comment could be the rest of its entry, such as a second probe's reading.
  claim if result <= 1 {
    every entry.parse(line) returned _ { not entry.hides_numbered_words(line) }
  }

  // Nor on one that has had any of its bytes turned into zeros, as after a crash.
  claim if result <= 1 {
    every entry.parse(line) returned _ { not line.has(0) }
  }

  // Nor on one that has a pile or a load called `into` or `and`.
  claim if result <= 1 {
    every parsed in entries_read() { not entry.names_joining_word(parsed.event) }
  }

  // Any log that has entries and no mistake gets a verdict, unless reading or writing fails, it
  // never ships the load that's asked for, or --as-of can't be used.
  claim result <= 1
    or read_site failed _
    or entries_read() == []
    or io.write_stdout failed _
    or (load is some(number) and not was_shipped(entries_read(), number))
    or (as_of is not none and load is not none)
    or (as_of is some(text)
      and (time.Date.parse(text) is not some(date)
        or entries_by(entries_read(), date.day_number()) == []))

  if as_of is not none and load is not none {
    return complain(2, "--as-of can't be used with --load, which has to show any recall")
  }

  var date: time.Date? = none
  if as_of is some(text) {
    date = time.Date.parse(text)
      else return complain(2, "--as-of needs a date such as 2026-05-01, but found '{text}'")
  }

  site = read_site(path, date) catch e {
    return match e {
      entry.Mistake(mistake) => complain(2, mistake.message)
      io.Error(reason) => complain(2, "{reason}")
    }
  }

  by_date = if date is some(day) { " by {day}" } else { "" }
  survey = site.finish() else return complain(2, "the log has no piles{by_date}")
  if date is some(day) {
    proof guarantees.quiet_days_change_no_verdict(entries_read(), day.day_number())
  }

  number = load else return deliver(report.write(survey), survey.passes())
  shipped = survey.loads.get(number) else return complain(2, "the log has no load {number}")
  deliver(report.certify(survey, number), shipped.pile.passes())
}

fn deliver(text: Str, passes: Bool) -> u8 {
  io.write_stdout(text) catch e { return complain(3, "the report is incomplete: {e}") }
  if passes { 0 } else { 1 }
}

fn main() -> u8 {
  claim cli.read<Options> failed _
    or (judge.calls.size == 1 and last judge returned code and code == result)

  options = cli.read<Options>("windrow") catch e { return cli.report(e) }
  judge(options.log.path(), options.load, options.as_of)
}
