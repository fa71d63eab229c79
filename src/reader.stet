// Reads a whole log into a site, a line at a time, and prints its warnings on the way.
import io
import time
import ./entry { Entry, Mistake }
import ./log_format { could_hide_entry, names_joining_word }
import ./meaning { entries_by, is_plausible, is_valid }
import ./site { Site }
import ./turnings { Turnings }

// The entries in the lines that have been parsed so far.
pub spec fn entries_read() -> [Entry] {
  entry.parse.calls.flat_map(call => if call.result is some(some(parsed)) { [parsed] } else { [] })
}

// Whether the lines that have been parsed so far are free of every kind of mistake. The limit on a
// reading follows from the Reading type, and is here to stop that from being widened.
pub spec fn log_has_no_mistake() -> Bool {
  entry.parse never failed
    and is_valid(entries_read())
    and (every entry.parse(line) returned _ { not could_hide_entry(line) })
    and every parsed in entries_read() {
      is_plausible(parsed) and not names_joining_word(parsed.event)
    }
}

// The entries that count as of a date. With no date, they all do.
spec fn entries_counted(log: [Entry], as_of: time.Date?) -> [Entry] {
  if as_of is some(date) { entries_by(log, date.day_number()) } else { log }
}

// A log that's being read. Entries after `as_of` don't count, but they have to be checked, so they
// are still applied to `site`. Just before the first of them, the site is copied to `snapshot`.
type Progress {
  as_of: time.Date?,
  site: Site = Site.new(),
  snapshot: Site? = none,
  turnings: Turnings = Turnings.new(),
}

// Whether the site that will be reported has just the entries that count.
spec fn Progress.is_in_step(self) -> Bool {
  counted = entries_counted(@site.log, @as_of)
  match @snapshot {
    none => @site.log == counted
    some(snapshot) => snapshot.log == counted
      and @as_of is some(date)
      and @site.log.last() is some(last)
      and last.date > date
  }
}

fn Progress.read_line(edit self, line: [u8], line_number: Int) {
  parsed = entry.parse(line) else return
  is_after_date = @as_of is some(date) and parsed.date > date
  if is_after_date and @snapshot is none { @snapshot = copy @site }

  @site.apply(parsed, line_number)
  if not is_after_date and @turnings.note(parsed) is some(warning) {
    io.print_error("windrow: line {line_number}: warning: {warning}")
  }
}

// There's no snapshot if every entry counted.
fn Progress.site_to_report(take self) -> Site {
  match take @snapshot {
    some(snapshot) => snapshot
    none => take @site
  }
}

// Returns the site as it stood at the end of `as_of`, or else of the log. The whole log is checked
// either way, and a mistake's message begins with its line number.
pub fn read_site(path: Path?, as_of: time.Date?) -> Site {
  // Each line is parsed once, as it was read, up to the end of the input.
  claim before entry.parse(line) {
    last io.Reader.read_line returned some(read)
      and read == line
      and entry.parse.calls.size == io.Reader.read_line.calls.size - 1
  }

  claim if succeeds {
    last io.Reader.read_line returned none
      and entry.parse.calls.size == io.Reader.read_line.calls.size - 1
  }

  claim if succeeds { log_has_no_mistake() }
  claim if succeeds { result.log == entries_counted(entries_read(), as_of) }
  claim if fails Mistake(_) { entry.parse failed _ or not is_valid(entries_read()) }

  var input = io.reader_or_stdin(path), progress = Progress { as_of }, line_number = 0
  while input.read_line() is some(line) {
    invariant entry.parse.calls.size == io.Reader.read_line.calls.size
    invariant entry.parse never failed and progress.site.log == entries_read()
    invariant progress.as_of == as_of and progress.is_in_step()

    line_number += 1
    progress.read_line(line, line_number) catch mistake {
      fail Mistake { message: "line {line_number}: {mistake.message}" }
    }
  }

  progress.site_to_report()
}
