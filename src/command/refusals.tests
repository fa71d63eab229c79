// The logs and command lines that get exit code 2, and no verdict.
import server/scenarios { run_command }
import ./helpers { expect_refused, finished_pile, pile_one_day_short, recall_log, with_tool }

// Pile A passes on 2026-05-15, and part of it then leaves as T1. The log has 23 lines.
fn partly_sold_pile() -> Text {
  finished_pile() + "2026-05-16 split A into A Sold\n2026-05-16 ship Sold as T1\n"
}

// The command's three uses, each of which would pass on `partly_sold_pile`.
const all_uses: List<Text> = ["-", "--as-of 2026-05-15 -", "--load T1 -"]

// Mistakes in the log

test "a log that can't be used gets no verdict" with scenarios {
  expect_refused(
    "-",
    finished_pile() + "\n2026-05-15 temp a 40",
    "line 23: pile a hasn't been started",
  )
  expect_refused("-", "# nothing yet\n", "the log has no piles")
  expect_refused("x", "", "\"x\": no such file or folder")
}

test "a line that can't be read is never skipped" with scenarios {
  log = finished_pile() + "2026-05-15 temp A 4O\n2026-05-15 temp A 60\n"
  expect_refused("-", log, "line 22: expected degrees Celsius such as 61.5, but found '4O'")
}

test "a reading for a pile that has been split is refused" with scenarios {
  log = finished_pile() + "2026-05-16 split A into B C\n2026-05-16 temp A 40\n"
  expect_refused("-", log, "line 23: pile A is gone: it was split into B, C on 2026-05-16")
}

test "an impossible reading doesn't complete a pass" with scenarios {
  (readings, impossible) = each(("999", "999"), ("120", "120"), ("60 100.01 61", "100.01"))
  log = pile_one_day_short() + "2026-05-15 temp A {readings}\n"
  expect_refused("-", log, "line 21: a reading can't be above 100 °C, but found '{impossible}'")
}

test "an invisible character doesn't give one name both PASS and FAIL" with scenarios {
  log = finished_pile() + "2026-05-15 start A\u{200b}\n"
  expect_refused("-", log, "line 22: the name 'A\u{200b}' has U+200B in it, which can't be seen")
}

test "the word 'and' doesn't become a pile or a load" with scenarios {
  (event, named) = each(("split A into B and C", "pile"), ("ship A as and", "load"))
  log = partly_sold_pile() + "2026-05-16 {event}\n"
  message = "line 24: 'and' can't be the name of a {named}"
  for arguments in all_uses { expect_refused(arguments, log, message) }
}

test "a mistake after the load has left still means no certificate" with scenarios {
  log = finished_pile() + """
    2026-05-16 ship A as T1
    2026-05-17 recall T1 into A
    2026-05-18 ship A as T1
    """
  expect_refused("--load T1 -", log, "line 24: load T1 was already shipped on 2026-05-16")
}

test "a mistake after the date still means no report" with scenarios {
  (line, message) = each(
    ("2026-05-15 temp A 40", "the log has to be in date order, but 2026-05-15 follows 2026-05-16"),
    ("2026-05-17 temp A 999", "a reading can't be above 100 °C, but found '999'"),
    ("2026-05-17 turn A # wet2026-05-15 temp A 40", "this line seems to hold a second entry"),
    ("2026-05-17 turn B", "pile B hasn't been started"),
  )
  log = finished_pile() + "2026-05-16 temp A 60\n{line}\n"
  expect_refused("--as-of 2026-05-15 -", log, "line 23: {message}")
}

// Lines that could hide an entry, or part of one

test "a comment doesn't hide the line after a line separator" with scenarios {
  log = finished_pile() + "# After the rain:\u{2028}2026-05-15 temp A 40\n"
  expect_refused("-", log, "line 22: lines have to end with LF or CR LF, not U+2028")
}

test "a lost line ending doesn't hide an entry" with scenarios {
  joined = each(
    "2026-05-15 split A into B C2026-05-15 start F",
    "2026-05-15 temp A 60 # morning2026-05-15 temp A 40",
    "2026-05-15 temp A 60 #2026-05-15 temp A 40",
    "# 2026-05-15 temp A 999 2026-05-15 temp A 40",
  )
  log = finished_pile() + "{joined}\n"
  expect_refused("-", log, "line 22: this line seems to hold a second entry")
}

test "a no-break space before a comment doesn't turn its words into piles" with scenarios {
  log = finished_pile() + "2026-05-15 split A into B C\u{a0}# sold on\n"
  expect_refused("-", log, "line 22: the name 'C\u{a0}#' has U+00A0 in it, which can't be seen")
}

test "a number after # doesn't hide a reading or a piece" with scenarios {
  (event, word) = each(("temp A 60 #2 40", "#2"), ("split A into A B #3", "#3"))
  log = partly_sold_pile() + "2026-05-16 {event}\n"
  message = "line 24: '{word}' could be part of the entry: put a space after # for a comment"
  for arguments in all_uses { expect_refused(arguments, log, message) }
}

const zero_byte = "this line has a zero byte, so the log is damaged or isn't UTF-8 text"

test "zeros from one comment to the next don't hide a cold reading" with scenarios {
  lost = " round\n2026-05-15 temp A 40\n# evening"
  log = partly_sold_pile() + "# morning{"\u{0}".repeat(lost.size)} round\n"
  for arguments in all_uses { expect_refused(arguments, log, "line 24: {zero_byte}") }
}

test "a log gets no verdict once any stretch of it is zeros" (at: u8, more: u8) with scenarios {
  intact = "\u{feff}# Öst\r\n2026-05-01 start Öst\n\n# morning round, in °C\n"
    + "2026-05-01 temp Öst 60 40 # wet\r\n#2026-05-01 turn Öst\n# evening round\n"
  var log = copy intact.bytes
  first = Int(at) % log.size
  last = first + Int(more) % (log.size - first)
  log[first..last + 1].fill(0)
  line_number = 1 + log[..first].count(byte => byte == '\n')
  with_tool(() => { expect run_command("-", input: intact).exit_code == 1 })
  expect_refused("-", log, "line {line_number}: {zero_byte}")
}

// Command lines that can't be answered

test "a command line that can't be used gets no verdict" with scenarios {
  arguments = each("", "site.log site.log", "--quiet site.log", "--load T1", "site.log --load")
  with_tool(() => {
    outcome = run_command(arguments)
    expect outcome.exit_code == 2 and outcome.stdout == ""
  })
}

test "a load that the log never ships gets no certificate" with scenarios {
  number = each("T2", "t1", "A")
  log = finished_pile() + "2026-05-16 ship A as T1"
  expect_refused("--load {number} -", log, "the log has no load {number}")
}

test "--as-of takes only a real date, written as in the log" with scenarios {
  value = each("2026-06-31", "2026-02-29", "2026-5-4", "20260504", "2026-05-04T12:00", "today", "")
  message = "--as-of needs a date such as 2026-05-01, but found '{value}'"
  expect_refused("--as-of 2026-05-04 --as-of={value} -", recall_log, message)
}

test "a date before the first entry gets no report" with scenarios {
  (log, date) =
    each((recall_log, "2026-04-30"), (recall_log, "0000-01-01"), ("# nothing yet\n", "2026-04-30"))
  expect_refused("--as-of {date} -", log, "the log has no piles by {date}")
}

test "--as-of can't hide a recall from a certificate" with scenarios {
  options = each("--as-of 2026-05-04 --load T1", "--load T1 --as-of 2026-12-31")
  message = "--as-of can't be used with --load, which has to show any recall"
  expect_refused("{options} -", recall_log, message)
}
