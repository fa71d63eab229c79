// These tests run the real main on a simulated machine.
import server/scenarios { CommandResult, run_command, start_command }

const example_log: Str = embed "../examples/site.log"
const example_report: Str = embed "../examples/site.report"

// Runs the scene on a machine that has the tool, and one file, site.log.
fn with_tool(site_log: Str = example_log, scene: fn()) {
  scenarios.run(main, autostart: false, files: [("site.log", site_log)], scene)
}

// Expects exit code 2, this message alone, and no report or certificate.
fn expect_refused(arguments: Str, log: [u8], message: Str) {
  with_tool(() => {
    expect run_command(arguments, input: log)
      == CommandResult { exit_code: 2, stderr: "windrow: {message}\n" }
  })
}

// A log of pile A, which is at 60 °C on the first `days` days of May.
fn hot_pile(days: Int, turned_on: [Int]) -> Text {
  var log = "2026-05-01 start A\n"
  for day in 1..=days {
    log.add("2026-05-{day.zero_pad(2)} temp A 60\n")
    if turned_on.has(day) { log.add("2026-05-{day.zero_pad(2)} turn A\n") }
  }

  log
}

const five_turning_days: List<Int> = [1, 4, 7, 10, 13]

// Pile A qualifies at the end of 2026-05-15. The log has 21 lines.
fn finished_pile() -> Text { hot_pile(15, five_turning_days) }

// Pile A needs only a hot day on 2026-05-15. The log has 20 lines.
fn pile_one_day_short() -> Text { hot_pile(14, five_turning_days) }

test "the example's report, from a file or from standard input" with scenarios {
  with_tool(() => {
    expected = CommandResult { exit_code: 1, stdout: example_report }
    expect run_command("site.log") == expected
    expect run_command("-", input: "\u{feff}" + example_log.replace("\n", "\r\n")) == expected
  })
}

const passing_report = """
  Passing at the end of 2026-05-15: 1 of 1 pile

  A: PASS
    Material started as A on 2026-05-01 (line 1)
      qualified 2026-05-01 to 2026-05-15

  """

test "it exits with 0 if every pile passes" with scenarios {
  with_tool(() => {
    expect run_command("-", input: hot_pile(15, [1, 4, 8, 12, 15]))
      == CommandResult { stdout: passing_report }
  })
}

test "a long run whose turnings are too far apart falls short" with scenarios {
  reason = """
        falls short: only 4 of 5 turnings in its best 15 days, 2026-05-04 to 2026-05-18
          now: 20 days above 55 °C since 2026-05-01, with 3 turnings in the last 15

    """
  with_tool(() => {
    expect run_command("-", input: hot_pile(20, [1, 4, 8, 12, 16])).stdout.ends_with(reason)
  })
}

test "a piece that missed a reading is reported as part of its batch" with scenarios {
  log = pile_one_day_short() + """
    2026-05-14 split A into A B
    2026-05-15 temp A 60
    2026-05-16 merge A B into A
    """
  reasons = """
        part qualified 2026-05-01 to 2026-05-15
        part falls short: only 14 of 15 days in its longest run, 2026-05-01 to 2026-05-14
          broken by no reading on 2026-05-15
          now: no run, with no reading on 2026-05-16

    """
  with_tool(() => { expect run_command("-", input: log).stdout.contains(reasons) })
}

// The report's PASS and FAIL lines.
fn verdicts(report: Str) -> List<Text> {
  report.lines().filter_map(line => {
    if line.ends_with(": PASS") or line.ends_with(": FAIL") { copy line } else { none }
  })
}

test "fresh material holds back a merge, wherever it's named" with scenarios {
  piles = each("Fresh A B C", "A Fresh B C", "A B Fresh C", "A B C Fresh")
  log = finished_pile() + """
    2026-05-15 split A into A B
    2026-05-15 split A into A C
    2026-05-15 start Fresh
    2026-05-15 merge {piles} into All
    """
  with_tool(() => {
    outcome = run_command("-", input: log)
    expect outcome.exit_code == 1 and verdicts(outcome.stdout) == ["All: FAIL"]
    expect outcome.stdout.contains("Material started as Fresh")
  })
}

test "each piece of a split has the whole history, and then one of its own" with scenarios {
  pieces = ["B", "C", "D", "E"]
  cold = pieces[each(0..4)]
  var log = pile_one_day_short() + "2026-05-14 split A into B C D E\n"
  for piece in pieces {
    log.add("2026-05-15 temp {piece} {if piece == cold { 55 } else { 60 }}\n")
  }

  with_tool(() => {
    outcome = run_command("-", input: log)
    expect outcome.exit_code == 1
    expect verdicts(outcome.stdout)
      == pieces.map(piece => "{piece}: {if piece == cold { "FAIL" } else { "PASS" }}")
  })
}

test "both of the first line's counts have commas" with scenarios {
  pieces = List.filled_by(1100, n => "P{n}")
  var log = finished_pile() + "2026-05-16 split A into {pieces.join(" ")}\n"
  for n in 0..100 { log.add("2026-05-16 start F{n}\n") }
  with_tool(() => {
    expect run_command("-", input: log).stdout.lines()[0]
      == "Passing at the end of 2026-05-16: 1,100 of 1,200 piles"
  })
}

test "a cold reading spoils its day, wherever it is on its line" with scenarios {
  readings = each("55 60 61 62", "60 55 61 62", "60 61 55 62", "60 61 62 55")
  log = pile_one_day_short() + "2026-05-15 temp A {readings}"
  with_tool(() => {
    outcome = run_command("-", input: log)
    expect outcome.exit_code == 1 and outcome.stdout.contains("broken by 55 °C on 2026-05-15")
  })
}

test "a pile that was never hot says so" with scenarios {
  reason = """
        falls short: no day stayed above 55 °C
          now: no run, with 50 °C on 2026-05-01

    """
  with_tool(() => {
    expect run_command("-", input: hot_pile(1, []) + "2026-05-01 temp A 50").stdout
      .ends_with(reason)
  })
}

test "an impossible reading doesn't complete a pass" with scenarios {
  (readings, impossible) = each(("999", "999"), ("120", "120"), ("60 100.01 61", "100.01"))
  log = pile_one_day_short() + "2026-05-15 temp A {readings}\n"
  expect_refused("-", log, "line 21: a reading can't be above 100 °C, but found '{impossible}'")
}

test "a reading of exactly 100 is hot, and a higher one can be struck out" with scenarios {
  log = pile_one_day_short() + """
    # 2026-05-15 temp A 999
      ##2026-05-15 temp A 120
    2026-05-15 temp A 100
    """
  with_tool(() => {
    expect run_command("-", input: log) == CommandResult { stdout: passing_report }
  })
}

fn repeat_warning(line_number: Int, pile: Str, date: Str) -> Text {
  "windrow: line {line_number}: warning: pile {pile} was already turned on {date}, "
    + "and the turning was counted again\n"
}

test "a turning that's entered twice counts twice, with a warning" with scenarios {
  log = hot_pile(15, [1, 4, 7, 15]) + "2026-05-15 temp A 61\n2026-05-15 turn A\n"
  with_tool(() => {
    expect run_command("-", input: log)
      == CommandResult { stdout: passing_report, stderr: repeat_warning(22, "A", "2026-05-15") }
  })
}

type Name = a | b
type Step = turn(Name) | turn_with_comment(Name) | strike_out(Name) | measure(Name) | mix | next_day
type Steps = List<Step> where it.size <= 25

// Piles a and b stand after every step, though `mix` makes new piles under those names.
fn Step.lines(self, date: Str) -> List<Text> {
  match self {
    :turn(pile) => ["{date} turn {pile.name}"]
    :turn_with_comment(pile) => [" {date}\tturn  {pile.name} # again"]
    :strike_out(pile) => ["# {date} turn {pile.name}"]
    :measure(pile) => ["{date} temp {pile.name} 60"]
    :mix => ["{date} merge a b into c", "{date} split c into a b"]
    :next_day => [""]
  }
}

test "just the turnings that repeat a date and a name get a warning" (steps: Steps) with scenarios {
  var lines: List<Text> = ["2026-05-01 start a", "2026-05-01 start b"]
  var day = 1, turnings = List<(Int, Name)>(), warnings = ""
  for step in steps {
    date = "2026-05-{day.zero_pad(2)}"
    lines.append(step.lines(date))
    match step {
      :turn(pile) | :turn_with_comment(pile) => {
        if turnings.has((day, pile)) { warnings.add(repeat_warning(lines.size, pile.name, date)) }
        turnings.push((day, pile))
      }
      :next_day => day += 1
      else => {}
    }
  }

  with_tool(() => {
    outcome = run_command("-", input: lines.join("\n"))
    expect outcome.exit_code == 1 and outcome.stderr == warnings
  })
}

test "a log that can't be used gets no verdict" with scenarios {
  expect_refused(
    "-",
    finished_pile() + "\n2026-05-15 temp a 40",
    "line 23: pile a hasn't been started",
  )
  expect_refused("-", "# nothing yet\n", "the log has no piles")
  expect_refused("x", "", "\"x\": no such file or folder")
}

test "a line that can't be read is never skipped" with scenarios {
  log = finished_pile() + "2026-05-15 temp A 4O\n2026-05-15 temp A 60\n"
  expect_refused("-", log, "line 22: expected degrees Celsius such as 61.5, but found '4O'")
}

test "a comment doesn't hide the line after a line separator" with scenarios {
  log = finished_pile() + "# After the rain:\u{2028}2026-05-15 temp A 40\n"
  expect_refused("-", log, "line 22: lines have to end with LF or CR LF, not U+2028")
}

test "a lost line ending doesn't hide an entry" with scenarios {
  joined = each(
    "2026-05-15 split A into B C2026-05-15 start F",
    "2026-05-15 temp A 60 # morning2026-05-15 temp A 40",
    "# 2026-05-15 temp A 999 2026-05-15 temp A 40",
  )
  log = finished_pile() + "{joined}\n"
  expect_refused("-", log, "line 22: this line seems to hold a second entry")
}

test "a date can be a pile's name, or be in a comment" with scenarios {
  log = """
    2026-05-01 start 2026-05-01 # built on 2026-05-01, turn it soon
    2026-05-01 temp 2026-05-01 60 # probe checked 2026-04-30
    """
  report = """
    Passing at the end of 2026-05-01: 0 of 1 pile

    2026-05-01: FAIL
      Material started as 2026-05-01 on 2026-05-01 (line 1)
        falls short: only 1 of 15 days in its longest run, 2026-05-01 to 2026-05-01
          now: 1 day above 55 °C since 2026-05-01, with 0 turnings

    """
  with_tool(() => {
    expect run_command("-", input: log) == CommandResult { exit_code: 1, stdout: report }
  })
}

test "a no-break space before a comment doesn't turn its words into piles" with scenarios {
  log = finished_pile() + "2026-05-15 split A into B C\u{a0}# sold on\n"
  expect_refused("-", log, "line 22: the name 'C\u{a0}#' has U+00A0 in it, which can't be seen")
}

test "an invisible character doesn't give one name both PASS and FAIL" with scenarios {
  log = finished_pile() + "2026-05-15 start A\u{200b}\n"
  expect_refused("-", log, "line 22: the name 'A\u{200b}' has U+200B in it, which can't be seen")
}

test "a load that had passed is listed, whatever its last day and its name bring" with scenarios {
  log = finished_pile() + """
    2026-05-16 split A into B C
    2026-05-16 temp B 40
    2026-05-16 ship B as T1
    2026-05-16 start B
    2026-05-16 temp B 30
    2026-05-17 discard B
    """
  report = """
    Passing at the end of 2026-05-17: 1 of 1 pile

    C: PASS
      Material started as A on 2026-05-01 (line 1)
        qualified 2026-05-01 to 2026-05-15

    Shipped:
      T1: PASS, B on 2026-05-16

    Discarded:
      B on 2026-05-17

    Split or merged:
      A: split into B, C on 2026-05-16

    """
  with_tool(() => {
    expect run_command("-", input: log) == CommandResult { stdout: report }
  })
}

test "loads that leave on their fifteenth day fail, and are named in order" with scenarios {
  log = finished_pile() + """
    2026-05-15 split A into B C D
    2026-05-15 ship D as T9
    2026-05-15 ship B as T1
    """
  report = """
    Passing at the end of 2026-05-15: 1 of 1 pile
    Shipped without passing: T9, T1

    C: PASS
      Material started as A on 2026-05-01 (line 1)
        qualified 2026-05-01 to 2026-05-15

    Shipped:
      T9: FAIL, D on 2026-05-15
      T1: FAIL, B on 2026-05-15

    Split or merged:
      A: split into B, C, D on 2026-05-15

    """
  with_tool(() => {
    expect run_command("-", input: log) == CommandResult { exit_code: 1, stdout: report }
  })
}

test "a recall doesn't wipe out a cold reading on the shipping day" with scenarios {
  log = pile_one_day_short() + """
    2026-05-15 temp A 50
    2026-05-15 ship A as T1
    2026-05-15 recall T1 into R
    2026-05-15 temp R 60
    2026-05-16 temp R 60
    """
  report = """
    Passing at the end of 2026-05-16: 0 of 1 pile

    R: FAIL
      Material started as A on 2026-05-01 (line 1)
        falls short: only 14 of 15 days in its longest run, 2026-05-01 to 2026-05-14
          broken by 50 °C on 2026-05-15
          now: 1 day above 55 °C since 2026-05-16, with 0 turnings

    Shipped:
      T1: FAIL, A on 2026-05-15, recalled into R on 2026-05-15

    """
  with_tool(() => {
    expect run_command("-", input: log) == CommandResult { exit_code: 1, stdout: report }
  })
}

test "the shipping day can complete a recalled pile's period, but not the load's" with scenarios {
  log = finished_pile() + """
    2026-05-15 ship A as T1
    2026-05-18 recall T1 into A
    2026-05-19 ship A as T2
    """
  report = """
    Passing at the end of 2026-05-19: 0 of 0 piles

    Shipped:
      T1: FAIL, A on 2026-05-15, recalled into A on 2026-05-18
      T2: PASS, A on 2026-05-19

    """
  with_tool(() => {
    expect run_command("-", input: log) == CommandResult { stdout: report }
  })
}

test "a day away from the site breaks a recalled pile's run" with scenarios {
  log = pile_one_day_short() + """
    2026-05-14 ship A as T1
    2026-05-16 recall T1 into A
    2026-05-16 temp A 60
    """
  with_tool(() => {
    outcome = run_command("-", input: log)
    expect outcome.exit_code == 1 and outcome.stdout.contains("broken by no reading on 2026-05-15")
  })
}

test "a failed pile that's discarded doesn't spoil the exit code" with scenarios {
  log = finished_pile() + "2026-05-15 start B\n2026-05-15 discard B\n"
  with_tool(() => {
    expect run_command("-", input: log)
      == CommandResult { stdout: passing_report + "\nDiscarded:\n  B on 2026-05-15\n" }
  })
}

test "every discard is listed, even if no pile is left" with scenarios {
  log = """
    2026-05-01 start A
    2026-05-01 split A into B C
    2026-05-02 discard C
    2026-05-02 discard B
    2026-05-03 start C
    2026-05-03 discard C
    """
  report = """
    Passing at the end of 2026-05-03: 0 of 0 piles

    Discarded:
      C on 2026-05-02
      B on 2026-05-02
      C on 2026-05-03

    Split or merged:
      A: split into B, C on 2026-05-01

    """
  with_tool(() => {
    expect run_command("-", input: log) == CommandResult { stdout: report }
  })
}

test "piles that were merged and then discarded aren't called judged" with scenarios {
  log = finished_pile() + """
    2026-05-16 start B
    2026-05-16 start C
    2026-05-16 merge B C into D
    2026-05-16 discard D
    """
  report = """
    Passing at the end of 2026-05-16: 1 of 1 pile

    A: PASS
      Material started as A on 2026-05-01 (line 1)
        qualified 2026-05-01 to 2026-05-15

    Discarded:
      D on 2026-05-16

    Split or merged:
      B: merged into D on 2026-05-16
      C: merged into D on 2026-05-16

    """
  with_tool(() => {
    expect run_command("-", input: log) == CommandResult { stdout: report }
  })
}

test "a certificate keeps its verdict after a recall" with scenarios {
  log = finished_pile() + """
    2026-05-15 split A into B C
    2026-05-15 ship B as T1
    2026-05-16 recall T1 into B
    2026-05-16 temp B 60
    """
  certificate = """
    Load T1 left on 2026-05-15 (line 23)
    Recalled into B on 2026-05-16

    B: FAIL
      Material started as A on 2026-05-01 (line 1)
        falls short: only 14 of 15 days in its longest run, 2026-05-01 to 2026-05-14

    """
  with_tool(() => {
    expect run_command("--load T1 -", input: log)
      == CommandResult { exit_code: 1, stdout: certificate }
  })
}

test "material that's started on the shipping day fails its load" with scenarios {
  log = finished_pile() + """
    2026-05-20 start F
    2026-05-20 merge A F into M
    2026-05-20 temp M 65
    2026-05-20 ship M as T1
    """
  certificate = """
    Load T1 left on 2026-05-20 (line 25)

    M: FAIL
      Material started as A on 2026-05-01 (line 1)
        qualified 2026-05-01 to 2026-05-15
      Material started as F on 2026-05-20 (line 22)
        falls short: no day stayed above 55 °C

    """
  with_tool(() => {
    expect run_command("--load T1 -", input: log)
      == CommandResult { exit_code: 1, stdout: certificate }
  })
}

test "a load that passed exits with 0, whatever the other piles and loads do" with scenarios {
  log = finished_pile() + """
    2026-05-16 ship A as A
    2026-05-16 start A
    2026-05-16 temp A 30
    2026-05-17 start B
    2026-05-17 ship B as T2
    """
  left = "Load A left on 2026-05-16 (line 22)\n"
  section = """

    A: PASS
      Material started as A on 2026-05-01 (line 1)
        qualified 2026-05-01 to 2026-05-15

    """
  with_tool(() => {
    expect run_command("--load A -", input: log) == CommandResult { stdout: left + section }
    expect run_command("--load A -", input: log + "\n2026-05-18 recall A into C")
      == CommandResult { stdout: left + "Recalled into C on 2026-05-18\n" + section }
  })
}

test "reasons that differ only in their now: lines are certified once" with scenarios {
  // Neither piece is behind the other: B has had more hot days since the break, and C a turning.
  log = hot_pile(5, []) + """
    2026-05-06 temp A 50
    2026-05-07 split A into B C
    2026-05-07 temp B 60
    2026-05-08 temp B 60
    2026-05-08 temp C 60
    2026-05-08 turn C
    2026-05-08 merge B C into D

    """
  certificate = """
    Load T1 left on 2026-05-09 (line 14)

    D: FAIL
      Material started as A on 2026-05-01 (line 1)
        falls short: only 5 of 15 days in its longest run, 2026-05-01 to 2026-05-05
          broken by 50 °C on 2026-05-06

    """
  with_tool(() => {
    expect run_command("-", input: log).stdout.count("part falls short") == 2
    expect run_command("--load T1 -", input: log + "2026-05-09 ship D as T1")
      == CommandResult { exit_code: 1, stdout: certificate }
  })
}

test "a load that the log never ships gets no certificate" with scenarios {
  number = each("T2", "t1", "A")
  expect_refused(
    "--load {number} -",
    finished_pile() + "2026-05-16 ship A as T1",
    "the log has no load {number}",
  )
}

test "a mistake after the load has left still means no certificate" with scenarios {
  log = finished_pile() + """
    2026-05-16 ship A as T1
    2026-05-17 recall T1 into A
    2026-05-18 ship A as T1
    """
  expect_refused("--load T1 -", log, "line 24: load T1 was already shipped on 2026-05-16")
}

// Pile A qualifies with the last entry of 2026-05-15, and is mixed with fresh material the next
// day.
fn spring_log() -> Text {
  "# Spring\n" + hot_pile(15, [2, 5, 8, 11, 15]) + """
    2026-05-16 start F
    2026-05-16 merge A F into Blend
    2026-05-16 temp Blend 58
    """
}

test "--as-of leaves out the entries after its date" with scenarios {
  report = """
    Passing at the end of 2026-05-14: 0 of 1 pile

    A: FAIL
      Material started as A on 2026-05-01 (line 2)
        falls short: only 14 of 15 days in its longest run, 2026-05-01 to 2026-05-14
          now: 14 days above 55 °C since 2026-05-01, with 4 turnings

    """
  with_tool(() => {
    expect run_command("--as-of 2026-05-14 -", input: spring_log())
      == CommandResult { exit_code: 1, stdout: report }
  })
}

test "--as-of counts every entry on its date" with scenarios {
  with_tool(() => {
    expect run_command("--as-of 2026-05-15 -", input: spring_log())
      == CommandResult { stdout: passing_report.replace("line 1", "line 2") }
  })
}

const recall_log = """
  2026-05-01 start A
  2026-05-01 temp A 60
  2026-05-02 temp A 61
  2026-05-02 split A into B C
  2026-05-02 ship B as T1
  2026-05-05 recall T1 into D
  2026-05-06 discard C
  2026-05-06 discard D

  """

test "a load is away until its recall, and the report has its last entry's date" with scenarios {
  report = """
    Passing at the end of 2026-05-02: 0 of 1 pile
    Shipped without passing: T1

    C: FAIL
      Material started as A on 2026-05-01 (line 1)
        falls short: only 2 of 15 days in its longest run, 2026-05-01 to 2026-05-02
          now: 2 days above 55 °C since 2026-05-01, with 0 turnings

    Shipped:
      T1: FAIL, B on 2026-05-02

    Split or merged:
      A: split into B, C on 2026-05-02

    """
  with_tool(() => {
    expect run_command("--as-of 2026-05-04 -", input: recall_log)
      == CommandResult { exit_code: 1, stdout: report }
  })
}

test "piles that have since been discarded are still standing" with scenarios {
  report = """
    Passing at the end of 2026-05-05: 0 of 2 piles

    C: FAIL
      Material started as A on 2026-05-01 (line 1)
        falls short: only 2 of 15 days in its longest run, 2026-05-01 to 2026-05-02
          broken by no reading on 2026-05-03
          now: no run, with no reading on 2026-05-05

    D: FAIL
      Material started as A on 2026-05-01 (line 1)
        falls short: only 2 of 15 days in its longest run, 2026-05-01 to 2026-05-02
          broken by no reading on 2026-05-03
          now: no run, with no reading on 2026-05-05

    Shipped:
      T1: FAIL, B on 2026-05-02, recalled into D on 2026-05-05

    Split or merged:
      A: split into B, C on 2026-05-02

    """
  with_tool(() => {
    expect run_command("--as-of 2026-05-05 -", input: recall_log)
      == CommandResult { exit_code: 1, stdout: report }
  })
}

test "the last --as-of counts, and a late enough date gives the usual report" with scenarios {
  options = each(
    "--as-of 2026-05-06",
    "--as-of 9999-12-31",
    "--as-of 2026-05-01 --as-of 2026-12-31",
    "--as-of never --as-of 2026-12-31",
  )
  report = """
    Passing at the end of 2026-05-06: 0 of 0 piles

    Shipped:
      T1: FAIL, B on 2026-05-02, recalled into D on 2026-05-05

    Discarded:
      C on 2026-05-06
      D on 2026-05-06

    Split or merged:
      A: split into B, C on 2026-05-02

    """
  with_tool(() => {
    expect run_command("{options} -", input: recall_log) == CommandResult { stdout: report }
  })
}

test "a turning that's repeated after the date gets no warning" with scenarios {
  log = hot_pile(15, [1, 4, 7, 15]) + """
    2026-05-15 turn A
    2026-05-16 turn A
    2026-05-16 turn A
    """
  with_tool(() => {
    expect run_command("--as-of 2026-05-15 -", input: log)
      == CommandResult { stdout: passing_report, stderr: repeat_warning(21, "A", "2026-05-15") }
  })
}

test "a mistake after the date still means no report" with scenarios {
  (line, message) = each(
    ("2026-05-15 temp A 40", "the log has to be in date order, but 2026-05-15 follows 2026-05-16"),
    ("2026-05-17 temp A 999", "a reading can't be above 100 °C, but found '999'"),
    ("2026-05-17 turn A # wet2026-05-15 temp A 40", "this line seems to hold a second entry"),
    ("2026-05-17 turn B", "pile B hasn't been started"),
  )
  log = finished_pile() + "2026-05-16 temp A 60\n{line}\n"
  expect_refused("--as-of 2026-05-15 -", log, "line 23: {message}")
}

// Pile A passes on 2026-05-15, and part of it then leaves as T1. The log has 23 lines.
fn partly_sold_pile() -> Text {
  finished_pile() + "2026-05-16 split A into A Sold\n2026-05-16 ship Sold as T1\n"
}

// The command's three uses, each of which would pass on `partly_sold_pile`.
const all_uses: List<Text> = ["-", "--as-of 2026-05-15 -", "--load T1 -"]

test "a number after # doesn't hide a reading or a piece" with scenarios {
  (event, word) = each(("temp A 60 #2 40", "#2"), ("split A into A B #3", "#3"))
  log = partly_sold_pile() + "2026-05-16 {event}\n"
  message = "line 24: '{word}' could be part of the entry: put a space after # for a comment"
  for arguments in all_uses { expect_refused(arguments, log, message) }
}

test "a comment can still hold a number" with scenarios {
  log = finished_pile() + """
    2026-05-15 temp A 60 61 # 2 probes
    2026-05-15 temp A 60 #note
    2026-05-15 temp A 60 # probe #2
    2026-05-15 temp A 60 # 2 40
    #2026-05-15 temp A 999
    """
  with_tool(() => {
    expect run_command("-", input: log) == CommandResult { stdout: passing_report }
  })
}

const zero_byte = "this line has a zero byte, so the log is damaged or isn't UTF-8 text"

test "zeros from one comment to the next don't hide a cold reading" with scenarios {
  lost = " round\n2026-05-15 temp A 40\n# evening"
  log = partly_sold_pile() + "# morning{"\u{0}".repeat(lost.size)} round\n"
  for arguments in all_uses { expect_refused(arguments, log, "line 24: {zero_byte}") }
}

test "a log gets no verdict once any stretch of it is zeros" (at: u8, more: u8) with scenarios {
  intact = "\u{feff}# Öst\r\n2026-05-01 start Öst\n\n# morning round, in °C\n"
    + "2026-05-01 temp Öst 60 40 # wet\r\n#2026-05-01 turn Öst\n# evening round\n"
  var log = copy intact.bytes
  first = Int(at) % log.size
  last = first + Int(more) % (log.size - first)
  log[first..last + 1].fill(0)
  line_number = 1 + log[..first].count(byte => byte == '\n')
  with_tool(() => { expect run_command("-", input: intact).exit_code == 1 })
  expect_refused("-", log, "line {line_number}: {zero_byte}")
}

test "the word 'and' doesn't become a pile or a load" with scenarios {
  (event, named) = each(("split A into B and C", "pile"), ("ship A as and", "load"))
  log = partly_sold_pile() + "2026-05-16 {event}\n"
  message = "line 24: 'and' can't be the name of a {named}"
  for arguments in all_uses { expect_refused(arguments, log, message) }
}

test "a date before the first entry gets no report" with scenarios {
  (log, date) =
    each((recall_log, "2026-04-30"), (recall_log, "0000-01-01"), ("# nothing yet\n", "2026-04-30"))
  expect_refused("--as-of {date} -", log, "the log has no piles by {date}")
}

test "--as-of takes only a real date, written as in the log" with scenarios {
  value = each("2026-06-31", "2026-02-29", "2026-5-4", "20260504", "2026-05-04T12:00", "today", "")
  expect_refused(
    "--as-of 2026-05-04 --as-of={value} -",
    recall_log,
    "--as-of needs a date such as 2026-05-01, but found '{value}'",
  )
}

test "--as-of can't hide a recall from a certificate" with scenarios {
  options = each("--as-of 2026-05-04 --load T1", "--load T1 --as-of 2026-12-31")
  expect_refused(
    "{options} -",
    recall_log,
    "--as-of can't be used with --load, which has to show any recall",
  )
}

test "a command line that can't be used gets no verdict" with scenarios {
  arguments = each("", "site.log site.log", "--quiet site.log", "--load T1", "site.log --load")
  with_tool(() => {
    outcome = run_command(arguments)
    expect outcome.exit_code == 2 and outcome.stdout == ""
  })
}

test "the help shows the log's format" with scenarios {
  with_tool(() => {
    help = run_command("--help").stdout
    for part in ["merge B C into D", "ship D as T1", "recall T1 into E", "discard E", "--load"] {
      expect help.contains(part)
    }

    expect help.contains("--as-of DATE")
  })
}

test "a report that's lost isn't taken for a verdict" with scenarios {
  with_tool(() => {
    process = start_command("site.log")
    process.close_output()
    expect process.wait_for_exit(1m) == 3
  })
}

test "a certificate that's lost isn't taken for a verdict" with scenarios {
  log = finished_pile() + "2026-05-16 ship A as T1"
  with_tool(log, () => {
    process = start_command("--load T1 site.log")
    process.close_output()
    expect process.wait_for_exit(1m) == 3
  })
}
