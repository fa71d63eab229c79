// The verdicts and reasons that the report gives for standing piles.
import server/scenarios { CommandResult, run_command }
import ./helpers {
  finished_pile, hot_days, hot_pile, passing_report, pile_one_day_short, with_tool,
}

test "it exits with 0 if every pile passes" with scenarios {
  with_tool(() => {
    expect run_command("-", input: hot_pile(15, [1, 4, 8, 12, 15]))
      == CommandResult { stdout: passing_report }
  })
}

test "a long run whose turnings are too far apart falls short" with scenarios {
  report = """
    Passing at the end of 2026-05-20: 0 of 1 pile

    A: FAIL
      Material started as A on 2026-05-01 (line 1)
        falls short: only 4 of 5 turnings in its best 15 days, 2026-05-04 to 2026-05-18
          now: 20 days above 55 °C since 2026-05-01, with 3 turnings in the last 15

    """
  with_tool(() => {
    expect run_command("-", input: hot_pile(20, [1, 4, 8, 12, 16]))
      == CommandResult { exit_code: 1, stdout: report }
  })
}

test "a cold reading spoils its day, wherever it is on its line" with scenarios {
  readings = each("55 60 61 62", "60 55 61 62", "60 61 55 62", "60 61 62 55")
  log = pile_one_day_short() + "2026-05-15 temp A {readings}"
  with_tool(() => {
    outcome = run_command("-", input: log)
    expect outcome.exit_code == 1 and outcome.stdout.contains("broken by 55 °C on 2026-05-15")
  })
}

test "a pile that was never hot says so" with scenarios {
  reason = """
        falls short: no day stayed above 55 °C
          now: no run, with 50 °C on 2026-05-01

    """
  with_tool(() => {
    expect run_command("-", input: hot_pile(1, []) + "2026-05-01 temp A 50").stdout
      .ends_with(reason)
  })
}

test "a reading of exactly 100 is hot, and a higher one can be struck out" with scenarios {
  log = pile_one_day_short() + """
    # 2026-05-15 temp A 999
      ##2026-05-15 temp A 120
    2026-05-15 temp A 100
    """
  with_tool(() => {
    expect run_command("-", input: log) == CommandResult { stdout: passing_report }
  })
}

test "a date can be a pile's name, or be in a comment" with scenarios {
  log = """
    2026-05-01 start 2026-05-01 # built on 2026-05-01, turn it soon
    2026-05-01 temp 2026-05-01 60 # probe checked 2026-04-30
    """
  report = """
    Passing at the end of 2026-05-01: 0 of 1 pile

    2026-05-01: FAIL
      Material started as 2026-05-01 on 2026-05-01 (line 1)
        falls short: only 1 of 15 days in its longest run, 2026-05-01 to 2026-05-01
          now: 1 day above 55 °C since 2026-05-01, with 0 turnings

    """
  with_tool(() => {
    expect run_command("-", input: log) == CommandResult { exit_code: 1, stdout: report }
  })
}

test "a comment can still hold a number" with scenarios {
  log = finished_pile() + """
    2026-05-15 temp A 60 61 # 2 probes
    2026-05-15 temp A 60 #note
    2026-05-15 temp A 60 # probe #2
    2026-05-15 temp A 60 # 2 40
    #2026-05-15 temp A 999
    """
  with_tool(() => {
    expect run_command("-", input: log) == CommandResult { stdout: passing_report }
  })
}

test "an exported log is read exactly, with its leap day and its names' case" with scenarios {
  log = """
    2028-02-28 start Öst
    2028-02-28 temp Öst 6.1e1
    2028-02-29 temp Öst 57
    2028-03-01 temp Öst 56
    2028-03-01 turn Öst
    2028-03-01 start öst
    2028-03-01 temp öst -2.50

    """
  report = """
    Passing at the end of 2028-03-01: 0 of 2 piles

    Öst: FAIL
      Material started as Öst on 2028-02-28 (line 1)
        falls short: only 3 of 15 days in its longest run, 2028-02-28 to 2028-03-01
          now: 3 days above 55 °C since 2028-02-28, with 1 turning

    öst: FAIL
      Material started as öst on 2028-03-01 (line 6)
        falls short: no day stayed above 55 °C
          now: no run, with -2.5 °C on 2028-03-01

    """
  with_tool(() => {
    expect run_command("-", input: "\u{feff}" + log.replace("\n", "\r\n"))
      == CommandResult { exit_code: 1, stdout: report }
  })
}

// The report's PASS and FAIL lines.
fn verdicts(report: Str) -> List<Text> {
  report.lines().filter_map(line => {
    if line.ends_with(": PASS") or line.ends_with(": FAIL") { copy line } else { none }
  })
}

test "each piece of a split has the whole history, and then one of its own" with scenarios {
  pieces = ["B", "C", "D", "E"]
  cold = pieces[each(0..4)]
  var log = pile_one_day_short() + "2026-05-14 split A into B C D E\n"
  for piece in pieces {
    log.add("2026-05-15 temp {piece} {if piece == cold { 55 } else { 60 }}\n")
  }

  with_tool(() => {
    outcome = run_command("-", input: log)
    expect outcome.exit_code == 1
    expect verdicts(outcome.stdout)
      == pieces.map(piece => "{piece}: {if piece == cold { "FAIL" } else { "PASS" }}")
  })
}

test "a piece that missed a reading is reported as part of its batch" with scenarios {
  log = pile_one_day_short() + """
    2026-05-14 split A into A B
    2026-05-15 temp A 60
    2026-05-16 merge A B into A
    """
  reasons = """
        part qualified 2026-05-01 to 2026-05-15
        part falls short: only 14 of 15 days in its longest run, 2026-05-01 to 2026-05-14
          broken by no reading on 2026-05-15
          now: no run, with no reading on 2026-05-16

    """
  with_tool(() => { expect run_command("-", input: log).stdout.contains(reasons) })
}

test "a piece that went cold is reported with its first cold reading" with scenarios {
  log = pile_one_day_short() + """
    2026-05-15 split A into B C
    2026-05-15 temp B 55.1
    2026-05-15 temp C 61 55 40
    2026-05-16 merge B C into D
    2026-05-16 temp D 58
    """
  report = """
    Passing at the end of 2026-05-16: 0 of 1 pile

    D: FAIL
      Material started as A on 2026-05-01 (line 1)
        part qualified 2026-05-01 to 2026-05-15
        part falls short: only 14 of 15 days in its longest run, 2026-05-01 to 2026-05-14
          broken by 55 °C on 2026-05-15
          now: 1 day above 55 °C since 2026-05-16, with 0 turnings

    Split or merged:
      A: split into B, C on 2026-05-15
      B: merged into D on 2026-05-16
      C: merged into D on 2026-05-16

    """
  with_tool(() => {
    expect run_command("-", input: log) == CommandResult { exit_code: 1, stdout: report }
  })
}

test "each batch in a merge has its own period, and they're listed oldest first" with scenarios {
  var log = """
    2026-05-01 start A
    2026-05-01 temp A 60
    2026-05-01 turn A
    2026-05-02 temp A 60
    2026-05-02 turn A
    2026-05-03 start B
    2026-05-03 temp A 60
    2026-05-03 temp B 60
    2026-05-04 start C
    2026-05-04 merge C B A into A

    """
  log.add(hot_days(4, 18, [5, 8, 11, 16, 17]))
  report = """
    Passing at the end of 2026-05-18: 1 of 1 pile

    A: PASS
      Material started as A on 2026-05-01 (line 1)
        qualified 2026-05-01 to 2026-05-15
      Material started as B on 2026-05-03 (line 6)
        qualified 2026-05-03 to 2026-05-17
      Material started as C on 2026-05-04 (line 9)
        qualified 2026-05-04 to 2026-05-18

    Split or merged:
      B: merged into A on 2026-05-04
      C: merged into A on 2026-05-04

    """
  with_tool(() => {
    expect run_command("-", input: log) == CommandResult { stdout: report }
  })
}

test "fresh material holds back a merge, wherever it's named" with scenarios {
  piles = each("Fresh A B C", "A Fresh B C", "A B Fresh C", "A B C Fresh")
  log = finished_pile() + """
    2026-05-15 split A into A B
    2026-05-15 split A into A C
    2026-05-15 start Fresh
    2026-05-15 merge {piles} into All
    """
  with_tool(() => {
    outcome = run_command("-", input: log)
    expect outcome.exit_code == 1 and verdicts(outcome.stdout) == ["All: FAIL"]
    expect outcome.stdout.contains("Material started as Fresh")
  })
}

test "both of the first line's counts have commas" with scenarios {
  pieces = List.filled_by(1100, n => "P{n}")
  var log = finished_pile() + "2026-05-16 split A into {pieces.join(" ")}\n"
  for n in 0..100 { log.add("2026-05-16 start F{n}\n") }
  with_tool(() => {
    expect run_command("-", input: log).stdout.lines()[0]
      == "Passing at the end of 2026-05-16: 1,100 of 1,200 piles"
  })
}
