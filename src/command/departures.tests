// What the report says of loads, recalls and discards.
import server/scenarios { CommandResult, run_command }
import ./helpers { finished_pile, passing_report, pile_one_day_short, with_tool }

test "a load that had passed is listed, whatever its last day and its name bring" with scenarios {
  log = finished_pile() + """
    2026-05-16 split A into B C
    2026-05-16 temp B 40
    2026-05-16 ship B as T1
    2026-05-16 start B
    2026-05-16 temp B 30
    2026-05-17 discard B
    """
  report = """
    Passing at the end of 2026-05-17: 1 of 1 pile

    C: PASS
      Material started as A on 2026-05-01 (line 1)
        qualified 2026-05-01 to 2026-05-15

    Shipped:
      T1: PASS, B on 2026-05-16

    Discarded:
      B on 2026-05-17

    Split or merged:
      A: split into B, C on 2026-05-16

    """
  with_tool(() => {
    expect run_command("-", input: log) == CommandResult { stdout: report }
  })
}

test "loads that leave on their fifteenth day fail, and are named in order" with scenarios {
  log = finished_pile() + """
    2026-05-15 split A into B C D
    2026-05-15 ship D as T9
    2026-05-15 ship B as T1
    """
  report = """
    Passing at the end of 2026-05-15: 1 of 1 pile
    Shipped without passing: T9, T1

    C: PASS
      Material started as A on 2026-05-01 (line 1)
        qualified 2026-05-01 to 2026-05-15

    Shipped:
      T9: FAIL, D on 2026-05-15
      T1: FAIL, B on 2026-05-15

    Split or merged:
      A: split into B, C, D on 2026-05-15

    """
  with_tool(() => {
    expect run_command("-", input: log) == CommandResult { exit_code: 1, stdout: report }
  })
}

test "a recall doesn't wipe out a cold reading on the shipping day" with scenarios {
  log = pile_one_day_short() + """
    2026-05-15 temp A 50
    2026-05-15 ship A as T1
    2026-05-15 recall T1 into R
    2026-05-15 temp R 60
    2026-05-16 temp R 60
    """
  report = """
    Passing at the end of 2026-05-16: 0 of 1 pile

    R: FAIL
      Material started as A on 2026-05-01 (line 1)
        falls short: only 14 of 15 days in its longest run, 2026-05-01 to 2026-05-14
          broken by 50 °C on 2026-05-15
          now: 1 day above 55 °C since 2026-05-16, with 0 turnings

    Shipped:
      T1: FAIL, A on 2026-05-15, recalled into R on 2026-05-15

    """
  with_tool(() => {
    expect run_command("-", input: log) == CommandResult { exit_code: 1, stdout: report }
  })
}

test "the shipping day can complete a recalled pile's period, but not the load's" with scenarios {
  log = finished_pile() + """
    2026-05-15 ship A as T1
    2026-05-18 recall T1 into A
    2026-05-19 ship A as T2
    """
  report = """
    Passing at the end of 2026-05-19: 0 of 0 piles

    Shipped:
      T1: FAIL, A on 2026-05-15, recalled into A on 2026-05-18
      T2: PASS, A on 2026-05-19

    """
  with_tool(() => {
    expect run_command("-", input: log) == CommandResult { stdout: report }
  })
}

test "a day away from the site breaks a recalled pile's run" with scenarios {
  log = pile_one_day_short() + """
    2026-05-14 ship A as T1
    2026-05-16 recall T1 into A
    2026-05-16 temp A 60
    """
  with_tool(() => {
    outcome = run_command("-", input: log)
    expect outcome.exit_code == 1 and outcome.stdout.contains("broken by no reading on 2026-05-15")
  })
}

test "a failed pile that's discarded doesn't spoil the exit code" with scenarios {
  log = finished_pile() + "2026-05-15 start B\n2026-05-15 discard B\n"
  with_tool(() => {
    expect run_command("-", input: log)
      == CommandResult { stdout: passing_report + "\nDiscarded:\n  B on 2026-05-15\n" }
  })
}

test "every discard is listed, even if no pile is left" with scenarios {
  log = """
    2026-05-01 start A
    2026-05-01 split A into B C
    2026-05-02 discard C
    2026-05-02 discard B
    2026-05-03 start C
    2026-05-03 discard C
    """
  report = """
    Passing at the end of 2026-05-03: 0 of 0 piles

    Discarded:
      C on 2026-05-02
      B on 2026-05-02
      C on 2026-05-03

    Split or merged:
      A: split into B, C on 2026-05-01

    """
  with_tool(() => {
    expect run_command("-", input: log) == CommandResult { stdout: report }
  })
}

test "piles that were merged and then discarded aren't called judged" with scenarios {
  log = finished_pile() + """
    2026-05-16 start B
    2026-05-16 start C
    2026-05-16 merge B C into D
    2026-05-16 discard D
    """
  report = """
    Passing at the end of 2026-05-16: 1 of 1 pile

    A: PASS
      Material started as A on 2026-05-01 (line 1)
        qualified 2026-05-01 to 2026-05-15

    Discarded:
      D on 2026-05-16

    Split or merged:
      B: merged into D on 2026-05-16
      C: merged into D on 2026-05-16

    """
  with_tool(() => {
    expect run_command("-", input: log) == CommandResult { stdout: report }
  })
}
