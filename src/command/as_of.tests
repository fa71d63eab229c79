// The reports that --as-of prints.
import server/scenarios { CommandResult, run_command }
import ./helpers { hot_pile, passing_report, recall_log, with_tool }

// Pile A qualifies with the last entry of 2026-05-15, and is mixed with fresh material the next
// day.
fn spring_log() -> Text {
  "# Spring\n" + hot_pile(15, [2, 5, 8, 11, 15]) + """
    2026-05-16 start F
    2026-05-16 merge A F into Blend
    2026-05-16 temp Blend 58
    """
}

test "--as-of leaves out the entries after its date" with scenarios {
  report = """
    Passing at the end of 2026-05-14: 0 of 1 pile

    A: FAIL
      Material started as A on 2026-05-01 (line 2)
        falls short: only 14 of 15 days in its longest run, 2026-05-01 to 2026-05-14
          now: 14 days above 55 °C since 2026-05-01, with 4 turnings

    """
  with_tool(() => {
    expect run_command("--as-of 2026-05-14 -", input: spring_log())
      == CommandResult { exit_code: 1, stdout: report }
  })
}

test "--as-of counts every entry on its date" with scenarios {
  with_tool(() => {
    expect run_command("--as-of 2026-05-15 -", input: spring_log())
      == CommandResult { stdout: passing_report.replace("line 1", "line 2") }
  })
}

test "a load is away until its recall, and the report has its last entry's date" with scenarios {
  report = """
    Passing at the end of 2026-05-02: 0 of 1 pile
    Shipped without passing: T1

    C: FAIL
      Material started as A on 2026-05-01 (line 1)
        falls short: only 2 of 15 days in its longest run, 2026-05-01 to 2026-05-02
          now: 2 days above 55 °C since 2026-05-01, with 0 turnings

    Shipped:
      T1: FAIL, B on 2026-05-02

    Split or merged:
      A: split into B, C on 2026-05-02

    """
  with_tool(() => {
    expect run_command("--as-of 2026-05-04 -", input: recall_log)
      == CommandResult { exit_code: 1, stdout: report }
  })
}

test "piles that have since been discarded are still standing" with scenarios {
  report = """
    Passing at the end of 2026-05-05: 0 of 2 piles

    C: FAIL
      Material started as A on 2026-05-01 (line 1)
        falls short: only 2 of 15 days in its longest run, 2026-05-01 to 2026-05-02
          broken by no reading on 2026-05-03
          now: no run, with no reading on 2026-05-05

    D: FAIL
      Material started as A on 2026-05-01 (line 1)
        falls short: only 2 of 15 days in its longest run, 2026-05-01 to 2026-05-02
          broken by no reading on 2026-05-03
          now: no run, with no reading on 2026-05-05

    Shipped:
      T1: FAIL, B on 2026-05-02, recalled into D on 2026-05-05

    Split or merged:
      A: split into B, C on 2026-05-02

    """
  with_tool(() => {
    expect run_command("--as-of 2026-05-05 -", input: recall_log)
      == CommandResult { exit_code: 1, stdout: report }
  })
}

test "the last --as-of counts, and a late enough date gives the usual report" with scenarios {
  options = each(
    "--as-of 2026-05-06",
    "--as-of 9999-12-31",
    "--as-of 2026-05-01 --as-of 2026-12-31",
    "--as-of never --as-of 2026-12-31",
  )
  report = """
    Passing at the end of 2026-05-06: 0 of 0 piles

    Shipped:
      T1: FAIL, B on 2026-05-02, recalled into D on 2026-05-05

    Discarded:
      C on 2026-05-06
      D on 2026-05-06

    Split or merged:
      A: split into B, C on 2026-05-02

    """
  with_tool(() => {
    expect run_command("{options} -", input: recall_log) == CommandResult { stdout: report }
  })
}
