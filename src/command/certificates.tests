// The certificates that --load prints.
import server/scenarios { CommandResult, run_command }
import ./helpers { finished_pile, hot_pile, with_tool }

test "a load that passed exits with 0, whatever the other piles and loads do" with scenarios {
  log = finished_pile() + """
    2026-05-16 ship A as A
    2026-05-16 start A
    2026-05-16 temp A 30
    2026-05-17 start B
    2026-05-17 ship B as T2
    """
  left = "Load A left on 2026-05-16 (line 22)\n"
  section = """

    A: PASS
      Material started as A on 2026-05-01 (line 1)
        qualified 2026-05-01 to 2026-05-15

    """
  with_tool(() => {
    expect run_command("--load A -", input: log) == CommandResult { stdout: left + section }
    expect run_command("--load A -", input: log + "\n2026-05-18 recall A into C")
      == CommandResult { stdout: left + "Recalled into C on 2026-05-18\n" + section }
  })
}

test "a certificate keeps its verdict after a recall" with scenarios {
  log = finished_pile() + """
    2026-05-15 split A into B C
    2026-05-15 ship B as T1
    2026-05-16 recall T1 into B
    2026-05-16 temp B 60
    """
  certificate = """
    Load T1 left on 2026-05-15 (line 23)
    Recalled into B on 2026-05-16

    B: FAIL
      Material started as A on 2026-05-01 (line 1)
        falls short: only 14 of 15 days in its longest run, 2026-05-01 to 2026-05-14

    """
  with_tool(() => {
    expect run_command("--load T1 -", input: log)
      == CommandResult { exit_code: 1, stdout: certificate }
  })
}

test "material that's started on the shipping day fails its load" with scenarios {
  log = finished_pile() + """
    2026-05-20 start F
    2026-05-20 merge A F into M
    2026-05-20 temp M 65
    2026-05-20 ship M as T1
    """
  certificate = """
    Load T1 left on 2026-05-20 (line 25)

    M: FAIL
      Material started as A on 2026-05-01 (line 1)
        qualified 2026-05-01 to 2026-05-15
      Material started as F on 2026-05-20 (line 22)
        falls short: no day stayed above 55 °C

    """
  with_tool(() => {
    expect run_command("--load T1 -", input: log)
      == CommandResult { exit_code: 1, stdout: certificate }
  })
}

test "reasons that differ only in their now: lines are certified once" with scenarios {
  // Neither piece is behind the other: B has had more hot days since the break, and C a turning.
  log = hot_pile(5, []) + """
    2026-05-06 temp A 50
    2026-05-07 split A into B C
    2026-05-07 temp B 60
    2026-05-08 temp B 60
    2026-05-08 temp C 60
    2026-05-08 turn C
    2026-05-08 merge B C into D

    """
  certificate = """
    Load T1 left on 2026-05-09 (line 14)

    D: FAIL
      Material started as A on 2026-05-01 (line 1)
        falls short: only 5 of 15 days in its longest run, 2026-05-01 to 2026-05-05
          broken by 50 °C on 2026-05-06

    """
  with_tool(() => {
    expect run_command("-", input: log).stdout.count("part falls short") == 2
    expect run_command("--load T1 -", input: log + "2026-05-09 ship D as T1")
      == CommandResult { exit_code: 1, stdout: certificate }
  })
}

test "the last --load counts" with scenarios {
  log = finished_pile() + """
    2026-05-15 split A into B C
    2026-05-15 ship B as T1
    2026-05-16 ship C as T2
    """
  certificate = """
    Load T2 left on 2026-05-16 (line 24)

    C: PASS
      Material started as A on 2026-05-01 (line 1)
        qualified 2026-05-01 to 2026-05-15

    """
  with_tool(() => {
    expect run_command("--load T1 --load T2 -", input: log) == CommandResult { stdout: certificate }
  })
}
