// The tests in this folder, and those in main.tests, run the real main on a simulated machine.
// These are the helpers and logs that they share.
import server/scenarios { CommandResult, run_command }
import ../main

pub const example_log: Str = embed "../../examples/site.log"

// Runs the scene on a machine that has the tool, and one file, site.log.
pub fn with_tool(site_log: Str = example_log, scene: fn()) {
  scenarios.run(main.main, autostart: false, files: [("site.log", site_log)], scene)
}

// Expects exit code 2, this message alone, and no report or certificate.
pub fn expect_refused(arguments: Str, log: [u8], message: Str) {
  with_tool(() => {
    expect run_command(arguments, input: log)
      == CommandResult { exit_code: 2, stderr: "windrow: {message}\n" }
  })
}

// The entries for pile A, which is at 60 °C from the `first` to the `last` of May.
pub fn hot_days(first: Int, last: Int, turned_on: [Int]) -> Text {
  var log = ""
  for day in first..=last {
    log.add("2026-05-{day.zero_pad(2)} temp A 60\n")
    if turned_on.has(day) { log.add("2026-05-{day.zero_pad(2)} turn A\n") }
  }

  log
}

// A log of pile A, which is at 60 °C on the first `days` days of May.
pub fn hot_pile(days: Int, turned_on: [Int]) -> Text {
  "2026-05-01 start A\n" + hot_days(1, days, turned_on)
}

const five_turning_days: List<Int> = [1, 4, 7, 10, 13]

// Pile A qualifies at the end of 2026-05-15. The log has 21 lines.
pub fn finished_pile() -> Text { hot_pile(15, five_turning_days) }

// Pile A needs only a hot day on 2026-05-15. The log has 20 lines.
pub fn pile_one_day_short() -> Text { hot_pile(14, five_turning_days) }

pub const passing_report = """
  Passing at the end of 2026-05-15: 1 of 1 pile

  A: PASS
    Material started as A on 2026-05-01 (line 1)
      qualified 2026-05-01 to 2026-05-15

  """

pub const recall_log = """
  2026-05-01 start A
  2026-05-01 temp A 60
  2026-05-02 temp A 61
  2026-05-02 split A into B C
  2026-05-02 ship B as T1
  2026-05-05 recall T1 into D
  2026-05-06 discard C
  2026-05-06 discard D

  """
