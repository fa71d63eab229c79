// The command line, and the report's way out. The tests of what the command says are in command/.
import server/scenarios { CommandResult, run_command, start_command }
import ./command/helpers { example_log, finished_pile, with_tool }

const example_report: Str = embed "../examples/site.report"
const loads_log: Str = embed "../examples/loads.log"
const readme: Str = embed "../README.md"

test "the example's report, from a file or from standard input" with scenarios {
  with_tool(() => {
    expected = CommandResult { exit_code: 1, stdout: example_report }
    expect run_command("site.log") == expected
    expect run_command("-", input: "\u{feff}" + example_log.replace("\n", "\r\n")) == expected
  })
}

test "README.md shows the whole output of each of its examples" with scenarios {
  (options, file, log) = each(
    ("", "site.log", example_log),
    ("", "loads.log", loads_log),
    ("--load T1 ", "loads.log", loads_log),
    ("--as-of 2026-06-16 ", "loads.log", loads_log),
  )
  (_, some(after_command)) = readme.cut_text("\ntmp/windrow {options}examples/{file}\n```\n")
    else panic("README.md has this command")
  shown = after_command.split_text("```\n").get(1) else panic("a block of output follows it")
  with_tool(() => { expect run_command("{options}-", input: log).stdout == shown })
}

test "the help shows the log's format" with scenarios {
  with_tool(() => {
    help = run_command("--help").stdout
    for part in ["merge B C into D", "ship D as T1", "recall T1 into E", "discard E", "--load"] {
      expect help.contains(part)
    }

    expect help.contains("--as-of DATE")
  })
}

test "a report that's lost isn't taken for a verdict" with scenarios {
  with_tool(() => {
    process = start_command("site.log")
    process.close_output()
    expect process.wait_for_exit(1m) == 3
  })
}

test "a certificate that's lost isn't taken for a verdict" with scenarios {
  log = finished_pile() + "2026-05-16 ship A as T1"
  with_tool(log, () => {
    process = start_command("--load T1 site.log")
    process.close_output()
    expect process.wait_for_exit(1m) == 3
  })
}
