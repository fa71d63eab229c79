// The warning about a turning that may have been entered twice.
import server/scenarios { CommandResult, run_command }
import ./helpers { hot_pile, passing_report, with_tool }

fn repeat_warning(line_number: Int, pile: Str, date: Str) -> Text {
  "windrow: line {line_number}: warning: pile {pile} was already turned on {date}, "
    + "and the turning was counted again\n"
}

test "a turning that's entered twice counts twice, with a warning" with scenarios {
  log = hot_pile(15, [1, 4, 7, 15]) + "2026-05-15 temp A 61\n2026-05-15 turn A\n"
  with_tool(() => {
    expect run_command("-", input: log)
      == CommandResult { stdout: passing_report, stderr: repeat_warning(22, "A", "2026-05-15") }
  })
}

test "a turning that's repeated after the date gets no warning" with scenarios {
  log = hot_pile(15, [1, 4, 7, 15]) + """
    2026-05-15 turn A
    2026-05-16 turn A
    2026-05-16 turn A
    """
  with_tool(() => {
    expect run_command("--as-of 2026-05-15 -", input: log)
      == CommandResult { stdout: passing_report, stderr: repeat_warning(21, "A", "2026-05-15") }
  })
}

type Name = a | b
type Step = turn(Name) | turn_with_comment(Name) | strike_out(Name) | measure(Name) | mix | next_day
type Steps = List<Step> where it.size <= 25

// Piles a and b stand after every step, though `mix` makes new piles under those names.
fn Step.lines(self, date: Str) -> List<Text> {
  match self {
    :turn(pile) => ["{date} turn {pile.name}"]
    :turn_with_comment(pile) => [" {date}\tturn  {pile.name} # again"]
    :strike_out(pile) => ["# {date} turn {pile.name}"]
    :measure(pile) => ["{date} temp {pile.name} 60"]
    :mix => ["{date} merge a b into c", "{date} split c into a b"]
    :next_day => [""]
  }
}

test "just the turnings that repeat a date and a name get a warning" (steps: Steps) with scenarios {
  var lines: List<Text> = ["2026-05-01 start a", "2026-05-01 start b"]
  var day = 1, turnings = List<(Int, Name)>(), warnings = ""
  for step in steps {
    date = "2026-05-{day.zero_pad(2)}"
    lines.append(step.lines(date))
    match step {
      :turn(pile) | :turn_with_comment(pile) => {
        if turnings.has((day, pile)) { warnings.add(repeat_warning(lines.size, pile.name, date)) }
        turnings.push((day, pile))
      }
      :next_day => day += 1
      else => {}
    }
  }

  with_tool(() => {
    outcome = run_command("-", input: lines.join("\n"))
    expect outcome.exit_code == 1 and outcome.stderr == warnings
  })
}
