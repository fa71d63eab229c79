// Words the survey for a site manager, and one load of it for a buyer.
import time
import ./history { Celsius }
import ./listing {
  append, lists_discards, lists_loads, lists_piles, load_heading, pile_heading, shows,
}
import ./loads { Load, Loads }
import ./material { Material }
import ./meaning { load_passes }
import ./pile { Pile }
import ./portion { Attempt, Break, Latest, Run, required_days, required_turnings, threshold }
import ./site { Batch, Discard, Survey }
import ./yard { Slots }

// Only a pile that's still on the site has a `now:` line under each reason.
type Subject = standing_pile | load

pub fn write(survey: Survey) -> Text {
  claim lists_piles(result, survey.log)
  claim lists_loads(result, survey.log) and lists_discards(result, survey.log)

  var report = summary_line(survey) + failed_loads_line(survey.loads)
  append(edit report, pile_sections(survey))
  append(edit report, titled("Shipped", load_lines(survey.loads)))
  append(edit report, titled("Discarded", discard_lines(survey.discards)))
  append(edit report, titled("Split or merged", split_or_merged_lines(survey.slots)))
  report
}

pub fn certify(survey: Survey, number: Str) -> Text {
  require survey.loads.has(number)
  claim shows(result, pile_heading(survey.loads[number].name, load_passes(survey.log, number)))

  load = survey.loads[number]
  var certificate = "Load {number} left on {load.date} (line {load.line_number})\n"
  if load.recall is some(recall) {
    certificate.add("Recalled into {recall.into} on {recall.date}\n")
  }

  append(edit certificate, pile_section(load.name, load.pile, survey.batches, :load))
  certificate
}

fn summary_line(survey: Survey) -> Text {
  standing = survey.slots.count((_, slot) => slot is :standing(_))
  passing = survey.slots.count((_, slot) => slot is :standing(pile) and pile.passes())
  counts = "{passing.with_commas()} of {standing.with_noun("pile", "piles")}"
  "Passing at the end of {survey.date}: {counts}\n"
}

fn failed_loads_line(shipped: Loads) -> Text {
  failures = loads.failures(shipped)
  if failures.is_empty() { "" } else { "Shipped without passing: {failures.join(", ")}\n" }
}

fn pile_sections(survey: Survey) -> Text {
  claim lists_piles(result, survey.log)

  var sections = ""
  for name, slot in survey.slots {
    if slot is :standing(pile) {
      append(edit sections, pile_section(name, pile, survey.batches, :standing_pile))
    }
  }

  sections
}

// A list is left out if it has no lines.
fn titled(title: Str, lines: Str) -> Text {
  claim every part: List<u8> {
    if shows(lines, part) { shows(result, part) }
  }

  if lines.is_empty() { "" } else { "\n{title}:\n{lines}" }
}

fn load_lines(shipped: Loads) -> Text {
  claim every number, load in shipped { shows(result, load_heading(number, load.pile.passes())) }

  var lines = ""
  for number, load in shipped { append(edit lines, load_line(number, load)) }
  lines
}

fn load_line(number: Str, load: Load) -> Text {
  claim load_heading(number, load.pile.passes()).is_prefix_of(result.bytes)

  var line = "  {number}: {verdict(load.pile)}, {load.name} on {load.date}"
  if load.recall is some(recall) { line.add(", recalled into {recall.into} on {recall.date}") }
  line + "\n"
}

fn discard_lines(discards: [Discard]) -> Text {
  claim every discard in discards { shows(result, "  {discard.name} on {discard.date}\n") }

  var lines = ""
  for discard in discards { append(edit lines, "  {discard.name} on {discard.date}\n") }
  lines
}

fn split_or_merged_lines(slots: Slots) -> Text {
  var lines = ""
  for name, slot in slots {
    :gone(fate) = slot else continue
    match fate.change {
      :split(_) | :merged(_) => lines.add("  {name}: {fate.describe()}\n")
      :shipped(_) | :discarded => {}
    }
  }

  lines
}

fn verdict(pile: Pile) -> Str {
  if pile.passes() { "PASS" } else { "FAIL" }
}

fn pile_section(name: Str, pile: Pile, batches: [Batch], subject: Subject) -> Text {
  claim pile_heading(name, pile.passes()).is_prefix_of(result.bytes)

  var text = "\n{name}: {verdict(pile)}\n"
  for id in pile.batches.keys().sorted() {
    text.add(material_lines(batches[id], pile.batches[id], subject))
  }

  text
}

fn material_lines(batch: Batch, material: Material, subject: Subject) -> Text {
  var findings = Set<Text>()  // Portions with different histories can have the same reason.
  for first in material.periods.sorted() {
    findings.add("qualified {date(first)} to {date(first + required_days - 1)}\n")
  }

  for portion in material.pending {
    findings.add(match subject {
      :standing_pile => {
        shortfall = portion.shortfall else panic("a survey ends its last day")
        falls_short_lines(shortfall.best) + now_line(shortfall.latest)
      }

      // Material that was started on the shipping day hasn't had a day, and so has no attempt.
      :load => falls_short_lines(portion.shortfall?.best)
    })
  }

  var text = "  Material started as {batch.name} on {batch.date} (line {batch.line_number})\n"
  for finding in findings {
    text.add("    {if findings.size > 1 { "part " } else { "" }}{finding}")
  }

  text
}

// How close a portion has come, and for a run that was too short, what broke it.
fn falls_short_lines(best: Attempt?) -> Text {
  attempt = best else return "falls short: no day stayed above {degrees(threshold)}\n"
  run = attempt.run
  dates = "{date(run.first)} to {date(run.last)}"
  if run.days() == required_days {
    turnings = "{run.turnings} of {required_turnings} turnings"
    return "falls short: only {turnings} in its best {required_days} days, {dates}\n"
  }

  var text = "falls short: only {run.days()} of {required_days} days in its longest run, {dates}\n"
  if attempt.broken_by is some(cause) { text.add("      broken by {describe_break(cause)}\n") }
  text
}

// Where a portion stands at the end of the report's day.
fn now_line(latest: Latest) -> Text {
  match latest {
    :running(run) => "      now: {describe_current_run(run)}\n"
    :broken(cause) => "      now: no run, with {describe_break(cause)}\n"
  }
}

fn describe_current_run(run: Run) -> Text {
  days = run.days().with_noun("day", "days")
  turnings = run.turnings.with_noun("turning", "turnings")
  counted = if run.days() > required_days { " in the last {required_days}" } else { "" }
  "{days} above {degrees(threshold)} since {date(run.first)}, with {turnings}{counted}"
}

fn describe_break(cause: Break) -> Text {
  match cause.reading {
    some(reading) => "{degrees(reading)} on {date(cause.day)}"
    none => "no reading on {date(cause.day)}"
  }
}

fn degrees(reading: Celsius) -> Text { "{reading.text().without_trailing_zeros()} °C" }

fn date(day: Int) -> time.Date { time.Date.from_day_number(day) }
