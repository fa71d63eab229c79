// Words the survey for a site manager, and one load of it for a buyer.
import time
import ./entry { Entry }
import ./history { Celsius }
import ./loads { Load, Loads }
import ./material { Material }
import ./meaning { is_standing, load_passes, pile_passes, was_shipped }
import ./pile { Pile }
import ./portion { Attempt, Break, Run, Shortfall, required_days, required_turnings, threshold }
import ./site { Batch, Discard, Survey }

// Only a pile that's still on the site has a `now:` line under each reason.
type Subject = standing_pile | load

spec fn heading(name: Str, passes: Bool) -> [u8] {
  name.bytes + if passes { ": PASS\n".bytes } else { ": FAIL\n".bytes }
}

// Whether a line of the report gives the pile this verdict.
pub spec fn lists(report: [u8], name: Str, passes: Bool) -> Bool {
  any at in 0..report.size { appears_at(report, "\n".bytes + heading(name, passes), at) }
}

spec fn shows(text: [u8], part: [u8]) -> Bool {
  any at in 0..=text.size { appears_at(text, part, at) }
}

// How a load's line of the report begins.
spec fn load_line(number: Str, passes: Bool) -> [u8] {
  "  ".bytes + number.bytes + if passes { ": PASS, ".bytes } else { ": FAIL, ".bytes }
}

// Whether every load is listed with the verdict that the log gives it, and every discard too.
spec fn lists_departures(report: [u8], log: [Entry]) -> Bool {
  (every number: Text {
    if was_shipped(log, number) { shows(report, load_line(number, load_passes(log, number))) }
  })
    and every entry in log {
      if entry.event is :discard(name) { shows(report, "  {name} on {entry.date}\n") }
    }
}

proof fn departures_stay_listed(before: [u8], text: [u8], after: [u8], log: [Entry]) {
  claim if lists_departures(text, log) { lists_departures(before + text + after, log) }
}

proof fn stays_shown(before: [u8], text: [u8], after: [u8], part: [u8]) {
  claim if shows(text, part) { shows(before + text + after, part) }
}

proof fn stays_listed(before: [u8], text: [u8], after: [u8], name: Str, passes: Bool) {
  claim if lists(text, name, passes) { lists(before + text + after, name, passes) }
}

pub fn write(survey: Survey) -> Text {
  // Every standing pile is listed, with the verdict that the log gives it.
  claim every name: Text {
    if is_standing(survey.log, name) { lists(result, name, pile_passes(survey.log, name)) }
  }

  claim lists_departures(result, survey.log)

  var piles = "", gone = "", standing = 0, passing = 0
  for name, slot in survey.slots {
    invariant every done: Text {
      if is_standing(survey.log, done) and not _rest.has(done) {
        lists(piles, done, pile_passes(survey.log, done))
      }
    }

    match slot {
      :standing(pile) => {
        standing += 1
        if pile.passes() { passing += 1 }
        section = "\n{describe_pile(name, pile, survey.batches, :standing_pile)}"
        prove appears_at(section, "\n".bytes + heading(name, pile_passes(survey.log, name)), 0)
        proof stays_listed(piles, section, [], name, pile_passes(survey.log, name))
        piles.add(section)
      }
      :gone(fate) => match fate.change {
        :split(_) | :merged(_) => gone.add("  {name}: {fate.describe()}\n")
        :shipped(_) | :discarded => {}
      }
    }
  }

  counts = "{passing.with_commas()} of {standing.with_noun("pile", "piles")}"
  summary = "Passing at the end of {survey.date}: {counts}\n"
  failures = loads.failures(survey.loads)
  alert = if failures.is_empty() { "" } else { "Shipped without passing: {failures.join(", ")}\n" }
  departures = describe_departures(survey)
  footer = titled("Split or merged", gone)
  proof departures_stay_listed(
    summary.bytes + alert.bytes + piles.bytes,
    departures,
    footer,
    survey.log,
  )
  summary + alert + piles + departures + footer
}

pub fn certify(survey: Survey, number: Str) -> Text {
  require survey.loads.has(number)
  claim lists(result, survey.loads[number].name, load_passes(survey.log, number))

  load = survey.loads[number]
  var preface = "Load {number} left on {load.date} (line {load.line_number})\n"
  if load.recall is some(recall) {
    preface.add("Recalled into {recall.into} on {recall.date}\n")
  }

  section = "\n{describe_pile(load.name, load.pile, survey.batches, :load)}"
  prove appears_at(section, "\n".bytes + heading(load.name, load.pile.passes()), 0)
  proof stays_listed(preface, section, [], load.name, load.pile.passes())
  preface + section
}

// A section is left out if it has no lines.
fn titled(title: Str, lines: Str) -> Text {
  claim every part: List<u8> {
    if shows(lines, part) { shows(result, part) }
  }

  if lines.is_empty() { "" } else { "\n{title}:\n{lines}" }
}

fn describe_departures(survey: Survey) -> Text {
  claim lists_departures(result, survey.log)

  shipped = titled("Shipped", list_loads(survey.loads))
  discarded = titled("Discarded", list_discards(survey.discards))
  prove every part: List<u8> {
    if shows(shipped, part) or shows(discarded, part) {
      shows(shipped.bytes + discarded.bytes, part)
    }
  }

  shipped + discarded
}

fn list_loads(shipped: Loads) -> Text {
  claim every number, load in shipped { shows(result, load_line(number, load.pile.passes())) }

  var lines = ""
  for number, load in shipped {
    line = describe_load(number, load)
    prove appears_at(line, load_line(number, load.pile.passes()), 0)
    proof stays_shown(lines, line, [], load_line(number, load.pile.passes()))
    lines.add(line)
  }

  lines
}

fn describe_load(number: Str, load: Load) -> Text {
  claim load_line(number, load.pile.passes()).is_prefix_of(result.bytes)

  var line = "  {number}: {verdict(load.pile)}, {load.name} on {load.date}"
  if load.recall is some(recall) { line.add(", recalled into {recall.into} on {recall.date}") }
  line + "\n"
}

fn list_discards(discards: [Discard]) -> Text {
  claim every discard in discards { shows(result, "  {discard.name} on {discard.date}\n") }

  var lines = ""
  for discard in discards {
    line = "  {discard.name} on {discard.date}\n"
    prove appears_at(line, line, 0)
    proof stays_shown(lines, line, [], line)
    lines.add(line)
  }

  lines
}

fn verdict(pile: Pile) -> Str {
  if pile.passes() { "PASS" } else { "FAIL" }
}

fn describe_pile(name: Str, pile: Pile, batches: [Batch], subject: Subject) -> Text {
  claim heading(name, pile.passes()).is_prefix_of(result.bytes)

  var text = "{name}: {verdict(pile)}\n"
  for id in pile.batches.keys().sorted() {
    text.add(describe_material(batches[id], pile.batches[id], subject))
  }

  text
}

fn describe_material(batch: Batch, material: Material, subject: Subject) -> Text {
  var findings = Set<Text>()  // Portions with different histories can have the same reason.
  for first in material.periods.sorted() {
    findings.add("qualified {date(first)} to {date(first + required_days - 1)}\n")
  }

  for portion in material.pending {
    findings.add(match subject {
      :standing_pile =>
        describe_shortfall(portion.shortfall else panic("a survey ends its last day"))

      // Material that was started on the shipping day hasn't had a day, and so has no attempt.
      :load => describe_reason(portion.shortfall?.best)
    })
  }

  var text = "  Material started as {batch.name} on {batch.date} (line {batch.line_number})\n"
  for finding in findings {
    text.add("    {if findings.size > 1 { "part " } else { "" }}{finding}")
  }

  text
}

fn describe_reason(best: Attempt?) -> Text {
  reason = if best is some(attempt) {
    describe_attempt(attempt)
  } else {
    "no day stayed above {degrees(threshold)}"
  }

  "falls short: {reason}\n"
}

fn describe_shortfall(shortfall: Shortfall) -> Text {
  now = match shortfall.latest {
    :running(run) => describe_current_run(run)
    :broken(cause) => "no run, with {describe_break(cause)}"
  }

  "{describe_reason(shortfall.best)}      now: {now}\n"
}

fn describe_attempt(attempt: Attempt) -> Text {
  run = attempt.run
  dates = "{date(run.first)} to {date(run.last)}"
  if run.days() == required_days {
    return "only {run.turnings} of {required_turnings} turnings in its best {required_days} days, {dates}"
  }

  var text = "only {run.days()} of {required_days} days in its longest run, {dates}"
  if attempt.broken_by is some(cause) { text.add("\n      broken by {describe_break(cause)}") }
  text
}

fn describe_current_run(run: Run) -> Text {
  days = run.days().with_noun("day", "days")
  turnings = run.turnings.with_noun("turning", "turnings")
  counted = if run.days() > required_days { " in the last {required_days}" } else { "" }
  "{days} above {degrees(threshold)} since {date(run.first)}, with {turnings}{counted}"
}

fn describe_break(cause: Break) -> Text {
  match cause.reading {
    some(reading) => "{degrees(reading)} on {date(cause.day)}"
    none => "no reading on {date(cause.day)}"
  }
}

fn degrees(reading: Celsius) -> Text { "{reading.text().without_trailing_zeros()} °C" }

fn date(day: Int) -> time.Date { time.Date.from_day_number(day) }
