// Compares the checker with the model, on random sites.
import server/scenarios { run_command }
import ../command/helpers { with_tool }
import ../fixtures { survey_of }
import ../material { Material }
import ../pile { Pile }
import ../portion { Break, Shortfall }
import ../report { certify, write }
import ../site { Survey }
import ./model { Model, Route, Shipment, Start, all_have_periods, date_of }
import ./random_sites { pile_names, random_site }

// One batch in a pile or a load, as the model has it and as the checker does.
data Pairing { start: Start, routes: List<Route>, material: Material }

// Pairs the model's routes with the checker's material, by the line that started each batch, and in
// that order. The two have to have the same batches.
fn pair_batches(routes: [Route], pile: Pile, survey: Survey) -> List<Pairing> {
  starts = Set.of(routes.map(route => copy route.start)).keys().sorted_by(start => start.line)
  ids = pile.batches.keys().sorted_by(id => survey.batches[id].line_number)
  expect ids.map(id => survey.batches[id].line_number) == starts.map(start => start.line)

  List.filled_by(starts.size, at => Pairing {
    start: starts[at],
    routes: routes.filter(route => route.start == starts[at]),
    material: pile.batches[ids[at]],
  })
}

fn standing_pile(survey: Survey, name: Str) -> Pile {
  :standing(pile) = survey.slots[name] else panic("{name} is standing")
  pile
}

// All that the checker found is true of some route, and no route is left unaccounted for.
fn Pairing.expect_true_findings(self, last_day: Int) {
  for first in @material.periods {
    expect @routes.any(route => route.first_period(last_day) == first)
  }

  failing = @routes.filter(route => route.first_period(last_day) is none)
  shortfalls = failing.map(route => route.shortfall(last_day))
  for portion in @material.pending { expect shortfalls.has(portion.shortfall) }

  expect @material.passes() == failing.is_empty()
  if @material.passes() {
    for route in @routes {
      expect @material.periods.any(first => route.qualifies(first))
    }
  }
}

fn break_words(cause: Break) -> Text {
  reading = cause.reading else return "no reading on {date_of(cause.day)}"
  "{reading.text().without_trailing_zeros()} °C on {date_of(cause.day)}"
}

// How a certificate words a portion that falls short.
fn certificate_reason(shortfall: Shortfall?) -> Text {
  best = shortfall?.best else return "falls short: no day stayed above 55 °C\n"
  days = best.run.last - best.run.first + 1
  dates = "{date_of(best.run.first)} to {date_of(best.run.last)}"
  if days == 15 {
    return "falls short: only {best.run.turnings} of 5 turnings in its best 15 days, {dates}\n"
  }

  broken = if best.broken_by is some(cause) { "      broken by {break_words(cause)}\n" } else { "" }
  "falls short: only {days} of 15 days in its longest run, {dates}\n{broken}"
}

// The report also says where the portion stands now, since its pile is still on the site.
fn report_reason(shortfall: Shortfall?) -> Text {
  now = match shortfall?.latest else panic("a standing pile has had a day") {
    :broken(cause) => "no run, with {break_words(cause)}"
    :running(run) => {
      days = run.last - run.first + 1
      "{days.with_noun("day", "days")} above 55 °C since {date_of(run.first)}, "
        + "with {run.turnings.with_noun("turning", "turnings")}"
        + if days > 15 { " in the last 15" } else { "" }
    }
  }

  "{certificate_reason(shortfall)}      now: {now}\n"
}

// The lines about each batch. Which of its portions are listed is the checker's choice, and
// `expect_true_findings` judges that.
fn batch_lines(pairings: [Pairing], word_reason: fn(Shortfall?) -> Text) -> Text {
  var lines = ""
  for pairing in pairings {
    periods = pairing.material.periods.sorted()
      .map(first => "qualified {date_of(first)} to {date_of(first + 14)}\n")
    reasons = pairing.material.pending.map(portion => word_reason(portion.shortfall))
    findings = Set.of(periods + reasons).keys()
    prefix = if findings.size == 1 { "    " } else { "    part " }

    start = pairing.start
    lines.add("  Material started as {start.name} on {date_of(start.day)} (line {start.line})\n")
    lines.add(prefix + findings.join(prefix))
  }

  lines
}

fn verdict_word(passes: Bool) -> Str {
  if passes { "PASS" } else { "FAIL" }
}

fn shipped_line(load: Shipment) -> Text {
  back = if load.recall is some(recall) { ", recalled {recall}" } else { "" }
  "  {load.number}: {verdict_word(load.passes())}, {load.name} on {date_of(load.day)}{back}\n"
}

// The names in the order that the log first has them for a pile.
fn names_in_order(log: [Text]) -> List<Text> {
  words = log.flat_map(line => match line.words().list() {
    [_, "ship", pile, _, _] | [_, "recall", _, _, pile] => [copy pile]
    else => line.words().map(word => copy word)
  })

  Set.of(words.filter(word => pile_names.has(word))).keys()
}

// The whole report, with every verdict, pile and batch taken from the model.
fn expected_report(model: Model, survey: Survey) -> Text {
  var body = "", gone = "", passing = 0
  if not model.failures().is_empty() {
    body.add("Shipped without passing: {model.failures().join(", ")}\n")
  }

  for name in names_in_order(model.log) {
    routes = model.piles.get(name) else {
      if model.fates.get(name) is some(fate) { gone.add("  {name}: {fate}\n") }
      continue
    }

    passes = all_have_periods(routes, model.last_day)
    if passes { passing += 1 }
    body.add("\n{name}: {verdict_word(passes)}\n")
    body.add(batch_lines(pair_batches(routes, standing_pile(survey, name), survey), report_reason))
  }

  if not model.shipments.is_empty() { body.add("\nShipped:\n") }
  for load in model.shipments { body.add(shipped_line(load)) }
  if not model.discards.is_empty() { body.add("\nDiscarded:\n{model.discards.join("")}") }
  if not gone.is_empty() { body.add("\nSplit or merged:\n{gone}") }
  counts = "{passing.with_commas()} of {model.piles.size.with_noun("pile", "piles")}"
  "Passing at the end of {date_of(model.last_day)}: {counts}\n{body}"
}

// The model knows nothing of the entries after the load left, apart from its recall.
fn expected_certificate(load: Shipment, pairings: [Pairing]) -> Text {
  var text = "Load {load.number} left on {date_of(load.day)} (line {load.line})\n"
  if load.recall is some(recall) { text.add("Recalled {recall}\n") }
  text.add("\n{load.name}: {verdict_word(load.passes())}\n")
  text + batch_lines(pairings, certificate_reason)
}

fn expect_agreement(model: Model) {
  survey = survey_of(model.log)
  expect survey.passes() == model.passes_on(model.last_day)
  expect write(survey) == expected_report(model, survey)

  expect survey.slots.count((_, slot) => slot is :standing(_)) == model.piles.size
  for name, routes in model.piles {
    pairings = pair_batches(routes, standing_pile(survey, name), survey)
    for pairing in pairings { pairing.expect_true_findings(model.last_day) }
  }

  for load in model.shipments {
    pairings = pair_batches(load.routes, survey.loads[load.number].pile, survey)
    for pairing in pairings { pairing.expect_true_findings(load.last_day()) }
    expect certify(survey, load.number) == expected_certificate(load, pairings)
  }
}

test "random sites agree with the model" (seed: u64) { expect_agreement(random_site(seed)) }

test "random sites that material leaves agree with the model" (seed: u64) {
  expect_agreement(random_site(seed, has_departures: true))
}

// These are the sites that random_sites.tests shows to have many merged piles of each verdict.
test "the first 200 random sites agree with the model" {
  for seed in 0..200 { expect_agreement(random_site(u64(seed))) }
}

type SiteDay = Int where 0 <= it <= 45  // No random site's log gets as far as the last of these.

test "--as-of gives what the model had on that evening" (seed: u64, day: SiteDay) with scenarios {
  log = random_site(seed, has_departures: true).log.join("\n")
  then = random_site(seed, has_departures: true, as_of: day)

  with_tool(() => {
    outcome = run_command("--as-of {date_of(day)} -", input: log)
    expect outcome.stdout == expected_report(then, survey_of(then.log))
    expect outcome.exit_code == if then.passes_on(day) { 0 } else { 1 }
    expect outcome == run_command("-", input: then.log.join("\n"))
  })
}
