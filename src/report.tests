// Compares the checker with a plain model of the spec, on random sites. The model keeps the whole
// diary of every route through the splits and merges, and tries every fifteen days in it.
import random
import server/scenarios { run_command }
import ./helpers { survey_of }
import ./main
import ./portion { Latest }

// Days count from 1970-01-01.
fn date_of(day: Int) -> time.Date { time.Date.from_day_number(day) }

// The entry that started a batch of fresh material.
data Start { name: Text, day: Int, line: Int }

// One way that a batch has gone through the splits and merges, with all that was logged on it.
data Route { start: Start, readings: List<(Int, Int)> = [], turnings: List<Int> = [] }

fn Route.is_hot(self, day: Int) -> Bool {
  readings = @readings.filter(((on, _)) => on == day)
  not readings.is_empty() and readings.all(((_, value)) => value > 55)
}

fn Route.turnings_in(self, first: Int, last: Int) -> Int {
  @turnings.count(day => first <= day <= last)
}

fn Route.qualifies(self, first: Int) -> Bool {
  for day in first..first + 15 {
    if not @is_hot(day) { return false }
  }

  @turnings_in(first, first + 14) >= 5
}

fn Route.first_period(self, last_day: Int) -> Int? {
  for first in 0..=last_day - 14 {
    if @qualifies(first) { return first }
  }

  none
}

// The verdict on a pile or a load that has these routes, at the end of `last_day`.
fn all_have_periods(routes: [Route], last_day: Int) -> Bool {
  routes.all(route => route.first_period(last_day) is not none)
}

fn Route.break_on(self, day: Int) -> Break? {
  if @is_hot(day) { return none }
  cold = @readings.first_where(((on, value)) => on == day and value <= 55)
  Break { day, reading: if cold is some((_, value)) { Celsius.read("{value}") } else { none } }
}

// The hot days that end on `last`, going back no more than `limit` days.
fn Route.run_to(self, last: Int, limit: Int) -> Run {
  var first = last
  while last - first + 1 < limit and @is_hot(first - 1) { first -= 1 }
  Run { first, last, turnings: @turnings_in(max(first, last - 14), last) }
}

// Returns none if the route hasn't had a day yet, as when it's shipped on the day that it starts.
fn Route.shortfall(self, last_day: Int) -> Shortfall? {
  if @start.day > last_day { return none }

  var attempts = List<Attempt>()
  for last in 0..=last_day {
    if not @is_hot(last) { continue }
    broken_by = if last < last_day { @break_on(last + 1) } else { none }
    attempts.push(Attempt { run: @run_to(last, 15), broken_by })
  }

  attempts.sort_by(each_one => (each_one.run.last - each_one.run.first, each_one.run.turnings))
  latest: Latest = match @break_on(last_day) {
    some(cause) => :broken(cause)
    none => :running(@run_to(last_day, last_day + 1))
  }

  Shortfall { best: attempts.last(), latest }
}

// A load keeps the routes that its pile had when it left.
data Shipment {
  number: Text,
  name: Text,
  day: Int,
  line: Int,
  routes: List<Route>,
  recall: Text? = none,
}

// The last day that has a say in the load's verdict.
fn Shipment.last_day(self) -> Int { @day - 1 }

fn Shipment.passes(self) -> Bool { all_have_periods(@routes, @last_day()) }

data Model {
  piles: Map<Text, List<Route>> = Map(),
  fates: Map<Text, Text> = Map(),  // How each name came to an end, unless its pile left the site.
  shipments: List<Shipment> = [],
  discards: List<Text> = [],
  log: List<Text> = [],
  last_day: Int = 0,
}

fn Model.note(edit self, day: Int, event: Str) {
  @log.push("{date_of(day)} {event}")
  @last_day = day
}

fn Model.start(edit self, day: Int, name: Str) {
  @note(day, "start {name}")
  @piles[name] = [Route { start: Start { name, day, line: @log.size } }]
}

fn Model.measure(edit self, day: Int, name: Str, values: [Int]) {
  @note(day, "temp {name} {values.map(value => "{value}").join(" ")}")
  for edit route in @piles[name] { route.readings.append(values.map(value => (day, value))) }
}

fn Model.turn(edit self, day: Int, name: Str) {
  @note(day, "turn {name}")
  for edit route in @piles[name] { route.turnings.push(day) }
}

fn Model.split(edit self, day: Int, name: Str, pieces: [Text]) {
  @note(day, "split {name} into {pieces.join(" ")}")
  routes = @piles.swap_remove(name) else panic("it's standing")
  for piece in pieces { @piles[piece] = routes }
  @fates[name] = "split into {pieces.join(", ")} on {date_of(day)}"
}

fn Model.merge(edit self, day: Int, sources: [Text], merged: Str) {
  @note(day, "merge {sources.join(" ")} into {merged}")
  var routes = List<Route>()
  for name in sources {
    routes.append(@piles.swap_remove(name) else panic("it's standing"))
  }

  @piles[merged] = routes
  for name in sources { @fates[name] = "merged into {merged} on {date_of(day)}" }
}

fn Model.take_out(edit self, name: Str) -> List<Route> {
  _ = @fates.swap_remove(name)
  @piles.swap_remove(name) else panic("it's standing")
}

fn Model.ship(edit self, day: Int, name: Str, number: Str) {
  @note(day, "ship {name} as {number}")
  routes = @take_out(name)
  @shipments.push(Shipment { number, name, day, line: @log.size, routes })
}

fn Model.discard(edit self, day: Int, name: Str) {
  @note(day, "discard {name}")
  _ = @take_out(name)
  @discards.push("  {name} on {date_of(day)}\n")
}

fn Model.recall(edit self, day: Int, at: Int, name: Str) {
  @note(day, "recall {@shipments[at].number} into {name}")
  @piles[name] = @shipments[at].routes
  @shipments[at].recall = "into {name} on {date_of(day)}"
}

// The numbers of the loads that left without passing, and are still away.
fn Model.failures(self) -> List<Text> {
  @shipments.filter(load => load.recall is none and not load.passes()).map(load => copy load.number)
}

// The verdict on the whole site, at the end of this day.
fn Model.passes_on(self, day: Int) -> Bool {
  @failures().is_empty() and @piles.all((_, routes) => all_have_periods(routes, day))
}

const names: List<Text> = ["A", "B", "C", "D", "E"]

// Two or more of the choices, in any order.
fn pick_several(edit rng: random.Rng, take choices: List<Text>) -> List<Text> {
  rng.shuffle(edit choices)
  choices.truncate(2 + rng.below(choices.size - 1))
  choices
}

// Starts, splits or merges piles. The model's routes can multiply each time, so they're limited.
fn Model.rearrange(edit self, edit rng: random.Rng, day: Int) {
  name = names[rng.below(names.size)]
  free = names.filter(other => not @piles.has(other))
  if not @piles.has(name) {
    if day < 8 or rng.below(10) == 0 { @start(day, name) }
  } else if @piles.size == 1 or (not free.is_empty() and rng.below(3) == 0) {
    @split(day, name, pick_several(edit rng, free + [name]))
  } else {
    sources = pick_several(edit rng, @piles.keys())
    targets = sources + free
    if sources.sum(source => @piles[source].size) <= 24 {
      @merge(day, sources, targets[rng.below(targets.size)])
    }
  }
}

// Sometimes takes a pile off the site, and more often once it could have qualified. A load may come
// back within two days, so that its run is only sometimes broken.
fn Model.dispatch(edit self, edit rng: random.Rng, day: Int) {
  name = names[rng.below(names.size)]
  if not @piles.has(name) {
    at = @shipments.find_last_where(load => load.recall is none) else return
    if day <= @shipments[at].day + 2 and rng.below(4) == 0 { @recall(day, at, name) }
    return
  }

  if rng.below(if day < 13 { 20 } else { 5 }) > 0 { return }
  if rng.below(4) == 0 { return @discard(day, name) }

  // The first loads share their numbers with piles, in another order.
  count = @shipments.size
  @ship(day, name, if count < names.size { names[names.size - 1 - count] } else { "T{count}" })
}

// One to four readings, of which a single one is sometimes too cold.
fn random_readings(edit rng: random.Rng) -> List<Int> {
  var values = List.filled(1 + rng.below(4), 56)
  if rng.below(90) == 0 { values[rng.below(values.size)] = 54 + rng.below(2) }
  values
}

// Most days are hot and about one in three has a turning, so that piles often only just pass or
// only just fail. Piles are rearranged before, between and after a day's other events. With
// `as_of`, it's the same site as it stood on the evening of that day.
fn random_site(seed: u64, has_departures: Bool = false, as_of: Int? = none) -> Model {
  var rng = random.new(seed), model = Model {}
  model.start(0, "A")
  for day in 0..15 + rng.below(30) {
    if as_of is some(last) and day > last { break }
    if rng.below(100) == 0 { continue }
    for round in 0..2 {
      if rng.below(4) == 0 { model.rearrange(edit rng, day) }
      if has_departures { model.dispatch(edit rng, day) }
      for name in model.piles.keys() {
        if rng.below(10) < 9 - round { model.measure(day, name, random_readings(edit rng)) }
        if rng.below(6) == 0 { model.turn(day, name) }
      }
    }

    if rng.below(4) == 0 { model.rearrange(edit rng, day) }
    if has_departures { model.dispatch(edit rng, day) }
  }

  model
}

// One batch in a pile or a load, as the model has it and as the checker does.
data Pairing { start: Start, routes: List<Route>, material: Material }

// Pairs the model's routes with the checker's material, by the line that started each batch, and in
// that order. The two have to have the same batches.
fn pair_batches(routes: [Route], pile: Pile, survey: Survey) -> List<Pairing> {
  starts = Set.of(routes.map(route => copy route.start)).keys().sorted_by(start => start.line)
  ids = pile.batches.keys().sorted_by(id => survey.batches[id].line_number)
  expect ids.map(id => survey.batches[id].line_number) == starts.map(start => start.line)

  List.filled_by(starts.size, at => Pairing {
    start: starts[at],
    routes: routes.filter(route => route.start == starts[at]),
    material: pile.batches[ids[at]],
  })
}

fn standing_pile(survey: Survey, name: Str) -> Pile {
  :standing(pile) = survey.slots[name] else panic("{name} is standing")
  pile
}

// All that the checker found is true of some route, and no route is left unaccounted for.
fn Pairing.expect_true_findings(self, last_day: Int) {
  for first in @material.periods {
    expect @routes.any(route => route.first_period(last_day) == first)
  }

  failing = @routes.filter(route => route.first_period(last_day) is none)
  shortfalls = failing.map(route => route.shortfall(last_day))
  for portion in @material.pending { expect shortfalls.has(portion.shortfall) }

  expect @material.passes() == failing.is_empty()
  if @material.passes() {
    for route in @routes {
      expect @material.periods.any(first => route.qualifies(first))
    }
  }
}

fn break_words(cause: Break) -> Text {
  reading = cause.reading else return "no reading on {date_of(cause.day)}"
  "{reading.text().without_trailing_zeros()} °C on {date_of(cause.day)}"
}

// How a certificate words a portion that falls short.
fn certificate_reason(shortfall: Shortfall?) -> Text {
  best = shortfall?.best else return "falls short: no day stayed above 55 °C\n"
  days = best.run.last - best.run.first + 1
  dates = "{date_of(best.run.first)} to {date_of(best.run.last)}"
  if days == 15 {
    return "falls short: only {best.run.turnings} of 5 turnings in its best 15 days, {dates}\n"
  }

  broken = if best.broken_by is some(cause) { "      broken by {break_words(cause)}\n" } else { "" }
  "falls short: only {days} of 15 days in its longest run, {dates}\n{broken}"
}

// The report also says where the portion stands now, since its pile is still on the site.
fn report_reason(shortfall: Shortfall?) -> Text {
  now = match shortfall?.latest else panic("a standing pile has had a day") {
    :broken(cause) => "no run, with {break_words(cause)}"
    :running(run) => {
      days = run.last - run.first + 1
      "{days.with_noun("day", "days")} above 55 °C since {date_of(run.first)}, "
        + "with {run.turnings.with_noun("turning", "turnings")}"
        + if days > 15 { " in the last 15" } else { "" }
    }
  }

  "{certificate_reason(shortfall)}      now: {now}\n"
}

// The lines about each batch. Which of its portions are listed is the checker's choice, and
// `expect_true_findings` judges that.
fn batch_lines(pairings: [Pairing], word_reason: fn(Shortfall?) -> Text) -> Text {
  var lines = ""
  for pairing in pairings {
    periods = pairing.material.periods.sorted()
      .map(first => "qualified {date_of(first)} to {date_of(first + 14)}\n")
    reasons = pairing.material.pending.map(portion => word_reason(portion.shortfall))
    findings = Set.of(periods + reasons).keys()
    prefix = if findings.size == 1 { "    " } else { "    part " }

    start = pairing.start
    lines.add("  Material started as {start.name} on {date_of(start.day)} (line {start.line})\n")
    lines.add(prefix + findings.join(prefix))
  }

  lines
}

fn verdict_word(passes: Bool) -> Str {
  if passes { "PASS" } else { "FAIL" }
}

fn shipped_line(load: Shipment) -> Text {
  back = if load.recall is some(recall) { ", recalled {recall}" } else { "" }
  "  {load.number}: {verdict_word(load.passes())}, {load.name} on {date_of(load.day)}{back}\n"
}

// The names in the order that the log first has them for a pile.
fn names_in_order(log: [Text]) -> List<Text> {
  words = log.flat_map(line => match line.words().list() {
    [_, "ship", pile, _, _] | [_, "recall", _, _, pile] => [copy pile]
    else => line.words().map(word => copy word)
  })

  Set.of(words.filter(word => names.has(word))).keys()
}

// The whole report, with every verdict, pile and batch taken from the model.
fn expected_report(model: Model, survey: Survey) -> Text {
  var body = "", gone = "", passing = 0
  if not model.failures().is_empty() {
    body.add("Shipped without passing: {model.failures().join(", ")}\n")
  }

  for name in names_in_order(model.log) {
    routes = model.piles.get(name) else {
      if model.fates.get(name) is some(fate) { gone.add("  {name}: {fate}\n") }
      continue
    }

    passes = all_have_periods(routes, model.last_day)
    if passes { passing += 1 }
    body.add("\n{name}: {verdict_word(passes)}\n")
    body.add(batch_lines(pair_batches(routes, standing_pile(survey, name), survey), report_reason))
  }

  if not model.shipments.is_empty() { body.add("\nShipped:\n") }
  for load in model.shipments { body.add(shipped_line(load)) }
  if not model.discards.is_empty() { body.add("\nDiscarded:\n{model.discards.join("")}") }
  if not gone.is_empty() { body.add("\nSplit or merged:\n{gone}") }
  counts = "{passing.with_commas()} of {model.piles.size.with_noun("pile", "piles")}"
  "Passing at the end of {date_of(model.last_day)}: {counts}\n{body}"
}

// The model knows nothing of the entries after the load left, apart from its recall.
fn expected_certificate(load: Shipment, pairings: [Pairing]) -> Text {
  var text = "Load {load.number} left on {date_of(load.day)} (line {load.line})\n"
  if load.recall is some(recall) { text.add("Recalled {recall}\n") }
  text.add("\n{load.name}: {verdict_word(load.passes())}\n")
  text + batch_lines(pairings, certificate_reason)
}

fn expect_agreement(model: Model) {
  survey = survey_of(model.log)
  expect survey.passes() == model.passes_on(model.last_day)
  expect write(survey) == expected_report(model, survey)

  expect survey.slots.count((_, slot) => slot is :standing(_)) == model.piles.size
  for name, routes in model.piles {
    pairings = pair_batches(routes, standing_pile(survey, name), survey)
    for pairing in pairings { pairing.expect_true_findings(model.last_day) }
  }

  for load in model.shipments {
    pairings = pair_batches(load.routes, survey.loads[load.number].pile, survey)
    for pairing in pairings { pairing.expect_true_findings(load.last_day()) }
    expect certify(survey, load.number) == expected_certificate(load, pairings)
  }
}

test "random sites agree with the model" (seed: u64) { expect_agreement(random_site(seed)) }

test "random sites that material leaves agree with the model" (seed: u64) {
  expect_agreement(random_site(seed, has_departures: true))
}

test "nothing reads as a verdict once all of a site's material is discarded" (seed: u64) {
  var model = random_site(seed)
  for name in model.piles.keys() { model.discard(model.last_day, name) }
  (summary, some(rest)) = write(survey_of(model.log)).cut('\n') else panic("there's a first line")
  expect summary.ends_with(": 0 of 0 piles")
  for word in ["judge", "pass", "fail", "qualif", "above"] {
    expect not rest.lower_ascii().contains(word)
  }
}

// Random sites are too small for this. Here every number that a report can count to is `count`.
test "every count has commas between its thousands, and no line number does" {
  (count, written) = each((999, "999"), (1000, "1,000"), (2345, "2,345"))
  var finished = Model {}, hot = Model {}
  finished.start(0, "A")
  for day in 0..15 {
    finished.measure(day, "A", [60])
    finished.turn(day, "A")
  }

  finished.split(14, "A", List.filled_by(count, n => "P{n}"))
  expect write(survey_of(finished.log)).lines()[0].ends_with(": {written} of {written} piles")

  hot.start(0, "A")
  for day in 0..count { hot.measure(day, "A", [60]) }
  hot.start(count - 1, "B")
  hot.measure(count - 1, "B", [60])
  for _ in 0..count { hot.turn(count - 1, "B") }
  report = write(survey_of(hot.log))
  for part in ["now: {written} days", "with {written} turnings", "(line {count + 2})"] {
    expect report.contains(part)
  }
}

type SiteDay = Int where 0 <= it <= 45  // No random site's log gets as far as the last of these.

test "--as-of gives what the model had on that evening" (seed: u64, day: SiteDay) with scenarios {
  log = random_site(seed, has_departures: true).log.join("\n")
  then = random_site(seed, has_departures: true, as_of: day)

  scenarios.run(main.main, autostart: false, () => {
    outcome = run_command("--as-of {date_of(day)} -", input: log)
    expect outcome.stdout == expected_report(then, survey_of(then.log))
    expect outcome.exit_code == if then.passes_on(day) { 0 } else { 1 }
    expect outcome == run_command("-", input: then.log.join("\n"))
  })
}

test "the random sites have many merged piles that pass, and many that fail" {
  var verdicts = List<Bool>()
  for seed in 0..200 {
    model = random_site(u64(seed))
    expect_agreement(model)
    for _, routes in model.piles {
      if routes.size > 1 { verdicts.push(all_have_periods(routes, model.last_day)) }
    }
  }

  expect verdicts.count(passes => passes) >= 30 and verdicts.count(passes => not passes) >= 30
}

test "the random sites have many loads that pass and that fail, both recalled and not" {
  var shipments = List<Shipment>()
  for seed in 0..200 {
    shipments.append(random_site(u64(seed), has_departures: true).shipments)
  }

  for passes in [true, false] {
    for is_recalled in [true, false] {
      expect shipments.count(
        load => load.passes() == passes and (load.recall is not none) == is_recalled
      ) >= 20
    }
  }
}

test "the random sites often merge and split three or more piles at once" {
  var lines = List<Text>()
  for seed in 0..200 { lines.append(random_site(u64(seed)).log) }

  // Besides those piles, a line has a date, a verb, `into` and one more name.
  verb = each("merge", "split")
  expect lines.count(line => line.contains(verb) and line.words().count() >= 3 + 4) >= 100
}
