// A plain model of the spec. It keeps the whole diary of every route through the splits and merges,
// and tries every fifteen days in it. It borrows the checker's types, but none of its logic.
import time
import ../history { Celsius }
import ../portion { Attempt, Break, Latest, Run, Shortfall }

// Days count from 1970-01-01.
pub fn date_of(day: Int) -> time.Date { time.Date.from_day_number(day) }

// The entry that started a batch of fresh material.
pub data Start { name: Text, day: Int, line: Int }

// One way that a batch has gone through the splits and merges, with all that was logged on it.
pub data Route { start: Start, readings: List<(Int, Int)> = [], turnings: List<Int> = [] }

fn Route.is_hot(self, day: Int) -> Bool {
  readings = @readings.filter(((on, _)) => on == day)
  not readings.is_empty() and readings.all(((_, value)) => value > 55)
}

fn Route.turnings_in(self, first: Int, last: Int) -> Int {
  @turnings.count(day => first <= day <= last)
}

pub fn Route.qualifies(self, first: Int) -> Bool {
  for day in first..first + 15 {
    if not @is_hot(day) { return false }
  }

  @turnings_in(first, first + 14) >= 5
}

pub fn Route.first_period(self, last_day: Int) -> Int? {
  for first in 0..=last_day - 14 {
    if @qualifies(first) { return first }
  }

  none
}

// The verdict on a pile or a load that has these routes, at the end of `last_day`.
pub fn all_have_periods(routes: [Route], last_day: Int) -> Bool {
  routes.all(route => route.first_period(last_day) is not none)
}

fn Route.break_on(self, day: Int) -> Break? {
  if @is_hot(day) { return none }
  cold = @readings.first_where(((on, value)) => on == day and value <= 55)
  Break { day, reading: if cold is some((_, value)) { Celsius.read("{value}") } else { none } }
}

// The hot days that end on `last`, going back no more than `limit` days.
fn Route.run_to(self, last: Int, limit: Int) -> Run {
  var first = last
  while last - first + 1 < limit and @is_hot(first - 1) { first -= 1 }
  Run { first, last, turnings: @turnings_in(max(first, last - 14), last) }
}

// Returns none if the route hasn't had a day yet, as when it's shipped on the day that it starts.
pub fn Route.shortfall(self, last_day: Int) -> Shortfall? {
  if @start.day > last_day { return none }

  var attempts = List<Attempt>()
  for last in 0..=last_day {
    if not @is_hot(last) { continue }
    broken_by = if last < last_day { @break_on(last + 1) } else { none }
    attempts.push(Attempt { run: @run_to(last, 15), broken_by })
  }

  attempts.sort_by(each_one => (each_one.run.last - each_one.run.first, each_one.run.turnings))
  latest: Latest = match @break_on(last_day) {
    some(cause) => :broken(cause)
    none => :running(@run_to(last_day, last_day + 1))
  }

  Shortfall { best: attempts.last(), latest }
}

// A load keeps the routes that its pile had when it left.
pub data Shipment {
  number: Text,
  name: Text,
  day: Int,
  line: Int,
  routes: List<Route>,
  recall: Text? = none,
}

// The last day that has a say in the load's verdict.
pub fn Shipment.last_day(self) -> Int { @day - 1 }

pub fn Shipment.passes(self) -> Bool { all_have_periods(@routes, @last_day()) }

pub data Model {
  piles: Map<Text, List<Route>> = Map(),
  fates: Map<Text, Text> = Map(),  // How each name came to an end, unless its pile left the site.
  shipments: List<Shipment> = [],
  discards: List<Text> = [],
  log: List<Text> = [],
  last_day: Int = 0,
}

fn Model.note(edit self, day: Int, event: Str) {
  @log.push("{date_of(day)} {event}")
  @last_day = day
}

pub fn Model.start(edit self, day: Int, name: Str) {
  @note(day, "start {name}")
  @piles[name] = [Route { start: Start { name, day, line: @log.size } }]
}

pub fn Model.measure(edit self, day: Int, name: Str, values: [Int]) {
  @note(day, "temp {name} {values.map(value => "{value}").join(" ")}")
  for edit route in @piles[name] { route.readings.append(values.map(value => (day, value))) }
}

pub fn Model.turn(edit self, day: Int, name: Str) {
  @note(day, "turn {name}")
  for edit route in @piles[name] { route.turnings.push(day) }
}

pub fn Model.split(edit self, day: Int, name: Str, pieces: [Text]) {
  @note(day, "split {name} into {pieces.join(" ")}")
  routes = @piles.swap_remove(name) else panic("it's standing")
  for piece in pieces { @piles[piece] = routes }
  @fates[name] = "split into {pieces.join(", ")} on {date_of(day)}"
}

pub fn Model.merge(edit self, day: Int, sources: [Text], merged: Str) {
  @note(day, "merge {sources.join(" ")} into {merged}")
  var routes = List<Route>()
  for name in sources {
    routes.append(@piles.swap_remove(name) else panic("it's standing"))
  }

  @piles[merged] = routes
  for name in sources { @fates[name] = "merged into {merged} on {date_of(day)}" }
}

fn Model.take_out(edit self, name: Str) -> List<Route> {
  _ = @fates.swap_remove(name)
  @piles.swap_remove(name) else panic("it's standing")
}

pub fn Model.ship(edit self, day: Int, name: Str, number: Str) {
  @note(day, "ship {name} as {number}")
  routes = @take_out(name)
  @shipments.push(Shipment { number, name, day, line: @log.size, routes })
}

pub fn Model.discard(edit self, day: Int, name: Str) {
  @note(day, "discard {name}")
  _ = @take_out(name)
  @discards.push("  {name} on {date_of(day)}\n")
}

pub fn Model.recall(edit self, day: Int, at: Int, name: Str) {
  @note(day, "recall {@shipments[at].number} into {name}")
  @piles[name] = @shipments[at].routes
  @shipments[at].recall = "into {name} on {date_of(day)}"
}

// The numbers of the loads that left without passing, and are still away.
pub fn Model.failures(self) -> List<Text> {
  @shipments.filter(load => load.recall is none and not load.passes()).map(load => copy load.number)
}

// The verdict on the whole site, at the end of this day.
pub fn Model.passes_on(self, day: Int) -> Bool {
  @failures().is_empty() and @piles.all((_, routes) => all_have_periods(routes, day))
}
