// Makes random sites for the model, and tests that they have the cases that matter.
import random
import ./model { Model, Shipment, all_have_periods }

pub const pile_names: List<Text> = ["A", "B", "C", "D", "E"]

// Two or more of the choices, in any order.
fn pick_several(edit rng: random.Rng, take choices: List<Text>) -> List<Text> {
  rng.shuffle(edit choices)
  choices.truncate(2 + rng.below(choices.size - 1))
  choices
}

// Starts, splits or merges piles. The model's routes can multiply each time, so they're limited.
fn rearrange(edit model: Model, edit rng: random.Rng, day: Int) {
  name = pile_names[rng.below(pile_names.size)]
  free = pile_names.filter(other => not model.piles.has(other))
  if not model.piles.has(name) {
    if day < 8 or rng.below(10) == 0 { model.start(day, name) }
  } else if model.piles.size == 1 or (not free.is_empty() and rng.below(3) == 0) {
    model.split(day, name, pick_several(edit rng, free + [name]))
  } else {
    sources = pick_several(edit rng, model.piles.keys())
    targets = sources + free
    if sources.sum(source => model.piles[source].size) <= 24 {
      model.merge(day, sources, targets[rng.below(targets.size)])
    }
  }
}

// Sometimes takes a pile off the site, and more often once it could have qualified. A load may come
// back within two days, so that its run is only sometimes broken.
fn dispatch(edit model: Model, edit rng: random.Rng, day: Int) {
  name = pile_names[rng.below(pile_names.size)]
  if not model.piles.has(name) {
    at = model.shipments.find_last_where(load => load.recall is none) else return
    if day <= model.shipments[at].day + 2 and rng.below(4) == 0 { model.recall(day, at, name) }
    return
  }

  if rng.below(if day < 13 { 20 } else { 5 }) > 0 { return }
  if rng.below(4) == 0 { return model.discard(day, name) }

  // The first loads share their numbers with piles, in another order.
  count = model.shipments.size
  model.ship(
    day,
    name,
    if count < pile_names.size { pile_names[pile_names.size - 1 - count] } else { "T{count}" },
  )
}

// One to four readings, of which a single one is sometimes too cold.
fn random_readings(edit rng: random.Rng) -> List<Int> {
  var values = List.filled(1 + rng.below(4), 56)
  if rng.below(90) == 0 { values[rng.below(values.size)] = 54 + rng.below(2) }
  values
}

// Most days are hot and about one in three has a turning, so that piles often only just pass or
// only just fail. Piles are rearranged before, between and after a day's other events. With
// `as_of`, it's the same site as it stood on the evening of that day.
pub fn random_site(seed: u64, has_departures: Bool = false, as_of: Int? = none) -> Model {
  var rng = random.new(seed), model = Model {}
  model.start(0, "A")
  for day in 0..15 + rng.below(30) {
    if as_of is some(last) and day > last { break }
    if rng.below(100) == 0 { continue }
    for round in 0..2 {
      if rng.below(4) == 0 { rearrange(edit model, edit rng, day) }
      if has_departures { dispatch(edit model, edit rng, day) }
      for name in model.piles.keys() {
        if rng.below(10) < 9 - round { model.measure(day, name, random_readings(edit rng)) }
        if rng.below(6) == 0 { model.turn(day, name) }
      }
    }

    if rng.below(4) == 0 { rearrange(edit model, edit rng, day) }
    if has_departures { dispatch(edit model, edit rng, day) }
  }

  model
}

test "the random sites have many merged piles that pass, and many that fail" {
  var verdicts = List<Bool>()
  for seed in 0..200 {
    model = random_site(u64(seed))
    for _, routes in model.piles {
      if routes.size > 1 { verdicts.push(all_have_periods(routes, model.last_day)) }
    }
  }

  expect verdicts.count(passes => passes) >= 30 and verdicts.count(passes => not passes) >= 30
}

test "the random sites have many loads that pass and that fail, both recalled and not" {
  var shipments = List<Shipment>()
  for seed in 0..200 {
    shipments.append(random_site(u64(seed), has_departures: true).shipments)
  }

  for passes in [true, false] {
    for is_recalled in [true, false] {
      expect shipments.count(
        load => load.passes() == passes and (load.recall is not none) == is_recalled
      ) >= 20
    }
  }
}

test "the random sites often merge and split three or more piles at once" {
  var lines = List<Text>()
  for seed in 0..200 { lines.append(random_site(u64(seed)).log) }

  // Besides those piles, a line has a date, a verb, `into` and one more name.
  verb = each("merge", "split")
  expect lines.count(line => line.contains(verb) and line.words().count() >= 3 + 4) >= 100
}
