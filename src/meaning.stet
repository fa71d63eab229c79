// What a log says has happened, worked out from its entries alone. The claims judge the site by
// these definitions, so they share none of its code.
import ./entry { Entry, Event }
import ./history { Day, Observation, Record, has_qualified }

// Batches are numbered from 0, in the order that they were started.
pub spec fn batch_count(log: [Entry]) -> Int { log.count(entry => entry.event is :start(_)) }

// Whether none of the entry's readings is hotter than boiling water.
pub spec fn is_plausible(entry: Entry) -> Bool {
  entry.event is not :observe(_, observations)
    or every observation in observations { observation is not :reading(degrees) or degrees <= 100 }
}

// Whether the event leaves a new pile under this name.
pub spec fn makes(event: Event, name: Str) -> Bool {
  match event {
    :start(pile) | :recall(_, pile) => pile == name
    :observe(_, _) | :ship(_, _) | :discard(_) => false
    :split(_, pieces) => any piece in pieces { piece == name }
    :merge(_, merged) => merged == name
  }
}

// Whether the event puts an end to the pile that had this name.
pub spec fn ends(event: Event, name: Str) -> Bool {
  match event {
    :start(_) | :observe(_, _) | :recall(_, _) => false
    :split(pile, _) | :ship(pile, _) | :discard(pile) => pile == name
    :merge(piles, _) => any pile in piles { pile == name }
  }
}

pub spec fn is_standing(log: [Entry], name: Str) -> Bool {
  last = log.last() else return false
  makes(last.event, name) or (is_standing(log[..log.size - 1], name) and not ends(last.event, name))
}

pub spec fn was_shipped(log: [Entry], number: Str) -> Bool {
  any entry in log { entry.event is :ship(_, load) and load == number }
}

pub spec fn was_recalled(log: [Entry], number: Str) -> Bool {
  any entry in log { entry.event is :recall(load, _) and load == number }
}

// Whether the load has left, and hasn't come back.
pub spec fn is_away(log: [Entry], number: Str) -> Bool {
  was_shipped(log, number) and not was_recalled(log, number)
}

// Whether the entry can come next: it's in date order, the piles that it needs are standing, it
// puts no pile in the place of another, and it ships only a new load or recalls one that's away.
pub spec fn can_follow(log: [Entry], entry: Entry) -> Bool {
  (log.last() is not some(last) or last.date.day_number() <= entry.date.day_number())
    and match entry.event {
      :start(pile) => not is_standing(log, pile)
      :observe(pile, _) | :discard(pile) => is_standing(log, pile)
      :split(pile, pieces) => is_standing(log, pile)
        and every piece in pieces { piece == pile or not is_standing(log, piece) }
      :merge(piles, merged) => (every pile in piles { is_standing(log, pile) })
        and (ends(entry.event, merged) or not is_standing(log, merged))
      :ship(pile, load) => is_standing(log, pile) and not was_shipped(log, load)
      :recall(load, pile) => is_away(log, load) and not is_standing(log, pile)
    }
}

pub spec fn is_valid(log: [Entry]) -> Bool {
  last = log.last() else return true
  is_valid(log[..log.size - 1]) and can_follow(log[..log.size - 1], last)
}

pub spec fn records(observations: [Observation], day: Day) -> [Record] {
  observations.map(observation => Record { day, observation })
}

// The history of each route by which the batch has reached the pile that now has this name.
pub spec fn routes(log: [Entry], name: Str, batch: Int) -> [[Record]] {
  last = log.last() else return []
  before = log[..log.size - 1]
  match last.event {
    :start(pile) if pile == name => if batch == batch_count(before) { [[]] } else { [] }
    :observe(pile, observations) if pile == name => routes(before, name, batch)
      .map(history => history + records(observations, last.date.day_number()))
    :split(pile, _) if makes(last.event, name) => routes(before, pile, batch)
    :merge(piles, merged) if merged == name => piles.flat_map(pile => routes(before, pile, batch))
    :recall(load, pile) if pile == name => load_routes(before, load, batch)
    else => if ends(last.event, name) { [] } else { routes(before, name, batch) }
  }
}

// The routes of the pile that was shipped as this load, as they were when it left.
pub spec fn load_routes(log: [Entry], number: Str, batch: Int) -> [[Record]] {
  last = log.last() else return []
  before = log[..log.size - 1]
  match last.event {
    :ship(pile, load) if load == number => routes(before, pile, batch)
    else => load_routes(before, number, batch)
  }
}

// The routes of all the piles that were discarded, as they were when each left.
pub spec fn discarded_routes(log: [Entry], batch: Int) -> [[Record]] {
  last = log.last() else return []
  before = log[..log.size - 1]
  match last.event {
    :discard(pile) => discarded_routes(before, batch) + routes(before, pile, batch)
    else => discarded_routes(before, batch)
  }
}

pub spec fn shipping_day(log: [Entry], number: Str) -> Int {
  last = log.last() else return 0
  match last.event {
    :ship(_, load) if load == number => last.date.day_number()
    else => shipping_day(log[..log.size - 1], number)
  }
}

// Piles are judged when the log's last day has ended, and so on the day after it.
pub spec fn judgment_day(log: [Entry]) -> Int {
  if log.last() is some(last) { last.date.day_number() + 1 } else { 0 }
}

// Whether every portion of the pile has qualified along its own history.
pub spec fn pile_passes(log: [Entry], name: Str) -> Bool {
  every batch: Size {
    every history in routes(log, name, batch) { has_qualified(history, judgment_day(log)) }
  }
}

// Whether every portion of the load had qualified along its own history, before the day it left.
pub spec fn load_passes(log: [Entry], number: Str) -> Bool {
  every batch: Size {
    every history in load_routes(log, number, batch) {
      has_qualified(history, shipping_day(log, number))
    }
  }
}

pub spec fn site_passes(log: [Entry]) -> Bool {
  log.size > 0
    and (every name: Text {
      if is_standing(log, name) { pile_passes(log, name) }
    })
    and every number: Text {
      if is_away(log, number) { load_passes(log, number) }
    }
}

// The log without the entries that are dated after this day.
pub spec fn entries_by(log: [Entry], day: Int) -> [Entry] {
  log.filter(entry => entry.date.day_number() <= day)
}

// Whether every portion that was in the pile at the end of this day had qualified by then.
pub spec fn pile_passed_on(log: [Entry], name: Str, day: Int) -> Bool {
  every batch: Size {
    every history in routes(entries_by(log, day), name, batch) { has_qualified(history, day + 1) }
  }
}

// Whether every pile that was standing at the end of this day had passed, and every load then away.
pub spec fn site_passed_on(log: [Entry], day: Int) -> Bool {
  (every name: Text {
    if is_standing(entries_by(log, day), name) { pile_passed_on(log, name, day) }
  })
    and every number: Text {
      if is_away(entries_by(log, day), number) { load_passes(entries_by(log, day), number) }
    }
}
