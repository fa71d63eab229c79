// Harm that no valid log can lead to. A Site agrees with its log, so these hold of the site too.
// They would also catch a slip that was made in both the code and meaning.stet.
//
// Every `proof fn` here is a promise that README.md makes, so keep it even if nothing calls it.
// The steps that only serve a proof are in lemmas.stet.
import ./entry { Entry, Event }
import ./history { Record, has_qualified }
import ./lemmas
import ./meaning {
  batch_count, can_follow, discarded_routes, is_away, is_standing, is_valid, judgment_day,
  load_passes, load_routes, records, routes, shipping_day, site_passes, was_recalled, was_shipped,
}

pub type Place = pile(Text) | load(Text) | discards

// The portions of the batch that are in a standing pile, an unrecalled load or the discards.
pub spec fn portions_in(log: [Entry], place: Place, batch: Int) -> [[Record]] {
  match place {
    :pile(name) => if is_standing(log, name) { routes(log, name, batch) } else { [] }
    :load(number) => if is_away(log, number) { load_routes(log, number, batch) } else { [] }
    :discards => discarded_routes(log, batch)
  }
}

pub spec fn is_accounted_for(log: [Entry], batch: Int) -> Bool {
  any place: Place { portions_in(log, place, batch).size > 0 }
}

pub spec fn is_all_discarded(log: [Entry], batch: Int) -> Bool {
  every place: Place {
    (portions_in(log, place, batch).size > 0) == (place is :discards)
  }
}

// Whether the place holds a portion of the batch whose history begins with this one.
spec fn carries_on(log: [Entry], place: Place, batch: Int, history: [Record]) -> Bool {
  any longer in portions_in(log, place, batch) { history.is_prefix_of(longer) }
}

// A place that the event takes this place's material to. A pile's material goes to a pile, unless
// that very pile is shipped or discarded.
spec fn destination(place: Place, event: Event) -> Place {
  match event {
    :split(pile, pieces) if place == :pile(pile) => :pile(pieces[0])
    :merge(piles, merged) if place is :pile(name) and piles.has(name) => :pile(merged)
    :ship(pile, load) if place == :pile(pile) => :load(load)
    :discard(pile) if place == :pile(pile) => :discards
    :recall(load, pile) if place == :load(load) => :pile(pile)
    else => place
  }
}

// Every portion is still somewhere after the next entry, with all of its history so far.
pub proof fn no_portion_is_lost(log: [Entry], entry: Entry, place: Place, batch: Int) {
  require can_follow(log, entry)
  require entry.event is not :ship(_, load) or not was_recalled(log, load)  // True of a valid log.
  claim every history in portions_in(log, place, batch) {
    carries_on(log + [entry], destination(place, entry.event), batch, history)
  }

  holder = destination(place, entry.event)
  next = log + [entry]
  prove every i, history in portions_in(log, place, batch) {
    carries_on(next, holder, batch, history)
  } by {
    match entry.event {
      :observe(pile, observations) if place == :pile(pile) => {
        prove portions_in(next, holder, batch)[i]
          == history + records(observations, entry.date.day_number())
      }
      :merge(piles, merged) if place is :pile(name) and piles.has(name) => {
        prove portions_in(next, holder, batch).has(history)
      }
      else => {}
    }
  }
}

// Every batch that was started is in a standing pile, an unrecalled load or the discards.
pub proof fn no_batch_is_lost(log: [Entry], batch: Int) {
  require is_valid(log), 0 <= batch < batch_count(log)
  claim is_accounted_for(log, batch)

  before = log[..log.size - 1]
  if batch < batch_count(before) {
    no_batch_is_lost(before, batch)
    if log[log.size - 1].event is :ship(_, load) {
      lemmas.only_shipped_loads_are_recalled(before, load)
    }

    prove every place: Place {
      if portions_in(before, place, batch).size > 0 { is_accounted_for(log, batch) }
    } by {
      no_portion_is_lost(before, log[log.size - 1], place, batch)
    }
  } else if log[log.size - 1].event is :start(name) {
    prove portions_in(log, :pile(name), batch).size > 0
  }
}

// No pile passes just because there's nothing in it to judge.
pub proof fn no_pile_is_empty(log: [Entry], name: Text) {
  require is_valid(log), is_standing(log, name)
  claim any batch in 0..batch_count(log) { routes(log, name, batch).size > 0 }

  before = log[..log.size - 1]
  match log[log.size - 1].event {
    :split(pile, _) => no_pile_is_empty(before, pile)
    :merge(piles, _) => no_pile_is_empty(before, piles[0])
    :recall(load, _) => no_load_is_empty(before, load)
    else => {}
  }

  if is_standing(before, name) { no_pile_is_empty(before, name) }
}

// No load passes just because there's nothing in it to judge.
pub proof fn no_load_is_empty(log: [Entry], number: Text) {
  require is_valid(log), was_shipped(log, number)
  claim any batch in 0..batch_count(log) { load_routes(log, number, batch).size > 0 }

  before = log[..log.size - 1]
  match log[log.size - 1].event {
    :ship(pile, load) if load == number => no_pile_is_empty(before, pile)
    else => no_load_is_empty(before, number)
  }
}

// A load's verdict follows from the entries before it left, so no later entry changes it.
pub proof fn load_is_judged_as_it_left(log: [Entry], at: Int, pile: Text, number: Text) {
  require is_valid(log), 0 <= at < log.size, log[at].event == :ship(pile, number)
  claim shipping_day(log, number) == log[at].date.day_number()
  claim every batch: Size {
    load_routes(log, number, batch) == routes(log[..at], pile, batch)
  }

  claim load_passes(log, number) == every batch: Size {
    every history in routes(log[..at], pile, batch) {
      has_qualified(history, log[at].date.day_number())
    }
  }

  if at < log.size - 1 {
    load_is_judged_as_it_left(log[..log.size - 1], at, pile, number)
  }
}

// No buyer is told that a load passed if any of it was under fifteen days old when it left.
pub proof fn fresh_material_fails_its_load(log: [Entry], at: Int, number: Text) {
  require is_valid(log), batch_count(log) <= Size.largest()
  require 0 <= at < log.size, log[at].event is :start(_)
  claim if load_passes(log, number) and load_routes(log, number, batch_count(log[..at])).size > 0 {
    log[at].date.day_number() + 15 <= shipping_day(log, number)
  }

  lemmas.started_batch_is_counted(log, at)
  lemmas.no_record_precedes_its_batch(log, at)

  // Each portion has a reading on its period's first day, which can't be before it was started.
  prove every history in load_routes(log, number, batch_count(log[..at])) {
    if has_qualified(history, shipping_day(log, number)) {
      log[at].date.day_number() + 15 <= shipping_day(log, number)
    }
  }

  // So the first portion settles it.
  if load_passes(log, number)
      and load_routes(log, number, batch_count(log[..at])).first() is some(history) {
    prove has_qualified(history, shipping_day(log, number))
  }
}

// No site passes while a batch is under fifteen days old, unless all of that batch was discarded.
pub proof fn fresh_material_fails_its_site(log: [Entry], at: Int) {
  require is_valid(log), batch_count(log) <= Size.largest()
  require 0 <= at < log.size, log[at].event is :start(_)
  require site_passes(log), log[at].date.day_number() + 15 > judgment_day(log)
  claim is_all_discarded(log, batch_count(log[..at]))

  batch = batch_count(log[..at])
  lemmas.started_batch_is_counted(log, at)
  prove every name: Text { portions_in(log, :pile(name), batch).size == 0 } by {
    lemmas.no_record_precedes_its_batch(log, at)
  }

  prove every number: Text { portions_in(log, :load(number), batch).size == 0 } by {
    fresh_material_fails_its_load(log, at, number)
    lemmas.loads_leave_before_judgment(log, number)
  }

  no_batch_is_lost(log, batch)
}
