// Harm that no valid log can lead to. A Site agrees with its log, so these hold of the site too.
// They would also catch a slip that was made in both the code and meaning.stet.
import ./entry { Entry, Event }
import ./history { Record, ends_by, has_qualified }
import ./lemmas
import ./meaning {
  batch_count, can_follow, discarded_routes, entries_by, pile_passed_on, pile_passes, is_away,
  is_standing, is_valid, judgment_day, load_passes, load_routes, records, routes, shipping_day,
  site_passes, was_recalled, was_shipped,
}

pub type Place = pile(Text) | load(Text) | discards

// The portions of the batch that are in a standing pile, an unrecalled load or the discards.
pub spec fn held(log: [Entry], place: Place, batch: Int) -> [[Record]] {
  match place {
    :pile(name) => if is_standing(log, name) { routes(log, name, batch) } else { [] }
    :load(number) => if is_away(log, number) { load_routes(log, number, batch) } else { [] }
    :discards => discarded_routes(log, batch)
  }
}

pub spec fn is_accounted_for(log: [Entry], batch: Int) -> Bool {
  any place: Place { held(log, place, batch).size > 0 }
}

pub spec fn is_all_discarded(log: [Entry], batch: Int) -> Bool {
  every place: Place { (held(log, place, batch).size > 0) == (place is :discards) }
}

// Whether the place holds a portion of the batch whose history begins with this one.
pub spec fn carries_on(log: [Entry], place: Place, batch: Int, history: [Record]) -> Bool {
  any longer in held(log, place, batch) { history.is_prefix_of(longer) }
}

// A place that the event takes this place's material to. A pile's material goes to a pile, unless
// that very pile is shipped or discarded.
pub spec fn destination(place: Place, event: Event) -> Place {
  match event {
    :split(pile, pieces) if place == :pile(pile) => :pile(pieces[0])
    :merge(piles, merged) if place is :pile(name) and piles.has(name) => :pile(merged)
    :ship(pile, load) if place == :pile(pile) => :load(load)
    :discard(pile) if place == :pile(pile) => :discards
    :recall(load, pile) if place == :load(load) => :pile(pile)
    else => place
  }
}

// Every portion is still somewhere after the next entry, with all of its history so far.
pub proof fn no_portion_is_lost(log: [Entry], entry: Entry, place: Place, batch: Int) {
  require can_follow(log, entry)
  require entry.event is not :ship(_, load) or not was_recalled(log, load)  // True of a valid log.
  claim every history in held(log, place, batch) {
    carries_on(log + [entry], destination(place, entry.event), batch, history)
  }

  holder = destination(place, entry.event)
  next = log + [entry]
  prove every i, history in held(log, place, batch) {
    carries_on(next, holder, batch, history)
  } by {
    match entry.event {
      :observe(pile, observations) if place == :pile(pile) => {
        prove held(next, holder, batch)[i]
          == history + records(observations, entry.date.day_number())
      }
      :merge(piles, merged) if place is :pile(name) and piles.has(name) => {
        prove held(next, holder, batch).has(history)
      }
      else => {}
    }
  }
}

pub proof fn no_batch_is_lost(log: [Entry], batch: Int) {
  require is_valid(log), 0 <= batch < batch_count(log)
  claim is_accounted_for(log, batch)

  before = log[..log.size - 1]
  if batch < batch_count(before) {
    no_batch_is_lost(before, batch)
    if log[log.size - 1].event is :ship(_, load) { only_shipped_loads_are_recalled(before, load) }
    prove every place: Place {
      if held(before, place, batch).size > 0 { is_accounted_for(log, batch) }
    } by {
      no_portion_is_lost(before, log[log.size - 1], place, batch)
    }
  } else if log[log.size - 1].event is :start(name) {
    prove held(log, :pile(name), batch).size > 0
  }
}

// So no pile passes just because there's nothing in it to judge.
pub proof fn no_pile_is_empty(log: [Entry], name: Text) {
  require is_valid(log), is_standing(log, name)
  claim any batch in 0..batch_count(log) { routes(log, name, batch).size > 0 }

  before = log[..log.size - 1]
  match log[log.size - 1].event {
    :split(pile, _) => no_pile_is_empty(before, pile)
    :merge(piles, _) => no_pile_is_empty(before, piles[0])
    :recall(load, _) => no_load_is_empty(before, load)
    else => {}
  }

  if is_standing(before, name) { no_pile_is_empty(before, name) }
}

pub proof fn no_load_is_empty(log: [Entry], number: Text) {
  require is_valid(log), was_shipped(log, number)
  claim any batch in 0..batch_count(log) { load_routes(log, number, batch).size > 0 }

  before = log[..log.size - 1]
  match log[log.size - 1].event {
    :ship(pile, load) if load == number => no_pile_is_empty(before, pile)
    else => no_load_is_empty(before, number)
  }
}

// A load's verdict follows from the entries before it left, so no later entry changes it.
pub proof fn load_is_judged_as_it_left(log: [Entry], at: Int, pile: Text, number: Text) {
  require is_valid(log), 0 <= at < log.size, log[at].event == :ship(pile, number)
  claim shipping_day(log, number) == log[at].date.day_number()
  claim every batch: Size {
    load_routes(log, number, batch) == routes(log[..at], pile, batch)
  }

  claim load_passes(log, number) == every batch: Size {
    every history in routes(log[..at], pile, batch) {
      has_qualified(history, log[at].date.day_number())
    }
  }

  if at < log.size - 1 {
    load_is_judged_as_it_left(log[..log.size - 1], at, pile, number)
  }
}

// No buyer is told that a load passed if any of it was under fifteen days old when it left.
pub proof fn fresh_material_fails_its_load(log: [Entry], at: Int, number: Text) {
  require is_valid(log), batch_count(log) <= Size.largest()
  require 0 <= at < log.size, log[at].event is :start(_)
  claim if load_passes(log, number) and load_routes(log, number, batch_count(log[..at])).size > 0 {
    log[at].date.day_number() + 15 <= shipping_day(log, number)
  }

  started_batch_is_counted(log, at)
  no_record_precedes_its_batch(log, at)

  // Each portion has a reading on its period's first day, which can't be before it was started.
  prove every history in load_routes(log, number, batch_count(log[..at])) {
    if has_qualified(history, shipping_day(log, number)) {
      log[at].date.day_number() + 15 <= shipping_day(log, number)
    }
  }

  // So the first portion settles it.
  if load_passes(log, number)
      and load_routes(log, number, batch_count(log[..at])).first() is some(history) {
    prove has_qualified(history, shipping_day(log, number))
  }
}

pub proof fn fresh_material_never_passes(log: [Entry]) {
  require is_valid(log), batch_count(log) <= Size.largest()
  claim every at, entry in log {
    if site_passes(log)
        and entry.event is :start(_)
        and entry.date.day_number() + 15 > judgment_day(log) {
      is_all_discarded(log, batch_count(log[..at]))
    }
  } by {
    fresh_batch_was_discarded(log, at)
  }
}

proof fn fresh_batch_was_discarded(log: [Entry], at: Int) {
  require is_valid(log), batch_count(log) <= Size.largest()
  require 0 <= at < log.size, log[at].event is :start(_)
  require site_passes(log), log[at].date.day_number() + 15 > judgment_day(log)
  claim is_all_discarded(log, batch_count(log[..at]))

  batch = batch_count(log[..at])
  started_batch_is_counted(log, at)
  prove every name: Text { held(log, :pile(name), batch).size == 0 } by {
    no_record_precedes_its_batch(log, at)
  }

  prove every number: Text { held(log, :load(number), batch).size == 0 } by {
    fresh_material_fails_its_load(log, at, number)
    loads_leave_before_judgment(log, number)
  }

  no_batch_is_lost(log, batch)
}

// A survey is taken at the last entry that counts. The days from then to the date that was asked
// for have no readings, so they can't change a verdict.
pub proof fn quiet_days_change_no_verdict(log: [Entry], day: Int) {
  require is_valid(entries_by(log, day)), entries_by(log, day).size > 0
  claim every name: Text {
    pile_passes(entries_by(log, day), name) == pile_passed_on(log, name, day)
  }

  counted = entries_by(log, day)
  prove every name: Text {
    every batch: Size {
      every history in routes(counted, name, batch) {
        has_qualified(history, judgment_day(counted)) == has_qualified(history, day + 1)
      }
    }
  } by {
    no_record_follows_the_log(counted, batch)
    lemmas.no_period_ends_after_its_records(history, judgment_day(counted), day + 1)
  }
}

proof fn no_record_follows_the_log(log: [Entry], batch: Int) {
  require is_valid(log)
  claim every name: Text {
    every history in routes(log, name, batch) { ends_by(history, judgment_day(log) - 1) }
  }

  claim every number: Text {
    every history in load_routes(log, number, batch) { ends_by(history, judgment_day(log) - 1) }
  }

  if log.size > 0 { no_record_follows_the_log(log[..log.size - 1], batch) }
}

pub proof fn only_shipped_loads_are_recalled(log: [Entry], number: Text) {
  require is_valid(log)
  claim was_shipped(log, number) or not was_recalled(log, number)

  if log.size > 0 { only_shipped_loads_are_recalled(log[..log.size - 1], number) }
}

proof fn started_batch_is_counted(log: [Entry], at: Int) {
  require 0 <= at < log.size, log[at].event is :start(_)
  claim 0 <= batch_count(log[..at]) < batch_count(log)
}

proof fn loads_leave_before_judgment(log: [Entry], number: Text) {
  require is_valid(log)
  claim if was_shipped(log, number) { shipping_day(log, number) < judgment_day(log) }

  if log.size > 0 { loads_leave_before_judgment(log[..log.size - 1], number) }
}

proof fn no_record_precedes_its_batch(log: [Entry], at: Int) {
  require is_valid(log), 0 <= at < log.size, log[at].event is :start(_)
  claim log[at].date.day_number() < judgment_day(log)
  claim every name: Text {
    every history in routes(log, name, batch_count(log[..at])) {
      every record in history { record.day >= log[at].date.day_number() }
    }
  }

  claim every number: Text {
    every history in load_routes(log, number, batch_count(log[..at])) {
      every record in history { record.day >= log[at].date.day_number() }
    }
  }

  if at < log.size - 1 {
    no_record_precedes_its_batch(log[..log.size - 1], at)
  } else {
    unstarted_batch_is_nowhere(log[..at], batch_count(log[..at]))
  }
}

proof fn unstarted_batch_is_nowhere(log: [Entry], batch: Int) {
  require batch >= batch_count(log)
  claim every name: Text {
    routes(log, name, batch) == [] and load_routes(log, name, batch) == []
  }

  if log.size > 0 { unstarted_batch_is_nowhere(log[..log.size - 1], batch) }
}
