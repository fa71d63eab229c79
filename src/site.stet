// Applies the log's entries to the site's piles, in the order that they were written.
import time
import ./entry { Entry, Mistake }
import ./guarantees
import ./history { qualifies }
import ./lemmas
import ./loads { Loads, none_left_after }
import ./meaning {
  batch_count, can_follow, discarded_routes, is_standing, is_valid, judgment_day, load_passes,
  load_routes, pile_passes, routes, shipping_day, site_passes, was_recalled, was_shipped,
}
import ./pile { BatchId }
import ./yard { Fate, Slots, histories, none_is_after, stands }

// Where the log started a batch of fresh material.
pub data Batch { name: Text, date: time.Date, line_number: Int }

pub data Discard { name: Text, date: time.Date }

pub type Site {
  last_date: time.Date? = none,
  batches: List<Batch> = [],  // A pile's BatchIds are positions in this.
  slots: Slots = Map(),       // These are in the order that the log first names them.
  loads: Loads = Map(),
  discards: List<Discard> = [],

  pub readonly log: ProofOnly<List<Entry>> = proof_only([]),  // The entries that were applied.
}
  claim @last_date == @log.last()?.date
  claim is_valid(@log) and @batches.size == batch_count(@log)
  claim agrees(@slots, @log) and loads_agree(@loads, @log) and has_discards(@discards, @log)
  claim if @last_date is some(date) {
    none_is_after(@slots, date.day_number()) and none_left_after(@loads, date.day_number())
  }

// The site at the end of the log's last day.
pub type Survey {
  pub readonly date: time.Date,
  pub readonly batches: List<Batch>,
  pub readonly slots: Slots,
  pub readonly loads: Loads,
  pub readonly discards: List<Discard>,
  pub readonly log: ProofOnly<List<Entry>>,
}
  claim @log.last()?.date == @date
  claim is_valid(@log) and @batches.size == batch_count(@log)
  claim agrees(@slots, @log) and loads_agree(@loads, @log) and has_discards(@discards, @log)

  // Every batch that was ever started is in a standing pile or an unrecalled load, and so gets
  // judged, unless it was discarded.
  claim every batch in 0..@batches.size {
    (any _, slot in @slots { slot is :standing(pile) and pile.batches.has(batch) })
      or (any _, load in @loads { load.recall is none and load.pile.batches.has(batch) })
      or discarded_routes(@log, batch).size > 0
  }

  // Each pile's own verdict is the one that the log gives it.
  claim every name, slot in @slots {
    if slot is :standing(pile) {
      pile.today == judgment_day(@log) and pile.passes() == pile_passes(@log, name)
    }
  }

  // Each period that's given for a batch is a real one, on a route that the log gives that batch.
  claim every name, slot in @slots {
    if slot is :standing(pile) {
      every batch, material in pile.batches {
        every first in material.periods {
          any history in routes(@log, name, batch) { qualifies(history, first) }
        }
      }
    }
  }

  // The same goes for each load, and its periods were over before the day it left.
  claim every number, load in @loads { load.pile.passes() == load_passes(@log, number) }
  claim every number, load in @loads {
    every batch, material in load.pile.batches {
      every first in material.periods {
        first + 15 <= shipping_day(@log, number)
          and any history in load_routes(@log, number, batch) { qualifies(history, first) }
      }
    }
  }

// Whether these are the piles that the log leaves, each with just the histories that it gives them.
spec fn agrees(slots: Slots, log: [Entry]) -> Bool {
  (every name: Text { stands(slots, name) == is_standing(log, name) }) and every name: Text {
    every batch: BatchId { histories(slots, name, batch) == routes(log, name, batch) }
  }
}

// Whether these are the loads that the log ships, each still just as it was when it left.
spec fn loads_agree(shipped: Loads, log: [Entry]) -> Bool {
  (every number: Text { shipped.has(number) == was_shipped(log, number) })
    and every number, load in shipped {
      load.pile.today == shipping_day(log, number)
        and (load.recall is not none) == was_recalled(log, number)
        and every batch: BatchId {
          load.pile.histories(batch) == load_routes(log, number, batch)
        }
    }
}

spec fn has_discards(discards: [Discard], log: [Entry]) -> Bool {
  every entry in log {
    entry.event is not :discard(name) or discards.has(Discard { name, date: entry.date })
  }
}

pub fn Site.new() -> Site {
  claim result.log == []

  Site {}
}

pub fn Site.apply(edit self, entry: Entry, line_number: Int) {
  claim succeeds == can_follow(old @log, entry)
  claim @log == if succeeds { old @log + [entry] } else { old @log }

  date = entry.date
  today = date.day_number()
  if @last_date is some(last) and date < last {
    fail Mistake { message: "the log has to be in date order, but {date} follows {last}" }
  }

  match entry.event {
    :start(name) => {
      yard.start(edit @slots, name, @batches.size, today)
      @batches.push(Batch { name, date, line_number })
    }
    :observe(name, observations) => yard.observe(edit @slots, name, observations, today)
    :split(name, pieces) => yard.split(edit @slots, name, pieces, date)
    :merge(names, into) => yard.merge(edit @slots, names, into, date)
    :ship(name, number) => {
      proof lemmas.only_shipped_loads_are_recalled(@log, number)
      loads.ship(edit @loads, edit @slots, name, number, date, line_number)
    }
    :discard(name) => {
      _ = yard.take_out(edit @slots, name, Fate { date, change: :discarded })
      @discards.push(Discard { name, date })
    }
    :recall(number, into) => loads.recall(edit @loads, edit @slots, number, into, date)
  }

  @last_date = date
  @log = proof_only(@log + [entry])
}

// Ends the log's last day. Returns none if the log had no entries.
pub fn Site.finish(take self) -> Survey? {
  claim if result is some(survey) { survey.log == old @log } else { old @log == [] }

  prove every batch in 0..@batches.size { guarantees.is_accounted_for(@log, batch) } by {
    guarantees.no_batch_is_lost(@log, batch)
  }

  date = try @last_date
  var slots = take @slots
  yard.advance_all(edit slots, date.day_number() + 1)
  Survey { date, batches: @batches, slots, loads: @loads, discards: @discards, log: @log }
}

pub fn Survey.passes(self) -> Bool {
  claim result == site_passes(@log)

  // No site passes while anything that was started on it is less than fifteen days old, unless all
  // of that was discarded.
  claim every at, entry in @log {
    if result and entry.event is :start(_) and entry.date.day_number() + 14 > @date.day_number() {
      guarantees.is_all_discarded(@log, batch_count(@log[..at]))
    }
  } by {
    guarantees.fresh_material_fails_its_site(@log, at)
  }

  @slots.all((_, slot) => slot is not :standing(pile) or pile.passes())
    and loads.failures(@loads).is_empty()
}
