// Harm that no valid log can lead to. A Site agrees with its log, so these hold of the site too.
// They would also catch a slip that was made in both the code and meaning.stet.
import ./entry { Entry }
import ./history { Record }
import ./meaning {
  batch_count, can_follow, is_standing, is_valid, judgment_day, records, routes, site_passes,
}

// Whether a standing pile holds some of the batch.
pub spec fn is_on_site(log: [Entry], batch: Int) -> Bool {
  any name: Text { is_standing(log, name) and routes(log, name, batch).size > 0 }
}

// Whether the pile holds a portion of the batch whose history begins with this one.
pub spec fn carries_on(log: [Entry], name: Str, batch: Int, history: [Record]) -> Bool {
  is_standing(log, name) and any longer in routes(log, name, batch) { history.is_prefix_of(longer) }
}

// Every portion is still in a standing pile after the next entry, with all of its history so far.
pub proof fn no_portion_is_lost(log: [Entry], entry: Entry, name: Text, batch: Int) {
  require can_follow(log, entry)
  claim every history in routes(log, name, batch) {
    any holder: Text { carries_on(log + [entry], holder, batch, history) }
  }

  only_standing_piles_hold_material(log, name, batch)
  holder = match entry.event {
    :split(pile, pieces) if pile == name => pieces[0]
    :merge(piles, merged) if piles.has(name) => merged
    else => name
  }

  next = log + [entry]
  prove next[..next.size - 1] == log
  prove every i, history in routes(log, name, batch) {
    carries_on(next, holder, batch, history)
  } by {
    match entry.event {
      :observe(pile, observations) if pile == name => {
        prove routes(next, name, batch)[i]
          == history + records(observations, entry.date.day_number())
      }
      :merge(piles, merged) if piles.has(name) => {
        prove routes(next, merged, batch) == piles.flat_map(pile => routes(log, pile, batch))
        prove routes(next, merged, batch).has(history)
      }
      else => {
        prove routes(next, holder, batch) == routes(log, name, batch)
      }
    }
  }
}

pub proof fn no_batch_leaves_the_site(log: [Entry], batch: Int) {
  require is_valid(log), 0 <= batch < batch_count(log)
  claim is_on_site(log, batch)

  before = log[..log.size - 1]
  if batch < batch_count(before) {
    no_batch_leaves_the_site(before, batch)
    prove every name: Text {
      if routes(before, name, batch).size > 0 { is_on_site(log, batch) }
    } by {
      no_portion_is_lost(before, log[log.size - 1], name, batch)
    }
  }
}

// So no pile passes just because there's nothing in it to judge.
pub proof fn no_pile_is_empty(log: [Entry], name: Text) {
  require is_valid(log), is_standing(log, name)
  claim any batch in 0..batch_count(log) { routes(log, name, batch).size > 0 }

  before = log[..log.size - 1]
  match log[log.size - 1].event {
    :split(pile, _) => no_pile_is_empty(before, pile)
    :merge(piles, _) => no_pile_is_empty(before, piles[0])
    else => {}
  }

  if is_standing(before, name) { no_pile_is_empty(before, name) }
}

pub proof fn fresh_material_never_passes(log: [Entry]) {
  require is_valid(log), batch_count(log) <= Size.largest()
  claim every at, entry in log {
    if site_passes(log) and entry.event is :start(_) {
      entry.date.day_number() + 15 <= judgment_day(log)
    }
  } by {
    no_batch_leaves_the_site(log, batch_count(log[..at]))
    no_record_precedes_its_batch(log, at)
  }
}

proof fn only_standing_piles_hold_material(log: [Entry], name: Text, batch: Int) {
  claim is_standing(log, name) or routes(log, name, batch) == []
}

proof fn no_record_precedes_its_batch(log: [Entry], at: Int) {
  require is_valid(log), 0 <= at < log.size, log[at].event is :start(_)
  claim log[at].date.day_number() < judgment_day(log)
  claim every name: Text {
    every history in routes(log, name, batch_count(log[..at])) {
      every record in history { record.day >= log[at].date.day_number() }
    }
  }

  if at < log.size - 1 {
    no_record_precedes_its_batch(log[..log.size - 1], at)
  } else {
    unstarted_batch_is_nowhere(log[..at], batch_count(log[..at]))
  }
}

proof fn unstarted_batch_is_nowhere(log: [Entry], batch: Int) {
  require batch >= batch_count(log)
  claim every name: Text { routes(log, name, batch) == [] }
}
