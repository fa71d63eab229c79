// The material that one batch has contributed to one pile. If the batch was split and its pieces
// were merged again, it's in several portions, which have had different histories.
import ./history { Day, Observation, Record, ends_by, has_qualified, qualifies, trails }
import ./lemmas
import ./portion { Portion }

pub type Material {
  pub readonly today: Day,
  // The first day of each period in which a portion qualified.
  pub readonly periods: List<Day> = [],
  pub readonly pending: List<Portion>,  // The portions that haven't qualified yet.

  // The history of every route that this material has taken, including those no longer followed.
  pub readonly histories: ProofOnly<List<List<Record>>>,
}
  claim every history in @histories { ends_by(history, @today) }
  claim every portion in @pending { portion.today == @today and @histories.has(portion.history) }

  // Each period is over, and is true of some route.
  claim every first in @periods {
    first + 15 <= @today and any history in @histories { qualifies(history, first) }
  }

  // No route is forgotten.
  claim every history in @histories {
    is_dated(history, @periods) or is_held(history, @pending, @today)
  }

pub spec fn is_dated(history: [Record], periods: [Day]) -> Bool {
  any first in periods { qualifies(history, first) }
}

// Whether the history will have qualified by the time that all the pending portions have.
spec fn is_held(history: [Record], pending: [Portion], today: Int) -> Bool {
  any portion in pending { trails(portion.history, history, today) }
}

pub fn Material.fresh(today: Day) -> Material {
  claim result.today == today and result.histories == [[]]

  Material { today, pending: [Portion.new(today)], histories: proof_only([[]]) }
}

// Only the days that have ended count.
pub fn Material.passes(self) -> Bool {
  claim result == every history in @histories { has_qualified(history, @today) }
  claim if result {
    every history in @histories { is_dated(history, @periods) }
  }

  @pending.is_empty()
}

pub fn Material.observe(edit self, observation: Observation) {
  claim @today == old @today
  claim @histories
    == (old @histories).map(history => history + [Record { day: @today, observation }])

  spec record = Record { day: @today, observation }
  spec before = self
  for edit portion in @pending { portion.observe(observation) }
  @histories = proof_only(@histories.map(history => history + [record]))

  // The new record spoils no period that's over, and lets no portion overtake another.
  prove every i, portion in before.pending { @pending[i].history == portion.history + [record] }
  prove every first in @periods {
    every history in before.histories {
      if qualifies(history, first) { qualifies(history + [record], first) }
    }
  }

  prove every history in before.histories {
    every portion in before.pending {
      if trails(portion.history, history, @today) {
        trails(portion.history + [record], history + [record], @today)
      }
    }
  } by {
    lemmas.trails_after_record(portion.history, history, record)
  }
}

// Ends today and begins a later day.
pub fn Material.advance_to(edit self, day: Day) {
  require day > @today
  claim @today == day and @histories == old @histories

  spec before = self
  for at, portion in @pending {
    invariant every done in @pending[..at] {
      if qualifies(done.history, @today - 14) {
        any first in @periods { first == @today - 14 }
      }
    }

    if portion.period_ending_today() is some(first) { @periods.push_unique(first) }
  }

  // When a portion qualifies, so do the routes that it was followed in place of.
  prove every history in @histories {
    every portion in @pending {
      if trails(portion.history, history, @today) and qualifies(portion.history, @today - 14) {
        qualifies(history, @today - 14)
      }
    }
  } by {
    lemmas.ahead_qualifies_too(portion.history, history, @today)
  }

  @pending.retain(portion => portion.period_ending_today() is none)
  prove every portion in before.pending {
    qualifies(portion.history, @today - 14)
      or any left in @pending { left.history == portion.history }
  }

  prove every history in @histories {
    is_dated(history, @periods) or is_held(history, @pending, @today)
  }

  // The portions that are left still trail their routes on the new day.
  prove every history in @histories {
    every portion in @pending {
      if trails(portion.history, history, @today) { trails(portion.history, history, day) }
    }
  } by {
    lemmas.trails_on_later_day(portion.history, history, @today, day)
  }

  spec kept = @pending
  for edit portion in @pending { portion.advance_to(day) }
  prove every i, portion in kept { @pending[i].history == portion.history }
  @today = day
}

pub fn Material.mix_in(edit self, other: Material) {
  require other.today == @today
  claim @today == old @today and @histories == old @histories + other.histories

  for at, first in other.periods {
    invariant every known in old @periods + other.periods[..at] { @periods.has(known) }

    @periods.push_unique(first)
  }

  for portion in other.pending { keep_hindmost(edit @pending, portion) }

  // No route of either side has been forgotten.
  prove every history in @histories {
    is_dated(history, @periods) or is_held(history, @pending, @today)
  }

  prove every history in other.histories {
    is_dated(history, @periods) or is_held(history, @pending, @today)
  } by {
    hold_is_handed_on(history, other.pending, @pending, @today)
  }

  @histories = proof_only(@histories + other.histories)
}

// Each split and merge can double the number of histories. But a portion that's at least as far
// along as another can never be the one that holds the pile back, so it needn't be followed.
fn keep_hindmost(edit pending: List<Portion>, newcomer: Portion) {
  proved require every portion in pending { portion.today == newcomer.today }
  claim every portion in pending {
    identical(portion, newcomer) or any was in old pending { identical(was, portion) }
  }

  claim is_held(newcomer.history, pending, newcomer.today)
  claim every portion in old pending { is_held(portion.history, pending, newcomer.today) }

  if pending.any(portion => portion.is_no_further_than(newcomer)) { return }
  pending.retain(portion => not newcomer.is_no_further_than(portion))
  pending.push(newcomer)
}

// A portion that trails a dropped one also trails all that the dropped one did.
proof fn hold_is_handed_on(history: [Record], before: [Portion], after: [Portion], today: Int) {
  require every portion in before { is_held(portion.history, after, today) }
  claim if is_held(history, before, today) { is_held(history, after, today) }
}
