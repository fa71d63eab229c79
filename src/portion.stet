// Follows one portion of compost, a day at a time, on its way to a qualifying period.

import ./history {
  Celsius, Day, Observation, Record, ends_by, has_cold_reading, has_qualified, has_reading, is_hot,
  qualifies, stays_hot, trails, turnings_in,
}

pub const required_days = 15
pub const required_turnings = 5
pub const threshold: Celsius = 55

// What a day's readings have shown so far. A cold day keeps its first cold reading.
type Heat = unread | hot | cold(Celsius)

// Consecutive hot days, and the turnings in the last fifteen of them.
pub data Run { first: Day, last: Day, turnings: Size }

pub fn Run.days(self) -> Int { @last - @first + 1 }

// A day that wasn't hot. It has no reading, or the one that was too cold.
pub data Break { day: Day, reading: Celsius? }

// The closest that a portion has come: at most fifteen hot days, and the break right after them.
pub data Attempt { run: Run, broken_by: Break? = none }

// Where a portion stood at the end of yesterday.
pub type Latest = running(Run) | broken(Break)

// Why a portion hasn't qualified. It has no best attempt if it has never had a hot day.
pub data Shortfall { best: Attempt?, latest: Latest }

// Compost that has all had the same history.
pub type Portion {
  pub readonly today: Day,
  heat: Heat = :unread,
  run_start: Day,  // Every day from this one up to yesterday was hot.

  // Item n counts the turnings from n days ago up to now.
  turnings: [Size; required_days] = [0; required_days],

  // This is only for the report, and has no say in the verdict. It's none on the first day.
  pub readonly shortfall: Shortfall? = none,

  pub readonly history: ProofOnly<List<Record>> = proof_only([]),
} where run_start <= today
  claim ends_by(@history, @today)
  claim (@heat is not :unread) == has_reading(@history, @today)
  claim (@heat is :cold(_)) == has_cold_reading(@history, @today)
  claim stays_hot(@history, @run_start, @today) and not is_hot(@history, @run_start - 1)
  claim every age in 0..15 {
    @turnings[age] == turnings_in(@history, @today - age, @today)
  }
  // No period has been missed.
  claim not has_qualified(@history, @today)

pub fn Portion.new(today: Day) -> Portion {
  claim result.today == today and result.history == []

  Portion { today, run_start: today }
}

pub fn Portion.observe(edit self, observation: Observation) {
  claim @today == old @today
  claim @history == old @history + [Record { day: @today, observation }]

  @history = proof_only(@history + [Record { day: @today, observation }])
  match observation {
    :reading(degrees) => if @heat is not :cold(_) {
      @heat = if degrees > threshold { :hot } else { :cold(degrees) }
    }
    :turning => for age in 0..required_days { @turnings[age] += 1 }
  }
}

// Returns the first day of the qualifying period that ends today, if there is one. Ask only when
// the day is over, since one more reading could still spoil it.
pub fn Portion.period_ending_today(self) -> Day? {
  first = @today - (required_days - 1)
  if @heat is not :hot or first < @run_start { return none }
  if @turnings[required_days - 1] < required_turnings { return none }
  first
}

// Whether any period that this portion could yet qualify in would qualify `other` too, if the two
// stayed together from now on.
pub fn Portion.is_no_further_than(self, other: Portion) -> Bool {
  require other.today == @today
  claim if result { trails(@history, other.history, @today) }

  if @heat is :hot and other.heat is not :hot { return false }
  if @heat is :unread and other.heat is :cold(_) { return false }

  // No such period can reach further back than this.
  reach = min(@today - @run_start, required_days - 1)
  if other.run_start > @today - reach { return false }
  for age in 0..reach + 1 {
    if other.turnings[age] < min(@turnings[age], required_turnings) { return false }
  }

  true
}

// Ends today and begins a later day. The days between the two had no reading.
pub fn Portion.advance_to(edit self, day: Day) {
  require day > @today
  proved require not qualifies(@history, @today - 14)
  claim @today == day and @history == old @history

  elapsed = day - @today
  var turnings: [Size; required_days] = [0; required_days]
  for age in 0..required_days {
    if age >= elapsed { turnings[age] = @turnings[age - elapsed] }
  }

  is_unbroken = @heat is :hot and elapsed == 1
  run_start = if is_unbroken { @run_start } else { day }
  self = Portion {
    today: day,
    run_start,
    turnings,
    shortfall: @shortfall_before(day),
    history: @history,
  }
}

// Takes account of today, and of any days without a reading between it and `day`.
fn Portion.shortfall_before(self, day: Day) -> Shortfall {
  require day > @today

  var shortfall = next_shortfall(@shortfall?.best, @end_of_today())
  if day > @today + 1 {
    // Only a gap's first day can end an attempt, and only its last is shown as the latest.
    shortfall = next_shortfall(shortfall.best, :broken(Break { day: @today + 1, reading: none }))
    shortfall.latest = :broken(Break { day: day - 1, reading: none })
  }

  shortfall
}

fn Portion.end_of_today(self) -> Latest {
  match @heat {
    :unread => :broken(Break { day: @today, reading: none })
    :cold(degrees) => :broken(Break { day: @today, reading: degrees })
    :hot => {
      age = min(@today - @run_start, required_days - 1)
      :running(Run { first: @run_start, last: @today, turnings: @turnings[age] })
    }
  }
}

// More days make a better attempt, and then more turnings. Of two that are equal, the later wins.
fn next_shortfall(take best: Attempt?, latest: Latest) -> Shortfall {
  match latest {
    :running(whole) => {
      run = Run { ..whole, first: max(whole.first, whole.last - (required_days - 1)) }
      is_worse = best is some(earlier)
        and (run.days(), run.turnings) < (earlier.run.days(), earlier.run.turnings)
      if not is_worse { best = Attempt { run } }
    }
    :broken(cause) => if edit best is some(attempt) and attempt.run.last + 1 == cause.day {
      attempt.broken_by = cause
    }
  }

  Shortfall { best, latest }
}
