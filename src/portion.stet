// Follows one portion of compost, a day at a time, on its way to a qualifying period.

pub const required_days = 15
pub const required_turnings = 5
pub const threshold: Celsius = 55

// Exact, and with room for all the digits that a spreadsheet exports.
pub type Celsius = Decimal(15)

// A date's day number. There's one day more than the calendar has, so that its last day can end.
pub type Day = Int where -719_528 <= it <= 2_932_897

pub type Observation = reading(Celsius) | turning

// What a day's readings have shown so far. A cold day keeps its first cold reading.
type Heat = unread | hot | cold(Celsius)

// Compost that has all had the same history.
pub type Portion {
  pub readonly today: Day,
  heat: Heat = :unread,
  run_start: Day,  // Every day from this one up to yesterday was hot.

  // Item n counts the turnings from n days ago up to now.
  turnings: [Size; required_days] = [0; required_days],
} where run_start <= today

pub fn Portion.new(today: Day) -> Portion { Portion { today, run_start: today } }

pub fn Portion.observe(edit self, observation: Observation) {
  match observation {
    :reading(degrees) => if @heat is not :cold(_) {
      @heat = if degrees > threshold { :hot } else { :cold(degrees) }
    }
    :turning => for age in 0..required_days { @turnings[age] += 1 }
  }
}

// Returns the first day of the qualifying period that ends today, if there is one. Ask only when
// the day is over, since one more reading could still spoil it.
pub fn Portion.period_ending_today(self) -> Day? {
  first = @today - (required_days - 1)
  if @heat is not :hot or first < @run_start { return none }
  if @turnings[required_days - 1] < required_turnings { return none }
  first
}

// Ends today and begins a later day. The days between the two had no reading.
pub fn Portion.advance_to(edit self, day: Day) {
  require day > @today

  elapsed = day - @today
  var turnings: [Size; required_days] = [0; required_days]
  for age in 0..required_days {
    if age >= elapsed { turnings[age] = @turnings[age - elapsed] }
  }

  is_unbroken = @heat is :hot and elapsed == 1
  self = Portion { today: day, run_start: if is_unbroken { @run_start } else { day }, turnings }
}
