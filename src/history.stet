// What can happen to compost, and the spec's rule as a statement about a whole history. The claims
// judge the code by these definitions, so they share none of its constants or functions.

// Exact, and with room for all the digits that a spreadsheet exports.
pub type Celsius = Decimal(15)

// Wet compost doesn't get hotter than boiling water. A higher number is a probe's error code, is in
// Fahrenheit or has lost its decimal point, and any of those could turn a cold day into a hot one.
pub type Reading = Celsius where it <= 100

// A date's day number. There's one day more than the calendar has, so that its last day can end.
pub type Day = Int where -719_528 <= it <= 2_932_897

pub type Observation = reading(Reading) | turning

pub data Record { day: Day, observation: Observation }

pub spec fn has_reading(history: [Record], day: Int) -> Bool {
  any record in history { record.day == day and record.observation is :reading(_) }
}

pub spec fn has_cold_reading(history: [Record], day: Int) -> Bool {
  any record in history {
    record.day == day and record.observation is :reading(degrees) and degrees <= 55
  }
}

pub spec fn is_hot(history: [Record], day: Int) -> Bool {
  has_reading(history, day) and not has_cold_reading(history, day)
}

// Whether each day from `first` up to the day before `end` was hot.
pub spec fn stays_hot(history: [Record], first: Int, end: Int) -> Bool {
  every day in first..end { is_hot(history, day) }
}

pub spec fn turnings_in(history: [Record], first: Int, last: Int) -> Int {
  history.count(record => first <= record.day <= last and record.observation is :turning)
}

// Whether the fifteen days that begin with `first` are a qualifying period.
pub spec fn qualifies(history: [Record], first: Int) -> Bool {
  stays_hot(history, first, first + 15) and turnings_in(history, first, first + 14) >= 5
}

// Whether there's a qualifying period among the days before `today`.
pub spec fn has_qualified(history: [Record], today: Int) -> Bool {
  any first: Day { first + 15 <= today and qualifies(history, first) }
}

pub spec fn ends_by(history: [Record], today: Int) -> Bool {
  every record in history { record.day <= today }
}

// Whether `behind` is no closer than `ahead` to any period that takes in today.
pub spec fn trails(behind: [Record], ahead: [Record], today: Int) -> Bool {
  has_cold_reading(behind, today)
    or (not has_cold_reading(ahead, today)
      and (not has_reading(behind, today) or has_reading(ahead, today))
      and every first in today - 14..today + 1 {
        if stays_hot(behind, first, today) {
          stays_hot(ahead, first, today)
            and min(turnings_in(behind, first, today), 5) <= turnings_in(ahead, first, today)
        }
      })
}
