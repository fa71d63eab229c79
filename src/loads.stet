// The loads that have left the site, by their numbers. An event that's a mistake is refused before
// anything has changed.
import time
import ./entry { Mistake }
import ./pile { Pile }
import ./yard { Fate, Slots, none_is_after }

pub data Load {
  name: Text,  // The name that the pile had.
  date: time.Date,
  line_number: Int,

  // The pile as it left. Its shipping day never ends, so that day has no say in its verdict.
  pile: Pile,
  recall: Recall? = none,
}

pub data Recall { into: Text, date: time.Date }

pub type Loads = Map<Text, Load>  // These are in the order that they left.

pub spec fn none_left_after(loads: Loads, day: Int) -> Bool {
  every _, load in loads { load.pile.today <= day }
}

pub fn ship(
  edit loads: Loads,
  edit slots: Slots,
  name: Str,
  number: Str,
  date: time.Date,
  line_number: Int,
) {
  proved require none_is_after(slots, date.day_number())
  claim none_is_after(slots, date.day_number())

  if loads.get(number) is some(earlier) {
    fail Mistake { message: "load {number} was already shipped on {earlier.date}" }
  }

  pile = yard.take_out(edit slots, name, Fate { date, change: :shipped(number) })
  loads[number] = Load { name, date, line_number, pile }
}

// The pile that comes back is a copy, so nothing that happens to it can change the load's verdict.
pub fn recall(edit loads: Loads, edit slots: Slots, number: Str, into: Str, date: time.Date) {
  proved require none_is_after(slots, date.day_number())
  proved require none_left_after(loads, date.day_number())
  claim none_is_after(slots, date.day_number())

  edit load = loads.get(number) else fail Mistake { message: "load {number} hasn't been shipped" }
  if load.recall is some(earlier) {
    fail Mistake { message: "load {number} was already recalled on {earlier.date}" }
  }

  yard.bring_back(edit slots, into, load.pile, date.day_number())
  load.recall = Recall { into, date }
}

// The numbers of the loads that left without passing, and haven't been recalled.
pub fn failures(loads: Loads) -> List<Text> {
  claim result.is_empty()
    == every _, load in loads { load.recall is not none or load.pile.passes() }

  loads.filter_map((number, load) => {
    if load.recall is none and not load.pile.passes() { copy number } else { none }
  })
}
