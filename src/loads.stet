// The loads that have left the site, by their numbers. An event that's a mistake is refused before
// anything has changed.
import time
import ./entry { Mistake }
import ./pile { Pile }
import ./yard { Fate, Slots, none_is_after }

pub data Load {
  name: Text,  // The name that the pile had.
  date: time.Date,
  line_number: Int,

  // The pile as it left. Its shipping day never ends, so that day has no say in its verdict.
  pile: Pile,
}

pub type Loads = Map<Text, Load>  // These are in the order that they left.

pub fn ship(
  edit loads: Loads,
  edit slots: Slots,
  name: Str,
  number: Str,
  date: time.Date,
  line_number: Int,
) {
  proved require none_is_after(slots, date.day_number())
  claim none_is_after(slots, date.day_number())

  if loads.get(number) is some(earlier) {
    fail Mistake { message: "load {number} was already shipped on {earlier.date}" }
  }

  pile = yard.take_out(edit slots, name, Fate { date, change: :shipped(number) })
  loads[number] = Load { name, date, line_number, pile }
}

// The numbers of the loads that left without passing.
pub fn failures(loads: Loads) -> List<Text> {
  loads.filter_map((number, load) => if load.pile.passes() { none } else { copy number })
}
