// The site's piles by name, and what each kind of event does to them. An event that's a mistake is
// refused before anything has changed.
import time
import ./entry { Mistake, Names }
import ./history { Day, Observation, Record }
import ./meaning { records }
import ./pile { BatchId, Pile }

// How a pile came to an end.
pub data Fate { date: time.Date, change: Change }
pub type Change = split(pieces: List<Text>) | merged(into: Text) | shipped(load: Text) | discarded

pub fn Fate.describe(self) -> Text {
  match @change {
    :split(pieces) => "split into {pieces.join(", ")} on {@date}"
    :merged(into) => "merged into {into} on {@date}"
    :shipped(load) => "shipped as {load} on {@date}"
    :discarded => "discarded on {@date}"
  }
}

// What a name stands for now.
pub type Slot = standing(Pile) | gone(Fate)

pub type Slots = Map<Text, Slot>

pub spec fn stands(slots: Slots, name: Str) -> Bool { slots.get(name) is some(:standing(_)) }

pub spec fn histories(slots: Slots, name: Str, batch: BatchId) -> [List<Record>] {
  if slots.get(name) is some(:standing(pile)) { pile.histories(batch) } else { [] }
}

// A pile is only brought up to date when it's needed, so it can be behind the log but not ahead.
pub spec fn none_is_after(slots: Slots, day: Int) -> Bool {
  every _, slot in slots { slot is not :standing(pile) or pile.today <= day }
}

pub fn start(edit slots: Slots, name: Str, batch: BatchId, today: Day) {
  proved require none_is_after(slots, today)
  claim none_is_after(slots, today)

  check_is_free(slots, name)
  slots[name] = :standing(Pile.fresh(batch, today))
}

pub fn observe(edit slots: Slots, name: Str, observations: [Observation], today: Day) {
  proved require none_is_after(slots, today)
  claim none_is_after(slots, today)
  claim succeeds == stands(old slots, name)
  claim if fails { identical(slots, old slots) }
  claim every other: Text { stands(slots, other) == stands(old slots, other) }
  claim every other: Text {
    every batch: BatchId {
      was = histories(old slots, other, batch)
      histories(slots, other, batch)
        == if other == name {
          was.map(history => history + records(observations, today))
        } else {
          was
        }
    }
  }

  edit pile = pile_on(edit slots, name, today)
  spec before = pile
  for at, observation in observations {
    invariant pile.today == today
    invariant every batch: BatchId {
      pile.histories(batch)
        == before.histories(batch).map(history => history + records(observations[..at], today))
    }

    pile.observe(observation)
  }
}

pub fn split(edit slots: Slots, name: Str, pieces: Names, date: time.Date) {
  proved require none_is_after(slots, date.day_number())
  claim none_is_after(slots, date.day_number())
  claim succeeds
    == (stands(old slots, name)
      and every piece in pieces { piece == name or not stands(old slots, piece) })
  claim if fails { identical(slots, old slots) }
  claim if succeeds {
    every other: Text {
      stands(slots, other) == (pieces.has(other) or (other != name and stands(old slots, other)))
    }
  }

  claim if succeeds {
    every other: Text {
      every batch: BatchId {
        histories(slots, other, batch)
          == if pieces.has(other) {
            histories(old slots, name, batch)
          } else if other == name {
            []
          } else {
            histories(old slots, other, batch)
          }
      }
    }
  }

  _ = standing(slots, name)
  for piece in pieces {
    if piece != name { check_is_free(slots, piece) }
  }

  each_piece = Slot.standing(pile_on(edit slots, name, date.day_number()))
  slots[name] = :gone(Fate { date, change: :split(pieces) })
  put_all(edit slots, pieces, each_piece)
}

pub fn merge(edit slots: Slots, names: Names, into: Str, date: time.Date) {
  proved require none_is_after(slots, date.day_number())
  claim none_is_after(slots, date.day_number())
  claim succeeds
    == ((every name in names { stands(old slots, name) })
      and (names.has(into) or not stands(old slots, into)))
  claim if fails { identical(slots, old slots) }
  claim if succeeds {
    every other: Text {
      stands(slots, other) == (other == into or (not names.has(other) and stands(old slots, other)))
    }
  }

  claim if succeeds {
    every other: Text {
      every batch: BatchId {
        histories(slots, other, batch)
          == if other == into {
            names.flat_map(name => histories(old slots, name, batch))
          } else if names.has(other) {
            []
          } else {
            histories(old slots, other, batch)
          }
      }
    }
  }

  for name in names { _ = standing(slots, name) }
  if not names.has(into) { check_is_free(slots, into) }

  today = date.day_number()
  var merged = copy pile_on(edit slots, names[0], today)
  for at in 1..names.size {
    invariant merged.today == today and none_is_after(slots, today)
    invariant every name: Text { stands(slots, name) == stands(old slots, name) }
    invariant every name: Text {
      every batch: BatchId {
        histories(slots, name, batch) == histories(old slots, name, batch)
      }
    }

    invariant every batch: BatchId {
      merged.histories(batch) == names[..at].flat_map(name => histories(old slots, name, batch))
    }

    merged.mix_in(pile_on(edit slots, names[at], today))
  }

  put_all(edit slots, names, :gone(Fate { date, change: :merged(into) }))
  slots[into] = :standing(merged)
}

// Ends a pile that leaves the site, and returns it as it is at that moment.
pub fn take_out(edit slots: Slots, name: Str, fate: Fate) -> Pile {
  proved require none_is_after(slots, fate.date.day_number())
  claim none_is_after(slots, fate.date.day_number())
  claim succeeds == stands(old slots, name)
  claim if fails { identical(slots, old slots) }
  claim if succeeds {
    result.today == fate.date.day_number()
      and every batch: BatchId { result.histories(batch) == histories(old slots, name, batch) }
  }

  claim every other: Text {
    stands(slots, other) == (other != name and stands(old slots, other))
  }

  claim every other: Text {
    every batch: BatchId {
      histories(slots, other, batch)
        == if other == name { [] } else { histories(old slots, other, batch) }
    }
  }

  pile = copy pile_on(edit slots, name, fate.date.day_number())
  slots[name] = :gone(fate)
  pile
}

pub fn bring_back(edit slots: Slots, name: Str, pile: Pile, today: Day) {
  proved require none_is_after(slots, today) and pile.today <= today
  claim none_is_after(slots, today)

  check_is_free(slots, name)
  slots[name] = :standing(pile)
}

pub fn advance_all(edit slots: Slots, day: Day) {
  proved require none_is_after(slots, day)
  claim every _, slot in slots { slot is not :standing(pile) or pile.today == day }
  claim every name: Text { stands(slots, name) == stands(old slots, name) }
  claim every name: Text {
    every batch: BatchId {
      histories(slots, name, batch) == histories(old slots, name, batch)
    }
  }

  for _, edit slot in slots {
    if edit slot is :standing(pile) { pile.advance_to(day) }
  }
}

fn standing(slots: Slots, name: Str) -> edit Pile fails Mistake {
  edit slot = slots.get(name) else fail Mistake { message: "pile {name} hasn't been started" }
  match edit slot {
    :standing(pile) => pile
    :gone(fate) => fail Mistake { message: "pile {name} is gone: it was {fate.describe()}" }
  }
}

// Finds a standing pile, and brings it up to the day.
fn pile_on(edit slots: Slots, name: Str, today: Day) -> edit Pile fails Mistake {
  edit pile = standing(edit slots, name)
  pile.advance_to(today)
  pile
}

fn check_is_free(slots: Slots, name: Str) {
  if slots.get(name) is some(:standing(_)) {
    fail Mistake { message: "there's already a pile named {name}" }
  }
}

fn put_all(edit slots: Slots, names: [Text], slot: Slot) {
  claim every name: Text {
    if names.has(name) {
      slots.get(name) is some(now) and identical(now, slot)
    } else {
      identical(slots.get(name), (old slots).get(name))
    }
  }

  for name in names { slots[name] = slot }
}
