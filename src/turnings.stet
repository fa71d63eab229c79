// Notices a turning that may have been entered twice.
import time
import ./entry { Entry }

// The names that have been turned on the latest day. Dates never go back, so no other day is kept.
pub type Turnings { date: time.Date? = none, piles: Set<Text> = Set() }

pub fn Turnings.new() -> Turnings { Turnings {} }

// Returns a warning if the entry is a turning with the same date and name as an earlier one.
pub fn Turnings.note(edit self, entry: Entry) -> Text? {
  :observe(pile, [:turning]) = entry.event else return none
  if @date != entry.date {
    @date = entry.date
    @piles = Set()
  }

  if @piles.has(pile) {
    return "pile {pile} was already turned on {entry.date}, and the turning was counted again"
  }

  @piles.add(pile)
  none
}
