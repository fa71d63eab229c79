// The material that one batch has contributed to one pile. If the batch was split and its pieces
// were merged again, it's in several portions, which have had different histories.
import ./history { Day, Observation }
import ./portion { Portion }

pub type Material {
  pub readonly today: Day,
  // The first day of each period in which a portion qualified.
  pub readonly periods: List<Day> = [],
  pub readonly pending: List<Portion>,  // The portions that haven't qualified yet.
}

pub fn Material.fresh(today: Day) -> Material { Material { today, pending: [Portion.new(today)] } }

// Only the days that have ended count.
pub fn Material.passes(self) -> Bool { @pending.is_empty() }

pub fn Material.observe(edit self, observation: Observation) {
  for edit portion in @pending { portion.observe(observation) }
}

// Ends today and begins a later day.
pub fn Material.advance_to(edit self, day: Day) {
  require day > @today

  for portion in @pending {
    if portion.period_ending_today() is some(first) { @periods.push_unique(first) }
  }

  @pending.retain(portion => portion.period_ending_today() is none)
  for edit portion in @pending { portion.advance_to(day) }
  @today = day
}

pub fn Material.mix_in(edit self, other: Material) {
  require other.today == @today

  for first in other.periods { @periods.push_unique(first) }
  for portion in other.pending { keep_hindmost(edit @pending, portion) }
}

// Each split and merge can double the number of histories. But a portion that's at least as far
// along as another can never be the one that holds the pile back, so it needn't be followed.
fn keep_hindmost(edit pending: List<Portion>, newcomer: Portion) {
  if pending.any(portion => portion.is_no_further_than(newcomer)) { return }
  pending.retain(portion => not newcomer.is_no_further_than(portion))
  pending.push(newcomer)
}
