// A pile is the material of one or more batches. To split a pile, copy it.
import ./history { Day, Observation }
import ./material { Material }

// A batch is the fresh material that one pile was started with.
pub type BatchId = Size

pub type Pile { pub readonly today: Day, pub readonly batches: Map<BatchId, Material> }

pub fn Pile.fresh(batch: BatchId, today: Day) -> Pile {
  Pile { today, batches: Map.of_pairs([(batch, Material.fresh(today))]) }
}

// Only the days that have ended count.
pub fn Pile.passes(self) -> Bool { @batches.all((_, material) => material.passes()) }

pub fn Pile.observe(edit self, observation: Observation) {
  for _, edit material in @batches { material.observe(observation) }
}

// Ends the days before `day`, if they haven't ended already.
pub fn Pile.advance_to(edit self, day: Day) {
  require day >= @today

  if day == @today { return }
  for _, edit material in @batches { material.advance_to(day) }
  @today = day
}

pub fn Pile.mix_in(edit self, other: Pile) {
  require other.today == @today

  for batch, material in other.batches {
    if edit @batches.get(batch) is some(mine) {
      mine.mix_in(material)
    } else {
      @batches[batch] = material
    }
  }
}
