// A pile is the material of one or more batches. To split a pile, copy it.
import ./history { Day, Observation, Record, has_qualified }
import ./material { Material }

// A batch is the fresh material that one pile was started with.
pub type BatchId = Size

pub type Pile { pub readonly today: Day, pub readonly batches: Map<BatchId, Material> }
  claim every _, material in @batches { material.today == @today }

// The history of every route by which a batch has reached this pile.
pub spec fn Pile.histories(self, batch: BatchId) -> [List<Record>] {
  if @batches.get(batch) is some(material) { material.histories } else { [] }
}

pub fn Pile.fresh(batch: BatchId, today: Day) -> Pile {
  claim result.today == today
  claim every id: BatchId {
    result.histories(id) == if id == batch { [[]] } else { [] }
  }

  Pile { today, batches: Map.of_pairs([(batch, Material.fresh(today))]) }
}

// Only the days that have ended count.
pub fn Pile.passes(self) -> Bool {
  claim result == every batch: BatchId {
    every history in @histories(batch) { has_qualified(history, @today) }
  }

  // Nothing passes unless all of it was already being logged fifteen days ago.
  claim if result {
    every batch: BatchId {
      every history in @histories(batch) {
        any record in history { record.day <= @today - 15 }
      }
    }
  }

  @batches.all((_, material) => material.passes())
}

pub fn Pile.observe(edit self, observation: Observation) {
  claim @today == old @today
  claim every batch: BatchId {
    @histories(batch)
      == (old self).histories(batch).map(history => history + [Record { day: @today, observation }])
  }

  for _, edit material in @batches { material.observe(observation) }
}

// Ends the days before `day`, if they haven't ended already.
pub fn Pile.advance_to(edit self, day: Day) {
  require day >= @today
  claim @today == day
  claim every batch: BatchId { @histories(batch) == (old self).histories(batch) }

  if day == @today { return }
  for _, edit material in @batches { material.advance_to(day) }
  @today = day
}

pub fn Pile.mix_in(edit self, other: Pile) {
  require other.today == @today
  claim @today == old @today
  claim every batch: BatchId {
    @histories(batch) == (old self).histories(batch) + other.histories(batch)
  }

  // Mixing never turns a failure into a pass, or a pass into a failure.
  claim @passes() == ((old self).passes() and other.passes())

  for batch, material in other.batches {
    if edit @batches.get(batch) is some(mine) {
      mine.mix_in(material)
    } else {
      @batches[batch] = material
    }
  }
}
