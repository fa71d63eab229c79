// Facts about histories, which other modules' proofs need.
import ./history { Record, ends_by, has_qualified, qualifies, trails }

pub proof fn trails_after_record(behind: [Record], ahead: [Record], record: Record) {
  claim if trails(behind, ahead, record.day) {
    trails(behind + [record], ahead + [record], record.day)
  }
}

pub proof fn trails_on_later_day(behind: [Record], ahead: [Record], today: Int, later: Int) {
  require today < later, ends_by(behind, today), ends_by(ahead, today)
  claim if trails(behind, ahead, today) { trails(behind, ahead, later) }
}

pub proof fn ahead_qualifies_too(behind: [Record], ahead: [Record], today: Int) {
  claim if trails(behind, ahead, today) and qualifies(behind, today - 14) {
    qualifies(ahead, today - 14)
  }
}

pub proof fn no_period_ends_after_its_records(history: [Record], today: Int, later: Int) {
  require today <= later, ends_by(history, today - 1)
  claim has_qualified(history, later) == has_qualified(history, today)
}
