// Facts about histories, which the material module's proofs need.
import ./history { Record, ends_by, qualifies, trails }

pub proof fn trails_after_record(behind: [Record], ahead: [Record], record: Record) {
  claim if trails(behind, ahead, record.day) {
    trails(behind + [record], ahead + [record], record.day)
  }
}

pub proof fn trails_on_later_day(behind: [Record], ahead: [Record], today: Int, later: Int) {
  require today < later, ends_by(behind, today), ends_by(ahead, today)
  claim if trails(behind, ahead, today) { trails(behind, ahead, later) }
}

pub proof fn ahead_qualifies_too(behind: [Record], ahead: [Record], today: Int) {
  claim if trails(behind, ahead, today) and qualifies(behind, today - 14) {
    qualifies(ahead, today - 14)
  }
}
