// Small steps that other modules' proofs need. None is a promise to users, so one can go as soon as
// no proof uses it. The promises are in guarantees.stet.
import ./entry { Entry }
import ./history { Record, ends_by, has_qualified, qualifies, trails }
import ./meaning {
  batch_count, entries_by, is_valid, judgment_day, load_routes, pile_passed_on, pile_passes, routes,
  shipping_day, was_recalled, was_shipped,
}

// Facts about histories

pub proof fn trails_after_record(behind: [Record], ahead: [Record], record: Record) {
  claim if trails(behind, ahead, record.day) {
    trails(behind + [record], ahead + [record], record.day)
  }
}

pub proof fn trails_on_later_day(behind: [Record], ahead: [Record], today: Int, later: Int) {
  require today < later, ends_by(behind, today), ends_by(ahead, today)
  claim if trails(behind, ahead, today) { trails(behind, ahead, later) }
}

pub proof fn ahead_qualifies_too(behind: [Record], ahead: [Record], today: Int) {
  claim if trails(behind, ahead, today) and qualifies(behind, today - 14) {
    qualifies(ahead, today - 14)
  }
}

proof fn no_period_ends_after_its_records(history: [Record], today: Int, later: Int) {
  require today <= later, ends_by(history, today - 1)
  claim has_qualified(history, later) == has_qualified(history, today)
}

// Facts about logs

// A survey is taken at the last entry that counts. The days from then to the date that was asked
// for have no readings, so they can't change a verdict.
pub proof fn quiet_days_change_no_verdict(log: [Entry], day: Int) {
  require is_valid(entries_by(log, day)), entries_by(log, day).size > 0
  claim every name: Text {
    pile_passes(entries_by(log, day), name) == pile_passed_on(log, name, day)
  }

  counted = entries_by(log, day)
  prove every name: Text {
    every batch: Size {
      every history in routes(counted, name, batch) {
        has_qualified(history, judgment_day(counted)) == has_qualified(history, day + 1)
      }
    }
  } by {
    no_record_follows_the_log(counted, batch)
    no_period_ends_after_its_records(history, judgment_day(counted), day + 1)
  }
}

proof fn no_record_follows_the_log(log: [Entry], batch: Int) {
  require is_valid(log)
  claim every name: Text {
    every history in routes(log, name, batch) { ends_by(history, judgment_day(log) - 1) }
  }

  claim every number: Text {
    every history in load_routes(log, number, batch) { ends_by(history, judgment_day(log) - 1) }
  }

  if log.size > 0 { no_record_follows_the_log(log[..log.size - 1], batch) }
}

pub proof fn only_shipped_loads_are_recalled(log: [Entry], number: Text) {
  require is_valid(log)
  claim was_shipped(log, number) or not was_recalled(log, number)

  if log.size > 0 { only_shipped_loads_are_recalled(log[..log.size - 1], number) }
}

pub proof fn started_batch_is_counted(log: [Entry], at: Int) {
  require 0 <= at < log.size, log[at].event is :start(_)
  claim 0 <= batch_count(log[..at]) < batch_count(log)
}

pub proof fn loads_leave_before_judgment(log: [Entry], number: Text) {
  require is_valid(log)
  claim if was_shipped(log, number) { shipping_day(log, number) < judgment_day(log) }

  if log.size > 0 { loads_leave_before_judgment(log[..log.size - 1], number) }
}

pub proof fn no_record_precedes_its_batch(log: [Entry], at: Int) {
  require is_valid(log), 0 <= at < log.size, log[at].event is :start(_)
  claim log[at].date.day_number() < judgment_day(log)
  claim every name: Text {
    every history in routes(log, name, batch_count(log[..at])) {
      every record in history { record.day >= log[at].date.day_number() }
    }
  }

  claim every number: Text {
    every history in load_routes(log, number, batch_count(log[..at])) {
      every record in history { record.day >= log[at].date.day_number() }
    }
  }

  if at < log.size - 1 {
    no_record_precedes_its_batch(log[..log.size - 1], at)
  } else {
    unstarted_batch_is_nowhere(log[..at], batch_count(log[..at]))
  }
}

proof fn unstarted_batch_is_nowhere(log: [Entry], batch: Int) {
  require batch >= batch_count(log)
  claim every name: Text {
    routes(log, name, batch) == [] and load_routes(log, name, batch) == []
  }

  if log.size > 0 { unstarted_batch_is_nowhere(log[..log.size - 1], batch) }
}
