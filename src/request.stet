// The command's three uses, and what each of them says of a site.
import time
import ./entry { Entry }
import ./meaning { entries_by, load_passes, site_passed_on, site_passes, was_shipped }
import ./report
import ./site { Site }

pub type Request = report | report_as_of(time.Date) | certificate(load: Text)

// What's to be printed, and whether all that it judges passes.
pub data Answer { text: Text, passes: Bool }

// Why a request gets no answer, although the log has no mistake.
pub type Refusal =
  | as_of_with_load
  | not_a_date(Text)
  | no_piles(as_of: time.Date?)
  | no_such_load(Text)

pub table Refusal.message(self) -> Text {
  :as_of_with_load      => "--as-of can't be used with --load, which has to show any recall"
  :not_a_date(text)     => "--as-of needs a date such as 2026-05-01, but found '{text}'"
  :no_piles(none)       => "the log has no piles"
  :no_piles(some(date)) => "the log has no piles by {date}"
  :no_such_load(number) => "the log has no load {number}"
}

pub fn Request.from_options(as_of: Text?, load: Text?) -> Request {
  claim fails == (as_of is some(text) and (load is not none or time.Date.parse(text) is none))
  claim if succeeds {
    match result {
      :report => as_of is none and load is none
      :report_as_of(date) => as_of is some(text) and time.Date.parse(text) == date and load is none
      :certificate(number) => as_of is none and load == number
    }
  }

  match (as_of, load) {
    (none, none) => :report
    (some(text), none) => :report_as_of(time.Date.parse(text) else fail Refusal.not_a_date(text))
    (none, some(number)) => :certificate(number)
    (some(_), some(_)) => fail Refusal.as_of_with_load
  }
}

// The last date whose entries count, unless they all do.
pub fn Request.as_of(self) -> time.Date? {
  if self is :report_as_of(date) { date } else { none }
}

// The site has to have just the entries that count.
pub fn Request.answer(self, take site: Site) -> Answer {
  survey = site.finish() else fail Refusal.no_piles(@as_of())
  match self {
    :report | :report_as_of(_) => Answer { text: report.write(survey), passes: survey.passes() }
    :certificate(number) => {
      load = survey.loads.get(number) else fail Refusal.no_such_load(number)
      Answer { text: report.certify(survey, number), passes: load.pile.passes() }
    }
  }
}

// The rest of this file says what each request should get, for the claims of `judge` in main.stet.

// The entries of the log that the answer is made from.
pub spec fn Request.entries_in(self, log: [Entry]) -> [Entry] {
  match self {
    :report | :certificate(_) => log
    :report_as_of(date) => entries_by(log, date.day_number())
  }
}

// Whether the log has what the request asks about.
pub spec fn Request.has_answer_in(self, log: [Entry]) -> Bool {
  @entries_in(log) != [] and (self is not :certificate(number) or was_shipped(log, number))
}

// A date's verdicts are those of the end of that date, even if its last entry was days before.
pub spec fn Request.passes_in(self, log: [Entry]) -> Bool {
  match self {
    :report => site_passes(log)
    :report_as_of(date) => site_passed_on(log, date.day_number())
    :certificate(number) => load_passes(log, number)
  }
}
