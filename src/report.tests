// Rules for the report's wording. model/agreement.tests compares whole reports with the model's.
import ./fixtures { survey_of }
import ./model/model { Model }
import ./model/random_sites { random_site }

test "nothing reads as a verdict once all of a site's material is discarded" (seed: u64) {
  var model = random_site(seed)
  for name in model.piles.keys() { model.discard(model.last_day, name) }
  (summary, some(rest)) = write(survey_of(model.log)).cut('\n') else panic("there's a first line")
  expect summary.ends_with(": 0 of 0 piles")
  for word in ["judge", "pass", "fail", "qualif", "above"] {
    expect not rest.lower_ascii().contains(word)
  }
}

// Random sites are too small for this. Here every number that a report can count to is `count`.
test "every count has commas between its thousands, and no line number does" {
  (count, written) = each((999, "999"), (1000, "1,000"), (2345, "2,345"))
  var finished = Model {}, hot = Model {}
  finished.start(0, "A")
  for day in 0..15 {
    finished.measure(day, "A", [60])
    finished.turn(day, "A")
  }

  finished.split(14, "A", List.filled_by(count, n => "P{n}"))
  expect write(survey_of(finished.log)).lines()[0].ends_with(": {written} of {written} piles")

  hot.start(0, "A")
  for day in 0..count { hot.measure(day, "A", [60]) }
  hot.start(count - 1, "B")
  hot.measure(count - 1, "B", [60])
  for _ in 0..count { hot.turn(count - 1, "B") }
  report = write(survey_of(hot.log))
  for part in ["now: {written} days", "with {written} turnings", "(line {count + 2})"] {
    expect report.contains(part)
  }
}
