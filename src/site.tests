import ./fixtures { survey_of }

fn mistake(lines: [Str]) -> Text {
  _ = survey_of(lines) catch e { return e.message }
  "no mistake"
}

// The batches in each standing pile.
fn contents(lines: [Str]) -> List<Text> {
  survey_of(lines).slots.filter_map((name, slot) => {
    if slot is :standing(pile) { "{name} {pile.batches.keys().sorted()}" } else { none }
  })
}

const start_a = "2026-05-01 start A"
const start_b = "2026-05-01 start B"

test "splits and merges carry batches along, and may keep a name" {
  expect contents([start_a, start_b, "2026-05-02 split A into A C", "2026-05-03 merge C B into B"])
    == ["A [0]", "B [0, 1]"]
}

test "a name that's used again has none of its old history" {
  expect contents([start_a, "2026-05-02 split A into B C", "2026-05-02 start A"])
    == ["A [1]", "B [0]", "C [0]"]
  departure = each("discard A", "ship A as T1", "ship A as A")
  expect contents([start_a, "2026-05-02 {departure}", "2026-05-02 start A"]) == ["A [1]"]
}

test "names are case-sensitive" {
  expect contents([start_b, "2026-05-01 start b"]) == ["B [0]", "b [1]"]
}

test "an entry has to name a pile that's standing" {
  event =
    each("temp A 60", "turn A", "split A into X Y", "merge B A into X", "ship A as T2", "discard A")
  expect mistake([start_b, "2026-05-02 {event}"]) == "pile A hasn't been started"
  expect mistake([start_a, "2026-05-02 split A into B C", "2026-05-02 {event}"])
    == "pile A is gone: it was split into B, C on 2026-05-02"
  expect mistake([start_a, start_b, "2026-05-02 merge A B into B", "2026-05-02 {event}"])
    == "pile A is gone: it was merged into B on 2026-05-02"
  expect mistake([start_a, start_b, "2026-05-02 ship A as T1", "2026-05-02 {event}"])
    == "pile A is gone: it was shipped as T1 on 2026-05-02"
  expect mistake([start_a, start_b, "2026-05-02 discard A", "2026-05-02 {event}"])
    == "pile A is gone: it was discarded on 2026-05-02"
}

test "every pile in a merge has to be standing" {
  piles = each("X A B", "A X B", "A B X")
  expect mistake([start_a, start_b, "2026-05-02 merge {piles} into Y"])
    == "pile X hasn't been started"
}

test "no pile is replaced by another of the same name" {
  event = each("start A", "split B into A X", "split B into X Y A", "merge B C into A")
  expect mistake([start_a, start_b, "2026-05-01 start C", "2026-05-02 {event}"])
    == "there's already a pile named A"
}

test "a load number is shipped only once" {
  expect mistake([start_a, start_b, "2026-05-02 ship A as T1", "2026-05-03 ship B as T1"])
    == "load T1 was already shipped on 2026-05-02"
}

const ship_a = "2026-05-02 ship A as T1"
const recall_t1 = "2026-05-03 recall T1 into C"

test "a recalled load stands again, under any free name" {
  name = each("A", "C", "T1")
  expect contents([start_b, start_a, ship_a, "2026-05-02 recall T1 into {name}"])
    == ["B [0]", "{name} [1]"]
  expect mistake([start_b, start_a, ship_a, "2026-05-02 recall T1 into B"])
    == "there's already a pile named B"
}

test "only a load that's away can be recalled" {
  expect mistake([start_a, recall_t1]) == "load T1 hasn't been shipped"
  expect mistake([start_a, ship_a, "2026-05-03 recall A into C"]) == "load A hasn't been shipped"
  expect mistake([start_a, ship_a, recall_t1, "2026-05-04 recall T1 into D"])
    == "load T1 was already recalled on 2026-05-03"
}

test "a recall doesn't free the load's number, or bring back its pile's old name" {
  expect mistake([start_a, ship_a, recall_t1, "2026-05-04 ship C as T1"])
    == "load T1 was already shipped on 2026-05-02"
  expect mistake([start_a, ship_a, recall_t1, "2026-05-04 turn A"])
    == "pile A is gone: it was shipped as T1 on 2026-05-02"
}

test "a load number isn't a pile's name, even if they match" {
  expect contents([start_a, start_b, "2026-05-02 ship A as B"]) == ["B [1]"]
  expect mistake([start_a, "2026-05-02 ship A as T1", "2026-05-02 turn T1"])
    == "pile T1 hasn't been started"
}

test "dates can't go back" {
  expect mistake([start_a, "2062-05-02 temp A 50", "2026-05-02 temp A 60"])
    == "the log has to be in date order, but 2026-05-02 follows 2062-05-02"
  expect mistake([start_a, "2026-04-30 start B"])
    == "the log has to be in date order, but 2026-04-30 follows 2026-05-01"
}

test "a log can span the whole calendar" {
  expect not survey_of(["0000-01-01 start A", "9999-12-31 temp A 60"]).passes()
}

expect Site.new().finish() is none
