import ./fixtures { diary_day }

// Plays one day of a diary, and doesn't end it. As in a real log, a portion hears nothing of a day
// on which nothing was logged.
fn Portion.play(edit self, day: Day, letter: u8) {
  for observation in diary_day(letter) {
    if day > @today { @advance_to(day) }
    @observe(observation)
  }
}

// Returns the first day of the diary's first qualifying period. A diary begins on day 0.
fn first_period(diary: Str) -> Day? {
  var portion = Portion.new(0)
  for day, letter in diary.bytes {
    portion.play(day, letter)
    if portion.period_ending_today() is some(first) { return first }
  }

  none
}

fn shortfall(diary: Str) -> Shortfall {
  var portion = Portion.new(0)
  for day, letter in diary.bytes { portion.play(day, letter) }
  portion.advance_to(diary.size)
  portion.shortfall else panic("a day has ended")
}

test "fifteen hot days with five turnings qualify, and one fewer of either doesn't" {
  expect first_period("hThhThhThhThhTh") == 0
  expect first_period("hThhThhThhThhT") == none
  expect first_period("hThhThhThhThhhh") == none
}

test "turnings on the first and last days are inside the period" {
  expect first_period("ThhhThhThhThhhT") == 0
}

test "turnings outside the period never count" {
  expect first_period("ThhhThhThhThhhhT") == none
  expect first_period("thhhThhThhThhThh") == none
  expect first_period("hhhThhThhThhThht") == none
}

test "the period can begin partway through a longer run" {
  expect first_period("hhhhhhhhhhhhhhhhTTTTT") == 6
}

test "a cold day, or one with no reading, breaks the run" {
  gap = each("c", ".", "t")
  expect first_period("TTTTTTT{gap}TTTTTTTTTTTTTT") == none
  expect first_period("TTTTTTT{gap}TTTTTTTTTTTTTTT") == 8
}

test "one reading at or below 55 spoils its day, wherever it comes" {
  var portion = Portion.new(0)
  portion.observe(:reading(55.000000000000001))
  expect portion.heat is :hot
  portion.observe(:reading(55))
  portion.observe(:reading(70))
  expect portion.heat == :cold(55)
}

test "a portion that was never hot has no best attempt" {
  expect shortfall("c.t")
    == Shortfall { best: none, latest: :broken(Break { day: 2, reading: none }) }
  expect shortfall("..c").latest == :broken(Break { day: 2, reading: 55 })
}

test "the best attempt is the longest run, with what broke it" {
  run = Run { first: 2, last: 4, turnings: 1 }
  expect shortfall("TchThcTT").best == Attempt { run, broken_by: Break { day: 5, reading: 55 } }
  expect shortfall("TchTh...TT").best == Attempt { run, broken_by: Break { day: 5, reading: none } }
  expect shortfall("TchTh") == Shortfall { best: Attempt { run }, latest: :running(run) }
}

test "in a long run, the best attempt is the fifteen days with the most turnings" {
  expect shortfall("TTTThhhhhhhhhhhhhT") == Shortfall {
    best: Attempt { run: Run { first: 0, last: 14, turnings: 4 } },
    latest: :running(Run { first: 0, last: 17, turnings: 2 }),
  }
}

test "after a gap, the latest break is its last day" {
  expect shortfall("hc...").latest == :broken(Break { day: 4, reading: none })
}
