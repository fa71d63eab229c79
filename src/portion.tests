// Plays a diary with a letter for each day, from day 0: `h` is hot, `T` is hot and turned, `c` is
// cold, `t` is turned with no reading, and `.` is a day on which nothing was logged.
// Returns the first day of the first qualifying period.
fn first_period(diary: Str) -> Day? {
  var portion = Portion.new(0)
  for day, letter in diary.bytes {
    if letter == '.' { continue }
    if day > portion.today { portion.advance_to(day) }
    if letter is 'h' | 'T' { portion.observe(:reading(60)) }
    if letter == 'c' { portion.observe(:reading(55)) }
    if letter is 'T' | 't' { portion.observe(:turning) }
    if portion.period_ending_today() is some(first) { return first }
  }

  none
}

test "fifteen hot days with five turnings qualify, and one fewer of either doesn't" {
  expect first_period("hThhThhThhThhTh") == 0
  expect first_period("hThhThhThhThhT") == none
  expect first_period("hThhThhThhThhhh") == none
}

test "turnings on the first and last days are inside the period" {
  expect first_period("ThhhThhThhThhhT") == 0
}

test "turnings outside the period never count" {
  expect first_period("ThhhThhThhThhhhT") == none
  expect first_period("thhhThhThhThhThh") == none
  expect first_period("hhhThhThhThhThht") == none
}

test "the period can begin partway through a longer run" {
  expect first_period("hhhhhhhhhhhhhhhhTTTTT") == 6
}

test "a cold day, or one with no reading, breaks the run" {
  gap = each("c", ".", "t")
  expect first_period("TTTTTTT{gap}TTTTTTTTTTTTTT") == none
  expect first_period("TTTTTTT{gap}TTTTTTTTTTTTTTT") == 8
}

test "one reading at or below 55 spoils its day, wherever it comes" {
  var portion = Portion.new(0)
  portion.observe(:reading(55.000000000000001))
  expect portion.heat is :hot
  portion.observe(:reading(55))
  portion.observe(:reading(70))
  expect portion.heat == :cold(55)
}
