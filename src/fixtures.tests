// Helpers that the tests of several modules share.
import ./entry
import ./history { Observation }
import ./site { Site, Survey }

// What was logged on one day of a diary, which has a letter for each day. A cold day's reading is
// the warmest that's still too cold.
pub table diary_day(letter: u8) -> List<Observation> {
  'h'  => [:reading(60)]
  'T'  => [:reading(60), :turning]
  'c'  => [:reading(55)]
  't'  => [:turning]
  '.'  => []
  else => panic("a diary has no other letters")
}

// The site at the end of a log that has an entry on every line.
pub fn survey_of(lines: [Str]) -> Survey {
  var site = Site.new()
  for index, line in lines {
    site.apply(entry.parse(line) else panic("no line is blank"), index + 1)
  }

  site.finish() else panic("there are lines")
}
