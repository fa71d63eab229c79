import unicode

fn event(words: Str) -> Event? { parse("2026-05-01 {words}")?.event }

fn mistake(line: [u8]) -> Text {
  _ = parse(line) catch e { return e.message }
  "no mistake"
}

test "each kind of event is read" {
  expect parse("2024-02-29 start A")?.date == time.Date.of(2024, 2, 29)
  expect event("start Öst-3") == :start("Öst-3")
  expect event("temp A 61.5 -2") == :observe("A", [:reading(61.5), :reading(-2)])
  expect event("temp A 57.22222222222222") == :observe("A", [:reading(57.22222222222222)])
  expect event("\tturn   A ") == :observe("A", [:turning])
  expect event("split A into A B C") == :split("A", ["A", "B", "C"])
  expect event("merge A B C into D") == :merge(["A", "B", "C"], "D")
  expect event("ship A as T1") == :ship("A", "T1")
  expect event("discard A") == :discard("A")
  expect event("recall T1 into C") == :recall("T1", "C")
}

test "a comment begins at a word that begins with #" {
  expect parse(each("", " \t", "# 2026-05-01 start A")) is none
  expect event("temp A 60 # was 50") == :observe("A", [:reading(60)])
  expect event("start row#1") == :start("row#1")
}

test "a date has to be a real one" {
  date = each("2026-02-29", "2026-5-1", "01/05/2026", "2026-05-01T10:00", "start")
  expect mistake("{date} start A") == "expected a date such as 2026-05-01, but found '{date}'"
}

test "a reading has to be a number" {
  word = each("55,5", "131F", "nan", "inf", "-")
  expect mistake("2026-05-01 temp A 60 {word}")
    == "expected degrees Celsius such as 61.5, but found '{word}'"
}

test "a reading is exact, or else it's refused" {
  expect event("temp A 55.000000000000001 100 -9223")
    == :observe("A", [:reading(55.000000000000001), :reading(100), :reading(-9223)])
  word = each("55.0000000000000001", "54.9999999999999999", "9224", "-9224")
  expect mistake("2026-05-01 temp A {word}")
    == "expected degrees Celsius such as 61.5, but found '{word}'"
}

test "a reading above 100 is refused, wherever it is on its line" {
  word = each("100.000000000000001", "100.1", "1.2e2", "9223")
  readings = each("{word} 60 60", "60 {word} 60", "40 60 {word}")
  expect mistake("2026-05-01 temp A {readings}")
    == "a reading can't be above 100 °C, but found '{word}'"
}

test "a number above 100 can be a name, or be in a comment" {
  expect event("temp 999 60 # the probe said 999") == :observe("999", [:reading(60)])
}

test "an event with the wrong words is refused" {
  expect mistake(each("2026-05-01", "2026-05-01 water A"))
    == "expected start, temp, turn, split, merge, ship, discard or recall after the date"
  expect mistake("2026-05-01 start A B") == "expected 'DATE start PILE'"
  expect mistake("2026-05-01 temp A") == "expected 'DATE temp PILE DEGREES...'"
  expect mistake("2026-05-01 turn A 5") == "expected 'DATE turn PILE'"
  expect mistake("2026-05-01 split A into B") == "expected 'DATE split PILE into PILE PILE...'"
  expect mistake("2026-05-01 merge A into B") == "expected 'DATE merge PILE PILE... into PILE'"
  expect mistake("2026-05-01 ship {each("A", "A into T1", "A B as T1", "A as T1 T2")}")
    == "expected 'DATE ship PILE as LOAD'"
  expect mistake("2026-05-01 discard A B") == "expected 'DATE discard PILE'"
  expect mistake("2026-05-01 recall {each("T1", "T1 as C", "T1 T2 into C", "T1 into C D")}")
    == "expected 'DATE recall LOAD into PILE'"
}

test "names that would mislead are refused" {
  expect mistake("2026-05-01 merge A A into B") == "pile A is listed twice"
  expect mistake("2026-05-01 merge A B C A into D") == "pile A is listed twice"
  expect mistake("2026-05-01 split A into B B") == "pile B is listed twice"
  expect mistake("2026-05-01 split A into B into C") == "'into' can't be the name of a pile"
  expect mistake("2026-05-01 {each("ship A as into", "recall into into A")}")
    == "'into' can't be the name of a load"
  expect mistake("2026-05-01 start A\u{1b}") == "the name 'A\u{1b}' has a control character in it"
}

test "text that can't be read as lines is refused" {
  expect mistake([0xff]) == "this isn't UTF-8 text"
  expect mistake("# note\r2026-05-01 temp A 40") == "lines have to end with LF or CR LF, not CR"
}

fn all_chars_where(is_wanted: fn(Char) -> Bool) -> List<Char> {
  var chars = List<Char>()
  for code in 0..=0x10ffff {
    if Char.of(u32(code)) is some(char) and is_wanted(char) { chars.push(char) }
  }

  chars
}

// Whether Unicode has the character as white space that doesn't just move along the line.
fn starts_new_line(char: Char) -> Bool {
  char.is_space() and char != '\t' and unicode.category(char) is not :space_separator
}

const sample_entries: List<Text> = [
  "2026-05-01 start A",
  "2026-05-01 temp A 61.5 40",
  "2026-05-01 turn A",
  "2026-05-01 split A into B C",
  "2026-05-01 merge D E into F",
  "2026-05-01 ship A as T1",
  "2026-05-01 discard A",
  "2026-05-01 recall T1 into C",
]

test "two lines are never read as one, whichever line break is between them" {
  line_breaks = all_chars_where(starts_new_line)
  for first in sample_entries + [""] {
    for comment in ["", " #", " # note "] {
      for line_break in line_breaks {
        for second in sample_entries {
          expect parse("{first}{comment}{line_break}{second}") fails Mistake { .. }
        }
      }
    }
  }
}

const second_entry = "this line seems to hold a second entry"

test "two entries are never read as one, even if either is struck out" {
  for first in sample_entries {
    for second in sample_entries {
      for opening in ["", "\t", "#", "# ", " ## #\t"] {
        for gap in ["", " ", "\t", "\u{feff}", "#", "# ", " #", " # ", " # note", " # 60 °"] {
          expect mistake("{opening}{first}{gap}{second}") == second_entry
        }
      }
    }
  }
}

test "a second entry needs only a date's shape and a verb" {
  line = each("# see 2026-05-01 turn", "# see 0000-99-99\t temp", "oops 12026-05-01 start")
  expect mistake(line) == second_entry
}

expect mistake("# due 2026-06-01 ship early") == second_entry

test "a line with several faults gets the message of the first that's looked for" {
  expect mistake([0xff, 0]).starts_with("this line has a zero byte")
  expect mistake([0xff, '\r', '#']) == "this isn't UTF-8 text"
  expect mistake("2026-05-01 turn A\r2026-05-01 turn A").starts_with("lines have to end with LF")
  expect mistake("today turn A #2026-05-01 turn A") == second_entry
  expect mistake("today temp A #2 40").starts_with("expected a date")
  expect mistake("2026-05-01 temp A #2 40").starts_with("'#2' could be part of the entry")
}

test "an entry can be struck out" {
  opening = each("#", "# ", "  ##", "\t# ## #", "# #\t")
  for line in sample_entries { expect parse("{opening}{line}") is none }
}

test "after any entry, # opens a comment unless a digit from 0 to 9 comes next" {
  chars = all_chars_where(char => char is ' '..='~' | '²' | '٢' | '２')
  for line in sample_entries {
    for gap in [" ", "\t", "  "] {
      for char in chars {
        for rest in ["", "b", " 40", " #2"] {
          commented = "{line}{gap}#{char}{rest}"
          if char is '0'..='9' {
            expect mistake(commented).starts_with("'#{char}{rest.cut(' ').0}' could be part of")
          } else {
            expect parse(commented) == parse(line)
          }

          expect parse("{gap}#{commented}") is none
        }
      }
    }
  }
}

test "a comment can mention a date or a verb" {
  comment = each(
    "checked 2026-04-30",
    "built on 2026-05-01, turn it soon",
    "turn 2026-05-02 into a day off",
    "2026-05-01 then turn",
    "2026-05-01 turned",
    "2026-05-01 Turn",
    "026-05-01 turn",
    "2026-5-01 turn",
    "2026/05/01 turn",
    "2026-05-O1 turn",
    "YYYY-MM-DD turn",
  )
  expect event("turn A # {comment}") == :observe("A", [:turning])
}

test "wherever a name goes, a joining word is refused, and a word that's like one isn't" {
  name = each("and", "into", "And", "AND", "sand", "andy", "Into", "as")
  for line in sample_entries {
    for replaced in line.words().filter(word => word[0] is 'A'..='Z') {
      named = if replaced == "T1" { "load" } else { "pile" }
      refusal = "'{name}' can't be the name of a {named}"
      expect mistake(line.replace(replaced, name))
        == if name is "and" | "into" { refusal } else { "no mistake" }
    }
  }
}

test "a pile can be named after a date or a verb" {
  expect event("temp 2026-05-01 60") == :observe("2026-05-01", [:reading(60)])
  expect event("merge turn 2026-04-01 into start") == :merge(["turn", "2026-04-01"], "start")
  expect event("ship as as ship") == :ship("as", "ship")
}

// The rule can't tell these from an entry that was struck out, and README.md says so.
test "an entry that's joined to a bare # or a comment of one word looks struck out" {
  expect parse("{each("#", "# ", "# end")}2026-05-15 temp A 40") is none
}

test "a comment can hold any character that stays on its line, but for a zero byte" {
  allowed = all_chars_where(char => not starts_new_line(char) and char != '\u{0}')
  comment = allowed.map(char => "{char}").join("")
  expect event("turn A # {comment}") == :observe("A", [:turning])
}

// Whether the character looks like a plain space or like nothing, without being a space or a tab.
fn is_unseen(char: Char) -> Bool {
  char != ' ' and (unicode.category(char) is :space_separator or unicode.is_default_ignorable(char))
}

test "an entry never holds a character that can't be seen" {
  unseen = all_chars_where(is_unseen)
  for line in sample_entries {
    for at in 0..=line.size {
      for char in unseen {
        expect parse("{line[..at]}{char}{line[at..]}") fails Mistake { .. }
      }
    }
  }
}

test "a name can hold any character that can be seen" {
  seen = all_chars_where(char => unicode.is_printable(char) and char != ' ' and not is_unseen(char))
  name = seen.map(char => "{char}").join("")
  expect event("start {name}") == :start(name)
}
