// Reads one line of the log. Whether it makes sense for the site is the site module's business.
import time
import unicode
import ./hidden_entries
import ./history { Celsius, Observation, Reading }
import ./log_format { could_hide_entry, names_joining_word, spells, words_of }

pub data Entry { date: time.Date, event: Event }

pub type Names = List<Text> where it.size >= 2

pub type Event =
  | start(pile: Text)
  | observe(pile: Text, observations: List<Observation>)
  | split(pile: Text, pieces: Names)
  | merge(piles: Names, merged: Text)
  | ship(pile: Text, load: Text)
  | discard(pile: Text)
  | recall(load: Text, pile: Text)

// What's wrong with a line, in words for whoever keeps the log.
pub data Mistake { message: Text }

// Returns none for a line that's blank or only a comment.
pub fn parse(line: [u8]) -> Entry? {
  // No word is skipped or guessed at.
  claim if succeeds {
    words = words_of(line)
    if result is some(entry) {
      words.size > 0 and time.Date.parse(words[0]) == entry.date and spells(words[1..], entry.event)
    } else {
      words.size == 0
    }
  }

  claim if succeeds { not could_hide_entry(line) }
  claim if succeeds and result is some(entry) { not names_joining_word(entry.event) }

  // A line can have several faults, and gets the message of the first that's found here.
  // Zeros come before decoding, since they may cut a character in two.
  hidden_entries.refuse_zero_byte(line)
  text = line.utf8() else fail Mistake { message: "this isn't UTF-8 text" }

  // A line break comes before a second entry, since it's the reason that there is one.
  hidden_entries.refuse_other_line_break(text)

  // A second entry comes before the comment is set aside, since it may be in there. It also comes
  // before a numbered comment, whose advice to add a space wouldn't mend `#2026-05-15 temp A 40`.
  all_words = text.words().list()
  hidden_entries.refuse_second_entry(all_words)

  comment_start = all_words.find_where(word => word.starts_with("#")) else all_words.size
  words = all_words[..comment_start]
  date = parse_date(try words.first())

  // A numbered comment comes after the date, since it's only a fault after an entry. It comes
  // before the event, since it may hold the words that the event lacks.
  hidden_entries.refuse_numbered_comment(all_words[comment_start..])
  Entry { date, event: parse_event(words[1..]) }
}

fn parse_date(word: Str) -> time.Date {
  time.Date.parse(word)
    else fail Mistake { message: "expected a date such as 2026-05-01, but found '{word}'" }
}

pub fn is_verb(word: Str) -> Bool {
  word is "start" | "temp" | "turn" | "split" | "merge" | "ship" | "discard" | "recall"
}

fn parse_event(words: [Str]) -> Event {
  claim if succeeds { spells(words, result) }
  claim if succeeds { not names_joining_word(result) }
  claim if succeeds { is_verb(words[0]) }  // So a new verb can't get past `refuse_second_entry`.

  match words {
    ["start", pile] => :start(parse_pile(pile))
    ["start", ..] => fail expected("start PILE")
    ["temp", pile, _, ..] => :observe(parse_pile(pile), words[2..].map(parse_reading))
    ["temp", ..] => fail expected("temp PILE DEGREES...")
    ["turn", pile] => :observe(parse_pile(pile), [:turning])
    ["turn", ..] => fail expected("turn PILE")
    ["split", pile, "into", _, _, ..] => :split(parse_pile(pile), parse_piles(words[3..]))
    ["split", ..] => fail expected("split PILE into PILE PILE...")
    ["merge", _, _, .., "into", merged] =>
      :merge(parse_piles(words[1..words.size - 2]), parse_pile(merged))
    ["merge", ..] => fail expected("merge PILE PILE... into PILE")
    ["ship", pile, "as", load] => :ship(parse_pile(pile), parse_load(load))
    ["ship", ..] => fail expected("ship PILE as LOAD")
    ["discard", pile] => :discard(parse_pile(pile))
    ["discard", ..] => fail expected("discard PILE")
    ["recall", load, "into", pile] => :recall(parse_load(load), parse_pile(pile))
    ["recall", ..] => fail expected("recall LOAD into PILE")
    else => fail Mistake {
      message: "expected start, temp, turn, split, merge, ship, discard or recall after the date",
    }
  }
}

fn expected(form: Str) -> Mistake { Mistake { message: "expected 'DATE {form}'" } }

fn parse_reading(word: Str) -> Observation {
  // No other number is refused, however low.
  claim succeeds == (Celsius.read(word) is some(number) and number <= 100)

  degrees = Celsius.read(word)
    else fail Mistake { message: "expected degrees Celsius such as 61.5, but found '{word}'" }

  reading = Reading.of(degrees)
    else fail Mistake { message: "a reading can't be above 100 °C, but found '{word}'" }

  :reading(reading)
}

// A load number follows the same rules as a pile's name.
type NameKind = pile | load

fn parse_pile(word: Str) -> Text { parse_name(word, :pile) }

fn parse_load(word: Str) -> Text { parse_name(word, :load) }

fn parse_name(word: Str, kind: NameKind) -> Text {
  if word is "into" | "and" {
    fail Mistake { message: "'{word}' can't be the name of a {kind.name}" }
  }

  for char in word.chars {
    if char.is_unsafe_to_print() {
      fail Mistake { message: "the name '{word}' has a control character in it" }
    }

    // One name could then look like another, or like two names, or like the start of a comment.
    if char.is_space() or unicode.is_default_ignorable(char) {
      fail Mistake {
        message: "the name '{word}' has {code_point(char)} in it, which can't be seen",
      }
    }
  }

  word
}

// Names a character that can't be seen, as in U+2028.
pub fn code_point(char: Char) -> Text { "U+{Int(char).hex(4).upper_ascii()}" }

fn parse_piles(words: [Str]) -> List<Text> {
  claim if succeeds { result == words }
  claim if succeeds {
    every name in result { name != "into" and name != "and" }
  }

  var names = Set<Text>()
  for word in words {
    if names.has(word) { fail Mistake { message: "pile {word} is listed twice" } }
    names.add(parse_pile(word))
  }

  names.keys()
}
