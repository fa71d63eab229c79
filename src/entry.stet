// Reads one line of the log. Whether it makes sense for the site is the site module's business.
import time
import unicode
import ./history { Celsius, Observation, Reading }

pub data Entry { date: time.Date, event: Event }

pub type Names = List<Text> where it.size >= 2

pub type Event =
  | start(pile: Text)
  | observe(pile: Text, observations: List<Observation>)
  | split(pile: Text, pieces: Names)
  | merge(piles: Names, merged: Text)
  | ship(pile: Text, load: Text)
  | discard(pile: Text)
  | recall(load: Text, pile: Text)

// What's wrong with a line, in words for whoever keeps the log.
pub data Mistake { message: Text }

// The line's words, up to any comment.
spec fn words_of(line: [u8]) -> [List<u8>] {
  words = line.word_list()
  words[..words.find_where(word => word.first() == '#') else words.size]
}

// Whether the event has all that the words say, in their order, and nothing else.
spec fn spells(words: [List<u8>], event: Event) -> Bool {
  match event {
    :start(pile) => words == ["start", pile]
    :observe(pile, observations) => (words == ["turn", pile] and observations == [:turning])
      or (words.size == 2 + observations.size
        and words[..2] == ["temp", pile]
        and every at, observation in observations { spells_reading(words[2 + at], observation) })
    :split(pile, pieces) => words == ["split", pile, "into"] + pieces
    :merge(piles, merged) => words == ["merge"] + piles + ["into", merged]
    :ship(pile, load) => words == ["ship", pile, "as", load]
    :discard(pile) => words == ["discard", pile]
    :recall(load, pile) => words == ["recall", load, "into", pile]
  }
}

spec fn spells_reading(word: [u8], observation: Observation) -> Bool {
  observation is :reading(degrees) and word.utf8() is some(text) and Celsius.read(text) == degrees
}

// Whether the line could hide an entry, or part of one.
pub spec fn could_hide_entry(line: [u8]) -> Bool {
  line.has(0) or holds_second_entry(line.word_list()) or hides_numbered_words(line)
}

// Whether, comments included, a verb follows a word that ends in a date's shape. The first word
// doesn't count, and nor do any # marks that open the line.
spec fn holds_second_entry(words: [List<u8>]) -> Bool {
  any at in 1..words.size - 1 {
    has_date_shape_at_end(words[at])
      and ["start", "temp", "turn", "split", "merge", "ship", "discard", "recall"].any(
        verb => words[at + 1] == verb
      )
      and any earlier in words[..at] { earlier.any(byte => byte != '#') }
  }
}

spec fn has_date_shape_at_end(word: [u8]) -> Bool {
  word.size >= 10 and every at in 0..10 {
    byte = word[word.size - 10 + at]
    if at == 4 or at == 7 { byte == '-' } else { '0' <= byte <= '9' }
  }
}

// Whether the words that are left out after an entry begin like a number, as in `#2 40`.
spec fn hides_numbered_words(line: [u8]) -> Bool {
  kept = words_of(line).size
  kept > 0 and line.word_list().get(kept) is some(word) and word is ['#', '0'..='9', ..]
}

// Whether a word that joins names is itself taken for a pile's name or a load number.
pub spec fn names_joining_word(event: Event) -> Bool {
  has_name(event, "into") or has_name(event, "and")
}

spec fn has_name(event: Event, name: Str) -> Bool {
  match event {
    :start(pile) | :observe(pile, _) | :discard(pile) => pile == name
    :split(pile, others) | :merge(others, pile) => pile == name
      or any other in others { other == name }
    :ship(pile, load) | :recall(load, pile) => pile == name or load == name
  }
}

// Returns none for a line that's blank or only a comment.
pub fn parse(line: [u8]) -> Entry? {
  // No word is skipped or guessed at.
  claim if succeeds {
    words = words_of(line)
    if result is some(entry) {
      words.size > 0 and time.Date.parse(words[0]) == entry.date and spells(words[1..], entry.event)
    } else {
      words.size == 0
    }
  }

  claim if succeeds { not could_hide_entry(line) }
  claim if succeeds and result is some(entry) { not names_joining_word(entry.event) }

  // A crash can turn whole lines into zeros, which a comment would hide. They may also cut a
  // character in two, so look for them before decoding.
  if line.has(0) {
    fail Mistake { message: "this line has a zero byte, so the log is damaged or isn't UTF-8 text" }
  }

  text = line.utf8() else fail Mistake { message: "this isn't UTF-8 text" }
  check_is_one_line(text)

  all_words = text.words().list()
  check_is_one_entry(all_words)

  words = all_words[..all_words.find_where(word => word.starts_with("#")) else all_words.size]
  first = try words.first()
  date = time.Date.parse(first)
    else fail Mistake { message: "expected a date such as 2026-05-01, but found '{first}'" }

  if all_words.get(words.size) is some(opening) { check_opens_comment(opening) }
  Entry { date, event: parse_event(words[1..]) }
}

// The log is only cut at LF, but some editors write other line breaks. What follows one would look
// like a line of its own, and yet be hidden by a comment or taken for pieces of a split.
fn check_is_one_line(text: Str) {
  for char in text.chars {
    if char is '\n'..='\r' | '\u{85}' | '\u{2028}' | '\u{2029}' {
      found = if char == '\r' { "CR" } else { code_point(char) }
      fail Mistake { message: "lines have to end with LF or CR LF, not {found}" }
    }
  }
}

// Names a character that can't be seen, as in U+2028.
fn code_point(char: Char) -> Text { "U+{Int(char).hex(4).upper_ascii()}" }

// If a line's ending is lost, as when two files are joined, the next entry would be hidden by a
// comment or taken for pieces of a split.
fn check_is_one_entry(words: [Str]) {
  claim fails == holds_second_entry(words)

  first = words.find_where(word => word.bytes.any(byte => byte != '#')) else return
  for at in first + 1..words.size - 1 {
    if is_verb(words[at + 1]) and ends_like_date(words[at]) {
      fail Mistake { message: "this line seems to hold a second entry" }
    }
  }
}

fn is_verb(word: Str) -> Bool {
  word is "start" | "temp" | "turn" | "split" | "merge" | "ship" | "discard" | "recall"
}

// The date needn't be a real one.
fn ends_like_date(word: [u8]) -> Bool {
  word is [.., y1, y2, y3, y4, '-', m1, m2, '-', d1, d2]
    and [y1, y2, y3, y4, m1, m2, d1, d2].all(byte => byte.is_digit())
}

// After an entry, `#2 40` may mean that probe 2 read 40, and a comment would hide that reading.
fn check_opens_comment(word: Str) {
  if word.get(1) is some(byte) and byte.is_digit() {
    fail Mistake {
      message: "'{word}' could be part of the entry: put a space after # for a comment",
    }
  }
}

fn parse_event(words: [Str]) -> Event {
  claim if succeeds { spells(words, result) }
  claim if succeeds { not names_joining_word(result) }
  claim if succeeds { is_verb(words[0]) }  // So a new verb can't get past `check_is_one_entry`.

  match words {
    ["start", pile] => :start(parse_name(pile))
    ["start", ..] => fail expected("start PILE")
    ["temp", pile, _, ..] => :observe(parse_name(pile), words[2..].map(parse_reading))
    ["temp", ..] => fail expected("temp PILE DEGREES...")
    ["turn", pile] => :observe(parse_name(pile), [:turning])
    ["turn", ..] => fail expected("turn PILE")
    ["split", pile, "into", _, _, ..] => :split(parse_name(pile), parse_names(words[3..]))
    ["split", ..] => fail expected("split PILE into PILE PILE...")
    ["merge", _, _, .., "into", merged] =>
      :merge(parse_names(words[1..words.size - 2]), parse_name(merged))
    ["merge", ..] => fail expected("merge PILE PILE... into PILE")
    ["ship", pile, "as", load] => :ship(parse_name(pile), parse_name(load, "load"))
    ["ship", ..] => fail expected("ship PILE as LOAD")
    ["discard", pile] => :discard(parse_name(pile))
    ["discard", ..] => fail expected("discard PILE")
    ["recall", load, "into", pile] => :recall(parse_name(load, "load"), parse_name(pile))
    ["recall", ..] => fail expected("recall LOAD into PILE")
    else => fail Mistake {
      message: "expected start, temp, turn, split, merge, ship, discard or recall after the date",
    }
  }
}

fn expected(form: Str) -> Mistake { Mistake { message: "expected 'DATE {form}'" } }

fn parse_reading(word: Str) -> Observation {
  // No other number is refused, however low.
  claim succeeds == (Celsius.read(word) is some(number) and number <= 100)

  degrees = Celsius.read(word)
    else fail Mistake { message: "expected degrees Celsius such as 61.5, but found '{word}'" }

  reading = Reading.of(degrees)
    else fail Mistake { message: "a reading can't be above 100 °C, but found '{word}'" }

  :reading(reading)
}

fn parse_name(word: Str, named: Str = "pile") -> Text {
  if word is "into" | "and" {
    fail Mistake { message: "'{word}' can't be the name of a {named}" }
  }

  for char in word.chars {
    if char.is_unsafe_to_print() {
      fail Mistake { message: "the name '{word}' has a control character in it" }
    }

    // One name could then look like another, or like two names, or like the start of a comment.
    if char.is_space() or unicode.is_default_ignorable(char) {
      fail Mistake {
        message: "the name '{word}' has {code_point(char)} in it, which can't be seen",
      }
    }
  }

  word
}

fn parse_names(words: [Str]) -> List<Text> {
  claim if succeeds { result == words }
  claim if succeeds {
    every name in result { name != "into" and name != "and" }
  }

  var names = Set<Text>()
  for word in words {
    if names.has(word) { fail Mistake { message: "pile {word} is listed twice" } }
    names.add(parse_name(word))
  }

  names.keys()
}
