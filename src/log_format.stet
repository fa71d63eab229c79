// What a line of the log says, and which lines can't be trusted. The claims judge the parser by
// these definitions, so they share none of its code.
import ./entry { Event }
import ./history { Celsius, Observation }

// The line's words, up to any comment.
pub spec fn words_of(line: [u8]) -> [List<u8>] {
  words = line.word_list()
  words[..words.find_where(word => word.first() == '#') else words.size]
}

// Whether the event has all that the words say, in their order, and nothing else.
pub spec fn spells(words: [List<u8>], event: Event) -> Bool {
  match event {
    :start(pile) => words == ["start", pile]
    :observe(pile, observations) => (words == ["turn", pile] and observations == [:turning])
      or (words.size == 2 + observations.size
        and words[..2] == ["temp", pile]
        and every at, observation in observations { spells_reading(words[2 + at], observation) })
    :split(pile, pieces) => words == ["split", pile, "into"] + pieces
    :merge(piles, merged) => words == ["merge"] + piles + ["into", merged]
    :ship(pile, load) => words == ["ship", pile, "as", load]
    :discard(pile) => words == ["discard", pile]
    :recall(load, pile) => words == ["recall", load, "into", pile]
  }
}

spec fn spells_reading(word: [u8], observation: Observation) -> Bool {
  observation is :reading(degrees) and word.utf8() is some(text) and Celsius.read(text) == degrees
}

// Whether the line could hide an entry, or part of one.
pub spec fn could_hide_entry(line: [u8]) -> Bool {
  line.has(0) or holds_second_entry(line.word_list()) or hides_numbered_words(line)
}

// Whether, comments included, a verb follows a word that ends in a date's shape. The first word
// doesn't count, and nor do any # marks that open the line.
pub spec fn holds_second_entry(words: [List<u8>]) -> Bool {
  any at in 1..words.size - 1 {
    has_date_shape_at_end(words[at])
      and ["start", "temp", "turn", "split", "merge", "ship", "discard", "recall"].any(
        verb => words[at + 1] == verb
      )
      and any earlier in words[..at] { earlier.any(byte => byte != '#') }
  }
}

spec fn has_date_shape_at_end(word: [u8]) -> Bool {
  word.size >= 10 and every at in 0..10 {
    byte = word[word.size - 10 + at]
    if at == 4 or at == 7 { byte == '-' } else { '0' <= byte <= '9' }
  }
}

// Whether the words that are left out after an entry begin like a number, as in `#2 40`.
spec fn hides_numbered_words(line: [u8]) -> Bool {
  kept = words_of(line).size
  kept > 0 and line.word_list().get(kept) is some(word) and word is ['#', '0'..='9', ..]
}

// Whether a word that joins names is itself taken for a pile's name or a load number.
pub spec fn names_joining_word(event: Event) -> Bool {
  has_name(event, "into") or has_name(event, "and")
}

spec fn has_name(event: Event, name: Str) -> Bool {
  match event {
    :start(pile) | :observe(pile, _) | :discard(pile) => pile == name
    :split(pile, others) | :merge(others, pile) => pile == name
      or any other in others { other == name }
    :ship(pile, load) | :recall(load, pile) => pile == name or load == name
  }
}
