// What it means for a report to list something, in the terms that the report's claims use.
import ./entry { Entry }
import ./meaning { is_standing, load_passes, pile_passes, was_shipped }

pub spec fn shows(text: [u8], part: [u8]) -> Bool {
  any at in 0..=text.size { appears_at(text, part, at) }
}

// How a pile's section begins.
pub spec fn pile_heading(name: Str, passes: Bool) -> [u8] {
  "\n".bytes + name.bytes + if passes { ": PASS\n".bytes } else { ": FAIL\n".bytes }
}

// How a load's line begins.
pub spec fn load_heading(number: Str, passes: Bool) -> [u8] {
  "  ".bytes + number.bytes + if passes { ": PASS, ".bytes } else { ": FAIL, ".bytes }
}

// Whether every standing pile is listed, with the verdict that the log gives it.
pub spec fn lists_piles(text: [u8], log: [Entry]) -> Bool {
  every name: Text {
    if is_standing(log, name) { shows(text, pile_heading(name, pile_passes(log, name))) }
  }
}

// Whether every load is listed, with the verdict that the log gives it.
pub spec fn lists_loads(text: [u8], log: [Entry]) -> Bool {
  every number: Text {
    if was_shipped(log, number) { shows(text, load_heading(number, load_passes(log, number))) }
  }
}

pub spec fn lists_discards(text: [u8], log: [Entry]) -> Bool {
  every entry in log {
    if entry.event is :discard(name) { shows(text, "  {name} on {entry.date}\n") }
  }
}

// This is `text.add(more)`, with the one fact that the report's proofs need. A report that's built
// with it needs no proof steps among its words.
pub fn append(edit text: Text, more: Str) {
  claim every part: List<u8> {
    if shows(old text, part) or shows(more, part) or part.is_prefix_of(more.bytes) {
      shows(text, part)
    }
  }

  text.add(more)
}
