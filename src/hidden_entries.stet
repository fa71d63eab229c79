// Refuses each kind of line in which an entry, or part of one, could go unread. `entry.parse` calls
// these, and says why it does so in this order.
import ./entry { Mistake, code_point, is_verb }
import ./log_format { holds_second_entry }

// A crash can turn whole lines into zeros, which a comment would hide.
pub fn refuse_zero_byte(line: [u8]) {
  if line.has(0) {
    fail Mistake { message: "this line has a zero byte, so the log is damaged or isn't UTF-8 text" }
  }
}

// The log is only cut at LF, but some editors write other line breaks. What follows one would look
// like a line of its own, and yet be hidden by a comment or taken for pieces of a split.
pub fn refuse_other_line_break(text: Str) {
  for char in text.chars {
    if char is '\n'..='\r' | '\u{85}' | '\u{2028}' | '\u{2029}' {
      found = if char == '\r' { "CR" } else { code_point(char) }
      fail Mistake { message: "lines have to end with LF or CR LF, not {found}" }
    }
  }
}

// If a line's ending is lost, as when two files are joined, the next entry would be hidden by a
// comment or taken for pieces of a split.
pub fn refuse_second_entry(words: [Str]) {
  claim fails == holds_second_entry(words)

  first = words.find_where(word => word.bytes.any(byte => byte != '#')) else return
  for at in first + 1..words.size - 1 {
    if is_verb(words[at + 1]) and ends_like_date(words[at]) {
      fail Mistake { message: "this line seems to hold a second entry" }
    }
  }
}

// The date needn't be a real one.
fn ends_like_date(word: [u8]) -> Bool {
  word is [.., y1, y2, y3, y4, '-', m1, m2, '-', d1, d2]
    and [y1, y2, y3, y4, m1, m2, d1, d2].all(byte => byte.is_digit())
}

// After an entry, `#2 40` may mean that probe 2 read 40, and a comment would hide that reading.
pub fn refuse_numbered_comment(comment: [Str]) {
  opening = comment.first() else return
  if opening.bytes is ['#', '0'..='9', ..] {
    fail Mistake {
      message: "'{opening}' could be part of the entry: put a space after # for a comment",
    }
  }
}
