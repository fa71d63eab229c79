# Notes

## Open questions about the spec
None.

## Rules that must always hold
A *period* is fifteen consecutive days above 55 °C, with at least five turnings inside those same
days. A day with any reading at or below 55 °C, or with no reading, is never part of one.

1. A pile or a load passes if and only if every portion in it has had a period, along its own
   history, by the time that it's judged. The dates that are reported are such a period.
   - A standing pile is judged at the end of the log's last day. With `--as-of`, it's judged at the
     end of that date, on the portions that were then in it.
   - A load is judged at the end of the day before it left. No later entry changes its verdict.
2. Each piece of a split has the whole history from before the split, and nothing that happens to
   another piece afterward. Merged portions never pool their days or their turnings, so fresh
   material never passes in under fifteen days.
3. Material leaves only by `ship` or `discard`. Every portion is always in a standing pile, an
   unrecalled load or a discard, and the report lists them all, as they stood on its date.
4. A load number is shipped only once, and recalled at most once. A recalled load keeps its whole
   history, in which the shipping day counts like any other.
5. A certificate shows any recall of its load, so `--as-of` with `--load` gets no verdict.
6. With no option, a log gets exit code 0 only if every standing pile and every unrecalled load
   passes. With `--load`, the code is 0 only if that load passed. With `--as-of`, it's 0 only if
   every pile then standing and every load then away passes.
7. No line of the log is skipped or guessed at. A log with a mistake gets no verdict, even if the
   mistake comes after the `--as-of` date. Each of these is a mistake:
   - A reading above 100.
   - `and` or `into` as a pile's name or a load number.
   - A zero byte, even in a comment.
   - A comment that follows an entry, and has a digit from 0 to 9 straight after its opening `#`.
   - A line that holds a second entry. Set aside any `#` marks, spaces and tabs that open the line.
     It holds one if any remaining word but the first ends in the shape `YYYY-MM-DD`, in digits, and
     the next word is one of the log's eight verbs, even in a comment. So the comment
     `# due 2026-06-01 ship early` is a mistake, however old the log.
8. Piles that were split or merged away are listed under `Split or merged:`, and never called
   judged.
9. The report's counts have commas between their thousands, and line numbers don't.

## Other rules
**Periods and reasons**
- A portion's period is its earliest one. It can span a split or a merge.
- The days on which a pile is started, split or merged count like any others.
- A reason gives the portion's longest run, or its fifteen hot days with the most turnings. A tie
  goes to the one with more turnings, and then to the latest.
- When pieces of one batch rejoin, a piece that's at least as far along as another, in its current
  run and turnings, may not be listed. In a tie, the pile that's named first in the merge gives the
  reason.
- A certificate's reasons come from the days before the load left. But when pieces of one batch
  rejoin on the shipping day, that day's entries have a say in which of them is listed.

**The report**
- Standing piles are listed in the order that the log first uses their names for a pile. Those that
  were split or merged away are listed at the end, unless their name was used again, and even if
  all their material has since left. Every load and every discard is listed, whatever became of its
  pile's name.
- With `--as-of`, the whole report is as of the last entry that counts, and so are its `now:` lines.
  A date before the first entry gives `the log has no piles by DATE`, and so does an empty log.
- A log that starts no pile is a mistake, and not a pass. One whose piles have all been discarded
  gets exit code 0.

**The log**
- The log is UTF-8, with LF or CR LF line ends. Any other line break, such as CR, a form feed or
  U+2028, is a mistake, even in a comment.
- Readings are exact, and may have an exponent, as in `6.1e1`. One that needs more than 15 decimal
  places, or is below -9,223, is a mistake.
- Names are case-sensitive. A name can't begin with `#`, or hold a control character or one that
  can't be seen, such as a no-break or zero-width space. It can be `as`. The same goes for a load
  number.
- A line such as `temp A 60 #2026-05-15 temp A 40` has both a digit after its `#` and a second
  entry. It's said to hold a second entry, since a space after the `#` wouldn't mend it.
- A repeated turning is found by its date and name alone, so it gets its warning even if that name
  has since been given to a new pile. Warnings are printed as the log is read, with or without
  `--load`, so they can come before a later line's mistake.

**The command line**
- If `--load` or `--as-of` is given more than once, only the last one counts. An earlier `--as-of`
  needn't even be a date.
