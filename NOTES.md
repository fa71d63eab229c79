# Notes

## Open questions about the spec
None.

## Rules that must always hold
1. Compost passes only after fifteen consecutive days above 55 °C, with at least five turnings
   inside those same days, and the dates that are reported are such a period.
2. Compost that has had such a period passes.
3. A day with any reading at or below 55 °C, or with no reading, is never part of a period.
4. Each piece of a split has the whole history from before the split, and nothing that happens to
   another piece afterward.
5. A merged pile passes only if every portion in it qualifies along its own history. Portions never
   pool their days or their turnings, so fresh material never passes in under fifteen days.
6. No line of the log is skipped or guessed at. A log with a mistake gets no verdict, even if the
   mistake comes after the `--as-of` date.
7. Material leaves only by `ship` or `discard`. Every portion is always in a standing pile, an
   unrecalled load or a discard, and the report lists them all, as they stood on its date.
8. With no option, a log gets exit code 0 only if every standing pile and every unrecalled load
   passes. With `--load`, the code is 0 only if that load passed. With `--as-of`, it's 0 only if
   every pile then standing and every load then away passes.
9. No verdict is ever given on a log with a reading above 100.
10. No verdict is ever given on a log with a line that holds a second entry. Set aside any `#` marks,
    spaces and tabs that open the line. It holds one if any remaining word but the first ends in the
    shape `YYYY-MM-DD`, in digits, and the next word is one of the log's eight verbs, even in a
    comment.
11. A load passes if and only if every portion in it had qualified, along its own history, by the
    end of the day before it left. No later entry changes that.
12. A load number is shipped only once, and recalled at most once. A recalled load keeps its whole
    history, in which the shipping day counts like any other.
13. With no option, a log that never has `ship`, `discard` or `recall` gets the report and exit
    code that it got before those verbs were added. A comment that holds a second entry with one of
    them counts as having it. Rule 17 and those after it outrank this one.
14. With `--as-of`, a pile passes if and only if every portion that was then in it had qualified by
    the end of that date.
15. A certificate shows any recall of its load, so `--as-of` with `--load` gets no verdict.
16. Without `--as-of`, every log gets the report, certificates and exit codes that it got before
    that option was added. Rule 17 and those after it outrank this one too.
17. No verdict is ever given on a log in which a comment follows an entry, and has a digit from 0 to
    9 straight after its opening `#`.
18. No verdict is ever given on a log with a zero byte, even in a comment.
19. No verdict is ever given on a log that has `and` or `into` as a pile's name or a load number.
20. Piles that were split or merged away are listed under `Split or merged:`, and never called
    judged.
21. The report's counts have commas between their thousands, and line numbers don't.

## Other rules
- The two lost line endings that rule 10 misses stay as README.md's limits. The owner has settled
  that.
- A comment such as `# due 2026-06-01 ship early` is a mistake, even in an old log. The owner has
  settled that too.
- A mistake after the `--as-of` date stops the report, as rule 6 says. The owner has settled that.
- The points in REVIEWS.md that rules 17 to 20 don't answer stay as the program behaves, and
  README.md gives them as limits. The owner has settled those too.
- The period is exactly fifteen days, with five turnings inside it. A longer hot run whose turnings
  are spread more widely falls short.
- A pass lasts after the pile cools, so merging finished piles passes at once.
- The program never looks at the clock, so one log always gives one report, even if it's dated in
  the future.
- A portion's period is its earliest one. It can span a split or a merge.
- The days on which a pile is started, split or merged count like any others.
- A repeated turning is found by its date and name alone, so it gets its warning even if that name
  has since been given to a new pile. Warnings are printed as the log is read, with or without
  `--load`, so they can come before a later line's mistake. An entry after the `--as-of` date gets
  no warning.
- A reason gives the portion's longest run, or its fifteen hot days with the most turnings. A tie
  goes to the one with more turnings, and then to the latest.
- When pieces of one batch rejoin, a reason need only be true of one piece that falls short. A piece
  that's at least as far along as another when they merge, in its current run and turnings, may not
  be listed. In a tie, the pile that's named first in the merge gives the reason.
- The report lists every period that's found for every batch in a pile, however long that makes it.
- Standing piles are listed in the order that the log first uses their names for a pile. Those that
  were split or merged away are listed at the end, unless their name was used again, and even if
  all their material has since left. Every load and every discard is listed, whatever became of its
  pile's name.
- A certificate's reasons come from the days before the load left. But when pieces of one batch
  rejoin on the shipping day, that day's entries have a say in which of them is listed.
- Readings are exact, and may have an exponent, as in `6.1e1`. One that needs more than 15 decimal
  places, or is below -9,223, is a mistake.
- Names are case-sensitive. A name can't begin with `#`, or hold a control character or one that
  can't be seen, such as a no-break or zero-width space. It can be `as`. The same goes for a load
  number.
- A comment begins at a word that begins with `#`. The log is UTF-8, with LF or CR LF line ends.
  Any other line break, such as CR, a form feed or U+2028, is a mistake, even in a comment.
- A line that breaks both rule 10 and rule 17, as `temp A 60 #2026-05-15 temp A 40` does, is said to
  hold a second entry, since a space after the `#` wouldn't mend it.
- If `--load` or `--as-of` is given more than once, only the last one counts. An earlier `--as-of`
  needn't even be a date.
- With `--as-of`, the whole report is as of the last entry that counts, and so are its `now:` lines.
  A date before the first entry gives `the log has no piles by DATE`, and so does an empty log.
- A log that starts no pile is a mistake, and not a pass. One whose piles have all been discarded
  gets exit code 0.
