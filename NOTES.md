# Notes

## Open questions about the spec
- **Is the period exactly fifteen days?** Some regulations count turnings over a hot run of fifteen
  days *or longer*. The spec says fifteen, so five turnings have to fall inside one fifteen-day
  stretch. A longer run with its turnings spread more widely fails. This is the stricter reading.
- **Does a pass last?** The spec doesn't say that cooling undoes one, and finished compost always
  cools. So a portion that has qualified stays qualified, and merging finished piles passes at once.
- **Do two turnings on one day count as two?** The spec sets no spacing, so they do.

## Rules that must always hold
1. Compost passes only after fifteen consecutive days above 55 °C, with at least five turnings
   inside those same days, and the dates that are reported are such a period.
2. Compost that has had such a period passes.
3. A day with any reading at or below 55 °C, or with no reading, is never part of a period.
4. Each piece of a split has the whole history from before the split, and nothing that happens to
   another piece afterward.
5. A merged pile passes only if every portion in it qualifies along its own history. Portions never
   pool their days or their turnings, so fresh material never passes in under fifteen days.
6. No line of the log is skipped or guessed at. A log with a mistake gets no verdict.
7. No material leaves the site. Whatever was started is in a standing pile, and is judged there.
8. A log gets exit code 0 only if every standing pile passes.

## Other rules
- A portion's period is its earliest one. It can span a split or a merge.
- The days on which a pile is started, split or merged count like any others.
- A reason gives the portion's longest run, or its fifteen hot days with the most turnings. A tie
  goes to the one with more turnings, and then to the latest.
- If pieces of one batch are merged again before they qualify, a piece that's at least as far along
  as another isn't listed separately. Any period that's later reported for the slower one holds for
  both, though the other may have qualified sooner.
- Only standing piles get a verdict, in the order that the log first names them. Those that were
  split or merged away are listed at the end, unless their name was used again.
- A reading above 100 counts as hot, with a warning on standard error, since it may be Fahrenheit.
- Readings are exact, with up to 15 decimal places. One with more, or beyond ±9,223, is a mistake.
- Names are case-sensitive. A name can't be `into`, begin with `#`, or hold a control character or
  one that can't be seen, such as a no-break or zero-width space.
- A comment begins at a word that begins with `#`. The log is UTF-8, with LF or CR LF line ends.
  Any other line break, such as CR, a form feed or U+2028, is a mistake, even in a comment.
- A log with no piles is a mistake, and not a pass.
