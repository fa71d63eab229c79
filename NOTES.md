# Notes

## Open questions about the spec
- **Should more lost line endings be refused?** Rule 10 misses two kinds, and either can give a false
  pass. They're accepted because the owner asked that no other log's report change.
  - An entry joined to a comment line of one word, as in `# end2026-05-15 temp A 40`, is skipped,
    since its date is in the first word. Refusing a first word that has more before its date would
    catch it, and entries could still be struck out.
  - A comment joined to a split, as in `split A into B C# June log`, gives the pieces `C#`, `June`
    and `log`, each with the history of A. Refusing a `#` in a name would catch it.

## Rules that must always hold
1. Compost passes only after fifteen consecutive days above 55 °C, with at least five turnings
   inside those same days, and the dates that are reported are such a period.
2. Compost that has had such a period passes.
3. A day with any reading at or below 55 °C, or with no reading, is never part of a period.
4. Each piece of a split has the whole history from before the split, and nothing that happens to
   another piece afterward.
5. A merged pile passes only if every portion in it qualifies along its own history. Portions never
   pool their days or their turnings, so fresh material never passes in under fifteen days.
6. No line of the log is skipped or guessed at. A log with a mistake gets no verdict.
7. No material leaves the site. Whatever was started is in a standing pile, and is judged there.
8. A log gets exit code 0 only if every standing pile passes.
9. No verdict is ever given on a log with a reading above 100.
10. No verdict is ever given on a log with a line that holds a second entry. Set aside any `#` marks,
    spaces and tabs that open the line. It holds one if any remaining word but the first ends in the
    shape `YYYY-MM-DD`, in digits, and the next word is one of the log's verbs, even in a comment.

## Other rules
- The period is exactly fifteen days, with five turnings inside it. A longer hot run whose turnings
  are spread more widely falls short.
- A pass lasts after the pile cools, so merging finished piles passes at once.
- The program never looks at the clock, so one log always gives one report, even if it's dated in
  the future.
- A portion's period is its earliest one. It can span a split or a merge.
- The days on which a pile is started, split or merged count like any others.
- A repeated turning is found by its date and name alone, so it gets its warning even if a split or
  a merge has since given that name to a new pile. Warnings are printed as the log is read, so they
  can come before a later line's mistake.
- A reason gives the portion's longest run, or its fifteen hot days with the most turnings. A tie
  goes to the one with more turnings, and then to the latest.
- When pieces of one batch rejoin, a reason need only be true of one piece that falls short. A piece
  that's at least as far along as another when they merge, in its current run and turnings, may not
  be listed. In a tie, the pile that's named first in the merge gives the reason.
- The report lists every period that's found for every batch in a pile, however long that makes it.
- Only standing piles get a verdict, in the order that the log first names them. Those that were
  split or merged away are listed at the end, unless their name was used again.
- Readings are exact, and may have an exponent, as in `6.1e1`. One that needs more than 15 decimal
  places, or is below -9,223, is a mistake.
- Names are case-sensitive. A name can't be `into`, begin with `#`, or hold a control character or
  one that can't be seen, such as a no-break or zero-width space.
- A comment begins at a word that begins with `#`. The log is UTF-8, with LF or CR LF line ends.
  Any other line break, such as CR, a form feed or U+2028, is a mistake, even in a comment.
- A log with no piles is a mistake, and not a pass.
