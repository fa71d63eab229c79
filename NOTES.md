# Notes

## Open questions about the spec
- **Is the period exactly fifteen days?** Some regulations count turnings over a hot run of fifteen
  days *or longer*. The spec says fifteen, so five turnings have to fall inside one fifteen-day
  stretch. A longer run with its turnings spread more widely fails. This is the stricter reading.
- **Does a pass last?** The spec doesn't say that cooling undoes one, and finished compost always
  cools. So a portion that has qualified stays qualified, and merging finished piles passes at once.
- **Do two turnings on one day count as two?** The spec sets no spacing, so they do.

## Rules that must always hold
1. Compost passes only after fifteen consecutive days above 55 °C, with at least five turnings
   inside those same days, and the dates that are reported are such a period.
2. Compost that has had such a period passes.
3. A day with any reading at or below 55 °C, or with no reading, is never part of a period.
4. Each piece of a split has the whole history from before the split, and nothing that happens to
   another piece afterward.
5. A merged pile passes only if every portion in it qualifies along its own history. Portions never
   pool their days or their turnings, so fresh material never passes in under fifteen days.
6. No line of the log is skipped or guessed at. A log with a mistake gets no verdict.
