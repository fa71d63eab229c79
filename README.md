# windrow

Checks a compost site's log. A pile passes if every portion of it stayed above 55 °C for fifteen
consecutive days, with at least five turnings inside those days. Each portion is followed through
splits and merges, and the report gives its qualifying dates or the reason that it falls short.

## Build and run

    stet build -o tmp/windrow
    tmp/windrow examples/site.log

Give `-` as the file to read standard input. Part of [the example's report](examples/site.report):

    East: PASS
      Material started as North on 2026-05-01 (line 4)
        qualified 2026-05-02 to 2026-05-16

    Blend: FAIL
      Material started as North on 2026-05-01 (line 4)
        qualified 2026-05-02 to 2026-05-16
      Material started as Fresh on 2026-05-17 (line 41)
        falls short: only 4 of 15 days in its longest run, 2026-05-17 to 2026-05-20
          now: 4 days above 55 °C since 2026-05-17, with 1 turning

The exit code is 0 if every pile passes, 1 if any falls short, 2 if the log or the command line
can't be used, and 3 if the report couldn't be written. A mistake in the log is reported with its
line number, and then there's no verdict.

When pieces of one batch rejoin, a reason may be true of just one piece that falls short. So "only
14 of 15 days" can hide a piece that had far fewer, or one that has since qualified. The verdict
still covers every piece.

## The log

    2026-05-01 start A            # a new pile of fresh material
    2026-05-01 temp A 61.5 58     # one or more readings, in degrees Celsius
    2026-05-02 turn A             # one turning
    2026-05-03 split A into B C   # into two or more pieces
    2026-05-04 merge B C into D   # two or more piles

- Write events in the order that they happened. Dates can't go back, and **events on the same day
  happen in the order of their lines.** So a reading or a turning before a merge is that pile's
  alone, and one after it counts for everything in the merged pile.
- A day counts for a portion if it has a reading that day, in any pile that it was in, and all of
  those readings are above 55.
- A reading above 100 is a mistake, and exactly 100 is hot. A Fahrenheit reading of 100 or less
  can't be told from Celsius.
- Every turning counts, even two on one day. But a `turn` line with the same date and name as an
  earlier one gets a warning on standard error, which changes neither the report nor the exit code.
- A name is one word. A split or a merge ends the piles that go into it, but may reuse their names.
  To add fresh material to A, log `start F` and then `merge A F into A`.
- Piles are judged at the end of the log's last day. A portion that has qualified stays qualified.
- The program never looks at the clock. A day counts once it's logged, so **run the check after the
  day's last reading.**
- To strike out an entry, put `#` before it, as in `# 2026-05-15 temp A 999`.
- A line that seems to hold a second entry is a mistake, since its ending may have been lost when
  two files were joined. That's a line where, after any opening `#` marks and spaces, a word other
  than the first ends like a date and the next word is one of the five verbs. The rule has limits:
  - A comment can mention a date, but can't quote an entry in mid-line.
  - An entry that's joined to a bare `#` looks struck out, and is skipped. So is one that's joined
    to a comment line of one word, as in `# end2026-05-15 temp A 40`.
  - A comment that's joined to the end of a split is taken for more pieces.

[NOTES.md](NOTES.md) has the finer rules, and any question that's still open.

## What's proved, and what's tested

The proofs run from the lines that are read to the exit code, and hold for a log of any size.

**Reading the log**
- A verdict is only given once every line has been read, and each of its entries has been applied in
  order. A line that can't be parsed, or an entry that's refused, means that there's no verdict.
- An entry has all the words of its line, up to any comment: every reading, every piece of a split
  and every pile in a merge. Only a line that's blank or all comment gives no entry.
- No verdict is given on a log with a reading above 100, or with a line that holds a second entry by
  the rule above.
- An entry is refused exactly when its date goes back, a pile that it needs isn't standing, or it
  would put a new pile in the place of a standing one.

**Following the material**
- A reading or a turning reaches every portion of the pile that it names, and no other. Each piece
  of a split has the whole history, and a merged pile has the histories of all that went into it.
- No material leaves the site. Every portion is always in a standing pile, with all of its history,
  and no standing pile is empty.

**The verdict**
- A pile passes if and only if every portion in it has, along its own history, fifteen consecutive
  days that each have a reading and none at or below 55 °C, with five turnings inside those days.
- Each period that's found is such a period for some portion of that material. If the material
  passes, each of its portions qualifies in one of the periods found.
- A merged pile passes at that moment only if all the piles that went into it did. The site never
  passes before the fifteenth day of the last pile that was started.
- The report has a line with each standing pile's name and its true PASS or FAIL.
- Given a log, the exit code is 0 only if every standing pile passes, and 1 only if one doesn't. If
  its lines all parse, and it has entries and none is refused, then it's one of those two, unless
  reading or writing fails.

**Where the proofs stop.** They judge the code by the definitions in
[src/history.stet](src/history.stet) and [src/meaning.stet](src/meaning.stet), so those are the
files to read against the spec. The log's format is defined in [src/entry.stet](src/entry.stet).
The proofs rely on Stet's library to cut the input into lines at LF and into words at ASCII spaces,
and to read dates and numbers. They're about runs that finish. Indexes, arithmetic and a few
preconditions are checked at run time where the compiler can't prove them, and a failed check ends
the program with code 101.

**Only tested**
- That a well-formed line is accepted, that a misleading name isn't, and the wording and line
  numbers of mistakes and warnings.
- Which turnings get a warning.
- That no other kind of line break or space can hide an entry, or change what one says.
- That a period is the portion's earliest, and the reasons for falling short.
- The rest of the report: the printed dates, the batches, the counts, the order, and that it has no
  other lines.
- The command line, that the log which is read is the one that it names, and which of codes 2 and 3
  is given.

The tests compare verdicts, periods, reasons and the printed report with a plain model, on random
sites whose splits and merges take up to five piles. They also run logs of up to a million lines.
