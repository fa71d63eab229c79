# windrow

Checks a compost site's log. A pile passes if every portion of it stayed above 55 °C for fifteen
consecutive days, with at least five turnings inside those days. Each portion is followed through
splits and merges, and the report gives its qualifying dates or the reason that it falls short.

## Build and run

    stet build -o tmp/windrow
    tmp/windrow examples/site.log

Give `-` as the file to read standard input. Part of [the example's report](examples/site.report):

    East: PASS
      Material started as North on 2026-05-01 (line 4)
        qualified 2026-05-02 to 2026-05-16

    Blend: FAIL
      Material started as North on 2026-05-01 (line 4)
        qualified 2026-05-02 to 2026-05-16
      Material started as Fresh on 2026-05-17 (line 41)
        falls short: only 4 of 15 days in its longest run, 2026-05-17 to 2026-05-20
          now: 4 days above 55 °C since 2026-05-17, with 1 turning

The exit code is 0 if every pile passes, 1 if any falls short, 2 if the log or the command line
can't be used, and 3 if the report couldn't be written. A mistake in the log is reported with its
line number, and then there's no verdict.

## The log

    2026-05-01 start A            # a new pile of fresh material
    2026-05-01 temp A 61.5 58     # one or more readings, in degrees Celsius
    2026-05-02 turn A             # one turning
    2026-05-03 split A into B C   # into two or more pieces
    2026-05-04 merge B C into D   # two or more piles

- Write events in the order that they happened. Dates can't go back, and **events on the same day
  happen in the order of their lines.** So a reading or a turning before a merge is that pile's
  alone, and one after it counts for everything in the merged pile.
- A day counts for a portion if it has a reading that day, in any pile that it was in, and all of
  those readings are above 55.
- A name is one word. A split or a merge ends the piles that go into it, but may reuse their names.
  To add fresh material to A, log `start F` and then `merge A F into A`.
- Piles are judged at the end of the log's last day. A portion that has qualified stays qualified.

[NOTES.md](NOTES.md) has the finer rules, and the places where the spec could be read another way.

## What's proved, and what's tested

Proved, for any sequence of readings, turnings and merges that a pile is given:
- A pile passes if and only if every portion in it has, along its own history, fifteen consecutive
  days that each have a reading and none at or below 55 °C, with five turnings inside those days.
- Each period that's found is such a period for some portion of that material. If the material
  passes, each of its portions qualifies in one of the periods found.
- Merging keeps every portion's history, and the merged pile passes at that moment only if all the
  piles that went into it did. Nothing passes until all of it has fifteen days of history.

Only tested: reading the log, giving each event to the right pile, copying a pile when it's split,
the reasons for falling short, and the printed report and exit code. The tests compare verdicts,
periods and reasons with a plain model on random sites, and run logs of up to a million lines.
