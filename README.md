# windrow

A windrow is a long pile of compost, which is turned every few days so that all of it gets hot
enough to kill pathogens. This command is for the manager of a compost site. It reads the site's log
of temperatures, turnings, splits and merges, and says whether each pile has stayed above 55 °C for
fifteen consecutive days, with at least five turnings inside those days. For each pile, it gives the
qualifying dates or the reason that the pile falls short.

It also lists what has left the site, prints a certificate for any load that was shipped, and can
show the site as it stood on an earlier date.

## Check a log

From the top of the project, build the program and run it on [the example log](examples/site.log):

```sh
stet build -o tmp/windrow
tmp/windrow examples/site.log
```

The second command prints this report:

```
Passing at the end of 2026-05-20: 1 of 3 piles

South: FAIL
  Material started as South on 2026-05-08 (line 14)
    falls short: only 9 of 15 days in its longest run, 2026-05-08 to 2026-05-16
      broken by 55 °C on 2026-05-17
      now: 3 days above 55 °C since 2026-05-18, with 1 turning

East: PASS
  Material started as North on 2026-05-01 (line 4)
    qualified 2026-05-02 to 2026-05-16

Blend: FAIL
  Material started as North on 2026-05-01 (line 4)
    qualified 2026-05-02 to 2026-05-16
  Material started as Fresh on 2026-05-17 (line 41)
    falls short: only 4 of 15 days in its longest run, 2026-05-17 to 2026-05-20
      now: 4 days above 55 °C since 2026-05-17, with 1 turning

Split or merged:
  North: split into East, West on 2026-05-17
  West: merged into Blend on 2026-05-17
  Fresh: merged into Blend on 2026-05-17
```

South cooled to 55 °C after nine days. North finished, and was split into East and West. East
passes, but West was mixed with fresh material, so Blend fails until that material qualifies too.

To read the log from standard input, give `-` as the file. The exit code is one of these:

| Code | Meaning |
|-|-|
| 0 | Every standing pile and every unrecalled load passes. |
| 1 | At least one of them falls short, as in this example. |
| 2 | The log or the command line can't be used, so there's no verdict. A mistake in the log is reported with its line number. |
| 3 | The report couldn't be written. |

The program never looks at the clock, so one log always gives one report, even if it's dated in the
future. A day counts once it's logged, so **run the check after the day's last reading.**

## The log

Each line is an entry, with a date and one of eight verbs:

```
2026-05-01 start A            # a new pile of fresh material
2026-05-01 temp A 61.5 58     # one or more readings, in degrees Celsius
2026-05-02 turn A             # one turning
2026-05-03 split A into B C   # into two or more pieces
2026-05-04 merge B C into D   # two or more piles
2026-06-01 ship D as T1       # a whole pile leaves, as the load with this number
2026-06-02 recall T1 into E   # the load comes back, as a standing pile
2026-06-03 discard E          # a whole pile is thrown away
```

Write events in the order that they happened. Dates can't go back, and **events on the same day
happen in the order of their lines.** So a reading or a turning before a merge is that pile's alone,
and one after it counts for everything in the merged pile.

**Readings and turnings**
- A reading above 100 is a mistake, and exactly 100 is hot.
- Every turning counts, even two on one day. But a `turn` line with the same date and name as an
  earlier one gets a warning on standard error, which changes neither the report nor the exit code.

**Piles and loads**
- A name is one word. It can't be `into` or `and`, so `split A into B and C` is a mistake.
- A pile is *standing* until it's split, merged, shipped or discarded, which frees its name. A split
  or a merge may reuse the names that go into it. To add fresh material to A, log `start F` and then
  `merge A F into A`.
- To ship part of a pile, split it first.
- A load number follows the rules for pile names and may match one, but can be shipped only once.
- A load can be recalled once, under a free name.

**Comments and damaged lines**
- A comment begins at a word that begins with `#`. To strike out an entry, put `#` before it, as in
  `# 2026-05-15 temp A 999`.
- A comment that follows an entry can't have a digit from 0 to 9 straight after its opening `#`. So
  `temp A 60 #2 40` is a mistake, while `# 2 probes`, `#note` and `# probe #2` are comments.
- A line with a zero byte is a mistake, even if that's in a comment, since a crash can turn whole
  entries into zeros.
- A line that seems to hold a second entry is a mistake, since its ending may have been lost when
  two files were joined. That's a line where, after any opening `#` marks and spaces, a word other
  than the first ends like a date and the next word is one of the eight verbs.

## How compost is judged

A *portion* is compost that has all had the same history. Each piece of a split takes the whole
history with it, and a merged pile holds the portions of all that went into it. A pile passes only
if every portion in it has had a *period*, which is fifteen consecutive hot days with at least five
turnings inside them.

- A day is hot for a portion if it has a reading that day, in any pile that it was in, and all of
  those readings are above 55.
- The period is exactly fifteen days, so a longer hot run whose turnings are spread more widely
  falls short.
- A portion that has qualified stays qualified as it cools, so a merge of finished piles passes at
  once.
- Standing piles are judged at the end of the log's last day, unless you give `--as-of`.
- **A load is judged at the end of the day before it left,** and no later entry changes that. So a
  pile that's shipped on its fifteenth day fails, and so does any material that was started on the
  shipping day.
- A recalled load keeps its whole history, in which the shipping day counts like any other. A day
  without a reading breaks its run as usual.

[NOTES.md](NOTES.md) has the finer rules, and any question that's still open.

## Loads and discards

In [the second example](examples/loads.log), load T1 leaves on its fifteenth day and is recalled,
and T2 leaves a day later.

```sh
tmp/windrow examples/loads.log
```

```
Passing at the end of 2026-06-18: 1 of 1 pile

Back: PASS
  Material started as Oak on 2026-06-01 (line 4)
    qualified 2026-06-01 to 2026-06-15

Shipped:
  T1: FAIL, Early on 2026-06-15, recalled into Back on 2026-06-17
  T2: PASS, Late on 2026-06-16

Discarded:
  Elm on 2026-06-18

Split or merged:
  Oak: split into Early, Late on 2026-06-15
```

The report's first line counts only standing piles. After the piles, it lists what has left, in the
order of leaving. Discards get no verdict, and nor do the piles under `Split or merged:` at the end.

Shipping a failing pile isn't a mistake in the log. But until that load is recalled, the report's
second line names it, as in the `--as-of` example below.

## Options

### A load's certificate

With `--load`, the program prints one load alone, as a certificate for its buyer.

```sh
tmp/windrow --load T1 examples/loads.log
```

```
Load T1 left on 2026-06-15 (line 26)
Recalled into Back on 2026-06-17

Early: FAIL
  Material started as Oak on 2026-06-01 (line 4)
    falls short: only 14 of 15 days in its longest run, 2026-06-01 to 2026-06-14
```

The second line appears only after a recall. The exit code is 0 if that load passed and 1 if not,
whatever the other piles do and even if it was recalled. An unknown load, or a mistake anywhere in
the log, gives exit code 2 and no certificate.

### The site on an earlier date

With `--as-of`, the program prints the report that you'd have got on that evening, with its exit
code and warnings.

```sh
tmp/windrow --as-of 2026-06-16 examples/loads.log
```

```
Passing at the end of 2026-06-16: 0 of 1 pile
Shipped without passing: T1

Elm: FAIL
  Material started as Elm on 2026-06-16 (line 28)
    falls short: no day stayed above 55 °C
      now: no run, with 31 °C on 2026-06-16

Shipped:
  T1: FAIL, Early on 2026-06-15
  T2: PASS, Late on 2026-06-16

Split or merged:
  Oak: split into Early, Late on 2026-06-15
```

Every entry on that date counts, and later ones are left out. So a pile that has since been split,
merged, shipped or discarded is still standing, and a load that has since been recalled is still
away.

The first line gives the date of the last entry that counts, which is earlier than the one that you
asked for if nothing was logged that day. A date on or after the log's last day gives the usual
report.

There's no report, and the exit code is 2, in each of these cases:
- The date is before the log's first entry, or isn't a real date written as in the log.
- `--load` is given too, since a buyer's certificate has to show any recall.
- **The log has a mistake, even after that date.** A line that's misdated or out of order could
  belong to a day that counts.

## Limits

**Some faults in a log go unnoticed, and can give a false pass.**
- A Fahrenheit reading of 100 or less can't be told from Celsius.
- A log that's cut short, or whose last entries are dated too late, gets no warning.
- A space after `#` opens a comment, so in `60 # 2 40`, the 40 isn't read.
- An entry that's joined to a bare `#` looks struck out, and is skipped. So is one that's joined to
  a comment line of one word, as in `# end2026-05-15 temp A 40`.
- A comment that's joined to the end of a split is taken for more pieces.
- Any name after a split's `into` is a piece, even `And` or `&`. Only `into` and `and` are refused.
- Names that only look alike are different names.

**Some harmless comments are refused.** A comment can mention a date, but can't quote an entry in
mid-line.

**Reports and certificates can say too little, or too much.**
- When pieces of one batch rejoin, a reason may be true of just one piece that falls short. So "only
  14 of 15 days" can hide a piece that had far fewer, or one that has since qualified. The verdict
  still covers every piece.
- Both list every period that's found for every batch in a pile, however long that makes them.
- A certificate shows only its own load's recall.

**Heavy mixing is slow.** Years of daily mixing in one log can take minutes, or gigabytes.

## What's proved, and what's tested

Stet's compiler proves the rules below. The proofs run from the lines that are read to the exit
code, and hold for a log of any size. To check them, run `stet prove`, and to run the tests, run
`stet test --scripts`.

**Reading the log**
- Exit code 0 or 1 is given only once every line has been read, and every entry applied in order.
- A log with a mistake never gets either code, even if the mistake is after the `--as-of` date. That
  covers a line that can't be parsed, a reading above 100, a line that holds a second entry by the
  rule above, a comment after an entry with a digit straight after its opening `#`, a zero byte, a
  pile or a load that's called `into` or `and`, and an entry that's refused. That no report or
  certificate is printed either is only tested.
- An entry has all the words of its line, up to any comment: every reading, every piece of a split
  and every pile in a merge. Only a line that's blank or all comment gives no entry.
- A well-formed entry is refused exactly when its date goes back, a pile that it needs isn't
  standing, it would put a new pile in the place of a standing one, it ships a load number a second
  time, or it recalls a load that was never shipped or is already back.

**Following the material**
- A reading or a turning reaches every portion of the pile that it names, and no other. Each piece
  of a split has the whole history, and a merged pile has the histories of all that went into it.
- A load has just the histories that its pile had when it left, and so does the pile that it's
  recalled into.
- Material leaves only by `ship` or `discard`. Every portion is always in a standing pile, an
  unrecalled load or a discard, with all of its history. No standing pile or load is empty.

**The verdict**
- A pile passes if and only if every portion in it has had a period, along its own history.
- A load passes if and only if every portion in it had a period by the end of the day before it
  left. No later entry changes that. It never passes if any of it was started in the fourteen days
  before it left, or on that day.
- The qualifying dates that are found for some material are a true period of at least one of its
  portions. If the material passes, a period is found for every portion. Printing those dates, in
  the report or on a certificate, is only tested.
- Just after a merge, the merged pile passes only if all the piles that went into it did.
- The site as a whole never passes before the fifteenth day of any pile that was started, unless all
  of that pile's material was discarded.
- The report has each standing pile's name and each load's number with its true PASS or FAIL, and
  each discard's name and date. A certificate has its load's true PASS or FAIL.
- With no option, the exit code is 0 only if every standing pile and every unrecalled load passes,
  and 1 only if one doesn't. With `--load`, the code is 0 only if that load was shipped and passed,
  and 1 only if it was shipped and didn't.
- With `--as-of`, the report is made from just the entries up to the end of that date, and is never
  a certificate. It has each pile that was then standing, with PASS if every portion then in it had
  qualified by the end of that date, and FAIL if not. The exit code is 0 only if all of those piles
  and every load then away pass, and 1 only if one doesn't.
- A log that has entries and no mistake always gets exit code 0 or 1, unless:
  - reading or writing fails,
  - the log never ships the load that's asked for, or
  - `--as-of` isn't a date, is before the first entry or comes with `--load`.

**Where the proofs stop.** They judge the code by the definitions in
[src/history.stet](src/history.stet) and [src/meaning.stet](src/meaning.stet), so those are the
files to read against the spec. The log's format is defined in
[src/log_format.stet](src/log_format.stet), and what a report has to list in
[src/listing.stet](src/listing.stet). The end of [src/request.stet](src/request.stet) says what each
option is judged by, and [src/guarantees.stet](src/guarantees.stet) has the harm that's ruled out.

The proofs rely on Stet's library to cut the input into lines at LF and into words at ASCII spaces,
and to read dates and numbers. They're about runs that finish. Indexes, arithmetic and a few
preconditions are checked at run time where the compiler can't prove them, and a failed check ends
the program with code 101.

**Only tested**
- A well-formed line is accepted, and a name with a control or invisible character isn't.
- Mistakes and warnings have the right wording and line numbers.
- Just the repeated turnings get a warning, and none after the `--as-of` date does.
- No other kind of line break or space can hide an entry, or change what one says.
- A period is the portion's earliest, and the reasons for falling short are true.
- The rest of the report and the certificate is right, and they have no other lines. That covers the
  certificate's load number, the other dates and names, the `Material started as` lines, the
  recalls, the line of loads that were shipped without passing, the counts, the titles and the
  order.
- `--as-of` prints, word for word, what the log prints when it's trimmed by hand.
- The command line is read correctly, and the log, the load and the date are the ones that it names.
- A run with no verdict gets the right one of codes 2 and 3.

The tests compare verdicts, periods, reasons, the printed report and each certificate with a plain
model, on random sites whose splits and merges take up to five piles. They also run the examples
above, and logs of up to a million lines.
