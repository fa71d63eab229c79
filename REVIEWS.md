# Reviews

## 2027-01-06, at 9892951

**No bug found.**

### What was tried
All of it was run on the built program.
- 4,000 random sites with all eight verbs, against a model written for this review. Verdicts,
  periods, reasons, counts, exit codes and some 8,000 certificates agreed with it. On 12,000 dates,
  `--as-of` gave the trimmed log's report, warnings and exit code.
- Readings at and around 55 and 100, odd numbers, leap days, the years 0000 and 9999, and a split, a
  shipment or a recall on the fifteenth day.
- Odd names, load numbers and `--as-of` values, byte-order marks, CR LF, UTF-16, a 20 MB line, and a
  split or a merge of 100,000 piles.
- Logs that were cut short, joined or doubled, a link, pipes, the report piped back in, and full or
  closed outputs.

### For the owner to decide
None of these breaks a written rule. In 2 to 5, pile A was started on 2026-05-01, read 60 on each
day up to 2026-05-15, and had five turnings.

1. **Should a buyer's certificate give the worst piece's reason?** Start A and split it into B and C
   on 2026-05-01. For fourteen days B reads 60 and C reads 30. On 2026-05-16, `merge B C into D` and
   `ship D as T1`. The certificate rightly says FAIL, but its one reason is `only 14 of 15 days`,
   though C was never hot. With `merge C B into D`, it's `no day stayed above 55 °C`. This limit was
   settled for the report, before there were certificates.
2. **Should a long jump in the dates get a warning?** If the last line is `2062-05-15 temp A 40`,
   with 2062 for 2026, A passes with exit code 0. The usual report shows 2062 in its first line, but
   with `--as-of 2026-05-15` nothing hints at it. A mistyped year is caught only once a line with
   the right date follows it.
3. **Should a last line with no ending get a warning?** If a copy is cut short, so that
   `2026-05-15 temp A 60 40` loses its `40`, A passes with no warning.
4. **Should a split take any word for a piece?** `split A into B and C` gives a third pile, with
   `and: PASS`. `split A into B C# June log` gives four passing piles, as README.md warns.
5. **Two limits in README.md still give a false PASS with no warning.** One is the joined line
   `# end2026-05-15 temp A 40`, which is settled. A ruled line such as `# ------` hides an entry in
   the same way. The other is Fahrenheit: with 95 (35 °C) in place of each 60, A passes.
6. **Does a site ever mix its piles this much, in one log?** Five years of a windrow a day, each
   seeded from an older one and shipped after 40 days, takes 0.1 s. These cost far more:
   - *Memory.* Each day's finished windrow is merged into one stockpile, and ten loads a day are
     split off it and shipped. One year takes 70 MB and five take 1.8 GB, or 3.3 GB with a late
     `--as-of`. At ten years, a 5 MB log, one certificate takes 7 GB and 5 s. With a windrow a week
     and five loads a day, ten years take 0.5 GB.
   - *Time.* Twenty piles are never emptied. Each day one gets fresh material, and five random
     pieces move between them. A pile is turned on 30% of days and cold on 3%. After five years
     (69,000 lines), `--as-of` the first quarter's end takes 112 s, and the trimmed log under 0.1 s.
     It isn't counted as a bug, since it was only seen with years of daily mixing among unfinished
     piles, which seems unlikely on a real site.

### What's called proved
README.md could be read as proving three things that are only tested, and now says so: that a log
with a mistake prints no verdict, the qualifying dates as printed, and a certificate's load number.
In a scratch copy that printed `A: PASS` on a mistake, began each printed period a day late and put
the wrong number on a certificate, the claims of `judge`, `write` and `certify` were still proved.
The tests failed on that copy.

## 2027-01-06, at 1985633

**No bug found.** This second review looked where the first didn't.

### What was tried
All of it was run on the built program.
- 3,000 random sites and some 6,000 certificates, against builds from before the last three tickets.
  Each log got the same report and exit code from every build that knows its verbs.
- On those sites: the lines that get warnings, the order of the piles, the closing lists, and that
  later entries add only the recall to a certificate. Splitting a pile and merging it straight back,
  or shipping and at once recalling it, changed none of its findings. Reversing the names in each
  merge changed no verdict, though it can change which rejoined piece's period is listed.
- 24,000 damaged copies of those logs. None gave a panic, or a report along with exit code 2.
- The command line: missing, empty and extra arguments, load numbers such as `-1`, `-h` and `007`,
  odd file names, a folder, a named pipe and a closed standard input.
- A log that's replaced, removed, added to or emptied while it's being read, one that arrives a byte
  at a time, and a cold reading that lies across likely buffer boundaries.
- Some 250 control, format and space characters, in a name and between two readings.

### For the owner to decide
In 1 to 5, pile A was started on 2026-05-01, read 60 on each day up to 2026-05-15, and had five
turnings. Entries that are shown without a date come after that.

1. **Should zero bytes in a comment be a mistake?** A crash or a bad copy can turn part of a file
   into zeros. End the log with the three lines `# morning round`, `2026-05-15 temp A 40` and
   `# evening round`, and A fails. Zero the bytes from inside the first comment to inside the second,
   and A passes, with exit code 0 and no warning.
2. **Should a `#` that's joined to a digit get a warning?** In `2026-05-15 temp A 60 #2 40`, meaning
   probe 2, the 40 is part of a comment, and A passes. `split A into A B #3` makes just two piles.
3. **Should a certificate say that its compost was recalled under an earlier number?** After
   `ship A as T1`, `recall T1 into A` and `ship A as T2`, T2's certificate says PASS and mentions no
   recall. It isn't counted as a bug, since "any recall" seems to mean any recall of that load.
4. **Should names that look the same be refused?** Start B and ship it as `É1`, and then ship A as
   `É1` written with a combining accent. The report lists both `É1: FAIL` and `É1: PASS`, and `--load`
   with the second spelling gives a passing certificate. `T1` followed by U+2800, the blank Braille
   pattern, is likewise a different load from `T1`. U+FFF9 to U+FFFB are accepted in names too.
   NOTES.md rules out characters that can't be seen, but whether these show depends on the font.
5. **Is the closing list's title right for compost that has left?** After `start B`, `start C`,
   `merge B C into D` and `discard D`, B and C are listed under `Judged as part of the piles above`.
   Neither was judged, and the only verdict above is `A: PASS`. NOTES.md allows this, but it could
   mislead an inspector.
6. **Does the site put screened oversize back into new windrows?** If so, each load holds a little
   of almost every earlier batch, and its certificate lists them all. Here, each windrow is seeded
   from one shared heap, and gives a piece back to it when it's shipped after 45 days. The owner has
   settled that every period is listed, but that was before there were certificates.

   | After five years | One certificate | The report |
   |-|-|-|
   | A windrow a week, turned every third day | 499 lines | 3,820 lines, under 0.1 s |
   | A windrow a day, turned every third day | 3,459 lines | 164,000 lines, 1 s |
   | A windrow a day, turned on a random 25% of days | 137,000 lines | 6.5 million lines, 7 s, 1.4 GB |

   With readings every 15 minutes (7.8 million lines), the second site's report takes 40 s.
