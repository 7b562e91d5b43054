# Reviews

## 2027-01-07, at 45b8df5 (after skipped dates were added)
**No bug was found.** The gaps below could hurt a user, and are for the owner to decide.

### What was tried
- 3,000 random studies through the built command, against a separate model written for this review.
  The report's figures, gaps and bunches, the cards and the `--minutes` rows all matched. They had
  skipped dates, loops, turn-backs, 24-hour and overlapping periods, and repeated and shuffled rows.
- Odd files: byte-order marks, other line endings and encodings, ditto marks, repeated columns and
  keys, and files that were doubled, swapped, cut short, linked or piped. Also odd times, dates,
  names and settings, both ends of the calendar, and a full disk. Nothing panicked.
- A city of 1,000 patterns, 3,000 journeys and 1.2 million stop times took under 3 s. Cards for a
  plan that runs to the year 2999 took 5 s.
- The library from another project, with skipped dates inside and outside the study.

### For the owner to decide, worst first
Unless a case says otherwise, it has a 10-minute promise, the example's grades, the pattern A, B, C
and a journey from A to C, with buses and watches at A on Monday 2027-01-18.

1. **A skipped snow day can fail the evening before, though no period runs past midnight.** Tuesday
   is skipped. The period is 23:30 to 24:00 and is watched, with buses at 23:30, 23:40 and 23:50.
   Tuesday has a watch from 00:00 to 24:00, and no bus. The ticket says that this watch counts for
   nothing, which gives grade A, 100.00%, with 9 minutes cut short and a caution. The report and the
   card give grade D, 70.00%, which fails. The average wait is "at least 436.5 min", and the worst
   gap is the snow day itself, "2027-01-18 23:50 to 2027-01-20 00:00, 1450 min". Only deleting the
   watch by hand gives the A, and the ticket was meant to end that chore. This is the open question
   in NOTES.md, but its example, like README.md's, shows only a period that runs past midnight.
2. **A night period can lie wholly within a skipped date.** Tuesday is skipped. Monday's period is
   24:30 to 25:30, watched until 25:40, with no bus. The card has Monday as grade F, 0.00%, all from
   minutes of Tuesday morning. NOTES.md gives this rule, but an agency may dispute it.
3. **Observers have to agree on each trip's name, and nothing warns them if they don't.** The period
   is 07:00 to 08:00, watched until 08:10. Two observers each write down the buses at 07:00, 07:20,
   07:40 and 08:00, one as `t420` and the other as `T420`, and so on. The report finds 3 bunches,
   and says "Even spacing alone would pass." of a bus every 20 minutes. Or say that buses come every
   10 minutes, and an observer at B records that the 07:10 bus turned back there. Under the same
   name that gives grade C, 83.33%. Under another it gives grade A, 100.00%.
4. **The night's wait is charged to the day's last period.** The period is 21:00 to 22:00, with
   buses every 10 minutes until 21:50, and the next at 06:00. The watch is unbroken, as a feed's
   would be. The average wait is 76.5 min, and the worst gap is 490 min, nearly all of it in hours
   for which nothing was promised. NOTES.md gives this rule.
5. **`--minutes` doesn't write every name as it was given,** though README.md says so. The journeys
   `@home`, `-1 Express` and `=1+1` each get a `'` in front. That stops a spreadsheet from running
   them as formulas, so it may be the sentence that should change.

The owner has already settled these limits in README.md. Each can still mislead:
- Buses come every 10 minutes, and every other one runs a second pattern of the same route, in which
  `C` is misspelled. The grade is F, 50.00%. The "by route" list that users are told to check looks
  right, since the first pattern puts the route there.
- On the pattern A, B, C, A, D, buses leave visit 1 of A every 10 minutes with `last_stop` A. The
  grade is F, 0.00%, since each is taken to have ended at the very call that it was seen to leave.
- In a period from 23:30 to 24:30, writing 00:00 to 00:30 for 24:00 to 24:30 gives F, 35.00%.
- A bus leaves A at 21:09, and its turn-back at B is dated as Tuesday's 00:10. It counts as service.
- Where a 24-hour period's days meet, "Even spacing alone would pass." can rest on one pair of buses
  that's counted for both days. Buses at Monday's 23:59 and Tuesday's 00:00, with one a day before
  and one a day after and a 720-minute promise, go from 50.00% to 99.93%.

### What README.md calls proved
It said that each period's use of the plan's `bunch_minutes` and `worst_gaps` was proved. A copy
that ignored both settings still proved all 150 claims, so that is only tested. So is the promise
that `--minutes` judges a row by, once it has been handed the right one. README.md now says so.

## 2027-01-07, at 30c3064 (a second look, where the review above didn't)
**One small bug was found.** It changes the finding on even spacing and the bunches, and no actual
grade. The cases have the setting given above, with the period 07:00 to 08:00 watched until 08:10,
unless they say otherwise.

### Bug: on a loop, what a trip is called changes the finding
Only A passes, and the watch is 06:45 to 08:15. The pattern `p` is A, B, C, and the pattern `loop`
is A, B, A, C. The stop times are:

```
date,time,stop,trip,pattern,visit
2027-01-18,06:59,A,t1,p,
2027-01-18,07:09,A,t2,p,
2027-01-18,07:19,A,t3,p,
2027-01-18,07:29,A,t4,p,
2027-01-18,07:39,A,t5,p,
2027-01-18,07:57,A,m,loop,1
2027-01-18,08:00,A,m,loop,2
2027-01-18,08:00,A,z,p,
```

- **What it did:** "grade B, 86.66% on time. Even spacing alone would not pass.", and evenly spaced
  is 86.66%. Rename `z` to `a`, and it says "Even spacing alone might pass.", at 98.33%. The
  library's verdicts differ in the same way.
- **The right answer** is the same for both, since README.md lets a trip have "any name", and the
  riders saw the same buses. It should be "might pass": two different buses left in a row at 07:57
  and 08:00, and running `m` 8 minutes earlier does give grade A, 100.00%.
- **The bunches change too.** Take just `m` at 07:10 and 07:12, `z` at 07:12 and `t1` at 07:14. The
  report has one bunch of three buses. With `z` renamed to `a`, it has two bunches of two.

### What was tried
- 2,000 random studies, each changed in five ways that shouldn't matter, comparing the report, the
  cards and `--minutes`. The changes were renaming trips, writing rows under the day before,
  splitting watches, adding rows at other stops, and moving the study to a leap day, a new year or
  the end of 1969. Only the first two changed anything, and only the spacing and the bunches of
  studies with loops.
- About 80 odd spellings of cells, columns, dates, percentages and weekdays, such as a database or
  a spreadsheet exports. Each was read as it was written, or refused.
- Plans and surveys built by hand in another project, some with no periods or no journeys.
- A year with a million 30-second watches, with 96 periods, with nearly every date skipped, with
  every cell quoted, and with the largest settings. Each took under 2 s. The slow cases are below.

### For the owner to decide, worst first
1. **A slip in a threshold passes a bad service.** With B's `min_percent` as 8.5 in place of 85, a
   bus every 30 minutes gets "grade B, 33.33% on time. Passes." With fractions (0.95, 0.85 and so
   on), one bus in the hour gets grade A, 1.66%. No output shows the thresholds.
2. **Buses with the wrong year vanish.** Buses come every 10 minutes, and their rows say 2026-01-18,
   while the watch's is right. The grade is F, 0.00%. Nothing says that every row was outside the
   study, and they aren't counted as "recorded outside any watch".
3. **A bus that never reached a watched destination still counts.** Buses leave A every 10 minutes.
   C is watched from 07:00 to 09:00, and only every other bus is seen there. The grade is A,
   100.00%. NOTES.md gives this rule, but its reason is that often nobody's at the destination.
4. **Three hours doesn't separate two uses of a trip's name on one date,** though README.md's Limits
   open by saying that it's the line. Buses come every 10 minutes. A row at B at 17:15, with
   `last_stop` B, reuses the name of the 07:10 bus, as a vehicle's number would. That bus is then
   taken to have turned back, and the grade falls from A to C, 83.33%, with no warning.
5. **On a loop, "would not pass" can be wrong.** In the bug's case, let the last bus leave at 08:01.
   The finding is "would not pass", at 86.66%, yet running `m` 8 minutes earlier gives 100.00%. That
   follows the rule for spare minutes, but README.md warns only that an estimate may be too high.
6. **Very little watching can pass.** One watched minute in 30 days, with a bus in it, gives the
   report's "grade A, 100.00% on time. Passes as it ran.", even with `min_graded_minutes` at 60. A
   bus every 20 minutes, watched for 9 minutes in each 10, also gets A. That has a "Caution" line,
   but its card counts the day as passed. So does a card on which a day's other direction wasn't
   watched. README.md and NOTES.md give these rules.
7. **A change of the clocks can fail or pass a night,** a limit that the owner has settled. When
   they go forward, a bus every 10 minutes from 01:00 to 04:00 gets D, 66.66%, with a 70-minute gap.
   When they go back, a bus every 20 minutes in each of the two hours from 01:00 can get A, 100.00%.
8. **Two plans are slow.** With `last` as 9999-12-26, to mean "no end", one morning's rows take 77 s
   for the cards and 1 s for the report. All 780 journeys among 40 stops, over a year of 3.3 million
   stop times, take 95 s for the report and 53 s for the cards.
9. **The library's `study` grades a hand-built plan with an unclear corridor,** though NOTES.md says
   that nothing is graded then. Its answer doesn't use the corridors, and `cards` refuses the plan.
