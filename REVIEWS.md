# Reviews

## 2027-01-07, at 45b8df5 (after skipped dates were added)
**No bug was found.** The gaps below could hurt a user, and are for the owner to decide.

### What was tried
- 3,000 random studies through the built command, against a separate model written for this review.
  The report's figures, gaps and bunches, the cards and the `--minutes` rows all matched. They had
  skipped dates, loops, turn-backs, 24-hour and overlapping periods, and repeated and shuffled rows.
- Odd files: byte-order marks, other line endings and encodings, ditto marks, repeated columns and
  keys, and files that were doubled, swapped, cut short, linked or piped. Also odd times, dates,
  names and settings, both ends of the calendar, and a full disk. Nothing panicked.
- A city of 1,000 patterns, 3,000 journeys and 1.2 million stop times took under 3 s. Cards for a
  plan that runs to the year 2999 took 5 s.
- The library from another project, with skipped dates inside and outside the study.

### For the owner to decide, worst first
Unless a case says otherwise, it has a 10-minute promise, the example's grades, the pattern A, B, C
and a journey from A to C, with buses and watches at A on Monday 2027-01-18.

1. **A skipped snow day can fail the evening before, though no period runs past midnight.** Tuesday
   is skipped. The period is 23:30 to 24:00 and is watched, with buses at 23:30, 23:40 and 23:50.
   Tuesday has a watch from 00:00 to 24:00, and no bus. The ticket says that this watch counts for
   nothing, which gives grade A, 100.00%, with 9 minutes cut short and a caution. The report and the
   card give grade D, 70.00%, which fails. The average wait is "at least 436.5 min", and the worst
   gap is the snow day itself, "2027-01-18 23:50 to 2027-01-20 00:00, 1450 min". Only deleting the
   watch by hand gives the A, and the ticket was meant to end that chore. This is the open question
   in NOTES.md, but its example, like README.md's, shows only a period that runs past midnight.
2. **A night period can lie wholly within a skipped date.** Tuesday is skipped. Monday's period is
   24:30 to 25:30, watched until 25:40, with no bus. The card has Monday as grade F, 0.00%, all from
   minutes of Tuesday morning. NOTES.md gives this rule, but an agency may dispute it.
3. **Observers have to agree on each trip's name, and nothing warns them if they don't.** The period
   is 07:00 to 08:00, watched until 08:10. Two observers each write down the buses at 07:00, 07:20,
   07:40 and 08:00, one as `t420` and the other as `T420`, and so on. The report finds 3 bunches,
   and says "Even spacing alone would pass." of a bus every 20 minutes. Or say that buses come every
   10 minutes, and an observer at B records that the 07:10 bus turned back there. Under the same
   name that gives grade C, 83.33%. Under another it gives grade A, 100.00%.
4. **The night's wait is charged to the day's last period.** The period is 21:00 to 22:00, with
   buses every 10 minutes until 21:50, and the next at 06:00. The watch is unbroken, as a feed's
   would be. The average wait is 76.5 min, and the worst gap is 490 min, nearly all of it in hours
   for which nothing was promised. NOTES.md gives this rule.
5. **`--minutes` doesn't write every name as it was given,** though README.md says so. The journeys
   `@home`, `-1 Express` and `=1+1` each get a `'` in front. That stops a spreadsheet from running
   them as formulas, so it may be the sentence that should change.

The owner has already settled these limits in README.md. Each can still mislead:
- Buses come every 10 minutes, and every other one runs a second pattern of the same route, in which
  `C` is misspelled. The grade is F, 50.00%. The "by route" list that users are told to check looks
  right, since the first pattern puts the route there.
- On the pattern A, B, C, A, D, buses leave visit 1 of A every 10 minutes with `last_stop` A. The
  grade is F, 0.00%, since each is taken to have ended at the very call that it was seen to leave.
- In a period from 23:30 to 24:30, writing 00:00 to 00:30 for 24:00 to 24:30 gives F, 35.00%.
- A bus leaves A at 21:09, and its turn-back at B is dated as Tuesday's 00:10. It counts as service.
- Where a 24-hour period's days meet, "Even spacing alone would pass." can rest on one pair of buses
  that's counted for both days. Buses at Monday's 23:59 and Tuesday's 00:00, with one a day before
  and one a day after and a 720-minute promise, go from 50.00% to 99.93%.

### What README.md calls proved
It said that each period's use of the plan's `bunch_minutes` and `worst_gaps` was proved. A copy
that ignored both settings still proved all 150 claims, so that is only tested. So is the promise
that `--minutes` judges a row by, once it has been handed the right one. README.md now says so.
