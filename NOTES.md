# Notes

## Open questions
None.

## Rules that must always hold
1. A bus that doesn't go on from my stop to my destination never counts as service.
2. My wait ends with the first bus that does, whatever its route.
3. Two buses that arrive together shorten my wait no more than one would.
4. Minutes that nobody observed are counted exactly, and are left out of the grade.
5. A wait that was seen to break the promise counts against it, even if nobody saw the wait end.
6. A period gets the best grade whose threshold it meets, and rounding never lifts it. This and the
   rules above hold under a period's own promise too, and on a card.
7. Spacing is blamed only if two different useful buses were seen closer together than promised,
   and evening it out never makes a period look worse.
8. Where one watch saw the whole period and the useful bus on each side of it, an evenly spaced
   figure that isn't marked as an estimate is the best, for each day by itself, that moving the
   period's buses within the period can reach without making an earlier rider late. An estimate
   never gives "would pass" or "would not pass".
9. No grade comes from unclear data. These are the mistakes, and a refusal names the first:
   1. A mistake within one file, such as an unknown field or column, in the plan, then the stop
      times, and then the watches. In a plan, that includes a skipped date outside the study (the
      first that's listed) and then an unclear corridor.
   2. Two patterns with one id.
   3. A watch at a stop that's on no pattern.
   4. A trip that has no name, an unknown pattern or stop, or a visit that's missing or isn't on the
      pattern. Also one whose rows disagree on its pattern, its last stop or the minute of a call,
      one that was seen beyond its last stop, and one that runs backwards by more than 2 minutes. No
      other trip is refused for its order.
   5. One trip name under two dates, less than 3 hours apart.
   6. A journey that no pattern makes, even if it's on no card.
   7. Two trip names under one date that differ only in the capitals A to Z.
   8. A trip that goes 3 hours or more from one of its rows to the next in time.
10. No line of a CSV file is lost inside another line's cell.
11. On a card, each minute of a journey counts once, under the strictest promise that covers it.
    Reordering or repeating periods, or splitting one in two, changes no card.
12. Each of a corridor's four counts is the sum of its journeys', and the sum of its days'.
13. A corridor has a grade only if each of its journeys has.
14. No period starts on a skipped date, and no card has it as a day. Every printed report and card
    names all of the skipped dates.
15. A run that succeeds warns of every row of stop times that's dated outside the study, and of no
    other. The warning changes neither standard output nor the exit code.
16. Renaming trips or reordering rows changes no report, card or minute, so long as the trips stay
    distinct and the data is accepted.

## Other rules
- The library's `Survey.new` isn't given the journeys, so a journey that no pattern makes is refused
  after the rest of rule 9's mistakes, by `study` or `cards`.
- `study` doesn't use the corridors, so it grades a plan that was built by hand with an unclear one.
  `cards` refuses that plan.
- A plan file needs at least one journey and at least one period.
- A period lasts at most 24 hours, and belongs to the weekday that it starts on. Periods may
  overlap, and the report grades each by itself. It shows calendar dates and times.
- A card shows the study's dates, and not the calendar's. A minute takes the strictest promise that
  covers it, even if that's from a later date than the one it belongs to.
- A day's graded minutes are pooled before they're compared with `min_graded_minutes`, so a day can
  have a grade though one of its journeys wasn't watched.
- Skipping goes by a timetable's dates, so Monday's period from 24:30 is skipped with Monday, and
  not with Tuesday. A skipped date's periods make no promise and take no minute from another date's.
  Its watches and useful buses count towards another date's observed minutes, waits, gaps and evenly
  spaced figure, with its mark. But its bus is in the bus counts and the bunches only if it was
  useful, and left in the period's observed minutes.
- The warning counts rows and not buses, at any stop, and goes by the date as it's written. So it
  counts the 24:10 of the day before `first`, though that bus still serves the study's riders. A
  skipped date isn't outside the study, and watches get no warning.
- Watches at a stop that touch or overlap are one watch, even across dates.
- A bus outside every watch, even in a minute that was partly watched, is no service, and the report
  counts it as a sign of a missing watch. But one in the very minute that a watch ends does end the
  waits before it.
- Leaving out cut-short minutes can flatter short watches, so the report says when those minutes
  could lower the grade.
- A period's last riders wait for a bus that comes after it, so a gap can run past the period's
  end. It's measured from no earlier than the period's start. Of equal gaps, the earlier is worse.
- A gap that lasts into the period's next day is listed once. The days of a 24-hour period run into
  each other, so no gap or bunch is cut in two where they meet.
- Only useful buses make a bunch. A bus that follows too closely counts in its own period, even if
  its leader was in the one before. The report lists a period's three largest bunches.
- A bus that leaves the stop twice on a loop is two chances to board, and counts twice among the
  period's buses. A bunch ends where one of its buses comes round again.
- A journey's useful buses that leave in the same minute go in this order, which decides their spare
  minutes, their bunches and the order of a bunch's routes:
  1. Those with no earlier useful call at the stop, and then the rest by how long ago their last one
     was, longest first. A second call in that very minute has been away for 0 minutes.
  2. By the route's name, compared as text, byte by byte. So 14 goes before 9.
  3. By the date that the trip is written under, earliest first.
  4. By the minutes of all the trip's useful calls at the stop, from its first. The earlier goes
     first where they first differ, and a trip that has no more calls goes before one that has.

  Trips that are alike in all four keep one order at all of their calls. Which of them leads changes
  nothing that's printed.
- A percentage is rounded down to two places. The average wait is of the graded minutes, to the
  nearest tenth, and says "at least" if one of those waits outlasted its watch.
- Rows with the same date, trip, stop, visit and minute are one bus.
- Names have to match exactly, apart from spaces around a CSV cell and the case of a column's name.
- A quote that isn't closed on its own line counts as a line break in a cell, even on the last line.
  So does a carriage return inside quotes.
