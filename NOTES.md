# Notes

## Open questions
SPEC.md is a brief, so each of these was decided here. The owner may want another answer.

1. **What does a grade measure?** The share of graded minutes at which a rider would wait *under*
   the promised number of minutes. A bus every 10 minutes gives waits of 0 to 9, and scores 100% on
   a 10-minute promise. A bus every 11 minutes doesn't.
2. **How do we know that a minute was observed?** Stop times can't tell "no bus came" from "nobody
   looked", so the group also supplies *watches*: the times when every bus at a stop was recorded.
3. **What if the watch ends while a rider is still waiting?** If the wait had already reached the
   promise, the minute counts against the grade. If not, it's *cut short*: counted apart and left
   out. That can flatter short watches, so the report says when those minutes could lower the grade.
4. **What is "even spacing alone"?** The buses seen in one day's period, spread evenly over its
   observed minutes: 5 buses in 60 minutes keep a 10-minute promise for five sixths of the graded
   minutes, rounded down. Buses never move between days or periods. A day keeps its real figure if
   that's better, or if none of its buses came sooner after another than promised.
5. **How is a turn-back known?** From the trip's pattern, or from a `last_stop` that was recorded
   for it. A bus that merely wasn't seen at the destination still counts, since often nobody's there.

## Rules that must always hold
1. A bus that doesn't go on from my stop to my destination never counts as service.
2. My wait ends with the first bus that does, whatever its route.
3. Two buses that arrive together shorten my wait no more than one would.
4. Minutes that nobody observed are counted exactly, and are left out of the grade.
5. A wait that was seen to break the promise counts against it, even if nobody saw the wait end.
6. A period gets the best grade whose threshold it meets, and rounding never lifts it.
7. Spacing is blamed only if buses were seen closer together than promised, and evening it out
   never makes a period look worse.

## Other rules
- Every day has 1,440 minutes. A wait across a change of the clocks is out by that change.
- A period lasts at most 24 hours, and belongs to the weekday that it starts on. Periods may
  overlap, and each is graded by itself. The report shows calendar dates and times.
- Watches at a stop that touch or overlap are one watch, even across dates.
- A bus outside every watch is no service, and the report counts it as a sign of a missing watch.
  But one in the very minute that a watch ends does end the waits before it.
- A period's last riders wait for a bus that comes after it, so a gap can run past the period's
  end. It's measured from no earlier than the period's start. Of equal gaps, the earlier is worse.
- Only useful buses make a bunch. A bus that follows too closely counts in its own period, even if
  its leader was in the one before. The report lists a period's three largest bunches.
- A percentage is rounded down to two places. The average wait is of the graded minutes, to the
  nearest tenth, and says "at least" if one of those waits outlasted its watch.
- Rows with the same date, trip, stop, visit and minute are one bus. If a loop passes a trip's
  `last_stop` twice, the trip ends at the earliest visit that fits where it was seen.
- Names have to match exactly, apart from spaces around a CSV cell and the case of a column's name.
- Nothing is graded if the data is unclear. That covers an unknown field, column, pattern or stop,
  a trip whose rows disagree, and a journey that no pattern makes.
