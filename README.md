# Frequent Bus Promise Grades

A transit agency promises a bus every ten minutes, and a riders' group wants to know whether it
keeps that promise. The group stands at the stops and writes down when each bus leaves. This program
turns those notes into grades, by working out how long a rider who arrived at each minute would have
waited for a bus that went their way. It's a library with a small command.

The group chooses *journeys*, such as from Elm St to the hospital, and *periods*, such as weekday
mornings. The report gives each period of each journey a grade, its worst gaps and its bunched
buses, and says whether the same buses would have passed if they'd been evenly spaced. Journeys can
also be grouped into *corridors*, each of which gets a card with a single grade.

The waits and the grades are proved to follow from the rows. Reading the files, finding the gaps and
the bunches, and printing are only tested. [The last section](#whats-proved-and-whats-tested) has
the details.

## Running it
With Stet installed, run these commands in this folder. They build the program and grade the
example.

    stet build
    tmp/main example/plan.json example/stop_times.csv example/watches.csv

Here is part of [the report](example/report.txt) that they print:

```
To the hospital: Elm St to Hospital, by route 14 or 41

  Morning: grade F, 51.66% on time. Even spacing alone would pass.
    Evenly spaced  grade A, 96.66% on time
    Average wait   10.2 min
    Minutes        31 on time, 29 late; left out: 0 unobserved, 0 cut short
    Buses          6 useful, 3 turned back or went elsewhere
    Worst gaps     2027-01-04 07:01 to 07:28, 27 min
                   2027-01-04 07:28 to 07:49, 21 min
                   2027-01-04 07:51 to 08:02, 11 min
    Bunches        3
                   2027-01-04 07:00 to 07:01, routes 14 + 41
                   2027-01-04 07:28, routes 14 + 41
                   2027-01-04 07:49 to 07:51, routes 41 + 14
```

Six buses went to the hospital in that hour, but they came in pairs, so only 31 of its 60 minutes
had a wait of under ten minutes.

Add `--cards` to get each corridor's card instead, or `--minutes` to get the wait at every minute as
CSV. The exit code is 0 whatever the grades are, 1 for a mistake in the data, 2 for a wrong argument
or a file that can't be read, and 3 if the output couldn't be written.

## The three files
To grade your own buses, copy the three files in [example/](example) and edit them. The plan says
what to grade, the stop times say which buses were seen, and the watches say when anyone was there
to see them.

Dates are written as `2027-01-04`, and times as `07:05` or `07:05:30`. As in a timetable, a date's
times can run past midnight, as in `24:30`. A `to` time is the first that isn't included. Seconds
matter only in a watch, and are dropped elsewhere.

### The plan
[The plan](example/plan.json) is JSON, with these fields.

| Field | Meaning |
|-|-|
| `promise_minutes` | The advertised minutes between buses, from 1 to 1440 |
| `grades` | Each has a `name`, and the `min_percent` of on-time minutes that earns it. One must be 0 |
| `passing_grade` | The lowest grade that passes |
| `dates` | The `first` and `last` dates of the study, and optionally a list of dates to `skip` |
| `periods` | Each has a `name`, `from`, `to`, and optionally `days`, from `"mon"` to `"sun"`, and its own `promise_minutes` |
| `journeys` | Each has a `name`, and the stops that it goes `from` and `to` |
| `corridors` (optional) | Each has a `name`, and the names of its `journeys`. A journey may be in several, or none |
| `patterns` | Each has an `id`, a `route` and its `stops` in order. Give each direction and each short turn its own |
| `bunch_minutes` | A bus at most this far behind another is bunched. The default is 2 |
| `worst_gaps` | How many gaps to list for each period. The default is 3 |
| `min_graded_minutes` | How many graded minutes a journey or a day needs for a grade on a card. It's at least 1, which is the default. The report ignores it |

### The stop times
[The stop times](example/stop_times.csv) are CSV, with a row for each time that a bus was seen to
leave a stop. Only the stops where journeys start have to be observed. The example's begin like
this:

```
date,time,stop,trip,pattern,last_stop,note
2027-01-04,07:00,Elm St,1401,14,,
2027-01-04,07:01,Elm St,4101,41,,
2027-01-04,07:11,Elm St,1402,14 short,,
2027-01-04,07:21,Elm St,1403,14,Bridge,sent back by dispatch
```

| Column | Meaning |
|-|-|
| `date`, `time`, `stop` | When and where the bus left |
| `trip` | Any name for this one run of the bus. Its rows must all have the same `date`, so write 24:05 and not the next day's 00:05 |
| `pattern` | The `id` of the pattern that it ran |
| `last_stop` (optional) | Where it turned back, if that was before the end of its pattern |
| `visit` (optional) | 1 for its first call at this stop, and so on. It's needed if the pattern has the stop twice |

### The watches
[The watches](example/watches.csv) are CSV too. Each row says that every bus at that stop was
recorded in that time. Here are the example's:

```
date,stop,from,to
2027-01-04,Elm St,07:00,08:05
2027-01-04,Elm St,23:30,24:15
```

Either CSV file may also have a `note` column, which is ignored.

## How a period is graded
A bus is *useful* for a journey if it leaves the first stop and goes on to the destination, whatever
its route.

A rider arrives as each minute begins, and can catch a bus that leaves within that minute. With a
10-minute promise, each minute is one of these:

| Outcome | What was seen | Graded? |
|-|-|-|
| on time | A useful bus came in under 10 minutes | yes |
| late | 10 minutes passed without one, even if the watch then ended | yes |
| cut short | The watch ended sooner than that, with no bus | no |
| unobserved | Nobody was watching the stop, for all or part of the minute | no |

The grade goes by the on-time share of the graded minutes, over all of the study's dates. To avoid
cut-short minutes, keep watching after the period ends, until the next useful bus. A period with no
graded minute has no grade, and the report says whether too little was observed, or the period falls
on none of the study's dates. [NOTES.md](NOTES.md) has the finer rules.

A period with its own `promise_minutes` has all of its figures go by that, and so does `--minutes`.
If it differs from the plan's, the report says so, as in "Evening (15-minute promise)".

## Mistakes in the files
If the files are unclear, the command names one mistake and grades nothing. Rule 9 of
[NOTES.md](NOTES.md) lists the mistakes in the order that they're named. These are the less obvious
ones.

A plan is refused if two corridors share a name, or if one has no journeys, a name that fits no
journey or several, or two journeys with the same `from` and `to`.

A trip is refused if it leaves a later call of its pattern more than 2 minutes before any earlier
one. Up to 2 minutes is forgiven, as observers' clocks differ, and each row then counts at its own
time. A trip is also refused if, with its rows in order of time, two in a row are 3 hours or more
apart, since its name was probably used for two runs. Two names under one date are refused if they
differ only in the capitals A to Z.

A CSV file is refused if any cell holds a line break, even a note from a spreadsheet. Otherwise two
ditto marks (`"`) would make one note of all the rows between them. Quoted commas, doubled quotes
and Windows line endings are accepted.

Stop times may be dated before the plan's `first` date or after its `last`, so that you can grade
one month of a longer file. But a wrong year looks the same, so a run that succeeds then writes one
line to standard error, whichever output you asked for:

    busgrade: warning: stop times dated outside the study: 7 (earliest 2026-01-18, latest 2026-01-18)

## Corridor cards
`--cards` prints a card for each of the plan's `corridors`, in order. If none is listed, each
journey is one by itself, under its own name. Two journeys may then have one name, and each still
gets its card, in the plan's order. Here is the example's card:

```
Elm St: grade D, 67.18% on time. Does not pass.
  Minutes        129 on time, 63 late; left out: 30 unobserved, 18 cut short
  Journeys       To town: grade B, 86.45% on time
                 To the hospital: grade F, 47.91% on time
  Days           0 passed, 1 failed, 0 with no grade
                 2027-01-04: grade D, 67.18% on time
```

- A card pools, for each of its journeys, every minute that's in any period. A minute in several
  periods counts once, under the smallest of their promises. Waits, outcomes, grades, rounding and
  the "Caution" line are as in a period.
- A minute belongs to the earliest of the study's dates whose periods hold it, so 24:15 stays with
  the evening before. A *day* is a date with at least one minute, pooled over the journeys.
- A journey or a day with fewer graded minutes than `min_graded_minutes` has no grade. Its minutes
  still count in every total.
- A corridor has a grade only if each of its journeys has, so one direction can't speak for both.
- Under "Days" come the three worst that failed, by their exact share and then by their date.
- A card says nothing on even spacing, since moving one bus affects several journeys.

## Every minute's wait
`--minutes` prints a row for each minute of each period of each journey, so that anyone can check a
grade in a spreadsheet. It puts a `'` in front of a name that a spreadsheet could run as a formula,
such as `=1+1`, `@home` or `-1 Express`, and may then quote every cell of the row. The report and
the cards show those names as they were given.

## Skipping holidays and snow days
List them in the plan's `dates`, in any order:

```json
"dates": { "first": "2027-01-18", "last": "2027-01-22", "skip": ["2027-01-18", "2027-01-20"] }
```

- A skipped date isn't one of the study's dates. No period starts on it, so it adds no minutes to
  the report, `--minutes` or the cards, not even unobserved ones. A period that starts the evening
  before keeps all of its minutes.
- The report's second line is then "Skipped dates: 2027-01-18, 2027-01-20", and each card's last
  line lists them too. Each is listed once, earliest first, even if no period would have been on it.
- The buses and watches that are written under a skipped date are still checked for mistakes. They
  count for nothing, **except where they show what another date's riders faced.** If Monday's period
  runs to 24:30, a bus that's written as a skipped Tuesday's 00:10 still ends Monday's waits, and
  Tuesday's watch from 00:00 still observes them. Even if the period ends at 24:00, that watch can
  show that its last riders waited too long.
- A plan is refused if it skips a date before `first` or after `last`.

## Would even spacing alone pass?
When a bus comes sooner after the last one than promised, it could have come later and still kept
the promise. Those are *spare minutes*. On a 10-minute promise, buses 7 minutes apart spare 3, and
two buses together spare 10.

- Each two useful buses in a row count, if at least one of them left in the period. So the bus just
  before the period matters, and so does the one just after.
- Someone must have been watching when the first left, and without a break until the second did. A
  second bus in the very minute that the watch ends counts.
- A bus that comes round a loop can't be spaced apart from itself. If it last left the stop
  3 minutes ago, those 3 minutes take the place of the promise. So it spares 1 if another bus left
  2 minutes ago, and nothing if none came between.
- Of the buses that leave in the same minute, the one that's been away from the stop longest goes
  first, and one with no earlier useful call there goes before any that has one. That holds for
  bunches too. [NOTES.md](NOTES.md) settles the other ties, and a trip's name never matters.
- Each spare minute turns one of that day's late minutes in the period into an on-time one, until
  none is late. What's left over goes to no other day, and each period is worked out by itself.

The days are then pooled and graded as usual, which gives the *evenly spaced* figure. If you watch
from the last useful bus before the period until the first one after it, that figure is the best
that the agency could reach by moving the period's buses within it, without making an earlier rider
late. That's with each day taken by itself. Where a period's days meet, as in one of 24 hours, both
can count on the same spare minutes.

Loops are an exception, since a bus's calls can only move together. A period's figure is an
*estimate* if, on any of its days, a useful bus that left in it, watched or not, belongs to a trip
that was recorded as useful for the journey twice or more. An estimate can be too low as well as too
high: a timetable may beat it, or none may reach it. Its line ends with ", an estimate on a loop",
and the finding says "might pass" or "might not pass" in place of "would pass" or "would not pass".
In the library, those are a verdict's `is_estimate`, and the findings `:even_spacing_might_pass` and
`:even_spacing_might_fail`.

## Limits
- No output shows the thresholds. So a slip such as 8.5 in place of 85, or fractions such as 0.85,
  can pass a bad service.
- One graded minute is enough for a grade in the report, so read its "Minutes" line too.
- An unbroken watch charges the night's wait to the last period. If a period runs to 22:00, its last
  bus is at 21:50 and the next is at 06:00, then its last riders wait all night, and its worst gap
  is 490 minutes. To avoid that, end the period at 21:51.
- A bus that wasn't seen at its destination still counts, even if the destination was watched. A
  turn-back is known only from the trip's pattern or its `last_stop`.
- Every day is taken to have 1,440 minutes, so a wait across a change of the clocks is out by that
  change. That can pass or fail a night.
- The evenly spaced figure is the best for each day by itself. Where a period's days meet, two buses
  on either side of the boundary spare their minutes for both days, so the pooled figure can be
  out of reach. Such a period isn't an estimate.
- A trip that was seen only once can't be checked for its order. So a wrong pattern, or 00:03 in
  place of 24:03, goes unnoticed there.
- Observers must agree on each trip's name. Apart from the capitals A to Z under one date, no
  difference can be noticed. So `t1` and `t01` are two buses, which can lose a turn-back or make a
  false bunch.
- Three hours is the line between two uses of a trip's name. A name under two dates is refused if
  its rows are closer than that, and is otherwise two trips. So a longer run that's dated wrongly
  can lose its turn-back. Under one date, a name is refused if it goes unseen for that long, so a
  run that really does needs a row in between. A name that's reused sooner is taken for one run.
- `last_stop` doesn't name a visit. On a loop, the trip is taken to end at the earliest visit that
  fits its rows. A trip that ends at a later visit needs a row there, or a pattern of its own.
- The plan doesn't list its stops, so a stop that's misspelled in a pattern is another stop. Check
  each journey's "by route" list in the report for a route that's missing. That list won't reveal
  the slip if another of the route's patterns makes the journey.
- `--minutes` leaves any control characters in a name, though the report and the cards replace them.
- A `last` date thousands of years away makes `--cards` slow. Hundreds of journeys over millions of
  rows make both the cards and the report slow.
- A closed pipe, as after `| head`, ends the command quietly as it does any other, with 141 and
  not 3.

## Using the library
Add it to your project with `stet add FOLDER riders/busgrade`. It does no input or output, and
[busgrade.stet](busgrade.stet) lists what it offers. Build a `Plan` and a `Survey` from your own
values, or read them from the files' text:

```stet
import riders/busgrade { Survey }

fn grades_of(plan_json: Str, stop_times_csv: Str, watches_csv: Str) -> List<Text> {
  (plan, patterns) = busgrade.read_plan(plan_json)
  stop_times = busgrade.read_stop_times(stop_times_csv)
  survey = Survey.new(patterns, stop_times, busgrade.read_watches(watches_csv))
  periods = busgrade.study(plan, survey).flat_map(journey => journey.periods)
  periods.map(period => period.verdict?.actual.grade else "none")
}
```

`busgrade.cards(plan, survey)` gives the cards, each with its `journeys` and `days` and their
counts. A card's `failed_days()` are all the days that failed, with the worst first.

To skip dates, give the plan's `Dates` a `skip`. `study` and `cards` fail with a `SkipProblem` if
one is outside the study. To show them to readers, use `plan.dates.skipped()` or a card's `skipped`.

`busgrade.outside_study(plan, stop_times)` gives the `count`, `earliest` and `latest` of the
command's warning, or none if no row is dated outside the study. `study` and `cards` don't warn, so
call it too.

For one rider's wait, call
`survey.log_for(journey).timeline(journey).wait_at(busgrade.at(date, time))`.

## What's proved, and what's tested
These rules are proved for every input, from the point where the three files have been decoded.

### Buses and waits
- A bus is useful exactly when a row has it leaving the journey's first stop, and it goes on to the
  destination without turning back first. A `last_stop` on any of the trip's rows counts, whatever
  order the rows are in.
- A minute is observed exactly when the watches at the journey's first stop, between them, cover
  every second of it.
- A wait ends with the first useful bus, and is exact only if the stop was watched until then.
- A second bus in the same minute as another changes nobody's wait.

### Periods
- A period has every minute of its hours just once, on each of the study's dates that it falls on.
- Its on-time, late and unobserved minutes are just what the rows show, under its own promise or
  else the plan's. The rest of its minutes are cut short (src/proofs/whole_study.stet).
- Its grade depends on the on-time and late minutes alone. It's the best of the plan's grades whose
  threshold is met, without rounding, and there's none only if no minute was graded.
- The average wait is that of the graded minutes, to the nearest tenth.
- The figure in the "Caution" line counts every cut-short minute as late.

### Even spacing
- The evenly spaced figure follows the rule for spare minutes above, and is never below the actual
  one. The finding follows from those two figures. The order of the buses within a minute, which
  that rule relies on, is only tested.
- The figure is an estimate exactly when a useful bus in the period is of a trip that's useful twice
  or more. An estimate never gives "would pass" or "would not pass", and no other figure gives
  "might pass" or "might not pass".
- If it isn't an estimate, and one watch saw a day's whole period and the useful bus on each side,
  then that day's figure is the best that moving the period's buses within it can reach without
  making an earlier rider late.
- Even spacing "would pass" or "might pass" only if two different useful buses in a row, at least
  one of them in the period, were seen closer together than promised.

### Cards
- Each corridor gets one card, in the plan's order, with its own journeys in its own order.
- Each minute of any period counts once for each journey, under the strictest promise that covers
  it, and on the earliest date whose periods hold it.
- Each journey's and each day's on-time, late, cut-short and unobserved minutes are just what the
  rows show. The corridor's are the sum of its journeys', and of its days'
  (src/proofs/whole_card.stet).
- Reordering or repeating periods changes no card, and nor does splitting one at a time of day or
  between its weekdays (src/proofs/same_cards.stet).
- A card's grades and its "Caution" figure come from its minutes as a period's do. A journey or a
  day has no grade exactly when it has fewer graded minutes than `min_graded_minutes`, and a
  corridor has none exactly when one of its journeys has none.

### Skipped dates
- No period starts on a skipped date, and no card has it as a day.
- Each card holds all of the skipped dates, once each and in order.

### Rows outside the study
- The warning's count is that of the rows dated before `first` or after `last`, and its dates are
  their earliest and latest. There's nothing to warn of exactly when there's no such row.

### Refusals
- A skipped date is refused exactly when it's before `first` or after `last`.
- Corridors are refused exactly for the reasons given under "Mistakes in the files".
- A journey is refused exactly when no pattern makes it.
- Stop times and watches are refused exactly when they don't fit the patterns or each other, as
  [NOTES.md](NOTES.md) lists. So a trip is refused for its order exactly when it runs backwards by
  more than 2 minutes. No data is accepted in which two names under one date differ only in the
  capitals A to Z, or a trip goes 3 hours or more from one row to the next.

### Where the proofs stop
- "The rows" include those that are written under a skipped date. So a skipped date's buses and
  watches can change a neighbouring date's grade, even if no period runs past midnight.
- The proofs know a trip only by its date and name, so one bus under two names that differ in
  more than capitals is two buses. They also take the three-hour line and a loop's `last_stop` as
  they're given under Limits.
- It's proved in which minutes useful buses left, but only tested that each bus is then counted
  once, and as part of the right trip. That matters to everything about even spacing, and to the
  bunches and the bus counts, but not to the actual grade.
- The proofs are about calls that finish. Where the compiler can't rule out an overflow or a bad
  index, the program checks for it as it runs.

### What's only tested
Tests check each of the following, and no proof covers it.
- The JSON and CSV are decoded, line breaks are refused, and the command hands the files to the
  library.
- The worst gaps and the bunches are found by the plan's `worst_gaps` and `bunch_minutes`.
- The buses that leave in the same minute are put in order, so that renaming trips or reordering
  rows changes no report, card or minute.
- The routes are listed, the buses are counted, and a card's failed days are found and ranked.
- Everything is printed as it should be. That covers the report and the cards with their lists of
  skipped dates, each row of `--minutes` with its outcome, the warning's line and when it's written,
  and which mistake a refusal names, in what words.

The tests generate studies, run them from the three files' text to the periods' figures, the cards
and `--minutes`, and compare those with a model that follows each rider. The studies have loops,
several starting stops, trip names that recur on other dates, skipped dates with rows under them,
rows in different orders and varied settings. The wording of the report and the cards is tested on
examples, and the evenly spaced figure against every way to move a short period's buses. Crowds of
looping buses are graded again under other names. A script grades a year of 790,000 stop times, with
and without skipped dates. Its report and its cards each take a few seconds and about 370 MB.
