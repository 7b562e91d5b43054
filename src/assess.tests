import time
import ./clock { ClockTime }
import ./grades { Grade }
import ./plan { Dates, Period }
import ./service { Pattern }
import ./survey { Watch }
import ./trips { StopTime }

fn day(number: Int) -> time.Date { time.Date.from_day_number(number) }

fn minute(minutes: Int) -> ClockTime { ClockTime { minutes } }

fn run(pattern: Str, minutes: [Int], date: Int = 0) -> List<StopTime> {
  var rows = List<StopTime>()
  for i, left_at in minutes {
    rows.push(StopTime {
      date: day(date),
      time: minute(left_at),
      stop: "A",
      trip: "{pattern}{i}",
      pattern,
    })
  }

  rows
}

fn watch(from: Int, to: Int, date: Int = 0) -> Watch {
  Watch { date: day(date), stop: "A", from: minute(from), to: minute(to) }
}

// Grades the first hour of two days, for a journey from A to C.
fn graded(stop_times: [StopTime], watches: [Watch]) -> PeriodReport {
  patterns = [
    Pattern { id: "local", route: "14", stops: ["A", "B", "C"] },
    Pattern { id: "short", route: "14", stops: ["A", "B"] },
    Pattern { id: "express", route: "X", stops: ["A", "C"] },
    Pattern { id: "away", route: "9", stops: ["A", "D"] },
  ]
  scale =
    Scale.new([Grade { name: "P", min_percent: 90 }, Grade { name: "F", min_percent: 0 }], "P")
  plan = Plan {
    dates: Dates { first: day(0), last: day(1) },
    periods: [Period { name: "first hour", from: minute(0), to: minute(60) }],
    journeys: [Journey { name: "commute", from: "A", to: "C" }],
    standard: Standard { promise: 10, scale, bunch_minutes: 2, worst_gaps: 1 },
  }

  reports = study(plan, Survey.new(patterns, stop_times, watches))
  expect reports[0].routes == ["14", "X"]
  reports[0].periods[0]
}

fn percents(report: PeriodReport) -> Text {
  verdict = report.verdict else return "no grade"
  "{verdict.actual.percent} {verdict.if_evenly_spaced.percent} {verdict.finding.name}"
}

test "two routes that each run every twenty minutes keep the promise together" {
  report = graded(run("local", [0, 20, 40, 60]) + run("express", [10, 30, 50]), [watch(0, 60)])
  expect percents(report) == "100.00 100.00 passes"
  expect report.minutes == Tally { on_time: 60, unobserved: 60 }
  expect report.buses.useful == 6 and report.bunches.is_empty()
}

test "the same buses in pairs fail, and spacing is to blame" {
  report = graded(run("local", [0, 20, 40, 60]) + run("express", [0, 20, 40]), [watch(0, 60)])
  expect percents(report) == "50.00 100.00 even_spacing_would_pass"
  expect report.bunches.size == 3
  expect report.worst_gaps == [Gap { start: 0, end: 20, opened_by: :bus, closed_by: :bus }]
}

test "buses that turn back change nothing, even in the finding on spacing" {
  useful = run("local", [0, 20, 40, 60])
  report = graded(useful + run("short", [1, 10, 30, 50]), [watch(0, 60)])
  expect percents(report) == "50.00 50.00 even_spacing_would_fail"
  expect report == PeriodReport {
    ..graded(useful, [watch(0, 60)]),
    buses: BusCounts { useful: 3, other: 4, unwatched: 0 },
  }
}

test "one day's spare buses don't mend another day's gaps" {
  rows = run("local", List.filled_by(13, i => i * 5)) + run("local", [0, 30, 60], date: 1)
  expect percents(graded(rows, [watch(0, 60), watch(0, 60, date: 1)]))
    == "66.66 66.66 even_spacing_would_fail"
}

test "a period that nobody watched has no grade, whatever buses ran" {
  report = graded(run("local", [0, 10, 20]), [])
  expect percents(report) == "no grade"
  expect report.minutes == Tally { unobserved: 120 } and report.worst_gaps.is_empty()
  expect report.buses == BusCounts { useful: 0, other: 0, unwatched: 3 }
}

test "a watch with no bus at all fails" {
  expect percents(graded([], [watch(0, 60)])) == "0.00 0.00 even_spacing_would_fail"
}

test "a verdict shows how far short watches could have flattered it" {
  verdict = graded(run("local", [2]), [watch(0, 9)]).verdict else panic("three minutes are graded")
  expect verdict.actual.percent == 100
  expect verdict.if_cut_short_were_late == Score { percent: 33.33, grade: "F", passes: false }
}

// A generated study, in which runs and watches fall in the first 90 minutes of two days.
type Route = local | short | express | away | local_turned_at_b | local_turned_at_c
type Soon = Int where 0 <= it < 90
data Run { route: Route, is_second_day: Bool, minute: Soon, is_recorded_twice: Bool }
data Shift { is_second_day: Bool, start: Soon, extra_minutes: Soon }

fn Run.rows(self, trip: Str) -> List<StopTime> {
  (pattern, last_stop): (Text, Text?) = match @route {
    :local_turned_at_b => ("local", "B")
    :local_turned_at_c => ("local", "C")
    else => (@route.name, none)
  }

  date = day(Int(@is_second_day))
  row = StopTime { date, time: minute(@minute), stop: "A", trip, pattern }
  var rows: List<StopTime> = [row]
  if @is_recorded_twice { rows.push(row) }
  if last_stop is not none {
    rows.push(StopTime { ..row, stop: "B", time: minute(@minute + 4), last_stop })
  }

  rows
}

// Follows one rider a minute at a time, by the spec's words alone.
fn model_outcome(runs: [Run], shifts: [Shift], is_second_day: Bool, arrival: Int) -> Tally {
  for now in arrival..arrival + 10 {
    is_watched = shifts.any(shift => {
      shift.is_second_day == is_second_day
        and shift.start <= now <= shift.start + shift.extra_minutes
    })

    if now == arrival and not is_watched { return Tally { unobserved: 1 } }
    can_board = runs.any(bus => {
      bus.is_second_day == is_second_day
        and bus.minute == now
        and bus.route is :local | :express | :local_turned_at_c
    })

    if can_board { return Tally { on_time: 1 } }
    if not is_watched { return Tally { cut_short: 1 } }
  }

  Tally { late: 1 }
}

test "a whole study matches following each rider" (runs: List<Run>, shifts: List<Shift>) {
  var rows = List<StopTime>(), outcomes = List<Tally>()
  for i, bus in runs { rows += bus.rows("t{i}") }
  watches = shifts.map(shift => {
    watch(shift.start, shift.start + shift.extra_minutes + 1, Int(shift.is_second_day))
  })

  for is_second_day in [false, true] {
    for arrival in 0..60 {
      outcomes.push(model_outcome(runs, shifts, is_second_day, arrival))
    }
  }

  report = graded(rows, watches)
  (on_time, late) = (outcomes.sum(one => one.on_time), outcomes.sum(one => one.late))
  expect report.minutes.on_time == on_time and report.minutes.late == late
  expect report.minutes.cut_short == outcomes.sum(one => one.cut_short)
  expect report.minutes.unobserved == outcomes.sum(one => one.unobserved)
  expected_grade = if on_time + late == 0 {
    "none"
  } else if on_time >= 9 * late {
    "P"
  } else {
    "F"
  }

  expect (report.verdict?.actual.grade else "none") == expected_grade
  expect graded(rows.reversed(), watches.reversed()) == report
}
