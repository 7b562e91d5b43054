import ./clock { ClockTime }
import ./grades { Grade }
import ./plan { Dates, Period }
import ./service { Pattern }
import ./sketch { Early, Length, Scene, day, only, run_named, sketch, span, stretch, watch }
import ./survey { Watch }
import ./text_report
import ./timeline { Bus }
import ./trips { StopTime }

fn minute(minutes: Int) -> ClockTime { ClockTime { minutes } }

fn run(pattern: Str, minutes: [Int], date: Int = 0) -> List<StopTime> {
  var rows = List<StopTime>()
  for i, left_at in minutes {
    rows.push(StopTime {
      date: day(date),
      time: minute(left_at),
      stop: "A",
      trip: "{pattern}{i}",
      pattern,
    })
  }

  rows
}

fn pass_at_ninety(promise: Int) -> Standard {
  scale =
    Scale.new([Grade { name: "P", min_percent: 90 }, Grade { name: "F", min_percent: 0 }], "P")
  Standard { promise, scale, bunch_minutes: 2, worst_gaps: 1 }
}

// Grades the first hour of two days, for a journey from A to C.
fn graded(stop_times: [StopTime], watches: [Watch]) -> PeriodReport {
  patterns = [
    Pattern { id: "local", route: "14", stops: ["A", "B", "C"] },
    Pattern { id: "short", route: "14", stops: ["A", "B"] },
    Pattern { id: "express", route: "X", stops: ["A", "C"] },
    Pattern { id: "away", route: "9", stops: ["A", "D"] },
    Pattern { id: "clover", route: "7", stops: ["A", "B", "A", "D", "A", "C"] },
  ]
  plan = Plan {
    dates: Dates { first: day(0), last: day(1) },
    periods: [Period { name: "first hour", from: minute(0), to: minute(60) }],
    journeys: [Journey { name: "commute", from: "A", to: "C" }],
    standard: pass_at_ninety(10),
  }

  reports = study(plan, Survey.new(patterns, stop_times, watches))
  expect reports[0].routes == ["14", "X", "7"]
  reports[0].periods[0]
}

fn percents(report: PeriodReport) -> Text {
  verdict = report.verdict else return "no grade"
  "{verdict.actual.percent} {verdict.if_evenly_spaced.percent} {verdict.finding.name}"
}

test "two routes that each run every twenty minutes keep the promise together" {
  report = graded(run("local", [0, 20, 40, 60]) + run("express", [10, 30, 50]), [watch(0, 60)])
  expect percents(report) == "100.00 100.00 passes"
  expect report.minutes == Tally { on_time: 60, unobserved: 60 }
  expect report.buses.useful == 6 and report.bunches.is_empty()
}

test "the same buses in pairs fail, and spacing is to blame" {
  report = graded(run("local", [0, 20, 40, 60]) + run("express", [0, 20, 40]), [watch(0, 60)])
  expect percents(report) == "50.00 100.00 even_spacing_would_pass"
  expect report.bunches.size == 3
  expect report.worst_gaps == [Gap { start: 0, end: 20, opened_by: :bus, closed_by: :bus }]
}

test "buses that turn back change nothing, even in the finding on spacing" {
  useful = run("local", [0, 20, 40, 60])
  report = graded(useful + run("short", [1, 10, 30, 50]), [watch(0, 60)])
  expect percents(report) == "50.00 50.00 even_spacing_would_fail"
  expect report == PeriodReport {
    ..graded(useful, [watch(0, 60)]),
    buses: BusCounts { useful: 3, other: 4, unwatched: 0 },
  }
}

test "one day's spare buses don't mend another day's gaps" {
  rows = run("local", List.filled_by(13, i => i * 5)) + run("local", [0, 30, 60], date: 1)
  expect percents(graded(rows, [watch(0, 60), watch(0, 60, date: 1)]))
    == "66.66 66.66 even_spacing_would_fail"
}

test "a period that nobody watched has no grade, whatever buses ran" {
  report = graded(run("local", [0, 10, 20]), [])
  expect percents(report) == "no grade"
  expect report.minutes == Tally { unobserved: 120 } and report.worst_gaps.is_empty()
  expect report.buses == BusCounts { useful: 0, other: 0, unwatched: 3 }
}

test "a watch with no bus at all fails" {
  expect percents(graded([], [watch(0, 60)])) == "0.00 0.00 even_spacing_would_fail"
}

test "a verdict shows how far short watches could have flattered it" {
  verdict = graded(run("local", [2]), [watch(0, 9)]).verdict else panic("three minutes are graded")
  expect verdict.actual.percent == 100
  expect verdict.if_cut_short_were_late == Score { percent: 33.33, grade: "F", passes: false }
}

test "a fifteen-minute promise spares minutes by fifteen" {
  line = sketch([0, 14, 28, 46, 60], [(0, 60)])
  report = grade_period("", only(line), [span(0, 60)], pass_at_ninety(15))
  expect percents(report) == "95.00 100.00 passes"
}

// A generated study, in which runs and watches fall in the first 90 minutes of two days.
type Route = local | short | express | away | local_turned_at_b | local_turned_at_c
type Soon = Int where 0 <= it < 90
data Run { route: Route, is_second_day: Bool, minute: Soon, is_recorded_twice: Bool }
data Shift { is_second_day: Bool, start: Soon, extra_minutes: Soon }

fn Run.rows(self, trip: Str) -> List<StopTime> {
  (pattern, last_stop): (Text, Text?) = match @route {
    :local_turned_at_b => ("local", "B")
    :local_turned_at_c => ("local", "C")
    else => (@route.name, none)
  }

  date = day(Int(@is_second_day))
  row = StopTime { date, time: minute(@minute), stop: "A", trip, pattern }
  var rows: List<StopTime> = [row]
  if @is_recorded_twice { rows.push(row) }
  if last_stop is not none {
    rows.push(StopTime { ..row, stop: "B", time: minute(@minute + 4), last_stop })
  }

  rows
}

// Follows one rider a minute at a time, by the spec's words alone.
fn model_outcome(runs: [Run], shifts: [Shift], is_second_day: Bool, arrival: Int) -> Tally {
  for now in arrival..arrival + 10 {
    is_watched = shifts.any(shift => {
      shift.is_second_day == is_second_day
        and shift.start <= now <= shift.start + shift.extra_minutes
    })

    if now == arrival and not is_watched { return Tally { unobserved: 1 } }
    can_board = runs.any(bus => {
      bus.is_second_day == is_second_day
        and bus.minute == now
        and bus.route is :local | :express | :local_turned_at_c
    })

    if can_board { return Tally { on_time: 1 } }
    if not is_watched { return Tally { cut_short: 1 } }
  }

  Tally { late: 1 }
}

test "a whole study matches following each rider" (runs: List<Run>, shifts: List<Shift>) {
  var rows = List<StopTime>(), outcomes = List<Tally>()
  for i, bus in runs { rows += bus.rows("t{i}") }
  watches = shifts.map(shift => {
    watch(shift.start, shift.start + shift.extra_minutes + 1, Int(shift.is_second_day))
  })

  for is_second_day in [false, true] {
    for arrival in 0..60 {
      outcomes.push(model_outcome(runs, shifts, is_second_day, arrival))
    }
  }

  report = graded(rows, watches)
  (on_time, late) = (outcomes.sum(one => one.on_time), outcomes.sum(one => one.late))
  expect report.minutes.on_time == on_time and report.minutes.late == late
  expect report.minutes.cut_short == outcomes.sum(one => one.cut_short)
  expect report.minutes.unobserved == outcomes.sum(one => one.unobserved)
  expected_grade = if on_time + late == 0 {
    "none"
  } else if on_time >= 9 * late {
    "P"
  } else {
    "F"
  }

  expect (report.verdict?.actual.grade else "none") == expected_grade
  expect graded(rows.reversed(), watches.reversed()) == report
}

// Expects the figure and the finding that go with this many on-time minutes after even spacing.
fn expect_evenly_spaced(report: PeriodReport, on_time_if_even: Int, is_estimate: Bool = false) {
  verdict = report.verdict else return
  graded_minutes = report.minutes.graded()
  expect verdict.if_evenly_spaced.percent.units == on_time_if_even * 10_000 / graded_minutes
  expect verdict.is_estimate == is_estimate
  expect verdict.finding
    == if report.minutes.on_time * 10 >= graded_minutes * 9 {
      :passes
    } else if on_time_if_even * 10 >= graded_minutes * 9 {
      if is_estimate { :even_spacing_might_pass } else { :even_spacing_would_pass }
    } else {
      if is_estimate { :even_spacing_might_fail } else { :even_spacing_would_fail }
    }
}

// Lists every way for this many buses to leave from `start` until `end`.
fn timetables(count: Int, start: Int, end: Int) -> List<List<Int>> {
  if count == 0 { return [[]] }

  var found = List<List<Int>>()
  for first in start..end {
    for rest in timetables(count - 1, first, end) { found.push(rest + [first]) }
  }

  found
}

fn is_served(buses: [Int], arrival: Int, promise: Int) -> Bool {
  buses.any(bus => arrival <= bus < arrival + promise)
}

// Tries every timetable for the buses in minutes 0 to `length`, and knows nothing of spare minutes.
fn best_by_moving(inside: [Int], before: Int, after: Int, length: Int, promise: Int) -> Int {
  as_it_ran = inside + [before, after]
  var best = 0
  for timetable in timetables(inside.size, 0, length) {
    moved = timetable + [before, after]
    strands_a_rider = any arrival in before..0 {
      is_served(as_it_ran, arrival, promise) and not is_served(moved, arrival, promise)
    }

    if strands_a_rider { continue }
    best = max(best, List.filled_by(length, i => i).count(i => is_served(moved, i, promise)))
  }

  best
}

// Periods are short here, so that every timetable can be tried.
type Few = Int where 1 <= it <= 6
type Brief = Int where 1 <= it <= 12
type FewBuses = List<Early> where it.size <= 4

test "the evenly spaced figure is the best that any moving of the period's buses reaches" (
  buses: FewBuses,
  minutes_before: Few,
  minutes_after: Few,
  length: Brief,
  promise: Few,
) {
  inside = buses.map(bus => bus % length)
  (before, after) = (-minutes_before, length - 1 + minutes_after)
  line = sketch(inside + [before, after], [(before, after)])
  report = grade_period("", only(line), [span(0, length)], pass_at_ninety(promise))
  expect report.minutes.graded() == length
  expect_evenly_spaced(report, best_by_moving(inside, before, after, length, promise))
}

// Works out one day's on-time minutes after even spacing, a pair of buses and a minute at a time.
fn model_evenly_spaced(scene: Scene, day_span: Span, promise: Int) -> Int {
  minutes = scene.buses.map(bus => Int(bus)).sorted()
  var spare = 0, on_time = 0
  for i in 1..minutes.size {
    (first, second) = (minutes[i - 1], minutes[i])
    if not [first, second].any(bus => day_span.start <= bus < day_span.end) { continue }
    if scene.is_watched(first) and every now in first..second { scene.is_watched(now) } {
      if second - first < promise { spare += promise - (second - first) }
    }
  }

  for arrival in day_span.start..day_span.end {
    if not scene.is_watched(arrival) { continue }
    (waited, did_board) = scene.stand_at_stop(arrival)
    if waited < promise {
      on_time += Int(did_board)
    } else if spare > 0 {
      spare -= 1
      on_time += 1
    }
  }

  on_time
}

test "however the stop was watched, each day's spare minutes mend its own late ones" (
  scene: Scene,
  days: List<(Early, Length)>,
  promise: Length,
) {
  spans = days.map(((start, length)) => span(start, start + length))
  report = grade_period("", only(scene.timeline()), spans, pass_at_ninety(promise))
  expect_evenly_spaced(report, spans.sum(day_span => model_evenly_spaced(scene, day_span, promise)))
}

// A bus that leaves A up to three times. Its calls can only be moved together.
type Lap = Int where 0 <= it <= 4
type Laps = List<Lap> where it.size <= 2
data Looper { start: Brief, laps: Laps }
type Loopers = List<Looper> where it.size <= 3

fn Looper.rows(self, trip: Str, offset: Int) -> List<StopTime> {
  List.filled_by(@laps.size + 1, i => {
    time = minute(offset + @start + @laps[..i].sum())
    StopTime { date: day(0), time, stop: "A", trip, pattern: "clover", visit: i + 1 }
  })
}

test "even spacing gives looping buses just what each would serve if it ran alone" (
  buses: Loopers,
) {
  // They all leave well inside the hour, which has room for them one after another.
  var rows = List<StopTime>(), served_alone = 0
  for i, bus in buses {
    calls = bus.rows("t{i}", offset: 10)
    rows += calls
    served_alone += graded(calls, [watch(0, 90)]).minutes.on_time
  }

  report = graded(rows, [watch(0, 90)])
  expect_evenly_spaced(report, served_alone, is_estimate: buses.any(bus => bus.laps.size > 0))
  for bunch in report.bunches {
    expect Set.of(bunch.buses.map(bus => bus.run)).size == bunch.buses.size
  }
}

// Tries every way to move the trips that leave in minutes 0 to `length`, each with all of its
// calls. `settled` has the calls of the trips that were moved already.
fn best_by_moving_trips(
  trips: [List<Int>],
  settled: [Int],
  as_it_ran: [Int],
  length: Int,
  promise: Int,
) -> Int {
  calls = trips.first() else {
    strands_a_rider = any arrival in -promise..0 {
      is_served(as_it_ran, arrival, promise) and not is_served(settled, arrival, promise)
    }

    if strands_a_rider { return 0 }
    return List.filled_by(length, i => i).count(i => is_served(settled, i, promise))
  }

  inside = calls.filter(call => 0 <= call < length)
  var best = 0
  for shift in -(inside.min() else 0)..length - (inside.max() else length - 1) {
    moved = settled + calls.map(call => call + shift)
    best = max(best, best_by_moving_trips(trips[1..], moved, as_it_ran, length, promise))
  }

  best
}

// A trip near a short period. It may come round again, on either side of the period or within it.
type Nearby = Int where -6 <= it <= 14
data Circuit { start: Nearby, lap: Brief? }
type Circuits = List<Circuit> where it.size <= 3

test "a figure that isn't called an estimate is the best that moving whole trips reaches" (
  circuits: Circuits,
  length: Brief,
  promise: Brief,
) {
  var trips: List<List<Int>> = [[-7], [27]], buses = List<Bus>()
  for Circuit { start, lap } in circuits {
    trips.push(if lap is some(minutes) { [start, start + minutes] } else { [start] })
  }

  for i, calls in trips {
    buses += calls.map(call => Bus { minute: call, route: "7", run: run_named("t{i}") })
  }

  line = Timeline.new(buses, [stretch(-7, 27)])
  report = grade_period("", only(line), [span(0, length)], pass_at_ninety(promise))
  journey = Journey { name: "", from: "A", to: "C" }
  dates = Dates { first: day(0), last: day(0) }
  plan = Plan { dates, periods: [], journeys: [journey], standard: pass_at_ninety(promise) }
  printed = text_report.write([JourneyReport { journey, routes: [], periods: [report] }], plan)
  if printed.contains("an estimate") { return }

  as_it_ran = buses.map(bus => Int(bus.minute))
  expect_evenly_spaced(report, best_by_moving_trips(trips, [], as_it_ran, length, promise))
}

fn all_gaps_and_bunches(scene: Scene, spans: [Span]) -> (List<Gap>, List<Bunch>) {
  standard = Standard { ..pass_at_ninety(10), worst_gaps: 1000 }
  report = grade_period("", only(scene.timeline()), spans, standard)
  (report.worst_gaps, report.bunches)
}

test "each wait of a period lies in just one of its gaps, however near its days are" (
  scene: Scene,
  days: List<(Lap, Brief)>,
) {
  var spans = List<Span>(), end = 0
  for (pause, length) in days {
    spans.push(span(end + pause, end + pause + length))
    end += pause + length
  }

  (found, _) = all_gaps_and_bunches(scene, spans)
  for day_span in spans {
    for arrival in day_span.start..day_span.end {
      (waited, _) = scene.stand_at_stop(arrival)
      around = found.filter(gap => gap.start <= arrival < gap.end)
      if waited > 0 { expect around.map(gap => Int(gap.end)) == [arrival + waited] }
    }
  }
}

test "where one day of a period runs into the next, midnight changes no gap or bunch" (
  scene: Scene,
  lengths: [Brief; 4],
) {
  spans = List.filled_by(4, i => span(lengths[..i].sum(), lengths[..=i].sum()))
  expect all_gaps_and_bunches(scene, spans) == all_gaps_and_bunches(scene, [span(0, lengths.sum())])
}
