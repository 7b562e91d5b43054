import ./clock { ClockTime }
import ./sketch { day, watch }

fn patterns() -> List<Pattern> {
  [
    Pattern { id: "full", route: "14", stops: ["A", "B", "C"] },
    Pattern { id: "short", route: "14", stops: ["A", "B"] },
  ]
}

fn row(date: Int, minutes: Int, trip: Str, pattern: Str) -> StopTime {
  StopTime { date: day(date), time: ClockTime { minutes }, stop: "A", trip, pattern }
}

fn journey(from: Str, to: Str) -> Journey { Journey { name: "j", from, to } }

fn bus_minutes(survey: Survey, to: Str) -> List<Int> {
  survey.log_for(journey("A", to)).timeline(journey("A", to)).buses.map(bus => Int(bus.minute))
}

test "a turn-back that was recorded at another stop, rows later, takes the bus out of service" {
  turned = StopTime { ..row(0, 14, "t1", "full"), stop: "B", last_stop: "B" }
  rows = [row(0, 10, "t1", "full"), row(0, 20, "t2", "full"), row(0, 30, "t3", "short"), turned]
  survey = Survey.new(patterns(), rows, [])
  expect bus_minutes(survey, "B") == [10, 20, 30]
  expect bus_minutes(survey, "C") == [20]
}

test "a trip's name can be used again on another date" {
  survey = Survey.new(patterns(), [row(1, 10, "t1", "full"), row(0, 10, "t1", "short")], [])
  expect bus_minutes(survey, "C") == [1450]
}

test "a name can start a new date three hours after it was last seen, and no sooner" {
  late = row(0, 1380, "t1", "full")
  expect bus_minutes(Survey.new(patterns(), [row(1, 120, "t1", "full"), late], []), "C")
    == [1380, 1560]
  expect Survey.new(patterns(), [row(1, 119, "t1", "full"), late], []) fails :trip(
    _,
    "t1",
    :two_dates(_),
  )
}

test "a turn-back holds when each stop's sheet has several dates, and the sheets are joined" {
  at_a = [row(0, 10, "t1", "full"), row(1, 10, "t1", "full")]
  at_b = at_a.map(seen => {
    StopTime { ..seen, time: ClockTime { minutes: 14 }, stop: "B", last_stop: "B" }
  })

  survey = Survey.new(patterns(), if each(true, false) { at_a + at_b } else { at_b + at_a }, [])
  expect bus_minutes(survey, "B") == [10, 1450]
  expect bus_minutes(survey, "C").is_empty()
}

test "a wait runs across midnight into the next date's watch" {
  watches = [watch(0, 60, date: 1), watch(1380, 1440), watch(0, 1440, stop: "B")]
  survey = Survey.new(patterns(), [row(1, 3, "t1", "full")], watches)
  line = survey.log_for(journey("A", "C")).timeline(journey("A", "C"))
  expect line.wait_at(1438) == :exactly(5)
  expect line.wait_at(1379) == :unobserved
}

test "observations that don't fit the patterns are refused" {
  expect Survey.new(patterns() + patterns(), [], []) fails :repeated_pattern("full")
  expect Survey.new(patterns(), [], [watch(0, 9, stop: "a")]) fails :unknown_watched_stop("a")
  expect Survey.new(patterns(), [row(0, 1, "t", "x")], []) fails :trip(
    _,
    "t",
    :unknown_pattern("x"),
  )
  expect Survey.new(patterns(), [row(0, 1, " ", "full")], []) fails :trip(_, _, :no_name)
  expect Survey.new(patterns(), [row(0, 1, "t", "full"), row(0, 1, "t", "short")], []) fails :trip(
    _,
    "t",
    :two_patterns,
  )
}

test "a journey that no pattern makes is refused" {
  survey = Survey.new(patterns(), [], [])
  expect bus_minutes(survey, each("A", "X")) fails :unlinked_journey(_)
}

// A run late in the evening. Each of its rows is written under that date, or else under the date
// that it was by then.
type Soon = Int where 0 <= it <= 89
data Sighting { is_made: Bool, uses_calendar_date: Bool }
data NightRun { start: Soon, minutes_per_stop: Soon, turns_back: Bool, sightings: [Sighting; 4] }

fn NightRun.minute_at(self, position: Int) -> Int { 1380 + @start + position * @minutes_per_stop }

// Two observers stand at A, and two at B.
fn NightRun.rows(self, trip: Str) -> List<StopTime> {
  var rows = List<StopTime>()
  for i, sighting in @sightings {
    if i > 0 and not sighting.is_made { continue }
    minute = @minute_at(i / 2)
    date = if sighting.uses_calendar_date { minute / 1440 } else { 0 }
    rows.push(StopTime {
      ..row(date, minute - date * 1440, trip, "full"),
      stop: if i < 2 { "A" } else { "B" },
      last_stop: if i >= 2 and @turns_back { "B" } else { none },
    })
  }

  rows
}

test "however a run is dated, it's never taken for two" (runs: List<NightRun>) {
  var rows = List<StopTime>(), to_b = List<Int>(), to_c = List<Int>(), is_split = false
  for i, run in runs {
    written = run.rows("t{i}")
    rows += written
    if written.any(seen => seen.date != written[0].date) { is_split = true }
    to_b.push(run.minute_at(0))
    if written.all(seen => seen.last_stop is none) { to_c.push(run.minute_at(0)) }
  }

  if is_split {
    expect Survey.new(patterns(), rows, []) fails :trip(_, _, :two_dates(_))
  } else {
    survey = Survey.new(patterns(), rows, [])
    expect bus_minutes(survey, "B") == to_b.sorted() and bus_minutes(survey, "C") == to_c.sorted()
  }
}

// A bus that's seen at A, and then turns back at B. Each observer picks the capitals of its name.
data SpelledRun { is_next_day: Bool, at_a: [Bool; 2], at_b: [Bool; 2] }

fn spell(letters: Str, are_capitals: [Bool]) -> Text {
  List
    .filled_by(2, i => if are_capitals[i] {
      letters[i..=i].upper_ascii()
    } else {
      copy letters[i..=i]
    })
    .join("")
}

test "however a run's name is capitalized, its turn-back is never lost" (runs: [SpelledRun?; 3]) {
  var rows = List<StopTime>(), is_split = false
  for i, maybe in runs {
    run = maybe else continue
    (date, letters) = (Int(run.is_next_day), ["az", "am", "za"][i])
    turned = row(date, 14, spell(letters, run.at_b), "full")
    rows.push(StopTime { ..turned, stop: "B", last_stop: "B" })
    rows.insert(0, row(date, 10, spell(letters, run.at_a), "full"))
    if run.at_a != run.at_b { is_split = true }
  }

  if is_split {
    expect Survey.new(patterns(), rows, []) fails :trip(_, _, _)
  } else {
    expect bus_minutes(Survey.new(patterns(), rows, []), "C").is_empty()
  }
}

// A call of a loop that somebody saw, at a time that may be out of step with the others.
type Slip = Int where 0 <= it <= 6
type Turn = Int where 0 <= it <= 9
data Call { slip: Slip, place_in_file: Turn }

test "a trip is refused just if its clock ever falls over two minutes behind" (calls: [Call?; 5]) {
  loop_pattern = Pattern { id: "loop", route: "7", stops: ["A", "B", "A", "B", "C"] }
  var rows = List<(Int, StopTime)>(), at_a = List<Int>(), latest = 0, runs_backwards = false
  for position, maybe in calls {
    call = maybe else continue
    (minute, stop) = (position + call.slip, loop_pattern.stops[position])
    visit = loop_pattern.stops[..=position].count(other => other == stop)
    rows.push((call.place_in_file, StopTime { ..row(0, minute, "t", "loop"), stop, visit }))
    if stop == "A" { at_a.push(minute) }
    latest = max(latest, minute)
    if latest - minute > 2 { runs_backwards = true }
  }

  shuffled = rows.sorted_by(placed => placed.0).map(placed => placed.1)
  if runs_backwards {
    expect Survey.new([loop_pattern], shuffled, []) fails :trip(_, "t", _)
  } else {
    // Each row counts at its own time.
    expect bus_minutes(Survey.new([loop_pattern], shuffled, []), "C") == at_a.sorted()
  }
}

// A call on a long pattern. Observers' clocks differ, so the times needn't be in the calls' order.
type Hours = Int where 0 <= it <= 4
type Skew = Int where 0 <= it <= 2
data SlowCall { hours_on: Hours, skew: Skew, place_in_file: Turn }

test "a trip is refused just if it ever goes unseen for three hours" (calls: [SlowCall?; 5]) {
  long = Pattern { id: "long", route: "7", stops: ["A", "B", "C", "D", "E"] }
  var rows = List<(Int, StopTime)>(), seen = List<Int>(), hour = 0
  for position, maybe in calls {
    call = maybe else continue
    hour += call.hours_on
    (minute, stop) = (hour * 60 + call.skew, long.stops[position])
    rows.push((call.place_in_file, StopTime { ..row(0, minute, "t", "long"), stop }))
    seen.push(minute)
  }

  // Other buses, which are seen every two hours, don't stand in for this one.
  for i in 0..10 { rows.push((i, row(0, i * 120, "u{i}", "long"))) }

  goes_unseen = any start in 0..(seen.max() else 0) {
    seen.has(start) and not seen.any(minute => start < minute < start + 180)
  }

  shuffled = rows.sorted_by(placed => placed.0).map(placed => placed.1)
  if goes_unseen {
    expect Survey.new([long], shuffled, []) fails :trip(_, "t", _)
  } else {
    expect Survey.new([long], shuffled, []) succeeds
  }
}
