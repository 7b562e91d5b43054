// Compares generated studies, from the three files on, with a model that follows each rider. The
// model calls none of the real code.
import ./assess { PeriodReport }
import ./card
import ./clock { ClockTime }
import ./drawn_street { Course, Curb, Day, Street, date_text, evening, time_text }
import ./grades { Percent, Score }
import ./input
import ./minute_sheet
import ./plan { Period, Plan }
import ./sketch { Early, Length }
import ./survey { Survey }
import ./tally { Tally }
import ./text_report
import ./traffic { BusCounts }

// Friday 2027-01-08, in minutes since the start of 1970.
const first_minute = 20_826 * 1440

const journeys: List<(Text, Text)> = [("A", "C"), ("B", "A"), ("A", "D"), ("B", "C"), ("C", "B")]

// The second shares a journey with the first, and "BC" is in neither.
const listed_corridors: List<(Text, List<Text>)> = [
  ("Oak", ["BA", "AC"]),
  ("Elm", ["AC", "CB", "AD"]),
]

type Few = Int where 0 <= it <= 6
type Threshold = Int where 1 <= it <= 100

data Hours { start: Early, length: Length, day_off: Day?, promise: Length? }

data Settings {
  promise: Length,
  bunch_minutes: Few,
  worst_gaps: Few,
  min_graded_minutes: Length,
  pass_percent: Threshold,
  lists_corridors: Bool,
  starts_on_saturday: Bool,
  ends_on_saturday: Bool,
  holidays: [Few; 3]?,  // Those that are between the first and last days are skipped.
  periods: [Hours; 2],
}

fn Settings.first(self) -> Int {
  if @starts_on_saturday { 1 } else { 0 }
}

fn Settings.last(self) -> Int {
  if @ends_on_saturday { 1 } else { 2 }
}

fn Settings.skip(self) -> List<Int> {
  holidays = @holidays else return []
  holidays.map(day => Int(day)).filter(day => @first() <= day <= @last())
}

fn Settings.days(self) -> List<Int> {
  [0, 1, 2].filter(day => @first() <= day <= @last() and not @skip().has(day))
}

fn Settings.promise_in(self, hours: Hours) -> Int { hours.promise else @promise }

// The first minute of the period on each of its days.
fn Settings.starts(self, hours: Hours) -> List<Int> {
  @days().filter(day => hours.day_off != day).map(day => day * 1440 + evening + hours.start)
}

// The JSON is written with single quotes, which are swapped at the end.
fn Settings.plan_json(self) -> Text {
  var periods = List<Text>()
  for p, hours in @periods {
    days =
      [0, 1, 2].filter(day => hours.day_off != day).map(day => ["'fri'", "'sat'", "'sun'"][day])
    from = evening + hours.start
    times = "'from': '{time_text(from)}', 'to': '{time_text(from + hours.length)}'"
    promise = if hours.promise is some(own) { ", 'promise_minutes': {own}" } else { "" }
    periods.push("\{ 'name': 'p{p}', {times}{promise}, 'days': [{days.join(", ")}] }")
  }

  trips = journeys.map(((from, to)) => "\{ 'name': '{from}{to}', 'from': '{from}', 'to': '{to}' }")
  patterns = Course.all.map(course => {
    stops = course.stops.char_list().map(stop => "'{stop}'").join(", ")
    "\{ 'id': '{course.name}', 'route': '{course.route}', 'stops': [{stops}] }"
  })

  corridors = listed_corridors.filter(_ => @lists_corridors).map(((name, members)) => {
    "\{ 'name': '{name}', 'journeys': ['{members.join("', '")}'] }"
  })

  (first, last) = (date_text(@first()), date_text(@last()))
  skip = @skip().map(day => "'{date_text(day)}'").join(", ")
  text = """
    \{
      'promise_minutes': {@promise}, 'bunch_minutes': {@bunch_minutes}, 'worst_gaps': {@worst_gaps},
      'min_graded_minutes': {@min_graded_minutes},
      'grades': [
        \{ 'name': 'F', 'min_percent': 0 },
        \{ 'name': 'P', 'min_percent': {@pass_percent} }
      ],
      'passing_grade': 'P',
      'dates': \{ 'first': '{first}', 'last': '{last}', 'skip': [{skip}] },
      'periods': [{periods.join(", ")}],
      'journeys': [{trips.join(", ")}],
      'corridors': [{corridors.join(", ")}],
      'patterns': [{patterns.join(", ")}]
    }
    """
  text.replace("'", "\"")
}

data Rider { arrival: Int, outcome: Text, waited: Int, did_board: Bool }

fn stand_at(curb: Curb, arrival: Int, promise: Int) -> Rider {
  if not curb.watched.has(arrival) {
    return Rider { arrival, outcome: "unobserved", waited: 0, did_board: false }
  }

  var now = arrival
  while curb.watched.has(now) and not curb.useful.has(now) { now += 1 }
  (waited, did_board) = (now - arrival, curb.useful.has(now))
  outcome = if waited >= promise { "late" } else if did_board { "on_time" } else { "cut_short" }
  Rider { arrival, outcome, waited, did_board }
}

fn riders_of(curb: Curb, start: Int, length: Int, promise: Int) -> List<Rider> {
  List.filled_by(length, i => stand_at(curb, start + i, promise))
}

fn count_of(riders: [Rider], outcome: Str) -> Int {
  riders.count(rider => rider.outcome == outcome)
}

fn tally_of(riders: [Rider]) -> Tally {
  Tally {
    on_time: count_of(riders, "on_time"),
    late: count_of(riders, "late"),
    cut_short: count_of(riders, "cut_short"),
    unobserved: count_of(riders, "unobserved"),
  }
}

fn is_watched(curb: Curb, start: Int, end: Int) -> Bool {
  curb.watched.has(start) and every minute in start..end { curb.watched.has(minute) }
}

fn spare_minutes(curb: Curb, start: Int, end: Int, promise: Int) -> Int {
  var spare = 0
  for i in 1..curb.useful.size {
    (first, second) = (curb.useful[i - 1], curb.useful[i])
    if [first, second].any(bus => start <= bus < end) and is_watched(curb, first, second) {
      // The pair's spare minutes are the riders whom both could serve, apart from those whom an
      // earlier call of the second bus serves too.
      for arrival in second - promise + 1..first + 1 {
        is_its_own = any j in 0..i { curb.runs[j] == curb.runs[i] and arrival <= curb.useful[j] }
        if not is_its_own { spare += 1 }
      }
    }
  }

  spare
}

// A skipped date's bus is in no count and no bunch, unless a rider of these hours caught it.
fn without_idle_buses(curb: Curb, skip: [Int], start: Int, end: Int) -> Curb {
  kept = List.filled_by(curb.useful.size, i => i).filter(i => {
    not skip.has(curb.days[i]) or start <= curb.useful[i] < end and curb.watched.has(curb.useful[i])
  })

  Curb {
    useful: kept.map(i => curb.useful[i]),
    runs: kept.map(i => curb.runs[i]),
    routes: kept.map(i => curb.routes[i]),
    days: kept.map(i => curb.days[i]),
    other: curb.other.filter(((_, day)) => not skip.has(day)),
    watched: curb.watched,
  }
}

// The minute and route of each bus that was seen close behind another, and wasn't in its bunch
// already.
fn followers(curb: Curb, start: Int, end: Int, bunch_minutes: Int) -> List<(Int, Text)> {
  var found = List<(Int, Text)>(), leader = 0
  for i in 1..curb.useful.size {
    (first, second) = (curb.useful[i - 1], curb.useful[i])
    is_close = second - first <= bunch_minutes and is_watched(curb, first, second + 1)
    if start <= second < end and is_close and not curb.runs[leader..i].has(curb.runs[i]) {
      found.push((second, curb.routes[i]))
    } else {
      leader = i
    }
  }

  found
}

// Each gap's start and length. One opens with a bus, with a watch or with the period.
fn gaps_of(curb: Curb, start: Int, end: Int) -> List<(Int, Int)> {
  var found = List<(Int, Int)>()
  for minute in start..end {
    opens = if curb.useful.has(minute) {
      minute + 1 < end
    } else {
      minute == start or not curb.watched.has(minute - 1)
    }

    if opens and curb.watched.has(minute) {
      found.push((minute, 1 + stand_at(curb, minute + 1, 1).waited))
    }
  }

  found
}

fn has_looping_bus(curb: Curb, start: Int, end: Int) -> Bool {
  any i in 0..curb.useful.size {
    start <= curb.useful[i] < end and curb.runs.count(run => run == curb.runs[i]) >= 2
  }
}

fn expect_verdict(
  report: PeriodReport,
  riders: [Rider],
  mended: Int,
  is_estimate: Bool,
  pass_percent: Int,
) {
  (on_time, late) = (count_of(riders, "on_time"), count_of(riders, "late"))
  expect (report.verdict is none) == (on_time + late == 0)
  verdict = report.verdict else return
  for (score, good, all) in [
    (verdict.actual, on_time, on_time + late),
    (verdict.if_evenly_spaced, on_time + mended, on_time + late),
    (verdict.if_cut_short_were_late, on_time, on_time + late + count_of(riders, "cut_short")),
  ] {
    expect score.percent.units == good * 10_000 / all
    expect score.passes == (good * 100 >= pass_percent * all)
    expect score.grade == if score.passes { "P" } else { "F" }
  }

  expect (verdict.finding is :passes) == verdict.actual.passes
  expect (verdict.finding is :even_spacing_would_fail)
    == (not is_estimate and not verdict.if_evenly_spaced.passes)
  expect (verdict.finding is :even_spacing_might_fail)
    == (is_estimate and not verdict.if_evenly_spaced.passes)
  expect (verdict.finding is :even_spacing_might_pass)
    == (is_estimate and verdict.if_evenly_spaced.passes and not verdict.actual.passes)
  expect verdict.is_estimate == is_estimate
}

fn expect_average(report: PeriodReport, riders: [Rider]) {
  graded = riders.filter(rider => rider.outcome is "on_time" | "late")
  expect (report.average_wait is none) == graded.is_empty()
  average = report.average_wait else return
  total = graded.sum(rider => rider.waited)
  expect total.mul_div(10, graded.size, :half_up) == average.minutes.units
  expect average.is_lower_bound == graded.any(rider => not rider.did_board)
}

fn expect_period(report: PeriodReport, curb: Curb, settings: Settings, hours: Hours) {
  promise = settings.promise_in(hours)
  expect report.promise == promise

  var riders = List<Rider>(), mended = 0, gaps = List<(Int, Int)>()
  var useful = List<Int>(), other = List<Int>(), bunched = List<(Int, Text)>()
  for start in settings.starts(hours) {
    end = start + hours.length
    today = riders_of(curb, start, hours.length, promise)
    mended += min(spare_minutes(curb, start, end, promise), count_of(today, "late"))
    riders += today
    gaps += gaps_of(curb, start, end)

    counted = without_idle_buses(curb, settings.skip(), start, end)
    bunched += followers(counted, start, end, settings.bunch_minutes)
    useful += counted.useful.filter(bus => start <= bus < end)
    other += counted.other.map(bus => bus.0).filter(bus => start <= bus < end)
  }

  expect report.minutes == tally_of(riders)

  is_estimate =
    settings.starts(hours).any(start => has_looping_bus(curb, start, start + hours.length))
  expect_verdict(report, riders, mended, is_estimate, settings.pass_percent)
  expect_average(report, riders)

  seen = riders.filter(rider => rider.outcome != "unobserved").map(rider => rider.arrival)
  unseen = riders.filter(rider => rider.outcome == "unobserved").map(rider => rider.arrival)
  expect report.buses == BusCounts {
    useful: useful.count(bus => seen.has(bus)),
    other: other.count(bus => seen.has(bus)),
    unwatched: useful.count(bus => unseen.has(bus)),
  }

  behind = report.bunches.flat_map(bunch => copy bunch.buses[1..])
  expect behind.map(bus => (bus.minute - first_minute, bus.route)) == bunched
  expect report.worst_gaps.map(gap => (gap.start - first_minute, gap.minutes()))
    == gaps.sorted_by(((_, length)) => -length).first_items(settings.worst_gaps)
}

fn load(street: Street, settings: Settings) -> (Plan, Survey) {
  (plan, patterns) = input.read_plan(settings.plan_json())
  stop_times = input.read_stop_times(street.stop_times_csv())
  (plan, Survey.new(patterns, stop_times, input.read_watches(street.watches_csv())))
}

test "every period of every journey matches following each rider" (
  street: Street,
  settings: Settings,
) {
  (plan, survey) = load(street, settings)
  reports = assess.study(plan, survey)
  expect reports.map(report => report.routes.join(" "))
    == ["14 X 7 9", "14 7", "14 7 9", "14 7 9", "14 9"]
  for j, (from, to) in journeys {
    expect reports[j].journey.name == "{from}{to}"
    expect reports[j].periods.map(report => report.period) == ["p0", "p1"]
    curb = street.curb(from, to)
    for p, hours in settings.periods { expect_period(reports[j].periods[p], curb, settings, hours) }
  }
}

// Says why the period has no grade, or returns none if it has one.
fn reason_for_no_grade(curb: Curb, settings: Settings, hours: Hours) -> Text? {
  starts = settings.starts(hours)
  if starts.is_empty() { return "it falls on none of the study's dates." }

  riders =
    starts.flat_map(start => riders_of(curb, start, hours.length, settings.promise_in(hours)))
  if riders.any(rider => rider.outcome is "on_time" | "late") { return none }
  "too little was observed."
}

test "too little observation is blamed only where more watching would give a grade" (
  street: Street,
  settings: Settings,
) {
  var expected = List<Text>()
  for (from, to) in journeys {
    for p, hours in settings.periods {
      if reason_for_no_grade(street.curb(from, to), settings, hours) is some(reason) {
        promise = settings.promise_in(hours)
        mark = if promise == settings.promise { "" } else { " ({promise}-minute promise)" }
        expected.push("  p{p}{mark}: no grade, since {reason}")
      }
    }
  }

  (plan, survey) = load(street, settings)
  printed = text_report.write(assess.study(plan, survey), plan)
  expect printed.lines().filter(line => line.contains("no grade")).join("\n") == expected.join("\n")
}

fn sheet_cells(rider: Rider) -> Text {
  wait = if rider.outcome == "unobserved" {
    ","
  } else if rider.did_board {
    "{rider.waited},"
  } else {
    ",{rider.waited}"
  }

  "{date_text(rider.arrival / 1440)},{time_text(rider.arrival % 1440)},{rider.outcome},{wait}"
}

test "the sheet has a row for each rider" (street: Street, settings: Settings) {
  var expected = "journey,period,date,time,outcome,wait,wait_at_least\n"
  for (from, to) in journeys {
    curb = street.curb(from, to)
    for p, hours in settings.periods {
      for start in settings.starts(hours) {
        for rider in riders_of(curb, start, hours.length, settings.promise_in(hours)) {
          expected += "{from}{to},p{p},{sheet_cells(rider)}\n"
        }
      }
    }
  }

  (plan, survey) = load(street, settings)
  var sheet = List<u8>()
  minute_sheet.write(plan, survey, piece => sheet.extend(piece))
  expect sheet.utf8_lossy() == expected
}

// One rider for each minute of the day that's in any period. No two days' periods meet here.
fn pooled_riders(curb: Curb, settings: Settings, day: Int) -> List<Rider> {
  var riders = List<Rider>()
  for minute in evening..evening + 100 {
    holding = settings.periods.filter(hours => {
      hours.day_off != day and 0 <= minute - evening - hours.start < hours.length
    })

    promise = holding.map(hours => settings.promise_in(hours)).min() else continue
    riders.push(stand_at(curb, day * 1440 + minute, promise))
  }

  riders
}

fn Settings.score(self, good: Int, all: Int) -> Score {
  passes = good * 100 >= @pass_percent * all
  Score {
    percent: Percent.units(good * 10_000 / all),
    grade: if passes { "P" } else { "F" },
    passes,
  }
}

fn Settings.score_of(self, riders: [Rider]) -> Score? {
  (on_time, late) = (count_of(riders, "on_time"), count_of(riders, "late"))
  if on_time + late >= @min_graded_minutes { @score(on_time, on_time + late) } else { none }
}

fn expect_card(found: card.Card, members: [Text], street: Street, settings: Settings) {
  curbs = members.map(name => street.curb(name[..1], name[1..]))
  by_journey =
    curbs.map(curb => settings.days().flat_map(day => pooled_riders(curb, settings, day)))
  expect found.journeys.map(one => one.journey.name) == members
  expect found.journeys.map(one => (one.minutes, one.score))
    == by_journey.map(riders => (tally_of(riders), settings.score_of(riders)))

  var days = List<(Text, Tally, Score?)>()
  for day in settings.days() {
    riders = curbs.flat_map(curb => pooled_riders(curb, settings, day))
    if riders.size > 0 {
      days.push((date_text(day), tally_of(riders), settings.score_of(riders)))
    }
  }

  expect found.days.map(day => ("{day.date}", day.minutes, day.score)) == days
  expect found.failed_days().map(day => "{day.date}")
    == days
      .filter(day => day.2?.passes == false)
      .sorted_by(day => F64(day.1.on_time) / F64(day.1.on_time + day.1.late))
      .map(day => day.0)

  all = tally_of(by_journey.flat_map(riders => riders))
  expect found.minutes == all
  expect (found.verdict is none) == by_journey.any(riders => settings.score_of(riders) is none)
  verdict = found.verdict else return
  expect verdict.actual == settings.score(all.on_time, all.on_time + all.late)
  expect verdict.if_cut_short_were_late
    == settings.score(all.on_time, all.on_time + all.late + all.cut_short)
}

test "every card matches following each rider" (street: Street, settings: Settings) {
  (plan, survey) = load(street, settings)
  cards = card.cards(plan, survey)
  expected: List<(Text, List<Text>)> = if settings.lists_corridors {
    listed_corridors
  } else {
    journeys.map(((from, to)) => ("{from}{to}", ["{from}{to}"]))
  }

  expect cards.map(found => found.corridor) == expected.map(listed => listed.0)
  for c, (_, members) in expected { expect_card(cards[c], members, street, settings) }
}

test "the report and every card name each skipped date once, with the earliest first" (
  street: Street,
  settings: Settings,
) {
  (plan, survey) = load(street, settings)
  listed = [0, 1, 2].filter(day => settings.skip().has(day)).map(date_text).join(", ")
  report = text_report.write(assess.study(plan, survey), plan)
  cards = text_report.write_cards(card.cards(plan, survey))
  if listed.is_empty() {
    expect not report.contains("Skipped") and not cards.contains("Skipped")
    return
  }

  expect report.lines()[1] == "Skipped dates: {listed}" and report.lines()[2] == ""
  for printed in cards.split_text("\n\n") {
    expect printed.lines().last() == "  Skipped        {listed}"
  }
}

test "reordering, repeating or splitting periods changes no card" (
  street: Street,
  settings: Settings,
  cut: Length,
) {
  (plan, survey) = load(street, settings)
  (one, other) = (plan.periods[0], plan.periods[1])
  middle = ClockTime { minutes: one.from.minutes + cut % (one.to.minutes - one.from.minutes) }
  var variants: List<List<Period>> = [
    [other, one],
    [one, other, one, other],
    [Period { ..one, days: one.days[..1] }, other, Period { ..one, days: one.days[1..] }],
  ]
  if middle != one.from {
    variants.push([Period { ..one, from: middle }, other, Period { ..one, to: middle }])
  }

  cards = card.cards(plan, survey)
  for periods in variants { expect card.cards(Plan { ..plan, periods }, survey) == cards }
}
