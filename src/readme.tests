// README.md's example of using the library, as it's written there. Importing busgrade by its name
// shows only what another project would see.
import busgrade { Survey }
import time

fn grades_of(plan_json: Str, stop_times_csv: Str, watches_csv: Str) -> List<Text> {
  (plan, patterns) = busgrade.read_plan(plan_json)
  stop_times = busgrade.read_stop_times(stop_times_csv)
  survey = Survey.new(patterns, stop_times, busgrade.read_watches(watches_csv))
  periods = busgrade.study(plan, survey).flat_map(journey => journey.periods)
  periods.map(period => period.verdict?.actual.grade else "none")
}

const plan_file: [u8] = embed "../example/plan.json"
const stop_times_file: [u8] = embed "../example/stop_times.csv"
const watches_file: [u8] = embed "../example/watches.csv"

test "the library grades the example" {
  expect grades_of(plan_file.utf8_lossy(), stop_times_file.utf8_lossy(), watches_file.utf8_lossy())
    == ["A", "D", "F", "F"]
}

test "the library gives one rider's wait" {
  (plan, patterns) = busgrade.read_plan(plan_file.utf8_lossy())
  stop_times = busgrade.read_stop_times(stop_times_file.utf8_lossy())
  survey = Survey.new(patterns, stop_times, busgrade.read_watches(watches_file.utf8_lossy()))
  (journey, date, clock_time) =
    (plan.journeys[1], plan.dates.first, busgrade.ClockTime { minutes: 422 })
  expect survey.log_for(journey).timeline(journey).wait_at(busgrade.at(date, clock_time))
    == :exactly(26)
}

fn example_with(rows: Str) -> List<Text> {
  grades_of(plan_file.utf8_lossy(), stop_times_file.utf8_lossy() + rows, watches_file.utf8_lossy())
}

test "the library refuses a trip that runs backwards, and a ditto mark" {
  expect example_with("2027-01-04,06:57,Market,1401,14,,\n") fails busgrade.SurveyProblem.trip(
    _,
    "1401",
    :backwards(_, _),
  )
  expect example_with("2027-01-04,07:05,Market,1401,14,,\"\n") fails busgrade.LineBreakProblem {
    line: 15,
  }
}

test "the library gives the example's card, with every journey's and day's counts" {
  (plan, patterns) = busgrade.read_plan(plan_file.utf8_lossy())
  stop_times = busgrade.read_stop_times(stop_times_file.utf8_lossy())
  survey = Survey.new(patterns, stop_times, busgrade.read_watches(watches_file.utf8_lossy()))
  card = busgrade.cards(plan, survey)[0]
  expect card.minutes == busgrade.Tally { on_time: 129, late: 63, cut_short: 18, unobserved: 30 }
  expect card.journeys.map(journey => journey.minutes.on_time) == [83, 46]
  expect card.days.map(day => day.minutes) == [card.minutes] and card.failed_days() == card.days

  // A plan that's built by hand is checked too, but only the cards use its corridors.
  unclear = busgrade.Plan { ..plan, corridors: [busgrade.Corridor { name: "Oak", journeys: [] }] }
  expect busgrade.cards(unclear, survey) fails busgrade.CorridorProblem.no_journeys("Oak")
  expect busgrade.study(unclear, survey)
    == busgrade.study(busgrade.Plan { ..plan, corridors: [] }, survey)
}

test "a caller of the library can skip a date, but only one of the study's" {
  (plan, patterns) = busgrade.read_plan(plan_file.utf8_lossy())
  stop_times = busgrade.read_stop_times(stop_times_file.utf8_lossy())
  survey = Survey.new(patterns, stop_times, busgrade.read_watches(watches_file.utf8_lossy()))
  (monday, tuesday) = (plan.dates.first, time.Date.of(2027, 1, 5) else panic("not a date"))

  dates = busgrade.Dates { first: monday, last: tuesday, skip: [tuesday] }
  expect busgrade.study(busgrade.Plan { ..plan, dates }, survey) == busgrade.study(plan, survey)
  expect busgrade.cards(busgrade.Plan { ..plan, dates }, survey)
    == [busgrade.Card { ..busgrade.cards(plan, survey)[0], skipped: [tuesday] }]

  slip = busgrade.Plan { ..plan, dates: busgrade.Dates { ..dates, last: monday } }
  expect busgrade.study(slip, survey) fails busgrade.SkipProblem { date: time.Date { day: 5, .. } }
  expect busgrade.cards(slip, survey) fails busgrade.SkipProblem { date: time.Date { day: 5, .. } }
}

test "a caller of the library can count the rows that are dated outside the study" {
  (plan, _) = busgrade.read_plan(plan_file.utf8_lossy())
  text = stop_times_file.utf8_lossy()
  expect busgrade.outside_study(plan, busgrade.read_stop_times(text)) is none

  stop_times = busgrade.read_stop_times(text.replace("2027-01-04,07:", "2026-01-04,07:"))
  found: busgrade.Strays = busgrade.outside_study(plan, stop_times) else panic("none were found")
  expect found.count == 9 and "{found.earliest} {found.latest}" == "2026-01-04 2026-01-04"
}
