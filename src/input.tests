import ./survey { Survey }

const plan_json: [u8] = embed "../example/plan.json"

fn example_plan() -> Text { plan_json.utf8_lossy() }

fn plan_problem(old_text: Str, new_text: Str) -> Text {
  _ = read_plan(example_plan().replace(old_text, new_text)) catch e { return "{e}" }
  "none"
}

fn watch_problem(text: Str) -> Text {
  _ = read_watches(text) catch e { return "{e}" }
  "none"
}

test "a plan is read, with defaults for what it leaves out" {
  (plan, patterns) = read_plan(example_plan())
  expect plan.standard.promise == 10 and plan.standard.scale.pass_percent == 85
  expect plan.standard.bunch_minutes == 2 and plan.standard.worst_gaps == 3
  expect plan.periods.map(period => period.days.size) == [5, 7]
  expect plan.journeys.size == 2 and patterns[1].stops == ["Elm St", "Market"]
}

test "a plan's settings are read as they're written" (
  promise: Promise,
  bunch_minutes: Size,
  worst_gaps: Size,
) {
  settings = `"promise_minutes": `
    + "{promise}"
    + `, "bunch_minutes": `
    + "{bunch_minutes}"
    + `, "worst_gaps": `
    + "{worst_gaps}"
  (plan, _) = read_plan(example_plan().replace(`"promise_minutes": 10`, settings))
  expect plan.standard.promise == promise
  expect plan.standard.bunch_minutes == bunch_minutes and plan.standard.worst_gaps == worst_gaps
}

test "a mistake in a plan is named" {
  expect plan_problem(`"promise_minutes": 10`, `"promise_minutes": 0`)
    == "\"promise_minutes\": must be 1 to 1440"
  expect plan_problem(`"days"`, `"day"`)
    == "\"periods[0]\": line 13: day isn't allowed here. Did you mean days?"
  expect plan_problem(": 95", ": 101") == "\"grades[0].min_percent\": must be 0 to 100"
  expect plan_problem(`"passing_grade": "B"`, `"passing_grade": "E"`)
    == "passing_grade isn't one of the grades"
  expect plan_problem("24:30", "00:30")
    == "\"periods[1]\": must end after it starts, so write 24:30 for half past midnight"
  expect plan_problem("24:30", "47:31") == "\"periods[1]\": can't last more than 24 hours"
  expect plan_problem(`"last": "2027`, `"last": "2026`)
    == "\"dates\": the last date is before the first"
  expect plan_problem(`"last": "2027-01-04`, `"last": "9999-12-31`)
    == "\"dates.last\": is too far in the future"
}

test "stop times are read as a spreadsheet writes them" {
  rows = read_stop_times(
    "\u{FEFF}Trip, Date,Time,Stop,Pattern,Visit,Last_Stop,Note\r\n"
      + "t1, 2027-01-04 ,7:05:30,\"Elm St, north\",14,2,Bridge,full\r\n"
      + ",,,,,,,\r\n"
      + "t2,2027-01-04,25:00,Park,41,, ,\r\n"
  )
  expect rows.map(row => "{row.trip} {row.date} {row.time} {row.stop}")
    == ["t1 2027-01-04 07:05 Elm St, north", "t2 2027-01-04 25:00 Park"]
  expect rows[0].visit == 2 and rows[0].last_stop == "Bridge"
  expect rows[1].visit is none and rows[1].last_stop is none
}

test "only the optional columns may be left out, and none may be misspelled" {
  expect read_stop_times("date,time,stop,trip,pattern\n2027-01-04,7:05,A,t,p\n").size == 1
  expect read_stop_times("date,time,stop,trip,pattern,laststop\n") fails ColumnProblem.unknown(
    "laststop"
  )
  expect read_stop_times("") fails ColumnProblem.missing("date")
}

test "a mistake in a row is named with its line" {
  expect watch_problem("date,stop,from,to\n2027-01-04,A,7am,09:00\n")
    == "from: must be a time such as 07:05, 07:05:30 or 25:10, on line 2"
  expect watch_problem("date,stop,from,to\n\n2027-01-04,A,23:00,01:00\n")
    == "must end after it starts, so write 24:30 for half past midnight, on line 3"
  expect watch_problem("date,stop,from,to\n9999-12-31,A,23:00,25:00\n")
    == "date: is too far in the future, on line 2"
  expect watch_problem("date,stop,from,to\n2027-01-04,A\n")
    == "a row has a different number of cells than the header, on line 2"
}

// A watch in the first minutes of 1970. Its times fall on quarters of a minute, so that watches
// often touch, and may be a second later than that.
type Quarters = Int where 0 <= it <= 20
data Stint { start: Quarters, extra: Quarters, starts_late: Bool }

fn Stint.from(self) -> Int { @start * 15 + Int(@starts_late) }

fn Stint.to(self) -> Int { (@start + @extra + 1) * 15 }

fn time_text(second: Int) -> Text { "00:{(second / 60).zero_pad(2)}:{(second % 60).zero_pad(2)}" }

test "a minute is observed just if somebody was watching in every second of it" (
  stints: List<Stint>,
) {
  rows = stints.map(stint => "1970-01-01,A,{time_text(stint.from())},{time_text(stint.to())}\n")
  watches = read_watches("date,stop,from,to\n{rows.join("")}")
  survey = Survey.new([Pattern { id: "p", route: "1", stops: ["A", "B"] }], [], watches)
  journey = Journey { name: "j", from: "A", to: "B" }
  line = survey.log_for(journey).timeline(journey)
  for minute in 0..12 {
    is_watched = every second in minute * 60..minute * 60 + 60 {
      stints.any(stint => stint.from() <= second < stint.to())
    }

    expect (line.wait_at(minute) is not :unobserved) == is_watched
  }
}
