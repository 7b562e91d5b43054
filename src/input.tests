import ./survey { Survey }

const plan_json: [u8] = embed "../example/plan.json"

fn example_plan() -> Text { plan_json.utf8_lossy() }

fn plan_problem(old_text: Str, new_text: Str) -> Text {
  _ = read_plan(example_plan().replace(old_text, new_text)) catch e { return "{e}" }
  "none"
}

fn watch_problem(text: Str) -> Text {
  _ = read_watches(text) catch e { return "{e}" }
  "none"
}

test "a plan is read, with defaults for what it leaves out" {
  (plan, patterns) = read_plan(example_plan())
  expect plan.standard.promise == 10 and plan.standard.scale.pass_percent == 85
  expect plan.standard.bunch_minutes == 2 and plan.standard.worst_gaps == 3
  expect plan.standard.min_graded_minutes == 1
  expect plan.periods.map(period => period.days.size) == [5, 7]
  expect plan.journeys.size == 2 and patterns[1].stops == ["Elm St", "Market"]
}

test "a plan's settings are read as they're written" (
  promise: Promise,
  bunch_minutes: Size,
  worst_gaps: Size,
) {
  settings = `"promise_minutes": `
    + "{promise}"
    + `, "bunch_minutes": `
    + "{bunch_minutes}"
    + `, "worst_gaps": `
    + "{worst_gaps}"
  (plan, _) = read_plan(example_plan().replace(`"promise_minutes": 10`, settings))
  expect plan.standard.promise == promise
  expect plan.standard.bunch_minutes == bunch_minutes and plan.standard.worst_gaps == worst_gaps
}

test "a mistake in a plan is named" {
  expect plan_problem(`"promise_minutes": 10`, `"promise_minutes": 0`)
    == "\"promise_minutes\": must be 1 to 1440"
  expect plan_problem(`"days"`, `"day"`)
    == "\"periods[0]\": line 13: day isn't allowed here. Did you mean days?"
  expect plan_problem(": 95", ": 101") == "\"grades[0].min_percent\": must be 0 to 100"
  expect plan_problem(`"passing_grade": "B"`, `"passing_grade": "E"`)
    == "passing_grade isn't one of the grades"
  expect plan_problem("24:30", "00:30")
    == "\"periods[1]\": must end after it starts, so write 24:30 for half past midnight"
  expect plan_problem("24:30", "47:31") == "\"periods[1]\": can't last more than 24 hours"
  expect plan_problem(`"last": "2027`, `"last": "2026`)
    == "\"dates\": the last date is before the first"
  expect plan_problem(`"last": "2027-01-04`, `"last": "9999-12-31`)
    == "\"dates.last\": is too far in the future"
}

test "stop times are read as a spreadsheet writes them" {
  rows = read_stop_times(
    "\u{FEFF}Trip, Date,Time,Stop,Pattern,Visit,Last_Stop,Note\r\n"
      + "t1, 2027-01-04 ,7:05:30,\"Elm St, north\",14,2,Bridge,full\r\n"
      + ",,,,,,,\r\n"
      + "t2,2027-01-04,25:00,Park,41,, ,\r\n"
  )
  expect rows.map(row => "{row.trip} {row.date} {row.time} {row.stop}")
    == ["t1 2027-01-04 07:05 Elm St, north", "t2 2027-01-04 25:00 Park"]
  expect rows[0].visit == 2 and rows[0].last_stop == "Bridge"
  expect rows[1].visit is none and rows[1].last_stop is none
}

test "only the optional columns may be left out, and none may be misspelled" {
  expect read_stop_times("date,time,stop,trip,pattern\n2027-01-04,7:05,A,t,p\n").size == 1
  expect read_stop_times("date,time,stop,trip,pattern,laststop\n") fails ColumnProblem.unknown(
    "laststop"
  )
  expect read_stop_times("") fails ColumnProblem.missing("date")
}

test "a mistake in a row is named with its line" {
  expect watch_problem("date,stop,from,to\n2027-01-04,A,7am,09:00\n")
    == "from: must be a time such as 07:05, 07:05:30 or 25:10, on line 2"
  expect watch_problem("date,stop,from,to\n\n2027-01-04,A,23:00,01:00\n")
    == "must end after it starts, so write 24:30 for half past midnight, on line 3"
  expect watch_problem("date,stop,from,to\n9999-12-31,A,23:00,25:00\n")
    == "date: is too far in the future, on line 2"
  expect watch_problem("date,stop,from,to\n2027-01-04,A\n")
    == "a row has a different number of cells than the header, on line 2"
}

// A watch in the first minutes of 1970. Its times fall on quarters of a minute, so that watches
// often touch, and may be a second later than that.
type Quarters = Int where 0 <= it <= 20
data Stint { start: Quarters, extra: Quarters, starts_late: Bool }

fn Stint.from(self) -> Int { @start * 15 + Int(@starts_late) }

fn Stint.to(self) -> Int { (@start + @extra + 1) * 15 }

fn time_text(second: Int) -> Text { "00:{(second / 60).zero_pad(2)}:{(second % 60).zero_pad(2)}" }

test "a minute is observed just if somebody was watching in every second of it" (
  stints: List<Stint>,
) {
  rows = stints.map(stint => "1970-01-01,A,{time_text(stint.from())},{time_text(stint.to())}\n")
  watches = read_watches("date,stop,from,to\n{rows.join("")}")
  survey = Survey.new([Pattern { id: "p", route: "1", stops: ["A", "B"] }], [], watches)
  journey = Journey { name: "j", from: "A", to: "B" }
  line = survey.log_for(journey).timeline(journey)
  for minute in 0..12 {
    is_watched = every second in minute * 60..minute * 60 + 60 {
      stints.any(stint => stint.from() <= second < stint.to())
    }

    expect (line.wait_at(minute) is not :unobserved) == is_watched
  }
}

// What a person or a spreadsheet may put in a cell.
table Remark     | written: Str        | breaks_line: Bool {
  empty          | ""                  | false
  quoted_empty   | `""`                | false
  comma          | `"full, late"`      | false
  doubled_quotes | `"""full"", again"` | false
  ditto          | `"`                 | true
  line_feed      | "\"full\nlate\""    | true
  windows_break  | "\"full\r\nlate\""  | true
  old_mac_break  | "\"full\rlate\""    | true
  only_a_break   | "\"\n\""            | true
}

// A blank line, a row of empty cells, or a row with a remark as its note or in place of its stop.
type Line = blank | empty_cells | noted(Remark) | as_stop(Remark)

// Returns the stop of each row that's read, or else why the file was refused.
fn stops_read(is_watches: Bool, text: Str) -> List<Text> {
  (if is_watches {
    read_watches(text).map(watch => watch.stop)
  } else {
    read_stop_times(text).map(row => row.stop)
  }) catch e {
    ["{e}"]
  }
}

fn line_break_on(line: Int) -> List<Text> {
  ["a cell holds a line break, on line {line}. A ditto mark (\") may be the cause"]
}

test "each line is read as a row of its own, or the file is refused at the first that can't be" (
  lines: List<Line>,
  is_watches: Bool,
  is_from_windows: Bool,
) {
  (names, cells, no_cells) = if is_watches {
    ("date,from,to", "2027-01-04,07:00,08:00", ",,")
  } else {
    ("date,time,trip,pattern", "2027-01-04,07:00,t,p", ",,,")
  }

  var written: List<Text> = ["stop,{names},note"], stops = List<Text>(), first_break: Int? = none
  for line in lines {
    number = written.size + 1
    if line is :noted(remark) | :as_stop(remark) and remark.breaks_line {
      first_break = first_break else number
    }

    match line {
      :blank => written.push("")
      :empty_cells => written.push(",{no_cells},")
      :noted(remark) => {
        written.push("s{number},{cells},{remark.written}")
        stops.push("s{number}")
      }
      :as_stop(remark) => {
        written.push("{remark.written},{cells},")
        stops.push(remark.written.trim_prefix(`"`).trim_suffix(`"`).replace(`""`, `"`))
      }
    }
  }

  text = written.join(if is_from_windows { "\r\n" } else { "\n" })
  expect stops_read(is_watches, text)
    == if first_break is some(line) { line_break_on(line) } else { stops }
}

test "a line break is refused in the header, and in a row that's otherwise blank" {
  expect stops_read(true, "\u{FEFF}\"date\n\",stop,from,to\n") == line_break_on(1)
  expect stops_read(true, "\n\ndate,stop,from,to,\"note\n\"\n") == line_break_on(3)
  expect stops_read(true, "date,stop,from,to\n,\"\n\",,\n") == line_break_on(2)
}

test "a quote in the middle of a cell isn't taken for a line break" {
  expect read_watches(
    "date,stop,from,to,note\n2027-01-04,A,07:00,08:00,5\" of snow\n"
  ) fails csv.ParseError { line: 2, kind: :bare_quote }
}
