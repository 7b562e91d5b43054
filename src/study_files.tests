// Writes the three files of a small study on a street with the stops A to D, and runs the real main
// on them. Call `run` inside `on_machine`.
import server/scenarios { CommandResult, run_command, write_file }
import ./main

pub const monday = "2027-01-18"
pub const tuesday = "2027-01-19"
pub const wednesday = "2027-01-20"

// Its JSON is written with single quotes, which are swapped at the end.
pub data Study {
  first: Text = monday,
  last: Text = monday,
  skip: List<Text>? = none,
  periods: List<Text> = [period("AM", "07:00", "08:00")],
  journeys: List<Text> = [journey("Out", "A", "C")],
  passing_grade: Text = "B",
  settings: Text = "",  // More of the plan's fields, each with a comma after it.
  rows: List<Text> = [],
  watches: List<Text> = watched("07:00-08:10"),
}

pub fn period(name: Str, from: Str, to: Str, more: Str = "") -> Text {
  "\{ {more} 'name': '{name}', 'from': '{from}', 'to': '{to}' }"
}

pub fn journey(name: Str, from: Str, to: Str) -> Text {
  "\{ 'name': '{name}', 'from': '{from}', 'to': '{to}' }"
}

// The setting for one corridor, which is called Elm.
pub fn elm_corridor(journeys: Str) -> Text {
  "'corridors': [\{ 'name': 'Elm', 'journeys': {journeys} }],"
}

// One row of the stop times.
pub fn row(
  time: Str,
  stop: Str,
  trip: Str,
  pattern: Str = "out",
  visit: Int? = none,
  last_stop: Str = "",
  date: Str = monday,
) -> Text {
  "{date},{time},{stop},{trip},{pattern},{visit.map(number => "{number}") else ""},{last_stop}"
}

// A trip for each time in a list such as "07:00 07:10", seen at its pattern's first stop. A slash
// joins the calls of one trip on a loop, as in "07:00/07:15".
pub fn buses(times: Str, pattern: Str = "out", date: Str = monday) -> List<Text> {
  stop = if pattern == "back" { "C" } else { "A" }
  var rows = List<Text>()
  for i, calls in times.words().list() {
    for earlier, time in calls.split('/').list() {
      visit: Int? = if pattern == "loop" { earlier + 1 } else { none }
      rows.push(row(time, stop, "{pattern} {i} at {calls}", pattern, visit, date: date))
    }
  }

  rows
}

pub const every_ten = "07:00 07:10 07:20 07:30 07:40 07:50 08:00"

// These are ten minutes apart on average, but come 13 and 7 minutes apart by turns.
pub const uneven_ten = "06:59 07:12 07:19 07:32 07:39 07:52 08:00"

// The trips t0 to t6 leave A every ten minutes, from 07:00 to 08:00.
pub fn regular_buses(date: Str = monday) -> List<Text> {
  times = every_ten.words().list()
  List.filled_by(times.size, i => row(times[i], "A", "t{i}", date: date))
}

// A watch for each item of a list such as "07:00-07:09 07:15-07:24".
pub fn watched(hours: Str, stop: Str = "A", date: Str = monday) -> List<Text> {
  hours.words().map(from_to => "{date},{stop},{from_to.replace("-", ",")}")
}

// A morning on which only grade A passes, so that a few late minutes bring a finding on spacing.
pub fn strict_morning(rows: [Text], hours: Str = "06:30-08:30") -> Study {
  Study { passing_grade: "A", rows, watches: watched(hours) }
}

pub fn Study.plan_json(self) -> Text {
  skip = @skip.map(dates => "'skip': [{dates.map(date => "'{date}'").join(", ")}],") else ""
  text = """
    \{
      {@settings}
      'promise_minutes': 10,
      'grades': [
        \{ 'name': 'A', 'min_percent': 95 },
        \{ 'name': 'B', 'min_percent': 85 },
        \{ 'name': 'C', 'min_percent': 75 },
        \{ 'name': 'D', 'min_percent': 60 },
        \{ 'name': 'F', 'min_percent': 0 }
      ],
      'passing_grade': '{@passing_grade}',
      'dates': \{ {skip} 'first': '{@first}', 'last': '{@last}' },
      'periods': [{@periods.join(", ")}],
      'journeys': [{@journeys.join(", ")}],
      'patterns': [
        \{ 'id': 'out', 'route': '14', 'stops': ['A', 'B', 'C'] },
        \{ 'id': 'back', 'route': '14', 'stops': ['C', 'B', 'A'] },
        \{ 'id': 'short', 'route': '14', 'stops': ['A', 'B'] },
        \{ 'id': 'loop', 'route': '9', 'stops': ['A', 'B', 'A', 'C'] },
        \{ 'id': 'long loop', 'route': '9', 'stops': ['A', 'B', 'C', 'A', 'D'] }
      ]
    }
    """
  text.replace("'", "\"")
}

pub fn Study.stop_times_csv(self) -> Text {
  "date,time,stop,trip,pattern,visit,last_stop\n{@rows.join("\n")}"
}

// The files are called plan, times and watches.
pub fn Study.write(self) {
  write_file("plan", @plan_json())
  write_file("times", @stop_times_csv())
  write_file("watches", "date,stop,from,to\n{@watches.join("\n")}")
}

pub fn Study.run(self, options: Str = "") -> CommandResult {
  @write()
  run_command("plan times watches {options}".trim())
}

pub fn Study.report(self) -> Text { @run().stdout }

pub fn Study.expect_cards(self, text: Str) {
  expect @run("--cards") == CommandResult { stdout: "{text}\n" }
}

pub fn on_machine(scene: fn()) { scenarios.run(main.main, autostart: false, scene) }

pub fn refusal(message: Str) -> CommandResult {
  CommandResult { exit_code: 1, stderr: "busgrade: {message}\n" }
}

pub fn warning(count: Int, earliest: Str, latest: Str) -> Text {
  "busgrade: warning: stop times dated outside the study: "
    + "{count} (earliest {earliest}, latest {latest})\n"
}

// The report's line on the default period, if every rider was on time.
pub const perfect = "  AM: grade A, 100.00% on time. Passes as it ran.\n"

// Returns the first period's finding and its evenly spaced figure, as they're printed.
pub fn finding(report: Str) -> Text {
  lines = report.lines()
  "{lines[4].cut_text("on time. ").1 else ""} {lines[5].trim().trim_prefix("Evenly spaced  ")}"
}
