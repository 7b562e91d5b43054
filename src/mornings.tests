// Mornings whose finding on even spacing was worked out by hand, from the files to the report.
import ./assess
import ./input
import ./survey { Survey }
import ./text_report

const plan_json = """
  \{
    "promise_minutes": 10,
    "grades": [
      \{ "name": "A", "min_percent": 95 },
      \{ "name": "B", "min_percent": 85 },
      \{ "name": "C", "min_percent": 75 },
      \{ "name": "D", "min_percent": 60 },
      \{ "name": "F", "min_percent": 0 }
    ],
    "passing_grade": "A",
    "dates": \{ "first": "2027-01-04", "last": "LAST" },
    "periods": [\{ "name": "Morning", "from": "07:00", "to": "08:00" }],
    "journeys": [\{ "name": "To work", "from": "Home", "to": "Work" }],
    "patterns": [
      \{ "id": "full", "route": "1", "stops": ["Home", "Shops", "Work"] },
      \{ "id": "short", "route": "1", "stops": ["Home", "Shops"] },
      \{ "id": "loop", "route": "2", "stops": ["Home", "Shops", "Home", "Work"] }
    ]
  }
  """

// Each field lists its times with spaces between them. A loop's two calls are joined by a slash.
data Morning {
  buses: Text = "",
  turn_backs: Text = "",
  loops: Text = "",
  watches: Text = "06:30,08:30",
}

// Returns the report on 07:00 to 08:00 of one date after another.
fn report_on(mornings: [Morning]) -> Text {
  var times = "date,time,stop,trip,pattern,visit\n", watches = "date,stop,from,to\n", date = ""
  for day, morning in mornings {
    date = "2027-01-{(4 + day).zero_pad(2)}"
    for (pattern, buses) in [("full", morning.buses), ("short", morning.turn_backs)] {
      for i, time in buses.words().list() {
        times += "{date},{time},Home,{pattern}{i},{pattern},\n"
      }
    }

    for i, calls in morning.loops.words().list() {
      for earlier, time in calls.split('/').list() {
        times += "{date},{time},Home,loop{i},loop,{earlier + 1}\n"
      }
    }

    for watch in morning.watches.words() { watches += "{date},Home,{watch}\n" }
  }

  (plan, patterns) = input.read_plan(plan_json.replace("LAST", date))
  survey = Survey.new(patterns, input.read_stop_times(times), input.read_watches(watches))
  text_report.write(assess.study(plan, survey), plan.standard.promise, plan.dates.skipped())
}

// Returns the finding and the evenly spaced figure, as they're printed.
fn finding(report: Str) -> Text {
  lines = report.lines()
  "{lines[4].cut_text("on time. ").1 else ""} {lines[5].trim().trim_prefix("Evenly spaced  ")}"
}

const ten_minute_service = "06:59 07:12 07:19 07:32 07:39 07:52 08:00"

test "a ten-minute service that would pass if its middle buses moved is said to" {
  watches = each("06:30,08:30", "07:00,08:00")
  report = report_on([Morning { buses: ten_minute_service, watches }])
  expect report.contains("51 on time, 9 late; left out: 0 unobserved, 0 cut short")
  expect finding(report) == "Even spacing alone would pass. grade A, 98.33% on time"

  moved = report_on([Morning { buses: "06:59 07:09 07:19 07:29 07:39 07:49 08:00", watches }])
  expect moved.contains("Morning: grade A, 98.33% on time. Passes as it ran.")
}

test "a twelve-minute service doesn't pass by stranding earlier riders" {
  report = report_on([Morning { buses: "06:48 07:00 07:12 07:24 07:36 07:48 07:57 08:12" }])
  expect report.contains("50 on time, 10 late; left out: 0 unobserved, 0 cut short")
  expect finding(report) == "Even spacing alone would not pass. grade B, 85.00% on time"
}

test "a bus that left after the watch had ended spares nothing" {
  report = report_on([Morning { buses: ten_minute_service, watches: "07:00,07:59" }])
  expect report.contains("44 on time, 9 late; left out: 1 unobserved, 6 cut short")
  expect finding(report) == "Even spacing alone would not pass. grade B, 94.33% on time"
}

test "a first bus that's close behind the one before the period can leave later" {
  report = report_on([Morning { buses: "06:59 07:00 07:19 07:29 07:39 07:49 07:59" }])
  expect report.contains("51 on time, 9 late; left out: 0 unobserved, 0 cut short")
  expect finding(report) == "Even spacing alone would pass. grade A, 100.00% on time"
}

test "buses together each spare the whole promise, and one that turns back spares nothing" {
  buses = "07:00 07:00 07:00 07:00 07:00"
  report = report_on([Morning { buses, turn_backs: "07:01", watches: "07:00,08:00" }])
  expect report.contains("1 on time, 50 late; left out: 0 unobserved, 9 cut short")
  expect finding(report) == "Even spacing alone would not pass. grade C, 80.39% on time"
}

test "two buses with a break in the watch between them spare nothing" {
  buses = "07:00 07:04 07:06 07:14 07:40 08:00"
  report = report_on([Morning { buses, watches: "07:00,07:05 07:06,08:30" }])
  expect report.contains("33 on time, 26 late; left out: 1 unobserved, 0 cut short")
  expect finding(report) == "Even spacing alone would not pass. grade D, 69.49% on time"
}

test "spare minutes that are left over go to no other day" {
  frequent = "07:00 07:05 07:10 07:15 07:20 07:25 07:30 07:35 07:40 07:45 07:50 07:55 08:00"
  report = report_on([Morning { buses: frequent }, Morning { buses: "07:00 07:30 08:00" }])
  expect report.contains("80 on time, 40 late; left out: 0 unobserved, 0 cut short")
  expect finding(report) == "Even spacing alone would not pass. grade D, 66.66% on time"
}

test "a bus that passes the stop twice isn't bunched with itself, and spares nothing" {
  loops = "06:40/06:42 07:00/07:02 07:20/07:22 07:40/07:42 08:00/08:02"
  report = report_on([Morning { loops }])
  expect report.contains("36 on time, 24 late; left out: 0 unobserved, 0 cut short")
  expect finding(report)
    == "Even spacing alone might not pass. grade D, 60.00% on time, an estimate on a loop"
  expect not report.contains("Bunches")
}

test "two buses that loop together spare only what parting them would gain" {
  report = report_on([Morning { loops: "06:50/06:53 07:20/07:23 07:21/07:24 08:10/08:13" }])
  expect report.contains("14 on time, 46 late; left out: 0 unobserved, 0 cut short")
  expect finding(report)
    == "Even spacing alone might not pass. grade F, 43.33% on time, an estimate on a loop"
  expect report.contains("07:20 to 07:21, routes 2 + 2\n")
  expect report.contains("07:23 to 07:24, routes 2 + 2\n")

  parted = report_on([Morning { loops: "06:50/06:53 07:20/07:23 07:40/07:43 08:10/08:13" }])
  expect parted.contains("Morning: grade F, 43.33% on time.")
}

test "a passing period is an estimate too, even if the bus's other call is outside it" {
  loops = each("06:40/07:00", "07:59/08:20")
  report = report_on([Morning { buses: "07:09 07:19 07:29 07:39 07:49 07:59", loops }])
  expect finding(report) == "Passes as it ran. grade A, 100.00% on time, an estimate on a loop"
}

test "a looping bus makes an estimate, even on a day that nobody watched" {
  report = report_on([
    Morning { buses: ten_minute_service },
    Morning { loops: "07:10/07:25", watches: "" },
  ])
  expect finding(report)
    == "Even spacing alone might pass. grade A, 98.33% on time, an estimate on a loop"
}

test "a loop that was recorded once, or only on either side of the period, makes no estimate" {
  loops = each("07:12", "06:40/08:00")
  report = report_on([Morning { buses: ten_minute_service, loops }])
  expect finding(report).starts_with("Even spacing alone would pass.")
  expect not report.contains("estimate")
}

test "a bus that left in a break of some seconds between two watches makes nobody late" {
  // The 07:30 bus left at 07:30:30, so it wasn't recorded.
  buses = "07:00 07:10 07:20 07:40 07:50 08:00"
  report = report_on([Morning { buses, watches: "07:00,07:30:05 07:30:55,08:05" }])
  expect report.contains("50 on time, 0 late; left out: 1 unobserved, 9 cut short")
}

test "a minute in which the watch began late isn't graded" {
  report = report_on([Morning { buses: "07:10 07:20", watches: "07:00:50,07:21" }])
  expect report.contains("20 on time, 0 late; left out: 40 unobserved, 0 cut short")
}

test "observers who hand over in the middle of a minute leave no break" {
  buses = "07:00 07:10 07:20 07:30 07:40 07:50 08:00"
  report = report_on([Morning { buses, watches: "07:00,07:25:20 07:25:20,08:05" }])
  expect report.contains("60 on time, 0 late; left out: 0 unobserved, 0 cut short")
}
