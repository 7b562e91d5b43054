// Draws buses that crowd into a few minutes, so that they often leave together and come round
// together, and expects nothing that's printed to depend on their names or their rows' order.
import ./assess
import ./card
import ./clock { ClockTime }
import ./grades { Grade, Scale }
import ./minute_sheet
import ./plan { Dates, Period, Plan, Standard }
import ./service { Journey, Pattern }
import ./sketch { day, watch }
import ./survey { Survey }
import ./text_report
import ./trips { StopTime }

type Tiny = Int where 0 <= it <= 2
type Place = Int where 0 <= it <= 9

// It leaves A up to three times, just after midnight on the study's second date.
data Trip {
  start: Tiny,
  laps: [Tiny?; 2],
  is_route_9: Bool,
  is_under_first_date: Bool,
  new_name: Place,
  new_places_in_file: [Place; 3],
}

data Crowd {
  trips: [Trip; 4],
  more: [Trip?; 2],
  from: Tiny,
  bunch_minutes: Tiny,
  skips_first: Bool,
}

fn Trip.rows(self, name: Str) -> List<StopTime> {
  (date, midnight) = if @is_under_first_date { (day(0), 1440) } else { (day(1), 0) }
  laps = @laps.filter_map(lap => lap)
  List.filled_by(laps.size + 1, i => {
    time = ClockTime { minutes: midnight + @start + laps[..i].sum() }
    pattern = if @is_route_9 { "9" } else { "7" }
    StopTime { date, time, stop: "A", trip: name, pattern, visit: i + 1 }
  })
}

// Returns the report, every bunch, the cards and the sheet.
fn Crowd.printed(self, rows: [StopTime]) -> Text {
  scale =
    Scale.new([Grade { name: "P", min_percent: 25 }, Grade { name: "F", min_percent: 0 }], "P")
  (from, to) = (ClockTime { minutes: @from }, ClockTime { minutes: 60 })
  plan = Plan {
    dates: Dates { first: day(0), last: day(1), skip: if @skips_first { [day(0)] } else { [] } },
    periods: [Period { name: "Night", from, to }],
    journeys: [Journey { name: "Out", from: "A", to: "C" }],
    standard: Standard { promise: 5, scale, bunch_minutes: @bunch_minutes, worst_gaps: 9 },
  }

  stops: List<Text> = ["A", "B", "A", "D", "A", "C"]
  patterns = ["7", "9"].map(route => Pattern { id: route, route, stops })
  survey = Survey.new(patterns, rows, [watch(0, 120, date: 1)])

  reports = assess.study(plan, survey)
  bunches = reports[0].periods[0].bunches.map(bunch => {
    bunch.buses.map(bus => "{bus.minute} {bus.route} {bus.run.date}")
  })

  var sheet = List<u8>()
  minute_sheet.write(plan, survey, piece => sheet.extend(piece))
  text_report.write(reports, plan)
    + "{bunches}\n{text_report.write_cards(card.cards(plan, survey))}{sheet.utf8_lossy()}"
}

test "renaming trips or reordering rows changes no report, card or minute" (crowd: Crowd) {
  var rows = List<StopTime>(), renamed = List<(Int, StopTime)>()
  for i, trip in crowd.trips[..] + crowd.more.filter_map(trip => trip) {
    rows += trip.rows("t{i}")
    for call, row in trip.rows("{trip.new_name}-{9 - i}") {
      renamed.push((trip.new_places_in_file[call], row))
    }
  }

  shuffled = renamed.sorted_by(placed => placed.0).map(placed => placed.1)
  expect crowd.printed(shuffled) == crowd.printed(rows)
}
