// Matches the rows that observers wrote for one trip to the stops of its pattern.
import csv
import ./clock { ClockTime, ServiceDate }
import ./service { Departure }
import ./timeline { Bus }

// A bus that was seen to leave a stop. `date` and `trip` together name one run of one bus.
pub data StopTime {
  date: ServiceDate,
  time: ClockTime,
  stop: Text,
  trip: Text,
  pattern: Text,
  visit: Int? = none,       // Which call this was, from 1, if the pattern has the stop twice.
  last_stop: Text? = none,  // Where the trip turned back early. One of its rows is enough.
}

pub StopTime is csv.Csv

// Each of these leaves it unclear where or when the bus went, and a guess could change a grade.
pub type TripProblem =
  | no_name
  | unknown_pattern(Text)
  | two_patterns
  | stop_not_on_pattern(Text)
  | visit_needed(Text)
  | no_such_visit(Text)
  | two_times(Text)
  | two_last_stops
  | last_stop_not_ahead(Text)

pub TripProblem is Shown {
  fn text(self) -> Text {
    match self {
      :no_name => "a trip needs a name, to tell it from the other buses"
      :unknown_pattern(id) => "there's no pattern \"{id}\""
      :two_patterns => "its rows name different patterns"
      :stop_not_on_pattern(stop) => "\"{stop}\" isn't on its pattern"
      :visit_needed(stop) => "its pattern calls at \"{stop}\" more than once, so give the visit"
      :no_such_visit(stop) => "its pattern has no such visit to \"{stop}\""
      :two_times(stop) => "it leaves \"{stop}\" at two different times"
      :two_last_stops => "its rows name different last stops"
      :last_stop_not_ahead(stop) => "it was seen beyond its last stop, \"{stop}\""
    }
  }
}

// Returns one departure for each call that was seen, even if several observers recorded it.
pub fn departures(rows: [StopTime], route: Str, stops: Frozen<List<Text>>) -> List<Departure> {
  var seen = List<Departure>()
  last_position = find_last_position(rows, stops)
  for row in rows {
    position = find_position(row, stops)
    minute = clock.at(row.date, row.time)
    if seen.first_where(earlier => earlier.position == position) is some(earlier) {
      if earlier.bus.minute != minute { fail TripProblem.two_times(row.stop) }
      continue
    }

    bus = Bus { minute, route, trip: row.trip }
    seen.push(Departure { bus, stops, position, last_position })
  }

  seen
}

fn find_position(row: StopTime, stops: [Text]) -> Size {
  var visits = List<Size>()
  for position, stop in stops {
    if stop == row.stop { visits.push(position) }
  }

  if visits.is_empty() { fail TripProblem.stop_not_on_pattern(row.stop) }
  if row.visit is none and visits.size > 1 { fail TripProblem.visit_needed(row.stop) }
  visit = row.visit else 1
  if not (1 <= visit <= visits.size) { fail TripProblem.no_such_visit(row.stop) }
  visits[visit - 1]
}

// If a loop passes the last stop twice, this takes the earliest visit that fits the sightings, so
// that the bus isn't credited with stops that it may not have reached.
fn find_last_position(rows: [StopTime], stops: [Text]) -> Int {
  named = rows.filter_map(row => row.last_stop)
  last_stop = named.first() else return stops.size - 1
  if named.any(other => other != last_stop) { fail TripProblem.two_last_stops }
  if not stops.has(last_stop) { fail TripProblem.stop_not_on_pattern(last_stop) }

  var furthest = 0
  for row in rows { furthest = max(furthest, find_position(row, stops)) }
  ahead = stops[furthest..].find(last_stop) else fail TripProblem.last_stop_not_ahead(last_stop)
  furthest + ahead
}
