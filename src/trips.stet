// Matches the rows that observers wrote for one trip to the stops of its pattern.
import csv
import ./clock { ClockTime, ServiceDate }
import ./service { Departure }
import ./timeline { Bus, Run }
import ./trip_names { run_hours }

// A bus that was seen to leave a stop. `date` and `trip` together name one run of one bus.
pub data StopTime {
  date: ServiceDate,
  time: ClockTime,
  stop: Text,
  trip: Text,
  pattern: Text,
  visit: Int? = none,       // Which call this was, from 1, if the pattern has the stop twice.
  last_stop: Text? = none,  // Where the trip turned back early. One of its rows is enough.
}

pub StopTime is csv.Csv

pub spec fn is_same_trip(a: StopTime, b: StopTime) -> Bool { a.date == b.date and a.trip == b.trip }

// Observers' clocks differ, so a trip may seem to run backwards by this many minutes.
const forgiven_minutes = 2

// Where and when a bus left, as it was written.
pub data Sighting { stop: Text, time: ClockTime }

// Each of these leaves it unclear where or when the bus went, and a guess could change a grade.
pub type TripProblem =
  | no_name
  | unknown_pattern(Text)
  | two_patterns
  | two_dates(ServiceDate)
  | stop_not_on_pattern(Text)
  | visit_needed(Text)
  | no_such_visit(Text)
  | two_times(Text)
  | two_last_stops
  | last_stop_not_ahead(Text)
  | backwards(earlier_call: Sighting, later_call: Sighting)
  | two_spellings(Text)
  | long_break(from: ClockTime, to: ClockTime)

pub TripProblem is Shown {
  fn text(self) -> Text {
    match self {
      :no_name => "a trip needs a name, to tell it from the other buses"
      :unknown_pattern(id) => "there's no pattern \"{id}\""
      :two_patterns => "its rows name different patterns"
      :two_dates(other) => "that name is also under {other}, less than {run_hours} hours away. "
        + "Give a run one date, as in 24:05, or give each run its own name"
      :stop_not_on_pattern(stop) => "\"{stop}\" isn't on its pattern"
      :visit_needed(stop) => "its pattern calls at \"{stop}\" more than once, so give the visit"
      :no_such_visit(stop) => "its pattern has no such visit to \"{stop}\""
      :two_times(stop) => "it leaves \"{stop}\" at two different times"
      :two_last_stops => "its rows name different last stops"
      :last_stop_not_ahead(stop) => "it was seen beyond its last stop, \"{stop}\""
      :backwards(earlier, later) =>
        "it runs backwards. It leaves \"{later.stop}\" at {later.time}, "
          + "but its pattern has that after \"{earlier.stop}\" at {earlier.time}"
      :two_spellings(other) => "\"{other}\" is under that date too, and differs only in capitals. "
        + "Spell a run's name one way, or give each run its own name"
      :long_break(from, to) => "it has no row between {from} and {to}, which is {run_hours} hours "
        + "or more. Give each run its own name, or add a row in between"
    }
  }
}

// Whether the row records the call at `stops[position]`.
pub spec fn StopTime.is_call_at(self, stops: [Text], position: Int) -> Bool {
  if not (0 <= position < stops.size and stops[position] == @stop) { return false }

  visit = @visit else return stops.count(stop => stop == @stop) == 1
  stops[..position].count(stop => stop == @stop) == visit - 1
}

// Whether a row of the trip names this stop as its last, and nobody saw the bus beyond it.
pub spec fn turns_back_at(trip: [StopTime], stops: [Text], position: Int) -> Bool {
  0 <= position < stops.size
    and trip.any(row => row.last_stop == stops[position])
    and every row in trip {
      every later in position + 1..stops.size { not row.is_call_at(stops, later) }
    }
}

// Whether the bus got as far as `stops[position]`.
pub spec fn reaches(trip: [StopTime], stops: [Text], position: Int) -> Bool {
  position < stops.size and every earlier in 0..position { not turns_back_at(trip, stops, earlier) }
}

// Whether the rows of a trip fit its stops and each other.
pub spec fn fits(trip: [StopTime], stops: [Text]) -> Bool {
  is_placed(trip, stops)
    and has_one_end(trip, stops)
    and has_one_time_per_call(trip, stops)
    and runs_forwards(trip, stops)
}

spec fn is_placed(trip: [StopTime], stops: [Text]) -> Bool {
  every row in trip {
    any position in 0..stops.size { row.is_call_at(stops, position) }
  }
}

spec fn has_one_end(trip: [StopTime], stops: [Text]) -> Bool {
  every row in trip {
    if row.last_stop is some(last_stop) {
      trip.all(other => other.last_stop is none or other.last_stop == last_stop)
        and any position in 0..stops.size { turns_back_at(trip, stops, position) }
    }
  }
}

spec fn has_one_time_per_call(trip: [StopTime], stops: [Text]) -> Bool {
  every row in trip {
    every other in trip {
      every position in 0..stops.size {
        if row.is_call_at(stops, position) and other.is_call_at(stops, position) {
          clock.at(row.date, row.time) == clock.at(other.date, other.time)
        }
      }
    }
  }
}

// Whether no call was left more than two minutes before any earlier call of the pattern.
spec fn runs_forwards(trip: [StopTime], stops: [Text]) -> Bool {
  every row in trip {
    every other in trip {
      if comes_before(row, other, stops) {
        clock.at(row.date, row.time) <= clock.at(other.date, other.time) + 2
      }
    }
  }
}

spec fn comes_before(row: StopTime, other: StopTime, stops: [Text]) -> Bool {
  any position in 0..stops.size {
    row.is_call_at(stops, position)
      and any later in position + 1..stops.size { other.is_call_at(stops, later) }
  }
}

pub spec fn StopTime.records(self, departure: Departure) -> Bool {
  @is_call_at(departure.stops, departure.position)
    and departure.bus.minute == clock.at(@date, @time)
}

spec fn StopTime.names(self, run: Run) -> Bool { @date == run.date and @trip == run.trip }

// Returns one departure for each call that was seen, even if several observers recorded it.
pub fn departures(rows: [StopTime], route: Str, stops: Frozen<List<Text>>) -> List<Departure> {
  claim succeeds == fits(rows, stops)
  claim if succeeds {
    every row in rows { result.any(departure => row.records(departure)) }
  }

  claim if succeeds {
    every departure in result {
      departure.stops == stops
        and departure.bus.route == route
        and rows.any(row => row.records(departure) and row.names(departure.bus.run))
        and every position: Int {
          reaches(rows, stops, position) == (position <= departure.last_position)
        }
    }
  }

  // No call becomes two buses.
  claim if succeeds {
    every j in 0..result.size {
      every i in 0..j { result[i].position != result[j].position }
    }
  }

  var seen = List<Departure>()
  last_position = find_last_position(rows, stops)
  for at, row in rows {
    invariant every done in rows[..at] { seen.any(departure => done.records(departure)) }
    invariant every departure in seen {
      departure.stops == stops
        and departure.bus.route == route
        and departure.last_position == last_position
        and rows[..at].any(done => done.records(departure) and done.names(departure.bus.run))
    }

    invariant every j in 0..seen.size {
      every i in 0..j { seen[i].position != seen[j].position }
    }

    position = find_position(row, stops)
    minute = clock.at(row.date, row.time)
    if seen.first_where(earlier => earlier.position == position) is some(earlier) {
      if earlier.bus.minute != minute { fail TripProblem.two_times(row.stop) }
      continue
    }

    bus = Bus { minute, route, run: Run { date: row.date, trip: row.trip } }
    seen.push(Departure { bus, stops, position, last_position })
  }

  check_order(seen)
  seen
}

// Every two calls are compared, since steps that are each forgiven can add up.
fn check_order(calls: [Departure]) {
  for earlier in calls {
    clash = calls.first_where(later => {
      earlier.position < later.position and earlier.bus.minute - later.bus.minute > forgiven_minutes
    })

    if clash is some(later) {
      fail TripProblem.backwards(sighting(earlier), sighting(later))
    }
  }
}

fn sighting(call: Departure) -> Sighting {
  midnight = clock.at(call.bus.run.date, ClockTime { minutes: 0 })
  Sighting {
    stop: call.stops[call.position],
    time: ClockTime { minutes: call.bus.minute - midnight },
  }
}

fn find_position(row: StopTime, stops: [Text]) -> Size {
  claim if succeeds { row.is_call_at(stops, result) }
  claim every position in 0..stops.size {
    if row.is_call_at(stops, position) { succeeds and result == position }
  }

  var visits = List<Size>()
  for position, stop in stops {
    invariant visits.size == stops[..position].count(other => other == row.stop)
    invariant every i, found in visits {
      found < position
        and stops[found] == row.stop
        and stops[..found].count(other => other == row.stop) == i
    }

    if stop == row.stop { visits.push(position) }
  }

  if visits.is_empty() { fail TripProblem.stop_not_on_pattern(row.stop) }
  if row.visit is none and visits.size > 1 { fail TripProblem.visit_needed(row.stop) }
  visit = row.visit else 1
  if not (1 <= visit <= visits.size) { fail TripProblem.no_such_visit(row.stop) }
  visits[visit - 1]
}

// If a loop passes the last stop twice, this takes the earliest visit that fits the sightings, so
// that the bus isn't credited with stops that it may not have reached.
fn find_last_position(rows: [StopTime], stops: [Text]) -> Int {
  claim if succeeds { has_one_end(rows, stops) }
  claim if is_placed(rows, stops) and has_one_end(rows, stops) { succeeds }
  claim if succeeds {
    every position: Int { reaches(rows, stops, position) == (position <= result) }
  }

  named = rows.filter_map(row => row.last_stop)
  last_stop = named.first() else return stops.size - 1
  if named.any(other => other != last_stop) { fail TripProblem.two_last_stops }
  if not stops.has(last_stop) { fail TripProblem.stop_not_on_pattern(last_stop) }

  var furthest = 0
  for at, row in rows {
    invariant furthest == 0 or rows[..at].any(done => done.is_call_at(stops, furthest))
    invariant every done in rows[..at] {
      every later in furthest + 1..stops.size { not done.is_call_at(stops, later) }
    }

    furthest = max(furthest, find_position(row, stops))
  }

  ahead = stops[furthest..].find(last_stop) else fail TripProblem.last_stop_not_ahead(last_stop)
  furthest + ahead
}
