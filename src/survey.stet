// The group's observations, checked against the route patterns and filed by stop.
part proofs/survey

import csv
import ./clock { ExactTime, ServiceDate, Stretch }
import ./service { Departure, Journey, Pattern, StopLog }
import ./trip_names { has_one_date_per_run, has_one_spelling_per_run, is_followed_soon }
import ./trips { StopTime, TripProblem, fits, is_same_trip, reaches }
import ./watching { includes }

// A time in which every bus at a stop was recorded. `to` is the first second that wasn't watched.
pub data Watch { date: ServiceDate, stop: Text, from: ExactTime, to: ExactTime }
  where from.seconds < to.seconds, "must end after it starts, so write 24:30 for half past midnight"

pub Watch is csv.Csv

pub type Survey {
  pub readonly patterns: List<Pattern>,
  logs: Map<Text, StopLog>,
  checked_journeys: Set<Journey>,  // `log_for` needn't search the patterns for these again.
}
  claim every pattern in @patterns { pattern.stops.all(stop => @logs.has(stop)) }
  claim every journey in @checked_journeys { @patterns.any(pattern => pattern.links(journey)) }

pub type SurveyProblem =
  | repeated_pattern(Text)
  | unknown_watched_stop(Text)
  | trip(date: ServiceDate, name: Text, problem: TripProblem)
  | unlinked_journey(Journey)

pub SurveyProblem is Shown {
  fn text(self) -> Text {
    match self {
      :repeated_pattern(id) => "two patterns have the id \"{id}\""
      :unknown_watched_stop(stop) => "\"{stop}\" was watched, but it isn't on any pattern"
      :trip(date, name, problem) => "trip \"{name}\" on {date}: {problem}"
      :unlinked_journey(journey) => "no pattern goes from \"{journey.from}\" to \"{journey.to}\""
    }
  }
}

// All the rows of this row's trip, wherever they are in the file.
spec fn trip_of(row: StopTime, stop_times: [StopTime]) -> [StopTime] {
  stop_times.filter(other => is_same_trip(other, row))
}

// Whether the row's bus left the journey's first stop, and went on to its destination.
spec fn goes_on(row: StopTime, trip: [StopTime], stops: [Text], journey: Journey) -> Bool {
  row.stop == journey.from and any from in 0..stops.size {
    row.is_call_at(stops, from)
      and any to in from + 1..stops.size { stops[to] == journey.to and reaches(trip, stops, to) }
  }
}

spec fn is_useful(
  row: StopTime,
  patterns: [Pattern],
  stop_times: [StopTime],
  journey: Journey,
) -> Bool {
  any pattern in patterns {
    pattern.id == row.pattern and goes_on(row, trip_of(row, stop_times), pattern.stops, journey)
  }
}

// Whether the observers' rows have a bus that made the journey, and left in this minute.
pub spec fn rows_show_service(
  patterns: [Pattern],
  stop_times: [StopTime],
  journey: Journey,
  minute: Int,
) -> Bool {
  any row in stop_times {
    clock.at(row.date, row.time) == minute and is_useful(row, patterns, stop_times, journey)
  }
}

pub spec fn rows_show_watch(watches: [Watch], stop: Str, second: Int) -> Bool {
  any watch in watches {
    watch.stop == stop
      and clock.second_at(watch.date, watch.from) <= second < clock.second_at(watch.date, watch.to)
  }
}

// Whether the observations fit the patterns and each other.
spec fn is_clear(patterns: [Pattern], stop_times: [StopTime], watches: [Watch]) -> Bool {
  have_their_own_ids(patterns)
    and every watch in watches { patterns.any(pattern => pattern.stops.has(watch.stop)) }
    and every row in stop_times { has_clear_trip(row, patterns, stop_times) }
    and has_one_date_per_run(stop_times)
    and has_one_spelling_per_run(stop_times)
    and every row in stop_times { is_followed_soon(row, stop_times) }
}

spec fn have_their_own_ids(patterns: [Pattern]) -> Bool {
  every j in 0..patterns.size {
    every i in 0..j { patterns[i].id != patterns[j].id }
  }
}

spec fn has_clear_trip(row: StopTime, patterns: [Pattern], stop_times: [StopTime]) -> Bool {
  trip = trip_of(row, stop_times)
  not row.trip.is_blank()
    and trip.all(other => other.pattern == row.pattern)
    and patterns.any(pattern => pattern.id == row.pattern and fits(trip, pattern.stops))
}

spec fn has_service(logs: Map<Text, StopLog>, journey: Journey, minute: Int) -> Bool {
  logs.get(journey.from) is some(log) and any departure in log.departures {
    departure.bus.minute == minute and departure.carries(journey)
  }
}

spec fn has_watch(logs: Map<Text, StopLog>, stop: Str, second: Int) -> Bool {
  logs.get(stop) is some(log) and includes(log.watches, second)
}

// Whether the survey has these patterns, and service and watches just where the rows show them. How
// many buses left in a minute that has service is only tested.
internal spec fn Survey.follows(
  self,
  patterns: [Pattern],
  stop_times: [StopTime],
  watches: [Watch],
) -> Bool {
  @patterns == patterns and watches_match(@logs, watches) and every journey: Journey {
    every minute: Int {
      has_service(@logs, journey, minute)
        == rows_show_service(patterns, stop_times, journey, minute)
    }
  }
}

spec fn watches_match(logs: Map<Text, StopLog>, watches: [Watch]) -> Bool {
  every stop: Text {
    every second: Int {
      has_watch(logs, stop, second) == rows_show_watch(watches, stop, second)
    }
  }
}

// The stop times and the watches may be in any order.
pub fn Survey.new(patterns: [Pattern], take stop_times: List<StopTime>, watches: [Watch]) -> Survey
    fails SurveyProblem {
  claim succeeds == is_clear(patterns, old stop_times, watches)
  claim if succeeds { result.follows(patterns, old stop_times, watches) }

  Survey.for_journeys([], patterns, stop_times, watches)
}

// The same, and checks that the patterns make the journeys. Each step may refuse the data, so their
// order says which mistake is named first, as rule 9 of NOTES.md does.
internal fn Survey.for_journeys(
  journeys: [Journey],
  patterns: [Pattern],
  take stop_times: List<StopTime>,
  watches: [Watch],
) -> Survey fails SurveyProblem {
  claim succeeds
    == (is_clear(patterns, old stop_times, watches)
      and every journey in journeys { patterns.any(pattern => pattern.links(journey)) })
  claim if succeeds { result.follows(patterns, old stop_times, watches) }

  by_id = index_patterns(patterns)
  var logs = file_watches(patterns, watches)
  stop_times.sort_by(trip_key)
  by_trip = stop_times.chunks_by(trip_key)
  proof sorting_gathers_trips(old stop_times, stop_times, by_trip)
  proof trips_stand_for_rows(by_trip, by_id, patterns, old stop_times)
  file_trips(edit logs, by_trip, by_id)
  trip_names.check_dates(stop_times)
  for journey in journeys { check_journey(journey, patterns) }

  // These come last, since another mistake, such as a wrong date, can look like one of them and
  // says more about what to mend.
  proof trips_show_misused_names(by_trip, old stop_times)
  trip_names.check_spellings(by_trip)
  trip_names.check_breaks(by_trip)
  Survey { patterns, logs, checked_journeys: Set.of(journeys) }
}

// A pattern whose stops are shared among all of its departures.
data SharedPattern { route: Text, stops: Frozen<List<Text>> }

fn index_patterns(patterns: [Pattern]) -> Map<Text, SharedPattern> {
  claim succeeds == have_their_own_ids(patterns)
  claim if succeeds { has_each_pattern(result, patterns) }

  var by_id = Map<Text, SharedPattern>()
  for at, pattern in patterns {
    invariant has_each_pattern(by_id, patterns[..at])

    if by_id.has(pattern.id) { fail SurveyProblem.repeated_pattern(pattern.id) }
    by_id[pattern.id] = SharedPattern { route: pattern.route, stops: Frozen.of(pattern.stops) }
  }

  by_id
}

// Returns a log for each of the patterns' stops, which has its watches and no departures yet.
fn file_watches(patterns: [Pattern], watches: [Watch]) -> Map<Text, StopLog> {
  claim succeeds
    == every watch in watches { patterns.any(pattern => pattern.stops.has(watch.stop)) }
  claim if succeeds {
    watches_match(result, watches)
      and every pattern in patterns { pattern.stops.all(stop => result.has(stop)) }
      and every stop: Text {
        if result.get(stop) is some(log) { log.departures.is_empty() }
      }
  }

  var logs = empty_logs(patterns)
  for at, watch in watches {
    invariant every stop: Text {
      logs.has(stop) == patterns.any(pattern => pattern.stops.has(stop))
    }

    invariant every stop: Text {
      if logs.get(stop) is some(log) { log.departures.is_empty() }
    }

    invariant every done in watches[..at] { logs.has(done.stop) }
    invariant watches_match(logs, watches[..at])

    // A misspelled stop would otherwise turn observed minutes into unobserved ones.
    edit log = logs.get(watch.stop) else fail SurveyProblem.unknown_watched_stop(watch.stop)
    log.watches.push(Stretch {
      start: clock.second_at(watch.date, watch.from),
      end: clock.second_at(watch.date, watch.to),
    })
  }

  logs
}

fn empty_logs(patterns: [Pattern]) -> Map<Text, StopLog> {
  claim every stop: Text {
    result.has(stop) == patterns.any(pattern => pattern.stops.has(stop))
  }

  claim every _, log in result { log.departures.is_empty() and log.watches.is_empty() }

  var logs = Map<Text, StopLog>()
  for stop in patterns.flat_map(pattern => pattern.stops) { logs[stop] = StopLog {} }
  logs
}

fn trip_key(row: StopTime) -> (ServiceDate, Str) { (row.date, row.trip) }

spec fn can_be_filed(rows: [StopTime], patterns: Map<Text, SharedPattern>) -> Bool {
  first = rows.first() else return false
  not first.trip.is_blank()
    and rows.all(row => row.pattern == first.pattern)
    and patterns.get(first.pattern) is some(pattern)
    and fits(rows, pattern.stops)
}

fn file_trips(
  edit logs: Map<Text, StopLog>,
  by_trip: [[StopTime]],
  patterns: Map<Text, SharedPattern>,
) {
  proved require every rows in by_trip { rows.size > 0 }

  claim succeeds == every rows in by_trip { can_be_filed(rows, patterns) }
  claim has_same_stops_and_watches(logs, old logs)
  claim if succeeds { adds_service_of(logs, old logs, by_trip, patterns) }

  for at, rows in by_trip {
    invariant adds_service_of(logs, old logs, by_trip[..at], patterns)

    file_trip(edit logs, rows, patterns) catch problem {
      fail SurveyProblem.trip(rows[0].date, rows[0].trip, problem)
    }
  }
}

fn file_trip(edit logs: Map<Text, StopLog>, rows: [StopTime], patterns: Map<Text, SharedPattern>) {
  require rows.size > 0

  claim every stop: Text { logs.has(stop) == (old logs).has(stop) }
  claim every stop: Text {
    every second: Int {
      has_watch(logs, stop, second) == has_watch(old logs, stop, second)
    }
  }

  claim succeeds == can_be_filed(rows, patterns)
  claim if succeeds and patterns.get(rows[0].pattern) is some(pattern) {
    every journey: Journey {
      every minute: Int {
        has_service(logs, journey, minute)
          == (has_service(old logs, journey, minute) or any row in rows {
            clock.at(row.date, row.time) == minute and goes_on(row, rows, pattern.stops, journey)
          })
      }
    }
  }

  first = rows[0]
  if first.trip.is_blank() { fail TripProblem.no_name }
  if rows.any(row => row.pattern != first.pattern) { fail TripProblem.two_patterns }
  pattern = patterns.get(first.pattern) else fail TripProblem.unknown_pattern(first.pattern)
  departures = trips.departures(rows, pattern.route, pattern.stops)
  proof departures_match_rows(departures, rows, pattern.stops)
  for at, departure in departures {
    invariant every stop: Text { logs.has(stop) == (old logs).has(stop) }
    invariant every stop: Text {
      every second: Int {
        has_watch(logs, stop, second) == has_watch(old logs, stop, second)
      }
    }

    invariant every journey: Journey {
      every minute: Int {
        has_service(logs, journey, minute)
          == (has_service(old logs, journey, minute)
            or any done in departures[..at] { done.bus.minute == minute and done.carries(journey) })
      }
    }

    edit log = logs.get(departure.stops[departure.position]) else panic("each stop has a log")
    log.departures.push(departure)
  }
}

// A journey that no pattern makes is refused, since it's likelier to be misspelled or reversed than
// to deserve a failing grade.
fn check_journey(journey: Journey, patterns: [Pattern]) {
  if not patterns.any(pattern => pattern.links(journey)) {
    fail SurveyProblem.unlinked_journey(journey)
  }
}

// Returns what was seen where the journey starts, or fails if no pattern makes the journey.
pub fn Survey.log_for(self, journey: Journey) -> read StopLog fails SurveyProblem {
  claim never panics
  claim succeeds == @patterns.any(pattern => pattern.links(journey))
  claim if succeeds {
    @logs.get(journey.from) is some(log) and identical(result, log)
  }

  if not @checked_journeys.has(journey) { check_journey(journey, @patterns) }
  @logs.get(journey.from) else panic("each stop has a log")
}
