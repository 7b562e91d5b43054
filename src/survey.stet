// The group's observations, checked against the route patterns and filed by stop.
import csv
import ./clock { ClockTime, ServiceDate, Span }
import ./service { Journey, Pattern, StopLog }
import ./trips { StopTime, TripProblem }

// A time in which every bus at a stop was recorded. `to` is the first minute that wasn't watched.
pub data Watch { date: ServiceDate, stop: Text, from: ClockTime, to: ClockTime }
  where from.minutes < to.minutes, "must end after it starts, so write 24:30 for half past midnight"

pub Watch is csv.Csv

pub type Survey { pub readonly patterns: List<Pattern>, logs: Map<Text, StopLog> }

pub type SurveyProblem =
  | repeated_pattern(Text)
  | unknown_watched_stop(Text)
  | trip(date: ServiceDate, name: Text, problem: TripProblem)
  | unlinked_journey(Journey)

pub SurveyProblem is Shown {
  fn text(self) -> Text {
    match self {
      :repeated_pattern(id) => "two patterns have the id \"{id}\""
      :unknown_watched_stop(stop) => "\"{stop}\" was watched, but it isn't on any pattern"
      :trip(date, name, problem) => "trip \"{name}\" on {date}: {problem}"
      :unlinked_journey(journey) => "no pattern goes from \"{journey.from}\" to \"{journey.to}\""
    }
  }
}

// A pattern whose stops are shared among all of its departures.
data SharedPattern { route: Text, stops: Frozen<List<Text>> }

// The stop times and the watches may be in any order.
pub fn Survey.new(
  patterns: [Pattern],
  take stop_times: List<StopTime>,
  watches: [Watch],
) -> Survey {
  var by_id = Map<Text, SharedPattern>(), logs = Map<Text, StopLog>()
  for pattern in patterns {
    if by_id.has(pattern.id) { fail SurveyProblem.repeated_pattern(pattern.id) }
    by_id[pattern.id] = SharedPattern { route: pattern.route, stops: Frozen.of(pattern.stops) }
    for stop in pattern.stops { logs[stop] = StopLog {} }
  }

  for watch in watches {
    // A misspelled stop would otherwise turn observed minutes into unobserved ones.
    edit log = logs.get(watch.stop) else fail SurveyProblem.unknown_watched_stop(watch.stop)
    log.watches.push(Span {
      start: clock.at(watch.date, watch.from),
      end: clock.at(watch.date, watch.to),
    })
  }

  stop_times.sort_by(row => (row.date, row.trip[..]))
  for rows in stop_times.chunks_by(row => (row.date, row.trip[..])) {
    file_trip(edit logs, rows, by_id) catch problem {
      fail SurveyProblem.trip(rows[0].date, rows[0].trip, problem)
    }
  }

  Survey { patterns, logs }
}

fn file_trip(edit logs: Map<Text, StopLog>, rows: [StopTime], patterns: Map<Text, SharedPattern>) {
  first = rows[0]
  if first.trip.is_blank() { fail TripProblem.no_name }
  if rows.any(row => row.pattern != first.pattern) { fail TripProblem.two_patterns }
  pattern = patterns.get(first.pattern) else fail TripProblem.unknown_pattern(first.pattern)
  for departure in trips.departures(rows, pattern.route, pattern.stops) {
    edit log = logs.get(departure.stops[departure.position]) else panic("each stop has a log")
    log.departures.push(departure)
  }
}

// Returns what was seen where the journey starts. A journey that no pattern makes is refused,
// since it's likelier to be misspelled or reversed than to deserve a failing grade.
pub fn Survey.log_for(self, journey: Journey) -> read StopLog {
  if not @patterns.any(pattern => pattern.links(journey)) {
    fail SurveyProblem.unlinked_journey(journey)
  }

  @logs.get(journey.from) else panic("each stop has a log")
}
