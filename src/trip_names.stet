// Refuses trip names that would make two buses of one run, or one bus of two runs.
part proofs/trip_names

import ./clock { ClockTime, Minute, ServiceDate }
import ./survey { SurveyProblem }
import ./trips { StopTime, is_same_trip }

// Rows with one name that are closer than this are taken to be of one run, and no run may go unseen
// for so long. It's longer than a frequent route takes, and far shorter than the day after which a
// timetable's names recur.
pub const run_hours = 3

// If the row's trip was seen again at all, it was seen again in under three hours.
pub spec fn is_followed_soon(row: StopTime, stop_times: [StopTime]) -> Bool {
  if stop_times.any(other => is_same_trip(other, row) and row.time.minutes < other.time.minutes) {
    any next in stop_times {
      is_same_trip(next, row) and 0 < next.time.minutes - row.time.minutes < 180
    }
  }
}

// Rows under one date whose names are the same but for capitals are all of one trip.
pub spec fn has_one_spelling_per_run(stop_times: [StopTime]) -> Bool {
  every row in stop_times {
    every other in stop_times {
      if row.date == other.date and row.trip.lower_ascii() == other.trip.lower_ascii() {
        is_same_trip(row, other)
      }
    }
  }
}

pub spec fn has_one_date_per_run(stop_times: [StopTime]) -> Bool {
  every row in stop_times {
    every other in stop_times { keeps_its_date(row, other) }
  }
}

// Rows with one name that are less than three hours apart are taken to be of one run.
spec fn keeps_its_date(row: StopTime, other: StopTime) -> Bool {
  apart = clock.at(other.date, other.time) - clock.at(row.date, row.time)
  row.trip != other.trip or not (-180 < apart < 180) or row.date == other.date
}

// One row's use of a name. These are sorted in place of the rows, which stay in their trips' order.
data Use { name: Str, minute: Minute, date: ServiceDate }

fn Use.name_and_minute(self) -> (Str, Minute) { (@name, @minute) }

// A run that's written under two dates would be filed as two buses, and one of them wouldn't know
// that the other had turned back.
pub fn check_dates(rows: [StopTime]) fails SurveyProblem {
  claim succeeds == has_one_date_per_run(rows)

  var uses =
    rows.map(row => Use { name: row.trip, minute: clock.at(row.date, row.time), date: row.date })
  spec unsorted = uses
  uses.sort_by(use => use.name_and_minute())
  for at in 1..uses.size {
    invariant every i in 1..at { agree_on_date(uses[i - 1], uses[i]) }

    (use, next) = (uses[at - 1], uses[at])
    if use.name == next.name
        and use.date != next.date
        and next.minute - use.minute < run_hours * 60 {
      fail SurveyProblem.trip(use.date, use.name, :two_dates(next.date))
    }
  }

  proof neighbours_are_enough(unsorted, uses)
}

// A run that's spelled in two ways would be filed as two buses.
pub fn check_spellings(by_trip: [[StopTime]]) fails SurveyProblem {
  proved require every rows in by_trip { rows.size > 0 }

  claim succeeds == are_spelled_apart(by_trip)

  var spellings = Map<(ServiceDate, Text), Str>()
  for at, rows in by_trip {
    invariant every done in by_trip[..at] {
      spellings.get((done[0].date, done[0].trip.lower_ascii())) is some(name)
        and name == done[0].trip
    }

    invariant every key, name in spellings {
      any done in by_trip[..at] {
        key.0 == done[0].date and key.1 == done[0].trip.lower_ascii() and name == done[0].trip
      }
    }

    (date, name) = (rows[0].date, rows[0].trip[..])
    first = spellings.get_or_insert((date, name.lower_ascii()), name)
    if first != name { fail SurveyProblem.trip(date, first, :two_spellings(name)) }
  }
}

// Two runs under one name would be filed as one bus, and either's turn-back would cancel both.
pub fn check_breaks(by_trip: [[StopTime]]) fails SurveyProblem {
  claim succeeds == every rows in by_trip { has_no_long_break(rows) }

  for rows in by_trip {
    if find_long_break(rows) is some((from, to)) {
      fail SurveyProblem.trip(rows[0].date, rows[0].trip, :long_break(from, to))
    }
  }
}

// Returns the times on either side of the trip's first long break.
fn find_long_break(rows: [StopTime]) -> (ClockTime, ClockTime)? {
  claim (result is none) == has_no_long_break(rows)

  times = rows.map(row => row.time).sorted_by(time => time.minutes)
  for at in 1..times.size {
    invariant every i in 1..at { times[i].minutes - times[i - 1].minutes < 180 }

    if times[at].minutes - times[at - 1].minutes >= run_hours * 60 {
      return (times[at - 1], times[at])
    }
  }

  proof short_steps_leave_no_break(rows, times)
  none
}
