// Lemmas for the claims of `Survey.new`. Nothing here runs.
part of survey

proof fn departures_match_rows(departures: [Departure], trip: [StopTime], stops: [Text]) {
  require every row in trip { departures.any(departure => row.records(departure)) }
  require every departure in departures {
    departure.stops == stops and trip.any(row => row.records(departure)) and every position: Int {
      reaches(trip, stops, position) == (position <= departure.last_position)
    }
  }

  claim every journey: Journey {
    every minute: Int {
      departures.any(departure => departure.bus.minute == minute and departure.carries(journey))
        == trip.any(
          row => clock.at(row.date, row.time) == minute and goes_on(row, trip, stops, journey)
        )
    }
  }

  prove every row in trip {
    every departure in departures {
      every journey: Journey {
        if row.records(departure) {
          departure.carries(journey) == goes_on(row, trip, stops, journey)
        }
      }
    }
  } by {
    one_call(row, stops)
  }
}

proof fn one_call(row: StopTime, stops: [Text]) {
  claim every i in 0..stops.size {
    every j in i + 1..stops.size { not (row.is_call_at(stops, i) and row.is_call_at(stops, j)) }
  }
}

spec fn in_trip_order(rows: [StopTime]) -> Bool {
  every j in 0..rows.size {
    every i in 0..j { not (trip_key(rows[j]) < trip_key(rows[i])) }
  }
}

spec fn same_rows(a: [StopTime], b: [StopTime]) -> Bool {
  a.all(row => b.has(row)) and b.all(row => a.has(row))
}

// Whether these are all the rows of one trip, and no others.
spec fn is_whole_trip(chunk: [StopTime], rows: [StopTime]) -> Bool {
  chunk.size > 0
    and every row in chunk { rows.has(row) and is_same_trip(row, chunk[0]) }
    and every row in rows {
      if is_same_trip(row, chunk[0]) { chunk.has(row) }
    }
}

proof fn chunks_are_trips(rows: [StopTime]) {
  spec chunks = rows.chunks_by(trip_key)

  require in_trip_order(rows)
  decreases rows.size

  claim every row in rows { chunks.any(chunk => chunk.has(row)) }
  claim every chunk in chunks { is_whole_trip(chunk, rows) }

  if rows.size > 0 {
    spec end = chunks[0].size
    spec later = rows[end..].chunks_by(trip_key)
    prove chunks[0] == rows[..end]
    prove identical(chunks[1..], later)
    prove every i in 0..end { is_same_trip(rows[i], rows[0]) }
    prove end == rows.size or not is_same_trip(rows[end], rows[0])

    // The rows are sorted by the same key, so the first trip can't turn up again.
    prove every i in end..rows.size { not is_same_trip(rows[i], rows[0]) }
    chunks_are_trips(rows[end..])
    prove is_whole_trip(chunks[0], rows)
    prove every chunk in later { is_whole_trip(chunk, rows) }
  }
}

spec fn are_the_trips(chunks: [[StopTime]], rows: [StopTime]) -> Bool {
  every row in rows { chunks.any(chunk => chunk.has(row)) }
    and every chunk in chunks { is_whole_trip(chunk, rows) }
}

proof fn sorting_gathers_trips(rows: [StopTime], sorted: [StopTime], chunks: [[StopTime]]) {
  require is_permutation(sorted, rows), in_trip_order(sorted)
  require identical(chunks, sorted.chunks_by(trip_key))

  claim are_the_trips(chunks, rows)

  chunks_are_trips(sorted)
  prove same_rows(sorted, rows)
  prove every chunk in chunks { is_whole_trip(chunk, rows) }
}

proof fn order_of_rows_is_ignored(a: [StopTime], b: [StopTime], stops: [Text]) {
  require same_rows(a, b)

  claim fits(a, stops) == fits(b, stops)
  claim every position: Int { reaches(a, stops, position) == reaches(b, stops, position) }
}

spec fn has_each_pattern(by_id: Map<Text, SharedPattern>, patterns: [Pattern]) -> Bool {
  every pattern in patterns {
    by_id.get(pattern.id) is some(shared) and shared.stops == pattern.stops
  }
    and every id: Text {
      if by_id.has(id) { patterns.any(pattern => pattern.id == id) }
    }
}

proof fn chunk_stands_for_trip(
  chunk: [StopTime],
  stop_times: [StopTime],
  by_id: Map<Text, SharedPattern>,
  patterns: [Pattern],
) {
  require is_whole_trip(chunk, stop_times), has_each_pattern(by_id, patterns)

  claim every row in chunk {
    has_clear_trip(row, patterns, stop_times) == can_be_filed(chunk, by_id)
  }

  claim if can_be_filed(chunk, by_id) and by_id.get(chunk[0].pattern) is some(shared) {
    every row in chunk {
      every journey: Journey {
        is_useful(row, patterns, stop_times, journey) == goes_on(row, chunk, shared.stops, journey)
      }
    }
  }

  spec trip = trip_of(chunk[0], stop_times)
  if by_id.get(chunk[0].pattern) is some(shared) {
    order_of_rows_is_ignored(chunk, trip, shared.stops)
  }
}

spec fn watches_match(logs: Map<Text, StopLog>, watches: [Watch]) -> Bool {
  every stop: Text {
    every second: Int {
      has_watch(logs, stop, second) == rows_show_watch(watches, stop, second)
    }
  }
}

spec fn trips_are_filed(
  logs: Map<Text, StopLog>,
  chunks: [[StopTime]],
  patterns: [Pattern],
  stop_times: [StopTime],
) -> Bool {
  every chunk in chunks {
    every row in chunk { has_clear_trip(row, patterns, stop_times) }
  }
    and every journey: Journey {
      every minute: Int {
        has_service(logs, journey, minute) == any chunk in chunks {
          any row in chunk {
            clock.at(row.date, row.time) == minute and is_useful(row, patterns, stop_times, journey)
          }
        }
      }
    }
}

proof fn every_row_is_filed(
  logs: Map<Text, StopLog>,
  chunks: [[StopTime]],
  patterns: [Pattern],
  stop_times: [StopTime],
) {
  require are_the_trips(chunks, stop_times), trips_are_filed(logs, chunks, patterns, stop_times)

  claim every row in stop_times { has_clear_trip(row, patterns, stop_times) }
  claim every journey: Journey {
    every minute: Int {
      has_service(logs, journey, minute) == rows_show_service(patterns, stop_times, journey, minute)
    }
  }
}

spec fn in_name_and_minute_order(rows: [StopTime]) -> Bool {
  every j in 0..rows.size {
    every i in 0..j { not (name_and_minute(rows[j]) < name_and_minute(rows[i])) }
  }
}

// If the date changes between two close rows, it changes between two neighbours on the way.
proof fn neighbours_are_enough(rows: [StopTime], sorted: [StopTime]) {
  require is_permutation(sorted, rows), in_name_and_minute_order(sorted)
  require every i in 1..sorted.size { keeps_its_date(sorted[i - 1], sorted[i]) }

  claim has_one_date_per_run(rows)

  prove every last in 0..sorted.size {
    every first in 0..last { keeps_its_date(sorted[first], sorted[last]) }
  } by {
    date_is_kept_up_to(sorted, last)
  }
}

proof fn date_is_kept_up_to(rows: [StopTime], last: Int) {
  require in_name_and_minute_order(rows), 0 <= last < rows.size
  require every i in 1..rows.size { keeps_its_date(rows[i - 1], rows[i]) }
  decreases last

  claim every first in 0..last { keeps_its_date(rows[first], rows[last]) }

  if last > 0 { date_is_kept_up_to(rows, last - 1) }
}

spec fn are_spelled_apart(chunks: [[StopTime]]) -> Bool {
  every a in chunks {
    every b in chunks {
      if a.first() is some(row)
          and b.first() is some(other)
          and row.date == other.date
          and row.trip.lower_ascii() == other.trip.lower_ascii() {
        row.trip == other.trip
      }
    }
  }
}

spec fn has_no_long_break(trip: [StopTime]) -> Bool {
  every row in trip {
    if trip.any(other => row.time.minutes < other.time.minutes) {
      trip.any(next => 0 < next.time.minutes - row.time.minutes < 180)
    }
  }
}

proof fn trips_show_misused_names(chunks: [[StopTime]], rows: [StopTime]) {
  require are_the_trips(chunks, rows)

  claim has_one_spelling_per_run(rows) == are_spelled_apart(chunks)
  claim (every row in rows { is_followed_soon(row, rows) })
    == every chunk in chunks { has_no_long_break(chunk) }
}

proof fn short_steps_leave_no_break(trip: [StopTime], times: [clock.ClockTime]) {
  require every row in trip { times.has(row.time) }
  require every time in times { trip.any(row => row.time == time) }
  require every j in 0..times.size {
    every i in 0..j { times[i].minutes <= times[j].minutes }
  }

  require every i in 1..times.size { times[i].minutes - times[i - 1].minutes < 180 }

  claim has_no_long_break(trip)

  prove every row in trip {
    if trip.any(other => row.time.minutes < other.time.minutes) {
      trip.any(next => 0 < next.time.minutes - row.time.minutes < 180)
    }
  } by {
    if times.find_where(time => row.time.minutes < time.minutes) is some(next) {
      prove next > 0 and times[next].minutes - row.time.minutes < 180
    }
  }
}
