// Lemmas for the claims of `Survey.for_journeys`. Nothing here runs.
part of survey

proof fn departures_match_rows(departures: [Departure], trip: [StopTime], stops: [Text]) {
  require every row in trip { departures.any(departure => row.records(departure)) }
  require every departure in departures {
    departure.stops == stops and trip.any(row => row.records(departure)) and every position: Int {
      reaches(trip, stops, position) == (position <= departure.last_position)
    }
  }

  claim every journey: Journey {
    every minute: Int {
      departures.any(departure => departure.bus.minute == minute and departure.carries(journey))
        == trip.any(
          row => clock.at(row.date, row.time) == minute and goes_on(row, trip, stops, journey)
        )
    }
  }

  prove every row in trip {
    every departure in departures {
      every journey: Journey {
        if row.records(departure) {
          departure.carries(journey) == goes_on(row, trip, stops, journey)
        }
      }
    }
  } by {
    one_call(row, stops)
  }
}

proof fn one_call(row: StopTime, stops: [Text]) {
  claim every i in 0..stops.size {
    every j in i + 1..stops.size { not (row.is_call_at(stops, i) and row.is_call_at(stops, j)) }
  }
}

spec fn in_trip_order(rows: [StopTime]) -> Bool {
  every j in 0..rows.size {
    every i in 0..j { not (trip_key(rows[j]) < trip_key(rows[i])) }
  }
}

spec fn same_rows(a: [StopTime], b: [StopTime]) -> Bool {
  a.all(row => b.has(row)) and b.all(row => a.has(row))
}

// Whether these are all the rows of one trip, and no others.
spec fn is_whole_trip(chunk: [StopTime], rows: [StopTime]) -> Bool {
  chunk.size > 0
    and every row in chunk { rows.has(row) and is_same_trip(row, chunk[0]) }
    and every row in rows {
      if is_same_trip(row, chunk[0]) { chunk.has(row) }
    }
}

proof fn chunks_are_trips(rows: [StopTime]) {
  spec chunks = rows.chunks_by(trip_key)

  require in_trip_order(rows)
  decreases rows.size

  claim every row in rows { chunks.any(chunk => chunk.has(row)) }
  claim every chunk in chunks { is_whole_trip(chunk, rows) }

  if rows.size > 0 {
    spec end = chunks[0].size
    spec later = rows[end..].chunks_by(trip_key)
    prove chunks[0] == rows[..end]
    prove identical(chunks[1..], later)
    prove every i in 0..end { is_same_trip(rows[i], rows[0]) }
    prove end == rows.size or not is_same_trip(rows[end], rows[0])

    // The rows are sorted by the same key, so the first trip can't turn up again.
    prove every i in end..rows.size { not is_same_trip(rows[i], rows[0]) }
    chunks_are_trips(rows[end..])
    prove is_whole_trip(chunks[0], rows)
    prove every chunk in later { is_whole_trip(chunk, rows) }
  }
}

spec fn are_the_trips(chunks: [[StopTime]], rows: [StopTime]) -> Bool {
  every row in rows { chunks.any(chunk => chunk.has(row)) }
    and every chunk in chunks { is_whole_trip(chunk, rows) }
}

proof fn sorting_gathers_trips(rows: [StopTime], sorted: [StopTime], chunks: [[StopTime]]) {
  require is_permutation(sorted, rows), in_trip_order(sorted)
  require identical(chunks, sorted.chunks_by(trip_key))

  claim are_the_trips(chunks, rows)

  chunks_are_trips(sorted)
  prove same_rows(sorted, rows)
  prove every chunk in chunks { is_whole_trip(chunk, rows) }
}

proof fn order_of_rows_is_ignored(a: [StopTime], b: [StopTime], stops: [Text]) {
  require same_rows(a, b)

  claim fits(a, stops) == fits(b, stops)
  claim every position: Int { reaches(a, stops, position) == reaches(b, stops, position) }
}

spec fn has_each_pattern(by_id: Map<Text, SharedPattern>, patterns: [Pattern]) -> Bool {
  every pattern in patterns {
    by_id.get(pattern.id) is some(shared) and shared.stops == pattern.stops
  }
    and every id: Text {
      if by_id.has(id) { patterns.any(pattern => pattern.id == id) }
    }
}

proof fn chunk_stands_for_trip(
  chunk: [StopTime],
  stop_times: [StopTime],
  by_id: Map<Text, SharedPattern>,
  patterns: [Pattern],
) {
  require is_whole_trip(chunk, stop_times), has_each_pattern(by_id, patterns)

  claim every row in chunk {
    has_clear_trip(row, patterns, stop_times) == can_be_filed(chunk, by_id)
  }

  claim if can_be_filed(chunk, by_id) and by_id.get(chunk[0].pattern) is some(shared) {
    every row in chunk {
      every journey: Journey {
        is_useful(row, patterns, stop_times, journey) == goes_on(row, chunk, shared.stops, journey)
      }
    }
  }

  spec trip = trip_of(chunk[0], stop_times)
  if by_id.get(chunk[0].pattern) is some(shared) {
    order_of_rows_is_ignored(chunk, trip, shared.stops)
  }
}

spec fn has_same_stops_and_watches(logs: Map<Text, StopLog>, before: Map<Text, StopLog>) -> Bool {
  every stop: Text { logs.has(stop) == before.has(stop) } and every stop: Text {
    every second: Int {
      has_watch(logs, stop, second) == has_watch(before, stop, second)
    }
  }
}

spec fn gives_service(
  chunk: [StopTime],
  by_id: Map<Text, SharedPattern>,
  journey: Journey,
  minute: Int,
) -> Bool {
  chunk.first() is some(first) and by_id.get(first.pattern) is some(pattern) and any row in chunk {
    clock.at(row.date, row.time) == minute and goes_on(row, chunk, pattern.stops, journey)
  }
}

spec fn adds_service_of(
  logs: Map<Text, StopLog>,
  before: Map<Text, StopLog>,
  chunks: [[StopTime]],
  by_id: Map<Text, SharedPattern>,
) -> Bool {
  every journey: Journey {
    every minute: Int {
      has_service(logs, journey, minute)
        == (has_service(before, journey, minute)
          or any chunk in chunks { gives_service(chunk, by_id, journey, minute) })
    }
  }
}

proof fn trips_stand_for_rows(
  chunks: [[StopTime]],
  by_id: Map<Text, SharedPattern>,
  patterns: [Pattern],
  stop_times: [StopTime],
) {
  require are_the_trips(chunks, stop_times), has_each_pattern(by_id, patterns)

  spec can_all_be_filed = every chunk in chunks { can_be_filed(chunk, by_id) }

  claim can_all_be_filed == every row in stop_times { has_clear_trip(row, patterns, stop_times) }
  claim if can_all_be_filed {
    every journey: Journey {
      every minute: Int {
        (any chunk in chunks { gives_service(chunk, by_id, journey, minute) })
          == rows_show_service(patterns, stop_times, journey, minute)
      }
    }
  }

  prove every chunk in chunks {
    every row in chunk {
      has_clear_trip(row, patterns, stop_times) == can_be_filed(chunk, by_id)
    }
  } by {
    chunk_stands_for_trip(chunk, stop_times, by_id, patterns)
  }

  prove every chunk in chunks {
    if can_be_filed(chunk, by_id) {
      every journey: Journey {
        every minute: Int {
          gives_service(chunk, by_id, journey, minute) == any row in chunk {
            clock.at(row.date, row.time) == minute and is_useful(row, patterns, stop_times, journey)
          }
        }
      }
    }
  } by {
    chunk_stands_for_trip(chunk, stop_times, by_id, patterns)
  }
}

proof fn trips_show_misused_names(chunks: [[StopTime]], rows: [StopTime]) {
  require are_the_trips(chunks, rows)

  claim has_one_spelling_per_run(rows) == trip_names.are_spelled_apart(chunks)
  claim (every row in rows { is_followed_soon(row, rows) })
    == every chunk in chunks { trip_names.has_no_long_break(chunk) }
}
