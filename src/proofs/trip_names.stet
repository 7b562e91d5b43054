// Lemmas for the checks on trips' names. Nothing here runs.
part of trip_names

pub spec fn are_spelled_apart(chunks: [[StopTime]]) -> Bool {
  every a in chunks {
    every b in chunks {
      if a.first() is some(row)
          and b.first() is some(other)
          and row.date == other.date
          and row.trip.lower_ascii() == other.trip.lower_ascii() {
        row.trip == other.trip
      }
    }
  }
}

pub spec fn has_no_long_break(trip: [StopTime]) -> Bool {
  every row in trip {
    if trip.any(other => row.time.minutes < other.time.minutes) {
      trip.any(next => 0 < next.time.minutes - row.time.minutes < 180)
    }
  }
}

proof fn short_steps_leave_no_break(trip: [StopTime], times: [clock.ClockTime]) {
  require every row in trip { times.has(row.time) }
  require every time in times { trip.any(row => row.time == time) }
  require every j in 0..times.size {
    every i in 0..j { times[i].minutes <= times[j].minutes }
  }

  require every i in 1..times.size { times[i].minutes - times[i - 1].minutes < 180 }

  claim has_no_long_break(trip)

  prove every row in trip {
    if trip.any(other => row.time.minutes < other.time.minutes) {
      trip.any(next => 0 < next.time.minutes - row.time.minutes < 180)
    }
  } by {
    if times.find_where(time => row.time.minutes < time.minutes) is some(next) {
      prove next > 0 and times[next].minutes - row.time.minutes < 180
    }
  }
}

spec fn in_name_and_minute_order(uses: [Use]) -> Bool {
  every j in 0..uses.size {
    every i in 0..j { not (uses[j].name_and_minute() < uses[i].name_and_minute()) }
  }
}

spec fn agree_on_date(use: Use, other: Use) -> Bool {
  use.name != other.name or not (-180 < other.minute - use.minute < 180) or use.date == other.date
}

// If the date changes between two close uses, it changes between two neighbours on the way.
proof fn neighbours_are_enough(uses: [Use], sorted: [Use]) {
  require is_permutation(sorted, uses), in_name_and_minute_order(sorted)
  require every i in 1..sorted.size { agree_on_date(sorted[i - 1], sorted[i]) }

  claim every use in uses {
    every other in uses { agree_on_date(use, other) }
  }

  prove every last in 0..sorted.size {
    every first in 0..last { agree_on_date(sorted[first], sorted[last]) }
  } by {
    date_is_kept_up_to(sorted, last)
  }
}

proof fn date_is_kept_up_to(uses: [Use], last: Int) {
  require in_name_and_minute_order(uses), 0 <= last < uses.size
  require every i in 1..uses.size { agree_on_date(uses[i - 1], uses[i]) }
  decreases last

  claim every first in 0..last { agree_on_date(uses[first], uses[last]) }

  if last > 0 { date_is_kept_up_to(uses, last - 1) }
}
