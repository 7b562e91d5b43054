// Notices the stop times that are dated outside the study. They aren't refused, since a group may
// grade one month of a longer file, but a wrong year looks just the same.
import ./clock { ServiceDate }
import ./plan { Dates }
import ./trips { StopTime }

// How many such rows there are, and the range of their dates as they were written.
pub data Strays { count: Size, earliest: ServiceDate, latest: ServiceDate }

pub Strays is Shown {
  fn text(self) -> Text {
    "stop times dated outside the study: {@count} (earliest {@earliest}, latest {@latest})"
  }
}

spec fn is_stray(row: StopTime, dates: Dates) -> Bool {
  not (dates.first <= row.date <= dates.last)
}

// Returns none if there's no such row.
pub fn among(stop_times: [StopTime], dates: Dates) -> Strays? {
  claim (result is not none) == stop_times.any(row => is_stray(row, dates))
  claim if result is some(found) {
    found.count == stop_times.count(row => is_stray(row, dates))
      and stop_times.any(row => is_stray(row, dates) and row.date == found.earliest)
      and stop_times.any(row => is_stray(row, dates) and row.date == found.latest)
      and every row in stop_times {
        if is_stray(row, dates) { found.earliest <= row.date <= found.latest }
      }
  }

  outside = stop_times.map(row => row.date).filter(date => date < dates.first or dates.last < date)
  Strays { count: outside.size, earliest: try outside.min(), latest: try outside.max() }
}
