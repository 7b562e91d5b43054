// Short ways to write timelines and watches in tests, in minutes since midnight and days since
// 1970.
import time
import ./clock { ExactTime, Span, Stretch }
import ./survey { Watch }
import ./timeline { Bus, Run, Timeline }
import ./traffic { Traffic }

pub fn day(number: Int) -> time.Date { time.Date.from_day_number(number) }

pub fn span(start: Int, end: Int) -> Span { Span { start, end } }

pub fn stretch(start: Int, end: Int) -> Stretch { Stretch { start: start * 60, end: end * 60 } }

pub fn watch(from: Int, to: Int, date: Int = 0, stop: Str = "A") -> Watch {
  Watch {
    date: day(date),
    stop,
    from: ExactTime { seconds: from * 60 },
    to: ExactTime { seconds: to * 60 },
  }
}

pub fn run_named(trip: Str) -> Run { Run { date: day(0), trip } }

pub fn sketch(buses: [Int], watches: [(Int, Int)]) -> Timeline {
  Timeline.new(
    List.filled_by(buses.size, i => Bus { minute: buses[i], route: "14", run: run_named("t{i}") }),
    watches.map(((start, end)) => stretch(start, end)),
  )
}

// A stop that has only these useful buses, in a study that skips no date.
pub fn only(useful: Timeline) -> Traffic {
  Traffic { useful, others: sketch([], []), skipped_days: Set() }
}

// Generated timelines stay within about an hour, so that buses and watches often meet.
pub type Early = Int where 0 <= it <= 60
pub type Length = Int where 1 <= it <= 40
pub data Scene { buses: List<Early>, watches: List<(Early, Length)> }

pub fn Scene.timeline(self) -> Timeline {
  sketch(
    @buses.map(bus => Int(bus)),
    @watches.map(((start, length)) => (Int(start), start + length)),
  )
}

// The slow model, which stands at the stop a minute at a time and calls none of the real code.
pub fn Scene.is_watched(self, minute: Int) -> Bool {
  @watches.any(((start, length)) => start <= minute < start + length)
}

// Returns how long a rider is seen to wait, and whether a bus ends that wait.
pub fn Scene.stand_at_stop(self, arrival: Int) -> (Int, Bool) {
  var now = arrival
  loop {
    if @buses.any(bus => bus == now) { return (now - arrival, true) }
    if not @is_watched(now) { return (now - arrival, false) }
    now += 1
  }
}
