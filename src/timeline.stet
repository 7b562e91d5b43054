// What a rider of one journey faces: when the useful buses left, and when anyone was there to see.
import ./bus_order { is_in_order }
import ./clock { Minute, ServiceDate, Span, Stretch }
import ./watching { are_apart, covers, is_watched_throughout }

// A bus as it leaves the stop. On a loop, one run can leave the same stop more than once.
pub data Bus { minute: Minute, route: Text, run: Run }

// One run of one bus.
pub data Run { date: ServiceDate, trip: Text }

// Whether the bus was written under one of the days with these numbers.
pub fn Bus.is_under(self, days: Set<Int>) -> Bool { days.has(@run.date.day_number()) }

// The wait, in whole minutes, of a rider who arrives as a minute begins.
pub type Wait =
  | exactly(Int)
  | at_least(Int)  // The watch ended before a bus came.
  | unobserved

pub type Timeline {
  pub readonly buses: List<Bus>,
  pub readonly watches: List<Span>,
  looping_runs: Set<Run>,
}
  claim is_in_order(@buses), are_apart(@watches)
  claim every run: Run { @looping_runs.has(run) == leaves_twice(@buses, run) }

// Whether two or more of the buses are calls of this one run.
pub spec fn leaves_twice(buses: [Bus], run: Run) -> Bool {
  any j in 0..buses.size {
    buses[j].run == run and any i in 0..j { buses[i].run == run }
  }
}

pub spec fn has_bus_at(buses: [Bus], minute: Int) -> Bool {
  any bus in buses { bus.minute == minute }
}

// Both lists may be in any order, and watches may overlap.
pub fn Timeline.new(buses: [Bus], watches: [Stretch]) -> Timeline {
  claim is_permutation(result.buses, buses)
  claim every minute: Int {
    has_bus_at(result.buses, minute) == has_bus_at(buses, minute)
  }

  claim every minute: Int {
    covers(result.watches, minute) == is_watched_throughout(watches, minute)
  }

  by_minute = buses.sorted_by(bus => bus.minute)
  looping_runs = find_looping_runs(by_minute)
  in_order = bus_order.settle_ties(by_minute, looping_runs)
  Timeline { buses: in_order, watches: watching.whole_minutes(watches), looping_runs }
}

fn find_looping_runs(buses: [Bus]) -> Set<Run> {
  claim every run: Run { result.has(run) == leaves_twice(buses, run) }

  var seen = Set<Run>(), looping = Set<Run>()
  for at, bus in buses {
    invariant every run: Run { seen.has(run) == buses[..at].any(done => done.run == run) }
    invariant every run: Run { looping.has(run) == leaves_twice(buses[..at], run) }

    if seen.has(bus.run) { looping.add(bus.run) } else { seen.add(bus.run) }
  }

  looping
}

// Returns the whole unbroken watch that this minute is in.
pub fn Timeline.watch_at(self, minute: Minute) -> Span? {
  claim (result is not none) == covers(@watches, minute)
  claim if result is some(watch) {
    watch.start <= minute < watch.end and @watches.has(watch) and not covers(@watches, watch.end)
  }

  watch = try @watches.get(@watches.partition_point(watch => watch.end <= minute))
  if watch.start <= minute { watch } else { none }
}

// Returns the position of the first bus that leaves at this minute or later.
pub fn Timeline.first_bus_from(self, minute: Int) -> Size {
  claim result <= @buses.size
  claim every i, bus in @buses { (i < result) == (bus.minute < minute) }

  @buses.partition_point(bus => bus.minute < minute)
}

pub fn Timeline.buses_during(self, span: Span) -> [Bus] {
  @buses[@first_bus_from(span.start)..@first_bus_from(span.end)]
}

// Whether a bus that left in the span, watched or not, is of a run that leaves twice or more.
pub spec fn Timeline.has_loop_in(self, span: Span) -> Bool {
  any bus in @buses {
    span.start <= bus.minute < span.end and leaves_twice(@buses, bus.run)
  }
}

pub fn Timeline.loops_during(self, span: Span) -> Bool {
  claim result == @has_loop_in(span)

  @buses_during(span).any(bus => @looping_runs.has(bus.run))
}

// Whether someone watched from `start` until `end`, and no bus left in that time.
pub spec fn Timeline.is_seen_empty(self, start: Int, end: Int) -> Bool {
  every minute in start..end { covers(@watches, minute) and not has_bus_at(@buses, minute) }
}

pub fn Timeline.wait_at(self, minute: Minute) -> Wait {
  claim (result is :unobserved) == not covers(@watches, minute)
  claim if result is :exactly(wait) {
    wait >= 0 and @is_seen_empty(minute, minute + wait) and has_bus_at(@buses, minute + wait)
  }

  claim if result is :at_least(wait) {
    wait > 0
      and @is_seen_empty(minute, minute + wait)
      and not has_bus_at(@buses, minute + wait)
      and not covers(@watches, minute + wait)
  }

  watch = @watch_at(minute) else return :unobserved

  // A bus in the minute that the watch ends still gives an exact wait, since none came before it.
  if @buses.get(@first_bus_from(minute)) is some(bus) and bus.minute <= watch.end {
    :exactly(bus.minute - minute)
  } else {
    :at_least(watch.end - minute)
  }
}

// A second bus in the same minute as another changes nobody's wait.
pub proof fn two_together_count_as_one(
  buses: [Bus],
  twin: Bus,
  with_twin: [Bus],
  watches: [Stretch],
  minute: Minute,
) {
  require has_bus_at(buses, twin.minute), is_permutation(with_twin, buses + [twin])

  claim Timeline.new(with_twin, watches).wait_at(minute)
    == Timeline.new(buses, watches).wait_at(minute)
}
