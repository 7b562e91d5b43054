import ./sketch { day, run_named }
import ./timeline { Timeline }

// Each trip has a letter for its name, its route, its day and the minutes of its calls. Returns the
// letters in the order that the buses go.
fn order_of(trips: [(Str, Str, Int, List<Int>)]) -> Text {
  buses = trips.flat_map(((trip, route, date, calls)) => {
    run = Run { date: day(date), trip }
    calls.map(minute => Bus { minute, route, run })
  })

  given = if each(true, false) { buses } else { buses.reversed() }
  Timeline.new(given, []).buses.map(bus => bus.run.trip).join("")
}

test "other ties go by route, then by date, and then by the minutes of the trips' calls" {
  expect order_of([("a", "9", 0, [5]), ("b", "14", 1, [5])]) == "ba"
  expect order_of([("a", "9", 1, [5]), ("b", "9", 0, [5, 8])]) == "bab"
  expect order_of([("a", "9", 0, [5, 9]), ("b", "9", 0, [5, 8]), ("c", "9", 0, [5])]) == "cbaba"
}

test "two trips that are just alike keep one order at all of their calls" {
  buses = [("a", 5), ("b", 5), ("b", 8), ("a", 8)].map(((trip, minute)) => {
    Bus { minute, route: "9", run: run_named(trip) }
  })

  line = Timeline.new(buses, [])
  expect line.buses[0].run == line.buses[2].run
}

type Tiny = Int where 0 <= it <= 3

test "of the buses in one minute, the one that's been away longest goes first" (
  calls: List<(Tiny, Tiny)>,
) {
  buses = calls.map(((trip, minute)) => Bus { minute, route: "{trip}", run: run_named("{trip}") })
  found = Timeline.new(buses, []).buses
  expect found.map(bus => ("{bus.run.trip}", Int(bus.minute))).sorted()
    == calls.map(((trip, minute)) => ("{trip}", Int(minute))).sorted()

  // Each bus's minute, and when its trip last left. That's -1 if it never had.
  times = List.filled_by(found.size, i => {
    before = found[..i].filter(bus => bus.run == found[i].run).map(bus => Int(bus.minute))
    (Int(found[i].minute), before.last() else -1)
  })

  expect times.is_sorted()
}
