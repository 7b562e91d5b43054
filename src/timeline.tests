import time
import ./sketch { Early, Scene, run_named, sketch, span }

test "a rider waits for the next bus, and catches one that leaves in the same minute" {
  line = sketch([20, 10], [(0, 30)])
  expect line.wait_at(0) == :exactly(10)
  expect line.wait_at(10) == :exactly(0)
  expect line.wait_at(11) == :exactly(9)
}

test "a wait that outlasts the watch is only a lower bound" {
  line = sketch([10, 35], [(0, 30), (31, 40)])
  expect line.wait_at(11) == :at_least(19)
  expect line.wait_at(30) == :unobserved
  expect line.wait_at(31) == :exactly(4)
}

test "a bus in the minute that the watch ends gives an exact wait" {
  expect sketch([30], [(0, 30)]).wait_at(25) == :exactly(5)
}

test "watches that touch or overlap are one watch" {
  line = sketch([45], [(30, 50), (0, 30), (5, 10), (60, 70)])
  expect line.watches == [span(0, 50), span(60, 70)]
  expect line.wait_at(0) == :exactly(45)
}

test "two buses together are no better than one" {
  minute = each(0..40)
  expect sketch([10, 10, 30, 30], [(0, 35)]).wait_at(minute)
    == sketch([10, 30], [(0, 35)]).wait_at(minute)
}

test "waits match standing at the stop" (scene: Scene, minute: Early) {
  wait = scene.timeline().wait_at(minute)
  (waited, did_board) = scene.stand_at_stop(minute)
  if not scene.is_watched(minute) {
    expect wait == :unobserved
  } else if did_board {
    expect wait == :exactly(waited)
  } else {
    expect wait == :at_least(waited)
  }
}

// Each trip has a letter for its name, its route, its day and the minutes of its calls. Returns the
// letters in the order that the buses go.
fn order_of(trips: [(Str, Str, Int, List<Int>)]) -> Text {
  buses = trips.flat_map(((trip, route, day, calls)) => {
    run = Run { date: time.Date.from_day_number(day), trip }
    calls.map(minute => Bus { minute, route, run })
  })

  given = if each(true, false) { buses } else { buses.reversed() }
  Timeline.new(given, []).buses.map(bus => bus.run.trip).join("")
}

test "other ties go by route, then by date, and then by the minutes of the trips' calls" {
  expect order_of([("a", "9", 0, [5]), ("b", "14", 1, [5])]) == "ba"
  expect order_of([("a", "9", 1, [5]), ("b", "9", 0, [5, 8])]) == "bab"
  expect order_of([("a", "9", 0, [5, 9]), ("b", "9", 0, [5, 8]), ("c", "9", 0, [5])]) == "cbaba"
}

test "two trips that are just alike keep one order at all of their calls" {
  buses = [("a", 5), ("b", 5), ("b", 8), ("a", 8)].map(((trip, minute)) => {
    Bus { minute, route: "9", run: run_named(trip) }
  })

  line = Timeline.new(buses, [])
  expect line.buses[0].run == line.buses[2].run
}

type Tiny = Int where 0 <= it <= 3

test "of the buses in one minute, the one that's been away longest goes first" (
  calls: List<(Tiny, Tiny)>,
) {
  buses = calls.map(((trip, minute)) => Bus { minute, route: "{trip}", run: run_named("{trip}") })
  found = Timeline.new(buses, []).buses
  expect found.map(bus => ("{bus.run.trip}", Int(bus.minute))).sorted()
    == calls.map(((trip, minute)) => ("{trip}", Int(minute))).sorted()

  // Each bus's minute, and when its trip last left. That's -1 if it never had.
  times = List.filled_by(found.size, i => {
    before = found[..i].filter(bus => bus.run == found[i].run).map(bus => Int(bus.minute))
    (Int(found[i].minute), before.last() else -1)
  })

  expect times.is_sorted()
}
