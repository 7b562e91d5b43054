import ./sketch { Early, Length, Scene, sketch, span }

test "a bus every ten minutes keeps a ten-minute promise, and one every eleven doesn't" {
  expect Tally.of(sketch([0, 10, 20, 30], [(0, 30)]), span(0, 30), 10) == Tally { on_time: 30 }
  expect Tally.of(sketch([0, 11, 22, 33], [(0, 33)]), span(0, 33), 10)
    == Tally { on_time: 30, late: 3 }
}

test "minutes outside the watches are counted, and aren't graded" {
  tally = Tally.of(sketch([19, 49], [(10, 20), (40, 50)]), span(0, 60), 10)
  expect tally == Tally { on_time: 20, unobserved: 40 }
  expect tally.graded() == 20
}

test "a watch that sees no bus counts against the promise" {
  expect Tally.of(sketch([], [(0, 60)]), span(0, 60), 10) == Tally { late: 51, cut_short: 9 }
}

test "the last riders of a span wait for a bus that comes after it" {
  expect Tally.of(sketch([9, 25], [(0, 60)]), span(0, 20), 10) == Tally { on_time: 14, late: 6 }
}

test "a tally matches standing at the stop" (
  scene: Scene,
  start: Early,
  length: Length,
  promise: Length,
) {
  var expected = Tally {}
  for minute in start..start + length {
    (waited, did_board) = scene.stand_at_stop(minute)
    if not scene.is_watched(minute) {
      expected.unobserved += 1
    } else if waited >= promise {
      expected.late += 1
    } else if did_board {
      expected.on_time += 1
    } else {
      expected.cut_short += 1
    }
  }

  expect Tally.of(scene.timeline(), span(start, start + length), promise) == expected
}

test "bunching raises the average wait" {
  hour = [span(0, 60)]
  expect average_wait(sketch([0, 10, 20, 30, 40, 50, 60], [(0, 60)]), hour, 10)
    == AverageWait { minutes: 4.5, is_lower_bound: false }
  expect average_wait(sketch([0, 0, 20, 20, 40, 40, 60], [(0, 60)]), hour, 10)
    == AverageWait { minutes: 9.5, is_lower_bound: false }
}

test "the average is of graded minutes, and is a lower bound if a wait never ended" {
  expect average_wait(sketch([], [(0, 12)]), [span(0, 60)], 10)
    == AverageWait { minutes: 11, is_lower_bound: true }
  expect average_wait(sketch([], [(0, 9)]), [span(0, 60)], 10) is none
}
