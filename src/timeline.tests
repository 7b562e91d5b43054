import ./sketch { Early, Scene, sketch, span }

test "a rider waits for the next bus, and catches one that leaves in the same minute" {
  line = sketch([20, 10], [(0, 30)])
  expect line.wait_at(0) == :exactly(10)
  expect line.wait_at(10) == :exactly(0)
  expect line.wait_at(11) == :exactly(9)
}

test "a wait that outlasts the watch is only a lower bound" {
  line = sketch([10, 35], [(0, 30), (31, 40)])
  expect line.wait_at(11) == :at_least(19)
  expect line.wait_at(30) == :unobserved
  expect line.wait_at(31) == :exactly(4)
}

test "a bus in the minute that the watch ends gives an exact wait" {
  expect sketch([30], [(0, 30)]).wait_at(25) == :exactly(5)
}

test "watches that touch or overlap are one watch" {
  line = sketch([45], [(30, 50), (0, 30), (5, 10), (60, 70)])
  expect line.watches == [span(0, 50), span(60, 70)]
  expect line.wait_at(0) == :exactly(45)
}

test "two buses together are no better than one" {
  minute = each(0..40)
  expect sketch([10, 10, 30, 30], [(0, 35)]).wait_at(minute)
    == sketch([10, 30], [(0, 35)]).wait_at(minute)
}

test "waits match standing at the stop" (scene: Scene, minute: Early) {
  wait = scene.timeline().wait_at(minute)
  (waited, did_board) = scene.stand_at_stop(minute)
  if not scene.is_watched(minute) {
    expect wait == :unobserved
  } else if did_board {
    expect wait == :exactly(waited)
  } else {
    expect wait == :at_least(waited)
  }
}
