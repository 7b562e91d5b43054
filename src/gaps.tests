import ./sketch { Early, Length, Scene, sketch, span }

fn gap(opened_by: Edge, start: Int, end: Int, closed_by: Edge) -> Gap {
  Gap { start, end, opened_by, closed_by }
}

test "a gap runs from one bus to the next, and buses together leave none between them" {
  expect during(sketch([0, 5, 5, 30], [(0, 30)]), span(0, 30))
    == [gap(:bus, 0, 5, :bus), gap(:bus, 5, 30, :bus)]
}

test "no gap crosses unobserved minutes" {
  expect during(sketch([5, 50], [(0, 20), (40, 50)]), span(0, 60))
    == [gap(:watch, 0, 5, :bus), gap(:bus, 5, 20, :watch), gap(:watch, 40, 50, :bus)]
}

test "a gap is measured from the span's start, and on past its end" {
  expect during(sketch([0, 62, 100], [(0, 200)]), span(60, 70))
    == [gap(:period, 60, 62, :bus), gap(:bus, 62, 100, :bus)]
}

test "a gap in which none of the span's riders wait isn't the span's" {
  expect during(sketch([0, 60, 69, 200], [(0, 200)]), span(60, 70)) == [gap(:bus, 60, 69, :bus)]
}

test "the worst gaps are the longest, and then the earliest" {
  gaps = during(sketch([0, 10, 30, 35, 45], [(0, 45)]), span(0, 45))
  expect worst(gaps, 2) == [gap(:bus, 10, 30, :bus), gap(:bus, 0, 10, :bus)]
  expect worst(gaps, 9).size == 4
  expect worst(gaps, 0).is_empty()
}

test "every wait lies in one gap, and every gap was seen to be empty" (
  scene: Scene,
  start: Early,
  length: Length,
) {
  gaps = during(scene.timeline(), span(start, start + length))
  for minute in start..start + length {
    (waited, _) = scene.stand_at_stop(minute)
    if waited == 0 { continue }
    around = gaps.filter(found => found.start <= minute < found.end)
    expect around.map(found => Int(found.end)) == [minute + waited]
  }

  for found in gaps {
    expect start <= found.start < start + length and scene.is_watched(found.start)
    (waited, did_board) = scene.stand_at_stop(found.start + 1)
    expect found.minutes() == waited + 1
    expect (found.closed_by == :bus) == did_board
    expect (found.opened_by == :bus) == scene.buses.any(bus => bus == found.start)
  }
}
