import ./sketch { Early, Length, Scene, only, sketch, span }

fn bunched_minutes(line: Timeline, within: Span, bunch_minutes: Size) -> List<List<Int>> {
  only(line).bunches(within, bunch_minutes).map(bunch => bunch.buses.map(bus => Int(bus.minute)))
}

test "buses in unobserved minutes aren't counted as seen" {
  expect only(sketch([5, 25, 25, 35, 60], [(0, 20), (30, 90)])).count([span(0, 60)])
    == BusCounts { useful: 2, other: 0, unwatched: 2 }
}

test "a bunch is a run of buses that are each close behind the last" {
  line = sketch([0, 10, 12, 14, 17, 30, 30], [(0, 60)])
  expect bunched_minutes(line, span(0, 60), 2) == [[10, 12, 14], [30, 30]]
  expect bunched_minutes(line, span(0, 60), 0) == [[30, 30]]
}

test "a bus that follows too closely counts in its own span" {
  line = sketch([59, 60, 61], [(0, 120)])
  expect bunched_minutes(line, span(0, 60), 2).is_empty()
  expect bunched_minutes(line, span(60, 120), 2) == [[59, 60, 61]]
}

test "bunches hold just the buses that were seen close behind another" (
  scene: Scene,
  start: Early,
  length: Length,
  bunch_minutes: Early,
) {
  minutes = scene.buses.map(bus => Int(bus)).sorted()
  var followers = List<Int>()
  for i in 1..minutes.size {
    (before, now) = (minutes[i - 1], minutes[i])
    if now - before > bunch_minutes or not (start <= now < start + length) { continue }
    if every minute in before..now + 1 { scene.is_watched(minute) } { followers.push(now) }
  }

  found = bunched_minutes(scene.timeline(), span(start, start + length), bunch_minutes)
  expect found.flat_map(bunch => copy bunch[1..]) == followers
}
