import ./sketch { Early, Length, Scene, sketch, span }

// Returns the on-time minutes of a watched hour, as they were and with even spacing.
fn actual_and_even(buses: [Int]) -> (Int, Int) {
  line = sketch(buses, [(-10, 200)])
  tally = Tally.of(line, span(0, 60), 10)
  (tally.on_time, on_time_if_even(line, span(0, 60), 10, tally))
}

fn bunched_minutes(line: Timeline, within: Span, bunch_minutes: Size) -> List<List<Int>> {
  bunches(line, within, bunch_minutes).map(bunch => bunch.buses.map(bus => Int(bus.minute)))
}

test "six buses an hour are enough, however they came" {
  expect actual_and_even([0, 0, 20, 20, 40, 40, 60]) == (30, 60)
  expect actual_and_even([-1, 0, 0, 0, 0, 0, 0, 120]) == (1, 60)
}

test "the first bus can leave later only if one was seen shortly before it" {
  expect actual_and_even([0, 0, 0, 0, 0, 0, 120]) == (1, 51)
  expect actual_and_even([-10, 0, 0, 0, 0, 0, 0, 120]) == (1, 51)
}

test "four buses an hour aren't enough, and the next hour's bus isn't borrowed" {
  expect actual_and_even([0, 1, 30, 31, 60]) == (22, 40)
}

test "a regular service gains nothing, wherever the span cuts it" {
  (every_minutes, start, length) = (each(8..=16), each(0..16), each(55, 60, 61, 65))
  line = sketch(List.filled_by(20, i => i * every_minutes), [(0, 150)])
  within = span(start, start + length)
  tally = Tally.of(line, within, 10)
  expect on_time_if_even(line, within, 10, tally) == tally.on_time
}

test "spare minutes mend late minutes, and not those that were cut short" {
  line = sketch([0, 0, 0, 0, 0], [(0, 60)])
  tally = Tally.of(line, span(0, 60), 10)
  expect tally == Tally { on_time: 1, late: 50, cut_short: 9 }
  expect on_time_if_even(line, span(0, 60), 10, tally) == 41

  plenty = sketch(List.filled(9, 0), [(0, 60)])
  expect on_time_if_even(plenty, span(0, 60), 10, Tally.of(plenty, span(0, 60), 10)) == 51
}

test "the answer is what riders would find if the buses really came evenly" {
  count = each(2..=12)
  even = Scene {
    buses: List.filled_by(count, i => (i + 1) * 60 / count - 1),
    watches: [(0, 30), (30, 30)],
  }

  on_time = List.filled_by(60, minute => even.stand_at_stop(minute).0).count(wait => wait < 10)
  expect actual_and_even(List.filled(count, 0) + [-1]).1 == on_time
}

test "buses in unobserved minutes aren't counted as seen" {
  expect buses_seen(sketch([5, 25, 25, 35, 60], [(0, 20), (30, 90)]), span(0, 60)) == 2
}

test "a bunch is a run of buses that are each close behind the last" {
  line = sketch([0, 10, 12, 14, 17, 30, 30], [(0, 60)])
  expect bunched_minutes(line, span(0, 60), 2) == [[10, 12, 14], [30, 30]]
  expect bunched_minutes(line, span(0, 60), 0) == [[30, 30]]
}

test "a bus that follows too closely counts in its own span" {
  line = sketch([59, 60, 61], [(0, 120)])
  expect bunched_minutes(line, span(0, 60), 2).is_empty()
  expect bunched_minutes(line, span(60, 120), 2) == [[59, 60, 61]]
}

test "bunches hold just the buses that were seen close behind another" (
  scene: Scene,
  start: Early,
  length: Length,
  bunch_minutes: Early,
) {
  minutes = scene.buses.map(bus => Int(bus)).sorted()
  var followers = List<Int>()
  for i in 1..minutes.size {
    (before, now) = (minutes[i - 1], minutes[i])
    if now - before > bunch_minutes or not (start <= now < start + length) { continue }
    if every minute in before..now + 1 { scene.is_watched(minute) } { followers.push(now) }
  }

  found = bunched_minutes(scene.timeline(), span(start, start + length), bunch_minutes)
  expect found.flat_map(bunch => copy bunch[1..]) == followers
}
