import ./sketch { Scene, sketch, span }

// Returns the on-time minutes of a watched hour, as they were and with even spacing.
fn actual_and_even(buses: [Int]) -> (Int, Int) {
  line = sketch(buses, [(-10, 200)])
  tally = Tally.of(line, span(0, 60), 10)
  (tally.on_time, on_time_if_even(line, span(0, 60), 10, tally))
}

test "six buses an hour are enough, however they came" {
  expect actual_and_even([0, 0, 20, 20, 40, 40, 60]) == (30, 60)
  expect actual_and_even([-1, 0, 0, 0, 0, 0, 0, 120]) == (1, 60)
}

test "the first bus can leave later only if one was seen shortly before it" {
  expect actual_and_even([0, 0, 0, 0, 0, 0, 120]) == (1, 51)
  expect actual_and_even([-10, 0, 0, 0, 0, 0, 0, 120]) == (1, 51)
}

test "four buses an hour aren't enough, and the next hour's bus isn't borrowed" {
  expect actual_and_even([0, 1, 30, 31, 60]) == (22, 40)
}

test "a regular service gains nothing, wherever the span cuts it" {
  (every_minutes, start, length) = (each(8..=16), each(0..16), each(55, 60, 61, 65))
  line = sketch(List.filled_by(20, i => i * every_minutes), [(0, 150)])
  within = span(start, start + length)
  tally = Tally.of(line, within, 10)
  expect on_time_if_even(line, within, 10, tally) == tally.on_time
}

test "spare minutes mend late minutes, and not those that were cut short" {
  line = sketch([0, 0, 0, 0, 0], [(0, 60)])
  tally = Tally.of(line, span(0, 60), 10)
  expect tally == Tally { on_time: 1, late: 50, cut_short: 9 }
  expect on_time_if_even(line, span(0, 60), 10, tally) == 41

  plenty = sketch(List.filled(9, 0), [(0, 60)])
  expect on_time_if_even(plenty, span(0, 60), 10, Tally.of(plenty, span(0, 60), 10)) == 51
}

test "the answer is what riders would find if the buses really came evenly" {
  count = each(2..=12)
  even = Scene {
    buses: List.filled_by(count, i => (i + 1) * 60 / count - 1),
    watches: [(0, 30), (30, 30)],
  }

  on_time = List.filled_by(60, minute => even.stand_at_stop(minute).0).count(wait => wait < 10)
  expect actual_and_even(List.filled(count, 0) + [-1]).1 == on_time
}
