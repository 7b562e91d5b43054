import time

fn row(stop: Str, minutes: Int, visit: Int? = none, last_stop: Text? = none) -> StopTime {
  date = time.Date.from_day_number(0)
  StopTime { date, time: ClockTime { minutes }, stop, trip: "t1", pattern: "p", visit, last_stop }
}

// Returns each departure's minute, position and last position, on a pattern such as "ABC".
fn placed(letters: Str, rows: [StopTime]) -> List<(Int, Int, Int)> {
  stops = Frozen.of(letters.char_list().map(letter => "{letter}"))
  departures(rows, "14", stops).map(seen => {
    (Int(seen.bus.minute), Int(seen.position), Int(seen.last_position))
  })
}

test "a trip runs to the end of its pattern" {
  expect placed("ABCD", [row("C", 9), row("A", 5)]) == [(9, 2, 3), (5, 0, 3)]
}

test "a last stop on any row holds for the whole trip" {
  expect placed("ABCD", [row("A", 5), row("B", 9, last_stop: "B")]) == [(5, 0, 1), (9, 1, 1)]
}

test "a bus that two observers recorded is one bus" {
  expect placed("AB", [row("A", 5), row("A", 5)]) == [(5, 0, 1)]
  expect placed("AB", [row("A", 5), row("A", 6)]) fails :two_times("A")
}

test "a stop that a loop passes twice needs its visit" {
  expect placed("ABA", [row("A", 5, visit: 1), row("A", 9, visit: 2)]) == [(5, 0, 2), (9, 2, 2)]
  expect placed("ABA", [row("A", 5)]) fails :visit_needed("A")
  expect placed("ABA", [row("A", 5, visit: each(Int.min_value(), 0, 3))]) fails :no_such_visit("A")
}

test "each of a stop's three visits is a call of its own" {
  rows = [row("A", 5, visit: 1), row("A", 9, visit: 2), row("A", 13, visit: 3)]
  expect placed("ABACAD", rows) == [(5, 0, 5), (9, 2, 5), (13, 4, 5)]
  expect placed("ABACAD", [row("A", 13, visit: 3, last_stop: "C")]) fails :last_stop_not_ahead("C")
}

test "a loop turns back at the earliest visit that fits" {
  expect placed("ABCBD", [row("A", 5, last_stop: "B")]) == [(5, 0, 1)]
  expect placed("ABCBD", [row("A", 5, last_stop: "B"), row("C", 9)]) == [(5, 0, 3), (9, 2, 3)]
}

test "rows that contradict the pattern or each other are refused" {
  expect placed("ABC", [row("X", 5)]) fails :stop_not_on_pattern("X")
  expect placed("ABC", [row("A", 5, last_stop: "X")]) fails :stop_not_on_pattern("X")
  expect placed("ABC", [row("A", 5, last_stop: "B"), row("C", 9)]) fails :last_stop_not_ahead("B")
  expect placed("ABC", [
    row("A", 5, last_stop: "B"),
    row("B", 9, last_stop: "C"),
  ]) fails :two_last_stops
}
