import ./sketch { run_named, stretch }

fn stops_of(letters: Str) -> List<Text> { letters.char_list().map(letter => "{letter}") }

// A bus on a pattern such as "ABC", in which each letter is a stop.
fn departure(letters: Str, position: Size, last_position: Size, minute: Int = 0) -> Departure {
  bus = Bus { minute, route: letters, run: run_named("t{minute}") }
  Departure { bus, stops: Frozen.of(stops_of(letters)), position, last_position }
}

fn journey(from: Str, to: Str) -> Journey { Journey { name: "{from} to {to}", from, to } }

test "a bus serves the stops that are still ahead of it" {
  expect departure("ABCD", 1, 3).serves(journey("B", "C"))
  expect departure("ABCD", 1, 3).serves(journey("B", "D"))
  expect not departure("ABCD", 1, 3).serves(journey("B", "A"))
  expect not departure("ABCD", 1, 3).serves(journey("A", "D"))
}

test "a bus that turns back serves its last stop, and none beyond it" {
  expect departure("ABCD", 0, 2).serves(journey("A", "C"))
  expect not departure("ABCD", 0, 2).serves(journey("A", "D"))
}

test "a loop serves a journey as it sets out, and not as it finishes" {
  expect departure("ABCA", 0, 3).serves(journey("A", "C"))
  expect departure("ABCA", 2, 3).serves(journey("C", "A"))
  expect not departure("ABCA", 3, 3).serves(journey("A", "C"))
}

test "a pattern links two stops only in its own direction" {
  pattern = Pattern { id: "out", route: "14", stops: stops_of("ABCB") }
  expect pattern.links(journey("A", "C")) and pattern.links(journey("C", "B"))
  expect not pattern.links(journey("B", "A")) and not pattern.links(journey("X", "A"))
}

test "routes that share both ends are combined, and the others are left out" {
  log = StopLog {
    departures: [
      departure("AXD", 0, 2, minute: 20),
      departure("ABC", 0, 2, minute: 5),
      departure("ABCD", 0, 3, minute: 10),
      departure("ABCD", 0, 1, minute: 15),
      departure("DCBA", 3, 3, minute: 16),
    ],
    watches: [stretch(0, 30)],
  }

  line = log.timeline(journey("A", "D"))
  expect line.buses.map(bus => bus.route) == ["ABCD", "AXD"]
  expect line.wait_at(0) == :exactly(10)
  expect line.wait_at(11) == :exactly(9)
}
