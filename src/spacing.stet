// How a span's buses were spaced, and what the same buses could have done if they'd come evenly.
import ./clock { Span }
import ./tally { Promise, Tally }
import ./timeline { Bus, Timeline, covers }

// Counts the buses that left in the span's observed minutes. Two that left together are two here,
// since they could be pulled apart.
pub fn buses_seen(line: Timeline, span: Span) -> Size {
  claim result == line.buses.count(bus => {
    span.start <= bus.minute < span.end and covers(line.watches, bus.minute)
  })

  line.buses_during(span).count(bus => line.watch_at(bus.minute) is not none)
}

// Returns the minutes since the bus before this one, if one watch saw both.
fn headway(line: Timeline, position: Size) -> Int? {
  require position < line.buses.size

  leader = try line.buses.get(position - 1)
  follower = line.buses[position]
  watch = try line.watch_at(follower.minute)
  if watch.start <= leader.minute { follower.minute - leader.minute } else { none }
}

// Two or more buses in a row, each close behind the one before it.
pub data Bunch { buses: List<Bus> } where buses.size >= 2

// Finds the span's buses that left at most `bunch_minutes` after another. A bunch's leader may be
// from before the span.
pub fn bunches(line: Timeline, span: Span, bunch_minutes: Size) -> List<Bunch> {
  var found = List<Bunch>()
  var leader = line.first_bus_from(span.start) - 1
  end = line.first_bus_from(span.end)
  while leader < end {
    var next = leader + 1
    while next < end and headway(line, next) is some(minutes) and minutes <= bunch_minutes {
      next += 1
    }

    if next - leader >= 2 { found.push(Bunch { buses: line.buses[leader..next] }) }
    leader = next
  }

  found
}

// Whether any of the span's buses was seen to leave sooner after another than the promise needs.
fn has_bus_to_spare(line: Timeline, span: Span, promise: Promise) -> Bool {
  for position in line.first_bus_from(span.start)..line.first_bus_from(span.end) {
    if headway(line, position) is some(minutes) and minutes < promise { return true }
  }

  false
}

// Returns how many of the graded minutes would be on time if the span's buses were spread evenly
// over its observed minutes. Each bus can keep the promise for `promise` minutes.
pub fn on_time_if_even(line: Timeline, span: Span, promise: Promise, tally: Tally) -> Size {
  require tally.total() == span.end - span.start

  spec observed_minutes = tally.total() - tally.unobserved

  claim tally.on_time <= result <= tally.graded()
  claim if result > tally.on_time {
    any i in 1..line.buses.size {
      span.start <= line.buses[i].minute < span.end
        and covers(line.watches, line.buses[i].minute)
        and line.buses[i].minute - line.buses[i - 1].minute < promise
    }
  }

  // Spacing makes no new buses.
  claim if result > tally.on_time {
    result * observed_minutes <= tally.graded() * buses_seen(line, span) * promise
  }

  // A thin but regular service can fit one extra bus into a span by the luck of where the span
  // starts. Spreading those out would blame spacing that has nothing wrong with it.
  if tally.late == 0 or not has_bus_to_spare(line, span, promise) { return tally.on_time }

  observed = tally.total() - tally.unobserved
  served = min(buses_seen(line, span) * promise, observed)
  max(tally.on_time, tally.graded().mul_div(served, observed, :floor) else never)
}
