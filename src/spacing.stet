// How a span's buses were spaced, and what the same buses could have done if they'd come evenly.
import ./clock { Span }
import ./tally { Promise, Tally }
import ./timeline { Bus, Run, Timeline }
import ./watching { covers }

// Two or more different buses in a row, each close behind the one before it.
pub data Bunch { buses: List<Bus> } where buses.size >= 2

// Finds the bunches among some of the line's buses, which are in the line's order.
pub fn bunches(line: Timeline, buses: [read Bus], bunch_minutes: Size) -> List<Bunch> {
  var found = List<Bunch>(), start = 0
  while start < buses.size {
    end = start + group_size(line, buses[start..], bunch_minutes)
    if end - start >= 2 {
      found.push(Bunch { buses: buses[start..end].map(bus => copy bus) })
    }

    start = end
  }

  found
}

// Counts the first bus and those that follow it closely, until one of them comes round again.
fn group_size(line: Timeline, buses: [read Bus], bunch_minutes: Size) -> Size {
  var runs = Set<read Run>()
  for at in 1..buses.size {
    if not is_close_behind(line, buses[at - 1], buses[at], bunch_minutes) { return at }
    runs.add(buses[at - 1].run)
    if runs.has(buses[at].run) { return at }
  }

  buses.size
}

// Whether one watch saw both buses leave, at most `bunch_minutes` apart.
fn is_close_behind(line: Timeline, leader: Bus, follower: Bus, bunch_minutes: Size) -> Bool {
  follower.minute - leader.minute <= bunch_minutes
    and line.watch_at(follower.minute) is some(watch)
    and watch.start <= leader.minute
}

// Whether the bus at this position or the one before it left in the span, and the stop was watched
// from when the first of them left until the second did.
spec fn is_seen_pair(line: Timeline, span: Span, position: Int) -> Bool {
  if not (1 <= position < line.buses.size) { return false }

  (leader, follower) = (line.buses[position - 1].minute, line.buses[position].minute)
  (span.start <= leader < span.end or span.start <= follower < span.end)
    and covers(line.watches, leader)
    and every minute in leader..follower { covers(line.watches, minute) }
}

pub spec fn has_close_pair(line: Timeline, span: Span, promise: Int) -> Bool {
  any i in 1..line.buses.size {
    is_seen_pair(line, span, i)
      and line.buses[i].run != line.buses[i - 1].run
      and line.buses[i].minute - line.buses[i - 1].minute < promise
  }
}

// The most minutes that this call could serve, however far the other buses were moved from it.
// That's the whole promise, unless the same bus had only just left.
pub spec fn most_served(line: Timeline, position: Int, promise: Int) -> Int {
  bus = line.buses.get(position) else return promise
  before = line.buses[..position].last_where(other => other.run == bus.run) else return promise
  min(bus.minute - before.minute, promise)
}

// The minutes that the span's pairs spare, among the first `count` buses.
pub spec fn spare_among(line: Timeline, span: Span, promise: Int, count: Int) -> Int {
  range_list(1, count).sum(i => {
    if not is_seen_pair(line, span, i) { return 0 }
    max(most_served(line, i, promise) - (line.buses[i].minute - line.buses[i - 1].minute), 0)
  })
}

// Returns how much longer this bus could usefully have left after the one before it, if the stop
// was watched from one until the other. As with a wait, a bus in the minute that the watch ends
// counts.
fn spared_by(line: Timeline, position: Size, promise: Promise) -> Size {
  require 1 <= position < line.buses.size

  (leader, follower) = (line.buses[position - 1].minute, line.buses[position].minute)
  watch = line.watch_at(leader) else return 0
  if follower > watch.end { return 0 }
  max(widest_headway(line, position, promise) - (follower - leader), 0)
}

// No spacing can put a bus further behind the one before it than it is behind its own last call.
fn widest_headway(line: Timeline, position: Size, promise: Promise) -> Int {
  require position < line.buses.size

  claim result == most_served(line, position, promise)

  bus = line.buses[position]
  recent = line.buses[line.first_bus_from(bus.minute - promise)..position]
  own_call = recent.last_where(other => other.run == bus.run) else return promise
  bus.minute - own_call.minute
}

// Adds up what's spared by each two buses in a row, of which at least one left in the span.
fn spare_minutes(line: Timeline, span: Span, promise: Promise) -> Size {
  claim result == spare_among(line, span, promise, line.buses.size)

  (first, end) = (line.first_bus_from(span.start), line.first_bus_from(span.end))
  if first == end { return 0 }

  var spare = 0
  for position in max(first, 1)..min(end + 1, line.buses.size) {
    invariant spare == spare_among(line, span, promise, position)

    spare += spared_by(line, position, promise)
  }

  spare
}

// Returns how many of the graded minutes would be on time if the span's buses came evenly. Each
// spare minute mends one late one.
pub fn on_time_if_even(line: Timeline, span: Span, promise: Promise, tally: Tally) -> Size {
  require tally.total() == span.end - span.start

  claim result == tally.on_time + min(spare_among(line, span, promise, line.buses.size), tally.late)
  claim tally.on_time <= result <= tally.graded()
  claim if result > tally.on_time { has_close_pair(line, span, promise) }

  tally.on_time + min(spare_minutes(line, span, promise), tally.late)
}
