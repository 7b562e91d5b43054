// Proves that the evenly spaced figure is the best that moving a span's buses can reach. Nothing
// here runs. A timetable is the minutes at which buses leave, in order.
import ../clock { Span }
import ../spacing { on_time_if_even, spare_among }
import ../tally { Promise, Tally, is_late, is_on_time }
import ../timeline { Timeline }
import ../watching { covers }

spec fn timetable(line: Timeline) -> [Int] { line.buses.map(bus => Int(bus.minute)) }

spec fn is_served(times: [Int], minute: Int, promise: Int) -> Bool {
  any time in times { minute <= time < minute + promise }
}

spec fn count_served(times: [Int], start: Int, end: Int, promise: Int) -> Int {
  range_list(start, end).count(minute => is_served(times, minute, promise))
}

spec fn is_in_order(times: [Int]) -> Bool {
  every i in 0..times.size {
    every j in i + 1..times.size { times[i] <= times[j] }
  }
}

// The span's buses stay within it, the others stay where they were, and no earlier rider loses out.
spec fn is_fair_move(times: [Int], moved: [Int], span: Span, promise: Int) -> Bool {
  moved.size == times.size
    and is_in_order(moved)
    and every i, time in times {
      if span.start <= time < span.end {
        span.start <= moved[i] < span.end
      } else {
        moved[i] == time
      }
    }
    and every minute: Int {
      if minute < span.start and is_served(times, minute, promise) {
        is_served(moved, minute, promise)
      }
    }
}

// One watch saw the whole span, and the bus on each side of it.
spec fn is_fully_watched(line: Timeline, span: Span) -> Bool {
  any watch in line.watches {
    line.buses.any(bus => watch.start <= bus.minute < span.start)
      and line.buses.any(bus => span.end <= bus.minute <= watch.end)
  }
}

// A timetable moves each call by itself, which a bus that calls twice couldn't do. So this is for
// every span whose figure isn't an estimate.
pub proof fn figure_is_the_best(line: Timeline, span: Span, promise: Promise, figure: Int) {
  require is_fully_watched(line, span), not line.has_loop_in(span)
  require figure == on_time_if_even(line, span, promise, Tally.of(line, span, promise))

  // No fair move does better, and one does as well.
  claim every moved: [Int] {
    if is_fair_move(timetable(line), moved, span, promise) {
      count_served(moved, span.start, span.end, promise) <= figure
    }
  }

  claim any moved: [Int] {
    is_fair_move(timetable(line), moved, span, promise)
      and count_served(moved, span.start, span.end, promise) == figure
  }

  spec times = timetable(line)
  spec first = line.first_bus_from(span.start)
  spec end = line.first_bus_from(span.end)
  tally_counts_served(line, span, promise, first, end, span.end)
  spec is_narrow = times[end] - times[first - 1] < promise
  if not is_narrow {
    spare_is_overlap(line, span, promise, first, end, line.buses.size)
  }

  if is_narrow {
    // The bus after the span serves all of it, wherever the others go. That bus may be one that
    // left just before the span and came round again, and so spares less than it overlaps.
    prove every minute in span.start..span.end { is_served(times, minute, promise) }
    prove count_served(times, span.start, span.end, promise) == span.end - span.start
  } else if first < end {
    served_and_overlap_fill_capacity(times, span, promise, first, end)

    // The figure is all that the buses could serve, which no move beats and spreading them reaches.
    prove figure == min(span.end - span.start, capacity(times, span, promise, first, end))
    prove every moved: [Int] {
      if is_fair_move(times, moved, span, promise) {
        count_served(moved, span.start, span.end, promise) <= figure
      }
    } by {
      no_move_beats_capacity(times, moved, span, promise, first, end)
    }

    spreading_reaches_capacity(times, span, promise, first, end)
  }
}

// The span's buses are `times[first..end]`, and there's another on each side of them.
spec fn is_framed(times: [Int], span: Span, first: Int, end: Int) -> Bool {
  is_in_order(times)
    and 1 <= first <= end < times.size
    and times[first - 1] < span.start <= times[first]
    and times[end - 1] < span.end <= times[end]
}

// The latest that the span's first bus can usefully leave without making an earlier rider late.
spec fn latest_first(times: [Int], span: Span, promise: Int, first: Int) -> Int {
  require 1 <= first < times.size

  min(max(times[first], times[first - 1] + promise), span.start + promise - 1)
}

// The most minutes that the first bus, the others in the span and the one after it can each serve.
spec fn capacity(times: [Int], span: Span, promise: Int, first: Int, end: Int) -> Int {
  require is_framed(times, span, first, end)

  latest_first(times, span, promise, first)
    + 1
    - span.start
    + (end - first - 1) * promise
    + max(span.end - 1 + promise - times[end], 0)
}

// How much sooner than promised each of `times[first..end]` follows the one before, in all.
spec fn overlap(times: [Int], promise: Int, first: Int, end: Int) -> Int {
  require first >= 1, end <= times.size
  decreases end - first
  claim result >= 0

  if end <= first { return 0 }
  overlap(times, promise, first, end - 1) + max(promise - (times[end - 1] - times[end - 2]), 0)
}

proof fn tally_counts_served(
  line: Timeline,
  span: Span,
  promise: Promise,
  first: Int,
  end: Int,
  until: Int,
) {
  spec times = timetable(line)
  spec minutes = range_list(span.start, until)
  spec served = count_served(times, span.start, until, promise)

  require is_framed(times, span, first, end), span.start <= until <= span.end
  require every minute in times[first - 1]..times[end] { covers(line.watches, minute) }
  decreases until - span.start

  claim minutes.count(minute => is_on_time(line, minute, promise)) == served
  claim minutes.count(minute => is_late(line, minute, promise)) == until - span.start - served

  if until > span.start {
    tally_counts_served(line, span, promise, first, end, until - 1)
    spec next = line.first_bus_from(until - 1)
    prove is_served(times, until - 1, promise) == (times[next] < until - 1 + promise)
    prove is_on_time(line, until - 1, promise) == is_served(times, until - 1, promise)
    prove is_late(line, until - 1, promise) == not is_served(times, until - 1, promise)
  }
}

proof fn spare_is_overlap(
  line: Timeline,
  span: Span,
  promise: Promise,
  first: Int,
  end: Int,
  count: Int,
) {
  spec times = timetable(line)

  require is_framed(times, span, first, end), 1 <= count <= times.size
  require not line.has_loop_in(span), times[end] - times[first - 1] >= promise
  require every minute in times[first - 1]..times[end] { covers(line.watches, minute) }
  decreases count

  claim spare_among(line, span, promise, count)
    == if first == end { 0 } else { overlap(times, promise, first, min(count, end + 1)) }

  if count > 1 { spare_is_overlap(line, span, promise, first, end, count - 1) }
  if first <= count - 1 <= end {
    serves_whole_promise(line, span, promise, first, end, count - 1)
  }
}

// A bus in the span has no other call, and the next one's last call was before the span.
proof fn serves_whole_promise(
  line: Timeline,
  span: Span,
  promise: Promise,
  first: Int,
  end: Int,
  position: Int,
) {
  spec times = timetable(line)

  require is_framed(times, span, first, end), first <= position <= end
  require not line.has_loop_in(span), times[end] - times[first - 1] >= promise

  claim spacing.most_served(line, position, promise) == promise
}

// Between two buses, those served are the riders who come within the promise of the second.
proof fn served_in_gap(times: [Int], promise: Int, next: Int, start: Int, from: Int, to: Int) {
  require is_in_order(times), promise >= 1, 1 <= next < times.size
  require start <= from, times[next - 1] < from <= to <= times[next] + 1
  decreases to - from
  claim count_served(times, start, to, promise)
    == count_served(times, start, from, promise) + max(to - max(from, times[next] - promise + 1), 0)

  if to > from { served_in_gap(times, promise, next, start, from, to - 1) }
}

// Each bus after the first adds the whole promise, as minutes served or as overlap.
proof fn served_up_to(times: [Int], span: Span, promise: Int, first: Int, end: Int, last: Int) {
  require is_framed(times, span, first, end), promise >= 1, first <= last < end
  decreases last - first
  claim count_served(times, span.start, times[last] + 1, promise)
      + overlap(times, promise, first, last + 1)
    == latest_first(times, span, promise, first) + 1 - span.start + (last - first) * promise

  if last > first { served_up_to(times, span, promise, first, end, last - 1) }
  spec from = max(times[last - 1] + 1, span.start)
  served_in_gap(times, promise, last, span.start, from, times[last] + 1)
}

proof fn served_and_overlap_fill_capacity(
  times: [Int],
  span: Span,
  promise: Int,
  first: Int,
  end: Int,
) {
  require is_framed(times, span, first, end), promise >= 1, first < end
  claim count_served(times, span.start, span.end, promise) + overlap(times, promise, first, end + 1)
    == capacity(times, span, promise, first, end)

  served_up_to(times, span, promise, first, end, end - 1)
  served_in_gap(times, promise, end, span.start, times[end - 1] + 1, span.end)
}

proof fn no_move_beats_capacity(
  times: [Int],
  moved: [Int],
  span: Span,
  promise: Int,
  first: Int,
  end: Int,
) {
  require is_framed(times, span, first, end), promise >= 1, first < end
  require is_fair_move(times, moved, span, promise)
  claim count_served(moved, span.start, span.end, promise)
    <= min(span.end - span.start, capacity(times, span, promise, first, end))

  served_and_overlap_fill_capacity(moved, span, promise, first, end)

  // This is the rider whom a later first bus would strand.
  spec rider = latest_first(times, span, promise, first) - promise + 1
  if rider < span.start { prove is_served(times, rider, promise) }
}

// Sends the first bus as late as it can go, and each of the others a whole promise after the last.
spec fn spread(times: [Int], span: Span, promise: Int, first: Int, end: Int) -> [Int] {
  require is_framed(times, span, first, end)

  range_list(0, times.size).map(i => {
    if not (first <= i < end) { return times[i] }
    min(latest_first(times, span, promise, first) + (i - first) * promise, span.end - 1)
  })
}

proof fn spreading_reaches_capacity(times: [Int], span: Span, promise: Int, first: Int, end: Int) {
  require is_framed(times, span, first, end), promise >= 1, first < end

  spec moved = spread(times, span, promise, first, end)

  claim is_fair_move(times, moved, span, promise)
  claim count_served(moved, span.start, span.end, promise)
    == min(span.end - span.start, capacity(times, span, promise, first, end))

  spreading_leaves_no_gap(moved, span, promise, first, end, end - 1)
  served_in_gap(moved, promise, end, span.start, moved[end - 1] + 1, span.end)
}

proof fn spreading_leaves_no_gap(
  times: [Int],
  span: Span,
  promise: Int,
  first: Int,
  end: Int,
  last: Int,
) {
  require is_framed(times, span, first, end), promise >= 1, first <= last < end
  require times[first] < span.start + promise
  require every i in first + 1..end { times[i] <= times[i - 1] + promise }
  decreases last - first
  claim count_served(times, span.start, times[last] + 1, promise) == times[last] + 1 - span.start

  if last > first {
    spreading_leaves_no_gap(times, span, promise, first, end, last - 1)
  }
}
