// Sorts the minutes of a span by what a rider who arrived in each would have found.
import ./clock { Minute, Span, minutes_per_day }
import ./grades { Scale, Score }
import ./timeline { Timeline, Wait, has_bus_at }
import ./watching { covers }

// The advertised minutes between buses. It's kept for a rider who waits less than that.
pub type Promise = Int where 1 <= it <= minutes_per_day

pub type Outcome =
  | on_time
  | late
  | cut_short  // The watch ended too soon to tell.
  | unobserved

pub fn outcome(wait: Wait, promise: Promise) -> Outcome {
  match wait {
    :exactly(minutes) => if minutes < promise { :on_time } else { :late }
    // Dropping every unfinished wait would excuse a stop where no bus ever came.
    :at_least(minutes) => if minutes < promise { :cut_short } else { :late }
    :unobserved => :unobserved
  }
}

// The rider saw a bus within the promise, with no break in the watch before it.
pub spec fn is_on_time(line: Timeline, minute: Int, promise: Int) -> Bool {
  covers(line.watches, minute) and any bus in line.buses {
    minute <= bus.minute < minute + promise and line.is_seen_empty(minute, bus.minute)
  }
}

// The whole of the promised time was watched, and no bus came in it.
pub spec fn is_late(line: Timeline, minute: Int, promise: Int) -> Bool {
  line.is_seen_empty(minute, minute + promise)
}

pub spec fn outcome_of(line: Timeline, minute: Int, promise: Int) -> Outcome {
  opaque
  if not covers(line.watches, minute) { return :unobserved }
  if is_on_time(line, minute, promise) { return :on_time }
  if is_late(line, minute, promise) { :late } else { :cut_short }
}

fn outcome_at(line: Timeline, minute: Minute, promise: Promise) -> Outcome {
  claim (result is :unobserved) == not covers(line.watches, minute)
  claim (result is :on_time) == is_on_time(line, minute, promise)
  claim (result is :late) == is_late(line, minute, promise)
  claim result == outcome_of(line, minute, promise)

  outcome(line.wait_at(minute), promise)
}

// How many minutes had each outcome.
pub data Tally { on_time: Size = 0, late: Size = 0, cut_short: Size = 0, unobserved: Size = 0 }

pub spec fn count_of(tally: Tally, kind: Outcome) -> Int {
  match kind {
    :on_time => tally.on_time
    :late => tally.late
    :cut_short => tally.cut_short
    :unobserved => tally.unobserved
  }
}

pub fn Tally.graded(self) -> Int { @on_time + @late }

pub fn Tally.total(self) -> Int { @on_time + @late + @cut_short + @unobserved }

// The score that the graded minutes earn.
internal fn Tally.score(self, scale: Scale) -> Score {
  require @graded() > 0

  scale.score(@on_time, @graded())
}

// The score for the "Caution" line, which shows how far short watches could have flattered a grade.
internal fn Tally.score_if_cut_short_were_late(self, scale: Scale) -> Score {
  require @graded() > 0

  scale.score(@on_time, @graded() + @cut_short)
}

pub fn Tally.plus(self, other: Tally) -> Tally {
  Tally {
    on_time: @on_time + other.on_time,
    late: @late + other.late,
    cut_short: @cut_short + other.cut_short,
    unobserved: @unobserved + other.unobserved,
  }
}

pub fn Tally.sum(tallies: [Tally]) -> Tally {
  claim every kind: Outcome {
    count_of(result, kind) == tallies.sum(tally => count_of(tally, kind))
  }

  var sum = Tally {}
  for tally in tallies { sum = sum.plus(tally) }

  sum
}

pub fn Tally.of(line: Timeline, span: Span, promise: Promise) -> Tally {
  spec minutes = range_list(span.start, span.end)

  claim result.total() == span.end - span.start
  claim result.unobserved == minutes.count(minute => not covers(line.watches, minute))
  claim result.on_time == minutes.count(minute => is_on_time(line, minute, promise))
  claim result.late == minutes.count(minute => is_late(line, minute, promise))
  claim every kind: Outcome {
    count_of(result, kind) == minutes.count(minute => outcome_of(line, minute, promise) == kind)
  }

  var tally = Tally {}
  for minute in span.start..span.end {
    invariant every kind: Outcome {
      count_of(tally, kind)
        == range_list(span.start, minute).count(done => outcome_of(line, done, promise) == kind)
    }

    match outcome_at(line, minute, promise) {
      :on_time => tally.on_time += 1
      :late => tally.late += 1
      :cut_short => tally.cut_short += 1
      :unobserved => tally.unobserved += 1
    }
  }

  tally
}

pub type Tenths = Decimal(1)

// If a graded wait outlasted its watch, the real average is at least `minutes`.
pub data AverageWait { minutes: Tenths, is_lower_bound: Bool }

spec fn is_graded(line: Timeline, minute: Int, promise: Int) -> Bool {
  is_on_time(line, minute, promise) or is_late(line, minute, promise)
}

// The wait of a graded minute's rider. Any other minute's is left out.
spec fn graded_wait(line: Timeline, minute: Int, promise: Int) -> Wait? {
  if is_graded(line, minute, promise) { line.wait_at(try Minute.of(minute)) } else { none }
}

spec fn count_graded(line: Timeline, start: Int, end: Int, promise: Int) -> Int {
  range_list(start, end).count(minute => is_graded(line, minute, promise))
}

spec fn total_wait(line: Timeline, start: Int, end: Int, promise: Int) -> Int {
  range_list(start, end).sum(minute => match graded_wait(line, minute, promise) {
    some(:exactly(minutes) | :at_least(minutes)) => minutes
    else => 0
  })
}

spec fn has_unfinished_wait(line: Timeline, start: Int, end: Int, promise: Int) -> Bool {
  any minute in start..end { graded_wait(line, minute, promise) is some(:at_least(_)) }
}

// Averages the waits of the graded minutes, or returns none if there aren't any.
pub fn average_wait(line: Timeline, spans: [Span], promise: Promise) -> AverageWait? {
  spec riders = spans.sum(span => count_graded(line, span.start, span.end, promise))
  spec waited = spans.sum(span => total_wait(line, span.start, span.end, promise))

  claim (result is none) == (riders == 0)

  // It's within half of a tenth of the exact average.
  claim if result is some(average) {
    -riders < 2 * (average.minutes.units * riders - waited * 10) <= riders
      and average.is_lower_bound
        == spans.any(span => has_unfinished_wait(line, span.start, span.end, promise))
  }

  var total: i128 = 0, graded: i128 = 0, is_lower_bound = false
  for at, span in spans {
    invariant total >= 0
    invariant graded == spans[..at].sum(done => count_graded(line, done.start, done.end, promise))
    invariant total == spans[..at].sum(done => total_wait(line, done.start, done.end, promise))
    invariant is_lower_bound
      == spans[..at].any(done => has_unfinished_wait(line, done.start, done.end, promise))

    spec before = (graded, total, is_lower_bound)
    for minute in span.start..span.end {
      invariant total >= 0
      invariant graded == before.0 + count_graded(line, span.start, minute, promise)
      invariant total == before.1 + total_wait(line, span.start, minute, promise)
      invariant is_lower_bound
        == (before.2 or has_unfinished_wait(line, span.start, minute, promise))

      prove is_graded(line, minute, promise)
        == (outcome_at(line, minute, promise) is :on_time | :late)
      wait = line.wait_at(minute)
      if wait is :exactly(minutes) | :at_least(minutes)
          and outcome(wait, promise) is :on_time | :late {
        total += minutes
        graded += 1
        if wait is :at_least(_) { is_lower_bound = true }
      }
    }
  }

  if graded == 0 { return none }
  nearest_tenths = (total * 10 + graded / 2) / graded
  AverageWait { minutes: Tenths.units(Int(nearest_tenths)), is_lower_bound }
}
