// Turns the times at which observers stood at a stop into the minutes that count as observed.
import ./clock { Span, Stretch }

pub spec fn are_apart(spans: [Span]) -> Bool {
  every i in 0..spans.size {
    every j in i + 1..spans.size { spans[i].end < spans[j].start }
  }
}

pub spec fn covers(spans: [Span], minute: Int) -> Bool {
  any span in spans { span.start <= minute < span.end }
}

pub spec fn includes(stretches: [Stretch], second: Int) -> Bool {
  any stretch in stretches { stretch.start <= second < stretch.end }
}

// A bus could have left unseen in any second that nobody was watching.
pub spec fn is_watched_throughout(stretches: [Stretch], minute: Int) -> Bool {
  every second in minute * 60..minute * 60 + 60 { includes(stretches, second) }
}

spec fn fills(stretch: Stretch, minute: Int) -> Bool {
  stretch.start <= minute * 60 and minute * 60 + 60 <= stretch.end
}

spec fn have_breaks_between(stretches: [Stretch]) -> Bool {
  every i in 0..stretches.size {
    every j in i + 1..stretches.size { stretches[i].end < stretches[j].start }
  }
}

// The stretches may be in any order, and may overlap.
pub fn whole_minutes(stretches: [Stretch]) -> List<Span> {
  claim are_apart(result)
  claim every minute: Int {
    covers(result, minute) == is_watched_throughout(stretches, minute)
  }

  // Joining comes first, so that two observers can share a minute.
  merged = merge(stretches)
  var spans = List<Span>()
  for at, stretch in merged {
    invariant every span in spans {
      every later in merged[at..] { span.end * 60 < later.start }
    }

    invariant every minute: Int {
      covers(spans, minute) == merged[..at].any(done => fills(done, minute))
    }

    (start, end) = (stretch.start.ceil_div(60), stretch.end.floor_div(60))
    if start < end { spans.push(Span { start, end }) }
  }

  prove every minute: Int {
    merged.any(stretch => fills(stretch, minute)) == is_watched_throughout(merged, minute)
  } by {
    one_stretch_fills(merged, minute)
  }

  spans
}

proof fn one_stretch_fills(stretches: [Stretch], minute: Int) {
  require have_breaks_between(stretches)

  claim stretches.any(stretch => fills(stretch, minute)) == is_watched_throughout(stretches, minute)

  // If the stretch that the minute begins in ends within it, nobody watches the next second.
  prove every stretch in stretches { not includes(stretches, stretch.end) }
}

// Joins stretches that overlap or touch, so that a change of observers doesn't interrupt a wait.
fn merge(stretches: [Stretch]) -> List<Stretch> {
  claim have_breaks_between(result)
  claim every second: Int { includes(result, second) == includes(stretches, second) }

  sorted = stretches.sorted_by(stretch => stretch.start)
  var merged = List<Stretch>()
  for at, stretch in sorted {
    invariant every done in merged {
      every later in sorted[at..] { done.start <= later.start }
    }

    invariant every second: Int { includes(merged, second) == includes(sorted[..at], second) }

    if merged.last() is some(last) and stretch.start <= last.end {
      merged[merged.size - 1] = Stretch { start: last.start, end: max(last.end, stretch.end) }
    } else {
      merged.push(stretch)
    }
  }

  merged
}
