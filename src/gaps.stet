// Finds the stretches in which a span's riders were seen to have no bus.
import ./clock { Minute, Span }
import ./timeline { Timeline }

// What bounds a gap. Unless both ends are buses, the real gap may have been longer.
pub type Edge = bus | watch | period

pub data Gap { start: Minute, end: Minute, opened_by: Edge, closed_by: Edge }

pub fn Gap.minutes(self) -> Int { @end - @start }

// Returns the gaps of spans that are in order. One that lasts into later spans is listed once.
pub fn among(line: Timeline, spans: [Span]) -> List<Gap> {
  var gaps = spans.flat_map(span => during(line, span))
  gaps.dedup_by(gap => gap.end)
  gaps
}

// A gap starts no earlier than the span, so that the night isn't the morning's worst gap. It runs
// on past the span's end, because the span's last riders have to wait that out.
fn during(line: Timeline, span: Span) -> List<Gap> {
  var gaps = List<Gap>()
  for watch in line.watches[line.watches.partition_point(watch => watch.end <= span.start)..] {
    if watch.start >= span.end { break }
    var start = max(watch.start, span.start)
    while start < min(watch.end, span.end) {
      gap = gap_from(line, start, watch)

      // A bus in the span's last minute leaves none of its riders behind.
      if gap.opened_by == :bus and start == span.end - 1 { break }
      gaps.push(gap)
      start = gap.end
    }
  }

  gaps
}

fn gap_from(line: Timeline, start: Minute, watch: Span) -> Gap {
  opened_by: Edge = if line.wait_at(start) == :exactly(0) {
    :bus
  } else if start == watch.start {
    :watch
  } else {
    :period
  }

  if line.buses.get(line.first_bus_from(start + 1)) is some(next) and next.minute <= watch.end {
    Gap { start, end: next.minute, opened_by, closed_by: :bus }
  } else {
    Gap { start, end: watch.end, opened_by, closed_by: :watch }
  }
}

// Returns the longest gaps, with the earlier one first in a tie.
pub fn worst(gaps: [Gap], count: Size) -> List<Gap> {
  var ranked = gaps.sorted_by(gap => (-gap.minutes(), gap.start))
  ranked.truncate(count)
  ranked
}
