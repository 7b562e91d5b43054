// Decides which of the buses at a journey's first stop are in a period's counts and bunches.
import ./clock { Span }
import ./plan { Dates }
import ./service { Journey, StopLog }
import ./spacing { Bunch }
import ./timeline { Bus, Timeline }
import ./watching { covers }

// The timelines hold a skipped date's buses and watches too, since another date's riders may have
// met them.
pub data Traffic { useful: Timeline, others: Timeline, skipped_days: Set<Int> }

pub fn Traffic.new(log: StopLog, journey: Journey, dates: Dates) -> Traffic {
  claim identical(result.useful, log.timeline(journey))
  claim identical(result.others, log.other_buses(journey))
  claim every day: Int { result.skipped_days.has(day) == dates.skips(day) }

  Traffic {
    useful: log.timeline(journey),
    others: log.other_buses(journey),
    skipped_days: dates.skipped_days(),
  }
}

// A skipped date's bus counts only if the span's riders were seen to catch it.
fn Traffic.takes_in(self, bus: Bus, is_useful: Bool, span: Span) -> Bool {
  if not bus.is_under(@skipped_days) { return true }
  is_useful and span.start <= bus.minute < span.end and @useful.watch_at(bus.minute) is not none
}

pub data BusCounts {
  useful: Size,     // They served the journey, and left in the period's observed minutes.
  other: Size,      // They left in those minutes, but turned back or went elsewhere.
  unwatched: Size,  // They served the journey outside any watch, so a watch may be missing.
}

pub fn Traffic.count(self, spans: [Span]) -> BusCounts {
  BusCounts {
    useful: spans.sum(span => @count_in(span, is_useful: true, is_watched: true)),
    other: spans.sum(span => @count_in(span, is_useful: false, is_watched: true)),
    unwatched: spans.sum(span => @count_in(span, is_useful: true, is_watched: false)),
  }
}

// Two buses that left together are two here.
fn Traffic.count_in(self, span: Span, is_useful: Bool, is_watched: Bool) -> Size {
  // Every useful bus in the span's observed minutes counts, whatever is skipped.
  claim if is_useful and is_watched {
    result == @useful.buses.count(bus => {
      span.start <= bus.minute < span.end and covers(@useful.watches, bus.minute)
    })
  }

  line = if is_useful { @useful } else { @others }
  prove line.buses_during(span).count(bus => line.watch_at(bus.minute) is not none)
    == line.buses.count(bus => {
      span.start <= bus.minute < span.end and covers(line.watches, bus.minute)
    })

  line.buses_during(span).count(bus => {
    (line.watch_at(bus.minute) is not none) == is_watched and @takes_in(bus, is_useful, span)
  })
}

// Finds the bunches of the span's useful buses. The first one's leader may be from before the span.
pub fn Traffic.bunches(self, span: Span, bunch_minutes: Size) -> List<Bunch> {
  (first, end) = (@useful.first_bus_from(span.start), @useful.first_bus_from(span.end))
  if first == end { return [] }

  (earlier, during) = (@useful.buses[..first], @useful.buses[first..end])
  var buses = List<read Bus>()
  buses.reserve(during.size + 1)
  if earlier.last_where(bus => @takes_in(bus, is_useful: true, span)) is some(leader) {
    buses.push(leader)
  }

  for bus in during {
    if @takes_in(bus, is_useful: true, span) { buses.push(bus) }
  }

  spacing.bunches(@useful, buses, bunch_minutes)
}
