// Proves what a study's grades mean in terms of the observers' own rows, with no mention of logs,
// timelines or spans. Nothing here runs.
part whole_card

import ../assess { JourneyReport, count_minutes }
import ../card { Card, adds_up, has_each_day_once, has_its_grades }
import ../clock { Minute, Span }
import ../corridors { Group }
import ../plan { Dates, Period, Plan }
import ../pooling { count_pooled }
import ../service { Journey, Pattern }
import ../survey { Survey, Watch, rows_show_service, rows_show_watch }
import ../tally { Outcome, Promise, Tally, is_late, is_on_time, outcome_of }
import ../timeline { Timeline, has_bus_at }
import ../trips { StopTime }
import ../watching { covers }

// A journey, and all that the observers wrote down.
spec data Evidence {
  journey: Journey,
  patterns: List<Pattern>,
  stop_times: List<StopTime>,
  watches: List<Watch>,
}

spec fn Evidence.is_watched(self, minute: Int) -> Bool {
  opaque
  every second in minute * 60..minute * 60 + 60 { rows_show_watch(@watches, @journey.from, second) }
}

spec fn Evidence.has_bus(self, minute: Int) -> Bool {
  opaque
  rows_show_service(@patterns, @stop_times, @journey, minute)
}

spec fn Evidence.is_on_time(self, arrival: Int, promise: Int) -> Bool {
  opaque
  @is_watched(arrival) and any boarding in arrival..arrival + promise {
    @has_bus(boarding) and every minute in arrival..boarding { @is_watched(minute) }
  }
}

spec fn Evidence.is_late(self, arrival: Int, promise: Int) -> Bool {
  opaque
  every minute in arrival..arrival + promise { @is_watched(minute) and not @has_bus(minute) }
}

spec fn count_in(period: Period, dates: Dates, counts: fn(Int) -> Bool) -> Int {
  opaque
  period.days_among(dates).sum(day => {
    range_list(day * 1440 + period.from.minutes, day * 1440 + period.to.minutes).count(counts)
  })
}

spec fn Evidence.bears_out(self, tally: Tally, period: Period, dates: Dates, promise: Int) -> Bool {
  tally.on_time == count_in(period, dates, minute => @is_on_time(minute, promise))
    and tally.late == count_in(period, dates, minute => @is_late(minute, promise))
    and tally.unobserved == count_in(period, dates, minute => not @is_watched(minute))
    and tally.total() == count_in(period, dates, _ => true)
}

// Journey `j`'s period `p` has the counts that the rows show, and the grade that those earn. Both
// ways to make a Survey claim that it follows its rows.
pub proof fn grades_follow_the_rows(
  plan: Plan,
  patterns: List<Pattern>,
  stop_times: List<StopTime>,
  watches: List<Watch>,
  survey: Survey,
  reports: List<JourneyReport>,
  j: Size,
  p: Size,
) {
  require survey.follows(patterns, stop_times, watches)
  require assess.study(plan, survey) returns found and identical(found, reports)
  require j < plan.journeys.size, p < plan.periods.size

  spec seen = Evidence { journey: plan.journeys[j], patterns, stop_times, watches }
  spec period = plan.periods[p]
  spec promise = plan.promise_for(period)
  spec report = reports[j].periods[p]

  claim seen.bears_out(report.minutes, period, plan.dates, promise)
  claim (report.verdict is none) == (report.minutes.graded() == 0)
  claim if report.verdict is some(verdict) {
    verdict.actual == plan.standard.scale.score(report.minutes.on_time, report.minutes.graded())
  }

  spec line = survey.log_for(seen.journey).timeline(seen.journey)
  line_matches_rows(seen, survey, line)
  counts_agree(report.minutes, line, period.spans(plan.dates), seen, period, plan.dates, promise)
}

spec fn Evidence.matches(self, line: Timeline) -> Bool {
  every minute: Int { covers(line.watches, minute) == @is_watched(minute) }
    and every minute: Int { has_bus_at(line.buses, minute) == @has_bus(minute) }
}

proof fn line_matches_rows(seen: Evidence, survey: Survey, line: Timeline) {
  require survey.follows(seen.patterns, seen.stop_times, seen.watches)
  require survey.log_for(seen.journey) returns log
    and log.timeline(seen.journey) returns _
    and identical(log.timeline(seen.journey), line)

  claim seen.matches(line)
}

spec fn are_hours_of(spans: [Span], period: Period, dates: Dates) -> Bool {
  days = period.days_among(dates)
  spans.size == days.size and every i, span in spans {
    span.start == days[i] * 1440 + period.from.minutes
      and span.end == days[i] * 1440 + period.to.minutes
  }
}

proof fn counts_agree(
  tally: Tally,
  line: Timeline,
  spans: [Span],
  seen: Evidence,
  period: Period,
  dates: Dates,
  promise: Promise,
) {
  require seen.matches(line), are_hours_of(spans, period, dates)
  require tally.on_time == count_minutes(spans, minute => is_on_time(line, minute, promise))
  require tally.late == count_minutes(spans, minute => is_late(line, minute, promise))
  require tally.unobserved == count_minutes(spans, minute => not covers(line.watches, minute))
  require tally.total() == spans.sum(span => span.end - span.start)

  claim seen.bears_out(tally, period, dates, promise)

  prove every minute: Minute {
    is_on_time(line, minute, promise) == seen.is_on_time(minute, promise)
  } by {
    riders_agree(line, seen, minute, promise)
  }

  prove every minute: Minute {
    is_late(line, minute, promise) == seen.is_late(minute, promise)
  } by {
    riders_agree(line, seen, minute, promise)
  }

  sums_agree(
    spans,
    period,
    dates,
    minute => is_on_time(line, minute, promise),
    minute => seen.is_on_time(minute, promise),
  )
  sums_agree(
    spans,
    period,
    dates,
    minute => is_late(line, minute, promise),
    minute => seen.is_late(minute, promise),
  )
  sums_agree(
    spans,
    period,
    dates,
    minute => not covers(line.watches, minute),
    minute => not seen.is_watched(minute),
  )
  sums_agree(spans, period, dates, _ => true, _ => true)
  prove tally.total() == count_minutes(spans, _ => true)
}

proof fn sums_agree(
  spans: [Span],
  period: Period,
  dates: Dates,
  by_line: fn(Int) -> Bool,
  by_rows: fn(Int) -> Bool,
) {
  require are_hours_of(spans, period, dates)
  require every minute: Minute { by_line(minute) == by_rows(minute) }

  claim count_minutes(spans, by_line) == count_in(period, dates, by_rows)
}

proof fn riders_agree(line: Timeline, seen: Evidence, arrival: Minute, promise: Promise) {
  require seen.matches(line)

  claim is_on_time(line, arrival, promise) == seen.is_on_time(arrival, promise)
  claim is_late(line, arrival, promise) == seen.is_late(arrival, promise)

  if line.buses.get(line.first_bus_from(arrival)) is some(next) { prove seen.has_bus(next.minute) }
}
