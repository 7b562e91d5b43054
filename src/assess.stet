// Works out the report's figures for each period of each journey.
import ./clock { Span }
import ./gaps { Gap }
import ./grades { Scale, Score, meets }
import ./plan { Plan, Standard }
import ./service { Journey }
import ./spacing { Bunch }
import ./survey { Survey }
import ./tally { AverageWait, Promise, Tally, is_late, is_on_time }
import ./timeline { Timeline }
import ./traffic { BusCounts, Traffic }
import ./watching { covers }

pub table Finding         | sentence: Str {
  passes                  | "Passes as it ran."
  even_spacing_would_pass | "Even spacing alone would pass."
  even_spacing_might_pass | "Even spacing alone might pass."
  even_spacing_would_fail | "Even spacing alone would not pass."
  even_spacing_might_fail | "Even spacing alone might not pass."
}

pub data Verdict {
  actual: Score,
  if_evenly_spaced: Score,
  is_estimate: Bool,  // A loop's calls move together, so `if_evenly_spaced` may be off either way.
  if_cut_short_were_late: Score,
  finding: Finding,
}

pub data PeriodReport {
  period: Text,
  promise: Promise,   // All of its figures go by this, which is its own or else the plan's.
  minutes: Tally,     // It has no minutes at all if it falls on none of the study's dates.
  verdict: Verdict?,  // A period has none if no minute of it could be graded.
  average_wait: AverageWait?,
  buses: BusCounts,
  worst_gaps: List<Gap>,
  bunches: List<Bunch>,
}

// `routes` are the routes with a pattern that makes the journey.
pub data JourneyReport { journey: Journey, routes: List<Text>, periods: List<PeriodReport> }

pub fn study(plan: Plan, survey: Survey) -> List<JourneyReport> {
  claim succeeds
    == (plan.dates.are_clear()
      and every journey in plan.journeys { survey.patterns.any(pattern => pattern.links(journey)) })
  claim if succeeds { result.size == plan.journeys.size }

  // Each period is graded on its own dates and hours, from what was seen where the journey starts.
  // proofs/whole_study.stet proves what that means in terms of the observers' rows. It needs to be
  // told that the timelines were built, since their Sets could fill up.
  claim if succeeds {
    every j, report in result {
      journey = plan.journeys[j]
      log = survey.log_for(journey)
      report.journey == journey
        and report.periods.size == plan.periods.size
        and log.timeline(journey) returns _
        and Traffic.new(log, journey, plan.dates) returns _
        and every p, period in plan.periods {
          report.periods[p] == grade_period(
            period.name,
            Traffic.new(log, journey, plan.dates),
            period.spans(plan.dates),
            plan.standard_for(period),
          )
        }
    }
  }

  plan.dates.check()
  plan.journeys.map(journey => {
    seen = Traffic.new(survey.log_for(journey), journey, plan.dates)
    patterns = survey.patterns.filter(pattern => pattern.links(journey))
    JourneyReport {
      journey,
      routes: Set.of(patterns.map(pattern => pattern.route)).keys(),
      periods: plan.periods.map(period => {
        grade_period(period.name, seen, period.spans(plan.dates), plan.standard_for(period))
      }),
    }
  })
}

pub spec fn count_minutes(spans: [Span], counts: fn(Int) -> Bool) -> Int {
  spans.sum(span => range_list(span.start, span.end).count(counts))
}

// A day's on-time minutes, once its spare minutes have mended its own late ones.
spec fn count_if_even(line: Timeline, span: Span, promise: Int) -> Int {
  minutes = range_list(span.start, span.end)
  late = minutes.count(minute => is_late(line, minute, promise))
  minutes.count(minute => is_on_time(line, minute, promise))
    + min(spacing.spare_among(line, span, promise, line.buses.size), late)
}

// Pools the minutes of a period's spans, which are its hours on each of its dates.
fn grade_period(name: Str, seen: Traffic, spans: [Span], standard: Standard) -> PeriodReport {
  spec line = seen.useful
  spec on_time = count_minutes(spans, minute => is_on_time(line, minute, standard.promise))
  spec late = count_minutes(spans, minute => is_late(line, minute, standard.promise))
  spec if_even = spans.sum(span => count_if_even(line, span, standard.promise))

  claim result.minutes.total() == spans.sum(span => span.end - span.start)
  claim result.minutes.unobserved
    == count_minutes(spans, minute => not covers(line.watches, minute))
  claim result.minutes.on_time == on_time and result.minutes.late == late

  // The grade depends on those two counts alone, so no unobserved minute can move it.
  claim (result.verdict is none) == (on_time + late == 0)
  claim if result.verdict is some(verdict) {
    verdict.actual == standard.scale.score(result.minutes.on_time, result.minutes.graded())
      and (verdict.finding is :passes)
        == meets(on_time, on_time + late, standard.scale.pass_percent)
      and verdict.if_evenly_spaced.percent >= verdict.actual.percent
  }

  // The evenly spaced figure pools the days' counts, and the finding goes by that figure.
  claim if result.verdict is some(verdict) {
    verdict.if_evenly_spaced == standard.scale.score(if_even, result.minutes.graded())
      and (verdict.finding is :even_spacing_would_fail | :even_spacing_might_fail)
        == not meets(if_even, on_time + late, standard.scale.pass_percent)
  }

  // It's an estimate just if one of the period's buses loops. proofs/best_spacing.stet proves that
  // any other figure is the best, so the finding is sure of what spacing would do for just those.
  claim if result.verdict is some(verdict) {
    verdict.is_estimate == spans.any(span => line.has_loop_in(span))
      and (verdict.finding is :even_spacing_would_pass | :even_spacing_would_fail)
        == (verdict.finding is not :passes and not verdict.is_estimate)
  }

  // The caution counts every cut-short minute as late, and no unobserved one.
  claim if result.verdict is some(verdict) {
    verdict.if_cut_short_were_late == standard.scale.score(
      result.minutes.on_time,
      result.minutes.total() - result.minutes.unobserved,
    )
  }

  // Spacing is blamed only if useful buses were seen closer together than promised.
  claim if result.verdict is some(verdict)
      and verdict.finding is :even_spacing_would_pass | :even_spacing_might_pass {
    any span in spans { spacing.has_close_pair(line, span, standard.promise) }
  }

  // The rest of the report is worked out from the same spans, by the standard's own settings.
  claim result.period == name and result.promise == standard.promise
  claim result.average_wait == tally.average_wait(line, spans, standard.promise)
  claim result.worst_gaps == gaps.worst(gaps.among(line, join_touching(spans)), standard.worst_gaps)
  claim result.bunches
    == join_touching(spans).flat_map(span => seen.bunches(span, standard.bunch_minutes))

  var minutes = Tally {}, on_time_if_even = 0
  for at, span in spans {
    invariant on_time_if_even
      == spans[..at].sum(done => count_if_even(line, done, standard.promise))
    invariant on_time_if_even >= minutes.on_time
    invariant if on_time_if_even > minutes.on_time {
      any done in spans[..at] { spacing.has_close_pair(line, done, standard.promise) }
    }

    day = Tally.of(seen.useful, span, standard.promise)
    minutes = minutes.plus(day)
    on_time_if_even += spacing.on_time_if_even(seen.useful, span, standard.promise, day)
  }

  is_estimate = spans.any(span => seen.useful.loops_during(span))
  unbroken = join_touching(spans)
  PeriodReport {
    period: name,
    promise: standard.promise,
    minutes,
    verdict: judge(minutes, on_time_if_even, is_estimate, standard.scale),
    average_wait: tally.average_wait(seen.useful, spans, standard.promise),
    buses: seen.count(spans),
    worst_gaps: gaps.worst(gaps.among(seen.useful, unbroken), standard.worst_gaps),
    bunches: unbroken.flat_map(span => seen.bunches(span, standard.bunch_minutes)),
  }
}

// Each day of a 24-hour period runs into the next, and no gap or bunch ends there.
fn join_touching(spans: [Span]) -> List<Span> {
  claim every minute: Int { covers(result, minute) == covers(spans, minute) }

  var joined = List<Span>()
  for span in spans {
    if joined.last() is some(last) and last.end == span.start {
      joined[joined.size - 1] = Span { start: last.start, end: span.end }
    } else {
      joined.push(span)
    }
  }

  joined
}

fn judge(minutes: Tally, on_time_if_even: Int, is_estimate: Bool, scale: Scale) -> Verdict? {
  graded = minutes.graded()
  if graded == 0 { return none }

  actual = minutes.score(scale)
  if_evenly_spaced = scale.score(on_time_if_even, graded)
  Verdict {
    actual,
    if_evenly_spaced,
    is_estimate,
    if_cut_short_were_late: minutes.score_if_cut_short_were_late(scale),
    finding: finding(actual.passes, if_evenly_spaced.passes, is_estimate),
  }
}

table finding(passes: Bool, passes_if_even: Bool, is_estimate: Bool) -> Finding {
  true  | _     | _     => :passes
  false | true  | false => :even_spacing_would_pass
  false | true  | true  => :even_spacing_might_pass
  false | false | false => :even_spacing_would_fail
  false | false | true  => :even_spacing_might_fail
}
