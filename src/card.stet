// Gives each corridor one grade, from all of its journeys and all of the plan's periods.
part proofs/card

import ./clock { ServiceDate }
import ./corridors { CorridorProblem, Group }
import ./grades { Score }
import ./plan { Dates, Plan, Standard }
import ./pooling { Slot, count_pooled, lay_out }
import ./service { Journey }
import ./survey { Survey, SurveyProblem }
import ./tally { Outcome, Tally, count_of, outcome_of }
import ./timeline { Timeline }

// A journey or a day has no score if it has fewer graded minutes than the standard asks for.
pub data JourneyGrade { journey: Journey, minutes: Tally, score: Score? }
pub data DayGrade { date: ServiceDate, minutes: Tally, score: Score? }

pub data CardVerdict { actual: Score, if_cut_short_were_late: Score }

pub data Card {
  corridor: Text,
  minutes: Tally,                // It has none at all if no period falls on the study's dates.
  verdict: CardVerdict?,         // A corridor has one only if each of its journeys has a score.
  journeys: List<JourneyGrade>,  // These are in the corridor's order.
  days: List<DayGrade>,          // Each date that has a minute, in order.
}

// Returns a card for each corridor, in the plan's order.
pub fn cards(plan: Plan, survey: Survey) -> List<Card> fails CorridorProblem | SurveyProblem {
  groups = corridors.groups(plan.corridors, plan.journeys)
  slots = pooling.slots(plan)

  // Each journey is counted once, however many corridors it's in.
  tallies = plan.journeys.map(journey => {
    tally_by_date(survey.log_for(journey).timeline(journey), slots, plan)
  })

  groups.map(group => grade_corridor(group, plan.journeys, tallies, plan.dates, plan.standard))
}

// How many of a journey's minutes had this outcome, each under its strictest promise.
pub spec fn count_all(plan: Plan, line: Timeline, kind: Outcome) -> Int {
  count_pooled(plan, (minute, terms) => outcome_of(line, minute, terms.promise) == kind)
}

// The same, of the minutes that belong to one day.
pub spec fn count_on(plan: Plan, line: Timeline, kind: Outcome, day: Int) -> Int {
  count_pooled(
    plan,
    (minute, terms) => terms.day == day and outcome_of(line, minute, terms.promise) == kind,
  )
}

spec fn are_tallies_of(tallies: [Tally], plan: Plan, line: Timeline) -> Bool {
  first = plan.dates.first.day_number()
  tallies.size == plan.dates.last.day_number() - first + 1 and every kind: Outcome {
    tallies.sum(tally => count_of(tally, kind)) == count_all(plan, line, kind)
      and every at, tally in tallies {
        count_of(tally, kind) == count_on(plan, line, kind, first + at)
      }
  }
}

// Returns a tally for each of the study's dates.
fn tally_by_date(line: Timeline, slots: [Slot], plan: Plan) -> List<Tally> {
  proved require lay_out(slots, plan)

  claim are_tallies_of(result, plan, line)

  (first, last) = (plan.dates.first.day_number(), plan.dates.last.day_number())
  var tallies = List.filled(last - first + 1, Tally {})
  for done, Slot { span, terms } in slots {
    invariant tallies.size == last - first + 1
    invariant every kind: Outcome {
      tallies.sum(tally => count_of(tally, kind))
        == slots[..done].sum(slot => count_in(slot, line, kind))
    }

    invariant every kind: Outcome {
      every at, tally in tallies {
        count_of(tally, kind) == count_on_day(slots[..done], line, kind, first + at)
      }
    }

    at = terms.day - first
    tallies[at] = tallies[at].plus(Tally.of(line, span, terms.promise))
  }

  prove every kind: Outcome {
    slots.sum(slot => count_in(slot, line, kind)) == count_all(plan, line, kind)
  } by {
    slots_give_all(slots, plan, line, kind)
  }

  prove every kind: Outcome {
    every day: Int {
      count_on_day(slots, line, kind, day) == count_on(plan, line, kind, day)
    }
  } by {
    slots_give_day(slots, plan, line, kind, day)
  }

  tallies
}

// `tallies` has a row for each of the plan's journeys, and a column for each of its dates.
fn grade_corridor(
  group: Group,
  all_journeys: [Journey],
  tallies: [List<Tally>],
  dates: Dates,
  standard: Standard,
) -> Card {
  journeys = group.members.map(member => {
    minutes = Tally.sum(tallies[member])
    JourneyGrade { journey: all_journeys[member], minutes, score: score(minutes, standard) }
  })

  var days = List<DayGrade>()
  for at, date in dates.first.through(dates.last) {
    minutes = Tally.sum(group.members.map(member => tallies[member][at]))
    if minutes.total() > 0 {
      days.push(DayGrade { date, minutes, score: score(minutes, standard) })
    }
  }

  minutes = Tally.sum(journeys.map(journey => journey.minutes))
  Card {
    corridor: group.name,
    minutes,
    verdict: judge(minutes, journeys, standard),
    journeys,
    days,
  }
}

fn score(minutes: Tally, standard: Standard) -> Score? {
  if minutes.graded() < standard.min_graded_minutes { return none }
  standard.scale.score(minutes.on_time, minutes.graded())
}

fn judge(minutes: Tally, journeys: [JourneyGrade], standard: Standard) -> CardVerdict? {
  // One direction can't speak for both.
  if journeys.any(journey => journey.score is none) { return none }

  graded = minutes.graded()
  CardVerdict {
    actual: standard.scale.score(minutes.on_time, graded),
    if_cut_short_were_late: standard.scale.score(minutes.on_time, graded + minutes.cut_short),
  }
}

// Returns the days that failed. The lowest exact share comes first, and then the earlier date.
pub fn Card.failed_days(self) -> List<DayGrade> {
  var failed = @days.filter(day => day.score is some(score) and not score.passes)
  failed.sort_with((a, b) => has_lower_share(a.minutes, b.minutes))
  failed
}

// Two shares that round to the same percentage may still differ.
fn has_lower_share(a: Tally, b: Tally) -> Bool {
  i128(a.on_time) * i128(b.graded()) < i128(b.on_time) * i128(a.graded())
}
