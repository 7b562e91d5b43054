// Gives each corridor one grade, from all of its journeys and all of the plan's periods.
part proofs/same_cards, proofs/card

import time
import ./clock { ServiceDate }
import ./corridors { CorridorProblem, Group }
import ./grades { Score }
import ./plan { Dates, Period, Plan, SkipProblem, Standard, Weekday }
import ./pooling { Slot, count_pooled, lay_out }
import ./service { Journey }
import ./survey { Survey, SurveyProblem }
import ./tally { Outcome, Tally, count_of, outcome_of }
import ./timeline { Timeline }

// A journey or a day has no score if it has fewer graded minutes than the standard asks for.
pub data JourneyGrade { journey: Journey, minutes: Tally, score: Score? }
pub data DayGrade { date: ServiceDate, minutes: Tally, score: Score? }

pub data CardVerdict { actual: Score, if_cut_short_were_late: Score }

pub data Card {
  corridor: Text,
  minutes: Tally,                // It has none at all if no period falls on the study's dates.
  verdict: CardVerdict?,         // A corridor has one only if each of its journeys has a score.
  journeys: List<JourneyGrade>,  // These are in the corridor's order.
  days: List<DayGrade>,          // Each date that has a minute, in order.
  skipped: List<time.Date>,      // All of the plan's skipped dates, each once and in order.
}

// Each of the four counts is the sum of the journeys', and the sum of the days'.
pub spec fn adds_up(card: Card) -> Bool {
  every kind: Outcome {
    count_of(card.minutes, kind) == card.journeys.sum(journey => count_of(journey.minutes, kind))
      and count_of(card.minutes, kind) == card.days.sum(day => count_of(day.minutes, kind))
  }
}

pub spec fn has_each_day_once(days: [DayGrade]) -> Bool {
  every j, day in days {
    day.minutes.total() > 0
      and every i in 0..j { days[i].date.day_number() < day.date.day_number() }
  }
}

spec fn is_score_of(found: Score?, minutes: Tally, standard: Standard) -> Bool {
  graded = minutes.on_time + minutes.late
  given = found else return graded < standard.min_graded_minutes
  graded >= standard.min_graded_minutes and given == standard.scale.score(minutes.on_time, graded)
}

// Each grade is the one that a period with those counts would get, if there are enough of them.
pub spec fn has_its_grades(card: Card, standard: Standard) -> Bool {
  Tally { on_time, late, cut_short, .. } = card.minutes
  every journey in card.journeys { is_score_of(journey.score, journey.minutes, standard) }
    and every day in card.days { is_score_of(day.score, day.minutes, standard) }
    and (card.verdict is none) == card.journeys.any(journey => journey.score is none)
    and if card.verdict is some(verdict) {
      on_time + late > 0
        and verdict.actual == standard.scale.score(on_time, on_time + late)
        and verdict.if_cut_short_were_late
          == standard.scale.score(on_time, on_time + late + cut_short)
    }
}

// Returns a card for each corridor, in the plan's order.
pub fn cards(plan: Plan, survey: Survey) -> List<Card>
    fails SkipProblem | CorridorProblem | SurveyProblem {
  claim succeeds
    == (plan.dates.are_clear()
      and corridors.are_clear(plan.corridors, plan.journeys)
      and every journey in plan.journeys { survey.patterns.any(pattern => pattern.links(journey)) })

  // proofs/whole_card.stet proves what this means in terms of the observers' rows.
  claim if succeeds {
    corridors.groups(plan.corridors, plan.journeys) returns listed
      and tally_journeys(plan, survey) returns counted
      and result.size == listed.size
      and every c, card in result {
        grade_corridor(listed[c], plan.journeys, counted, plan.dates, plan.standard) returns _
          and card == grade_corridor(listed[c], plan.journeys, counted, plan.dates, plan.standard)
      }
  }

  plan.dates.check()
  groups = corridors.groups(plan.corridors, plan.journeys)

  // Each journey is counted once, however many corridors it's in.
  tallies = tally_journeys(plan, survey)
  groups.map(group => grade_corridor(group, plan.journeys, tallies, plan.dates, plan.standard))
}

// Each card names every skipped date, and has none of them as a day.
pub proof fn skipped_dates_are_named_and_left_out(
  plan: Plan,
  survey: Survey,
  found: List<Card>,
  c: Size,
) {
  require cards(plan, survey) returns made and identical(made, found)
  require c < found.size

  claim found[c].skipped == plan.dates.skipped()
  claim every date in plan.dates.skip { found[c].skipped.has(date) }
  claim every day in found[c].days { not plan.dates.skip.has(day.date) } by {
    if plan.dates.skip.has(day.date) { skipped_day_is_empty(plan, survey, found, c, day) }
  }
}

// Returns a row for each of the plan's journeys, with a column for each of its dates.
fn tally_journeys(plan: Plan, survey: Survey) -> List<List<Tally>> {
  claim succeeds
    == every journey in plan.journeys { survey.patterns.any(pattern => pattern.links(journey)) }
  claim if succeeds {
    result.size == plan.journeys.size and every j, journey in plan.journeys {
      survey.log_for(journey).timeline(journey) returns _
        and are_tallies_of(result[j], plan, survey.log_for(journey).timeline(journey))
    }
  }

  slots = pooling.slots(plan)
  plan.journeys.map(
    journey => tally_by_date(survey.log_for(journey).timeline(journey), slots, plan)
  )
}

// How many of a journey's minutes had this outcome, each under its strictest promise.
pub spec fn count_all(plan: Plan, line: Timeline, kind: Outcome) -> Int {
  count_pooled(plan, (minute, terms) => outcome_of(line, minute, terms.promise) == kind)
}

// The same, of the minutes that belong to one day.
pub spec fn count_on(plan: Plan, line: Timeline, kind: Outcome, day: Int) -> Int {
  count_pooled(
    plan,
    (minute, terms) => terms.day == day and outcome_of(line, minute, terms.promise) == kind,
  )
}

spec fn are_tallies_of(tallies: [Tally], plan: Plan, line: Timeline) -> Bool {
  first = plan.dates.first.day_number()
  tallies.size == plan.dates.last.day_number() - first + 1 and every kind: Outcome {
    tallies.sum(tally => count_of(tally, kind)) == count_all(plan, line, kind)
      and every at, tally in tallies {
        count_of(tally, kind) == count_on(plan, line, kind, first + at)
      }
  }
}

// Returns a tally for each of the study's dates.
fn tally_by_date(line: Timeline, slots: [Slot], plan: Plan) -> List<Tally> {
  proved require lay_out(slots, plan)

  claim are_tallies_of(result, plan, line)

  (first, last) = (plan.dates.first.day_number(), plan.dates.last.day_number())
  var tallies = List.filled(last - first + 1, Tally {})
  for done, Slot { span, terms } in slots {
    invariant tallies.size == last - first + 1
    invariant every kind: Outcome {
      tallies.sum(tally => count_of(tally, kind))
        == slots[..done].sum(slot => count_in(slot, line, kind))
    }

    invariant every kind: Outcome {
      every at, tally in tallies {
        count_of(tally, kind) == count_on_day(slots[..done], line, kind, first + at)
      }
    }

    at = terms.day - first
    tallies[at] = tallies[at].plus(Tally.of(line, span, terms.promise))
  }

  prove every kind: Outcome {
    slots.sum(slot => count_in(slot, line, kind)) == count_all(plan, line, kind)
  } by {
    slots_give_all(slots, plan, line, kind)
  }

  prove every kind: Outcome {
    every day: Int {
      count_on_day(slots, line, kind, day) == count_on(plan, line, kind, day)
    }
  } by {
    slots_give_day(slots, plan, line, kind, day)
  }

  tallies
}

spec fn count_column(members: [Size], tallies: [List<Tally>], at: Int, kind: Outcome) -> Int {
  members.sum(member => count_of(tallies.get(member)?.get(at) else Tally {}, kind))
}

fn grade_corridor(
  group: Group,
  all_journeys: [Journey],
  tallies: [List<Tally>],
  dates: Dates,
  standard: Standard,
) -> Card {
  spec first = dates.first.day_number()
  spec date_count = dates.last.day_number() - first + 1

  proved require every member in group.members {
    member < tallies.size and tallies[member].size == date_count
  }

  claim result.corridor == group.name and result.journeys.size == group.members.size
  claim result.skipped == dates.skipped()
  claim every i, member in group.members {
    result.journeys[i].journey == all_journeys[member] and every kind: Outcome {
      count_of(result.journeys[i].minutes, kind)
        == tallies[member].sum(tally => count_of(tally, kind))
    }
  }

  claim every day in result.days {
    0 <= day.date.day_number() - first < date_count and every kind: Outcome {
      count_of(day.minutes, kind)
        == count_column(group.members, tallies, day.date.day_number() - first, kind)
    }
  }

  claim adds_up(result), has_each_day_once(result.days), has_its_grades(result, standard)

  journeys = group.members.map(member => {
    minutes = Tally.sum(tallies[member])
    JourneyGrade { journey: all_journeys[member], minutes, score: score(minutes, standard) }
  })

  var days = List<DayGrade>()
  for at, date in dates.first.through(dates.last) {
    invariant has_each_day_once(days)
    invariant every day in days {
      0 <= day.date.day_number() - first < at
        and is_score_of(day.score, day.minutes, standard)
        and every kind: Outcome {
          count_of(day.minutes, kind)
            == count_column(group.members, tallies, day.date.day_number() - first, kind)
        }
    }

    invariant every kind: Outcome {
      days.sum(day => count_of(day.minutes, kind))
        == range_list(0, at).sum(done => count_column(group.members, tallies, done, kind))
    }

    minutes = Tally.sum(group.members.map(member => tallies[member][at]))
    prove every kind: Outcome {
      count_of(minutes, kind) == count_column(group.members, tallies, at, kind)
    }

    if minutes.total() > 0 {
      days.push(DayGrade { date, minutes, score: score(minutes, standard) })
    }
  }

  minutes = Tally.sum(journeys.map(journey => journey.minutes))
  prove every kind: Outcome {
    count_of(minutes, kind) == days.sum(day => count_of(day.minutes, kind))
  } by {
    rows_and_columns_agree(journeys, group.members, tallies, date_count, kind)
  }

  Card {
    corridor: group.name,
    minutes,
    verdict: judge(minutes, journeys, standard),
    journeys,
    days,
    skipped: dates.skipped(),
  }
}

fn score(minutes: Tally, standard: Standard) -> Score? {
  claim is_score_of(result, minutes, standard)

  if minutes.graded() < standard.min_graded_minutes { return none }
  minutes.score(standard.scale)
}

fn judge(minutes: Tally, journeys: [JourneyGrade], standard: Standard) -> CardVerdict? {
  // One direction can't speak for both.
  if journeys.any(journey => journey.score is none) { return none }

  CardVerdict {
    actual: minutes.score(standard.scale),
    if_cut_short_were_late: minutes.score_if_cut_short_were_late(standard.scale),
  }
}

// Returns the days that failed. The lowest exact share comes first, and then the earlier date.
pub fn Card.failed_days(self) -> List<DayGrade> {
  var failed = @days.filter(day => day.score is some(score) and not score.passes)
  failed.sort_with((a, b) => has_lower_share(a.minutes, b.minutes))
  failed
}

// Two shares that round to the same percentage may still differ.
fn has_lower_share(a: Tally, b: Tally) -> Bool {
  i128(a.on_time) * i128(b.graded()) < i128(b.on_time) * i128(a.graded())
}
