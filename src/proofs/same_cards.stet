// Proves that a card depends on what the periods promise, and not on how they're written. Nothing
// here runs.
part of card

// Whether the plans differ only in their periods, and each date's make the same promises.
pub spec fn promise_alike(plan: Plan, other: Plan) -> Bool {
  other == Plan { ..plan, periods: other.periods } and every day: Int {
    every minute: Int {
      every promise: Int {
        plan.promises(day, minute, promise) == other.promises(day, minute, promise)
      }
    }
  }
}

pub proof fn same_promises_give_same_cards(
  plan: Plan,
  other: Plan,
  survey: Survey,
  found: List<Card>,
  other_found: List<Card>,
) {
  require promise_alike(plan, other)
  require cards(plan, survey) returns made and identical(made, found)
  require cards(other, survey) returns other_made and identical(other_made, other_found)

  claim found == other_found

  spec rows = tally_journeys(plan, survey)
  spec other_rows = tally_journeys(other, survey)
  prove every j, journey in plan.journeys { rows[j] == other_rows[j] } by {
    same_tallies(rows[j], other_rows[j], plan, other, survey.log_for(journey).timeline(journey))
  }
}

pub proof fn reordering_or_repeating_keeps_promises(plan: Plan, periods: List<Period>) {
  require periods.all(period => plan.periods.has(period))
  require plan.periods.all(period => periods.has(period))

  claim promise_alike(plan, Plan { ..plan, periods })
}

// A period can be split at a time of day, or between its weekdays. The parts may have any names.
spec fn is_split_into(whole: Period, one: Period, rest: Period) -> Bool {
  is_by_time = one.days == whole.days and rest.days == whole.days and one.to == rest.from
  is_by_weekday = one.to == whole.to and rest.from == whole.from and every weekday: Weekday {
    whole.days.has(weekday) == (one.days.has(weekday) or rest.days.has(weekday))
  }

  one.promise_minutes == whole.promise_minutes
    and rest.promise_minutes == whole.promise_minutes
    and one.from == whole.from
    and rest.to == whole.to
    and (is_by_time or is_by_weekday)
}

pub proof fn splitting_keeps_promises(
  plan: Plan,
  at: Size,
  one: Period,
  rest: Period,
  periods: List<Period>,
) {
  require at < plan.periods.size and is_split_into(plan.periods[at], one, rest)
  require periods == plan.periods.with_item_at(at, one) + [rest]

  claim promise_alike(plan, Plan { ..plan, periods })
}

proof fn same_tallies(row: [Tally], other_row: [Tally], plan: Plan, other: Plan, line: Timeline) {
  require promise_alike(plan, other)
  require are_tallies_of(row, plan, line), are_tallies_of(other_row, other, line)

  claim row == other_row

  prove every kind: Outcome {
    every day: Int {
      count_on(plan, line, kind, day) == count_on(other, line, kind, day)
    }
  } by {
    pooling.same_promises_count_alike(plan, other, (minute, terms) => {
      terms.day == day and outcome_of(line, minute, terms.promise) == kind
    })
  }
}
