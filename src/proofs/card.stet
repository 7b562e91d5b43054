// Lemmas for the claims of `cards`. Nothing here runs.
part of card

spec fn count_in(slot: Slot, line: Timeline, kind: Outcome) -> Int {
  range_list(slot.span.start, slot.span.end)
    .count(minute => outcome_of(line, minute, slot.terms.promise) == kind)
}

spec fn count_on_day(slots: [Slot], line: Timeline, kind: Outcome, day: Int) -> Int {
  slots.sum(slot => if slot.terms.day == day { count_in(slot, line, kind) } else { 0 })
}

proof fn slots_give_all(slots: [Slot], plan: Plan, line: Timeline, kind: Outcome) {
  require lay_out(slots, plan)

  claim slots.sum(slot => count_in(slot, line, kind)) == count_all(plan, line, kind)

  pooling.slots_count_each_minute(
    slots,
    plan,
    (minute, terms) => outcome_of(line, minute, terms.promise) == kind,
  )
}

proof fn slots_give_day(slots: [Slot], plan: Plan, line: Timeline, kind: Outcome, day: Int) {
  require lay_out(slots, plan)

  claim count_on_day(slots, line, kind, day) == count_on(plan, line, kind, day)

  pooling.slots_count_each_minute(
    slots,
    plan,
    (minute, terms) => terms.day == day and outcome_of(line, minute, terms.promise) == kind,
  )
  prove every slot in slots {
    slot.count(
      (minute, terms) => terms.day == day and outcome_of(line, minute, terms.promise) == kind
    ) == if slot.terms.day == day { count_in(slot, line, kind) } else { 0 }
  }
}

proof fn rows_and_columns_agree(
  journeys: [JourneyGrade],
  members: [Size],
  tallies: [List<Tally>],
  date_count: Int,
  kind: Outcome,
) {
  require journeys.size == members.size, date_count >= 0
  require every i, member in members {
    member < tallies.size
      and tallies[member].size == date_count
      and count_of(journeys[i].minutes, kind) == tallies[member].sum(tally => count_of(tally, kind))
  }

  decreases members.size

  claim journeys.sum(journey => count_of(journey.minutes, kind))
    == range_list(0, date_count).sum(at => count_column(members, tallies, at, kind))

  if members.last() is some(last) {
    spec others = members[..members.size - 1]
    rows_and_columns_agree(journeys[..journeys.size - 1], others, tallies, date_count, kind)
    one_more_row(members, tallies, date_count, kind)
  }
}

proof fn one_more_row(members: [Size], tallies: [List<Tally>], until: Int, kind: Outcome) {
  require members.size > 0, members[members.size - 1] < tallies.size

  spec row = tallies[members[members.size - 1]]

  require 0 <= until <= row.size
  decreases until

  claim range_list(0, until).sum(at => count_column(members, tallies, at, kind))
    == range_list(0, until).sum(at => count_column(members[..members.size - 1], tallies, at, kind))
      + row[..until].sum(tally => count_of(tally, kind))

  if until > 0 { one_more_row(members, tallies, until - 1, kind) }
}

// `count` may be any way to say how many of a journey's minutes of this day had this outcome.
pub proof fn day_pools_its_journeys(
  plan: Plan,
  survey: Survey,
  groups: List<Group>,
  found: List<Card>,
  c: Size,
  day: DayGrade,
  kind: Outcome,
  count: fn(Journey) -> Int,
) {
  require corridors.groups(plan.corridors, plan.journeys) returns listed
    and identical(listed, groups)
  require cards(plan, survey) returns made and identical(made, found)
  require c < found.size and found[c].days.has(day)
  require every journey in plan.journeys {
    survey.log_for(journey) returns log
      and log.timeline(journey) returns _
      and count(journey) == count_on(plan, log.timeline(journey), kind, day.date.day_number())
  }

  claim count_of(day.minutes, kind) == found[c].journeys.sum(one => count(one.journey))

  spec at = day.date.day_number() - plan.dates.first.day_number()
  column_sums_journeys(
    found[c].journeys,
    groups[c].members,
    tally_journeys(plan, survey),
    at,
    kind,
    count,
  )
}

proof fn skipped_day_is_empty(
  plan: Plan,
  survey: Survey,
  found: List<Card>,
  c: Size,
  day: DayGrade,
) {
  require cards(plan, survey) returns made and identical(made, found)
  require c < found.size and found[c].days.has(day)
  require plan.dates.skips(day.date.day_number())

  claim day.minutes.total() == 0

  spec groups = corridors.groups(plan.corridors, plan.journeys)
  prove every kind: Outcome { count_of(day.minutes, kind) == 0 } by {
    prove every line: Timeline { count_on(plan, line, kind, day.date.day_number()) == 0 } by {
      pooling.skipped_day_has_no_minute(plan, day.date.day_number(), (minute, terms) => {
        terms.day == day.date.day_number() and outcome_of(line, minute, terms.promise) == kind
      })
    }

    day_pools_its_journeys(plan, survey, groups, found, c, day, kind, _ => 0)
  }
}

proof fn column_sums_journeys(
  journeys: [JourneyGrade],
  members: [Size],
  tallies: [List<Tally>],
  at: Int,
  kind: Outcome,
  count: fn(Journey) -> Int,
) {
  require journeys.size == members.size
  require every i, member in members {
    member < tallies.size
      and 0 <= at < tallies[member].size
      and count_of(tallies[member][at], kind) == count(journeys[i].journey)
  }

  decreases members.size

  claim count_column(members, tallies, at, kind) == journeys.sum(one => count(one.journey))

  if members.size > 0 {
    column_sums_journeys(
      journeys[..members.size - 1],
      members[..members.size - 1],
      tallies,
      at,
      kind,
      count,
    )
  }
}
