// Proves what a card means in terms of the observers' own rows. Nothing here runs.
part of whole_study

pub data Rows { patterns: List<Pattern>, stop_times: List<StopTime>, watches: List<Watch> }

spec fn Rows.about(self, journey: Journey) -> Evidence {
  Evidence { journey, patterns: @patterns, stop_times: @stop_times, watches: @watches }
}

spec fn Evidence.outcome(self, arrival: Int, promise: Int) -> Outcome {
  opaque
  if not @is_watched(arrival) { return :unobserved }
  if @is_on_time(arrival, promise) { return :on_time }
  if @is_late(arrival, promise) { :late } else { :cut_short }
}

// The minutes of any period that had this outcome, each counted once under its strictest promise.
spec fn Evidence.count_all(self, plan: Plan, kind: Outcome) -> Int {
  opaque
  count_pooled(plan, (minute, terms) => @outcome(minute, terms.promise) == kind)
}

spec fn Evidence.count_on(self, plan: Plan, kind: Outcome, day: Int) -> Int {
  opaque
  count_pooled(
    plan,
    (minute, terms) => terms.day == day and @outcome(minute, terms.promise) == kind,
  )
}

// Card `c` has its corridor's journeys, the counts that the rows show, and the grades those earn.
pub proof fn cards_follow_the_rows(
  plan: Plan,
  rows: Rows,
  survey: Survey,
  groups: List<Group>,
  cards: List<Card>,
  c: Size,
) {
  require survey.follows(rows.patterns, rows.stop_times, rows.watches)
  require corridors.groups(plan.corridors, plan.journeys) returns listed
    and identical(listed, groups)
  require card.cards(plan, survey) returns found and identical(found, cards)
  require c < groups.size

  spec graded = cards[c]

  claim cards.size == groups.size and graded.corridor == groups[c].name
  claim graded.journeys.size == groups[c].members.size
  claim every i, member in groups[c].members { graded.journeys[i].journey == plan.journeys[member] }
  claim adds_up(graded), has_each_day_once(graded.days), has_its_grades(graded, plan.standard)
  claim every one in graded.journeys {
    every kind: Outcome {
      tally.count_of(one.minutes, kind) == rows.about(one.journey).count_all(plan, kind)
    }
  }

  claim every day in graded.days {
    every kind: Outcome {
      tally.count_of(day.minutes, kind) == graded.journeys.sum(one => {
        rows.about(one.journey).count_on(plan, kind, day.date.day_number())
      })
    }
  } by {
    card.day_pools_its_journeys(plan, survey, groups, cards, c, day, kind, journey => {
      rows.about(journey).count_on(plan, kind, day.date.day_number())
    })
  }

  prove every journey in plan.journeys {
    rows.about(journey).counts_as(survey.log_for(journey).timeline(journey), plan)
  } by {
    line_matches_rows(rows.about(journey), survey, survey.log_for(journey).timeline(journey))
    pooled_counts_agree(rows.about(journey), survey.log_for(journey).timeline(journey), plan)
  }
}

spec fn Evidence.counts_as(self, line: Timeline, plan: Plan) -> Bool {
  every kind: Outcome {
    @count_all(plan, kind) == card.count_all(plan, line, kind) and every day: Int {
      @count_on(plan, kind, day) == card.count_on(plan, line, kind, day)
    }
  }
}

proof fn pooled_counts_agree(seen: Evidence, line: Timeline, plan: Plan) {
  require seen.matches(line)

  claim seen.counts_as(line, plan)

  prove every minute: Minute {
    every promise: Promise {
      outcome_of(line, minute, promise) == seen.outcome(minute, promise)
    }
  } by {
    riders_agree(line, seen, minute, promise)
  }

  prove every kind: Outcome {
    seen.count_all(plan, kind) == card.count_all(plan, line, kind)
  } by {
    pooling.same_tests_count_alike(
      plan,
      (minute, terms) => seen.outcome(minute, terms.promise) == kind,
      (minute, terms) => outcome_of(line, minute, terms.promise) == kind,
    )
  }

  prove every kind: Outcome {
    every day: Int {
      seen.count_on(plan, kind, day) == card.count_on(plan, line, kind, day)
    }
  } by {
    pooling.same_tests_count_alike(
      plan,
      (minute, terms) => terms.day == day and seen.outcome(minute, terms.promise) == kind,
      (minute, terms) => terms.day == day and outcome_of(line, minute, terms.promise) == kind,
    )
  }
}
