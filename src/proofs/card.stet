// Lemmas for the claims of `cards`. Nothing here runs.
part of card

spec fn count_in(slot: Slot, line: Timeline, kind: Outcome) -> Int {
  range_list(slot.span.start, slot.span.end)
    .count(minute => outcome_of(line, minute, slot.terms.promise) == kind)
}

spec fn count_on_day(slots: [Slot], line: Timeline, kind: Outcome, day: Int) -> Int {
  slots.sum(slot => if slot.terms.day == day { count_in(slot, line, kind) } else { 0 })
}

proof fn slots_give_all(slots: [Slot], plan: Plan, line: Timeline, kind: Outcome) {
  require lay_out(slots, plan)

  claim slots.sum(slot => count_in(slot, line, kind)) == count_all(plan, line, kind)

  pooling.slots_count_each_minute(
    slots,
    plan,
    (minute, terms) => outcome_of(line, minute, terms.promise) == kind,
  )
}

proof fn slots_give_day(slots: [Slot], plan: Plan, line: Timeline, kind: Outcome, day: Int) {
  require lay_out(slots, plan)

  claim count_on_day(slots, line, kind, day) == count_on(plan, line, kind, day)

  pooling.slots_count_each_minute(
    slots,
    plan,
    (minute, terms) => terms.day == day and outcome_of(line, minute, terms.promise) == kind,
  )
  prove every slot in slots {
    slot.count(
      (minute, terms) => terms.day == day and outcome_of(line, minute, terms.promise) == kind
    ) == if slot.terms.day == day { count_in(slot, line, kind) } else { 0 }
  }
}
