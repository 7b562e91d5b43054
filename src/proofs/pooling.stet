// Lemmas for counting minutes slot by slot. Nothing here runs.
part of pooling

pub spec fn Slot.count(self, counts: fn(Int, Terms) -> Bool) -> Int {
  range_list(@span.start, @span.end).count(minute => counts(minute, @terms))
}

pub proof fn slots_count_each_minute(slots: [Slot], plan: Plan, counts: fn(Int, Terms) -> Bool) {
  require lay_out(slots, plan)

  claim slots.sum(slot => slot.count(counts)) == count_pooled(plan, counts)

  spec start = plan.dates.first.day_number() * 1440
  spec end = (plan.dates.last.day_number() + 5) * 1440

  slots_count_up_to(slots, start, end, counts, minute => passes(plan, minute, counts))
}

proof fn slots_count_up_to(
  slots: [Slot],
  start: Int,
  end: Int,
  counts: fn(Int, Terms) -> Bool,
  is_counted: fn(Int) -> Bool,
) {
  require are_in_order(slots), start <= end
  require every slot in slots { start <= slot.span.start and slot.span.end <= end }
  require every slot in slots {
    every minute in slot.span.start..slot.span.end {
      is_counted(minute) == counts(minute, slot.terms)
    }
  }

  require every minute in start..end {
    if is_counted(minute) {
      any slot in slots { slot.span.start <= minute < slot.span.end }
    }
  }

  decreases slots.size

  claim slots.sum(slot => slot.count(counts)) == range_list(start, end).count(is_counted)

  if slots.last() is some(last) {
    slots_count_up_to(slots[..slots.size - 1], start, last.span.start, counts, is_counted)
    range_list_join(start, last.span.start, end)
    range_list_join(last.span.start, last.span.end, end)
    prove range_list(last.span.end, end).count(is_counted) == 0
  }
}

pub proof fn same_tests_count_alike(
  plan: Plan,
  one: fn(Int, Terms) -> Bool,
  other: fn(Int, Terms) -> Bool,
) {
  require every minute: Minute {
    every terms: Terms { one(minute, terms) == other(minute, terms) }
  }

  claim count_pooled(plan, one) == count_pooled(plan, other)

  prove every minute: Minute { passes(plan, minute, one) == passes(plan, minute, other) }
}

pub proof fn same_promises_count_alike(plan: Plan, other: Plan, counts: fn(Int, Terms) -> Bool) {
  require plan.dates == other.dates
  require every day: Int {
    every minute: Int {
      every promise: Int {
        plan.promises(day, minute, promise) == other.promises(day, minute, promise)
      }
    }
  }

  claim count_pooled(plan, counts) == count_pooled(other, counts)

  prove every minute: Int {
    passes(plan, minute, counts) == passes(other, minute, counts)
  }
}

pub proof fn skipped_day_has_no_minute(plan: Plan, day: Int, counts: fn(Int, Terms) -> Bool) {
  require plan.dates.skips(day)
  require every minute: Int {
    every terms: Terms {
      if counts(minute, terms) { terms.day == day }
    }
  }

  claim count_pooled(plan, counts) == 0

  prove every minute: Int { not passes(plan, minute, counts) }
}
