// Pools a plan's periods for its cards, so that each minute has one date and one promise.
part proofs/pooling

import ./clock { Minute, Span, minutes_per_day }
import ./plan { Period, Plan, Weekday, every_day, weekday_position }
import ./tally { Promise }

// A date's times stop at 99:59, which is four days later.
const times_per_date = 100 * 60
const days_of_reach = 4

// `day` is the number of the study's date that a minute belongs to.
pub data Terms { day: Int, promise: Promise }

// Minutes in a row that count on the same terms.
pub data Slot { span: Span, terms: Terms }

// For each weekday from Monday on, and each of its times, the strictest promise of its periods.
type Week = List<List<Promise?>>

pub spec fn is_in_a_period(plan: Plan, minute: Int) -> Bool {
  any day: Int {
    any promise: Int { plan.promises(day, minute, promise) }
  }
}

// Whether these are the earliest date whose periods hold the minute, and the smallest promise that
// any date's periods make for it.
pub spec fn are_terms_of(plan: Plan, minute: Int, terms: Terms) -> Bool {
  (any promise: Int { plan.promises(terms.day, minute, promise) })
    and (any day: Int { plan.promises(day, minute, terms.promise) })
    and every day: Int {
      every promise: Int {
        if plan.promises(day, minute, promise) { terms.day <= day and terms.promise <= promise }
      }
    }
}

pub spec fn are_in_order(slots: [Slot]) -> Bool {
  every j in 0..slots.size {
    every i in 0..j { slots[i].span.end <= slots[j].span.start }
  }
}

// Whether each minute of any period is in just one slot, on its own terms, and no other minute is.
pub spec fn lay_out(slots: [Slot], plan: Plan) -> Bool {
  are_in_order(slots)
    and every slot in slots {
      every minute in slot.span.start..slot.span.end { are_terms_of(plan, minute, slot.terms) }
    }
    and every minute: Int {
      if is_in_a_period(plan, minute) {
        any slot in slots { slot.span.start <= minute < slot.span.end }
      }
    }
}

// Counts the minutes that are in any period and pass the test, each once and on its own terms.
pub spec fn count_pooled(plan: Plan, counts: fn(Int, Terms) -> Bool) -> Int {
  range_list(plan.dates.first.day_number() * 1440, (plan.dates.last.day_number() + 5) * 1440)
    .count(minute => passes(plan, minute, counts))
}

spec fn passes(plan: Plan, minute: Int, counts: fn(Int, Terms) -> Bool) -> Bool {
  opaque
  any terms: Terms { are_terms_of(plan, minute, terms) and counts(minute, terms) }
}

pub fn slots(plan: Plan) -> List<Slot> {
  claim lay_out(result, plan)

  week = every_day.map(weekday => promises_on(plan, weekday))
  skipped_days = plan.dates.skipped_days()
  (first, last) = (plan.dates.first.day_number(), plan.dates.last.day_number())
  var found = List<Slot>()
  for minute in first * minutes_per_day..last * minutes_per_day + times_per_date {
    invariant every slot in found { slot.span.end <= minute }

    invariant every done: Int {
      if done < minute and is_in_a_period(plan, done) {
        any slot in found { slot.span.start <= done < slot.span.end }
      }
    }

    terms = terms_at(plan, week, skipped_days, minute) else continue
    if found.last() is some(slot) and slot.span.end == minute and slot.terms == terms {
      found[found.size - 1] = Slot { span: Span { start: slot.span.start, end: minute + 1 }, terms }
    } else {
      found.push(Slot { span: Span { start: minute, end: minute + 1 }, terms })
    }
  }

  found
}

spec fn is_on_at(period: Period, weekday: Weekday, time: Int) -> Bool {
  period.days.has(weekday) and period.from.minutes <= time < period.to.minutes
}

// Whether it's the smallest promise of the periods that are on then, or none if there aren't any.
spec fn is_strictest(
  found: Promise?,
  plan: Plan,
  periods: [Period],
  weekday: Weekday,
  time: Int,
) -> Bool {
  promise = found else return not periods.any(period => is_on_at(period, weekday, time))
  periods.any(period => is_on_at(period, weekday, time) and plan.promise_for(period) == promise)
    and every period in periods {
      if is_on_at(period, weekday, time) { promise <= plan.promise_for(period) }
    }
}

spec fn are_promises_on(promises: [Promise?], plan: Plan, weekday: Weekday) -> Bool {
  promises.size == times_per_date
    and every time, promise in promises { is_strictest(promise, plan, plan.periods, weekday, time) }
}

fn promises_on(plan: Plan, weekday: Weekday) -> List<Promise?> {
  claim are_promises_on(result, plan, weekday)

  var promises: List<Promise?> = List.filled(times_per_date, none)
  for period in plan.periods {
    if not period.days.has(weekday) { continue }
    promise = plan.promise_for(period)
    for time in period.from.minutes..period.to.minutes {
      promises[time] = min(promises[time] else promise, promise)
    }
  }

  promises
}

// The earliest date whose periods hold the minute gets it, but a later one's promise counts too.
fn terms_at(plan: Plan, week: Week, skipped_days: Set<Int>, minute: Minute) -> Terms? {
  proved require week.size == 7
    and every i, promises in week { are_promises_on(promises, plan, every_day[i]) }
  proved require every day: Int { skipped_days.has(day) == plan.dates.skips(day) }

  claim if result is some(terms) {
    are_terms_of(plan, minute, terms)
  } else {
    not is_in_a_period(plan, minute)
  }

  (first, last) = (plan.dates.first.day_number(), plan.dates.last.day_number())
  today = minute.floor_div(minutes_per_day)
  var found: Terms? = none
  for day in max(first, today - days_of_reach)..min(last, today) + 1 {
    invariant every done: Int {
      every made: Int {
        if done < day and plan.promises(done, minute, made) {
          found is some(terms) and terms.day <= done and terms.promise <= made
        }
      }
    }

    invariant if found is some(terms) {
      terms.day < day
        and (any made: Int { plan.promises(terms.day, minute, made) })
        and any done: Int { plan.promises(done, minute, terms.promise) }
    }

    time = minute - day * minutes_per_day
    if time >= times_per_date { continue }

    promise = week[weekday_position(day)][time] else continue
    if skipped_days.has(day) { continue }
    prove plan.promises(day, minute, promise)
    earliest = found else Terms { day, promise }
    found = Terms { day: earliest.day, promise: min(earliest.promise, promise) }
  }

  found
}
