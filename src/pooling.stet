// Pools a plan's periods for its cards, so that each minute has one date and one promise.
import ./clock { Span, minutes_per_day }
import ./plan { Plan, Weekday, every_day }
import ./tally { Promise }

// A date's times stop at 99:59, which is four days later.
const times_per_date = 100 * 60
const days_of_reach = 4

// `day` is the number of the study's date that a minute belongs to.
pub data Terms { day: Int, promise: Promise }

// Minutes in a row that count on the same terms.
pub data Slot { span: Span, terms: Terms }

// For each weekday from Monday on, and each of its times, the strictest promise of its periods.
type Week = List<List<Promise?>>

// Returns every minute that's in any period, in order.
pub fn slots(plan: Plan) -> List<Slot> {
  week = every_day.map(weekday => promises_on(plan, weekday))
  (first, last) = (plan.dates.first.day_number(), plan.dates.last.day_number())
  var found = List<Slot>()
  for minute in first * minutes_per_day..last * minutes_per_day + times_per_date {
    terms = terms_at(week, first, last, minute) else continue
    if found.last() is some(slot) and slot.span.end == minute and slot.terms == terms {
      found[found.size - 1] = Slot { span: Span { start: slot.span.start, end: minute + 1 }, terms }
    } else {
      found.push(Slot { span: Span { start: minute, end: minute + 1 }, terms })
    }
  }

  found
}

fn promises_on(plan: Plan, weekday: Weekday) -> List<Promise?> {
  var promises: List<Promise?> = List.filled(times_per_date, none)
  for period in plan.periods {
    if not period.days.has(weekday) { continue }
    promise = plan.promise_for(period)
    for time in period.from.minutes..period.to.minutes {
      promises[time] = min(promises[time] else promise, promise)
    }
  }

  promises
}

// The earliest date whose periods hold the minute gets it, but a later one's promise counts too.
fn terms_at(week: Week, first: Int, last: Int, minute: Int) -> Terms? {
  today = minute.floor_div(minutes_per_day)
  var found: Terms? = none
  for day in max(first, today - days_of_reach)..min(last, today) + 1 {
    time = minute - day * minutes_per_day
    if time >= times_per_date { continue }

    // Day 0 was a Thursday.
    promise = week[(day + 3).floor_mod(7)][time] else continue
    earliest = found else Terms { day, promise }
    found = Terms { day: earliest.day, promise: min(earliest.promise, promise) }
  }

  found
}
