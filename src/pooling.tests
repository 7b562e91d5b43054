import time
import ./clock { ClockTime }
import ./grades { Grade, Scale }
import ./plan { Dates, Period, Standard }

fn period(from: Int, to: Int, promise: Promise?, days: [Weekday] = every_day) -> Period {
  Period {
    name: "p",
    from: ClockTime { minutes: from },
    to: ClockTime { minutes: to },
    days,
    promise_minutes: promise,
  }
}

// Day 0 was Thursday 1970-01-01.
fn plan_of(periods: [Period], first: Int, last: Int, skip: [Int] = []) -> Plan {
  scale = Scale.new([Grade { name: "F", min_percent: 0 }], "F")
  Plan {
    dates: Dates {
      first: time.Date.from_day_number(first),
      last: time.Date.from_day_number(last),
      skip: skip.map(day => time.Date.from_day_number(day)),
    },
    periods,
    journeys: [],
    standard: Standard { promise: 10, scale, bunch_minutes: 2, worst_gaps: 3 },
  }
}

fn slot(start: Int, end: Int, day: Int, promise: Promise) -> Slot {
  Slot { span: Span { start, end }, terms: Terms { day, promise } }
}

test "a minute in two periods has the smaller promise, whether that's the plan's or not" {
  expect slots(plan_of([period(0, 90, 15), period(30, 60, none), period(50, 55, 5)], 0, 0)) == [
    slot(0, 30, 0, 15),
    slot(30, 50, 0, 10),
    slot(50, 55, 0, 5),
    slot(55, 60, 0, 10),
    slot(60, 90, 0, 15),
  ]
}

test "a minute stays with the evening before, under the morning's stricter promise" {
  periods = [period(1410, 1470, 15, [:thu]), period(0, 60, none, [:fri])]
  expect slots(plan_of(periods, 0, 1))
    == [slot(1410, 1440, 0, 15), slot(1440, 1470, 0, 10), slot(1470, 1500, 1, 10)]

  // A date outside the study takes no minute, and makes no promise.
  expect slots(plan_of(periods, 0, 0)) == [slot(1410, 1470, 0, 15)]
  expect slots(plan_of(periods, 1, 1)) == [slot(1440, 1500, 1, 10)]

  // Nor does one that's skipped.
  expect slots(plan_of(periods, 0, 1, skip: [1])) == [slot(1410, 1470, 0, 15)]
  expect slots(plan_of(periods, 0, 1, skip: [0])) == [slot(1440, 1500, 1, 10)]
}

test "periods reach both ends of the calendar" {
  day = each(-719_528, 2_932_892)
  start = day * 1440
  expect slots(plan_of([period(0, 1, none), period(5998, 5999, none)], day, day))
    == [slot(start, start + 1, day, 10), slot(start + 5998, start + 5999, day, 10)]
}

// Periods start and end on the hour, so that they often meet, and may start days after their date.
type Hour = Int where 0 <= it <= 98
type HourCount = Int where 1 <= it <= 24
type Near = Int where -8 <= it <= 8
data Hours { start: Hour, length: HourCount, promise: HourCount?, days_off: List<Weekday> }

fn Hours.end(self) -> Int { min(@start + @length, 99) }

test "each minute of any period is in one slot, with its earliest date and its smallest promise" (
  listed: List<Hours>,
  one_end: Near,
  other_end: Near,
  holidays: [Near?; 4],
) {
  (first, last) = (min(one_end, other_end), max(one_end, other_end))
  skip = holidays.filter_map(day => day).map(day => Int(day)).filter(day => first <= day <= last)
  var days = Map<Int, Int>(), promises = Map<Int, Int>()
  for day in first..=last {
    if skip.has(day) { continue }
    weekday = every_day[time.Date.from_day_number(day).weekday() - 1]
    for hours in listed.filter(hours => not hours.days_off.has(weekday)) {
      for hour in day * 24 + hours.start..day * 24 + hours.end() {
        days[hour] = min(days.get(hour) else day, day)
        promises[hour] = min(promises.get(hour) else 1440, hours.promise else 10)
      }
    }
  }

  periods = listed.map(hours => {
    on = every_day.filter(weekday => not hours.days_off.has(weekday))
    period(hours.start * 60, hours.end() * 60, hours.promise, on)
  })

  var found = List<(Int, Int?, Int?)>()
  for Slot { span, terms } in slots(plan_of(periods, first, last, skip)) {
    expect span.start % 60 == 0 and span.end % 60 == 0
    for hour in span.start / 60..span.end / 60 { found.push((hour, terms.day, terms.promise)) }
  }

  expect found == days.keys().sorted().map(hour => (hour, days.get(hour), promises.get(hour)))
}
