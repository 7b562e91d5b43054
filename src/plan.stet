// What the group wants graded, and by which standard.
import time
import ./clock { ClockTime, ServiceDate, Span, minutes_per_day }
import ./corridors { Corridor }
import ./grades { Scale }
import ./service { Journey }
import ./tally { Promise }

pub type Weekday = mon | tue | wed | thu | fri | sat | sun

pub const every_day: List<Weekday> = [:mon, :tue, :wed, :thu, :fri, :sat, :sun]

// The same hours on some days of the week. If it lasted over a day, a minute could count twice.
pub data Period {
  name: Text,
  from: ClockTime,
  to: ClockTime,
  days: List<Weekday> = every_day,
  promise_minutes: Promise? = none,  // Without one of its own, it has the plan's.
}
  where from.minutes < to.minutes,
    "must end after it starts, so write 24:30 for half past midnight",
    to.minutes - from.minutes <= minutes_per_day, "can't last more than 24 hours"

// The dates of the study, including both ends. `skip` may be in any order, and may repeat a date.
pub data Dates { first: ServiceDate, last: ServiceDate, skip: List<time.Date> = [] }
  where first <= last, "the last date is before the first"

pub spec fn Dates.skips(self, day: Int) -> Bool { @skip.any(date => date.day_number() == day) }

// Returns the skipped dates' day numbers, for code that asks about one day after another.
pub fn Dates.skipped_days(self) -> Set<Int> {
  claim every day: Int { result.has(day) == @skips(day) }

  Set.of(@skip.map(date => Int(date.day_number())))
}

// Returns the skipped dates as readers are shown them: each once, with the earliest first.
pub fn Dates.skipped(self) -> List<time.Date> {
  claim result.all(date => @skip.has(date)), @skip.all(date => result.has(date))
  claim every i in 1..result.size { result[i - 1] < result[i] }

  var dates = @skip.sorted()
  dates.dedup()
  dates
}

// A skipped date that's before the study's first, or after its last.
pub data SkipProblem { date: time.Date }

pub SkipProblem is Shown {
  fn text(self) -> Text {
    "the skipped date {@date} isn't between the first and last dates"
  }
}

pub spec fn Dates.are_clear(self) -> Bool { @skip.all(date => @first <= date <= @last) }

// Such a date is probably a slip, which would leave the day that was meant in the grades.
pub fn Dates.check(self) fails SkipProblem {
  claim succeeds == @are_clear()

  if @skip.first_where(date => date < @first or @last < date) is some(date) {
    fail SkipProblem { date }
  }
}

pub type MinuteCount = Int where it >= 1

pub data Standard {
  promise: Promise,
  scale: Scale,
  bunch_minutes: Size,  // A bus at most this far behind another is bunched.
  worst_gaps: Size,     // How many gaps to report for each period.

  // On a card, a journey or a day needs this many graded minutes to get a grade.
  min_graded_minutes: MinuteCount = 1,
}

pub data Plan {
  dates: Dates,
  periods: List<Period>,
  journeys: List<Journey>,
  standard: Standard,
  corridors: List<Corridor> = [],
}

pub fn Plan.promise_for(self, period: Period) -> Promise {
  // Other claims use this function to say what was promised, so it needs one of its own.
  claim result == if period.promise_minutes is some(own) { own } else { @standard.promise }

  period.promise_minutes else @standard.promise
}

// The plan's standard, with the period's own promise.
pub fn Plan.standard_for(self, period: Period) -> Standard {
  Standard { ..@standard, promise: @promise_for(period) }
}

// Days are numbered from 1970-01-01, which was a Thursday.
pub spec fn weekday_of(day: Int) -> Weekday {
  match day.floor_mod(7) {
    0 => :thu
    1 => :fri
    2 => :sat
    3 => :sun
    4 => :mon
    5 => :tue
    else => :wed
  }
}

// Returns the position of the day's weekday in `every_day`. Day 0 was a Thursday.
pub fn weekday_position(day: Int) -> Size {
  claim result < 7 and every_day[result] == weekday_of(day)

  (day + 3).floor_mod(7)
}

// The numbers of the study's days that the period is on.
pub spec fn Period.days_among(self, dates: Dates) -> [Int] {
  range_list(dates.first.day_number(), dates.last.day_number() + 1)
    .filter(day => @days.has(weekday_of(day)) and not dates.skips(day))
}

// Whether the period is on that day, and its hours then include the minute.
pub spec fn Period.holds(self, day: Int, minute: Int) -> Bool {
  @days.has(weekday_of(day)) and @from.minutes <= minute - day * 1440 < @to.minutes
}

// Whether a period of one of the study's days holds the minute, under this promise.
pub spec fn Plan.promises(self, day: Int, minute: Int, promise: Int) -> Bool {
  @dates.first.day_number() <= day <= @dates.last.day_number()
    and not @dates.skips(day)
    and any period in @periods {
      period.holds(day, minute) and @promise_for(period) == promise
    }
}

// Returns a span for each date that the period is on, whether or not anyone observed it.
pub fn Period.spans(self, dates: Dates) -> List<Span> {
  spec days = @days_among(dates)

  claim result.size == days.size
  claim every i, span in result {
    span.start == days[i] * 1440 + @from.minutes and span.end == days[i] * 1440 + @to.minutes
  }

  // No period starts on a skipped date.
  claim every span in result {
    every date in dates.skip { span.start != time.epoch_day(date) * 1440 + @from.minutes }
  }

  // No minute counts twice.
  claim every j in 0..result.size {
    every i in 0..j { result[i].end <= result[j].start }
  }

  skipped_days = dates.skipped_days()
  var spans = List<Span>()
  for at, date in dates.first.through(dates.last) {
    spec first = dates.first.day_number()
    spec done = range_list(first, first + at)
      .filter(day => @days.has(weekday_of(day)) and not dates.skips(day))

    invariant spans.size == done.size
    invariant every i, span in spans {
      span.start == done[i] * 1440 + @from.minutes and span.end == done[i] * 1440 + @to.minutes
    }

    number = date.day_number()
    if @days.has(every_day[weekday_position(number)]) and not skipped_days.has(number) {
      spans.push(Span { start: clock.at(date, @from), end: clock.at(date, @to) })
    }
  }

  spans
}
