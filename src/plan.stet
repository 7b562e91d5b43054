// What the group wants graded, and by which standard.
import ./clock { ClockTime, ServiceDate, Span, minutes_per_day }
import ./grades { Scale }
import ./service { Journey }
import ./tally { Promise }

pub type Weekday = mon | tue | wed | thu | fri | sat | sun

pub const every_day: List<Weekday> = [:mon, :tue, :wed, :thu, :fri, :sat, :sun]

// The same hours on some days of the week. If it lasted over a day, a minute could count twice.
pub data Period { name: Text, from: ClockTime, to: ClockTime, days: List<Weekday> = every_day }
  where from.minutes < to.minutes,
    "must end after it starts, so write 24:30 for half past midnight",
    to.minutes - from.minutes <= minutes_per_day, "can't last more than 24 hours"

// The dates of the study, including both ends.
pub data Dates { first: ServiceDate, last: ServiceDate }
  where first <= last, "the last date is before the first"

pub data Standard {
  promise: Promise,
  scale: Scale,
  bunch_minutes: Size,  // A bus at most this far behind another is bunched.
  worst_gaps: Size,     // How many gaps to report for each period.
}

pub data Plan { dates: Dates, periods: List<Period>, journeys: List<Journey>, standard: Standard }

// Returns a span for each date that the period is on, whether or not anyone observed it.
pub fn Period.spans(self, dates: Dates) -> List<Span> {
  var spans = List<Span>()
  for date in dates.first.through(dates.last) {
    if @days.has(every_day[date.weekday() - 1]) {
      spans.push(Span { start: clock.at(date, @from), end: clock.at(date, @to) })
    }
  }

  spans
}
