// Every time in a study lies on one line of minutes, so 24:10 on Monday is 00:10 on Tuesday, and a
// wait can run across midnight. Times are local, and every day has 1,440 minutes.
import time

pub const minutes_per_day = 24 * 60
const seconds_per_day = minutes_per_day * 60

// The days of 0000-01-01 and 9999-12-31, which are the ends of the calendar.
const first_day = -719_528
const last_day = 2_932_896

// Minutes since the start of 1970.
pub type Minute = Int where first_day * minutes_per_day <= it < (last_day + 1) * minutes_per_day

// The minutes from `start` up to, but not including, `end`.
pub data Span { start: Minute, end: Minute } where start < end

// Seconds since the start of 1970. Only watches need them.
pub type Second = Int where first_day * seconds_per_day <= it < (last_day + 1) * seconds_per_day

// The seconds from `start` up to, but not including, `end`.
pub data Stretch { start: Second, end: Second } where start < end

// The date that a timetable's day begins on. Its latest time, 99:59, has to be in the calendar too.
pub type ServiceDate = time.Date where it.day_number() <= last_day - 4, "is too far in the future"

// A time of a service day. As in a timetable, the hours go on past 24 after midnight.
pub data ClockTime { minutes: Int } where 0 <= minutes < 100 * 60

pub ClockTime is Shown {
  fn text(self) -> Text {
    "{(@minutes / 60).zero_pad(2)}:{(@minutes % 60).zero_pad(2)}"
  }
}

const time_misfit = "must be a time such as 07:05, 07:05:30 or 25:10"

pub ClockTime is FromText {
  misfit = time_misfit

  // Seconds are dropped, since a rider who arrives as a minute begins catches any bus within it.
  fn read(text: Str) -> ClockTime? {
    exact = try ExactTime.read(text)
    ClockTime { minutes: exact.seconds / 60 }
  }
}

// A time of a service day, to the second.
pub data ExactTime { seconds: Int } where 0 <= seconds < 100 * 60 * 60

pub ExactTime is Shown {
  fn text(self) -> Text {
    "{ClockTime { minutes: @seconds / 60 }}:{(@seconds % 60).zero_pad(2)}"
  }
}

pub ExactTime is FromText {
  misfit = time_misfit

  fn read(text: Str) -> ExactTime? {
    (hour_digits, some(rest)) = text.cut(':') else return none
    (minute_digits, second_digits) = rest.cut(':')
    hours = try hour_digits.parse_digits(10)
    if hours > 99 { return none }
    minutes = Int(hours) * 60 + try read_sixtieths(minute_digits)
    ExactTime { seconds: minutes * 60 + try read_sixtieths(second_digits else "00") }
  }
}

fn read_sixtieths(digits: Str) -> Int? {
  number = try digits.parse_digits(10)
  if digits.size == 2 and number < 60 { Int(number) } else { none }
}

pub fn at(date: ServiceDate, clock_time: ClockTime) -> Minute {
  // Other claims use this function to say when a row was, so it needs one of its own.
  claim result == time.epoch_day(date) * 1440 + clock_time.minutes

  date.day_number() * minutes_per_day + clock_time.minutes
}

pub fn second_at(date: ServiceDate, exact: ExactTime) -> Second {
  claim result == time.epoch_day(date) * 86_400 + exact.seconds

  date.day_number() * seconds_per_day + exact.seconds
}

pub fn date_of(minute: Minute) -> time.Date {
  time.Date.from_day_number(minute.floor_div(minutes_per_day))
}

pub fn time_of(minute: Minute) -> ClockTime {
  ClockTime { minutes: minute.floor_mod(minutes_per_day) }
}

// Such as "2027-01-04 07:05".
pub fn stamp(minute: Minute) -> Text { "{date_of(minute)} {time_of(minute)}" }
