// Every time in a study lies on one line of minutes, so 24:10 on Monday is 00:10 on Tuesday, and a
// wait can run across midnight. Times are local, and every day has 1,440 minutes.
import time

pub const minutes_per_day = 24 * 60

// The days of 0000-01-01 and 9999-12-31, which are the ends of the calendar.
const first_day = -719_528
const last_day = 2_932_896

// Minutes since the start of 1970.
pub type Minute = Int where first_day * minutes_per_day <= it < (last_day + 1) * minutes_per_day

// The minutes from `start` up to, but not including, `end`.
pub data Span { start: Minute, end: Minute } where start < end

// The date that a timetable's day begins on. Its latest time, 99:59, has to be in the calendar too.
pub type ServiceDate = time.Date where it.day_number() <= last_day - 4, "is too far in the future"

// A time of a service day. As in a timetable, the hours go on past 24 after midnight.
pub data ClockTime { minutes: Int } where 0 <= minutes < 100 * 60

pub ClockTime is Shown {
  fn text(self) -> Text {
    "{(@minutes / 60).zero_pad(2)}:{(@minutes % 60).zero_pad(2)}"
  }
}

pub ClockTime is FromText {
  misfit = "must be a time such as 07:05, 07:05:30 or 25:10"

  // Seconds are dropped, since a rider who arrives as a minute begins catches any bus within it.
  fn read(text: Str) -> ClockTime? {
    (hour_digits, some(rest)) = text.cut(':') else return none
    (minute_digits, second_digits) = rest.cut(':')
    if second_digits is some(digits) { _ = try read_sixtieths(digits) }
    hours = try hour_digits.parse_digits(10)
    if hours > 99 { return none }
    ClockTime { minutes: Int(hours) * 60 + try read_sixtieths(minute_digits) }
  }
}

fn read_sixtieths(digits: Str) -> Int? {
  number = try digits.parse_digits(10)
  if digits.size == 2 and number < 60 { Int(number) } else { none }
}

pub fn at(date: ServiceDate, clock_time: ClockTime) -> Minute {
  // Other claims use this function to say when a row was, so it needs one of its own.
  claim result == time.epoch_day(date) * 1440 + clock_time.minutes

  date.day_number() * minutes_per_day + clock_time.minutes
}

pub fn date_of(minute: Minute) -> time.Date {
  time.Date.from_day_number(minute.floor_div(minutes_per_day))
}

pub fn time_of(minute: Minute) -> ClockTime {
  ClockTime { minutes: minute.floor_mod(minutes_per_day) }
}

// Such as "2027-01-04 07:05".
pub fn stamp(minute: Minute) -> Text { "{date_of(minute)} {time_of(minute)}" }
