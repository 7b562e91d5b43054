fn minute_at(date: Str, clock_time: Str) -> Minute {
  at(
    time.Date.parse(date) else panic("not a date"),
    ClockTime.read(clock_time) else panic("not a time"),
  )
}

test "a time may have seconds, one digit for the hour, or an hour past 24" {
  expect ClockTime.read("07:05") == ClockTime { minutes: 425 }
  expect ClockTime.read("7:05") == ClockTime { minutes: 425 }
  expect ClockTime.read("07:05:59") == ClockTime { minutes: 425 }
  expect ClockTime.read("25:10") == ClockTime { minutes: 1510 }
}

test "anything else isn't a time" {
  text = each("", "7", "7:5", "07:60", "100:00", "-1:00", "07:05:60", "07:05:", "7:05 pm", ":05")
  expect ClockTime.read(text) is none
}

test "a time reads back from its text" (clock_time: ClockTime) {
  expect ClockTime.read("{clock_time}") == clock_time
}

test "an exact time keeps its seconds" (exact: ExactTime) {
  expect ExactTime.read("{exact}") == exact
  expect ExactTime.read("7:05:59") == ExactTime { seconds: 425 * 60 + 59 }
}

test "a time past 24:00 is on the next date" {
  expect minute_at("2027-01-04", "24:10") == minute_at("2027-01-05", "00:10")
  expect stamp(minute_at("2026-12-31", "25:10")) == "2027-01-01 01:10"
}

test "the ends of the calendar can be shown" {
  expect stamp(minute_at("0000-01-01", "00:00")) == "0000-01-01 00:00"
  expect stamp(minute_at("1969-12-31", "23:59")) == "1969-12-31 23:59"
  expect stamp(minute_at("9999-12-27", "99:59")) == "9999-12-31 03:59"
}
