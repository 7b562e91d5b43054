import time

fn dates(first: Str, last: Str) -> Dates {
  Dates {
    first: time.Date.parse(first) else panic("not a date"),
    last: time.Date.parse(last) else panic("not a date"),
  }
}

fn hours(from: Int, to: Int) -> Period {
  Period { name: "p", from: ClockTime { minutes: from * 60 }, to: ClockTime { minutes: to * 60 } }
}

fn shown(spans: [Span]) -> List<Text> {
  spans.map(span => "{clock.stamp(span.start)} to {clock.stamp(span.end)}")
}

test "a period is on every date of the study, including the first and the last" {
  expect shown(hours(7, 9).spans(dates("2027-01-04", "2027-01-05")))
    == ["2027-01-04 07:00 to 2027-01-04 09:00", "2027-01-05 07:00 to 2027-01-05 09:00"]
}

test "a late period belongs to the weekday that it starts on" {
  friday_night = Period { ..hours(22, 26), days: [:fri, :fri] }
  expect shown(friday_night.spans(dates("2027-01-02", "2027-01-10")))
    == ["2027-01-08 22:00 to 2027-01-09 02:00"]
}

test "a period may fall on none of the dates" {
  expect Period { ..hours(7, 9), days: [:sun] }.spans(dates("2027-01-04", "2027-01-09")).is_empty()
}

test "no period starts on a skipped date, and the evening before keeps its minutes" {
  three_days = dates("2027-01-04", "2027-01-06")
  skip = [time.Date.of(2027, 1, 5) else panic("not a date")]
  expect shown(hours(22, 26).spans(Dates { ..three_days, skip }))
    == ["2027-01-04 22:00 to 2027-01-05 02:00", "2027-01-06 22:00 to 2027-01-07 02:00"]
}
