import time

fn failed_day(number: Int, on_time: Size, late: Size) -> DayGrade {
  DayGrade {
    date: time.Date.from_day_number(number),
    minutes: Tally { on_time, late, cut_short: number, unobserved: number },
    score: Score { percent: 50, grade: "F", passes: false },
  }
}

test "failed days go by their exact share, and then by their date" {
  // All of these are printed as 50.03%.
  days = [failed_day(0, 700, 699), failed_day(1, 1400, 1398), failed_day(2, 701, 700)]
  card = Card { corridor: "Elm", minutes: Tally {}, verdict: none, journeys: [], days, skipped: [] }
  expect card.failed_days() == [days[2], days[0], days[1]]
}
