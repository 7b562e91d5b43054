import ./gaps { Edge }

test "each kind of bus is mentioned as soon as there's one" {
  expect buses_text(BusCounts { useful: 0, other: 0, unwatched: 0 }) == "0 useful"
  expect buses_text(BusCounts { useful: 3, other: 1, unwatched: 0 })
    == "3 useful, 1 turned back or went elsewhere"
  expect buses_text(BusCounts { useful: 3, other: 2, unwatched: 1 })
    == "3 useful, 2 turned back or went elsewhere, 1 recorded outside any watch"
}

fn gap_between(opened_by: Edge, closed_by: Edge) -> Text {
  gap_text(Gap { start: 5, end: 30, opened_by, closed_by }).trim_prefix("1970-01-01 00:05 to 00:30")
}

test gap_between {
  :bus, :bus      => ", 25 min"
  :watch, :bus    => ", 25 min, from the start of the watch"
  :period, :watch => ", 25 min, from the start of the period, and no bus by the end of the watch"
}

test "the caution is given just when cut-short minutes could lower the grade" {
  verdict = Verdict {
    actual: Score { percent: 94, grade: "B", passes: true },
    if_evenly_spaced: Score { percent: 99, grade: "A", passes: true },
    is_estimate: false,
    if_cut_short_were_late: Score { percent: 85, grade: "B", passes: true },
    finding: :passes,
  }

  expect verdict_lines(verdict) == ["    Evenly spaced  grade A, 99.00% on time"]

  // The lower grade passes too, and is still worth a caution.
  lower = Score { percent: 84.99, grade: "C", passes: true }
  expect verdict_lines(Verdict { ..verdict, if_cut_short_were_late: lower })[1]
    == "    Caution        grade C, 84.99% on time, if the cut-short minutes were all late"
}
