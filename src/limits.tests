// Answers that may surprise a user, which README.md lists under Limits.
import server/scenarios
import ./study_files { Study, buses, on_machine, perfect, period, regular_buses, row, watched }

fn evening_until(end: Str) -> Study {
  Study {
    periods: [period("PM", "21:00", end)],
    rows: buses("21:00 21:10 21:20 21:30 21:40 21:50 30:00"),
    watches: watched("21:00-30:10"),
  }
}

test "an unbroken watch charges the night's wait to the last period" with scenarios {
  on_machine(() => {
    report = evening_until("22:00").report()
    expect report.contains("PM: grade B, 85.00% on time.")
    expect report.contains("Average wait   76.5 min\n")
    expect report.contains("Worst gaps     2027-01-18 21:50 to 2027-01-19 06:00, 490 min\n")

    shorter = evening_until("21:51").report()
    expect shorter.contains("PM: grade A, 100.00% on time.")
    expect shorter.contains("Average wait   4.4 min\n")
    expect shorter.contains("Worst gaps     2027-01-18 21:00 to 21:10, 10 min\n")
  })
}

test "a bus that wasn't seen at a watched destination still counts" with scenarios {
  on_machine(() => {
    at_c = [("07:08", "t0"), ("07:28", "t2"), ("07:48", "t4"), ("08:08", "t6")]
    report = Study {
      rows: regular_buses() + at_c.map(((time, trip)) => row(time, "C", trip)),
      watches: watched("07:00-08:10") + watched("07:00-09:00", "C"),
    }.report()

    expect report.contains(perfect) and report.contains(" 6 useful\n")
  })
}

test "on a loop, a last stop is the earliest visit that fits the trip's rows" with scenarios {
  on_machine(() => {
    var first_visits = List<Text>(), second_visits = List<Text>()
    for i in 0..7 {
      first_visits.push(row("{7 + i / 6}:{i % 6}0", "A", "t{i}", "long loop", 1, last_stop: "A"))
      second_visits.push(row("{7 + (i + 2) / 6}:{(i + 2) % 6}0", "A", "t{i}", "long loop", 2))
    }

    once = Study { rows: first_visits }.report()
    expect once.contains("AM: grade F, 0.00% on time.")
    expect once.contains(" 0 useful, 6 turned back or went elsewhere\n")

    twice = Study { rows: first_visits + second_visits }.report()
    expect twice.contains(perfect)
    expect twice.contains(" 6 useful, 4 turned back or went elsewhere\n")
  })
}
