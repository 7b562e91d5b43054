// Studies that skip some of Monday 2027-01-18 to Wednesday 2027-01-20, run through the real main.
import server/scenarios { run_command, write_file }
import ./study_files {
  Study, buses, every_ten, monday, on_machine, period, refusal, tuesday, watched, wednesday,
}

// Monday is a poor morning, and the other two are perfect.
fn mornings(skip: List<Text>?) -> Study {
  Study {
    last: wednesday,
    skip,
    rows: buses("07:00 07:30 08:00")
      + buses(every_ten, date: tuesday)
      + buses(every_ten, date: wednesday),
    watches: [monday, tuesday, wednesday].flat_map(date => watched("07:00-08:10", date: date)),
  }
}

test "an empty list skips nothing" with scenarios {
  on_machine(() => {
    expect mornings(none).run("--cards").stdout.starts_with("""
      Out: grade C, 77.77% on time. Does not pass.
        Minutes        140 on time, 40 late;
      """)

    options = each("", "--minutes", "--cards")
    expect mornings([]).run(options) == mornings(none).run(options)
    expect not mornings([]).run(options).stdout.contains("Skipped")
  })
}

test "a skipped date adds no minutes to the report or the sheet" with scenarios {
  on_machine(() => {
    study = mornings([monday])
    expect study.report().contains("""
        AM: grade A, 100.00% on time. Passes as it ran.
          Evenly spaced  grade A, 100.00% on time
          Average wait   4.5 min
          Minutes        120 on time, 0 late; left out: 0 unobserved, 0 cut short
          Buses          12 useful
          Worst gaps     2027-01-19 07:00 to 07:10, 10 min

      """)

    rows = study.run("--minutes").stdout.lines()
    expect rows.size == 1 + 120 and rows[0].starts_with("journey,")
    expect rows[1] == "Out,AM,2027-01-19,07:00,on_time,0,"
  })
}

test "the report's second line and a card's last say what was skipped" with scenarios {
  on_machine(() => {
    study = mornings([monday])
    expect study.report().lines()[1..3] == ["Skipped dates: 2027-01-18", ""]
    study.expect_cards("""
      Out: grade A, 100.00% on time. Passes.
        Minutes        120 on time, 0 late; left out: 0 unobserved, 0 cut short
        Journeys       Out: grade A, 100.00% on time
        Days           2 passed, 0 failed, 0 with no grade
        Skipped        2027-01-18
      """)
  })
}

test "a skipped date is listed once, in order, and isn't unobserved" with scenarios {
  on_machine(() => {
    // Nobody was there on Wednesday.
    study = mornings([wednesday, tuesday, wednesday])
    Study {
      ..study,
      rows: study.rows.filter(row => not row.starts_with(wednesday)),
      watches: study.watches.filter(watch => not watch.starts_with(wednesday)),
    }.expect_cards("""
      Out: grade F, 33.33% on time. Does not pass.
        Minutes        20 on time, 40 late; left out: 0 unobserved, 0 cut short
        Journeys       Out: grade F, 33.33% on time
        Days           0 passed, 1 failed, 0 with no grade
                       2027-01-18: grade F, 33.33% on time
        Skipped        2027-01-19, 2027-01-20
      """)
  })
}

test "a period or a card with no minutes left falls on none of the study's dates" with scenarios {
  on_machine(() => {
    listed = each("2027-01-18, 2027-01-20", "2027-01-18, 2027-01-19, 2027-01-20")
    study = Study {
      ..mornings(listed.split_text(", ").map(date => copy date)),
      periods: [period("AM", "07:00", "08:00", "'days': ['mon'],")],
    }

    report = study.report()
    expect report.lines()[1] == "Skipped dates: {listed}"
    expect report.contains("  AM: no grade, since it falls on none of the study's dates.\n")
    study.expect_cards("""
      Out: no grade, since it falls on none of the study's dates.
        Minutes        0 on time, 0 late; left out: 0 unobserved, 0 cut short
        Journeys       Out: no grade
        Days           0 passed, 0 failed, 0 with no grade
        Skipped        {listed}
      """)
  })
}

// Tuesday is skipped, and Monday's period runs into it.
fn night(rows: [Text], watches: [Text]) -> Study {
  periods = [period("Night", "23:30", "24:30")]
  Study { last: tuesday, skip: [tuesday], periods, rows, watches }
}

const night_buses = "23:30 23:40 23:50 24:00 24:20 24:30"

fn Study.expect_in_report_and_card(self, grade: Str, minutes: Str) {
  for options in ["", "--cards"] {
    printed = @run(options).stdout
    expect printed.contains(": {grade} on time. ") and printed.contains(" {minutes}\n")
  }
}

test "a period that starts the evening before keeps all of its minutes" with scenarios {
  on_machine(() => {
    study = night(buses(night_buses), watched("23:30-24:40"))
    study.expect_in_report_and_card(
      "grade C, 83.33%",
      "50 on time, 10 late; left out: 0 unobserved, 0 cut short",
    )
  })
}

// Rule 2: a wait ends with the first bus.
test "a bus that the evening's riders caught counts, though it's under the skipped date"
    with scenarios {
  on_machine(() => {
    study = night(buses(night_buses) + buses("00:10", date: tuesday), watched("23:30-24:40"))
    study.expect_in_report_and_card(
      "grade A, 100.00%",
      "60 on time, 0 late; left out: 0 unobserved, 0 cut short",
    )
    expect study.report().contains(" 6 useful\n")
    expect study.run("--minutes").stdout.contains("\nOut,Night,2027-01-19,00:01,on_time,9,\n")
  })
}

// Rules 4 and 5: a watched minute isn't unobserved, and a wait that was seen to be late counts.
test "a watch of the evening's minutes counts, though it's under the skipped date" with scenarios {
  on_machine(() => {
    watches = watched("23:30-24:00") + watched("00:00-00:40", date: tuesday)
    study = night(buses(night_buses), watches)
    study.expect_in_report_and_card(
      "grade C, 83.33%",
      "50 on time, 10 late; left out: 0 unobserved, 0 cut short",
    )
  })
}

test "a skipped date's watch shows the last riders' waits, though no period runs past midnight"
    with scenarios {
  on_machine(() => {
    watches = watched("23:30-24:00") + watched("00:00-24:00", date: tuesday)
    study = night(buses("23:30 23:40 23:50"), watches)
    Study { ..study, periods: [period("Night", "23:30", "24:00")] }.expect_in_report_and_card(
      "grade D, 70.00%",
      "21 on time, 9 late; left out: 0 unobserved, 0 cut short",
    )
  })
}

test "a period after midnight is skipped with the date that it's written under" with scenarios {
  on_machine(() => {
    periods = [period("Night", "24:30", "25:30", "'days': ['mon'],")]
    study = Study { ..night([], watched("24:30-25:40")), periods }
    study.expect_in_report_and_card(
      "grade F, 0.00%",
      "0 on time, 60 late; left out: 0 unobserved, 0 cut short",
    )
    expect study.run("--cards").stdout.contains(" 2027-01-18: grade F, 0.00% on time\n")

    printed = Study { ..study, skip: [monday] }.run(each("", "--cards")).stdout
    expect printed.contains(": no grade, since it falls on none of the study's dates.\n")
  })
}

test "a skipped date's bus is no sign of a missing watch" with scenarios {
  on_machine(() => {
    (rows, watches) = (buses(night_buses), watched("23:30-24:05"))
    expect night(rows + buses("00:10", date: tuesday), watches).run() == night(rows, watches).run()
  })
}

test "a skipped date's bus from before the period leads no bunch, and hides none" with scenarios {
  on_machine(() => {
    (times, is_bunched) = each(("00:05", false), ("00:03 00:05", true))
    study = Study {
      ..mornings([monday]),
      periods: [period("Early", "00:05", "00:15")],
      rows: buses("{times} 00:15", date: tuesday),
      watches: watched("00:00-00:20", date: tuesday),
    }

    report = Study { ..study, rows: study.rows + buses("24:04") }.run()
    expect report == study.run()
    expect report.stdout.contains("2027-01-19 00:03 to 00:05, routes 14 + 14\n") == is_bunched
  })
}

test "a skipped date that's outside the study is refused by name" with scenarios {
  on_machine(() => {
    date = each("2027-01-17", "2027-01-21", "0000-01-01", "9999-12-31")
    expect mornings([monday, date, "2028-01-01"]).run(each("", "--minutes", "--cards"))
      == refusal("plan: the skipped date {date} isn't between the first and last dates")
  })
}

test "a skipped date that isn't in the calendar is refused" with scenarios {
  on_machine(() => {
    expect mornings(["2027-02-30"]).run(each("", "--minutes", "--cards"))
      == refusal(`plan: "dates.skip[0]": must be a date, such as 2026-01-02`)
  })
}

test "a skipped date's rows are still checked" with scenarios {
  on_machine(() => {
    expect mornings([monday]).run().exit_code == 0
    command =
      each("plan times watches", "plan times watches --minutes", "plan times watches --cards")

    write_file("times", "date,time,stop,trip,pattern\n2027-01-18,07:00,A,t,snow route\n")
    expect run_command(command)
      == refusal(`trip "t" on 2027-01-18: there's no pattern "snow route"`)

    write_file("watches", "date,stop,from,to\n2027-01-18,Z,07:00,08:00\n")
    expect run_command(command) == refusal(`"Z" was watched, but it isn't on any pattern`)
  })
}
