import server/scenarios { CommandResult }
import ./study_files {
  Study, buses, monday, on_machine, perfect, period, refusal, regular_buses, row, tuesday, warning,
  watched,
}

test "buses with the wrong year get a warning, and the same output as no buses" with scenarios {
  on_machine(() => {
    study = Study { rows: regular_buses("2026-01-18") }
    expect study.report().contains("AM: grade F, 0.00% on time.")

    options = each("", "--cards", "--minutes")
    expect study.run(options) == CommandResult {
      stdout: Study { rows: [] }.run(options).stdout,
      stderr: warning(7, "2026-01-18", "2026-01-18"),
    }
  })
}

test "buses with the right year get no warning" with scenarios {
  on_machine(() => {
    result = Study { rows: regular_buses() }.run()
    expect result.stdout.contains(perfect) and result.stderr == ""
  })
}

test "a skipped date's rows aren't outside the study" with scenarios {
  on_machine(() => {
    noon = [17, 25, 26].map(day => row("12:00", "A", "noon", date: "2027-01-{day}"))
    skip = List.filled_by(7, i => "2027-01-{19 + i}")
    study = Study { rows: regular_buses() + noon, last: "2027-01-25", skip }
    result = study.run(each("", "--cards"))
    expect result.stdout.contains(": grade A, 100.00% on time.")
    expect result.stdout.contains(" {skip.join(", ")}\n")
    expect result.exit_code == 0 and result.stderr == warning(2, "2027-01-17", "2027-01-26")
  })
}

test "the warning goes by a row's written date, and watches get none" with scenarios {
  on_machine(() => {
    result = Study {
      first: tuesday,
      last: tuesday,
      periods: [period("AM", "00:00", "00:20")],
      rows: buses("24:00 24:10 24:20", date: monday),
      watches: [tuesday, "2026-01-19"].flat_map(date => watched("00:00-00:30", date: date)),
    }.run()

    expect result.stdout.contains(perfect) and result.stdout.contains(" 2 useful\n")
    expect result.stderr == warning(3, monday, monday)
  })
}

test "a run that's refused gets no warning" with scenarios {
  on_machine(() => {
    expect Study { rows: [row("07:00", "A", "t0", "snow", date: "2026-01-18")] }.run()
      == refusal(`trip "t0" on 2026-01-18: there's no pattern "snow"`)
  })
}

// A row near a study that starts on the 18th. Its time may fall on the next date.
type DayOfMonth = Int where 15 <= it <= 23
type Hour = Int where 0 <= it <= 47
type LastDay = Int where 18 <= it <= 20
data Dated { day: DayOfMonth, hour: Hour, is_at_b: Bool, is_recorded_twice: Bool }
type Output = report | cards | minutes

test "no row is dated outside the study unnoticed, and no other is warned of" (
  drawn: List<Dated>,
  last: LastDay,
  skips_last: Bool,
  output: Output,
) with scenarios {
  var rows = List<Text>(), outside = List<Text>()
  for i, dated in drawn {
    (date, stop) = ("2027-01-{dated.day}", if dated.is_at_b { "B" } else { "A" })
    for _ in 0..=Int(dated.is_recorded_twice) {
      rows.push(row("{dated.hour}:05", stop, "t{i}", date: date))
      if not (18 <= dated.day <= last) { outside.push(date) }
    }
  }

  outside.sort()
  expected = if outside.last() is some(latest) {
    warning(outside.size, outside[0], latest)
  } else {
    ""
  }

  last_date = "2027-01-{last}"
  study = Study { rows, last: last_date, skip: if skips_last { [last_date] } else { [] } }
  on_machine(() => {
    result = study.run(if output is :report { "" } else { "--{output.name}" })
    expect result.exit_code == 0 and result.stderr == expected
  })
}
