// These tests run the real main on a simulated machine.
import server/scenarios { CommandResult, run_command, write_file }
import ./study_files { Study, journey, on_machine, perfect, period, refusal, row, watched }

const plan_json: [u8] = embed "../example/plan.json"
const stop_times_csv: [u8] = embed "../example/stop_times.csv"
const watches_csv: [u8] = embed "../example/watches.csv"
const expected_report: [u8] = embed "../example/report.txt"

fn with_example(scene: fn()) {
  on_machine(() => {
    write_file("plan", plan_json)
    write_file("times", stop_times_csv)
    write_file("watches", watches_csv)
    scene()
  })
}

fn edit_plan(old_text: Str, new_text: Str) {
  write_file("plan", plan_json.replace(old_text, new_text))
}

fn report() -> CommandResult { run_command("plan times watches") }

test "the example is graded" with scenarios {
  with_example(() => {
    expect report() == CommandResult { stdout: expected_report.utf8_lossy() }
  })
}

test "the plan's own settings reach the report and the sheet" with scenarios {
  with_example(() => {
    edit_plan(
      `"promise_minutes": 10`,
      `"promise_minutes": 15, "bunch_minutes": 21, "worst_gaps": 4`,
    )
    text = report().stdout
    expect text.starts_with("A minute is on time if a rider who arrived then waited under 15 min.")
    expect text.contains("""
        Morning: grade D, 70.00% on time. Even spacing alone would pass.
          Evenly spaced  grade A, 100.00% on time
          Average wait   10.2 min
          Minutes        42 on time, 18 late; left out: 0 unobserved, 0 cut short
          Buses          6 useful, 3 turned back or went elsewhere
          Worst gaps     2027-01-04 07:01 to 07:28, 27 min
                         2027-01-04 07:28 to 07:49, 21 min
                         2027-01-04 07:51 to 08:02, 11 min
                         2027-01-04 07:49 to 07:51, 2 min
          Bunches        2
                         2027-01-04 07:28 to 07:51, routes 14 + 41 + 41 + 14
                         2027-01-04 07:00 to 07:01, routes 14 + 41
      """)

    // The late watch ends 14 minutes after its last bus, which is now too soon to tell. So the
    // average is of the waits up to that bus alone: (4 + 3 + … + 0 + 26 + 25 + … + 0) / 32.
    expect text.contains("""
          Average wait   11.3 min
          Minutes        20 on time, 12 late; left out: 15 unobserved, 13 cut short
      """)

    rows = run_command("plan times watches --minutes").stdout.lines()
    expect rows[134] == "To the hospital,Morning,2027-01-04,07:13,late,15,"
    expect rows[135] == "To the hospital,Morning,2027-01-04,07:14,on_time,14,"
    expect rows[216] == "To the hospital,Late,2027-01-05,00:05,cut_short,,10"
  })
}

test "without watches, nothing is graded and every minute is counted" with scenarios {
  with_example(() => {
    write_file("watches", "date,stop,from,to\n")
    expect report().stdout.contains("""
        Morning: no grade, since too little was observed.
          Minutes        0 on time, 0 late; left out: 60 unobserved, 0 cut short
          Buses          0 useful, 9 recorded outside any watch
      """)
  })
}

test "only the largest bunches are listed" with scenarios {
  with_example(() => {
    write_file("times", concat([
      stop_times_csv,
      "2027-01-04,07:39,Elm St,a,41,,\n2027-01-04,07:40,Elm St,b,41,,\n",
    ]))
    expect report().stdout.contains("""
          Bunches        4, of which the largest are:
                         2027-01-04 07:39 to 07:40, routes 14 + 41 + 41
                         2027-01-04 07:00 to 07:01, routes 14 + 41
                         2027-01-04 07:28, routes 14 + 41

        Late
      """)
  })
}

// Grades two whole days, in which a bus comes every ten minutes except at the `missing` minutes.
fn all_day_report(missing: [Int], extra: [Int] = []) -> Text {
  write_file(
    "plan",
    plan_json
      .replace(`"from": "23:30", "to": "24:30"`, `"from": "00:00", "to": "24:00"`)
      .replace(`"last": "2027-01-04"`, `"last": "2027-01-05"`),
  )
  write_file("watches", "date,stop,from,to\n2027-01-04,Elm St,00:00,48:01\n")
  minutes = List.filled_by(289, i => i * 10).filter(minute => not missing.has(minute)) + extra
  rows = minutes.map(at => "2027-01-04,{at / 60}:{(at % 60).zero_pad(2)},Elm St,t{at},14\n")
  write_file("times", "date,time,stop,trip,pattern\n{rows.join("")}")
  report().stdout
}

test "a period of 24 hours lists a gap across midnight once" with scenarios {
  with_example(() => {
    expect all_day_report(missing: [610, 620, 1430, 1440, 1450, 1460, 1470]).contains("""
          Worst gaps     2027-01-04 23:40 to 2027-01-05 00:40, 60 min
                         2027-01-04 10:00 to 10:30, 30 min
      """)
  })
}

test "a period of 24 hours lists a bunch across midnight once" with scenarios {
  with_example(() => {
    expect all_day_report(missing: [], extra: [1438, 1439]).contains("""
          Bunches        1
                         2027-01-04 23:58 to 2027-01-05 00:00, routes 14 + 14 + 14
      """)
  })
}

test "a period whose days meet isn't an estimate, though both days count on the same spare minutes"
    with scenarios {
  with_example(() => {
    // The bus at 23:59 spares 10 minutes on the first day, and 9 of them again on the second.
    report = all_day_report(missing: [600, 2040], extra: [1439])
    expect report.contains("2860 on time, 20 late")
    expect report.contains("Evenly spaced  grade A, 99.96% on time\n")
  })
}

test "a name can't send escape codes to the terminal" with scenarios {
  with_example(() => {
    edit_plan("To town", `To \u001b[2J town`)
    result = report()
    expect result.exit_code == 0 and not result.stdout.contains("\u{1b}")

    cards = run_command("plan times watches --cards")
    expect cards.exit_code == 0 and not cards.stdout.contains("\u{1b}")
  })
}

test "a mistake in the data is named, and nothing is graded" with scenarios {
  with_example(() => {
    edit_plan(`"to": "Market"`, `"to": "Park"`)
    expect report() == refusal(`no pattern goes from "Elm St" to "Park"`)

    write_file("times", "date,time,stop,trip,pattern\n2027-01-04,07:00,Park,t1,14\n")
    expect report() == refusal(`trip "t1" on 2027-01-04: "Park" isn't on its pattern`)

    write_file("watches", "date,stop,from\n")
    expect report() == refusal(`watches: the first line has no column "to"`)
  })
}

// Expects these rows of one trip to be refused. Each has its time, stop, pattern, visit and last
// stop.
fn expect_unclear(rows: [Str], message: Str) {
  lines = rows.map(row => "2027-01-04,t1,{row}\n").join("")
  write_file("times", "date,trip,time,stop,pattern,visit,last_stop\n{lines}")
  expect report() == refusal("trip \"t1\" on 2027-01-04: {message}")
  expect run_command("plan times watches --minutes") == report()
}

test "each way for a trip to be unclear is named, and nothing is graded" with scenarios {
  with_example(() => {
    edit_plan(`["Elm St", "Market"]`, `["Elm St", "Market", "Elm St"]`)
    expect_unclear(["7:00,Elm St,15,,"], `there's no pattern "15"`)
    expect_unclear(["7:00,Elm St,14,,", "7:05,Market,41,,"], "its rows name different patterns")
    expect_unclear(
      ["7:00,Elm St,14 short,,"],
      `its pattern calls at "Elm St" more than once, so give the visit`,
    )
    expect_unclear(["7:00,Elm St,14,2,"], `its pattern has no such visit to "Elm St"`)
    expect_unclear(
      ["7:00,Elm St,14,,", "7:01,Elm St,14,1,"],
      `it leaves "Elm St" at two different times`,
    )
    expect_unclear(
      ["7:00,Elm St,14,,Market", "7:05,Market,14,,Bridge"],
      "its rows name different last stops",
    )
    expect_unclear(
      ["7:00,Elm St,14,,Market", "7:09,Bridge,14,,"],
      `it was seen beyond its last stop, "Market"`,
    )
  })
}

test "a trip that's written under two dates around midnight is refused" with scenarios {
  with_example(() => {
    // The 23:34 bus turns back at 00:03, or a second observer sees the 24:01 bus.
    (trip, row) = each(("1488", "00:03,Market,1488,14,Market,"), ("4160", "00:01,Elm St,4160,41,,"))
    write_file("times", concat([stop_times_csv, "2027-01-05,{row}\n"]))
    expect report() == refusal(
      "trip \"{trip}\" on 2027-01-04: that name is also under 2027-01-05, less than 3 hours away. "
        + "Give a run one date, as in 24:05, or give each run its own name"
    )
  })
}

test "a missing file or argument exits with 2" with scenarios {
  with_example(() => {
    expect run_command("plan times x")
      == CommandResult { exit_code: 2, stderr: "busgrade: \"x\": no such file or folder\n" }
    expect run_command("plan").exit_code == 2
  })
}

test "--minutes lists every minute of every period, and agrees with the report" with scenarios {
  with_example(() => {
    sheet = run_command("plan times watches --minutes").stdout
    rows = sheet.lines()
    expect rows.size == 1 + 4 * 60
    expect rows[0] == "journey,period,date,time,outcome,wait,wait_at_least"
    expect rows[1] == "To town,Morning,2027-01-04,07:00,on_time,0,"
    expect rows[123] == "To the hospital,Morning,2027-01-04,07:02,late,26,"
    expect rows[216] == "To the hospital,Late,2027-01-05,00:05,late,,10"
    expect rows[217] == "To the hospital,Late,2027-01-05,00:06,cut_short,,9"
    expect rows[240] == "To the hospital,Late,2027-01-05,00:29,unobserved,,"
    expect rows[121..=180].count(row => row.contains(",late,")) == 29
  })
}

test "--minutes prints no rows if a later journey is refused" with scenarios {
  with_example(() => {
    edit_plan(`"to": "Hospital"`, `"to": "Park"`)
    expect run_command("plan times watches --minutes")
      == refusal(`no pattern goes from "Elm St" to "Park"`)
  })
}

test "a journey that no pattern makes is named before a misused trip name" with scenarios {
  with_example(() => {
    rows = each("07:05,Market,x,14,,\n2027-01-04,07:09,Bridge,X,14,,", "17:05,Market,1401,14,,")
    write_file("times", concat([stop_times_csv, "2027-01-04,{rows}\n"]))
    expect report().stderr.starts_with("busgrade: trip ")

    edit_plan(`"to": "Hospital"`, `"to": "Park"`)
    expect report() == refusal(`no pattern goes from "Elm St" to "Park"`)
  })
}

// Ten minutes, whose riders are all on time if a bus leaves A at 07:09.
fn ten_minutes(rows: [Text]) -> Study {
  Study { periods: [period("AM", "07:00", "07:10")], rows, watches: watched("07:00-07:30") }
}

fn backwards(later: Str, earlier: Str) -> CommandResult {
  refusal(
    "trip \"x\" on 2027-01-18: it runs backwards. It leaves {later}, but its pattern has that "
      + "after {earlier}"
  )
}

test "a trip that runs backwards is refused" with scenarios {
  on_machine(() => {
    expect ten_minutes([row("06:50", "C", "x"), row("07:09", "A", "x")]).run(each("", "--minutes"))
      == backwards(`"C" at 06:50`, `"A" at 07:09`)

    laps = [row("07:15", "A", "x", "loop", visit: 1), row("07:00", "A", "x", "loop", visit: 2)]
    expect ten_minutes(laps).run() == backwards(`"A" at 07:00`, `"A" at 07:15`)
  })
}

test "two minutes backwards are forgiven, once the seconds are dropped" with scenarios {
  on_machine(() => {
    at_a = row("07:09:59", "A", "x")
    expect ten_minutes([at_a, row("07:07:00", "B", "x")]).report().contains(perfect)
    expect ten_minutes([at_a, row("07:06:59", "B", "x")]).run()
      == backwards(`"B" at 07:06`, `"A" at 07:09`)
  })
}

test "small steps backwards add up, in any order of the rows" with scenarios {
  on_machine(() => {
    rows = [row("07:09", "A", "x"), row("07:07", "B", "x"), row("07:05", "C", "x")]
    (first, step) = (each(0..3), each(1, 2))
    expect ten_minutes([rows[first], rows[(first + step) % 3], rows[(first + 2 * step) % 3]]).run()
      == backwards(`"C" at 07:05`, `"A" at 07:09`)
  })
}

test "00:03 in place of 24:03 is refused" with scenarios {
  on_machine(() => {
    night = Study {
      periods: [period("AM", "23:55", "24:04")],
      journeys: [journey("Out", "B", "C")],
      watches: watched("23:55-24:30", "B"),
    }

    at_a = row("23:58", "A", "x")
    expect Study { ..night, rows: [at_a, row("00:03", "B", "x")] }.run()
      == backwards(`"B" at 00:03`, `"A" at 23:58`)
    expect Study { ..night, rows: [at_a, row("24:03", "B", "x")] }.report().contains(perfect)
  })
}

fn line_break_in(file: Str, line: Int) -> CommandResult {
  refusal("{file}: a cell holds a line break, on line {line}. A ditto mark (\") may be the cause")
}

// A perfect morning, with this note on lines 3 and 5 of its stop times.
fn report_with_notes(note: Str, line_ending: Str) -> CommandResult {
  Study { periods: [period("AM", "07:00", "07:40")], watches: watched("07:00-07:50") }.write()
  var times = "date,time,stop,trip,pattern,note{line_ending}"
  for i in 0..5 {
    times += "2027-01-18,07:{i}0,A,t{i},out,{if i % 2 == 1 { note } else { "" }}{line_ending}"
  }

  write_file("times", times)
  report()
}

test "ditto marks in the stop times are refused, and quoted notes aren't" with scenarios {
  on_machine(() => {
    line_ending = each("\n", "\r\n")
    expect report_with_notes(`"full, ""again"""`, line_ending).stdout.contains(perfect)
    expect report_with_notes(`"`, line_ending) == line_break_in("times", 3)
    expect run_command("plan times watches --minutes") == report()
  })
}

test "ditto marks in the watches are refused" with scenarios {
  with_example(() => {
    write_file(
      "watches",
      """
        date,stop,from,to,note
        2027-01-04,Elm St,07:00,07:20,rain
        2027-01-04,Elm St,07:20,07:40,"
        2027-01-04,Elm St,07:40,08:00,"

        """,
    )
    expect report() == line_break_in("watches", 3)
  })
}

test "a period on none of the study's dates says so, and one that nobody watched doesn't"
    with scenarios {
  with_example(() => {
    edit_plan(`"name": "Late"`, `"name": "Weekend", "days": ["sat"]`)
    write_file("watches", "date,stop,from,to\n")
    text = report().stdout
    expect text.contains("  Morning: no grade, since too little was observed.\n")
    expect text.contains("""
        Weekend: no grade, since it falls on none of the study's dates.
          Minutes        0 on time, 0 late; left out: 0 unobserved, 0 cut short
          Buses          0 useful

      """)
  })
}
