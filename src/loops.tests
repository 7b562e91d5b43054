// Findings and bunches on mornings in which buses run a loop, and only grade A passes.
import server/scenarios
import ./study_files {
  Study, buses, finding, journey, on_machine, period, row, strict_morning, tuesday, uneven_ten,
  watched,
}

test "a bus that passes the stop twice isn't bunched with itself, and spares nothing"
    with scenarios {
  on_machine(() => {
    loops = "06:40/06:42 07:00/07:02 07:20/07:22 07:40/07:42 08:00/08:02"
    report = strict_morning(buses(loops, "loop")).report()
    expect report.contains("36 on time, 24 late; left out: 0 unobserved, 0 cut short")
    expect finding(report)
      == "Even spacing alone might not pass. grade D, 60.00% on time, an estimate on a loop"
    expect not report.contains("Bunches")
  })
}

test "two buses that loop together spare only what parting them would gain" with scenarios {
  on_machine(() => {
    report =
      strict_morning(buses("06:50/06:53 07:20/07:23 07:21/07:24 08:10/08:13", "loop")).report()
    expect report.contains("14 on time, 46 late; left out: 0 unobserved, 0 cut short")
    expect finding(report)
      == "Even spacing alone might not pass. grade F, 43.33% on time, an estimate on a loop"
    expect report.contains("07:20 to 07:21, routes 9 + 9\n")
    expect report.contains("07:23 to 07:24, routes 9 + 9\n")

    parted =
      strict_morning(buses("06:50/06:53 07:20/07:23 07:40/07:43 08:10/08:13", "loop")).report()
    expect parted.contains("AM: grade F, 43.33% on time.")
  })
}

test "a passing period is an estimate too, even if the bus's other call is outside it"
    with scenarios {
  on_machine(() => {
    loops = each("06:40/07:00", "07:59/08:20")
    report =
      strict_morning(buses("07:09 07:19 07:29 07:39 07:49 07:59") + buses(loops, "loop")).report()
    expect finding(report) == "Passes as it ran. grade A, 100.00% on time, an estimate on a loop"
  })
}

test "a looping bus makes an estimate, even on a day that nobody watched" with scenarios {
  on_machine(() => {
    rows = buses(uneven_ten) + buses("07:10/07:25", "loop", tuesday)
    report = Study { ..strict_morning(rows), last: tuesday }.report()
    expect finding(report)
      == "Even spacing alone might pass. grade A, 98.33% on time, an estimate on a loop"
  })
}

test "a loop that was recorded once, or only on either side of the period, makes no estimate"
    with scenarios {
  on_machine(() => {
    loops = each("07:12", "06:40/08:00")
    report = strict_morning(buses(uneven_ten) + buses(loops, "loop")).report()
    expect finding(report).starts_with("Even spacing alone would pass.")
    expect not report.contains("estimate")
  })
}

fn report_with(rows: [Text]) -> Text { strict_morning(rows, "06:45-08:15").report() }

fn loop_m(first: Str, second: Str) -> List<Text> {
  [row(first, "A", "m", "loop", visit: 1), row(second, "A", "m", "loop", visit: 2)]
}

// No bus leaves from 07:39 until m does at 07:57 and 08:00. One more bus follows it.
fn late_loop(time: Str, trip: Str) -> Text {
  early = buses("06:59 07:09 07:19 07:29 07:39")
  report_with(early + loop_m("07:57", "08:00") + [row(time, "A", trip)])
}

test "an estimate that doesn't pass only might not" with scenarios {
  on_machine(() => {
    // Running m 8 minutes earlier would give 100.00%.
    expect late_loop("08:01", "z").contains("""
        AM: grade B, 86.66% on time. Even spacing alone might not pass.
          Evenly spaced  grade B, 86.66% on time, an estimate on a loop

      """)
  })
}

test "a bus that leaves with a looping one goes first, whatever it's called" with scenarios {
  on_machine(() => {
    report = late_loop("08:00", "z")
    expect report.contains("""
        AM: grade B, 86.66% on time. Even spacing alone might pass.
          Evenly spaced  grade A, 98.33% on time, an estimate on a loop

      """)
    expect late_loop("08:00", "a") == report
  })
}

test "a bus that leaves with a looping one joins the earlier bunch, whatever it's called"
    with scenarios {
  on_machine(() => {
    rows = loop_m("07:10", "07:12") + [row("07:14", "A", "t1")]
    report = report_with(rows + [row("07:12", "A", "z")])
    expect report.ends_with("""
          Bunches        2
                         2027-01-18 07:10 to 07:12, routes 9 + 14
                         2027-01-18 07:12 to 07:14, routes 9 + 14

      """)
    expect report_with(rows + [row("07:12", "A", "a")]) == report
  })
}

test "two buses that are otherwise tied go in the order of their routes, as text" with scenarios {
  on_machine(() => {
    rows = [row("07:10", "A", "m", "loop", visit: 1), row("07:10", "A", each("a", "z"))]
    expect report_with(rows).ends_with(" 2027-01-18 07:10, routes 14 + 9\n")
  })
}

// Two buses run the loop together, and six others run straight out.
fn paired_loops(start: Str, end: Str, destination: Str = "C") -> Study {
  Study {
    periods: [period("AM", start, end)],
    journeys: [journey("Out", "A", destination)],
    passing_grade: "A",
    rows: buses("07:00/07:15 07:00/07:15", "loop") + buses("06:50 07:40 07:50 08:00 08:00 08:20"),
    watches: watched("06:45-08:30"),
  }
}

test "on a loop, even spacing only might pass" with scenarios {
  on_machine(() => {
    // The best that these buses can reach is 86.66%.
    expect paired_loops("07:00", "07:30").report().contains("""
        AM: grade F, 36.66% on time. Even spacing alone might pass.
          Evenly spaced  grade A, 100.00% on time, an estimate on a loop

      """)
  })
}

test "a loop at another hour makes no estimate" with scenarios {
  on_machine(() => {
    expect paired_loops("08:00", "08:20").report().contains("""
        AM: grade F, 50.00% on time. Even spacing alone would pass.
          Evenly spaced  grade A, 100.00% on time

      """)
  })
}

test "a loop that's useful for the journey only once makes no estimate" with scenarios {
  on_machine(() => {
    expect paired_loops("07:00", "07:30", "B").report().contains("""
        AM: grade F, 3.33% on time. Even spacing alone would not pass.
          Evenly spaced  grade F, 36.66% on time

      """)
  })
}
