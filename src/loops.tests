// Findings and bunches on mornings in which buses run a loop, and only grade A passes.
import server/scenarios
import ./study_files { Study, buses, journey, on_machine, period, row, watched }

fn morning(rows: [Text]) -> Study {
  Study { rows, passing_grade: "A", watches: watched("06:45-08:15") }
}

fn loop_m(first: Str, second: Str) -> List<Text> {
  [row(first, "A", "m", "loop", visit: 1), row(second, "A", "m", "loop", visit: 2)]
}

// No bus leaves from 07:39 until m does at 07:57 and 08:00. One more bus follows it.
fn late_loop(time: Str, trip: Str) -> Text {
  early = buses("06:59 07:09 07:19 07:29 07:39")
  morning(early + loop_m("07:57", "08:00") + [row(time, "A", trip)]).report()
}

test "an estimate that doesn't pass only might not" with scenarios {
  on_machine(() => {
    // Running m 8 minutes earlier would give 100.00%.
    expect late_loop("08:01", "z").contains("""
        AM: grade B, 86.66% on time. Even spacing alone might not pass.
          Evenly spaced  grade B, 86.66% on time, an estimate on a loop

      """)
  })
}

test "a bus that leaves with a looping one goes first, whatever it's called" with scenarios {
  on_machine(() => {
    report = late_loop("08:00", "z")
    expect report.contains("""
        AM: grade B, 86.66% on time. Even spacing alone might pass.
          Evenly spaced  grade A, 98.33% on time, an estimate on a loop

      """)
    expect late_loop("08:00", "a") == report
  })
}

test "a bus that leaves with a looping one joins the earlier bunch, whatever it's called"
    with scenarios {
  on_machine(() => {
    rows = loop_m("07:10", "07:12") + [row("07:14", "A", "t1")]
    report = morning(rows + [row("07:12", "A", "z")]).report()
    expect report.ends_with("""
          Bunches        2
                         2027-01-18 07:10 to 07:12, routes 9 + 14
                         2027-01-18 07:12 to 07:14, routes 9 + 14

      """)
    expect morning(rows + [row("07:12", "A", "a")]).report() == report
  })
}

test "two buses that are otherwise tied go in the order of their routes, as text" with scenarios {
  on_machine(() => {
    rows = [row("07:10", "A", "m", "loop", visit: 1), row("07:10", "A", each("a", "z"))]
    expect morning(rows).report().ends_with(" 2027-01-18 07:10, routes 14 + 9\n")
  })
}

// Two buses run the loop together, and six others run straight out.
fn paired_loops(start: Str, end: Str, destination: Str = "C") -> Study {
  Study {
    periods: [period("AM", start, end)],
    journeys: [journey("Out", "A", destination)],
    passing_grade: "A",
    rows: buses("07:00/07:15 07:00/07:15", "loop") + buses("06:50 07:40 07:50 08:00 08:00 08:20"),
    watches: watched("06:45-08:30"),
  }
}

test "on a loop, even spacing only might pass" with scenarios {
  on_machine(() => {
    // The best that these buses can reach is 86.66%.
    expect paired_loops("07:00", "07:30").report().contains("""
        AM: grade F, 36.66% on time. Even spacing alone might pass.
          Evenly spaced  grade A, 100.00% on time, an estimate on a loop

      """)
  })
}

test "a loop at another hour makes no estimate" with scenarios {
  on_machine(() => {
    expect paired_loops("08:00", "08:20").report().contains("""
        AM: grade F, 50.00% on time. Even spacing alone would pass.
          Evenly spaced  grade A, 100.00% on time

      """)
  })
}

test "a loop that's useful for the journey only once makes no estimate" with scenarios {
  on_machine(() => {
    expect paired_loops("07:00", "07:30", "B").report().contains("""
        AM: grade F, 3.33% on time. Even spacing alone would not pass.
          Evenly spaced  grade F, 36.66% on time

      """)
  })
}
