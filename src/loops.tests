// Findings on a morning in which the trip m runs a loop, and only grade A passes.
import server/scenarios
import ./elm { on_machine }
import ./monday { Monday }

// Each call at A has its time, trip, pattern and visit.
fn report_on(calls: [Text]) -> Text {
  rows = calls.map(call => "2027-01-18,{call[..5]},A{call[5..]},")
  Monday { rows, passing_grade: "A", watch: "06:45,08:15" }.run().stdout
}

// No bus leaves from 07:39 until m does at 07:57 and 08:00. One more bus follows it.
fn late_loop(last_call: Str) -> Text {
  early = ["06:59", "07:09", "07:19", "07:29", "07:39"].map(time => "{time},t{time},out,")
  report_on(early + ["07:57,m,loop,1", "08:00,m,loop,2", last_call])
}

test "an estimate that doesn't pass only might not" with scenarios {
  on_machine(() => {
    // Running m 8 minutes earlier would give 100.00%.
    expect late_loop("08:01,z,out,").contains("""
        AM: grade B, 86.66% on time. Even spacing alone might not pass.
          Evenly spaced  grade B, 86.66% on time, an estimate on a loop

      """)
  })
}

test "a bus that leaves with a looping one goes first, whatever it's called" with scenarios {
  on_machine(() => {
    report = late_loop("08:00,z,out,")
    expect report.contains("""
        AM: grade B, 86.66% on time. Even spacing alone might pass.
          Evenly spaced  grade A, 98.33% on time, an estimate on a loop

      """)
    expect late_loop("08:00,a,out,") == report
  })
}

test "a bus that leaves with a looping one joins the earlier bunch, whatever it's called"
    with scenarios {
  on_machine(() => {
    calls: List<Text> = ["07:10,m,loop,1", "07:12,m,loop,2", "07:14,t1,out,"]
    report = report_on(calls + ["07:12,z,out,"])
    expect report.ends_with("""
          Bunches        2
                         2027-01-18 07:10 to 07:12, routes 9 + 14
                         2027-01-18 07:12 to 07:14, routes 9 + 14

      """)
    expect report_on(calls + ["07:12,a,out,"]) == report
  })
}

test "two buses that are otherwise tied go in the order of their routes, as text" with scenarios {
  on_machine(() => {
    expect report_on(["07:10,m,loop,1", "07:10,{each("a", "z")},out,"])
      .ends_with(" 2027-01-18 07:10, routes 14 + 9\n")
  })
}
