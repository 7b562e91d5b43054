// Findings on a morning in which the trip m runs a loop, and only grade A passes.
import server/scenarios
import ./elm { on_machine }
import ./monday { Monday }

// Each call at A has its time, trip, pattern and visit.
fn report_on(calls: [Text]) -> Text {
  rows = calls.map(call => "2027-01-18,{call[..5]},A{call[5..]},")
  Monday { rows, passing_grade: "A", watch: "06:45,08:15" }.run().stdout
}

// No bus leaves from 07:39 until m does at 07:57 and 08:00. One more bus follows it.
fn late_loop(last_call: Str) -> Text {
  early = ["06:59", "07:09", "07:19", "07:29", "07:39"].map(time => "{time},t{time},out,")
  report_on(early + ["07:57,m,loop,1", "08:00,m,loop,2", last_call])
}

test "an estimate that doesn't pass only might not" with scenarios {
  on_machine(() => {
    // Running m 8 minutes earlier would give 100.00%.
    expect late_loop("08:01,z,out,").contains("""
        AM: grade B, 86.66% on time. Even spacing alone might not pass.
          Evenly spaced  grade B, 86.66% on time, an estimate on a loop

      """)
  })
}
