import server/scenarios
import ./study_files { buses, on_machine, strict_morning }

test "a bus that left in a break of some seconds between two watches makes nobody late"
    with scenarios {
  on_machine(() => {
    // The 07:30 bus left at 07:30:30, so it wasn't recorded.
    times = "07:00 07:10 07:20 07:40 07:50 08:00"
    report = strict_morning(buses(times), "07:00-07:30:05 07:30:55-08:05").report()
    expect report.contains("50 on time, 0 late; left out: 1 unobserved, 9 cut short")
  })
}

test "a minute in which the watch began late isn't graded" with scenarios {
  on_machine(() => {
    report = strict_morning(buses("07:10 07:20"), "07:00:50-07:21").report()
    expect report.contains("20 on time, 0 late; left out: 40 unobserved, 0 cut short")
  })
}

test "observers who hand over in the middle of a minute leave no break" with scenarios {
  on_machine(() => {
    times = "07:00 07:10 07:20 07:30 07:40 07:50 08:00"
    report = strict_morning(buses(times), "07:00-07:25:20 07:25:20-08:05").report()
    expect report.contains("60 on time, 0 late; left out: 0 unobserved, 0 cut short")
  })
}
