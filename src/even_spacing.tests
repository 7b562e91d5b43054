// Mornings whose finding on even spacing was worked out by hand, run through the real main.
import server/scenarios
import ./study_files {
  Study, buses, finding, on_machine, strict_morning, tuesday, uneven_ten, watched,
}

test "a ten-minute service that would pass if its middle buses moved is said to" with scenarios {
  on_machine(() => {
    hours = each("06:30-08:30", "07:00-08:00")
    report = strict_morning(buses(uneven_ten), hours).report()
    expect report.contains("51 on time, 9 late; left out: 0 unobserved, 0 cut short")
    expect finding(report) == "Even spacing alone would pass. grade A, 98.33% on time"

    moved = strict_morning(buses("06:59 07:09 07:19 07:29 07:39 07:49 08:00"), hours).report()
    expect moved.contains("AM: grade A, 98.33% on time. Passes as it ran.")
  })
}

test "a twelve-minute service doesn't pass by stranding earlier riders" with scenarios {
  on_machine(() => {
    report = strict_morning(buses("06:48 07:00 07:12 07:24 07:36 07:48 07:57 08:12")).report()
    expect report.contains("50 on time, 10 late; left out: 0 unobserved, 0 cut short")
    expect finding(report) == "Even spacing alone would not pass. grade B, 85.00% on time"
  })
}

test "a bus that left after the watch had ended spares nothing" with scenarios {
  on_machine(() => {
    report = strict_morning(buses(uneven_ten), "07:00-07:59").report()
    expect report.contains("44 on time, 9 late; left out: 1 unobserved, 6 cut short")
    expect finding(report) == "Even spacing alone would not pass. grade B, 94.33% on time"
  })
}

test "a first bus that's close behind the one before the period can leave later" with scenarios {
  on_machine(() => {
    report = strict_morning(buses("06:59 07:00 07:19 07:29 07:39 07:49 07:59")).report()
    expect report.contains("51 on time, 9 late; left out: 0 unobserved, 0 cut short")
    expect finding(report) == "Even spacing alone would pass. grade A, 100.00% on time"
  })
}

test "buses together each spare the whole promise, and one that turns back spares nothing"
    with scenarios {
  on_machine(() => {
    times = "07:00 07:00 07:00 07:00 07:00"
    report = strict_morning(buses(times) + buses("07:01", "short"), "07:00-08:00").report()
    expect report.contains("1 on time, 50 late; left out: 0 unobserved, 9 cut short")
    expect finding(report) == "Even spacing alone would not pass. grade C, 80.39% on time"
  })
}

test "two buses with a break in the watch between them spare nothing" with scenarios {
  on_machine(() => {
    times = "07:00 07:04 07:06 07:14 07:40 08:00"
    report = strict_morning(buses(times), "07:00-07:05 07:06-08:30").report()
    expect report.contains("33 on time, 26 late; left out: 1 unobserved, 0 cut short")
    expect finding(report) == "Even spacing alone would not pass. grade D, 69.49% on time"
  })
}

test "spare minutes that are left over go to no other day" with scenarios {
  on_machine(() => {
    frequent = "07:00 07:05 07:10 07:15 07:20 07:25 07:30 07:35 07:40 07:45 07:50 07:55 08:00"
    rows = buses(frequent) + buses("07:00 07:30 08:00", date: tuesday)
    watches = watched("06:30-08:30") + watched("06:30-08:30", date: tuesday)
    report = Study { ..strict_morning(rows), last: tuesday, watches }.report()
    expect report.contains("80 on time, 40 late; left out: 0 unobserved, 0 cut short")
    expect finding(report) == "Even spacing alone would not pass. grade D, 66.66% on time"
  })
}
