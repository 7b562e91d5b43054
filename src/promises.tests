// Periods that have a promise of their own, run through the real main.
import server/scenarios
import ./study_files { Study, buses, on_machine, period, refusal, watched }

fn evening(periods: [Text]) -> Study {
  Study { periods, rows: buses("19:00 19:10 19:30 19:45 20:00"), watches: watched("18:50-20:10") }
}

test "a period's figures and minutes go by its own promise" with scenarios {
  on_machine(() => {
    study = evening([
      period("Evening", "19:00", "20:00", "'promise_minutes': 15,"),
      period("Strict", "19:00", "20:00", "'promise_minutes': 10,"),
    ])
    report = study.report()
    expect report.starts_with(
      "A minute is on time if a rider who arrived then waited under 10 min, "
        + "unless the period says otherwise.\n"
    )
    expect report.contains("""
        Evening (15-minute promise): grade B, 91.66% on time. Passes as it ran.
          Evenly spaced  grade A, 100.00% on time

      """)
    expect report.contains("""
        Strict: grade D, 66.66% on time. Even spacing alone would not pass.
          Evenly spaced  grade D, 66.66% on time

      """)

    sheet = study.run("--minutes").stdout
    expect sheet.contains("\nOut,Evening,2027-01-18,19:16,on_time,14,\n")
    expect sheet.contains("\nOut,Strict,2027-01-18,19:16,late,14,\n")
  })
}

test "writing out the plan's promise changes nothing" with scenarios {
  on_machine(() => {
    expect evening([period("Strict", "19:00", "20:00", "'promise_minutes': 10,")]).run()
      == evening([period("Strict", "19:00", "20:00")]).run()
  })
}

test "a period's promise is from 1 to 1440 minutes" with scenarios {
  on_machine(() => {
    (minutes, is_valid) = each((0, false), (1, true), (1440, true), (1441, false))
    study = evening([period("P", "19:00", "20:00", "'promise_minutes': {minutes},")])
    result = study.run()
    if is_valid {
      expect result.stdout.contains("  P ({minutes}-minute promise): grade ")
    } else {
      expect result == refusal(`plan: "periods[0].promise_minutes": must be 1 to 1440`)
      expect study.run("--cards") == result
    }
  })
}
