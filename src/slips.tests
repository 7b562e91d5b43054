// Slips in the stop times that mustn't change a grade unnoticed, run through the real main.
import server/scenarios { CommandResult }
import ./elm { on_machine }
import ./monday { Monday, regular_buses }

const perfect = "AM: grade A, 100.00% on time."

fn warning(count: Int, earliest: Str, latest: Str) -> Text {
  "busgrade: warning: stop times dated outside the study: "
    + "{count} (earliest {earliest}, latest {latest})\n"
}

test "buses with the wrong year get a warning, and the same output as no buses" with scenarios {
  on_machine(() => {
    study = Monday { rows: regular_buses("2026-01-18") }
    expect study.run().stdout.contains("AM: grade F, 0.00% on time.")

    options = each("", "--cards", "--minutes")
    expect study.run(options) == CommandResult {
      stdout: Monday { rows: [] }.run(options).stdout,
      stderr: warning(7, "2026-01-18", "2026-01-18"),
    }
  })
}

test "buses with the right year get no warning" with scenarios {
  on_machine(() => {
    result = Monday { rows: regular_buses() }.run()
    expect result.stdout.contains(perfect) and result.stderr == ""
  })
}

test "a skipped date's rows aren't outside the study" with scenarios {
  on_machine(() => {
    noon = [17, 25, 26].map(day => "2027-01-{day},12:00,A,noon,out,,")
    skip = List.filled_by(7, i => "2027-01-{19 + i}")
    study = Monday { rows: regular_buses() + noon, last: "2027-01-25", skip }
    result = study.run(each("", "--cards"))
    expect result.stdout.contains(": grade A, 100.00% on time.")
    expect result.stdout.contains(" {skip.join(", ")}\n")
    expect result.exit_code == 0 and result.stderr == warning(2, "2027-01-17", "2027-01-26")
  })
}
