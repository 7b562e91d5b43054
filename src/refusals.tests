// Rule 9: which mistake is named, when the files have several.
import server/scenarios
import ./input
import ./service { Pattern }
import ./sketch { watch }
import ./study_files { Study, journey, on_machine, refusal, regular_buses, row, watched }
import ./survey { Survey }

// t1 goes unseen for ten hours, and t2 has a second spelling.
fn misused_names() -> Study {
  Study { rows: regular_buses() + [row("17:15", "B", "t1"), row("07:25", "B", "T2")] }
}

test "each mistake is named before those that were there already" with scenarios {
  on_machine(() => {
    options = each("", "--cards", "--minutes")
    var study = misused_names()
    expect study.run(options) == refusal(
      `trip "T2" on 2027-01-18: "t2" is under that date too, and differs only in capitals. `
        + "Spell a run's name one way, or give each run its own name"
    )

    study.journeys += [journey("Lost", "A", "Z"), journey("Also lost", "A", "X")]
    expect study.run(options) == refusal(`no pattern goes from "A" to "Z"`)

    two_dates = row("31:55", "B", "t5", date: "2027-01-17")
    expect Study { ..study, rows: study.rows + [two_dates] }.run(options) == refusal(
      `trip "t5" on 2027-01-18: that name is also under 2027-01-17, less than 3 hours away. `
        + "Give a run one date, as in 24:05, or give each run its own name"
    )

    study.rows.push(row("07:30", "Y", "u"))
    off_pattern = refusal(`trip "u" on 2027-01-18: "Y" isn't on its pattern`)
    expect study.run(options) == off_pattern
    study.rows.push(two_dates)
    expect study.run(options) == off_pattern

    study.watches += watched("07:00-08:00", "W")
    expect study.run(options) == refusal(`"W" was watched, but it isn't on any pattern`)
  })
}

test "the library names a second spelling before a long break, and a repeated pattern first" {
  pattern = Pattern { id: "out", route: "14", stops: ["A", "B", "C"] }
  stop_times = input.read_stop_times(misused_names().stop_times_csv())
  expect Survey.new([pattern], stop_times, []) fails :trip(_, "T2", :two_spellings("t2"))

  watches = [watch(0, 60, stop: "W")]
  expect Survey.new([pattern, pattern], stop_times, watches) fails :repeated_pattern("out")
}

test "a plan needs a journey and a period" with scenarios {
  on_machine(() => {
    expect Study { journeys: [] }.run() == refusal(`plan: "journeys": needs at least one journey`)
    expect Study { periods: [] }.run() == refusal(`plan: "periods": needs at least one period`)
  })
}
