// Misused trip names that mustn't change a grade unnoticed, run through the real main.
import server/scenarios { CommandResult }
import ./study_files { Study, on_machine, perfect, refusal, regular_buses, row, tuesday, warning }

fn regular_and(rows: [Text]) -> Study { Study { rows: regular_buses() + rows } }

const one_bus_short = "AM: grade C, 83.33% on time."

fn two_spellings(trip: Str, other: Str) -> CommandResult {
  refusal(
    "trip \"{trip}\" on 2027-01-18: \"{other}\" is under that date too, and differs only in "
      + "capitals. Spell a run's name one way, or give each run its own name"
  )
}

test "a turn-back under another spelling of the trip's name is refused" with scenarios {
  on_machine(() => {
    expect regular_and([row("07:15", "B", "t1", last_stop: "B")]).report().contains(one_bus_short)
    expect regular_and([row("07:15", "B", "T1", last_stop: "B")])
        .run(each("", "--cards", "--minutes"))
      == two_spellings("T1", "t1")
  })
}

test "two observers at one stop can't make a bunch by their spellings" with scenarios {
  on_machine(() => {
    expect regular_and([row("07:20", "A", "T2")]).run() == two_spellings("T2", "t2")
  })
}

test "another spelling is accepted under another date" with scenarios {
  on_machine(() => {
    result = regular_and([row("07:15", "B", "T1", last_stop: "B", date: tuesday)]).run()
    expect result.stdout.contains(perfect)
    expect result.stderr == warning(1, "2027-01-19", "2027-01-19")
  })
}

test "only the capitals from A to Z are noticed" with scenarios {
  on_machine(() => {
    noon = row("12:00", "A", "éa[")
    expect regular_and([noon, row("12:00", "A", "éA[")]).run() == two_spellings("éA[", "éa[")

    other = row("12:00", "A", each("Éa[", "éa\{"))
    expect regular_and([noon, other]).report().contains(perfect)
  })
}

test "a row that's unclear in another way too keeps that message" with scenarios {
  on_machine(() => {
    expect regular_and([row("07:15", "B", "T1", last_stop: "B"), row("07:30", "Z", "u")]).run()
      == refusal(`trip "u" on 2027-01-18: "Z" isn't on its pattern`)
    expect regular_and([
      row("07:15", "B", "T1", last_stop: "B"),
      row("31:20", "C", "T1", date: "2027-01-17"),
    ])
      .run().stderr
      .contains("that name is also under 2027-01-17")
  })
}

fn unseen(from: Str, to: Str) -> CommandResult {
  refusal(
    "trip \"t1\" on 2027-01-18: it has no row between {from} and {to}, which is 3 hours or more. "
      + "Give each run its own name, or add a row in between"
  )
}

fn turn_back_at(time: Str) -> Study { regular_and([row(time, "B", "t1", last_stop: "B")]) }

test "an evening turn-back under a morning bus's name is refused" with scenarios {
  on_machine(() => {
    expect turn_back_at("17:15").run(each("", "--cards", "--minutes")) == unseen("07:10", "17:15")
    expect turn_back_at("25:15").run() == unseen("07:10", "25:15")
  })
}

test "a trip may go unseen for under three hours, once the seconds are dropped" with scenarios {
  on_machine(() => {
    expect turn_back_at("10:10").run() == unseen("07:10", "10:10")
    expect turn_back_at(each("10:09", "10:09:59")).report().contains(one_bus_short)
    expect Study { rows: [row("07:10:59", "A", "t1"), row("10:10", "B", "t1")] }.run()
      == unseen("07:10", "10:10")
  })
}

test "a longer run is accepted if it has a row in between" with scenarios {
  on_machine(() => {
    study = regular_and([row("11:50", "C", "t1"), row("09:30", "B", "t1")])
    expect study.report().contains(perfect)
  })
}

test "a mistake that parts a trip's rows by hours keeps its own message" with scenarios {
  on_machine(() => {
    (rows, message): (List<Text>, Str) = each(
      ([row("17:15", "A", "t1")], `it leaves "A" at two different times`),
      ([row("17:15", "B", "t1", "loop")], "its rows name different patterns"),
      ([row("01:15", "B", "t1")], "it runs backwards."),
      (
        [row("33:30", "B", "t1", date: "2027-01-17"), row("11:50", "C", "t1")],
        "that name is also under",
      ),
    )
    expect regular_and(rows)
      .run().stderr
      .starts_with("busgrade: trip \"t1\" on 2027-01-18: {message}")
  })
}
