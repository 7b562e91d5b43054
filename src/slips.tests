// Slips in the stop times that mustn't change a grade unnoticed, run through the real main.
import server/scenarios { CommandResult }
import ./elm { on_machine, refusal }
import ./monday { Monday, regular_buses }

const perfect = "AM: grade A, 100.00% on time."

fn warning(count: Int, earliest: Str, latest: Str) -> Text {
  "busgrade: warning: stop times dated outside the study: "
    + "{count} (earliest {earliest}, latest {latest})\n"
}

test "buses with the wrong year get a warning, and the same output as no buses" with scenarios {
  on_machine(() => {
    study = Monday { rows: regular_buses("2026-01-18") }
    expect study.run().stdout.contains("AM: grade F, 0.00% on time.")

    options = each("", "--cards", "--minutes")
    expect study.run(options) == CommandResult {
      stdout: Monday { rows: [] }.run(options).stdout,
      stderr: warning(7, "2026-01-18", "2026-01-18"),
    }
  })
}

test "buses with the right year get no warning" with scenarios {
  on_machine(() => {
    result = Monday { rows: regular_buses() }.run()
    expect result.stdout.contains(perfect) and result.stderr == ""
  })
}

test "a skipped date's rows aren't outside the study" with scenarios {
  on_machine(() => {
    noon = [17, 25, 26].map(day => "2027-01-{day},12:00,A,noon,out,,")
    skip = List.filled_by(7, i => "2027-01-{19 + i}")
    study = Monday { rows: regular_buses() + noon, last: "2027-01-25", skip }
    result = study.run(each("", "--cards"))
    expect result.stdout.contains(": grade A, 100.00% on time.")
    expect result.stdout.contains(" {skip.join(", ")}\n")
    expect result.exit_code == 0 and result.stderr == warning(2, "2027-01-17", "2027-01-26")
  })
}

test "a run that's refused gets no warning" with scenarios {
  on_machine(() => {
    expect Monday { rows: ["2026-01-18,07:00,A,t0,snow,,"] }.run()
      == refusal(`trip "t0" on 2026-01-18: there's no pattern "snow"`)
  })
}

// A row near a study that starts on the 18th. Its time may fall on the next date.
type DayOfMonth = Int where 15 <= it <= 23
type Hour = Int where 0 <= it <= 47
type LastDay = Int where 18 <= it <= 20
data Dated { day: DayOfMonth, hour: Hour, is_at_b: Bool, is_recorded_twice: Bool }
type Output = report | cards | minutes

test "no row is dated outside the study unnoticed, and no other is warned of" (
  drawn: List<Dated>,
  last: LastDay,
  skips_last: Bool,
  output: Output,
) with scenarios {
  var rows = List<Text>(), outside = List<Text>()
  for i, row in drawn {
    (date, stop) = ("2027-01-{row.day}", if row.is_at_b { "B" } else { "A" })
    for _ in 0..=Int(row.is_recorded_twice) {
      rows.push("{date},{row.hour}:05,{stop},t{i},out,,")
      if not (18 <= row.day <= last) { outside.push(date) }
    }
  }

  outside.sort()
  expected = if outside.last() is some(latest) {
    warning(outside.size, outside[0], latest)
  } else {
    ""
  }

  last_date = "2027-01-{last}"
  study = Monday { rows, last: last_date, skip: if skips_last { [last_date] } else { [] } }
  on_machine(() => {
    result = study.run(if output is :report { "" } else { "--{output.name}" })
    expect result.exit_code == 0 and result.stderr == expected
  })
}

fn regular_and(rows: [Text]) -> Monday { Monday { rows: regular_buses() + rows } }

const one_bus_short = "AM: grade C, 83.33% on time."

fn two_spellings(trip: Str, other: Str) -> CommandResult {
  refusal(
    "trip \"{trip}\" on 2027-01-18: \"{other}\" is under that date too, and differs only in "
      + "capitals. Spell a run's name one way, or give each run its own name"
  )
}

test "a turn-back under another spelling of the trip's name is refused" with scenarios {
  on_machine(() => {
    expect regular_and(["2027-01-18,07:15,B,t1,out,,B"]).run().stdout.contains(one_bus_short)
    expect regular_and(["2027-01-18,07:15,B,T1,out,,B"]).run(each("", "--cards", "--minutes"))
      == two_spellings("T1", "t1")
  })
}

test "two observers at one stop can't make a bunch by their spellings" with scenarios {
  on_machine(() => {
    expect regular_and(["2027-01-18,07:20,A,T2,out,,"]).run() == two_spellings("T2", "t2")
  })
}

test "another spelling is accepted under another date" with scenarios {
  on_machine(() => {
    result = regular_and(["2027-01-19,07:15,B,T1,out,,B"]).run()
    expect result.stdout.contains(perfect)
    expect result.stderr == warning(1, "2027-01-19", "2027-01-19")
  })
}

test "only the capitals from A to Z are noticed" with scenarios {
  on_machine(() => {
    row = "2027-01-18,12:00,A,éa[,out,,"
    expect regular_and([row, row.replace("a", "A")]).run() == two_spellings("éA[", "éa[")

    other = each(row.replace("é", "É"), row.replace("[", "\{"))
    expect regular_and([row, other]).run().stdout.contains(perfect)
  })
}

test "a row that's unclear in another way too keeps that message" with scenarios {
  on_machine(() => {
    expect regular_and(["2027-01-18,07:15,B,T1,out,,B", "2027-01-18,07:30,Z,u,out,,"]).run()
      == refusal(`trip "u" on 2027-01-18: "Z" isn't on its pattern`)
    expect regular_and(["2027-01-18,07:15,B,T1,out,,B", "2027-01-17,31:20,C,T1,out,,"])
      .run().stderr
      .contains("that name is also under 2027-01-17")
  })
}

fn unseen(from: Str, to: Str) -> CommandResult {
  refusal(
    "trip \"t1\" on 2027-01-18: it has no row between {from} and {to}, which is 3 hours or more. "
      + "Give each run its own name, or add a row in between"
  )
}

fn turn_back_at(time: Str) -> Monday { regular_and(["2027-01-18,{time},B,t1,out,,B"]) }

test "an evening turn-back under a morning bus's name is refused" with scenarios {
  on_machine(() => {
    expect turn_back_at("17:15").run(each("", "--cards", "--minutes")) == unseen("07:10", "17:15")
    expect turn_back_at("25:15").run() == unseen("07:10", "25:15")
  })
}

test "a trip may go unseen for under three hours, once the seconds are dropped" with scenarios {
  on_machine(() => {
    expect turn_back_at("10:10").run() == unseen("07:10", "10:10")
    expect turn_back_at(each("10:09", "10:09:59")).run().stdout.contains(one_bus_short)
    expect Monday { rows: ["2027-01-18,07:10:59,A,t1,out,,", "2027-01-18,10:10,B,t1,out,,"] }.run()
      == unseen("07:10", "10:10")
  })
}

test "a longer run is accepted if it has a row in between" with scenarios {
  on_machine(() => {
    study = regular_and(["2027-01-18,11:50,C,t1,out,,", "2027-01-18,09:30,B,t1,out,,"])
    expect study.run().stdout.contains(perfect)
  })
}

test "a mistake that parts a trip's rows by hours keeps its own message" with scenarios {
  on_machine(() => {
    (rows, message) = each(
      ("2027-01-18,17:15,A,t1,out,,", `it leaves "A" at two different times`),
      ("2027-01-18,17:15,B,t1,loop,,", "its rows name different patterns"),
      ("2027-01-18,01:15,B,t1,out,,", "it runs backwards."),
      ("2027-01-17,33:30,B,t1,out,, 2027-01-18,11:50,C,t1,out,,", "that name is also under"),
    )
    expect regular_and(rows.words().map(row => copy row))
      .run().stderr
      .starts_with("busgrade: trip \"t1\" on 2027-01-18: {message}")
  })
}
