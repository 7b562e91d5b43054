import time
import server/scenarios
import ./study_files {
  Study, buses, elm_corridor, every_ten, journey, monday, on_machine, period, refusal, tuesday,
  watched,
}

fn failed_day(number: Int, on_time: Size, late: Size) -> DayGrade {
  DayGrade {
    date: time.Date.from_day_number(number),
    minutes: Tally { on_time, late, cut_short: number, unobserved: number },
    score: Score { percent: 50, grade: "F", passes: false },
  }
}

test "failed days go by their exact share, and then by their date" {
  // All of these are printed as 50.03%.
  days = [failed_day(0, 700, 699), failed_day(1, 1400, 1398), failed_day(2, 701, 700)]
  card = Card { corridor: "Elm", minutes: Tally {}, verdict: none, journeys: [], days, skipped: [] }
  expect card.failed_days() == [days[2], days[0], days[1]]
}

test "a min_graded_minutes of 0 is refused" with scenarios {
  on_machine(() => {
    study = Study { settings: "'min_graded_minutes': 0," }
    expect study.run(each("", "--cards"))
      == refusal(`plan: "min_graded_minutes": must be at least 1`)
  })
}

test "--cards with --minutes is a wrong argument" with scenarios {
  on_machine(() => {
    result = Study {}.run("--cards --minutes")
    expect result.exit_code == 2 and result.stdout == ""
    expect result.stderr.contains("give --minutes or --cards, but not both")
  })
}

fn both_ways() -> List<Text> { [journey("Out", "A", "C"), journey("In", "C", "A")] }

test "a card pools a corridor's journeys and days" with scenarios {
  on_machine(() => {
    rows = buses(every_ten)
      + buses(every_ten, "back")
      + buses(every_ten.replace("07:30 ", ""), date: tuesday)
      + buses("07:00 07:18 08:00", "back", tuesday)
    watches = [monday, tuesday].flat_map(date => {
      watched("07:00-08:10", "A", date) + watched("07:00-08:10", "C", date)
    })

    settings = elm_corridor("['Out', 'In']")
    Study { last: tuesday, journeys: both_ways(), settings, rows, watches }.expect_cards("""
      Elm: grade C, 79.16% on time. Does not pass.
        Minutes        190 on time, 50 late; left out: 0 unobserved, 0 cut short
        Journeys       Out: grade B, 91.66% on time
                       In: grade D, 66.66% on time
        Days           1 passed, 1 failed, 0 with no grade
                       2027-01-19: grade F, 58.33% on time
      """)
  })
}

test "a minute in several periods counts once, under the smallest promise" with scenarios {
  on_machine(() => {
    day = period("Day", "07:00", "09:00", "'promise_minutes': 15,")
    peak = period("Peak", "07:00", "08:00")
    rows = buses("07:00 07:15 07:30 07:45 08:00 08:15 08:30 08:45 09:00")
    periods: List<Text> = if each(true, false) { [day, peak] } else { [peak, day, peak] }
    Study { periods, rows, watches: watched("07:00-09:10") }.expect_cards("""
      Out: grade C, 83.33% on time. Does not pass.
        Minutes        100 on time, 20 late; left out: 0 unobserved, 0 cut short
        Journeys       Out: grade C, 83.33% on time
        Days           0 passed, 1 failed, 0 with no grade
                       2027-01-18: grade C, 83.33% on time
      """)
  })
}

fn night_and_early(early_end: Str) -> Study {
  Study {
    periods: [
      period("Night", "23:30", "24:30", "'days': ['mon'], 'promise_minutes': 15,"),
      period("Early", "00:00", early_end, "'days': ['tue'],"),
    ],
    last: tuesday,
    rows: buses("23:30 23:45 24:00 24:15 24:30 24:40 24:50 25:00"),
    watches: watched("23:30-25:10"),
  }
}

test "a minute belongs to the earliest date whose periods hold it" with scenarios {
  on_machine(() => {
    night_and_early("01:00").expect_cards("""
      Out: grade B, 88.88% on time. Passes.
        Minutes        80 on time, 10 late; left out: 0 unobserved, 0 cut short
        Journeys       Out: grade B, 88.88% on time
        Days           1 passed, 1 failed, 0 with no grade
                       2027-01-18: grade C, 83.33% on time
      """)

    // Tuesday is left with no minute, so it isn't a day.
    expect night_and_early("00:30").run("--cards").stdout.contains("0 passed, 1 failed, 0 with no")
  })
}

// The service at A is perfect, and C is watched for only ten minutes.
fn briefly_at_c(settings: Str) -> Study {
  Study {
    journeys: both_ways(),
    settings,
    rows: buses(every_ten) + buses("07:00 07:09", "back"),
    watches: watched("07:00-08:10") + watched("07:00-07:10", "C"),
  }
}

test "a corridor has a grade only if each journey has enough graded minutes" with scenarios {
  on_machine(() => {
    enough = briefly_at_c(elm_corridor("['Out', 'In']") + "'min_graded_minutes': 10,")
    enough.expect_cards("""
      Elm: grade A, 100.00% on time. Passes.
        Minutes        70 on time, 0 late; left out: 50 unobserved, 0 cut short
        Journeys       Out: grade A, 100.00% on time
                       In: grade A, 100.00% on time
        Days           1 passed, 0 failed, 0 with no grade
      """)

    too_few = briefly_at_c(elm_corridor("['Out', 'In']") + "'min_graded_minutes': 11,")
    too_few.expect_cards("""
      Elm: no grade, since too little was observed.
        Minutes        70 on time, 0 late; left out: 50 unobserved, 0 cut short
        Journeys       Out: grade A, 100.00% on time
                       In: no grade
        Days           1 passed, 0 failed, 0 with no grade
      """)

    // The report ignores the setting, and the corridors.
    expect too_few.run() == briefly_at_c("").run()
  })
}

test "with no corridor listed, each journey has a card, with a blank line between" with scenarios {
  on_machine(() => {
    briefly_at_c("'min_graded_minutes': 11,").expect_cards("""
      Out: grade A, 100.00% on time. Passes.
        Minutes        60 on time, 0 late; left out: 0 unobserved, 0 cut short
        Journeys       Out: grade A, 100.00% on time
        Days           1 passed, 0 failed, 0 with no grade

      In: no grade, since too little was observed.
        Minutes        10 on time, 0 late; left out: 50 unobserved, 0 cut short
        Journeys       In: no grade
        Days           0 passed, 0 failed, 1 with no grade
      """)
  })
}

test "with no corridor listed, two journeys with one name each have a card" with scenarios {
  on_machine(() => {
    (other, other_grade) = each(
      (journey("Out", "A", "B"), "grade A, 100.00% on time. Passes."),
      (journey("Out", "C", "A"), "no grade, since too little was observed."),
    )
    journeys = [journey("Out", "A", "C"), other]
    result = Study { journeys, rows: buses(every_ten) }.run("--cards")
    expect result.exit_code == 0
    expect result.stdout.lines().filter(line => line.starts_with("Out: "))
      == ["Out: grade A, 100.00% on time. Passes.", "Out: {other_grade}"]
  })
}

test "a card lists the three worst days that failed, with the earlier first in a tie"
    with scenarios {
  on_machine(() => {
    var rows = List<Text>(), watches = List<Text>()
    for i, first_bus in ["07:14", "", "07:14", "07:14", "07:09"] {
      date = "2027-01-{18 + i}"
      rows += buses("{first_bus} 07:19", date: date)
      watches += watched("07:00-07:30", date: date)
    }

    periods = [period("P", "07:00", "07:20")]
    Study { last: "2027-01-23", periods, rows, watches }.expect_cards("""
      Out: grade C, 75.00% on time. Does not pass.
        Minutes        75 on time, 25 late; left out: 20 unobserved, 0 cut short
        Journeys       Out: grade C, 75.00% on time
        Days           1 passed, 4 failed, 1 with no grade
                       2027-01-19: grade F, 50.00% on time
                       2027-01-18: grade C, 75.00% on time
                       2027-01-20: grade C, 75.00% on time
      """)
  })
}

fn short_watches(days: Str) -> Study {
  Study {
    periods: [period("P", "07:00", "08:00", "'days': ['{days}'],")],
    rows: buses("07:00 07:20 07:40"),
    watches: watched("07:00-07:09 07:15-07:24 07:35-07:44"),
  }
}

test "a card has a caution, or a reason for no grade, as a period would" with scenarios {
  on_machine(() => {
    short_watches("mon").expect_cards("""
      Out: grade A, 100.00% on time. Passes.
        Caution        grade F, 48.14% on time, if the cut-short minutes were all late
        Minutes        13 on time, 0 late; left out: 33 unobserved, 14 cut short
        Journeys       Out: grade A, 100.00% on time
        Days           1 passed, 0 failed, 0 with no grade
      """)
    short_watches("sat").expect_cards("""
      Out: no grade, since it falls on none of the study's dates.
        Minutes        0 on time, 0 late; left out: 0 unobserved, 0 cut short
        Journeys       Out: no grade
        Days           0 passed, 0 failed, 0 with no grade
      """)
  })
}

test "a journey that no pattern makes is refused, even if it's on no card" with scenarios {
  on_machine(() => {
    study = Study {
      journeys: [journey("Out", "A", "C"), journey("Lost", "A", "Z")],
      settings: elm_corridor("['Out']"),
    }

    expect study.run("--cards") == refusal(`no pattern goes from "A" to "Z"`)
  })
}
