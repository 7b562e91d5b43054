// Studies of a street with the stops A, B and C, which run the real main on a simulated machine.
import server/scenarios { CommandResult, run_command, write_file }
import ./main

const out = "\{ 'name': 'Out', 'from': 'A', 'to': 'C' }"
const back = "\{ 'name': 'In', 'from': 'C', 'to': 'A' }"

// Its JSON is written with single quotes. Days are counted from Monday 2027-01-04.
pub data Study {
  periods: List<Text>,
  first_day: Int = 0,
  dates: Int = 1,
  skip: Text? = none,
  journeys: List<Text> = [out],
  settings: Text = "",
  seen: List<Seen> = [],
}

// What was seen at a stop on one date, where 0 is Monday. Each list has spaces between its items.
pub data Seen { day: Int = 0, stop: Text = "A", watches: Text, buses: Text }

fn date(day: Int) -> Text { "2027-01-{(4 + day).zero_pad(2)}" }

pub fn period(name: Str, from: Str, to: Str, more: Str = "") -> Text {
  "\{ {more} 'name': '{name}', 'from': '{from}', 'to': '{to}' }"
}

fn Study.plan_json(self) -> Text {
  skip = if @skip is some(list) { "'skip': {list}," } else { "" }
  text = """
    \{
      {@settings}
      'promise_minutes': 10,
      'grades': [
        \{ 'name': 'A', 'min_percent': 95 },
        \{ 'name': 'B', 'min_percent': 85 },
        \{ 'name': 'C', 'min_percent': 75 },
        \{ 'name': 'D', 'min_percent': 60 },
        \{ 'name': 'F', 'min_percent': 0 }
      ],
      'passing_grade': 'B',
      'dates': \{ {skip} 'first': '{date(@first_day)}', 'last': '{date(@first_day + @dates - 1)}' },
      'periods': [{@periods.join(", ")}],
      'journeys': [{@journeys.join(", ")}],
      'patterns': [
        \{ 'id': 'from A', 'route': '1', 'stops': ['A', 'B', 'C'] },
        \{ 'id': 'from C', 'route': '1', 'stops': ['C', 'B', 'A'] }
      ]
    }
    """
  text.replace("'", "\"")
}

pub fn Study.run(self, options: Str = "") -> CommandResult {
  var times = "date,time,stop,trip,pattern\n", watches = "date,stop,from,to\n"
  for Seen { day, stop, watches: hours, buses } in @seen {
    for watch in hours.words() { watches += "{date(day)},{stop},{watch}\n" }
    for i, time in buses.words().list() {
      times += "{date(day)},{time},{stop},{day}{stop}{i},from {stop}\n"
    }
  }

  write_file("plan", @plan_json())
  write_file("times", times)
  write_file("watches", watches)
  run_command("plan times watches {options}".trim())
}

pub fn on_machine(scene: fn()) { scenarios.run(main.main, autostart: false, scene) }

pub fn refusal(message: Str) -> CommandResult {
  CommandResult { exit_code: 1, stderr: "busgrade: {message}\n" }
}

fn evening(periods: [Text]) -> Study {
  Study { periods, seen: [Seen { watches: "18:50,20:10", buses: "19:00 19:10 19:30 19:45 20:00" }] }
}

test "a period's figures and minutes go by its own promise" with scenarios {
  on_machine(() => {
    study = evening([
      period("Evening", "19:00", "20:00", "'promise_minutes': 15,"),
      period("Strict", "19:00", "20:00", "'promise_minutes': 10,"),
    ])
    report = study.run().stdout
    expect report.starts_with(
      "A minute is on time if a rider who arrived then waited under 10 min, "
        + "unless the period says otherwise.\n"
    )
    expect report.contains("""
        Evening (15-minute promise): grade B, 91.66% on time. Passes as it ran.
          Evenly spaced  grade A, 100.00% on time

      """)
    expect report.contains("""
        Strict: grade D, 66.66% on time. Even spacing alone would not pass.
          Evenly spaced  grade D, 66.66% on time

      """)

    sheet = study.run("--minutes").stdout
    expect sheet.contains("\nOut,Evening,2027-01-04,19:16,on_time,14,\n")
    expect sheet.contains("\nOut,Strict,2027-01-04,19:16,late,14,\n")
  })
}

test "writing out the plan's promise changes nothing" with scenarios {
  on_machine(() => {
    expect evening([period("Strict", "19:00", "20:00", "'promise_minutes': 10,")]).run()
      == evening([period("Strict", "19:00", "20:00")]).run()
  })
}

test "a period's promise is from 1 to 1440 minutes" with scenarios {
  on_machine(() => {
    (minutes, is_valid) = each((0, false), (1, true), (1440, true), (1441, false))
    study = evening([period("P", "19:00", "20:00", "'promise_minutes': {minutes},")])
    result = study.run()
    if is_valid {
      expect result.stdout.contains("  P ({minutes}-minute promise): grade ")
    } else {
      expect result == refusal(`plan: "periods[0].promise_minutes": must be 1 to 1440`)
      expect study.run("--cards") == result
    }
  })
}

fn elm(journeys: Str) -> Text { "'corridors': [\{ 'name': 'Elm', 'journeys': {journeys} }]," }

test "a plan with an unclear corridor is refused" with scenarios {
  on_machine(() => {
    (settings, message) = each(
      (elm("['Up']"), `there's no journey "Up"`),
      (elm("['Out', 'Out']"), `two of its journeys go from "A" to "C"`),
      (elm("[]"), "it has no journeys"),
      ("'corridors': [\{ 'name': 'Elm' }],", "it has no journeys"),
    )
    study = Study { periods: [period("P", "07:00", "08:00")], settings }
    expect study.run(each("", "--minutes", "--cards"))
      == refusal("plan: corridor \"Elm\": {message}")
  })
}

test "a min_graded_minutes of 0 is refused" with scenarios {
  on_machine(() => {
    study = Study { periods: [period("P", "07:00", "08:00")], settings: "'min_graded_minutes': 0," }
    expect study.run(each("", "--cards"))
      == refusal(`plan: "min_graded_minutes": must be at least 1`)
  })
}

test "--cards with --minutes is a wrong argument" with scenarios {
  on_machine(() => {
    result = Study { periods: [period("P", "07:00", "08:00")] }.run("--cards --minutes")
    expect result.exit_code == 2 and result.stdout == ""
    expect result.stderr.contains("give --minutes or --cards, but not both")
  })
}

pub fn Study.expect_cards(self, text: Str) {
  expect @run("--cards") == CommandResult { stdout: "{text}\n" }
}

pub const every_ten = "07:00 07:10 07:20 07:30 07:40 07:50 08:00"

// Monday at A is perfect, and `seen` has the rest.
fn both_ways(dates: Int, seen: [Seen], settings: Str) -> Study {
  Study {
    periods: [period("P", "07:00", "08:00")],
    dates,
    journeys: [out, back],
    settings,
    seen: seen + [Seen { watches: "07:00,08:10", buses: every_ten }],
  }
}

test "a card pools a corridor's journeys and days" with scenarios {
  on_machine(() => {
    seen = [
      Seen { stop: "C", watches: "07:00,08:10", buses: every_ten },
      Seen { day: 1, watches: "07:00,08:10", buses: every_ten.replace("07:30 ", "") },
      Seen { day: 1, stop: "C", watches: "07:00,08:10", buses: "07:00 07:18 08:00" },
    ]
    both_ways(2, seen, elm("['Out', 'In']")).expect_cards("""
      Elm: grade C, 79.16% on time. Does not pass.
        Minutes        190 on time, 50 late; left out: 0 unobserved, 0 cut short
        Journeys       Out: grade B, 91.66% on time
                       In: grade D, 66.66% on time
        Days           1 passed, 1 failed, 0 with no grade
                       2027-01-05: grade F, 58.33% on time
      """)
  })
}

test "a minute in several periods counts once, under the smallest promise" with scenarios {
  on_machine(() => {
    day = period("Day", "07:00", "09:00", "'promise_minutes': 15,")
    peak = period("Peak", "07:00", "08:00")
    buses = "07:00 07:15 07:30 07:45 08:00 08:15 08:30 08:45 09:00"
    periods: List<Text> = if each(true, false) { [day, peak] } else { [peak, day, peak] }
    Study { periods, seen: [Seen { watches: "07:00,09:10", buses }] }.expect_cards("""
      Out: grade C, 83.33% on time. Does not pass.
        Minutes        100 on time, 20 late; left out: 0 unobserved, 0 cut short
        Journeys       Out: grade C, 83.33% on time
        Days           0 passed, 1 failed, 0 with no grade
                       2027-01-04: grade C, 83.33% on time
      """)
  })
}

fn night_and_early(early_end: Str) -> Study {
  Study {
    periods: [
      period("Night", "23:30", "24:30", "'days': ['mon'], 'promise_minutes': 15,"),
      period("Early", "00:00", early_end, "'days': ['tue'],"),
    ],
    dates: 2,
    seen: [
      Seen { watches: "23:30,25:10", buses: "23:30 23:45 24:00 24:15 24:30 24:40 24:50 25:00" },
    ],
  }
}

test "a minute belongs to the earliest date whose periods hold it" with scenarios {
  on_machine(() => {
    night_and_early("01:00").expect_cards("""
      Out: grade B, 88.88% on time. Passes.
        Minutes        80 on time, 10 late; left out: 0 unobserved, 0 cut short
        Journeys       Out: grade B, 88.88% on time
        Days           1 passed, 1 failed, 0 with no grade
                       2027-01-04: grade C, 83.33% on time
      """)

    // Tuesday is left with no minute, so it isn't a day.
    expect night_and_early("00:30").run("--cards").stdout.contains("0 passed, 1 failed, 0 with no")
  })
}

fn briefly_at_c(settings: Str) -> Study {
  both_ways(1, [Seen { stop: "C", watches: "07:00,07:10", buses: "07:00 07:09" }], settings)
}

test "a corridor has a grade only if each journey has enough graded minutes" with scenarios {
  on_machine(() => {
    enough = briefly_at_c(elm("['Out', 'In']") + "'min_graded_minutes': 10,")
    enough.expect_cards("""
      Elm: grade A, 100.00% on time. Passes.
        Minutes        70 on time, 0 late; left out: 50 unobserved, 0 cut short
        Journeys       Out: grade A, 100.00% on time
                       In: grade A, 100.00% on time
        Days           1 passed, 0 failed, 0 with no grade
      """)

    too_few = briefly_at_c(elm("['Out', 'In']") + "'min_graded_minutes': 11,")
    too_few.expect_cards("""
      Elm: no grade, since too little was observed.
        Minutes        70 on time, 0 late; left out: 50 unobserved, 0 cut short
        Journeys       Out: grade A, 100.00% on time
                       In: no grade
        Days           1 passed, 0 failed, 0 with no grade
      """)

    // The report ignores the setting, and the corridors.
    expect too_few.run() == briefly_at_c("").run()
  })
}

test "with no corridor listed, each journey has a card, with a blank line between" with scenarios {
  on_machine(() => {
    briefly_at_c("'min_graded_minutes': 11,").expect_cards("""
      Out: grade A, 100.00% on time. Passes.
        Minutes        60 on time, 0 late; left out: 0 unobserved, 0 cut short
        Journeys       Out: grade A, 100.00% on time
        Days           1 passed, 0 failed, 0 with no grade

      In: no grade, since too little was observed.
        Minutes        10 on time, 0 late; left out: 50 unobserved, 0 cut short
        Journeys       In: no grade
        Days           0 passed, 0 failed, 1 with no grade
      """)
  })
}

test "with no corridor listed, two journeys with one name each have a card" with scenarios {
  on_machine(() => {
    (other, other_grade) = each(
      (out.replace("'C'", "'B'"), "grade A, 100.00% on time. Passes."),
      (back.replace("In", "Out"), "no grade, since too little was observed."),
    )
    result = Study { ..both_ways(1, [], ""), journeys: [out, other] }.run("--cards")
    expect result.exit_code == 0
    expect result.stdout.lines().filter(line => line.starts_with("Out: "))
      == ["Out: grade A, 100.00% on time. Passes.", "Out: {other_grade}"]
  })
}

test "a card lists the three worst days that failed, with the earlier first in a tie"
    with scenarios {
  on_machine(() => {
    others = ["07:14", "", "07:14", "07:14", "07:09"]
    seen =
      List.filled_by(5, day => Seen { day, watches: "07:00,07:30", buses: "{others[day]} 07:19" })
    Study { periods: [period("P", "07:00", "07:20")], dates: 6, seen }.expect_cards("""
      Out: grade C, 75.00% on time. Does not pass.
        Minutes        75 on time, 25 late; left out: 20 unobserved, 0 cut short
        Journeys       Out: grade C, 75.00% on time
        Days           1 passed, 4 failed, 1 with no grade
                       2027-01-05: grade F, 50.00% on time
                       2027-01-04: grade C, 75.00% on time
                       2027-01-06: grade C, 75.00% on time
      """)
  })
}

fn short_watches(days: Str) -> Study {
  Study {
    periods: [period("P", "07:00", "08:00", "'days': ['{days}'],")],
    seen: [Seen { watches: "07:00,07:09 07:15,07:24 07:35,07:44", buses: "07:00 07:20 07:40" }],
  }
}

test "a card has a caution, or a reason for no grade, as a period would" with scenarios {
  on_machine(() => {
    short_watches("mon").expect_cards("""
      Out: grade A, 100.00% on time. Passes.
        Caution        grade F, 48.14% on time, if the cut-short minutes were all late
        Minutes        13 on time, 0 late; left out: 33 unobserved, 14 cut short
        Journeys       Out: grade A, 100.00% on time
        Days           1 passed, 0 failed, 0 with no grade
      """)
    short_watches("sat").expect_cards("""
      Out: no grade, since it falls on none of the study's dates.
        Minutes        0 on time, 0 late; left out: 0 unobserved, 0 cut short
        Journeys       Out: no grade
        Days           0 passed, 0 failed, 0 with no grade
      """)
  })
}

test "a journey that no pattern makes is refused, even if it's on no card" with scenarios {
  on_machine(() => {
    study = Study {
      periods: [period("P", "07:00", "08:00")],
      journeys: [out, "\{ 'name': 'Lost', 'from': 'A', 'to': 'Z' }"],
      settings: elm("['Out']"),
    }

    expect study.run("--cards") == refusal(`no pattern goes from "A" to "Z"`)
  })
}
