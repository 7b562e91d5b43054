// Studies of a street with the stops A, B and C, which run the real main on a simulated machine.
import server/scenarios { CommandResult, run_command, write_file }
import ./main

const out = "\{ 'name': 'Out', 'from': 'A', 'to': 'C' }"

// Its JSON is written with single quotes. The dates run from Monday 2027-01-04.
data Study {
  periods: List<Text>,
  dates: Int = 1,
  journeys: List<Text> = [out],
  settings: Text = "",
  seen: List<Seen> = [],
}

// What was seen at a stop on one date, where 0 is Monday. Each list has spaces between its items.
data Seen { day: Int = 0, stop: Text = "A", watches: Text, buses: Text }

fn date(day: Int) -> Text { "2027-01-{(4 + day).zero_pad(2)}" }

fn period(name: Str, from: Str, to: Str, more: Str = "") -> Text {
  "\{ {more} 'name': '{name}', 'from': '{from}', 'to': '{to}' }"
}

fn Study.plan_json(self) -> Text {
  text = """
    \{
      {@settings}
      'promise_minutes': 10,
      'grades': [
        \{ 'name': 'A', 'min_percent': 95 },
        \{ 'name': 'B', 'min_percent': 85 },
        \{ 'name': 'C', 'min_percent': 75 },
        \{ 'name': 'D', 'min_percent': 60 },
        \{ 'name': 'F', 'min_percent': 0 }
      ],
      'passing_grade': 'B',
      'dates': \{ 'first': '{date(0)}', 'last': '{date(@dates - 1)}' },
      'periods': [{@periods.join(", ")}],
      'journeys': [{@journeys.join(", ")}],
      'patterns': [
        \{ 'id': 'from A', 'route': '1', 'stops': ['A', 'B', 'C'] },
        \{ 'id': 'from C', 'route': '1', 'stops': ['C', 'B', 'A'] }
      ]
    }
    """
  text.replace("'", "\"")
}

fn Study.run(self, options: Str = "") -> CommandResult {
  var times = "date,time,stop,trip,pattern\n", watches = "date,stop,from,to\n"
  for Seen { day, stop, watches: hours, buses } in @seen {
    for watch in hours.words() { watches += "{date(day)},{stop},{watch}\n" }
    for i, time in buses.words().list() {
      times += "{date(day)},{time},{stop},{day}{stop}{i},from {stop}\n"
    }
  }

  write_file("plan", @plan_json())
  write_file("times", times)
  write_file("watches", watches)
  run_command("plan times watches {options}".trim())
}

fn on_machine(scene: fn()) { scenarios.run(main.main, autostart: false, scene) }

fn refusal(message: Str) -> CommandResult {
  CommandResult { exit_code: 1, stderr: "busgrade: {message}\n" }
}

fn evening(periods: [Text]) -> Study {
  Study { periods, seen: [Seen { watches: "18:50,20:10", buses: "19:00 19:10 19:30 19:45 20:00" }] }
}

test "a period's figures and minutes go by its own promise" with scenarios {
  on_machine(() => {
    study = evening([
      period("Evening", "19:00", "20:00", "'promise_minutes': 15,"),
      period("Strict", "19:00", "20:00", "'promise_minutes': 10,"),
    ])
    report = study.run().stdout
    expect report.starts_with(
      "A minute is on time if a rider who arrived then waited under 10 min, "
        + "unless the period says otherwise.\n"
    )
    expect report.contains("""
        Evening (15-minute promise): grade B, 91.66% on time. Passes as it ran.
          Evenly spaced  grade A, 100.00% on time

      """)
    expect report.contains("""
        Strict: grade D, 66.66% on time. Even spacing alone would not pass.
          Evenly spaced  grade D, 66.66% on time

      """)

    sheet = study.run("--minutes").stdout
    expect sheet.contains("\nOut,Evening,2027-01-04,19:16,on_time,14,\n")
    expect sheet.contains("\nOut,Strict,2027-01-04,19:16,late,14,\n")
  })
}

test "writing out the plan's promise changes nothing" with scenarios {
  on_machine(() => {
    expect evening([period("Strict", "19:00", "20:00", "'promise_minutes': 10,")]).run()
      == evening([period("Strict", "19:00", "20:00")]).run()
  })
}

test "a period's promise is from 1 to 1440 minutes" with scenarios {
  on_machine(() => {
    (minutes, is_valid) = each((0, false), (1, true), (1440, true), (1441, false))
    result = evening([period("P", "19:00", "20:00", "'promise_minutes': {minutes},")]).run()
    if is_valid {
      expect result.stdout.contains("  P ({minutes}-minute promise): grade ")
    } else {
      expect result == refusal(`plan: "periods[0].promise_minutes": must be 1 to 1440`)
    }
  })
}

fn elm(journeys: Str) -> Text { "'corridors': [\{ 'name': 'Elm', 'journeys': {journeys} }]," }

test "a plan with an unclear corridor is refused" with scenarios {
  on_machine(() => {
    (settings, message) = each(
      (elm("['Up']"), `there's no journey "Up"`),
      (elm("['Out', 'Out']"), `two of its journeys go from "A" to "C"`),
      (elm("[]"), "it has no journeys"),
      ("'corridors': [\{ 'name': 'Elm' }],", "it has no journeys"),
    )
    study = Study { periods: [period("P", "07:00", "08:00")], settings }
    expect study.run(each("", "--minutes")) == refusal("plan: corridor \"Elm\": {message}")
  })
}
