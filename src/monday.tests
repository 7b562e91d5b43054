// Studies of the hour from 07:00 on Monday 2027-01-18, whose stop times are written out in full.
// They run the real main, so use them inside `elm.on_machine`.
import server/scenarios { CommandResult, run_command, write_file }

// Each row has its date, time, stop, trip, pattern, visit and last stop.
pub data Monday {
  rows: List<Text>,
  last: Text = "2027-01-18",
  skip: List<Text> = [],
  passing_grade: Text = "B",
  watch: Text = "07:00,08:10",
}

// The trips t0 to t6 leave A every ten minutes, from 07:00 to 08:00.
pub fn regular_buses(date: Str = "2027-01-18") -> List<Text> {
  List.filled_by(7, i => "{date},0{7 + i / 6}:{i % 6}0,A,t{i},out,,")
}

// The JSON is written with single quotes, which are swapped at the end.
fn Monday.plan_json(self) -> Text {
  skip = @skip.map(date => "'{date}'").join(", ")
  text = """
    \{
      'promise_minutes': 10,
      'grades': [
        \{ 'name': 'A', 'min_percent': 95 },
        \{ 'name': 'B', 'min_percent': 85 },
        \{ 'name': 'C', 'min_percent': 75 },
        \{ 'name': 'D', 'min_percent': 60 },
        \{ 'name': 'F', 'min_percent': 0 }
      ],
      'passing_grade': '{@passing_grade}',
      'dates': \{ 'first': '2027-01-18', 'last': '{@last}', 'skip': [{skip}] },
      'periods': [\{ 'name': 'AM', 'from': '07:00', 'to': '08:00' }],
      'journeys': [\{ 'name': 'Out', 'from': 'A', 'to': 'C' }],
      'patterns': [
        \{ 'id': 'out', 'route': '14', 'stops': ['A', 'B', 'C'] },
        \{ 'id': 'loop', 'route': '9', 'stops': ['A', 'B', 'A', 'C'] }
      ]
    }
    """
  text.replace("'", "\"")
}

pub fn Monday.run(self, options: Str = "") -> CommandResult {
  write_file("plan", @plan_json())
  write_file("times", "date,time,stop,trip,pattern,visit,last_stop\n{@rows.join("\n")}")
  write_file("watches", "date,stop,from,to\n2027-01-18,A,{@watch}\n")
  run_command("plan times watches {options}".trim())
}
