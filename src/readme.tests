// README.md's example of using the library, as it's written there.
import ./assess
import ./input
import ./survey { Survey }

fn grades_of(plan_json: Str, stop_times_csv: Str, watches_csv: Str) -> List<Text> {
  (plan, patterns) = input.read_plan(plan_json)
  stop_times = input.read_stop_times(stop_times_csv)
  survey = Survey.new(patterns, stop_times, input.read_watches(watches_csv))
  periods = assess.study(plan, survey).flat_map(journey => journey.periods)
  periods.map(period => period.verdict?.actual.grade else "none")
}

const plan_file: [u8] = embed "../example/plan.json"
const stop_times_file: [u8] = embed "../example/stop_times.csv"
const watches_file: [u8] = embed "../example/watches.csv"

test "the library grades the example" {
  expect grades_of(plan_file.utf8_lossy(), stop_times_file.utf8_lossy(), watches_file.utf8_lossy())
    == ["A", "D", "F", "F"]
}
