// Puts a journey's buses in order. The order of those in one minute decides their spare minutes and
// their bunches, so it can't be left to their names. NOTES.md gives the rule.
import ./clock { Minute, ServiceDate }
import ./timeline { Bus, Run }

pub spec fn is_in_order(buses: [Bus]) -> Bool {
  every i in 0..buses.size {
    every j in i + 1..buses.size { buses[i].minute <= buses[j].minute }
  }
}

// What's known of a run as it comes to the stop: when it last left, and its rank among the loops.
data History { last_left: Int, rank: Int }

// A run that hasn't left the stop before has been away for longer than any that has.
const before_any_call = Int.min_value()

// A run that leaves only once goes ahead of a loop that's otherwise alike. Loops rank from 0.
const single_call = History { last_left: before_any_call, rank: -1 }

data Call { bus: Bus, history: History }

fn Call.place(self) -> (Minute, Int, Str, ServiceDate, Int) {
  (@bus.minute, @history.last_left, @bus.route, @bus.run.date, @history.rank)
}

pub fn settle_ties(take by_minute: List<Bus>, looping_runs: Set<Run>) -> List<Bus> {
  claim is_permutation(result, old by_minute), is_in_order(result)

  var loops = rank_loops(by_minute, looping_runs), calls = List<Call>()
  calls.reserve(by_minute.size)
  for at, bus in take by_minute {
    invariant calls.map(call => call.bus) == (old by_minute)[..at]

    var history = single_call
    if edit loops.get(bus.run) is some(so_far) {
      history = so_far
      so_far.last_left = bus.minute
    }

    calls.push(Call { bus, history })
  }

  calls.sort_by(call => call.place())
  spec sorted = calls
  var in_order = List<Bus>()
  in_order.reserve(calls.size)
  for at, call in take calls {
    invariant in_order == sorted[..at].map(done => done.bus)

    in_order.push(take call.bus)
  }

  in_order
}

// Returns each looping run's history before its first call. The runs are ranked by the minutes of
// their calls, as words are by their letters.
fn rank_loops(by_minute: [Bus], looping_runs: Set<Run>) -> Map<Run, History> {
  claim every _, history in result { history.rank > single_call.rank }

  // No two share a rank, so runs that are just alike keep one order at all of their calls.
  claim every run, history in result {
    every other_run, other in result { run == other_run or history.rank != other.rank }
  }

  var calls = Map<Run, List<Minute>>()
  for bus in by_minute {
    if looping_runs.has(bus.run) { calls.get_or_insert(bus.run, []).push(bus.minute) }
  }

  var runs = calls.entry_list(), loops = Map<Run, History>()
  runs.sort_by(run => run.value[..])
  for rank, run in runs {
    invariant every _, history in loops { 0 <= history.rank < rank }

    loops[run.key] = History { last_left: before_any_call, rank }
  }

  loops
}
