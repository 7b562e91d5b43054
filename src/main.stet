// The command that drives the library. Only this module touches files and streams.
import cli
import io
import system
import ./assess
import ./card
import ./corridors { CorridorProblem }
import ./input
import ./minute_sheet
import ./plan { Plan, SkipProblem }
import ./strays { Strays }
import ./survey { Survey, SurveyProblem }
import ./text_report

// Grades bus journeys against a promise of frequent service, by the waits that riders faced.
data Options {
  plan: cli.File,        // JSON: the promise, grades, dates, periods, journeys and route patterns
  stop_times: cli.File,  // CSV: the buses that were seen
  watches: cli.File,     // CSV: when each stop was watched
  minutes: Bool,         // print the wait at every minute as CSV, in place of the report
  cards: Bool,           // print a card for each corridor, in place of the report
} where not (minutes and cards), "give --minutes or --cards, but not both"

Options is cli.Cli {
  plan as "PLAN", stop_times as "STOP_TIMES", watches as "WATCHES"
}

type Failure = invalid_input(Text) | read_failed(Text) | write_failed(Text)

fn read_file<Contents: Owned, Problem: Shown>(
  file: cli.File,
  parse: fn(Str) -> Contents fails Problem,
) -> Contents {
  text = io.read_text(file.path()) catch e { fail Failure.read_failed("{e}") }
  parse(text) catch e { fail Failure.invalid_input("{file.path()}: {e}") }
}

// Each file's own mistakes are named first, and then those that lie between the files.
fn load(options: Options) -> (Plan, Survey, Strays?) {
  (plan, patterns) = read_file(options.plan, input.read_plan)
  stop_times = read_file(options.stop_times, input.read_stop_times)
  watches = read_file(options.watches, input.read_watches)
  outside = strays.among(stop_times, plan.dates)
  survey = Survey.for_journeys(plan.journeys, patterns, stop_times, watches) catch e {
    fail Failure.invalid_input("{e}")
  }

  (plan, survey, outside)
}

fn run(options: Options) {
  (plan, survey, outside) = load(options)
  io.with_stdout(add => {
    if options.minutes {
      minute_sheet.write(plan, survey, add)
    } else if options.cards {
      add(text_report.write_cards(card.cards(plan, survey)))
    } else {
      add(text_report.write(assess.study(plan, survey), plan))
    }
  }) catch e {
    match e {
      SkipProblem(problem) => fail Failure.invalid_input("{problem}")
      CorridorProblem(problem) => fail Failure.invalid_input("{problem}")
      SurveyProblem(problem) => fail Failure.invalid_input("{problem}")
      io.Error(problem) => fail Failure.write_failed("the output is incomplete: {problem}")
    }
  }

  if outside is some(rows) {
    Log.line("busgrade: warning: {system.unquoted_line("{rows}")}")
  }
}

fn report_error(exit_code: u8, message: Str) -> u8 {
  io.report(exit_code, "busgrade: {system.unquoted_line(message)}")
}

fn main() -> u8 {
  options = cli.read<Options>("busgrade") catch e { return cli.report(e) }
  run(options) catch failure {
    return match failure {
      :invalid_input(message) => report_error(1, message)
      :read_failed(message) => report_error(2, message)
      :write_failed(message) => report_error(3, message)
    }
  }

  0
}
