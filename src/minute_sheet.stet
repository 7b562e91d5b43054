// Writes the wait at every minute as CSV, so that anyone can check a grade in a spreadsheet.
import csv
import ./clock { Minute }
import ./plan { Period, Plan }
import ./service { Journey, StopLog }
import ./survey { Survey }
import ./tally { Promise }
import ./timeline { Timeline }

const header: List<Text> = ["journey", "period", "date", "time", "outcome", "wait", "wait_at_least"]

// Passes the sheet to `add` in pieces, since a long study has millions of rows.
pub fn write<E>(plan: Plan, survey: Survey, add: fn([u8]) fails E) {
  claim before row(_, period, _, _, promise) { promise == plan.promise_for(period) }

  // Any refusal comes before the first row.
  logs: List<read StopLog> = plan.journeys.map(journey => survey.log_for(journey))

  var sheet = csv.Writer.for_people(',', line_ending: :lf)
  sheet.write_row(header)
  add(sheet.take_text())
  for j, journey in plan.journeys {
    line = logs[j].timeline(journey)
    for period in plan.periods {
      promise = plan.promise_for(period)
      for span in period.spans(plan.dates) {
        for minute in span.start..span.end {
          sheet.write_row(row(journey, period, line, minute, promise))
        }

        add(sheet.take_text())
      }
    }
  }
}

fn row(
  journey: Journey,
  period: Period,
  line: Timeline,
  minute: Minute,
  promise: Promise,
) -> List<Text> {
  wait = line.wait_at(minute)
  [
    journey.name,
    period.name,
    "{clock.date_of(minute)}",
    "{clock.time_of(minute)}",
    tally.outcome(wait, promise).name,
    if wait is :exactly(minutes) { "{minutes}" } else { "" },
    if wait is :at_least(minutes) { "{minutes}" } else { "" },
  ]
}
