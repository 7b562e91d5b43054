// Writes a study's findings for people to read.
import printf
import time
import ./assess { JourneyReport, PeriodReport, Verdict }
import ./card { Card }
import ./clock { Minute }
import ./gaps { Gap }
import ./grades { Score }
import ./plan { Plan }
import ./spacing { Bunch }
import ./tally { AverageWait, Promise, Tally }
import ./traffic { BusCounts }

// A month can have hundreds of bunches, so only the largest are listed.
const bunches_shown = 3
const failed_days_shown = 3

pub fn write(reports: [JourneyReport], plan: Plan) -> Text {
  (promise, skipped) = (plan.standard.promise, plan.dates.skipped())
  has_exception = reports.any(report => report.periods.any(period => period.promise != promise))
  unless = if has_exception { ", unless the period says otherwise" } else { "" }
  var lines: List<Text> = [
    "A minute is on time if a rider who arrived then waited under {promise} min{unless}.",
  ]
  if not skipped.is_empty() { lines.push("Skipped dates: {dates_text(skipped)}") }
  for report in reports {
    journey = report.journey
    routes = report.routes.join(" or ")
    lines += ["", "{journey.name}: {journey.from} to {journey.to}, by route {routes}"]
    for period in report.periods { lines += [""] + period_lines(period, promise) }
  }

  join_lines(lines)
}

pub fn write_cards(cards: [Card]) -> Text {
  cards.map(card => join_lines(card_lines(card))).join("\n")
}

// Names come from the group's files, and mustn't reach a terminal as escape codes.
fn join_lines(lines: [Text]) -> Text {
  lines.map(line => "{printf.replace_control_chars(line)}\n").join("")
}

fn card_lines(card: Card) -> List<Text> {
  var lines = List<Text>()
  if card.verdict is some(verdict) {
    sentence = if verdict.actual.passes { "Passes." } else { "Does not pass." }
    lines.push("{card.corridor}: {score_text(verdict.actual)}. {sentence}")
    if caution(verdict.actual, verdict.if_cut_short_were_late) is some(text) {
      lines.push(card_field("Caution", text))
    }
  } else {
    lines.push("{card.corridor}: {no_grade_text(card.minutes)}")
  }

  lines.push(card_field("Minutes", minutes_text(card.minutes)))
  for i, one in card.journeys {
    grade = one.score.map(score_text) else "no grade"
    lines.push(card_field(if i == 0 { "Journeys" } else { "" }, "{one.journey.name}: {grade}"))
  }

  lines += day_lines(card)
  if not card.skipped.is_empty() { lines.push(card_field("Skipped", dates_text(card.skipped))) }
  lines
}

fn day_lines(card: Card) -> List<Text> {
  failed = card.failed_days()
  passed = card.days.count(day => day.score?.passes == true)
  ungraded = card.days.count(day => day.score is none)
  var lines: List<Text> = [
    card_field("Days", "{passed} passed, {failed.size} failed, {ungraded} with no grade"),
  ]
  for day in failed.first_items(failed_days_shown) {
    score = day.score else panic("a day that failed has a score")
    lines.push(card_field("", "{day.date}: {score_text(score)}"))
  }

  lines
}

fn period_lines(report: PeriodReport, plan_promise: Promise) -> List<Text> {
  var name = report.period
  if report.promise != plan_promise { name += " ({report.promise}-minute promise)" }

  var lines = List<Text>()
  if report.verdict is some(verdict) {
    lines.push("  {name}: {score_text(verdict.actual)}. {verdict.finding.sentence}")
    lines += verdict_lines(verdict)
  } else {
    lines.push("  {name}: {no_grade_text(report.minutes)}")
  }

  if report.average_wait is some(wait) { lines.push(field("Average wait", wait_text(wait))) }
  lines.push(field("Minutes", minutes_text(report.minutes)))
  lines.push(field("Buses", buses_text(report.buses)))
  for i, gap in report.worst_gaps {
    lines.push(field(if i == 0 { "Worst gaps" } else { "" }, gap_text(gap)))
  }

  lines + bunch_lines(report.bunches)
}

fn card_field(label: Str, value: Str) -> Text { "  {label.pad_end(15)}{value}" }

fn field(label: Str, value: Str) -> Text { "  {card_field(label, value)}" }

fn no_grade_text(minutes: Tally) -> Str {
  if minutes.total() == 0 {
    "no grade, since it falls on none of the study's dates."
  } else {
    "no grade, since too little was observed."
  }
}

fn dates_text(dates: [time.Date]) -> Text { dates.map(date => "{date}").join(", ") }

fn score_text(score: Score) -> Text { "grade {score.grade}, {score.percent}% on time" }

fn verdict_lines(verdict: Verdict) -> List<Text> {
  mark = if verdict.is_estimate { ", an estimate on a loop" } else { "" }
  var lines: List<Text> = [field("Evenly spaced", score_text(verdict.if_evenly_spaced) + mark)]
  if caution(verdict.actual, verdict.if_cut_short_were_late) is some(text) {
    lines.push(field("Caution", text))
  }

  lines
}

fn caution(actual: Score, worst_case: Score) -> Text? {
  if worst_case.grade == actual.grade { return none }
  "{score_text(worst_case)}, if the cut-short minutes were all late"
}

fn wait_text(wait: AverageWait) -> Text {
  if wait.is_lower_bound { "at least {wait.minutes} min" } else { "{wait.minutes} min" }
}

fn minutes_text(minutes: Tally) -> Text {
  graded = "{minutes.on_time} on time, {minutes.late} late"
  "{graded}; left out: {minutes.unobserved} unobserved, {minutes.cut_short} cut short"
}

fn buses_text(buses: BusCounts) -> Text {
  var text = "{buses.useful} useful"
  if buses.other > 0 { text += ", {buses.other} turned back or went elsewhere" }
  if buses.unwatched > 0 { text += ", {buses.unwatched} recorded outside any watch" }
  text
}

fn gap_text(gap: Gap) -> Text {
  var text = "{times_text(gap.start, gap.end)}, {gap.minutes()} min"
  match gap.opened_by {
    :bus => {}
    :watch => text += ", from the start of the watch"
    :period => text += ", from the start of the period"
  }

  if gap.closed_by != :bus { text += ", and no bus by the end of the watch" }
  text
}

fn bunch_lines(bunches: [Bunch]) -> List<Text> {
  if bunches.is_empty() { return [] }

  count = if bunches.size > bunches_shown {
    "{bunches.size}, of which the largest are:"
  } else {
    "{bunches.size}"
  }

  var lines: List<Text> = [field("Bunches", count)]
  largest = bunches.sorted_by(bunch => -bunch.buses.size)
  for bunch in largest.first_items(bunches_shown) {
    times = times_text(bunch.buses[0].minute, bunch.buses[bunch.buses.size - 1].minute)
    lines.push(field("", "{times}, routes {bunch.buses.map(bus => bus.route).join(" + ")}"))
  }

  lines
}

fn times_text(start: Minute, end: Minute) -> Text {
  if start == end {
    clock.stamp(start)
  } else if clock.date_of(start) == clock.date_of(end) {
    "{clock.stamp(start)} to {clock.time_of(end)}"
  } else {
    "{clock.stamp(start)} to {clock.stamp(end)}"
  }
}
